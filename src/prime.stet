// The primes that digits are lifted in.
//
// Digits are balanced: they run from -(p - 1) / 2 to (p - 1) / 2. So a negative number needs no
// special case, and a product of two digits takes only 46 bits.
import ./radix { Radix }

// Below this, a digit fits in an F32, or in two halves that each run from -2047 to 2048.
const prime_limit = (1 << 24) - (1 << 13)

// The search uses no smaller prime, so that other code can count on a digit's size.
const prime_floor = 1 << 23

pub type Prime {
  pub readonly value: Int where prime_floor < it < prime_limit,
  pub readonly radix: Radix,
}

// The prime made a number look like zero that isn't, so the search has to start again with another.
pub data Unlucky {}

// Every search starts here, since a larger prime gives more of the answer with each digit.
pub const largest_prime = prime_below(prime_limit) else panic("there are odd primes")

// `value` has to be a prime.
pub fn Prime.new(value: Int) -> Prime {
  require prime_floor < value < prime_limit
  claim result.value == value

  Prime { value, radix: Radix(value) }
}

// Returns the next prime down, or none after the last one above 2^23.
pub fn Prime.previous(self) -> Prime? {
  claim if result is some(prime) { prime.value < @value }

  prime_below(@value)
}

pub fn prime_below(limit: Int) -> Prime? {
  require limit <= prime_limit
  claim if result is some(prime) { prime.value < limit }

  for candidate in reverse prime_floor + 1..limit {
    if is_odd_prime(candidate) { return Prime(candidate) }
  }

  none
}

fn is_odd_prime(n: Size) -> Bool {
  if n < 3 or n % 2 == 0 { return false }
  for divisor in 3..=n.isqrt() by 2 {
    if n % divisor == 0 { return false }
  }

  true
}

// Returns the digit whose product with this one is 1, modulo the prime, or 0 for 0.
pub inline fn Prime.reciprocal(self, digit: F64) -> F64 {
  (numerator, denominator) = @fraction(digit, 1.0)
  @radix.reduce(numerator * denominator)
}

// Returns a numerator that's within the limit and a small denominator, whose quotient is this digit
// modulo the prime. Either may be negative.
pub inline fn Prime.fraction(self, digit: F64, limit: F64) -> (F64, F64) {
  // This is Euclid's algorithm. Each remainder is its cofactor times the digit, modulo the prime.
  var earlier = @radix.base, later = digit, earlier_cofactor = 0.0, later_cofactor = 1.0

  // A remainder is at most half of the one before, and a digit has fewer bits than this.
  for _ in 0..24 {
    if later.abs() <= limit { break }
    factor = -(earlier / later).round_half_even()
    (earlier, later) = (later, factor.mul_add(later, earlier))
    (earlier_cofactor, later_cofactor) =
      (later_cofactor, factor.mul_add(later_cofactor, earlier_cofactor))
  }

  (later, later_cofactor)
}

// Returns how many rows to give a thread at once, if each takes this many products. Less work than
// that isn't worth handing over.
pub fn rows_per_task(products: Size) -> Size { (1 << 15).ceil_div(max(products, 1)) }
