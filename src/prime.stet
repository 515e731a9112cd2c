// Arithmetic modulo a prime, on digits that vector instructions can multiply.
//
// Digits are balanced: they run from -(p - 1) / 2 to (p - 1) / 2. So a negative number needs no
// special case, and a product of two digits takes only 46 bits.
import ./radix { Radix }

// Below this, a digit fits in an F32, or in two halves that each run from -2047 to 2048.
const prime_limit = (1 << 24) - (1 << 13)

// The search uses no smaller prime, so that other code can count on a digit's size.
const prime_floor = 1 << 23

// The most products of two digits that fit in an Int, with room for one more digit.
const products_per_division = 512

// How many digits vector code handles at once.
pub const lanes = 16

// A range on this type would put a guard, and so scalar code, in the elimination's inner loop.
pub type Digit = i32

pub type Prime {
  pub readonly value: Int where 3 <= it < prime_limit,

  // 2^64 / value, rounded down, so that a multiplication can stand in for a division.
  scaled_inverse: Int,
  pub readonly radix: Radix,
}

// The number `carry * prime + digit`.
pub data Split { carry: Int, digit: Digit }

// Every search starts here, since a larger prime gives more of the answer with each digit.
pub const largest_prime = prime_below(prime_limit) else panic("there are odd primes")

// `value` has to be an odd prime.
pub fn Prime.new(value: Int) -> Prime {
  Prime { value, scaled_inverse: Int((i128(1) << 64) / value), radix: Radix(value) }
}

// Returns the next prime down, or none after the last one above 2^23.
pub fn Prime.previous(self) -> Prime? {
  claim if result is some(prime) { prime.value < @value }

  prime_below(@value)
}

pub fn prime_below(limit: Int) -> Prime? {
  require limit <= prime_limit
  claim if result is some(prime) { prime.value < limit }

  for candidate in reverse prime_floor..limit {
    if is_odd_prime(candidate) { return Prime(candidate) }
  }

  none
}

fn is_odd_prime(n: Size) -> Bool {
  if n < 3 or n % 2 == 0 { return false }
  for divisor in 3..=n.isqrt() by 2 {
    if n % divisor == 0 { return false }
  }

  true
}

// Returns the largest digit.
pub inline fn Prime.half(self) -> Int { @value / 2 }

// Takes the lowest digit off `n`.
pub inline fn Prime.split(self, n: Int) -> Split {
  // This is the carry, or one less. The product after it may wrap, but the difference is small.
  estimate = Int((i128(n) * @scaled_inverse) >> 64)
  rest = n -% estimate *% @value
  excess = Int(rest > @half())
  Split { carry: estimate + excess, digit: Digit(rest - excess * @value) }
}

// Returns the digit that equals `n` modulo the prime.
pub inline fn Prime.reduce(self, n: Int) -> Digit { @split(n).digit }

// Returns the digit whose product with this one is 1, modulo the prime.
pub inline fn Prime.reciprocal(self, digit: F64) -> F64 {
  require digit != 0.0

  // This is Euclid's algorithm. Each remainder is its cofactor times the digit, modulo the prime.
  var earlier = @radix.base, later = digit, earlier_cofactor = 0.0, later_cofactor = 1.0
  while later.abs() > 1.0 {
    factor = -(earlier / later).round_half_even()
    (earlier, later) = (later, factor.mul_add(later, earlier))
    (earlier_cofactor, later_cofactor) =
      (later_cofactor, factor.mul_add(later_cofactor, earlier_cofactor))
  }

  @radix.reduce(later * later_cofactor)
}

// Returns `start` plus the dot product of `a` and `b`, exactly, with its lowest digit taken off.
pub inline fn Prime.dot(self, start: Int, a: [Digit], b: [Digit]) -> Split {
  require a.size == b.size

  var sum = @split(start)
  for from in 0..a.size by products_per_division {
    to = min(from + products_per_division, a.size)
    part = @split(short_dot(a[from..to], b[from..to]) + sum.digit)
    sum = Split { carry: sum.carry + part.carry, digit: part.digit }
  }

  sum
}

// The sums never wrap, since there are so few products. `+%` keeps guards out of the vector code.
simd fn short_dot(a: [Digit], b: [Digit]) -> Int {
  require a.size == b.size, a.size <= products_per_division

  var sums = [0; lanes], at: Size = 0
  while at + lanes <= a.size {
    for k in 0..lanes { sums[k] = sums[k] +% Int(a[at + k]) * Int(b[at + k]) }
    at += lanes
  }

  var sum = 0
  for k in 0..lanes { sum = sum +% sums[k] }
  for k in at..a.size { sum = sum +% Int(a[k]) * Int(b[k]) }
  sum
}

// Returns how many rows to give a thread at once, if each takes this many products. Less work than
// that isn't worth handing over.
pub fn rows_per_task(products: Size) -> Size { (1 << 15).ceil_div(max(products, 1)) }
