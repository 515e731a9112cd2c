// Big integers as lists of balanced digits in base p, with the lowest first.
import big { Integer, Nat }
import ./prime { Digit, Prime }

// Up to this many digits are converted a word at a time.
const digits_per_part = 64

// Returns the digits of `n`. The last isn't 0, so the number zero has none.
pub fn from_integer(n: Integer, prime: Prime) -> List<Digit> {
  var limbs = copy n.magnitude.limbs, digits = List<Digit>(), carry = 0
  while not limbs.is_empty() or carry != 0 {
    // Each long division gives two digits, since the prime's square fits in a word.
    low = prime.split(n.sign() * Int(divide(edit limbs, u64(prime.value * prime.value))) + carry)
    high = prime.split(low.carry)
    digits.extend([low.digit, high.digit])
    carry = high.carry
  }

  digits.truncate(significant(digits).size)
  digits
}

// Returns the number that has these digits.
pub fn to_integer(digits: [Digit], prime: Prime) -> Integer {
  used = significant(digits)
  if used.size <= digits_per_part { return short_to_integer(used, prime) }

  // Neighbors are joined in rounds, since one long multiplication is faster than many short ones.
  var parts = used.chunks(digits_per_part).map(part => short_to_integer(part, prime))
  var weight = Integer.from_int(prime.value).pow(digits_per_part)
  while parts.size > 2 {
    parts = parts.chunks(2).map(pair => join(pair, weight))
    weight = weight.mul(weight)
  }

  join(parts, weight)
}

// Returns the number whose digits are these one or two parts, in base `weight`.
fn join(parts: [Integer], weight: Integer) -> Integer {
  if parts is [low, high] { low.add(high.mul(weight)) } else { parts[0] }
}

// The same as `to_integer`, by Horner's rule.
fn short_to_integer(digits: [Digit], prime: Prime) -> Integer {
  used = significant(digits)
  top = used.last() else return Integer.from_int(0)

  // The top digit outweighs all the others, so it gives the sign, and no partial sum is negative.
  sign = Int(top).sign()
  var limbs = List<u64>()
  for pair in reverse 0..used.size.ceil_div(2) {
    high = if 2 * pair + 1 < used.size { Int(used[2 * pair + 1]) } else { 0 }
    multiply_add(
      edit limbs,
      prime.value * prime.value,
      sign * (high * prime.value + used[2 * pair]),
    )
  }

  Integer.from_sign_and_magnitude(top < 0, Nat.from_limbs(limbs))
}

// Returns the digits without the zeros at the top.
pub fn significant(digits: [Digit]) -> [Digit] {
  top = digits.find_last_where(digit => digit != 0) else return digits[..0]
  digits[..top + 1]
}

// Returns as many of the lowest digits of `factor` times `digits` as `digits` has. That's the
// number nearest to zero that equals the product modulo p^size, found with no long division.
pub fn low_product(factor: [Digit], digits: [Digit], prime: Prime) -> List<Digit> {
  backward = factor.reversed()
  var product = List<Digit>(), carry = 0
  for end in 1..=digits.size {
    count = min(end, factor.size)
    sum = prime.dot(carry, backward[factor.size - count..], digits[end - count..end])
    product.push(sum.digit)
    carry = sum.carry
  }

  product
}

// Divides a number in place, and returns the remainder.
fn divide(edit limbs: List<u64>, divisor: u64) -> u64 {
  var remainder: u64 = 0
  for i in reverse 0..limbs.size {
    (limbs[i], remainder) = remainder.div_wide(limbs[i], divisor)
  }

  if limbs.last() == 0 { _ = limbs.pop() }
  remainder
}

// Multiplies a number in place and adds to it. The result mustn't be negative.
fn multiply_add(edit limbs: List<u64>, factor: Size, addend: Int) {
  var carry = addend
  for edit limb in limbs {
    total = i128(limb) * factor + carry
    limb = u64.wrap(total)
    carry = Int(total >> 64)
  }

  if carry != 0 { limbs.push(u64(carry)) }
}
