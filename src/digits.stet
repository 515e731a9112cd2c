// Big integers as lists of balanced digits in base p, with the lowest first.
import big { Integer }
import ./prime { Digit, Prime }

// Returns the digits of `n`. The last isn't 0, so the number zero has none.
pub fn from_integer(n: Integer, prime: Prime) -> List<Digit> {
  var limbs = copy n.magnitude.limbs, digits = List<Digit>(), carry = 0
  while not limbs.is_empty() or carry != 0 {
    // Each long division gives two digits, since the prime's square fits in a word.
    low = prime.split(n.sign() * Int(divide(edit limbs, u64(prime.value * prime.value))) + carry)
    high = prime.split(low.carry)
    digits.extend([low.digit, high.digit])
    carry = high.carry
  }

  digits.truncate(significant(digits).size)
  digits
}

// Returns the digits without the zeros at the top.
fn significant(digits: [Digit]) -> [Digit] {
  top = digits.find_last_where(digit => digit != 0) else return digits[..0]
  digits[..top + 1]
}

// Divides a number in place, and returns the remainder.
fn divide(edit limbs: List<u64>, divisor: u64) -> u64 {
  var remainder: u64 = 0
  for i in reverse 0..limbs.size {
    (limbs[i], remainder) = remainder.div_wide(limbs[i], divisor)
  }

  if limbs.last() == 0 { _ = limbs.pop() }
  remainder
}
