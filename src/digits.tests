import random
import ./samples { TestPrime, random_numbers }

type LongSize = Size where it <= 600

fn value_of(digits: [Digit], prime: Prime) -> Integer {
  var value = Integer.from_int(0)
  for digit in digits.reversed() { value = value.mul_int(prime.value).add_int(digit) }
  value
}

fn expect_round_trip(n: Integer, prime: Prime) {
  digits = from_integer(n, prime)
  expect digits.all(digit => Int(digit).abs() <= prime.half()) and digits.last() != 0
  expect value_of(digits, prime) == n
  expect to_integer(digits, prime) == n
  expect to_integer(digits + [0, 0, 0], prime) == n
}

test "a number comes back from its digits" (base: TestPrime, n: Integer) {
  expect_round_trip(n, base.prime())
}

test "carries run through every digit and every limb" {
  prime = each(TestPrime.all).prime()
  for exponent in 0..12 {
    power = Integer.from_int(prime.value).pow(exponent)
    for edge in [power, power.shr(1), Integer.from_int(1).shl(64 * exponent)] {
      for offset in -1..=1 {
        expect_round_trip(edge.add_int(offset), prime)
        expect_round_trip(edge.add_int(offset).neg(), prime)
      }
    }
  }
}

test "a low product is the start of the whole product" (
  base: TestPrime,
  a: Integer,
  b: Integer,
  size: u8,
) {
  prime = base.prime()
  var digits = from_integer(b, prime), expected = from_integer(a.mul(b), prime)
  digits.grow_to(size, 0)
  expected.grow_to(size, 0)
  expect low_product(from_integer(a, prime), digits[..size], prime) == expected[..size]
}

test "a long number is joined from parts of either sign, or of zeros" (
  base: TestPrime,
  size: LongSize,
  seed: Int,
) {
  var rng = random.new(seed)
  prime = base.prime()
  var digits = random_numbers(edit rng, size, prime.half()).map(n => Digit(n))
  expect to_integer(digits, prime) == value_of(digits, prime)

  digits[size / 4..size / 2].fill(0)
  expect to_integer(digits, prime) == value_of(digits, prime)
}

test "a number that just fills its parts is joined, and so is one with a digit more" {
  digits = List<Digit>.filled(each(1, 2, 3, 4, 5) * digits_per_part + each(0, 1), -2)
  expect to_integer(digits, Prime(5)) == value_of(digits, Prime(5))
}
