import ./samples { TestPrime }

fn value_of(digits: [Digit], prime: Prime) -> Integer {
  var value = Integer.from_int(0)
  for digit in digits.reversed() { value = value.mul_int(prime.value).add_int(digit) }
  value
}

fn expect_round_trip(n: Integer, prime: Prime) {
  digits = from_integer(n, prime)
  expect digits.all(digit => Int(digit).abs() <= prime.half()) and digits.last() != 0
  expect value_of(digits, prime) == n
}

test "a number comes back from its digits" (base: TestPrime, n: Integer) {
  expect_round_trip(n, base.prime())
}

test "carries run through every digit and every limb" {
  prime = each(TestPrime.all).prime()
  for exponent in 0..12 {
    power = Integer.from_int(prime.value).pow(exponent)
    for edge in [power, power.shr(1), Integer.from_int(1).shl(64 * exponent)] {
      for offset in -1..=1 {
        expect_round_trip(edge.add_int(offset), prime)
        expect_round_trip(edge.add_int(offset).neg(), prime)
      }
    }
  }
}
