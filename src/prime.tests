import ./samples { TestPrime }

type InRange = Digit where -prime_limit / 2 < it < prime_limit / 2

test "primes come in order from just below 2^24, and end just above 2^23" {
  expect largest_prime.value == 16_769_023
  expect largest_prime.previous()?.value == 16_769_017

  var found = List<Int>(), next = prime_below(prime_floor + 50)
  while next is some(prime) {
    found.push(prime.value - prime_floor)
    next = prime.previous()
  }

  expect found == [29, 15, 11, 9]
}

test "a split adds up to the number, and its digit is balanced" (base: TestPrime, any: Int) {
  half = base.value / 2
  for n in [any, Int.min_value(), Int.max_value(), half, half + 1, -half, -half - 1] {
    split = base.prime().split(n)
    expect i128(split.carry) * base.value + split.digit == n
    expect -half <= split.digit <= half
  }
}

test "a digit times its reciprocal is 1" (base: TestPrime, n: Int) {
  digit = base.prime().reduce(n)
  if digit == 0 { return }
  expect (Int(digit) * radix.whole(base.prime().reciprocal(F64(digit)))).floor_mod(base.value) == 1
}

test "a dot product is exact" (base: TestPrime, start: Int, pairs: List<(InRange, InRange)>) {
  var expected = i128(start)
  for (a, b) in pairs { expected += i128(a) * b }

  sum = base.prime().dot(start, pairs.map(pair => pair.0), pairs.map(pair => pair.1))
  expect i128(sum.carry) * base.value + sum.digit == expected
}

test "a long dot product of the largest digits doesn't wrap" {
  size = each(15, 16, 17, 511, 512, 513, 2000)
  top: Digit = (1 << 27) - 1
  other = each(top, -top)
  sum = largest_prime.dot(other, List.filled(size, top), List.filled(size, other))
  expect i128(sum.carry) * largest_prime.value + sum.digit == i128(size) * top * other + other
}
