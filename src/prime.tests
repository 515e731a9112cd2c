import ./samples { TestPrime }

test "primes come in order from just below 2^24, and end just above 2^23" {
  expect largest_prime.value == 16_769_023
  expect largest_prime.previous()?.value == 16_769_017

  var found = List<Int>(), next = prime_below(prime_floor + 50)
  while next is some(prime) {
    found.push(prime.value - prime_floor)
    next = prime.previous()
  }

  expect found == [29, 15, 11, 9]
}

test "a digit times its reciprocal is 1" (base: TestPrime, n: Int) {
  half = base.value / 2
  for digit in [n % half, 1, -1, half, -half] {
    if digit == 0 { continue }
    reciprocal = radix.whole(base.prime().reciprocal(F64(digit)))
    expect (digit * reciprocal).floor_mod(base.value) == 1 and reciprocal.abs() <= half
  }
}
