import ./samples { TestPrime }

type Exact = Int where -(1 << 52) < it < 1 << 52

test "a float's split adds up to it, and its digit is balanced" (base: TestPrime, any: Exact) {
  half = base.value / 2
  near = any - any % base.value
  for n in [any, near + half, near + half + 1, near - half, near - half - 1] {
    parts = Radix(base.value).split(F64(n))
    expect whole(parts.carry) * base.value + whole(parts.digit) == n
    expect whole(parts.digit).abs() <= half
  }
}

test "a whole number of either sign is converted" {
  n = each(0, 1, -1, (1 << 51) - 1, 1 - (1 << 51))
  expect whole(F64(n)) == n
}
