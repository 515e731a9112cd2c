test "a total agrees with big arithmetic" (terms: List<(u64, Nat)>) {
  var total = Total.zero(), expected = Nat.zero()
  for (factor, n) in terms {
    total.add(factor, n)
    expected = expected.add(n.mul(Nat.from_u64(factor)))
    expect total.to_nat() == expected
  }
}

test "a carry runs past the end of a short term, and of the total" {
  var total = Total.zero()
  total.add(1, Nat.from_limbs(List.filled(4, u64.max_value())))
  total.add(1, Nat.from_u64(1))
  expect total.to_nat() == Nat.from_u64(1).shl(256)
}

test "a signed total agrees with big arithmetic, and cancels" (terms: List<(Int, Integer)>) {
  var total = SignedTotal.zero(), expected = Integer.from_int(0)
  for (factor, n) in terms {
    total.add(factor, n)
    expected = expected.add(n.mul_int(factor))
    expect total.to_integer() == expected and total.is_zero() == expected.is_zero()
  }

  total.add(-1, expected)
  expect total.is_zero()
}
