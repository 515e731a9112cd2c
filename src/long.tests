import random
import ./samples { TestPrime, random_digits, value_of }

type LongSize = Size where it <= 250

test "a long product agrees with big arithmetic" (sizes: [LongSize; 3], seed: Int) {
  var rng = random.new(seed)
  base = each(TestPrime.largest.value, 1 << 24)
  a = random_digits(edit rng, sizes[0], base)
  b = random_digits(edit rng, sizes[1], base)

  found = product(a, b, Radix(base))
  expect value_of(found, base) == value_of(a, base).mul(value_of(b, base))
  expect found.all(digit => digit.abs() <= F64(base / 2)) and found.last() != 0.0
  expect value_of(low_product(a, b, sizes[2], Radix(base)), base)
    == value_of(found.first_items(sizes[2]), base)
}

test "a long product of the largest digits is exact" {
  base = TestPrime.largest.value
  a = List.filled(300, F64(base / 2))
  b = List.filled(300, each(1.0, -1.0) * F64(base / 2))
  expect value_of(product(a, b, Radix(base)), base) == value_of(a, base).mul(value_of(b, base))
}

test "carries run past the top, and zeros there are dropped" {
  var digits: List<F64> = [1234.0, 0.0], canceled: List<F64> = [7.0, 11.0, -1.0]
  normalize(edit digits, Radix(11))
  normalize(edit canceled, Radix(11))
  expect digits == [2.0, 2.0, -1.0, 1.0]
  expect canceled == [-4.0, 1.0]
}
