import big { Integer }
import random
import ./samples { TestPrime, digits_of, expand, value_of }
import ../support/inputs { random_integer }

type TestSize = Size where 1 <= it <= 12

fn expect_found(top: Integer, bottom: Integer, numerator_size: Size, count: Size, base: Int) {
  if bottom.is_zero() or digits_of(bottom, base)[0] == 0.0 { return }
  common = top.magnitude.gcd(bottom.magnitude).to_integer()
  found = denominator(expand(top, bottom, count, base), count, numerator_size, Radix(base))
  expect value_of(found, base).mul(common) == bottom.abs()
}

test "every small fraction is found from three digits" {
  for top in -15..=15 {
    for bottom in 1..8 {
      expect_found(Integer.from_int(top), Integer.from_int(bottom), 1, 3, TestPrime.largest.value)
    }
  }
}

test "a fraction is found with one digit to spare, or with many" (
  base: TestPrime,
  sizes: [TestSize; 2],
  shorter: [u8; 2],
  seed: Int,
) {
  var rng = random.new(seed)
  top = random_integer(edit rng, max(0, 23 * sizes[0] - 1 - shorter[0]))
  bottom = random_integer(edit rng, max(2, 23 * sizes[1] - 1 - shorter[1]))
  expect_found(top, bottom, sizes[0], sizes[0] + sizes[1] + each(1, 20), base.value)
}

test "the largest fractions that fit are found" (base: TestPrime, sizes: [TestSize; 2], less: u8) {
  top = Integer.from_int(base.value).pow(sizes[0]).shr(1).sub_int(less)
  bottom = Integer.from_int(base.value).pow(sizes[1]).shr(1)
  expect_found(top.mul_int(each(1, -1)), bottom, sizes[0], sizes[0] + sizes[1] + 1, base.value)
}

test "the steps cope with the smallest quotients, and with huge ones among them" {
  // The quotients of this fraction's residue start with the same ones, in some order.
  base = TestPrime.largest.value
  huge = Integer.from_int(1).shl(each(0, 1, 22, 23, 24, 25, 47, 48, 64, 200, 900, 1000, 2500))
  var top = Integer.from_int(1), bottom = Integer.from_int(1)
  for step in 0..3000 {
    quotient = if step % 700 == 149 { huge } else { Integer.from_int(1) }
    (top, bottom) = (bottom, bottom.mul(quotient).add(top))
  }

  // Near top / bottom of the modulus, `bottom` times the residue is nearly a multiple of it.
  size = digits_of(bottom, base).size
  scaled = Integer.from_int(base).pow(2 * size + 1).mul(top.sub(bottom))
  residue = digits_of(scaled.div_rem_floor(bottom)?.quotient else panic("it isn't zero"), base)
  found = denominator(residue.first_items(2 * size + 1), 2 * size + 1, size, Radix(base))
  expect value_of(found, base) == bottom
}

test "a long fraction is found, a window at a time" (base: TestPrime, sizes: [u8; 2], seed: Int) {
  var rng = random.new(seed)
  (numerator_size, denominator_size) = (1 + Int(sizes[0]), 100 + Int(sizes[1]))
  top = random_integer(edit rng, 23 * numerator_size - 1)
  bottom = random_integer(edit rng, rng.between(2, 23 * denominator_size - 1))
  expect_found(top, bottom, numerator_size, numerator_size + denominator_size + 1, base.value)
}
