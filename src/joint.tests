import big { Integer }
import random
import ./samples { TestPrime, expand, value_of }
import ../support/inputs { random_integer }

type TestSize = Size where window_size <= it <= 150

fn found_for(x: Integer, y: Integer, bottom: Integer, sizes: (Size, Size), base: Int) -> Integer? {
  count = sizes.0 + sizes.1.ceil_div(2) + 2
  found = denominator(
    expand(x, bottom, count, base),
    expand(y, bottom, count, base),
    sizes.0,
    Radix(base),
  )
  found.map(digits => value_of(digits, base))
}

// Returns a positive number that the prime doesn't divide.
fn random_denominator(edit rng: random.Rng, bits: Size, base: Int) -> Integer {
  random_integer(edit rng, bits).abs().mul_int(base).add_int(rng.between(1, base - 1))
}

test "a common denominator is found from half as many digits as it has" (
  base: TestPrime,
  size: TestSize,
  longer: u8,
  shorter: u8,
  seed: Int,
) {
  var rng = random.new(seed)
  bottom = random_denominator(edit rng, 23 * (size - 1) - 1 - 4 * Int(shorter), base.value)
  numerator_size = size + longer / 4
  x = random_integer(edit rng, 23 * numerator_size - 1)
  y = random_integer(edit rng, 23 * numerator_size - 1)
  found = found_for(x, y, bottom, (numerator_size, size), base.value) else panic("it was missed")
  expect found.mul(x.magnitude.gcd(y.magnitude).gcd(bottom.magnitude).to_integer()) == bottom
}

test "numerators half as long as the denominator are enough" {
  var rng = random.new(0)
  base = TestPrime.largest.value
  bottom = random_denominator(edit rng, 23 * 96 - 1, base)
  (x, y) = (random_integer(edit rng, 23 * 48 - 1), random_integer(edit rng, 23 * 48 - 1))
  expect found_for(x, y, bottom, (48, 97), base) is not none
}

test "two unknowns that are simply related give nothing" {
  var rng = random.new(1)
  base = TestPrime.largest.value
  bottom = random_denominator(edit rng, 23 * 99, base)
  x = random_integer(edit rng, 23 * 100)
  y = each(x, x.mul_int(0), x.mul_int(-3), bottom, x.add(bottom))
  expect found_for(x, y, bottom, (100, 100), base) is none
}

test "too few digits give nothing" {
  var rng = random.new(2)
  base = TestPrime.largest.value
  (x, y) = (random_integer(edit rng, 23 * 100), random_integer(edit rng, 23 * 100))
  expect found_for(x, y, random_denominator(edit rng, 23 * 99, base), (100, 60), base) is none
}

test "a remainder that lags far behind the other two catches up" {
  var rng = random.new(11)
  base = TestPrime.smallest.value
  bottom = random_denominator(edit rng, 3053, base)
  (x, y) = (random_integer(edit rng, 3173), random_integer(edit rng, 3173))
  expect found_for(x, y, bottom, (138, 135), base) is not none
}
