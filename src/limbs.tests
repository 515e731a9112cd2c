import random
import ./model
import ./samples { TestPrime, digits_of, random_digits, value_of }
import ../support/inputs { random_integer }

fn all_ones(limbs: Size) -> Integer { Integer.from_int(1).shl(64 * limbs).sub_int(1) }

fn expect_reduces(n: Integer, base: TestPrime) {
  digits = Reducer(base.prime(), n.magnitude.limbs.size).digits(n)
  expect digits.all(digit => digit.abs() <= F64(base.value / 2 + (1 << 17)))
  expect digits[0].abs() <= F64(base.value / 2)
  difference = digits_of(n.sub(value_of(digits, base.value)), base.value)
  expect difference.first_items(8).all(digit => digit == 0.0)
}

test "a number's lowest digits are found" (base: TestPrime, bytes: u8, seed: Int) {
  var rng = random.new(seed)
  expect_reduces(random_integer(edit rng, 17 * Int(bytes)), base)
}

test "the largest limbs are reduced exactly" {
  expect_reduces(all_ones(each(1, 32, 33, 100)).mul_int(each(1, -1)), each(TestPrime.all))
}

fn expect_multiplies(row: [Integer], places: [List<F64>], base: TestPrime) {
  unknowns = List.filled_by(row.size, j => value_of(places.map(place => place[j]), base.value))
  expect [Multiplier(places, base.prime()).times(row)] == model.times([copy row], unknowns)
}

test "a row of mixed sizes is multiplied" (base: TestPrime, size: u8, bytes: u8, seed: Int) {
  var rng = random.new(seed)
  row = List.filled_by(size / 8, _ => random_integer(edit rng, rng.between(0, 8 * Int(bytes))))
  places = List.filled_by(run_size, _ => random_digits(edit rng, row.size, base.value))
  expect_multiplies(row, places, base)
}

test "a long row of the largest limbs and digits is multiplied exactly" {
  row = List.filled(each(256, 600), all_ones(each(8, 9)).mul_int(each(1, -1)))
  digit = each(1.0, -1.0) * F64(TestPrime.largest.value / 2)
  expect_multiplies(row, List.filled(run_size, List.filled(row.size, digit)), :largest)
}
