import random
import ./model
import ./samples { hadamard_rows }
import ../support/inputs { enlarged, integers, random_integers }

type TestSize = Size where it <= 4

test "the bounds are exact for a matrix that meets Hadamard's inequality" {
  // The determinant of this 16 by 16 matrix is 16^8.
  rows = hadamard_rows(16)
  large = enlarged(rows)
  bounds = Bounds(each(Matrix.words(rows), Matrix.large(large)), integers(List.filled(16, -1)))
  expect bounds.denominator == 32.0 and bounds.row_sum == 4.0 and bounds.right == 0.0
  expect bounds.numerator.is_near(8.0 * 17.0.log2(), 1e-9)
}

test "a row of zeros doesn't hide the other rows' minors" {
  rows: List<List<Int>> = [[0, 0], [Int.min_value(), 1]]
  expect Bounds(:words(rows), integers([0, 0])).denominator == 63.0
}

test "a long right side counts only once" {
  rows = hadamard_rows(16)
  right = List.filled(16, Integer.from_int(1).shl(1000))
  expect Bounds(:words(rows), right).numerator == 32.0 + 1000.0 + 4.0
}

fn is_within(n: Integer, bits: F64) -> Bool { F64(n.magnitude.bit_length() - 1) <= bits + 1e-9 }

test "a system is within its bounds" (size: TestSize, bits: u8, right_bits: u8, seed: Int) {
  var rng = random.new(seed)
  rows = List.filled_by(size, _ => random_integers(edit rng, size, bits))
  right = random_integers(edit rng, size, right_bits)
  bounds = Bounds(:large(rows), right)

  sums = model.times(rows.map(row => row.map(n => n.abs())), integers(List.filled(size, 1)))
  expect sums.all(n => is_within(n, bounds.row_sum)) and right.all(n => is_within(n, bounds.right))
  (numerators, denominator) = model.cramer(rows, right) else return
  expect numerators.all(n => is_within(n, bounds.numerator))
  expect is_within(denominator, bounds.denominator)
}
