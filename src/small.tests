import random
import ./model
import ./samples { digits_of, hadamard_rows }
import ../support/inputs { enlarged, integers, random_numbers, random_square }

type TestSize = Size where 1 <= it <= max_size

fn expect_as_model(rows: [List<Int>], right: [Int]) {
  found = solve(rows, right).map(solution => (solution.numerators, solution.denominator))
  expect found == model.cramer(enlarged(rows), integers(right))
}

test "a few short equations agree with Cramer's rule" (size: TestSize, seed: Int) {
  var rng = random.new(seed)
  limit = each(1, 512, entry_limit - 1)
  rows = random_square(edit rng, size, limit)
  if (digits_of(model.determinant(enlarged(rows)), largest_prime.value).first() else 0.0) == 0.0 {
    expect solve(rows, List.filled(size, 1)) is none
  } else {
    expect_as_model(rows, random_numbers(edit rng, size, limit))
  }
}

test "pivots are found in any order" (size: TestSize, seed: Int) {
  var rng = random.new(seed)
  var rows = List.filled_by(size, i => List.filled_by(size, j => Int(i <= j) * rng.between(1, 9)))
  rng.shuffle(edit rows)
  expect_as_model(rows, random_numbers(edit rng, size, 9))
}

test "the largest entries are solved, at Hadamard's bound" {
  top = entry_limit - 1
  rows = hadamard_rows(8).map(row => row.map(entry => entry * top))
  expect_as_model(rows, each(rows[3], List.filled(8, -top), List.filled_by(8, i => top - i * i)))
}

test "other systems are left to the general search" {
  long = each(entry_limit, -entry_limit, Int.min_value())
  expect solve([[1, 0], [0, long]], [1, 1]) is none
  expect solve([[1, 0], [0, 1]], [long, 1]) is none
  expect solve([[largest_prime.value]], [1]) is none
  expect solve(hadamard_rows(16), List.filled(16, 1)) is none
}

test "an inverse that's wrong in any entry is found out" (seed: Int, j: u8, k: u8) {
  var rng = random.new(seed), columns = [[0.0; max_size]; max_size]
  for edit column in columns {
    for edit entry in column { entry = F64(rng.between(1 - entry_limit, entry_limit - 1)) }
  }

  var inverse = invert(columns, largest_prime) else return
  expect is_inverse(inverse, columns, largest_prime.radix)
  inverse[j % 8][k % 8] += 1.0
  expect not is_inverse(inverse, columns, largest_prime.radix)
}
