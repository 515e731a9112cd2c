import random
import ./model
import ../support/inputs { enlarged, integers, random_integer, random_integers }

// Checks a vector against both forms of one matrix, which have to agree.
fn passes(rows: [List<Int>], vector: [Int], scale: Int, right: [Int]) -> Bool {
  large = enlarged(rows)
  by_words = check(:words(rows), integers(vector), Integer.from_int(scale), integers(right))
  by_large = check(:large(large), integers(vector), Integer.from_int(scale), integers(right))
  expect by_words == by_large
  by_words
}

test "the check accepts a solution, and rejects a slip in any equation" {
  rows: List<List<Int>> = [[2, 1], [1, -3]]
  expect passes(rows, [5, -3], 7, [1, 2])
  expect not passes(rows, [5, -3], 7, [0, 2])
  expect not passes(rows, [5, -3], 7, [1, 3])
  expect not passes(rows, [5, -3], -7, [1, 2])
}

test "the check rejects sizes that don't match" {
  rows: List<List<Int>> = [[2, 1], [1, -3]]
  expect not passes(rows, [5, -3, 0], 7, [1, 2])
  expect not passes(rows, [5], 7, [1, 2])
  expect not passes(rows, [5, -3], 7, [1])
  expect not passes(rows, [5, -3], 7, [1, 2, 0])
}

test "the check doesn't wrap around" {
  low = Int.min_value()
  expect not passes([[low, low]], [1, 1], 1, [0])
  expect not passes([[low, low]], [low, low], low, [low])
  expect passes([[low, low]], [low, 0], low, [low])
  expect passes([[low, low]], [1, 1], 2, [low])
}

// Sizes up to this have three bands and two runs of columns.
type LongSize = Size where it <= 70

test "the layered check passes a true product, and no slip in one equation" (
  height: LongSize,
  width: LongSize,
  bits: u8,
  vector_bits: u8,
  seed: Int,
) {
  var rng = random.new(seed)
  large = List.filled_by(
    height,
    _ => List.filled_by(width, _ => random_integer(edit rng, rng.between(0, bits))),
  )
  words = large.map(row => row.map(_ => Int.wrap(rng.next()) >> (bits % 64)))
  matrix = each(Matrix.large(large), Matrix.words(words))
  scale = random_integer(edit rng, 70).mul_int(2).add_int(1)
  unknowns = random_integers(edit rng, width, vector_bits)
  vector = unknowns.map(unknown => unknown.mul(scale))
  var right = model.times(List.filled_by(height, i => matrix.row(i)), unknowns)
  expect layered.check(matrix, vector, scale, right) == true

  if height == 0 { return }
  edit entry = right[rng.below(height)]
  entry = entry.add(Integer.from_int(1).shl(rng.between(0, 600)))
  expect layered.check(matrix, vector, scale, right) == false
  expect not check(matrix, vector, scale, right)
}
