import ./samples { enlarged, integers }

// Checks a vector against both forms of one matrix, which have to agree.
fn passes(rows: [List<Int>], vector: [Int], scale: Int, right: [Int]) -> Bool {
  large = enlarged(rows)
  by_words = Matrix.words(rows).check(integers(vector), Integer.from_int(scale), integers(right))
  by_large = Matrix.large(large).check(integers(vector), Integer.from_int(scale), integers(right))
  expect by_words == by_large
  by_words
}

test "the check accepts a solution, and rejects a slip in any equation" {
  rows: List<List<Int>> = [[2, 1], [1, -3]]
  expect passes(rows, [5, -3], 7, [1, 2])
  expect not passes(rows, [5, -3], 7, [0, 2])
  expect not passes(rows, [5, -3], 7, [1, 3])
  expect not passes(rows, [5, -3], -7, [1, 2])
}

test "the check rejects sizes that don't match" {
  rows: List<List<Int>> = [[2, 1], [1, -3]]
  expect not passes(rows, [5, -3, 0], 7, [1, 2])
  expect not passes(rows, [5], 7, [1, 2])
  expect not passes(rows, [5, -3], 7, [1])
  expect not passes(rows, [5, -3], 7, [1, 2, 0])
}

test "the check doesn't wrap around" {
  low = Int.min_value()
  expect not passes([[low, low]], [1, 1], 1, [0])
  expect not passes([[low, low]], [low, low], low, [low])
  expect passes([[low, low]], [low, 0], low, [low])
  expect passes([[low, low]], [1, 1], 2, [low])
}
