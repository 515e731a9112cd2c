import random
import ./model
import ./prime { largest_prime }
import ./profile { Profile }
import ./samples { random_system }
import ../support/inputs { enlarged, random_numbers, random_rows }

// Tries the rows that have no pivot modulo the largest prime, in both forms of the matrix.
fn left_over(rows: [List<Int>], unknowns: Size) -> List<Size> {
  large = enlarged(rows)
  matrix = each(Matrix.words(rows), Matrix.large(large))
  profile = Profile(matrix, unknowns, :words([]), largest_prime)
  unexplained(
    Basis(matrix, profile.rows, profile.columns, largest_prime),
    profile.rows.others,
    rows.size,
  )
}

test "zeros, repeats, multiples, fractions and sums are explained" {
  rows: List<List<Int>> = [[0, 0], [6, 3], [6, 3], [-12, -6], [2, 1], [5, -15], [3, -2], [0, 0]]
  expect left_over(rows, 2) == []
  expect left_over([[Int.min_value()], [Int.min_value()], [1 << 62]], 1) == []
}

test "rows are explained among more pivots than a band has" (seed: Int) {
  var rng = random.new(seed), rows = random_rows(edit rng, 70, 75, 1 << 50)
  for i in reverse 1..70 {
    (other, weight) = (rng.below(i), rng.between(-2000, 2000))
    rows.insert(i + 1, List.filled_by(75, j => rows[i][j] + weight * rows[other][j]))
  }

  expect left_over(rows, 75) == []
}

test "a sum of all the rows is explained, unless any one entry is off by the prime" (seed: Int) {
  var rng = random.new(seed), rows = random_rows(edit rng, 40, 45, 1 << 45)
  weights = random_numbers(edit rng, 40, 2000)
  sum = List.filled_by(45, j => List.filled_by(40, i => weights[i] * rows[i][j]).sum())
  rows.push(sum)
  expect left_over(rows, 45) == []

  rows[40][rng.below(45)] += largest_prime.value
  expect left_over(rows, 45) == [40]
}

test "a row whose weights are long is left over just once" {
  (long, far) = (1 << 30, 1 << 60)
  expect left_over([[1, 0], [0, 1], [long, 1], [long, 1], [-3 * long, -3]], 2) == [2]
  expect left_over([[1], [long], [far + 12_345 * long], [long], [far + 12_345 * long]], 1) == [1, 2]
}

test "a row that's only a combination modulo the prime is left over" {
  p = largest_prime.value
  expect left_over([[1, 1], [1, 1 + p], [1, 1 + 2 * p], [1, 1 + p]], 2).starts_with([1, 2])
  expect left_over([[0], [p], [1]], 1) == [1]
}

type TestSize = Size where it <= 7

test "a row that's no combination of earlier ones is never explained" (
  height: TestSize,
  unknowns: TestSize,
  seed: Int,
) {
  var rng = random.new(seed), rows = random_system(edit rng, height, unknowns, 1).rows
  for edit row in rows {
    for edit entry in row { entry += Int(rng.chance(0.1)) * largest_prime.value }
  }

  pivots = Profile(:words(rows), unknowns, :words([]), largest_prime).rows.pivots
  rest = left_over(rows, unknowns)
  expect model.independent(enlarged(rows)).all(i => pivots.has(i) or rest.has(i))
}
