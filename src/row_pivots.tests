import random
import ./model
import ./prime { largest_prime }
import ./profile { Profile }
import ./matrix
import ../support/inputs { enlarged, random_numbers }

// Confirms every pivot's row of the profile modulo the largest prime, and returns those.
fn confirmed(rows: [List<Int>], unknowns: Size) -> List<Size> {
  matrix = matrix.Matrix.words(rows)
  profile = Profile(matrix, unknowns, :words([]), largest_prime)
  transposed = matrix.transposed(unknowns)
  confirm(
    Basis(matrix, profile.rows, profile.columns, largest_prime),
    Basis(transposed.matrix(), profile.columns, profile.rows, largest_prime),
    profile.rows.pivots,
  )
  profile.rows.pivots
}

// Sizes up to this are on both sides of what's solved in single vectors, and of a try's misses.
type TestSize = Size where 1 <= it <= 12

// Some rows span the first unknowns, more rows in those follow, and then come the last pivots.
// Either way's solutions may be short or long, and either may have more rows.
test "pivots are confirmed unless the prime passed over a row that should have had one" (
  early: TestSize,
  passed: TestSize,
  late: TestSize,
  are_short: [Bool; 2],
  seed: Int,
) {
  set_time_limit(120s)
  var rng = random.new(seed), rows = List<List<Int>>()
  size = early + late
  for i in 0..early + 2 * passed {
    limit = if i < early and are_short[0] { 0 } else { 1 << 50 }
    rows.push(random_numbers(edit rng, early, limit) + List.filled(late, 0))
    if i < early { rows[i][i] += 1 }
  }

  for j in early..size {
    rows.push(random_numbers(edit rng, size, if are_short[1] { 0 } else { 1 << 50 }))
    rows[rows.size - 1][j] += 1
  }

  expect confirmed(rows, size) == model.independent(enlarged(rows))

  rows[early + rng.below(2 * passed)][early + rng.below(late)] = largest_prime.value
  expect confirmed(rows, size) fails Unlucky {}
}
