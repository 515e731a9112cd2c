import ./prime { largest_prime }
import ../support/inputs { enlarged, random_square }

// The sizes cover one and two strips.
type TestSize = Size where 2 <= it <= 40

test "factors that miss a singular matrix's rank are found out" (size: TestSize, seed: Int) {
  var rng = random.new(seed), rows = random_square(edit rng, size, 1 << 40)
  rows[size - 1] = rows[rng.below(size - 1)]

  // The factors are right for a matrix that differs in just one entry.
  var nearly = copy rows
  nearly[size - 1][rng.below(size)] += 1
  factors = Inverse(:words(nearly), largest_prime).factors
  if factors.rank < size { return }

  (large, nearly_large) = (enlarged(rows), enlarged(nearly))
  expect solves_any_right_side(factors, each(Matrix.words(nearly), Matrix.large(nearly_large)))
  expect not solves_any_right_side(factors, each(Matrix.words(rows), Matrix.large(large)))
}
