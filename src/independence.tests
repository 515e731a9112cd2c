import random
import ./inverse { Inverse }
import ./prime { largest_prime }
import ./samples { TestPrime }
import ../support/inputs { enlarged, random_square }

// The sizes cover one, two and three bands.
type TestSize = Size where 2 <= it <= 70

test "an inverse passes for its own square, and not for a singular one that's nearly the same" (
  base: TestPrime,
  size: TestSize,
  seed: Int,
) {
  var rng = random.new(seed), rows = random_square(edit rng, size, 1 << 40)
  rows[size - 1] = rows[rng.below(size - 1)]

  // The zeros make some pivots come from lower rows.
  for edit row in rows { row[0] *= row[1] % 2 }
  var nearly = copy rows
  nearly[size - 1][rng.below(size)] += 1
  factors = Inverse(:words(nearly), base.prime()).factors

  (large, nearly_large) = (enlarged(rows), enlarged(nearly))
  expect check(each(Matrix.words(nearly), Matrix.large(nearly_large)), factors)
    == (factors.rank == size)
  expect not check(each(Matrix.words(rows), Matrix.large(large)), factors)
}

test "a long product of the largest residues doesn't overflow" {
  (size, top) = (5 * products_per_sum + 3, Residue(largest_prime.value - 1))
  expect product(List.filled(size, top), List.filled(size, -top)) == -i128(size) * top * top
}
