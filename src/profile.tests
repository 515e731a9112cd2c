import random
import ./model
import ./prime { largest_prime }
import ./samples { TestPrime }
import ../support/inputs { enlarged, random_rows }

type TestSize = Size where it <= 7

test "a profile is the true one, if every minor is less than the prime" (
  base: TestPrime,
  height: TestSize,
  unknowns: TestSize,
  seed: Int,
) {
  // By Hadamard's inequality, these minors are at most 7^3.5.
  var rng = random.new(seed)
  rows = random_rows(edit rng, height, unknowns, 1)
  rights = random_rows(edit rng, 3, height, 1)
  (large, large_rights) = (enlarged(rows), enlarged(rights))

  matrix = each(Matrix.words(rows), Matrix.large(large))
  profile = Profile(matrix, unknowns, :large(large_rights), base.prime())
  expect profile.rows.pivots == model.independent(large)
  expect profile.columns.pivots == model.independent(model.transposed(large, unknowns))
  expect profile.conflicts == large_rights.map(right => model.first_conflict(large, right))
}

test "a multiple of the prime looks like zero" {
  p = largest_prime.value
  rows: List<List<Int>> = [[p, 0], [-p, 1], [0, 1]]
  rights: List<List<Int>> = [[0, 1, 1 + p], [0, 1, 2], [1, 1, 2]]
  profile = Profile(:words(rows), 2, :words(rights), largest_prime)
  expect profile.rows.pivots == [1] and profile.rows.others == [0, 2]
  expect profile.columns.pivots == [1] and profile.columns.others == [0]
  expect profile.conflicts == [none, 2, 0]
}

test "a row is cleared exactly by many pivots of the largest digits" {
  // The last row is `top` times the sum of the others, so all of its products have one sign.
  (size, top) = (3 * products_per_carry, largest_prime.value / 2)
  rows = List.filled_by(size, i => List.filled_by(size, j => Int(i == j)) + [top])
    + [List.filled(size, top) + [size * top * top]]
  rights = [List.filled(size, -top) + [-size * top * top]]
  profile = Profile(:words(rows), size + 1, :words(rights), largest_prime)
  expect profile.rows.others == [size] and profile.conflicts == [none]
}
