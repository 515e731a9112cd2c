import random
import ./model
import ./samples { random_system }
import ../support/inputs { enlarged, integers, random_numbers, random_square }

type TestSize = Size where it <= 5

test "elimination agrees with Cramer's rule" (size: TestSize, seed: Int) {
  var rng = random.new(seed)
  rows = random_square(edit rng, size, each(1, 1000))
  right = integers(random_numbers(edit rng, size, 1000))

  var weights = first_dependence(:words(rows), right)
  if model.cramer(enlarged(rows), right) is some((numerators, denominator)) {
    expect weights == numerators.map(n => n.neg()) + [denominator]
  } else {
    weights.grow_to(size, Integer.from_int(0))
    expect model.is_null_vector(enlarged(rows), weights)
  }
}

test "the true profile is the model's" (height: TestSize, unknowns: TestSize, seed: Int) {
  var rng = random.new(seed)
  system = random_system(edit rng, 2 * height, 2 * unknowns, each(1, 1 << 40))
  (rows, rights) = (enlarged(system.rows), enlarged(system.rights))

  profile = true_profile(:words(system.rows), system.unknowns, :words(system.rights))
  expect profile.rows.pivots == model.independent(rows)
  expect profile.columns.pivots == model.independent(model.transposed(rows, system.unknowns))
  expect profile.conflicts == rights.map(right => model.first_conflict(rows, right))
}
