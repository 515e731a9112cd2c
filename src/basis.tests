import random
import ./model
import ./prime { largest_prime }
import ./profile { Profile }
import ./samples { random_system }
import ../support/inputs { enlarged }

// Sizes up to this are on both sides of what's solved in single vectors.
type TestSize = Size where it <= 12

test "a basis gives a null vector for each free unknown, and a solution if there is one" (
  height: TestSize,
  unknowns: TestSize,
  bits: u8,
  seed: Int,
) {
  var rng = random.new(seed)
  system = random_system(edit rng, height, unknowns, 1 << (bits % 36))
  rows = enlarged(system.rows)
  matrix = each(Matrix.words(system.rows), Matrix.large(rows))
  profile = Profile(matrix, unknowns, :words(system.rights), largest_prime)
  basis = Basis(matrix, profile.rows, profile.columns, each(some(largest_prime), none))

  for free in profile.columns.others {
    vector = basis.null_vector(free)
    expect model.times(rows, vector).all(n => n.is_zero())
    expect profile.columns.others.all(j => vector[j].sign() == Int(j == free))
  }

  for right in enlarged(system.rights) {
    count = model.first_conflict(rows, right) else height
    found = basis.solve(right, count)
    expect model.times(rows[..count], found.numerators)
      == right[..count].map(entry => entry.mul(found.denominator))
    if count < height { expect basis.solve(right, count + 1) fails Unlucky {} }
  }
}

test "a column that only looks like a combination of earlier ones has no null vector" {
  // The first system's column is a multiple of a later one, and the second's of none.
  p = largest_prime.value
  (rows, free) = each<(List<List<Int>>, Size)>(([[p, 1]], 0), ([[1, 1], [1, 1 + p]], 1))
  profile = Profile(:words(rows), 2, :words([]), largest_prime)
  expect profile.columns.others == [free]
  basis = Basis(:words(rows), profile.rows, profile.columns, largest_prime)
  expect basis.null_vector(free) fails Unlucky {}
}
