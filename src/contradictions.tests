import random
import ./model
import ./prime { largest_prime }
import ./profile { Profile }
import ./samples { enlarged, integers, random_system }

type TestSize = Size where it <= 9

// Tries the largest prime, which has to find that the right side fails somewhere.
fn attempt(rows: [List<Int>], unknowns: Size, right: [Int]) -> List<Integer> {
  profile = Profile(:words(rows), unknowns, :words([right]), largest_prime)
  basis = Basis(:words(rows), profile.rows, profile.columns, largest_prime)
  equation = profile.conflicts[0] else panic("it has no solution")
  Contradictions(basis, profile.conflicts, largest_prime).of(integers(right), equation)
    else fail Unlucky {}
}

test "a contradiction has the model's weights" (
  height: TestSize,
  unknowns: TestSize,
  bits: u8,
  seed: Int,
) {
  var rng = random.new(seed)
  system = random_system(edit rng, height, unknowns, 1 << (bits % 36))
  rows = enlarged(system.rows)
  for right in system.rights {
    equation = model.first_conflict(rows, integers(right)) else continue
    expect attempt(system.rows, unknowns, right) == model.dependence(rows, equation)
  }
}

test "a pivot's row is only given a weight if no row that was passed over could stand in for it" {
  // With one such row, that row is looked at. With more, the pivot's row is.
  count = each(1, 2, 40)
  right = List.filled(count, 0) + [0, 1]
  expect attempt(List.filled(count, [0]) + [[1], [1]], 1, right)
    == integers(List.filled(count, 0) + [-1, 1])
  expect attempt(List.filled(count, [largest_prime.value]) + [[1], [1]], 1, right) fails Unlucky {}
}

test "a contradiction isn't given if the prime hides an earlier one" {
  expect attempt([[1], [1], [1]], 1, [0, 0, 1]) == integers([-1, 0, 1])
  expect attempt([[1], [1], [1]], 1, [0, largest_prime.value, 1]) fails Unlucky {}
}

test "an equation that only fails modulo the prime is no contradiction" {
  expect attempt([[largest_prime.value]], 1, [1]) fails Unlucky {}
}
