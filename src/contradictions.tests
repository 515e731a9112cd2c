import random
import ./model
import ./prime { largest_prime }
import ./profile { Profile }
import ./samples { random_system }
import ../support/inputs { enlarged, integers }

type TestSize = Size where it <= 9

// Tries the largest prime, which has to find that the right side fails somewhere.
fn attempt(rows: [List<Int>], unknowns: Size, right: [Int]) -> List<Integer> {
  profile = Profile(:words(rows), unknowns, :words([right]), largest_prime)
  basis = Basis(:words(rows), profile.rows, profile.columns, largest_prime)
  equation = profile.conflicts[0] else panic("it has no solution")
  Contradictions(basis, profile.conflicts, largest_prime).of(integers(right), equation)
}

test "a contradiction has the model's weights" (
  height: TestSize,
  unknowns: TestSize,
  bits: u8,
  seed: Int,
) {
  var rng = random.new(seed)
  system = random_system(edit rng, height, unknowns, 1 << (bits % 36))
  rows = enlarged(system.rows)
  for right in system.rights {
    equation = model.first_conflict(rows, integers(right)) else continue
    expect attempt(system.rows, unknowns, right) == model.dependence(rows, equation)
  }
}

test "a pivot's row is only given a weight if no row that was passed over could stand in for it" {
  // These are no small multiples of the first row or of each other, so they aren't spotted as
  // repeats. With one such row, that row is looked at. With more, the pivot's row is.
  count = each(1, 2, 40)
  passed: List<List<Int>> = List.filled_by(count, k => [(1 << 40) + k, 0])
  var rows = [[1, 0]] + passed + [[0, 1], [0, 1]]
  zeros = List.filled(count + 1, 0)
  expect attempt(rows, 2, zeros + [0, 1]) == integers(zeros + [-1, 1])

  rows[count][1] = largest_prime.value
  expect attempt(rows, 2, zeros + [0, 1]) fails Unlucky {}
}

test "rows of zeros may come before a contradiction, but not ones that only look like zeros" {
  count = each(1, 2, 40)
  right = List.filled(count, 0) + [0, 1]
  expect attempt(List.filled(count, [0]) + [[1], [1]], 1, right)
    == integers(List.filled(count, 0) + [-1, 1])
  expect attempt(List.filled(count, [largest_prime.value]) + [[1], [1]], 1, right) fails Unlucky {}
}

test "a contradiction isn't given if the prime hides an earlier one" {
  expect attempt([[1], [1], [1]], 1, [0, 0, 1]) == integers([-1, 0, 1])
  expect attempt([[1], [1], [1]], 1, [0, largest_prime.value, 1]) fails Unlucky {}
}

test "an equation that only fails modulo the prime is no contradiction" {
  expect attempt([[largest_prime.value]], 1, [1]) fails Unlucky {}
}
