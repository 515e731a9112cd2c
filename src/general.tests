import random
import ./model
import ./samples { TestPrime, random_system }
import ../support/inputs { enlarged, integers, random_integer, random_integers, random_square }

type TestSize = Size where it <= 6

// Sizes up to this are on both sides of what's solved in single vectors.
type LongSize = Size where it <= 11

fn modeled(rows: [List<Integer>], unknowns: Size, rights: [List<Integer>]) -> Solutions {
  columns = model.transposed(rows, unknowns)
  pivots = model.independent(columns)
  free = List.filled_by(unknowns, j => j).filter(j => not pivots.has(j))
  outcomes = rights.map(right => {
    if model.first_conflict(rows, right) is some(equation) {
      return Outcome.contradiction(model.dependence(rows, equation))
    }

    (numerators, denominator) = model.combination(columns, right)
    Outcome.solution(Solution { numerators, denominator })
  })

  null_vectors = free.map(j => model.dependence(columns, j))
  Solutions { rank: pivots.size, pivots, null_vectors, outcomes }
}

test "a system of any shape gets the model's answer" (
  height: LongSize,
  unknowns: LongSize,
  bits: u8,
  seed: Int,
) {
  set_time_limit(120s)
  var rng = random.new(seed)
  system = random_system(edit rng, height, unknowns, 1 << (bits % 36))
  (rows, rights) = (enlarged(system.rows), enlarged(system.rights))
  expected = modeled(rows, unknowns, rights)
  expect find_solutions(:words(system.rows), unknowns, :words(system.rights)) == expected
  expect find_solutions(:large(rows), unknowns, :large(rights)) == expected
}

test "any words get the model's answer" (
  height: TestSize,
  unknowns: TestSize,
  entries: [[Int; 6]; 8],
) {
  rows = entries[..height].map(row => copy row[..unknowns])
  rights = entries[6..].map(right => copy right[..height])
  expect find_solutions(:words(rows), unknowns, :words(rights))
    == modeled(enlarged(rows), unknowns, enlarged(rights))
}

test "long numbers get the model's answer" (height: TestSize, unknowns: TestSize, seed: Int) {
  var rng = random.new(seed)
  system = random_system(edit rng, height, unknowns, 1000)

  // Scaling an equation or a column changes no combination into one that isn't.
  scales = List.filled_by(height + unknowns, _ => random_integer(edit rng, rng.between(1, 300)))
  rows = List.filled_by(height, i => {
    List.filled_by(unknowns, j => scales[i].mul(scales[height + j]).mul_int(system.rows[i][j]))
  })

  rights = system.rights.map(right => List.filled_by(height, i => scales[i].mul_int(right[i])))
  expect find_solutions(:large(rows), unknowns, :large(rights)) == modeled(rows, unknowns, rights)
}

// The smallest prime has none after it, so that search goes on to the last resort.
test "an unlucky prime changes no answer" (
  base: TestPrime,
  height: TestSize,
  unknowns: TestSize,
  seed: Int,
) {
  var rng = random.new(seed), system = random_system(edit rng, height, unknowns, 1)
  chance = each(0.05, 0.3)
  for edit row in system.rows {
    for edit entry in row { entry += Int(rng.chance(chance)) * base.value }
  }

  for edit right in system.rights {
    for edit entry in right { entry += Int(rng.chance(chance)) * base.value }
  }

  // Each right side is also tried alone, since one's bad luck could cover for another's.
  for (first, end) in [(0, 3), (0, 1), (1, 2), (2, 3)] {
    rights = system.rights[first..end]
    expect search_from(base.prime(), :words(system.rows), unknowns, :words(rights))
      == modeled(enlarged(system.rows), unknowns, enlarged(rights))
  }
}

test "every tiny system of 0, 1 and the prime gets the model's answer" {
  set_time_limit(120s)
  numbers: [Int; 3] = [0, 1, largest_prime.value]
  (height, unknowns) = each((3, 1), (1, 3), (2, 2), (4, 1))
  count = height * (unknowns + 1)
  for code in 0..3.pow(count) {
    entries = List.filled_by(count, k => numbers[code / 3.pow(k) % 3])
    rows = List.filled_by(height, i => copy entries[i * unknowns..][..unknowns])
    rights: List<List<Int>> = [copy entries[height * unknowns..]]
    expect find_solutions(:words(rows), unknowns, :words(rights))
      == modeled(enlarged(rows), unknowns, enlarged(rights))
  }
}

// With these counts, a fold isn't shared, or is after trying every part, or after trying a sample.
test "a right side's outcome is the same among many, whichever of them need a fold" {
  (size, count, is_unlucky, seed) = (50, each(20, 30, 50), each(false, true), each(0..3))
  var rng = random.new(seed), rows = random_square(edit rng, size, 1000)
  rows.extend([rows[0], rows[1]])
  chance = each(0.0, 0.05, 0.5)
  var rights = List.filled_by(count, k => {
    var right = rows.map(row => row[k % size])
    if rng.chance(chance) { right[2] = rng.between(0, 1 << 60) }
    right[size + 1] += Int(rng.chance(0.2))
    right
  })

  if is_unlucky { rights[rng.below(count)][size] += largest_prime.value }
  expect find_solutions(:words(rows), size, :words(rights)).outcomes
    == rights.flat_map(right => find_solutions(:words(rows), size, :words([right])).outcomes)
}

// A large answer would have millions of bits here, and would take far longer than a test may.
test "a small null vector, solution and contradiction come early, however large they might have been" {
  var rng = random.new(1)
  var rows = List.filled_by(40, _ => random_integers(edit rng, 40, 40_000))
  for edit row in rows { row.push(row[3].sub(row[5])) }
  rows.push(rows[7])
  rights = [rows.map(row => row[2]), List.filled_by(41, i => Integer.from_int(i))]

  null_vector = integers(List.filled_by(41, j => Int(j == 40) + Int(j == 5) - Int(j == 3)))
  numerators = integers(List.filled_by(41, j => Int(j == 2)))
  weights = integers(List.filled_by(41, i => Int(i == 40) - Int(i == 7)))
  found = find_solutions(:large(rows), 41, :large(rights))
  expect found.null_vectors == [null_vector]
  expect found.outcomes == [
    :solution(Solution { numerators, denominator: Integer.from_int(1) }),
    :contradiction(weights),
  ]
}
