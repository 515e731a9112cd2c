import random
import ./folded { Fold }
import ./model
import ./prime { Prime }
import ./samples { TestPrime, digits_of, unlucky_rows }
import ../support/inputs {
  enlarged, integers, random_integer, random_integers, random_numbers, random_square,
}

type TestSize = Size where it <= 5

// Tries one prime, and returns the answer and how many digits it took.
fn attempt(rows: [List<Int>], right: [Integer], prime: Prime) -> (Answer, Size) {
  var expansion = Expansion.new(:words(rows), right, prime)
  answer = lift_to_answer(edit expansion, :words(rows), right)
  (answer, expansion.count)
}

test "any prime gives the right answer, or else divides the determinant" (
  base: TestPrime,
  size: TestSize,
  seed: Int,
) {
  var rng = random.new(seed)
  rows = if each(true, false) {
    unlucky_rows(edit rng, size, base.value)
  } else {
    random_square(edit rng, size, each(1, 4, 1000))
  }

  large = enlarged(rows)
  right = integers(random_numbers(edit rng, size, 1000))

  (answer, _) = attempt(rows, right, base.prime()) catch Unlucky(_) {
    expect (digits_of(model.determinant(large), base.value).first() else 0.0) == 0.0
    return
  }

  match answer {
    :unique(found) => expect model.cramer(large, right) == (found.numerators, found.denominator)
    :singular(vector) => expect model.is_null_vector(large, vector)
  }
}

// Sizes up to this have more than one tile, band and strip.
type LongSize = Size where 1 <= it <= 36

type Shape = dense | sparse | dependent_row | dependent_column | small_answer | scaled_rows

fn shaped_system(
  edit rng: random.Rng,
  shape: Shape,
  size: Size,
  limit: Int,
) -> (List<List<Int>>, List<Int>) {
  var rows = random_square(edit rng, size, limit), right = random_numbers(edit rng, size, limit)
  (a, b, c) = (rng.below(size), rng.below(size), rng.below(size))
  match shape {
    :dense => {}
    :sparse => rows = List.filled_by(
      size,
      i => List.filled_by(size, j => Int(i == j or rng.chance(0.05)) * rows[i][j]),
    )
    :dependent_row => rows[a] = List.filled_by(size, j => rows[b][j] + rows[c][j])
    :dependent_column => {
      for edit row in rows { row[a] = 3 * row[b] - row[c] }
    }
    :small_answer => right = rows.map(row => row[a] - 5 * row[b])
    :scaled_rows => rows = List.filled_by(size, i => rows[i].map(entry => entry * (i % 7 + 1)))
  }

  (rows, right)
}

test "lifting gives the same answer as plain elimination" (
  shape: Shape,
  size: LongSize,
  bits: u8,
  seed: Int,
) {
  set_time_limit(120s)
  var rng = random.new(seed)
  (rows, right) = shaped_system(edit rng, shape, size, 1 << (bits % 60))
  large = enlarged(rows)
  expected = eliminate(:words(rows), integers(right))
  expect search_from(largest_prime, :words(rows), integers(right)) == expected
  expect search_from(largest_prime, :large(large), integers(right)) == expected
}

test "a long right side gives the same answer as plain elimination" (
  shape: Shape,
  size: LongSize,
  right_limbs: u8,
  seed: Int,
) {
  set_time_limit(120s)
  var rng = random.new(seed)
  rows = enlarged(shaped_system(edit rng, shape, size, 1000).0)
  right = List.filled_by(size, _ => random_integer(edit rng, rng.between(0, 64 * Int(right_limbs))))
  expect find_answer(:large(rows), right) == eliminate(:large(rows), right)
}

test "one inverse serves any number of right sides" (size: LongSize, bits: u8, seed: Int) {
  var rng = random.new(seed)
  rows = random_square(edit rng, size, 1000 << (bits % 50))
  large = enlarged(rows)
  matrix = each(Matrix.words(rows), Matrix.large(large))
  inverse = Frozen.of(Inverse(matrix, largest_prime))
  if inverse.factors.rank < size { return }
  fold = Frozen.of(Fold(matrix, inverse.factors, rng.between(1, 2)))
  for right_bits in [300, 0, 10] {
    right = random_integers(edit rng, size, right_bits)
    expected = find_answer(matrix, right)
    expect solve_with(inverse, matrix, right) == expected
    expect solve_with(inverse, matrix, right, :sharing(fold)) == expected
  }
}

test "a limit on the digits gives the same answer, or leaves it unfinished" (
  size: LongSize,
  most: u8,
  seed: Int,
) {
  var rng = random.new(seed)
  rows = random_square(edit rng, size, 1 << 30)
  right = integers(random_numbers(edit rng, size, 1000))
  (answer, count) = attempt(rows, right, largest_prime)

  var expansion = Expansion.new(:words(rows), right, largest_prime)
  found = lift_to_answer(
    edit expansion,
    :words(rows),
    right,
    effort: :direct(most),
  ) catch Unfinished(_) {
    expect most < count and expansion.count <= max(most, 1)
    return
  }

  expect found == answer and expansion.count <= max(most, 1)
}

test "a thrifty search only folds after more steps than that would cost" {
  var rng = random.new(1)
  rows = random_square(edit rng, 30, 1000)
  inverse = Frozen.of(Inverse(:words(rows), largest_prime))
  expect solve_with(inverse, :words(rows), integers(rows[0]), :thrifty) fails Unfinished { .. }

  right = each(integers(rows.map(row => row[0])), rows.map(_ => random_integer(edit rng, 5000)))
  expect solve_with(inverse, :words(rows), right, :thrifty) == find_answer(:words(rows), right)
}

test "with a shared fold, a short fraction takes few more digits than it needs" {
  var rng = random.new(1), rows = random_square(edit rng, 100, 1 << 40)

  // The first unknowns are ever higher powers of a fraction, and the others are zero.
  length = each(3..18)
  for i, edit row in rows {
    if i < length {
      row = List.filled_by(100, j => (Int(j == i) << 23) - Int(j + 1 == i))
    } else {
      row[..length].fill(0)
    }
  }

  right = integers([1] + List.filled(99, 0))
  inverse = Frozen.of(Inverse(:words(rows), largest_prime))
  effort = Effort.sharing(Frozen.of(Fold(:words(rows), inverse.factors, 1)))
  var expansion = Expansion.from_inverse(inverse, right)
  expect lift_to_answer(edit expansion, :words(rows), right, effort: effort) is :unique(_)
  expect expansion.count <= 2 * length + 9
}

// Tries the largest prime, with a joint candidate however few the unknowns are.
fn attempt_jointly(rows: [List<Int>], right: [Integer]) -> (Answer, Size) {
  var expansion = Expansion.new(:words(rows), right, largest_prime)
  always = JointFrom { unknowns: 2, products: 0 }
  answer = lift_to_answer(edit expansion, :words(rows), right, always)
  (answer, expansion.count)
}

// With entries of 55 bits, these have a denominator that's long enough to be found jointly.
type JointSize = Size where 22 <= it <= 30

// The joint candidate takes its denominator from the first two unknowns, so these are what could
// make that too small, too large or not found at all.
type Twist = plain | common_factor | own_block | equal_unknowns | zero_unknown | dependent_row

fn twisted_system(edit rng: random.Rng, twist: Twist, size: Size) -> (List<List<Int>>, List<Int>) {
  var rows = random_square(edit rng, size, 1 << 55), right = random_numbers(edit rng, size, 1 << 55)
  match twist {
    :plain => {}
    :common_factor => {
      // The determinant has factors that the answer's denominator lacks.
      rows = rows.map(row => row.map(entry => 6 * entry))
      right = right.map(entry => 4 * entry)
    }
    :own_block => {
      // Only the last unknown has the last row's factor in its denominator.
      for edit row in rows[..size - 1] { row[size - 1] = 0 }
      rows[size - 1][size - 1] = rng.between(2, 1 << rng.between(1, 55))
    }
    :equal_unknowns =>
      (rows[0], right[0]) = (List.filled_by(size, j => Int(j == 0) - Int(j == 1)), 0)
    :zero_unknown => (rows[0], right[0]) = (List.filled_by(size, j => Int(j == size % 2)), 0)
    :dependent_row => rows[0] = List.filled_by(size, j => rows[1][j] + rows[2][j])
  }

  (rows, right)
}

test "a joint candidate gives the same answer as plain elimination, in lowest terms" (
  twist: Twist,
  size: JointSize,
  seed: Int,
) {
  set_time_limit(120s)
  var rng = random.new(seed)
  (rows, right) = twisted_system(edit rng, twist, size)
  expected = eliminate(:words(rows), integers(right))
  (answer, count) = attempt_jointly(rows, integers(right))
  expect answer == expected

  // Only a joint candidate could have found it from fewer digits.
  if twist is :plain or twist is :dependent_row {
    expect count < attempt(rows, integers(right), largest_prime).1
  }
}

test "unlucky primes are passed over" {
  second = largest_prime.previous() else panic("there are more primes")
  third = second.previous() else panic("there are more primes")
  rows: List<List<Int>> = [[largest_prime.value * second.value, 0], [1, third.value]]
  right = integers([1, 1])
  for prime in [largest_prime, second, third] {
    expect attempt(rows, right, prime) fails Unlucky {}
  }

  :unique(found) = find_answer(:words(rows), right) else panic("it isn't singular")
  expect model.cramer(enlarged(rows), right) == (found.numerators, found.denominator)
}

test "a system is answered even if every prime is unlucky" {
  last = prime.prime_below(8_388_618) else panic("8,388,617 is prime")
  expect last.previous() is none

  rows: List<List<Int>> = [[last.value, 0], [1, 1]]
  solution = Solution { numerators: integers([1, -1]), denominator: Integer.from_int(last.value) }
  expect search_from(last, :words(rows), integers([1, 0])) == :unique(solution)

  singular: List<List<Int>> = [[last.value, 0, 0], [0, 1, 2], [0, 2, 4]]
  expect search_from(last, :words(singular), integers([1, 0, 0])) == :singular(integers([0, -2, 1]))
}

test "a prime that only shows as unlucky after folding is passed over" {
  // The determinant is p^12, so the first twelve places are those of a singular matrix.
  p = largest_prime.value
  rows = List.filled_by(12, i => List.filled_by(12, j => Int(j == i) * p - Int(j == i - 1)))
  right = integers(List.filled(12, 1))
  var expansion = Expansion.new(:words(rows), right, largest_prime)
  expect lift_to_answer(edit expansion, :words(rows), right) fails Unlucky {}
  expect expansion.count is 12..=30
  expect find_answer(:words(rows), right) == eliminate(:words(rows), right)
}

test "a prime that hides part of a singular matrix's rank is passed over too" {
  p = largest_prime.value
  rows: List<List<Int>> = [[p, 1, 0], [0, p, 1], [p, 1 + p, 1]]
  diagonal: List<List<Int>> = [[p, 0, 0], [0, 1, 0], [0, 0, 0]]
  right = integers([1, 2, 3])
  expect attempt(diagonal, right, largest_prime) fails Unlucky {}
  expect find_answer(:words(diagonal), right) == :singular(integers([0, 0, 1]))
  expect find_answer(:words(rows), right) == :singular(integers([1, -p, p * p]))
}

test "a small answer takes few digits, however large it might have been" {
  var rng = random.new(1), rows = random_square(edit rng, 30, 1 << 60)
  unknowns = integers(random_numbers(edit rng, 30, 1000))
  right = model.times(enlarged(rows), unknowns)
  solution = Solution { numerators: unknowns, denominator: Integer.from_int(1) }
  expect attempt(rows, right, largest_prime) == (Answer.unique(solution), 1)

  for edit row in rows { row[29] = row[0] }
  expect attempt(rows, right, largest_prime) is (:singular(_), 1)
}

// This is all that a caller's right guess waits for.
test "a right side of zeros takes one step" {
  var rng = random.new(1)
  rows = random_square(edit rng, 30, 1 << 60)
  zeros = integers(List.filled(30, 0))
  expected = Answer.unique(Solution { numerators: zeros, denominator: Integer.from_int(1) })
  expect attempt(rows, zeros, largest_prime) == (expected, 1)

  large = enlarged(rows)
  var expansion = Expansion.new(:large(large), zeros, largest_prime)
  expect lift_to_answer(edit expansion, :large(large), zeros) == expected
  expect expansion.count == 7
}

// Returns a system with long entries, whose answer is `numerators` over `denominator`.
fn system_with_answer(
  edit rng: random.Rng,
  numerators: [Integer],
  denominator: Integer,
) -> (List<List<Integer>>, List<Integer>) {
  rows = enlarged(random_square(edit rng, numerators.size, 1 << 60))
  (rows.map(row => row.map(entry => entry.mul(denominator))), model.times(rows, numerators))
}

// With this many equations of 60 bits, the largest possible answer takes over 100 digits.
type MediumSize = Size where 20 <= it <= 36

test "a small fraction takes digits in proportion to its own length" (
  size: MediumSize,
  bits: u8,
  seed: Int,
) {
  var rng = random.new(seed)
  denominator = random_integer(edit rng, bits).abs().add_int(2)
  numerators = [Integer.from_int(1)] + random_integers(edit rng, size - 1, bits)
  (rows, right) = system_with_answer(edit rng, numerators, denominator)

  var expansion = Expansion.new(:large(rows), right, largest_prime)
  answer = lift_to_answer(edit expansion, :large(rows), right)
  expect answer == Answer.unique(Solution { numerators, denominator })

  // The next candidate comes within twice the digits that it needs, and they're lifted seven at a
  // time.
  needed = 2 * (Int(bits) + 2).ceil_div(23) + 1
  expect expansion.count <= 2 * needed + 7
}

test "a small fraction takes few digits in a system of words, with or without a joint candidate" {
  var rng = random.new(1)
  size = each(30, 200)
  plain = random_square(edit rng, size, 1 << 50)
  numerators = [1] + random_numbers(edit rng, size - 1, 9)
  right = model.times(enlarged(plain), integers(numerators))
  var rows = plain.map(row => row.map(entry => 7 * entry))
  solution = Solution { numerators: integers(numerators), denominator: Integer.from_int(7) }
  (answer, count) = attempt(rows, right, largest_prime)
  expect answer == Answer.unique(solution) and count <= 5

  // The last column is 3/7 of the first.
  for i, edit row in rows { row[size - 1] = 3 * plain[i][0] }
  expect attempt(rows, right, largest_prime) is (:singular(_), 0..=5)
}

test "a large answer takes no more digits than its bound calls for" {
  var rng = random.new(2)
  rows = random_square(edit rng, 30, 1 << 60)
  right = integers(random_numbers(edit rng, 30, 1000))

  // Each row is about 2^61.7 long, and so the numerators and the denominator take 1,850 bits.
  expect attempt(rows, right, largest_prime) is (:unique(_), 152..=158)
}

test "a wrong candidate isn't returned, and the search goes on" {
  // At first, the second unknown has the same digits as 0 does.
  p = largest_prime.value
  rows: List<List<Int>> = [[1, 0], [0, Int.max_value()]]
  right = [Integer.from_int(1), Integer.from_int(p).pow(8)]
  :unique(found) = attempt(rows, right, largest_prime).0 else panic("it isn't singular")
  expect model.cramer(enlarged(rows), right) == (found.numerators, found.denominator)
}

test "a candidate that's all zeros is no evidence" {
  rows: List<List<Int>> = [[0]]
  zeros = Solution { numerators: integers([0]), denominator: Integer.from_int(0) }
  expect confirm(
    each(Answer.unique(zeros), :singular(zeros.numerators)),
    :words(rows),
    integers([1]),
  ) is none
}

test "an answer whose bound fits in one digit is found" {
  solution = Solution { numerators: integers([0]), denominator: Integer.from_int(1) }
  expect attempt([[1]], integers([0]), largest_prime) == (Answer.unique(solution), 1)
}

test "an answer that's slightly wrong isn't confirmed" {
  rows: List<List<Int>> = [[1, 2], [2, 4]]
  wrong = each(
    Answer.unique(Solution { numerators: integers([1, 2]), denominator: Integer.from_int(1) }),
    :unique(Solution { numerators: integers([-1, -1]), denominator: Integer.from_int(-1) }),
    :singular(integers([-2, 2])),
  )
  expect confirm(wrong, :words(rows), integers([3, 6])) is none
}
