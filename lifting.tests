import random
import ./src/model
import ./src/samples { hadamard_rows }
import ./support/inputs {
  enlarged, integers, random_integer, random_integers, random_numbers, random_square, weighted_sum,
}

type TestSize = Size where it <= 5

// Sizes up to this have three strips.
type LongSize = Size where 2 <= it <= 70

fn fractions(numerators: [Int], denominator: Int) -> Solution {
  Solution { numerators: integers(numerators), denominator: Integer.from_int(denominator) }
}

fn unique(numerators: [Int], denominator: Int) -> Answer {
  :unique(fractions(numerators, denominator))
}

fn expect_as_model(answer: Answer, rows: [List<Integer>], right: [Integer]) {
  match answer {
    :unique(found) => expect model.cramer(rows, right) == (found.numerators, found.denominator)
    :singular(vector) => expect model.is_null_vector(rows, vector)
  }
}

fn expect_solves(rows: [List<Int>], right: [Int]) {
  answer = solve(rows, right)
  expect_as_model(answer, enlarged(rows), integers(right))
  expect solve_big(enlarged(rows), integers(right)) == answer
}

test "a solution comes over its smallest common denominator" {
  expect solve([[2, 1], [1, -3]], [1, 2]) == unique([5, -3], 7)
  expect solve([[-4, 0], [0, 6]], [2, 2]) == unique([-3, 2], 6)
  expect solve([[0, 5], [5, 0]], [10, -5]) == unique([-1, 2], 1)
  expect solve([[2, 1], [1, -3]], [0, 0]) == unique([0, 0], 1)
  expect solve([], []) == unique([], 1)
}

test "a singular matrix is shown up, whether or not the system has solutions" {
  right = each([3, 6], [3, 7], [0, 0])
  expect solve([[1, 2], [2, 4]], right) == :singular(integers([-2, 1]))
  expect solve([[0, 0], [0, 0]], right) == :singular(integers([1, 0]))
}

test "a system that isn't square is refused" {
  expect solve([[1, 2], [3, 4]], [1]) fails :right_size(2, 1)
  expect solve([], [1]) fails :right_size(0, 1)
  expect solve([[1, 2], [3]], [1, 2]) fails :row_size(1, 2, 1)
  expect solve_big(enlarged([[1, 2]]), integers([1])) fails :row_size(0, 1, 2)
  expect "{ShapeError.row_size(1, 2, 3)}"
    == "row 1's size is 3, but should be 2, the number of rows"
  expect "{ShapeError.right_size(2, 1)}"
    == "the right side's size is 1, but should be 2, the number of rows"
}

test "every small system of two equations agrees with Cramer's rule" {
  for code in 0..5.pow(4) {
    entries = List.filled_by(4, i => code / 5.pow(i) % 5 - 2)
    expect_solves([copy entries[..2], copy entries[2..]], [1, -2])
  }
}

test "any words agree with Cramer's rule" (size: TestSize, rows: [[Int; 5]; 5], right: [Int; 5]) {
  expect_solves(rows[..size].map(row => copy row[..size]), right[..size])
}

test "the extreme words agree with Cramer's rule" {
  extremes = [Int.min_value(), Int.max_value(), 0]
  for code in 0..3.pow(6) {
    entries = List.filled_by(6, i => extremes[code / 3.pow(i) % 3])
    expect_solves([copy entries[..2], copy entries[2..4]], entries[4..])
  }
}

test "big integers of mixed sizes agree with Cramer's rule" (
  size: TestSize,
  bits: u8,
  right_bits: u8,
  seed: Int,
) {
  var rng = random.new(seed)
  rows = List.filled_by(
    size,
    _ => List.filled_by(size, _ => random_integer(edit rng, rng.between(0, bits))),
  )
  right = random_integers(edit rng, size, 4 * Int(right_bits))
  expect_as_model(solve_big(rows, right), rows, right)
}

test "one equation with a very long right side agrees with Cramer's rule" {
  (entry, limb, count, negative) = each((1, 4, 115, false), (12, 5, 101, true))
  magnitude = big.Nat { limbs: List.filled(count, u64(limb)) }
  right = [Integer.from_sign_and_magnitude(negative, magnitude)]
  rows = enlarged([[entry]])
  expect_as_model(solve_big(rows, right), rows, right)
}

test "a matrix of any lower rank is singular" (
  rank: TestSize,
  missing: TestSize,
  bits: u8,
  seed: Int,
) {
  var rng = random.new(seed)
  size = rank + missing + 1
  thin = List.filled_by(size, _ => random_integers(edit rng, rank, bits))
  rows = List.filled_by(size, _ => model.times(thin, integers(random_numbers(edit rng, rank, 3))))

  // This system has solutions, so it would be easy to take one of them for the only one.
  right = model.times(rows, integers(random_numbers(edit rng, size, 3)))
  :singular(vector) = solve_big(rows, right) else panic("it's singular")
  expect model.is_null_vector(rows, vector)
}

test "a dense system of 40 equations is solved in lowest terms" {
  var rng = random.new(3)
  rows = random_square(edit rng, 40, each(1, 1000, 1 << 61))
  right = integers(random_numbers(edit rng, 40, 1000))

  :unique(found) = solve_big(enlarged(rows), right) else panic("it isn't singular")
  expect model.times(enlarged(rows), found.numerators) == right.map(n => n.mul(found.denominator))
  expect model.common_factor(found.numerators + [found.denominator]) == Integer.from_int(1)
}

test "a Hadamard matrix is solved by its transpose" {
  rows = hadamard_rows(64)
  expect solve(rows, List.filled_by(64, i => Int(i == 37))) == unique(rows[37], 64)
}

test "a diagonal system has a new denominator for each unknown" {
  rows = List.filled_by(20, i => List.filled_by(20, j => Int(i == j) * (i + 1)))
  least_multiple = 232_792_560
  expected = List.filled_by(20, i => least_multiple / (i + 1))
  expect solve(rows, List.filled(20, 1)) == unique(expected, least_multiple)
}

test "a singular matrix is never missed, even if the system has an easy solution" (
  size: LongSize,
  bits: u8,
  seed: Int,
) {
  var rng = random.new(seed), rows = random_square(edit rng, size, 1 << (bits % 60))
  var order = List.filled_by(size, i => i)
  rng.shuffle(edit order)
  (a, b, c) = (order[0], order[1], order[size - 1])
  if each(true, false) {
    rows[a] = List.filled_by(size, j => 2 * rows[b][j] - rows[c][j])
  } else {
    for edit row in rows { row[a] = 2 * row[b] - row[c] }
  }

  right = if rng.chance(0.5) { List.filled(size, 0) } else { rows.map(row => row[b]) }
  :singular(vector) = solve(rows, right) else panic("it's singular")
  expect model.is_null_vector(enlarged(rows), vector)
}

// Makes both calls that take a guess, which have to agree.
fn offer(rows: [List<Int>], right: [Int], guess: Solution) -> Answer {
  answer = solve_with_guess(rows, right, guess)
  expect solve_big_with_guess(enlarged(rows), integers(right), guess) == answer
  answer
}

test "a right guess comes back, in lowest terms over a positive denominator" {
  factor = each(1, -1, 7, -12)
  guess = fractions([5 * factor, -3 * factor], 7 * factor)
  expect offer([[2, 1], [1, -3]], [1, 2], guess) == unique([5, -3], 7)
  expect offer([[2, 1], [1, -3]], [0, 0], fractions([0, 0], factor)) == unique([0, 0], 1)

  // The numerators' sum shares a factor with the denominator, and they don't.
  halves = fractions([factor, factor], 2 * factor)
  expect offer([[2, 0], [0, 2]], [1, 1], halves) == unique([1, 1], 2)
}

test "a wrong guess changes nothing, even if it's close or ill-formed" {
  guess = each(
    fractions([5, -2], 7),
    fractions([1, -1], 1),
    fractions([714_286, -428_571], 1_000_000),
    fractions([5], 7),
    fractions([5, -3, 0], 7),
    fractions([5, -3], 0),
    fractions([0, 0], 0),
    fractions([5, -3], -7),
  )
  expect offer([[2, 1], [1, -3]], [1, 2], guess) == unique([5, -3], 7)
}

test "a guess that's only right modulo a word or the prime is wrong" {
  p = 16_769_023
  expect offer([[1 << 32]], [0], fractions([1 << 32], 1)) == unique([0], 1)
  expect offer([[1]], [1], fractions([1 + p * p], 1)) == unique([1], 1)
}

test "a right guess comes back though the first prime is unlucky" {
  p = 16_769_023
  expect offer([[1, 1], [1, 1 + p]], [0, 1], fractions([-1, 1], p)) == unique([-1, 1], p)
}

test "a guess may be longer than a word" {
  (zero, one) = (Integer.from_int(0), Integer.from_int(1))
  long = one.shl(100)
  solution = Solution { numerators: [one, long], denominator: long }
  guess = each(solution, fractions([0, 1], 1))
  expect solve_big_with_guess([[long, one], [zero, one]], integers([2, 1]), guess)
    == :unique(solution)
}

test "no equations have one solution, whatever the guess" {
  guess = each(fractions([], 1), fractions([4], 1), fractions([], -5), fractions([], 0))
  expect offer([], [], guess) == unique([], 1)
}

test "a system that isn't square is refused, whatever the guess" {
  rows: List<List<Int>> = [[1, 2], [3]]
  guess = each(fractions([1, 0], 1), fractions([], 0))
  expect solve_with_guess(rows, [1, 3], guess) fails :row_size(1, 2, 1)
  expect solve_big_with_guess(enlarged(rows), integers([1, 3]), guess) fails :row_size(1, 2, 1)
  expect solve_with_guess([[1, 2]], [1], guess) fails :row_size(0, 1, 2)
  expect solve_big_with_guess(enlarged(rows), integers([1]), guess) fails :right_size(2, 1)
}

test "a singular matrix is shown up, though the guess satisfies every equation" {
  expect offer([[1, 2], [2, 4]], [3, 6], fractions([1, 1], 1)) == :singular(integers([-2, 1]))
  expect offer([[1, 2], [2, 4]], [1, 2], fractions([1, 0], 1)) == :singular(integers([-2, 1]))
  expect offer([[0]], [0], fractions([0], 1)) == :singular(integers([1]))
}

type Twist = plain | dependent_row | dependent_column | unlucky_prime

test "no guess changes an answer" (twist: Twist, size: LongSize, bits: u8, seed: Int) {
  set_time_limit(120s)
  var rng = random.new(seed), rows = random_square(edit rng, size, 1 << (bits % 24))
  (a, b) = (rng.between(1, size - 1), rng.below(size))
  match twist {
    :plain => {}
    :dependent_row => rows[a] = rows[0]
    :dependent_column => {
      for edit row in rows { row[a] = -row[0] }
    }
    :unlucky_prime => rows[a] = rows[a].map(entry => entry * 16_769_023)
  }

  // The system is made to have this solution, whether or not it has others.
  (numerators, denominator) = (random_numbers(edit rng, size, 30), rng.between(1, 30))
  right = rows.map(row => weighted_sum(numerators, row))
  rows = rows.map(row => row.map(entry => entry * denominator))
  expected = solve(rows, right)

  factor = random_integer(edit rng, bits)
  var guess = Solution {
    numerators: numerators.map(n => factor.mul_int(n)),
    denominator: factor.mul_int(denominator),
  }

  expect offer(rows, right, guess) == expected

  guess.numerators[b] = guess.numerators[b].add(Integer.from_int(1).shl(rng.below(300)))
  expect offer(rows, right, guess) == expected
}

fn solved(numerators: [Int], denominator: Int) -> Outcome {
  :solution(fractions(numerators, denominator))
}

fn contradiction(weights: [Int]) -> Outcome { :contradiction(integers(weights)) }

fn solutions(pivots: [Size], null_vectors: [List<Int>], outcomes: [Outcome]) -> Solutions {
  Solutions { rank: pivots.size, pivots, null_vectors: enlarged(null_vectors), outcomes }
}

// Makes both calls, which have to agree.
fn solve_both(rows: [List<Int>], unknowns: Size, rights: [List<Int>]) -> Solutions {
  found = solve_all(rows, unknowns, rights)
  expect solve_all_big(enlarged(rows), unknowns, enlarged(rights)) == found
  found
}

test "a singular system's right sides get a solution or a contradiction" {
  expect solve_both([[1, 2], [2, 4]], 2, [[1, 2], [1, 3]])
    == solutions([0], [[-2, 1]], [solved([1, 0], 1), contradiction([-2, 1])])
}

test "burning propane is balanced by the null vector" {
  expect solve_both([[3, 0, -1, 0], [8, 0, 0, -2], [0, 2, -2, -1]], 4, [])
    == solutions([0, 1, 2], [[1, 5, 3, 4]], [])
}

test "a tall system shows the first equation that fails, for each right side" {
  rights: List<List<Int>> = [[1, 2, 2, 3], [1, 2, 2, 4], [1, 5, 2, 4], [0, 0, 0, 0], [3, 6, -2, 1]]
  outcomes = [
    solved([5, -3], 7),
    contradiction([-1, 0, -1, 1]),
    contradiction([-2, 1, 0, 0]),
    solved([0, 0], 1),
    solved([1, 1], 1),
  ]
  expect solve_both([[2, 1], [4, 2], [1, -3], [3, -2]], 2, rights)
    == solutions([0, 1], [], outcomes)
}

test "an equation that's listed again gets no weight, unless it's the first to fail" {
  rows = List<List<Int>>.filled(3, [2, 1]) + List.filled(3, [1, -3]) + [[1, 1]]
  rights: List<List<Int>> = [[1, 1, 1, 2, 2, 2, 1], [1, 1, 1, 2, 2, 3, 1], [3, 3, 3, -2, -2, -2, 2]]
  outcomes = [
    contradiction([-4, 0, 0, 1, 0, 0, 7]),
    contradiction([0, 0, 0, -1, 0, 1, 0]),
    solved([1, 1], 1),
  ]
  expect solve_both(rows, 2, rights) == solutions([0, 1], [], outcomes)
}

test "multiples and sums of earlier equations get no weight" {
  rows: List<List<Int>> = [[2, 1], [4, 2], [-2, -1], [1, -3], [3, -2], [1, 1]]
  expect solve_both(rows, 2, [[1, 2, -1, 2, 3, 1]])
    == solutions([0, 1], [], [contradiction([-4, 0, 0, 1, 0, 7])])
}

test "an equation that's only a repeat modulo the first prime gets its weight" {
  p = 16_769_023
  rows = List<List<Int>>.filled(3, [1, 1]) + [[1, 1 + p], [1, 2], [0, 1]]
  expect solve_both(rows, 2, [List.filled(6, 1)])
    == solutions([0, 1], [], [contradiction([1, 0, 0, -1, 0, p])])
}

test "a wide system has a null vector for each free unknown" {
  null_vectors: List<List<Int>> = [[1, 0, 0, 0, 0], [0, -2, 1, 0, 0], [0, -5, 0, 4, 2]]
  expect solve_both([[0, 2, 4, 1, 3], [0, 4, 8, 5, 0]], 5, [[1, 1]])
    == solutions([1, 3], null_vectors, [solved([0, 2, 0, -1, 0], 3)])
}

test "the first prime's bad luck changes no answer" {
  p = 16_769_023
  expect solve_both([[p, 1]], 2, [[1]]) == solutions([0], [[-1, p]], [solved([1, 0], p)])
  expect solve_both([[1, 1], [1, 1 + p]], 2, [[0, 1]])
    == solutions([0, 1], [], [solved([-1, 1], p)])
  expect solve_both([[p], [1], [1]], 1, [[p, 1, 2]])
    == solutions([0], [], [contradiction([-1, 0, p])])
  expect solve_both([[1], [1]], 1, [[0, p]]) == solutions([0], [], [contradiction([-1, 1])])
}

test "each column of a beam's inverse comes over its own denominator" {
  rows: List<List<Int>> = [[6, -4, 1, 0], [-4, 6, -4, 1], [1, -4, 6, -4], [0, 1, -4, 6]]
  identity = List.filled_by(4, i => List.filled_by(4, j => Int(i == j)))
  expect solve_both(rows, 4, identity).outcomes == [
    solved([10, 12, 9, 4], 21),
    solved([20, 38, 32, 15], 35),
    solved([15, 32, 38, 20], 35),
    solved([4, 9, 12, 10], 21),
  ]
}

test "right sides may fail at a row of zeros, or at the same equation as each other" {
  rights: List<List<Int>> = [[5, 1, 1], [0, 1, 1], [0, 3, 1], [0, 1, 1]]
  outcomes = [
    contradiction([1, 0, 0]),
    contradiction([0, -1, 3]),
    solved([1, 0], 1),
    contradiction([0, -1, 3]),
  ]
  expect solve_both([[0, 0], [3, 6], [1, 2]], 2, rights) == solutions([0], [[-2, 1]], outcomes)
}

test "a null vector and a denominator may be longer than a word" {
  (zero, long) = (Integer.from_int(0), Integer.from_int(1).shl(100))
  rows = [[long] + integers([3, 0]), [long.shl(1)] + integers([6, 0])]
  solution = Solution { numerators: integers([1, 0, 0]), denominator: long }
  expect solve_all_big(rows, 3, enlarged([[1, 2], [1, 3]])) == Solutions {
    rank: 1,
    pivots: [0],
    null_vectors: [[Integer.from_int(-3), long, zero], integers([0, 0, 1])],
    outcomes: [:solution(solution), contradiction([-2, 1])],
  }
}

test "the extreme words may have a solution that doesn't fit in a word" {
  rows: List<List<Int>> = [[-1, Int.min_value()], [1, Int.max_value()], [0, 1]]
  one = Integer.from_int(1)
  solution = Solution { numerators: [one.shl(63), one.neg()], denominator: one }
  expect solve_both(rows, 2, [[0, 1, -1], [0, 0, 1]])
    == solutions([0, 1], [], [:solution(solution), contradiction([1, 1, 1])])
}

test "a fraction of an earlier equation gets no weight, whether or not it's small enough to spot" {
  k = each(2047, 2048)
  expect solve_both([[k, 0], [1, 0], [1, 0], [0, 1], [1, 1]], 2, [[0, 0, 0, 0, 1]])
    == solutions([0, 1], [], [contradiction([-1, 0, 0, -k, k])])
}

test "an equation that's only a repeat modulo the first two primes gets its weight" {
  m = 16_769_023 * 16_769_017
  expect solve_both([[1, 1], [1, 1], [1, 1 + m], [0, 1], [0, 1]], 2, [[1, 1, 1, 0, 1]])
    == solutions([0, 1], [], [contradiction([1, 0, -1, 0, m])])
}

test "a solution for any right side may be offered as a guess" {
  rows: List<List<Int>> = [[2, 1, 0], [1, 3, 1], [0, 1, 4]]
  outcomes = solve_both(rows, 3, [[1, 0, 0], [0, 1, 0]]).outcomes
  expect outcomes == [solved([11, -4, 1], 18), solved([-2, 4, -1], 9)]

  :solution(guess) = outcomes[each(0, 1)] else panic("both are solutions")
  expect offer(rows, [1, 0, 0], guess) == unique([11, -4, 1], 18)
}

test "there may be no equations, no unknowns or no right sides" {
  expect solve_both([], 2, [[]]) == solutions([], [[1, 0], [0, 1]], [solved([0, 0], 1)])
  expect solve_both([[], []], 0, [[0, 0], [0, -5]])
    == solutions([], [], [solved([], 1), contradiction([0, 1])])
  expect solve_both([], 0, []) == solutions([], [], [])
}

test "the first wrong right side is named, or else the first wrong row" {
  rows: List<List<Int>> = [[1, 2], [3]]
  expect solve_all(rows, 2, [[1, 2], [1]]) fails :right_size(1, 1, 2)
  expect solve_all(rows, 2, [[1, 2]]) fails :row_size(1, 1, 2)
  expect solve_all_big(enlarged(rows), 2, enlarged([[1, 2, 3], [1]])) fails :right_size(0, 3, 2)
  expect solve_all_big(enlarged(rows), 3, []) fails :row_size(0, 2, 3)
  expect "{SizeError.right_size(1, 3, 2)}" == "right side 1 has size 3, and should have 2"
  expect "{SizeError.row_size(1, 3, 2)}" == "row 1 has size 3, and should have 2"
}

test "sizes are checked even with no equations or no unknowns" {
  expect solve_all([], 2, [[], [1]]) fails :right_size(1, 1, 0)
  expect solve_all_big([], 2, enlarged([[], [1]])) fails :right_size(1, 1, 0)
  expect solve_all([[1]], 0, []) fails :row_size(0, 1, 0)
  expect solve_all_big(enlarged([[1]]), 0, []) fails :row_size(0, 1, 0)
  expect "{SizeError.right_size(1, 1, 0)}" == "right side 1 has size 1, and should have 0"
  expect "{SizeError.row_size(0, 1, 0)}" == "row 0 has size 1, and should have 0"
}

test "a ring of 500 resistors carries a current only if it leaves again" {
  set_time_limit(120s)
  rows = List.filled_by(500, i => {
    List.filled_by(500, j => 2 * Int(j == i) - Int(j == (i + 1) % 500) - Int(i == (j + 1) % 500))
  })

  through = List.filled_by(500, i => Int(i == 0) - Int(i == 499))
  into = List.filled_by(500, i => Int(i == 0))

  ones = List.filled(500, 1)
  outcomes = [solved(List.filled_by(500, i => 499 - i), 500), contradiction(ones)]
  expect solve_both(rows, 500, [through, into])
    == solutions(List.filled_by(499, j => j), [ones], outcomes)
}

test "a square system gets the same solution from either kind of call" (
  size: LongSize,
  bits: u8,
  seed: Int,
) {
  var rng = random.new(seed)
  rows = random_square(edit rng, size, 1 << (bits % 60))
  right = random_numbers(edit rng, size, 1000)
  found = solve_all(rows, size, [right])
  match solve(rows, right) {
    :unique(solution) => expect found.rank == size and found.outcomes == [:solution(solution)]
    :singular(_) => expect found.rank < size
  }
}
