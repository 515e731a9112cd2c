import random
import ./limbs
import ./model
import ./prime { largest_prime }
import ./samples { TestPrime, digits_of, value_of }
import ../support/inputs { enlarged, integers, random_integer, random_integers }

type TestSize = Size where it <= 6

fn Expansion.digits_of(self, unknown: Size) -> List<F64> {
  @tiles[unknown / lanes].map(place => F64(place[unknown % lanes]))
}

test "the digits of 1/2 are all the lowest there is, and those of an integer end" {
  p = largest_prime.value
  rows: List<List<Int>> = [[2, 0], [0, -1]]
  var expansion = Expansion.new(:words(rows), integers([1, p + 2]), largest_prime)
  expansion.lift(:words(rows), 4)

  expect not expansion.is_singular() and not expansion.is_exact()
  expect expansion.digits_of(0) == List.filled(4, F64(-p / 2))
  expect expansion.digits_of(1) == [-2.0, -1.0, 0.0, 0.0]
}

test "lifting stops when no error is left" {
  rows: List<List<Int>> = [[2, 1], [0, -1]]
  var expansion = Expansion.new(:words(rows), integers([0, 1 << 40]), largest_prime)
  expansion.lift(:words(rows), 10)
  expect expansion.is_exact() and expansion.count == 2
}

test "an unlucky prime is found out at the first place where it matters" {
  // The determinant is p^2.
  rows: List<List<Int>> = [[1, 2], [3, 6 + largest_prime.value.pow(2)]]
  var expansion = Expansion.new(:words(rows), integers([1, 1]), largest_prime)
  expect expansion.is_singular()
  for count in 1..=2 { expansion.lift(:words(rows), count) }
  expect expansion.lift(:words(rows), 3) fails Unlucky {}
}

// Lifts some digits directly and the rest folded, and checks them against the pivots' equations.
fn expect_lifts(matrix: Matrix, right: [Integer], prime: Prime, direct_count: Size) {
  var expansion = Expansion.new(matrix, right, prime)
  expansion.lift(matrix, direct_count) catch Unlucky(_) {
    expect expansion.is_singular()
    return
  }

  expansion.fold(matrix, each(0, 100))
  expansion.lift(matrix, 25)
  expect expansion.count >= 25

  unknowns = List.filled_by(expansion.rank, j => value_of(expansion.digits_of(j), prime.value))
  for i in expansion.order[..expansion.rank] {
    error = model.times([copy matrix.row(i)[..expansion.rank]], unknowns)[0].sub(expansion.right[i])
    expect digits_of(error, prime.value).first_items(expansion.count).all(digit => digit == 0.0)
  }
}

test "k digits satisfy the equations modulo p^k" (
  base: TestPrime,
  size: TestSize,
  bits: u8,
  direct_count: u8,
  seed: Int,
) {
  var rng = random.new(seed)
  large = List.filled_by(size, _ => random_integers(edit rng, size, bits))
  words = large.map(row => row.map(_ => Int.wrap(rng.next()) >> (bits % 64)))
  right = random_integers(edit rng, size, 2 * Int(bits))
  expect_lifts(
    each(Matrix.large(large), Matrix.words(words)),
    right,
    base.prime(),
    direct_count % 32,
  )
}

fn Expansion.can_lift(edit self, matrix: Matrix, count: Size) -> Bool {
  @lift(matrix, count) catch Unlucky(_) { return false }
  true
}

test "words and big integers give the same digits" (base: TestPrime, others: [Int; 3]) {
  rows: List<List<Int>> = [
    [each(1, Int.min_value(), Int.max_value()), others[0]],
    [others[1], others[2]],
  ]
  large = enlarged(rows)
  var by_words = Expansion.new(:words(rows), integers([1, -2]), base.prime())
  var by_large = Expansion.new(:large(large), integers([1, -2]), base.prime())
  expect by_words.can_lift(:words(rows), 7) == by_large.can_lift(:large(large), 7)
  for j in 0..by_words.rank {
    expect by_large.count == 0 or by_large.digits_of(j).starts_with(by_words.digits_of(j))
  }
}

test "a matrix with one long entry isn't folded" {
  var rows = List.filled_by(20, i => integers(List.filled_by(20, j => Int(i == j) + 1)))
  right = integers(List.filled(20, 1))
  bounds = Bounds { numerator: 0.0, denominator: 0.0, row_sum: 0.0, right: 0.0 }
  expect Expansion.new(:large(rows), right, largest_prime).fold_at(bounds, 1000) == 4

  rows[3][4] = Integer.from_int(1).shl(5000)
  expect Expansion.new(:large(rows), right, largest_prime).fold_at(bounds, 1000) == 1000
}

test "one long entry of the right side is worked off before folding" {
  size = each(1, 20)
  rows = List.filled_by(size, i => integers(List.filled_by(size, j => Int(i == j) + 2)))
  right = [Integer.from_int(1).shl(24_000)] + integers(List.filled(size - 1, 1))

  // It has about a thousand digits.
  expansion = Expansion.new(:large(rows), right, largest_prime)
  expect expansion.fold_at(Bounds(:large(rows), right), 2000) > 900
}

// Sizes up to this are on both sides of a tile's.
type FoldSize = Size where 1 <= it <= 20

test "the errors that are folded are short, however long the right side is" (
  size: FoldSize,
  bits: u8,
  right_limbs: u8,
  is_all_long: Bool,
  seed: Int,
) {
  var rng = random.new(seed)
  rows = List.filled_by(size, _ => random_integers(edit rng, size, bits))
  right = List.filled_by(
    size,
    i => random_integer(edit rng, if is_all_long or i == 0 { 64 * Int(right_limbs) } else { 10 }),
  )

  var expansion = Expansion.new(:large(rows), right, largest_prime)
  bounds = Bounds(:large(rows), expansion.right)
  enough = candidate.digits_enough(bounds, largest_prime)
  fold_at = expansion.fold_at(bounds, enough)
  if fold_at == enough or not expansion.can_lift(:large(rows), fold_at) { return }

  // A folded step goes through each error, so one should be no longer than a row of the matrix.
  :direct(stage) = expansion.stage else panic("it hasn't been folded yet")
  expect limbs.longest(stage.errors) <= size * stage.inverse.lengths.longest + 4
}
