import random
import ./samples { TestPrime, enlarged, integers, random_integer, random_rows, value_of }

type TestSize = Size where it <= 6

fn Expansion.digits_of(self, unknown: Size) -> List<F64> {
  @tiles[unknown / lanes].map(place => F64(place[unknown % lanes]))
}

test "the digits of 1/2 in base 5 are all -2, and those of an integer end" {
  rows: List<List<Int>> = [[2, 0], [0, -1]]
  var expansion = Expansion.new(:words(rows), integers([1, 7]), Prime(5))
  for _ in 0..4 { expect expansion.lift() }

  expect not expansion.is_null_vector
  expect expansion.digits_of(0) == [-2.0, -2.0, -2.0, -2.0]
  expect expansion.digits_of(1) == [-2.0, -1.0, 0.0, 0.0]
}

test "an unlucky prime is found out at the first place where it matters" {
  // The determinant is 5^3.
  rows: List<List<Int>> = [[1, 2], [3, 131]]
  var expansion = Expansion.new(:words(rows), integers([1, 1]), Prime(5))
  expect expansion.is_null_vector
  expect List.filled_by(4, _ => expansion.lift()) == [true, true, true, false]
}

test "k digits satisfy the equations modulo p^k" (
  base: TestPrime,
  size: TestSize,
  bits: u8,
  seed: Int,
) {
  var rng = random.new(seed)
  prime = base.prime()
  rows = List.filled_by(size, _ => List.filled_by(size, _ => random_integer(edit rng, bits)))
  right = List.filled_by(size, _ => random_integer(edit rng, 2 * Int(bits)))

  var expansion = Expansion.new(:large(rows), right, prime)
  while expansion.count < 25 and expansion.lift() {}
  count = expansion.count
  expect count == 25 or expansion.is_null_vector

  for i, row in rows {
    var error = if expansion.is_null_vector { Integer.from_int(0) } else { right[i] }
    for j, entry in row {
      error = error.sub(entry.mul(value_of(expansion.digits_of(j), prime.value)))
    }

    expect digits.from_integer(error, prime).first_items(count).all(digit => digit == 0)
  }
}

test "words and big integers give the same planes" (base: TestPrime, others: List<Int>) {
  row = others + each([], [Int.min_value()], [Int.max_value()])
  expect word_planes(row, base.prime()) == large_planes(integers(row), base.prime())
}
