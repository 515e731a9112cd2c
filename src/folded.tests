import random
import ./block { zero_row }
import ./model
import ./prime { Prime }
import ./samples { TestPrime, digits_of, value_of }
import ../support/inputs { enlarged, integers, random_integer, random_square }

type TestSize = Size where 1 <= it <= 6

fn factored(rows: [List<Integer>], prime: Prime) -> Factors {
  var strips =
    List.filled(rows.size.ceil_div(width), List.filled(rows.size.round_up(width), zero_row))
  for i, row in rows {
    for j, entry in row {
      strips[j / width][i][j % width] = F32(digits_of(entry, prime.value).first() else 0.0)
    }
  }

  Factors(strips, rows.size, prime)
}

// Lifts this right side and then another from one fold.
fn expect_lifts(
  rows: [List<Integer>],
  right: [Integer],
  base: TestPrime,
  stride: Stride,
  count: Size,
) {
  fold = Frozen.of(Fold(:large(rows), factored(rows, base.prime()), stride))
  for side in [copy right, rows[0]] { expect_digits(rows, side, base, fold, count) }
}

// Lifts in two goes, and checks that the digits satisfy the pivots' equations.
fn expect_digits(
  rows: [List<Integer>],
  right: [Integer],
  base: TestPrime,
  fold: Frozen<Fold>,
  count: Size,
) {
  var folded = Folded(fold, right)
  var tiles = List.filled(fold.unknowns.ceil_div(lanes), List<Place>())
  end = folded.lift(edit tiles, folded.lift(edit tiles, 0, 3), count)
  expect end == count.round_up(fold.stride)

  var unknowns = List.filled_by(fold.unknowns, j => {
    value_of(tiles[j / lanes].map(place => F64(place[j % lanes])), base.value)
  })

  unknowns.grow_to(rows.size, Integer.from_int(0))
  left = model.times(rows, unknowns)
  for i in fold.order[..fold.unknowns] {
    expect digits_of(left[i].sub(right[i]), base.value).first_items(end).all(digit => digit == 0.0)
  }
}

test "k digits satisfy the equations modulo p^k" (
  base: TestPrime,
  stride: Stride,
  size: TestSize,
  bits: [u8; 2],
  seed: Int,
) {
  var rng = random.new(seed)
  rows = List.filled_by(
    size,
    _ => List.filled_by(size, _ => random_integer(edit rng, rng.between(0, bits[0]))),
  )
  right = List.filled_by(size, _ => random_integer(edit rng, 2 * Int(bits[1])))
  expect_lifts(rows, right, base, stride, 25)
}

test "sizes at the edges of a group, a band and a strip are lifted" {
  var rng = random.new(1)
  size = each(8, 9, 16, 17, 33, 70)
  var rows = enlarged(random_square(edit rng, size, 1 << 20))

  // Only this column needs the higher planes.
  for edit row in rows { row[size - 1] = random_integer(edit rng, 70) }
  expect_lifts(rows, rows[0], :largest, each(1, 2), 7)
}

test "only the columns before a dependent one are lifted" {
  var rng = random.new(2), rows = random_square(edit rng, 40, 1000)
  column = each(1, 16, 21, 32, 39)
  for edit row in rows { row[column] = row[0] }
  rows[0] = rows[1]
  expect_lifts(enlarged(rows), integers(rows[5]), :largest, each(1, 2), 7)
}

test "the identity needs no planes" {
  rows = enlarged([[1, 0], [0, 1]])
  right = [Integer.from_int(7).pow(100), Integer.from_int(-1)]
  fold = Fold(:large(rows), factored(rows, TestPrime.largest.prime()), 2)
  expect fold.bands[0].planes.is_empty()
  expect_lifts(rows, right, :largest, 2, 20)
}
