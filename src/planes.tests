import random
import ./radix { whole }
import ./samples { TestPrime }
import ../support/inputs { enlarged, random_integer }

type TestSize = Size where it <= 18

fn entry_of(columns: Columns, row: Size, column: Size) -> Integer {
  var value = Integer.from_int(0)
  for _, plane in reverse columns {
    pair = plane[row / 2][column]
    part = if row % 2 == 0 { first_of(pair) } else { second_of(pair) }
    expect -16_384 <= part < 16_384
    value = value.shl(plane_bits).add_int(part)
  }

  value
}

fn expect_cut(matrix: Matrix, rows: [Size]) {
  groups = cut_matrix(matrix, rows)
  for i in 0..2 * pair_count(rows.size) {
    for j in 0..groups.size * group {
      expected = if max(i, j) < rows.size { matrix.row(rows[i])[j] } else { Integer.from_int(0) }
      expect entry_of(groups[j / group], i, j % group) == expected
    }
  }
}

test "planes add up to the entries of some rows" (size: TestSize, bits: u8, seed: Int) {
  var rng = random.new(seed), order: List<Size> = List.filled_by(size + 1, i => i)
  rng.shuffle(edit order)
  words = order.map(_ => order.map(_ => Int.wrap(rng.next()) >> (bits % 64)))
  large = order.map(_ => order.map(_ => random_integer(edit rng, rng.between(0, bits))))
  expect_cut(each(Matrix.words(words), Matrix.large(large)), order[..size])

  column = cut_column(large[0], order)
  for i, row in order { expect entry_of(column, i, 0) == large[0][row] }
}

test "entries at the edges of a plane and of a word are cut exactly" {
  edges = [Int.min_value(), Int.max_value(), 16_383, 16_384, -16_384, -16_385, (1 << 60) - 1, 0]
  rows = List.filled_by(8, i => List.filled_by(8, j => edges[(i + j) % 8]))
  large = enlarged(rows)
  expect_cut(each(Matrix.words(rows), Matrix.large(large)), [0, 1, 2, 3, 4, 5, 6, 7])
}

test "a digit's halves add up to it, and are in range" (any: i32) {
  top = TestPrime.largest.value / 2
  digit = each(any % top, top, -top, 2048, -2048, 2049, -2047)
  [low, high] = halves([F64(digit); width])
  expect low[0] + 4096 * high[0] == digit and -2047 <= low[0] <= 2048 and -2047 <= high[0] <= 2048
}

fn expect_products<count>(vectors: [Pairs], weights: [Weights]) {
  sums = products<count>(vectors, weights)
  for s in 0..count {
    var place = [0.0; width], above = [0.0; width]
    add_sums(edit place, edit above, sums[s], sums[s], -1.0)
    for k in 0..width {
      var expected = 0
      for i, vector in vectors {
        weight = weights[(i * count + s) / group][(i * count + s) % group]
        expected += Int(first_of(vector[k])) * first_of(weight)
        expected += Int(second_of(vector[k])) * second_of(weight)
      }

      expect whole(place[k] + above[k] * plane_base) == -4097 * expected
    }
  }
}

test "long sums of the largest products are exact" {
  (entry, half) = (each(-16_384, 16_383), each(-2047, 2048))
  vectors = List.filled(300, [pair_of(i32(entry), i32(entry)); width])
  weights = List.filled(300, [pair_of(i32(half), i32(half)); group])
  expect_products<2>(vectors, weights[..75])
  expect_products<4>(vectors, weights[..150])
  expect_products<8>(vectors, weights)
}

test "each sum has its own weights" (size: TestSize, seed: Int) {
  var rng = random.new(seed), vectors = List.filled(4 * size, [Pair(0); width])
  var weights = List.filled(4 * size, [Pair(0); group])
  for edit vector in vectors {
    for edit pair in vector {
      pair = pair_of(i32.wrap(rng.next()) >> 17, i32.wrap(rng.next()) >> 17)
    }
  }

  for edit row in weights {
    for edit pair in row {
      pair = pair_of(i32(rng.between(-2047, 2048)), i32(rng.between(-2047, 2048)))
    }
  }

  expect_products<2>(vectors, weights[..size])
  expect_products<4>(vectors, weights[..2 * size])
  expect_products<8>(vectors, weights)
}
