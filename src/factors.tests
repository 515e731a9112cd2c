import random
import ./samples { TestPrime }
import ../support/inputs { random_numbers, random_square }

// The sizes cover one, two and three strips.
type TestSize = Size where it <= 70

fn factored(rows: [List<Int>], prime: Prime) -> Factors {
  var strips =
    List.filled(rows.size.ceil_div(width), List.filled(rows.size.round_up(width), zero_row))
  for i, row in rows {
    for j, entry in row { strips[j / width][i][j % width] = F32(entry) }
  }

  Factors(strips, rows.size, prime)
}

// Returns the first column that depends on earlier ones, by plain elimination.
fn plain_rank(take rows: List<List<Int>>, prime: Int) -> Size {
  for k in 0..rows.size {
    below = rows[k..].find_where(row => row[k] % prime != 0) else return k
    rows.swap(k, k + below)
    for i in k + 1..rows.size {
      for j in k + 1..rows.size {
        rows[i][j] = (rows[i][j] * rows[k][k] - rows[i][k] * rows[k][j]) % prime
      }
    }
  }

  rows.size
}

fn digit(n: F64, prime: Prime) -> Int {
  n.to_int(-prime.value / 2, prime.value / 2) else panic("it isn't a balanced digit")
}

fn expect_inverts(rows: [List<Int>], prime: Prime, edit rng: random.Rng) {
  factors = factored(rows, prime)
  rank = factors.rank
  expect rank == plain_rank(rows, prime.value)
  expect factors.order.sorted() == List.filled_by(rows.size, i => i)

  right = random_numbers(edit rng, rows.size, prime.value / 2)
  unknowns = factors.solve(right.map(n => F64(n))).map(n => digit(n, prime))
  for i in factors.order[..rank] {
    expect (List.filled_by(rank, j => rows[i][j] * unknowns[j]).sum() - right[i]) % prime.value == 0
  }

  var vectors = List.filled(rank.round_up(width), zero_row)
  lane = rng.below(width)
  given = List.filled_by(vectors.size, j => Int(j >= lane) * rng.between(-1000, 1000))
  for j, entry in given { vectors[j][lane] = F32(entry) }
  factors.multiply_rows(edit vectors)
  found = vectors.map(entries => digit(F64(entries[lane]), prime))
  expect found[rank..].all(entry => entry == 0)
  for j in 0..rank {
    sum = List.filled_by(rank, i => found[i] * rows[factors.order[i]][j]).sum()
    expect (sum - given[j]) % prime.value == 0
  }
}

test "a small system, whose first pivot isn't on the diagonal" {
  factors = factored([[0, 2], [3, 1]], TestPrime.largest.prime())
  expect factors.order == [1, 0]
  expect factors.solve([-4.0, 1.0]) == [1.0, -2.0]
}

test "a random matrix is inverted" (base: TestPrime, size: TestSize, seed: Int) {
  var rng = random.new(seed)
  expect_inverts(random_square(edit rng, size, base.value / 2), base.prime(), edit rng)
}

test "a sparse matrix is inverted, with pivots from far below" (size: TestSize, seed: Int) {
  var rng = random.new(seed)
  var rows = List.filled_by(size, i => List.filled_by(size, j => Int(i == j or rng.chance(0.03))))
  rng.shuffle(edit rows)
  expect_inverts(rows, TestPrime.largest.prime(), edit rng)
}

test "repeated rows and columns are found in any strip" (seed: Int, places: [TestSize; 4]) {
  var rng = random.new(seed), rows = random_square(edit rng, 72, 1 << 22)
  rows[places[0] + 1] = rows[places[0]]
  rows[places[1]].fill(0)
  for edit row in rows { row[places[2]] = row[places[3]] }
  expect_inverts(rows, TestPrime.largest.prime(), edit rng)
}

test "a dependent column is found at each edge of a strip" {
  var rng = random.new(1), rows = random_square(edit rng, 64, 1 << 22)
  column = each(0, 1, 31, 32, 33, 63)
  for edit row in rows { row[column] = Int(column > 0) * row[0] }
  expect factored(rows, TestPrime.largest.prime()).rank == column
  expect_inverts(rows, TestPrime.largest.prime(), edit rng)
}

test "a full block of the largest digits is subtracted exactly" {
  prime = each(TestPrime.all).prime()
  top = prime.value / 2
  (left, right, start) = (each(top, -top), each(top, -top), each(top, -top))

  var out = [[F32(start); width]; rows_at_once]
  subtract_product(
    edit out,
    [[F32(left); width]; rows_at_once],
    [[F64(right); width]; width],
    width,
    prime.radix,
  )
  expect (start - width * left * right - digit(F64(out[3][5]), prime)) % prime.value == 0
}
