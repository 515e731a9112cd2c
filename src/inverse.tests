import random
import ./samples { TestPrime, random_rows }

// The sizes cover one, two and three panels.
type TestSize = Size where it <= 35

fn times(rows: [List<Digit>], vector: [Digit], prime: Prime) -> List<Digit> {
  rows.map(row => {
    var sum = 0
    for j, digit in row { sum = (sum + Int(digit) * vector[j]) % prime.value }
    prime.reduce(sum)
  })
}

fn expect_inverts(numbers: [List<Int>], prime: Prime) -> Inverse {
  rows = numbers.map(row => row.map(n => prime.reduce(n)))
  inverse = invert(rows, prime)
  expect inverse.rows.all(row => row.all(digit => Int(digit).abs() <= prime.half()))

  for j in 0..rows.size {
    column = rows.map(row => row[j])
    solution = times(inverse.rows, column, prime)
    expect times(rows, solution, prime) == column
    if inverse.null_vector is none {
      expect solution == List.filled_by(rows.size, i => Digit(Int(i == j)))
    }
  }

  if inverse.null_vector is some(vector) {
    expect times(rows, vector, prime).all(digit => digit == 0)
    free = inverse.rows.find_where(row => row.all(digit => digit == 0)) else panic("no free column")
    expect vector[free] == 1
  }

  inverse
}

test "a small inverse, whose first pivot isn't on the diagonal" {
  expect invert([[0, 2], [3, 1]], Prime(7))
    == Inverse { rows: [[1, -2], [-3, 0]], null_vector: none }
}

test "a random matrix is inverted, or shown to be singular" (
  base: TestPrime,
  size: TestSize,
  seed: Int,
) {
  var rng = random.new(seed)
  _ = expect_inverts(random_rows(edit rng, size, base.value), base.prime())
}

test "repeated rows and columns are found in any panel" (seed: Int, places: [TestSize; 4]) {
  var rng = random.new(seed), rows = random_rows(edit rng, 37, 1 << 27)
  rows[places[0] + 1] = rows[places[0]]
  rows[places[1]].fill(0)
  for edit row in rows { row[places[2]] = row[places[3]] }
  expect expect_inverts(rows, TestPrime.largest.prime()).null_vector is not none
}

test "a full panel of the largest digits is subtracted exactly" {
  prime = each(TestPrime.all).prime()
  top = Digit(prime.half())
  (digit, factor, start) = (each(top, -top), each(top, -top), each(top, -top))

  var panel = Panel.new(prime), row = List<Digit>.filled(lanes, start)
  for column in 0..panel_size { panel.add(List.filled(lanes, digit), column) }
  panel.subtract(edit row, List.filled(panel_size, factor))

  subtracted = Int(start - row[0]) << 32
  expect prime.reduce(subtracted) == prime.reduce(panel_size * Int(digit) * factor)
  expect -top <= row[0] <= top
}
