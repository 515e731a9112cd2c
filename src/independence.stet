// The exact check that a square's columns are independent, so that no null vector can be missing.
// It multiplies the inverse modulo the prime back into the square, all in integers.
import parallel
import cpu/simd512
import ./block { width, zero_row }
import ./factors { Factors }
import ./matrix { Matrix, Residue }
import ./radix { whole_digit }

// How many products of two residues can be added up in an Int.
const products_per_sum = 1 << 14

// Returns true if the factors' inverse times the square is the identity, modulo their prime.
pub fn check(square: Matrix, factors: Factors) -> Bool {
  proved require square.is_square(), factors.order.size == square.size()

  (size, prime) = (square.size(), factors.prime)
  if factors.rank != size { return false }
  residues = square.residues(prime)
  columns = List.filled_by(size, j => residues.map(row => row[j]))
  verdicts = parallel.filled_by(size.ceil_div(width), band => {
    check_band(columns, band * width, inverse_rows(factors, band * width), prime.value)
  })

  not verdicts.has(false)
}

// Returns the inverse's rows from `first` on, up to a band of them.
fn inverse_rows(factors: Factors, first: Size) -> List<List<Residue>> {
  proved require first <= factors.rank, factors.rank == factors.order.size

  count = min(width, factors.rank - first)
  var vectors = List.filled(factors.rank.round_up(width), zero_row)
  for lane in 0..count { vectors[first + lane][lane] = 1.0 }
  factors.multiply_rows(edit vectors)

  List.filled_by(count, lane => {
    var row = List.filled(factors.rank, Residue(0))
    for i, source in factors.order {
      row[source] = Residue.of(whole_digit(F64(vectors[i][lane]))) else panic("it's a digit")
    }

    row
  })
}

// Returns true if these rows times the columns are the identity's rows from `first` on.
fn check_band(columns: [List<Residue>], first: Size, rows: [List<Residue>], modulus: Int) -> Bool {
  for j, column in columns {
    for lane, row in rows {
      if (product(row, column) - Int(j == first + lane)) % modulus != 0 { return false }
    }
  }

  true
}

fn product(row: [Residue], column: [Residue]) -> i128 {
  require row.size == column.size

  var total: i128 = 0
  for start in 0..row.size by products_per_sum {
    end = min(start + products_per_sum, row.size)
    total += short_product(row[start..end], column[start..end])
  }

  total
}

simd fn short_product(row: [Residue], column: [Residue]) -> Int {
  require row.size == column.size, row.size <= products_per_sum

  simd512.enable()
  var sum = 0
  for j in 0..row.size {
    invariant -j * (1 << 48) <= sum <= j * (1 << 48)

    sum += Int(row[j]) * Int(column[j])
  }

  sum
}
