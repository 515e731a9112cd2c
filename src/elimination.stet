// The last resort, for a matrix for which every prime is unlucky. That takes a minor of millions of
// digits that was made for the purpose, so this code is plain and not fast.
import big { Integer, Nat }
import ./matrix { Matrix }
import ./profile { Profile }
import ./split { Split }

// Returns the first dependence among the columns of the matrix with `right` as one more column.
// That's a weight for each column up to the first that depends on earlier ones. The weights have no
// common factor, the last is positive, and the weighted columns add up to zero.
pub fn first_dependence(matrix: Matrix, right: [Integer]) -> List<Integer> {
  proved require matrix.size() == right.size, matrix.is_square()

  size = right.size
  var rows = List.filled_by(size, i => matrix.row(i) + [right[i]])

  // This is Bareiss's elimination, above the diagonal too. Every division is exact.
  var pivot = Integer.from_int(1), k = 0
  while rows[k..].find_where(row => not row[k].is_zero()) is some(below) {
    invariant k <= size and rows.size == size and every row in rows { row.size == size + 1 }

    rows.swap(k, k + below)
    for i in 0..size {
      invariant rows.size == size and every row in rows { row.size == size + 1 }

      if i == k { continue }
      for j in k + 1..=size {
        rows[i][j] = divided(rows[i][j].mul(rows[k][k]).sub(rows[i][k].mul(rows[k][j])), pivot)
      }
    }

    pivot = rows[k][k]
    k += 1
  }

  weights = rows[..k].map(row => row[k].neg()) + [pivot]
  var common = Nat.zero()
  for weight in weights { common = common.gcd(weight.magnitude) }
  divisor = Integer.from_sign_and_magnitude(pivot.negative, common)
  weights.map(weight => divided(weight, divisor))
}

// Returns the true profile of a system of any shape. Each row of `rights` is a right side.
pub fn true_profile(matrix: Matrix, unknowns: Size, rights: Matrix) -> Profile {
  proved require matrix.has_width(unknowns), rights.has_width(matrix.size())
  claim result.rows.size == matrix.size() and result.columns.size == unknowns
  claim result.conflicts.size == rights.size()

  var is_pivot_row = List.filled(matrix.size(), false)
  var is_pivot_column = List.filled(unknowns, false)
  var conflicts = List<Size?>.filled(rights.size(), none), pivots = List<(Size, List<Integer>)>()
  for i in 0..matrix.size() {
    invariant every (column, pivot) in pivots {
      column < unknowns and pivot.size == unknowns + rights.size()
    }

    invariant conflicts.size == rights.size()

    row = cleared(matrix.row(i) + rights.column(i), pivots)
    if row[..unknowns].find_where(entry => not entry.is_zero()) is some(column) {
      pivots.push((column, row))
      (is_pivot_row[i], is_pivot_column[column]) = (true, true)
      continue
    }

    for k, edit conflict in conflicts {
      if conflict is none and not row[unknowns + k].is_zero() { conflict = i }
    }
  }

  Profile { rows: Split(is_pivot_row), columns: Split(is_pivot_column), conflicts }
}

// Takes the pivots' rows off a row, each at its column. This is Bareiss's elimination too.
fn cleared(take row: List<Integer>, pivots: [(Size, List<Integer>)]) -> List<Integer> {
  proved require every (column, pivot) in pivots { column < row.size and pivot.size == row.size }
  claim result.size == old row.size

  var previous = Integer.from_int(1)
  for (column, pivot) in pivots {
    scale = row[column]
    for j, edit entry in row {
      entry = divided(entry.mul(pivot[column]).sub(scale.mul(pivot[j])), previous)
    }

    previous = pivot[column]
  }

  row
}

fn divided(n: Integer, divisor: Integer) -> Integer {
  n.div_rem_floor(divisor)?.quotient else panic("a pivot isn't zero")
}
