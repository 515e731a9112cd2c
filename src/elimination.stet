// The last resort, for a matrix for which every prime is unlucky. That takes a minor of millions of
// digits that was made for the purpose, so this code is plain and not fast.
import big { Integer, Nat }
import ./matrix { Matrix }

// Returns the first dependence among the columns of the matrix with `right` as one more column.
// That's a weight for each column up to the first that depends on earlier ones. The weights have no
// common factor, the last is positive, and the weighted columns add up to zero.
pub fn first_dependence(matrix: Matrix, right: [Integer]) -> List<Integer> {
  proved require matrix.size() == right.size, matrix.is_square()

  size = right.size
  var rows = List.filled_by(size, i => matrix.row(i) + [right[i]])

  // This is Bareiss's elimination, above the diagonal too. Every division is exact.
  var pivot = Integer.from_int(1), k = 0
  while rows[k..].find_where(row => not row[k].is_zero()) is some(below) {
    invariant k <= size and rows.size == size and every row in rows { row.size == size + 1 }

    rows.swap(k, k + below)
    for i in 0..size {
      invariant rows.size == size and every row in rows { row.size == size + 1 }

      if i == k { continue }
      for j in k + 1..=size {
        rows[i][j] = divided(rows[i][j].mul(rows[k][k]).sub(rows[i][k].mul(rows[k][j])), pivot)
      }
    }

    pivot = rows[k][k]
    k += 1
  }

  weights = rows[..k].map(row => row[k].neg()) + [pivot]
  var common = Nat.zero()
  for weight in weights { common = common.gcd(weight.magnitude) }
  divisor = Integer.from_sign_and_magnitude(pivot.negative, common)
  weights.map(weight => divided(weight, divisor))
}

fn divided(n: Integer, divisor: Integer) -> Integer {
  n.div_rem_floor(divisor)?.quotient else panic("a pivot isn't zero")
}
