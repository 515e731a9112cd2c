// Measures a floating-point solver against the exact answer, on a system that's famously hard for
// one. Then it shows the evidence that another system has no unique solution.
import lifting

const size = 12

// A multiple of 1 to 23, which clears the fractions in the Hilbert matrix.
const scale = 5_354_228_880

// The solver under test: Gaussian elimination with partial pivoting.
fn solve_with_floats(rows: [List<Int>], right: [Int]) -> List<F64> {
  n = rows.size
  var work = List.filled_by(n, i => (rows[i] + [right[i]]).map(entry => F64(entry)))
  for k in 0..n {
    best = work[k..].find_max_by(row => row[k].abs()) else panic("row k is there")
    work.swap(k, k + best)
    for i in k + 1..n {
      factor = work[i][k] / work[k][k]
      for j in k..=n { work[i][j] -= factor * work[k][j] }
    }
  }

  var unknowns = List.filled(n, 0.0)
  for i in reverse 0..n {
    var rest = work[i][n]
    for j in i + 1..n { rest -= work[i][j] * unknowns[j] }
    unknowns[i] = rest / work[i][i]
  }

  unknowns
}

fn compare_on_hilbert_matrix() {
  rows = List.filled_by(size, i => List.filled_by(size, j => scale / (i + j + 1)))
  right = List.filled(size, 1)
  :unique(exact) = lifting.solve(rows, right) else panic("a Hilbert matrix isn't singular")

  Console.print("The {size} by {size} Hilbert system, over the denominator {exact.denominator}:")
  Console.print("  numerator   error with floats")
  for i, estimate in solve_with_floats(rows, right) {
    numerator = exact.numerators[i]
    nearest = numerator.divide_to_float(exact.denominator) else panic("it's small")
    percent = 100.0 * ((estimate - nearest) / nearest).abs()
    Console.print("{numerator.decimal().pad_start(11)}   {percent.to_fixed(1)}%")
  }
}

fn show(rows: [List<Int>], right: [Int]) {
  Console.print("\n{rows} x = {right}")
  match lifting.solve(rows, right) {
    :unique(solution) => Console.print("  x = {solution.numerators} / {solution.denominator}")
    :singular(vector) => Console.print("  No unique solution: the matrix sends {vector} to zero.")
  }
}

fn main() {
  compare_on_hilbert_matrix()
  show([[1, 2, 3], [4, 5, 6], [7, 8, 10]], [1, 0, 0])
  show([[1, 2, 3], [4, 5, 6], [7, 8, 9]], [1, 0, 0])
}
