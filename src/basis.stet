// Solves a system of any shape by the square in which its pivots' rows and columns cross. That's
// inverted once, and each solution is then checked against the other equations.
import big { Integer }
import parallel
import ./candidate { Solution }
import ./direct { Direct }
import ./exact
import ./independence
import ./matrix { Grid, Matrix }
import ./prime { Prime }
import ./search
import ./small
import ./split { Split }

const zero = Integer.from_int(0)

// The profile wasn't the true one, so the search has to start again with another prime.
pub data Unlucky {}

pub type Basis {
  pub readonly matrix: Matrix,
  pub readonly rows: read Split,
  pub readonly columns: read Split,

  // The pivots' columns, and then just the pivots' rows of those.
  tall: Grid,
  square: Grid,

  // Without this, each solution takes a plain elimination.
  inverse: Direct?,
}

// The rows and columns have to come from the matrix's profile modulo this prime, or from its true
// profile if there's none.
pub fn Basis.new(matrix: Matrix, rows: Split, columns: Split, prime: Prime?) -> Basis {
  proved require matrix.size() == rows.size(), matrix.has_width(columns.size())

  rank = columns.pivots.size
  if rows.pivots.size != rank { panic("each pivot has a row and a column") }
  tall = matrix.pick_columns(columns.pivots)
  square = tall.matrix().pick_rows(rows.pivots)
  inverse = invert(square.matrix(), prime)
  Basis { matrix, rows, columns, tall, square, inverse }
}

// Shows that the square's columns are independent, and returns its inverse if there's a prime.
fn invert(square: Matrix, prime: Prime?) -> Direct? {
  proved require square.is_square()

  size = square.size()
  if prime is some(modulus) {
    inverse = Direct(square, List.filled(size, zero), modulus)
    if not independence.check(square, inverse.factors) { panic("the inverse is wrong") }
    return inverse
  }

  // These solutions are the rows of the exact inverse.
  transposed = square.transposed(size)
  for k in 0..size {
    answer = search.eliminate(transposed.matrix(), unit_vector(size, k))
    if answer is :singular(_) { panic("the pivots' square has an inverse") }
  }

  none
}

pub fn unit_vector(size: Size, at: Size) -> List<Integer> {
  List.filled_by(size, i => Integer.from_int(Int(i == at)))
}

// Returns the solution of the pivots' equations whose free unknowns are zero, if it satisfies the
// first `count` equations of the system.
pub fn Basis.solve(self, right: [Integer], count: Size) -> Solution? {
  proved require count <= right.size, right.size == @rows.size()

  Solution { numerators, denominator } = @solve_square(@rows.pivots.map(i => right[i]))
  is_met = @rows.others.is_empty()
    or exact.check(@tall.matrix().first_rows(count), numerators, denominator, right[..count])
  if not is_met { return none }

  var spread = List.filled(@columns.size(), zero)
  for k, numerator in take numerators { spread[@columns.pivots[k]] = numerator }
  Solution { numerators: spread, denominator }
}

fn Basis.solve_square(self, right: [Integer]) -> Solution {
  proved require right.size == @rows.pivots.size

  if @square is :words(rows) and rows.size <= small.max_size {
    words = right.filter_map(entry => entry.to_int())
    if words.size == right.size and small.solve(rows, words) is some(solution) { return solution }
  }

  answer = match @inverse {
    some(inverse) => search.solve_with(inverse, @square.matrix(), right)
    none => some(search.eliminate(@square.matrix(), right))
  }

  some(:unique(solution)) = answer else panic("the pivots' square has an inverse")
  solution
}

// Returns the null vector that's positive at this free unknown, and zero at the other free ones and
// after it. If there's none, the column isn't a combination of earlier ones: the prime was unlucky.
pub fn Basis.null_vector(self, free: Size) -> List<Integer>? {
  proved require free < @columns.size(), not @columns.is_pivot[free]

  right = @matrix.column(free).map(entry => entry.neg())
  Solution { numerators, denominator } = try @solve(right, right.size)
  if numerators[free..].any(entry => not entry.is_zero()) { return none }

  var vector = numerators
  vector[free] = denominator
  vector
}

// The same for several free unknowns, on all cores.
pub fn Basis.null_vectors(self, free: [Size]) -> List<List<Integer>> fails Unlucky {
  proved require every j in free { j < @columns.size() and not @columns.is_pivot[j] }

  parallel.filled_by(free.size, k => @null_vector(free[k]) else fail Unlucky {})
}
