// Solves a system of any shape by the square in which its pivots' rows and columns cross. That's
// inverted once, and each solution is then checked against the other equations.
import big { Integer }
import ./bounds { Bounds }
import ./candidate { Solution }
import ./exact
import ./folded { Fold, best_stride }
import ./independence
import ./inverse { Inverse }
import ./linear { are_columns, are_independent, is_only_at, is_zero_from, solves, values }
import ./matrix { Grid, Matrix, sends_by_dots, values_have_width }
import ./plan { Effort, Unfinished }
import ./prime { Prime, Unlucky, largest_prime }
import ./search
import ./small
import ./split { Split }

const zero = Integer.from_int(0)

// A large solution is folded, which makes it about this many times as fast as a direct step for
// each digit. Dense systems of words measure 2 to 6. It only affects which work is tried first.
const fold_speedup = 4

pub type Basis {
  pub readonly matrix: Matrix,
  pub readonly rows: read Split,
  pub readonly columns: read Split,

  // The pivots' columns, and then just the pivots' rows of those.
  pub readonly tall: Grid,
  square: Grid,

  // Without this, each solution takes a plain elimination.
  pub readonly inverse: Frozen<Inverse>?,
}
  claim @matrix.size() == @rows.size and @matrix.has_width(@columns.size)
  claim are_independent(@matrix.values(), @columns.size, @columns.pivots)
  claim are_columns(@tall.matrix().values(), @matrix.values(), @columns.pivots)
  claim @square.matrix().is_square()
    and @square.matrix().size() == @rows.pivots.size
    and @rows.pivots.size == @columns.pivots.size
  claim every k, i in @rows.pivots { @square.matrix().values()[k] == @tall.matrix().values()[i] }
  claim if @inverse is some(inverse) {
    inverse.suits(@square.matrix()) and inverse.factors.rank == @rows.pivots.size
  }

// Whether the matrix sends the vector to zero, and it's made of the free column and earlier
// pivots'.
pub spec fn is_dependence(rows: [List<Int>], columns: Split, free: Int, vector: [Int]) -> Bool {
  0 <= free < columns.size
    and linear.is_null(rows, columns.size, vector)
    and vector[free] > 0
    and is_zero_from(vector, free + 1)
    and every j, entry in vector { j == free or entry == 0 or columns.pivots.has(j) }
}

// The transposed matrix, whose null vectors are weights that cancel the left sides.
pub spec fn Basis.flipped(self) -> [List<Int>] {
  linear.transposed(@matrix.values(), @columns.size)
}

// Whether this row is a combination of the rows before it.
pub spec fn Basis.is_redundant(self, i: Int) -> Bool {
  opaque
  linear.depends(@flipped(), @rows.size, i)
}

// The rows and columns have to come from the matrix's profile modulo this prime, or from its true
// profile if there's none.
pub fn Basis.new(matrix: Matrix, rows: Split, columns: Split, prime: Prime?) -> Basis {
  proved require matrix.size() == rows.size, matrix.has_width(columns.size)
  claim identical(result.matrix, matrix)
    and identical(result.rows, rows)
    and identical(result.columns, columns)

  rank = columns.pivots.size
  if rows.pivots.size != rank { panic("each pivot has a row and a column") }
  tall = matrix.pick_columns(columns.pivots)
  square = tall.matrix().pick_rows(rows.pivots)
  inverse = invert(square.matrix(), prime)
  proof linear.square_suffices(
    matrix.values(),
    columns.size,
    columns.pivots,
    tall.matrix().values(),
    rows.pivots,
    square.matrix().values(),
  )
  Basis { matrix, rows, columns, tall, square, inverse }
}

// Shows that the square's columns are independent, and returns its inverse if there's a prime.
fn invert(square: Matrix, prime: Prime?) -> Frozen<Inverse>? {
  proved require square.is_square()
  claim linear.has_full_rank(square.values(), square.size())
  claim if result is some(inverse) {
    inverse.suits(square) and inverse.factors.rank == square.size()
  }

  size = square.size()
  if prime is some(modulus) {
    inverse = Inverse(square, modulus)
    if not independence.check(square, inverse.factors) { panic("the inverse is wrong") }
    return Frozen.of(inverse)
  }

  // These solutions are the rows of the exact inverse.
  transposed = square.transposed(size)
  for k in 0..size {
    unit = unit_vector(size, k)
    :unique(row) =
      search.eliminate(transposed.matrix(), unit) else panic("the pivots' square has an inverse")
    proof sends_by_dots(transposed.matrix(), row.numerators, row.denominator.value(), unit)
    proof linear.isolates_by(square.values(), k, linear.Fractions {
      numerators: values(row.numerators),
      denominator: row.denominator.value(),
    })
  }

  proof linear.inverse_suffices(square.values())
  none
}

pub fn unit_vector(size: Size, at: Size) -> List<Integer> {
  claim result.size == size and every i, entry in result { entry.value() == Int(i == at) }

  List.filled_by(size, i => Integer.from_int(Int(i == at)))
}

// Returns about how many direct steps take as long as the largest solution for short right entries.
pub fn Basis.large_cost(self) -> Size {
  bounds = Bounds(@square.matrix(), List.filled(@rows.pivots.size, zero))
  candidate.digits_enough(bounds, largest_prime) / fold_speedup
}

// Returns a fold for solutions of up to this many digits, or none if there's no inverse to fold.
pub fn Basis.fold(self, digits: Size) -> Frozen<Fold>? {
  inverse = try @inverse
  Frozen.of(Fold(@square.matrix(), inverse.factors, best_stride(@rows.pivots.size, digits)))
}

// Returns the solution of the pivots' equations whose free unknowns are zero. By the profile, it
// should satisfy the first `count` equations of the system, so the prime is unlucky if it doesn't.
pub fn Basis.solve(self, right: [Integer], count: Size, effort: Effort = :full) -> Solution
    fails Unlucky | Unfinished {
  proved require count <= right.size, right.size == @rows.size
  claim if succeeds {
    solves(
      @matrix.values(),
      @columns.size,
      values(result.numerators),
      result.denominator.value(),
      values(right),
      count,
    ) and is_only_at(values(result.numerators), @columns.pivots)
  }

  picked = @rows.pivots.map(i => right[i])
  Solution { numerators, denominator } = @solve_square(picked, effort)
  is_met = @rows.others.is_empty()
    or exact.check(@tall.matrix().first_rows(count), numerators, denominator, right[..count])
  if not is_met { fail Unlucky {} }

  spec short = values(numerators)
  proof sends_by_dots(@square.matrix(), numerators, denominator.value(), picked)
  prove every i in @rows.pivots {
    linear.dot(@tall.matrix().values()[i], short, short.size)
      == denominator.value() * right[i].value()
  }

  prove every i in 0..count {
    linear.dot(@tall.matrix().values()[i], short, short.size)
      == denominator.value() * right[i].value()
  }

  all = spread(numerators, @columns)
  proof values_have_width(@matrix, @columns.size)
  proof linear.columns_suffice(
    @matrix.values(),
    @columns.size,
    @columns.pivots,
    @tall.matrix().values(),
    values(all),
    short,
  )
  Solution { numerators: all, denominator }
}

// Puts each number at its pivot's place, among zeros.
fn spread(take numbers: List<Integer>, columns: Split) -> List<Integer> {
  proved require numbers.size == columns.pivots.size
  claim result.size == columns.size and is_only_at(values(result), columns.pivots)
  claim every k, j in columns.pivots { result[j] == (old numbers)[k] }

  var all = List.filled(columns.size, zero)
  for k, number in take numbers { all[columns.pivots[k]] = number }

  all
}

fn Basis.solve_square(self, right: [Integer], effort: Effort) -> Solution fails Unfinished {
  proved require right.size == @rows.pivots.size
  claim if succeeds {
    result.denominator.value() > 0 and result.numerators.size == right.size
  }

  claim if succeeds {
    @square.matrix().sends(result.numerators, result.denominator.value(), right)
  }

  if right.is_empty() {
    return Solution { numerators: [], denominator: Integer.from_int(1) }
  }

  if @square is :words(rows) and rows.size <= small.max_size {
    words = right.filter_map(entry => entry.to_int())
    if words.size == right.size and small.solve(rows, words) is some(solution) { return solution }
  }

  answer = match @inverse {
    some(inverse) => search.solve_with(inverse, @square.matrix(), right, effort) catch Unlucky(_) {
      panic("an inverse meets every equation")
    }
    none => search.eliminate(@square.matrix(), right)
  }

  :unique(solution) = answer else panic("the pivots' square has an inverse")
  solution
}

// Returns the null vector that's positive at this free unknown, and zero at the other free ones and
// after it. If there's none, the column isn't a combination of earlier ones: the prime was unlucky.
pub fn Basis.null_vector(self, free: Size, effort: Effort = :full) -> List<Integer>
    fails Unlucky | Unfinished {
  proved require @columns.others.has(free)
  claim if succeeds {
    is_dependence(@matrix.values(), @columns, free, values(result))
  }

  right = @matrix.column(free).map(entry => entry.neg())
  Solution { numerators, denominator } = @solve(right, right.size, effort)
  if numerators[free..].any(entry => not entry.is_zero()) { fail Unlucky {} }

  spec before = values(numerators)
  var vector = numerators
  vector[free] = denominator
  prove every row in @matrix.values() { linear.dot(row, values(vector), @columns.size) == 0 } by {
    linear.one_more_entry(row, before, values(vector), free, @columns.size)
  }

  vector
}
