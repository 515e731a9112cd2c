// Finds the weights that show that an equation can't hold together with those before it. They're a
// null vector of the transposed matrix, so right sides that fail at one equation share them.
import big { Integer }
import parallel
import ./basis { Basis, Unlucky, unit_vector }
import ./exact
import ./prime { Prime }

const zero = Integer.from_int(0)

pub type Contradictions {
  basis: read Basis,

  // The equations at which some right side fails, and the weights for each.
  equations: List<Size>,
  weights: List<List<Integer>>,
}

// `conflicts` has the equation at which each right side fails, if it does.
pub fn Contradictions.new(basis: Basis, conflicts: [Size?], prime: Prime?) -> Contradictions
    fails Unlucky {
  equations = basis.rows.others.filter(i => conflicts.has(i))
  if equations.is_empty() { return Contradictions { basis, equations, weights: [] } }

  transposed = basis.matrix.transposed(basis.columns.size())
  by_rows = Basis(transposed.matrix(), basis.columns, basis.rows, prime)
  weights = by_rows.null_vectors(equations)
  confirm_pivots(basis, by_rows, basis.rows.pivots.filter(i => {
    i > basis.rows.others[0] and weights.any(vector => not vector[i].is_zero())
  }))

  Contradictions { basis, equations, weights }
}

// Shows that none of these pivots' rows is a combination of the rows before it. It's none of the
// other pivots' rows, but an unlucky prime may have passed over a row that it is one of.
fn confirm_pivots(basis: Basis, by_rows: Basis, doubtful: [Size]) fails Unlucky {
  // Either way takes one solution for each row in its list, so this takes the shorter list.
  passed = basis.rows.others.filter(i => doubtful.any(pivot => i < pivot))
  if passed.size <= doubtful.size {
    _ = by_rows.null_vectors(passed)
    return
  }

  // A row is no combination of earlier ones if some vector is sent to zero by those and not by it.
  parallel.each_index(doubtful.size, k => {
    unit = unit_vector(basis.rows.size(), doubtful[k])
    if basis.solve(unit, doubtful[k] + 1) is none { fail Unlucky {} }
  })
}

// Returns the weights for a right side, if this really is the first equation at which it fails.
pub fn Contradictions.of(self, right: [Integer], equation: Size) -> List<Integer> fails Unlucky {
  proved require right.size == @basis.rows.size()

  at = @equations.find(equation) else panic("an equation that fails has no pivot")
  if exact.check(:large([right]), @weights[at], zero, [zero]) { fail Unlucky {} }

  // If the earlier equations all have pivots, they're sure to have a solution.
  is_first = equation == @basis.rows.others[0] or @basis.solve(right, equation) is not none
  if not is_first { fail Unlucky {} }
  @weights[at]
}
