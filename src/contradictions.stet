// Finds the weights that show that an equation can't hold together with those before it. They're a
// null vector of the transposed matrix, so right sides that fail at one equation share them.
import big { Integer }
import ./basis { Basis, is_dependence }
import ./exact
import ./linear { Vector, values }
import ./matrix { Matrix, sends_by_dots, values_have_width }
import ./plan { Effort, Unfinished }
import ./prime { Prime, Unlucky }
import ./row_pivots
import ./rules
import ./scheduler

part proofs/contradictions

const zero = Integer.from_int(0)

pub type Contradictions {
  pub readonly basis: read Basis,

  // The equations at which some right side fails, and the weights for each.
  equations: List<Size>,
  weights: List<List<Integer>>,
}
  claim @weights.size == @equations.size and every k, equation in @equations {
    @basis.rows.others.has(equation)
      and is_dependence(@basis.flipped(), @basis.rows, equation, values(@weights[k]))
      and every i in 0..equation { @weights[k][i].value() == 0 or not @basis.is_redundant(i) }
  }

  claim @equations.is_empty()
    or linear.are_independent(@basis.flipped(), @basis.rows.size, @basis.rows.pivots)

// `conflicts` has the equation at which each right side fails, if it does.
pub fn Contradictions.new(basis: Basis, conflicts: [Size?], prime: Prime?) -> Contradictions
    fails Unlucky {
  claim if succeeds { identical(result.basis, basis) }

  equations = basis.rows.others.filter(i => conflicts.has(i))
  if equations.is_empty() { return Contradictions { basis, equations, weights: [] } }

  transposed = basis.matrix.transposed(basis.columns.size)
  by_rows = Basis(transposed.matrix(), basis.columns, basis.rows, prime)
  weights = scheduler.null_vectors(by_rows, equations)

  // A pivot's row is beyond doubt if no row before it was passed over.
  first = basis.rows.others[0]
  doubtful =
    basis.rows.pivots.filter(i => i > first and weights.any(vector => not vector[i].is_zero()))
  row_pivots.confirm(basis, by_rows, doubtful)
  prove every i in 0..first { basis.rows.pivots.has(i) }
  prove every i in 0..first { not basis.is_redundant(i) } by {
    linear.pivot_stands_alone(basis.flipped(), basis.rows.size, basis.rows.pivots, i)
  }

  prove every k, equation in equations {
    every i in 0..equation { weights[k][i].value() == 0 or i < first or doubtful.has(i) }
  } by {
    prove values(weights[k])[i] == 0 or basis.rows.pivots.has(i)
  }

  Contradictions { basis, equations, weights }
}

// Returns the weights for a right side. The prime is unlucky unless this really is the first
// equation at which that side fails.
pub fn Contradictions.of(
  self,
  right: [Integer],
  equation: Size,
  effort: Effort = :full,
) -> List<Integer> fails Unlucky | Unfinished {
  spec rows = @basis.matrix.values()
  spec width = @basis.columns.size
  proved require right.size == @basis.rows.size
  claim if succeeds {
    rules.is_contradiction(rows, width, values(right), values(result))
      and equation < rows.size
      and rules.blames(rows, width, values(right), values(result), equation)
  }

  at = @equations.find(equation) else panic("an equation that fails has no pivot")
  weights = @weights[at]
  as_row: List<List<Integer>> = [right]
  if exact.check(:large(as_row), weights, zero, [zero]) { fail Unlucky {} }
  proof sends_by_dots(Matrix.large(as_row), weights, 0, [zero])

  // If the earlier equations all have pivots, they're sure to have a solution.
  if equation == @basis.rows.others[0] {
    proof independent_rows_agree(rows, width, values(right), @basis.rows.pivots, equation)
  } else {
    found = @basis.solve(right, equation, effort)
    proof values_have_width(@basis.matrix, width)
    proof solution_shows_agreement(
      rows,
      width,
      values(right),
      values(found.numerators),
      found.denominator.value(),
      equation,
    )
  }

  weights
}
