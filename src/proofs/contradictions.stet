// Why a contradiction that passes its checks is the first, and weights only the rows that it may.
part of contradictions

// The transposed matrix, whose null vectors are weights that cancel the left sides.
spec fn flipped(basis: Basis) -> [List<Int>] {
  linear.transposed(basis.matrix.values(), basis.columns.size)
}

// Whether this row is no combination of the rows before it.
spec fn stands_alone(basis: Basis, i: Int) -> Bool {
  opaque
  not linear.depends(flipped(basis), basis.rows.size, i)
}

// Whether `by_rows` is the basis of the transposed matrix.
spec fn is_flipped(by_rows: Basis, basis: Basis) -> Bool {
  by_rows.matrix.values() == flipped(basis) and identical(by_rows.columns, basis.rows)
}

// Equations that have a solution have no contradiction.
proof fn solution_shows_agreement(
  rows: [List<Int>],
  width: Int,
  right: [Int],
  vector: [Int],
  denominator: Int,
  count: Int,
) {
  require linear.has_width(rows, width),
    linear.solves(rows, width, vector, denominator, right, count)
  claim rules.agree_before(rows, width, right, count)

  prove every weights: Vector {
    if linear.is_zero_from(weights.entries, count)
        and linear.is_null(linear.transposed(rows, width), rows.size, weights.entries) {
      linear.dot(right, weights.entries, rows.size) == 0
    }
  } by {
    linear.weights_cancel(rows, width, weights.entries, vector, denominator, right, count)
  }
}

// Only zero weights cancel the left sides of independent rows.
proof fn independent_rows_agree(
  rows: [List<Int>],
  width: Int,
  right: [Int],
  pivots: [Int],
  count: Int,
) {
  require linear.are_independent(linear.transposed(rows, width), rows.size, pivots),
    right.size == rows.size
  require every i in 0..count { pivots.has(i) }
  claim rules.agree_before(rows, width, right, count)
}

// A pivot's row stands alone if each row that was passed over before it is made of earlier ones.
proof fn passed_rows_depend(
  columns: [List<Int>],
  rows: Split,
  passed: [Int],
  weights: [List<Integer>],
  pivot: Int,
) {
  require linear.are_independent(columns, rows.size, rows.pivots), rows.pivots.has(pivot)
  require weights.size == passed.size,
    every k, i in passed { is_dependence(columns, rows, i, values(weights[k])) }
  require every i in rows.others { i > pivot or passed.has(i) }
  claim not linear.depends(columns, rows.size, pivot)

  prove every k, i in passed { linear.depends(columns, rows.size, i) } by {
    linear.depends_by(columns, rows.size, i, Vector { entries: values(weights[k]) })
  }

  linear.pivot_stands_alone(columns, rows.size, rows.pivots, pivot)
}
