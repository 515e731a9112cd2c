// Why a contradiction that passes its checks is the first.
part of contradictions

// Equations that have a solution have no contradiction.
proof fn solution_shows_agreement(
  rows: [List<Int>],
  width: Int,
  right: [Int],
  vector: [Int],
  denominator: Int,
  count: Int,
) {
  require linear.has_width(rows, width),
    linear.solves(rows, width, vector, denominator, right, count)
  claim rules.agree_before(rows, width, right, count)

  prove every weights: Vector {
    if linear.is_zero_from(weights.entries, count)
        and linear.is_null(linear.transposed(rows, width), rows.size, weights.entries) {
      linear.dot(right, weights.entries, rows.size) == 0
    }
  } by {
    linear.weights_cancel(rows, width, weights.entries, vector, denominator, right, count)
  }
}

// Only zero weights cancel the left sides of independent rows.
proof fn independent_rows_agree(
  rows: [List<Int>],
  width: Int,
  right: [Int],
  pivots: [Int],
  count: Int,
) {
  require linear.are_independent(linear.transposed(rows, width), rows.size, pivots),
    right.size == rows.size
  require every i in 0..count { pivots.has(i) }
  claim rules.agree_before(rows, width, right, count)
}
