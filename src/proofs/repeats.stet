// Why a row is a combination of earlier ones, if it cancels with some of them.
part of repeats

// Whether each of the first rows whose verdict is true is a combination of the rows before it.
spec fn are_true(verdicts: [Bool], basis: Basis, rows: [Size]) -> Bool {
  verdicts.size <= rows.size
    and every k, verdict in verdicts { not verdict or basis.is_redundant(rows[k]) }
}

// What the first `count` terms add up to in column `j`.
spec fn sum_at(rows: [List<Int>], terms: [Term], count: Int, j: Int) -> Int {
  if count <= 0 or count > terms.size { return 0 }
  term = terms[count - 1]
  if term.row >= rows.size or j < 0 or j >= rows[term.row].size { return 0 }
  sum_at(rows, terms, count - 1, j) + term.weight * rows[term.row][j]
}

// The weight that the first `count` terms give row `i`.
spec fn weight_at(terms: [Term], count: Int, i: Int) -> Int {
  claim if (every k, term in terms { k >= count or term.row != i }) { result == 0 }

  if count <= 0 or count > terms.size { return 0 }
  weight_at(terms, count - 1, i)
    + if terms[count - 1].row == i { Int(terms[count - 1].weight) } else { 0 }
}

spec fn all_weights(terms: [Term], count: Int, size: Int) -> [Int] {
  range_list(0, size).map(i => weight_at(terms, count, i))
}

proof fn sum_is_dot(rows: [List<Int>], size: Int, terms: [Term], count: Int, j: Int) {
  require has_width(rows, size), 0 <= j < size, 0 <= count <= terms.size
  require every term in terms { term.row < rows.size }
  claim sum_at(rows, terms, count, j)
    == dot(column(rows, j), all_weights(terms, count, rows.size), rows.size)
  decreases count

  weights = all_weights(terms, count, rows.size)
  if count > 0 {
    sum_is_dot(rows, size, terms, count - 1, j)
    (earlier, last) = (all_weights(terms, count - 1, rows.size), terms[count - 1])
    unit = linear.unit(rows.size, last.row)
    linear.dot_is_linear(column(rows, j), 1, earlier, last.weight, unit, weights, rows.size)
    linear.one_term(column(rows, j), unit, last.row, rows.size)
  }
}

proof fn last_term_depends(rows: [List<Int>], size: Int, terms: [Term], i: Int) {
  require has_width(rows, size), i < rows.size, terms.size > 0
  require terms[terms.size - 1].row == i, terms[terms.size - 1].weight != 0
  require every k in 0..terms.size - 1 { terms[k].row < i }
  require every j in 0..size { sum_at(rows, terms, terms.size, j) == 0 }
  claim linear.depends(linear.transposed(rows, size), rows.size, i)

  weights = all_weights(terms, terms.size, rows.size)
  prove every j in 0..size {
    dot(linear.transposed(rows, size)[j], weights, rows.size) == 0
  } by {
    sum_is_dot(rows, size, terms, terms.size, j)
  }

  linear.depends_by(linear.transposed(rows, size), rows.size, i, Vector { entries: weights })
}
