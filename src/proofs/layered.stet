// Why the runs' terms add up to an equation's left side. Every row is padded with zeros, and so are
// the vector and the right side.
part of layered

spec fn entry(matrix: Matrix, i: Int, j: Int) -> Int {
  match matrix {
    :words(rows) => if 0 <= i < rows.size and 0 <= j < rows[i].size { rows[i][j] } else { 0 }
    :large(rows) => if 0 <= i < rows.size { number_at(rows[i], j) } else { 0 }
  }
}

spec fn number_at(numbers: [Integer], j: Int) -> Int {
  if 0 <= j < numbers.size { numbers[j].value() } else { 0 }
}

// The first `end` terms of equation `i`.
spec fn terms(matrix: Matrix, i: Int, vector: [Integer], end: Int) -> Int {
  if end <= 0 { return 0 }
  terms(matrix, i, vector, end - 1) + entry(matrix, i, end - 1) * number_at(vector, end - 1)
}

spec fn is_met(matrix: Matrix, i: Int, vector: [Integer], scale: Int, right: [Integer]) -> Bool {
  terms(matrix, i, vector, (vector.size + count - 1) / count * count) == scale * number_at(right, i)
}

spec fn is_run(cut: [Layer], vector: [Integer], start: Int) -> Bool {
  every k in 0..count { value(cut, k) == number_at(vector, start + k) }
}

spec fn is_pair(cut: [Layer], matrix: Matrix, first: Int, column: Int) -> Bool {
  every r in 0..band_size {
    value(cut, 2 * r) == entry(matrix, first + r, column)
      and value(cut, 2 * r + 1) == entry(matrix, first + r, column + 1)
  }
}

proof fn run_terms(
  matrix: Matrix,
  first: Int,
  vector: [Integer],
  start: Int,
  pairs: [List<Layer>],
  unknowns: [Layer],
  r: Int,
  end: Int,
) {
  require start >= 0,
    0 <= r < band_size,
    0 <= end <= pairs.size <= band_size,
    is_run(unknowns, vector, start)
  require every p, pair in pairs { is_pair(pair, matrix, first, start + 2 * p) }
  claim residuals.terms(pairs, unknowns, r, end)
    == terms(matrix, first + r, vector, start + 2 * end) - terms(matrix, first + r, vector, start)

  if end > 0 {
    run_terms(matrix, first, vector, start, pairs, unknowns, r, end - 1)
  }
}

// The padding changes no equation, and adds only ones that are met.
proof fn padding_is_zero(matrix: Matrix, i: Int, vector: [Integer], end: Int) {
  require matrix.has_width(vector.size), i >= 0, end >= 0
  claim terms(matrix, i, vector, end) == match matrix {
    :words(rows) => if i < rows.size {
      word_terms(rows[i], vector, min(end, vector.size))
    } else {
      0
    }
    :large(rows) => if i < rows.size {
      large_terms(rows[i], vector, min(end, vector.size))
    } else {
      0
    }
  }

  if end > 0 { padding_is_zero(matrix, i, vector, end - 1) }
}

proof fn all_met(matrix: Matrix, vector: [Integer], scale: Int, right: [Integer]) {
  spec end = (vector.size + count - 1) / count * count

  require matrix.size() == right.size, matrix.has_width(vector.size)

  claim every i in right.size..right.size + band_size {
    is_met(matrix, i, vector, scale, right)
  } by {
    padding_is_zero(matrix, i, vector, end)
  }

  claim matrix.sends(vector, scale, right)
    == every i in 0..right.size { is_met(matrix, i, vector, scale, right) }
}
