// The exact check's terms, in the words of linear.stet.
part of matrix

proof fn word_terms_are_dot(row: [Int], vector: [Integer], count: Int) {
  claim word_terms(row, vector, count) == linear.dot(row, linear.values(vector), count)

  if count > 0 { word_terms_are_dot(row, vector, count - 1) }
}

proof fn large_terms_are_dot(row: [Integer], vector: [Integer], count: Int) {
  claim large_terms(row, vector, count)
    == linear.dot(linear.values(row), linear.values(vector), count)

  if count > 0 { large_terms_are_dot(row, vector, count - 1) }
}

pub proof fn sends_by_dots(matrix: Matrix, vector: [Integer], scale: Int, right: [Integer]) {
  claim matrix.sends(vector, scale, right)
    == (matrix.size() == right.size and every i, row in matrix.values() {
      row.size == vector.size
        and linear.dot(row, linear.values(vector), row.size) == scale * right[i].value()
    })

  match matrix {
    :words(rows) => prove every row in rows {
      word_terms(row, vector, row.size) == linear.dot(row, linear.values(vector), row.size)
    } by {
      word_terms_are_dot(row, vector, row.size)
    }
    :large(rows) => prove every row in rows {
      large_terms(row, vector, row.size)
        == linear.dot(linear.values(row), linear.values(vector), row.size)
    } by {
      large_terms_are_dot(row, vector, row.size)
    }
  }
}

pub proof fn values_have_width(matrix: Matrix, width: Size) {
  claim matrix.has_width(width) == linear.has_width(matrix.values(), width)
}
