import ./samples { enlarged, hadamard_rows, integers }

test "the limits hold for a matrix that meets Hadamard's bound, and are close" {
  // The determinant of this 16 by 16 matrix is 16^8, which has 33 bits.
  rows = hadamard_rows(16)
  right = integers(List.filled(16, -1))
  expect answer_limits(:words(rows), right) == Limits { numerator_bits: 39, denominator_bits: 34 }

  large = enlarged(rows)
  expect answer_limits(:large(large), right) == Limits { numerator_bits: 47, denominator_bits: 42 }
}

test "a row of zeros doesn't hide the other rows' minors" {
  rows: List<List<Int>> = [[0, 0], [Int.min_value(), 1]]
  expect answer_limits(:words(rows), integers([0, 0])).denominator_bits == 65
}
