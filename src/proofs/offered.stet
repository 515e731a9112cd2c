// Why a right guess needs no second check once it's in lowest terms.
part of offered

proof fn factor_cancels(
  matrix: Matrix,
  right: [Integer],
  guess: Solution,
  factor: Int,
  reduced: Solution,
) {
  require is_right(guess, matrix, right), reduced.numerators.size == guess.numerators.size
  require every j, numerator in reduced.numerators {
    numerator.value() * factor == guess.numerators[j].value()
  }

  require reduced.denominator.value() * factor == guess.denominator.value()
  claim is_right(reduced, matrix, right) and are_equal(reduced, guess)

  sends_by_dots(matrix, guess.numerators, guess.denominator.value(), right)
  prove every i, row in matrix.values() {
    linear.dot(row, values(reduced.numerators), row.size)
      == reduced.denominator.value() * right[i].value()
  } by {
    linear.same_terms(
      row,
      values(guess.numerators),
      factor,
      row,
      values(reduced.numerators),
      row.size,
    )
  }
}
