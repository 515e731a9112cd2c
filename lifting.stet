// Solves systems of integer linear equations exactly, by Dixon's method.
//
//     answer = lifting.solve([[2, 1], [1, -3]], [1, 2])   // 5/7 and -3/7
//     found = lifting.solve_all([[1, 2]], 2, [[3]])       // [3, 0], plus any multiple of [-2, 1]
//
// The matrix is inverted once modulo a prime. The unknowns are then lifted one digit at a time,
// until fractions that have those digits satisfy the equations.

pub module

// These cover all of src/ too. Every loop is proved to end, and no index, sum or contract can fail.
must terminate
must only panic explicitly

import big { Integer }
import ./src/candidate
import ./src/general
import ./src/matrix { Matrix, large_terms, word_terms }
import ./src/offered { are_equal }
import ./src/rules { all_values, is_complete, is_standard, is_true }
import ./src/search
import ./src/small

// One of:
// - `:unique(solution)`, the only solution.
// - `:singular(vector)`, a vector that isn't zero and that the matrix sends to zero. So the system
//   has either no solutions or infinitely many. The vector's entries have no common factor.
pub type Answer = search.Answer

// Unknown `i` is `numerators[i] / denominator`. In an answer, the denominator is positive, and is
// the smallest that suits all of the unknowns. A guess may have any numbers, and is written as
// `Solution { numerators, denominator }`.
pub type Solution = candidate.Solution

// The system isn't square. Rows are counted from 0.
pub type ShapeError =
  | right_size(rows: Size, entries: Size)
  | row_size(row: Size, rows: Size, entries: Size)

pub ShapeError is Shown {
  fn text(self) -> Text {
    match self {
      :right_size(rows, entries) =>
        "the right side's size is {entries}, but should be {rows}, the number of rows"
      :row_size(row, rows, entries) =>
        "row {row}'s size is {entries}, but should be {rows}, the number of rows"
    }
  }
}

// Solves the system in which each row times the unknowns equals that entry of `right`.
pub fn solve(rows: [List<Int>], right: [Int]) -> Answer fails ShapeError {
  claim succeeds == (right.size == rows.size and every row in rows { row.size == rows.size })
  claim if succeeds and result is :unique(solution) {
    solution.denominator.value() > 0 and every i, row in rows {
      solution.numerators.size == row.size
        and word_terms(row, solution.numerators, row.size)
          == solution.denominator.value() * right[i]
    }
  }

  claim if succeeds and result is :singular(vector) {
    (any entry in vector { entry.value() != 0 }) and every row in rows {
      vector.size == row.size and word_terms(row, vector, row.size) == 0
    }
  }

  check_square(rows, right.size)
  if small.solve(rows, right) is some(solution) { return :unique(solution) }
  search.find_answer(Matrix.words(rows), right.map(entry => Integer.from_int(entry)))
}

// The same as `solve`, for numbers of any size. If they all fit in an Int, `solve` is faster.
pub fn solve_big(rows: [List<Integer>], right: [Integer]) -> Answer fails ShapeError {
  claim succeeds == (right.size == rows.size and every row in rows { row.size == rows.size })
  claim if succeeds and result is :unique(solution) {
    solution.denominator.value() > 0 and every i, row in rows {
      solution.numerators.size == row.size
        and large_terms(row, solution.numerators, row.size)
          == solution.denominator.value() * right[i].value()
    }
  }

  claim if succeeds and result is :singular(vector) {
    (any entry in vector { entry.value() != 0 }) and every row in rows {
      vector.size == row.size and large_terms(row, vector, row.size) == 0
    }
  }

  check_square(rows, right.size)
  search.find_answer(Matrix.large(rows), right)
}

// Gives the same answer as `solve`, but sooner if the guess satisfies every equation exactly. Such
// a guess comes back in lowest terms, unless the matrix is singular. Any other only costs time,
// even if it has the wrong size or a denominator of zero.
pub fn solve_with_guess(rows: [List<Int>], right: [Int], guess: Solution) -> Answer
    fails ShapeError {
  spec is_right = guess.numerators.size == rows.size
    and guess.denominator.value() != 0
    and right.size == rows.size
    and every i, row in rows {
      word_terms(row, guess.numerators, row.size) == guess.denominator.value() * right[i]
    }

  claim succeeds == (right.size == rows.size and every row in rows { row.size == rows.size })
  claim if succeeds and not is_right { result == solve(rows, right) }
  claim if is_right { solve never called }
  claim if succeeds and is_right and result is :unique(solution) { are_equal(solution, guess) }
  claim if succeeds and result is :unique(solution) {
    solution.denominator.value() > 0 and every i, row in rows {
      solution.numerators.size == row.size
        and word_terms(row, solution.numerators, row.size)
          == solution.denominator.value() * right[i]
    }
  }

  claim if succeeds and result is :singular(vector) {
    (any entry in vector { entry.value() != 0 }) and every row in rows {
      vector.size == row.size and word_terms(row, vector, row.size) == 0
    }
  }

  check_square(rows, right.size)
  offered.accept(guess, Matrix.words(rows), right.map(entry => Integer.from_int(entry)))
    else solve(rows, right)
}

// The same as `solve_with_guess`, for numbers of any size.
pub fn solve_big_with_guess(rows: [List<Integer>], right: [Integer], guess: Solution) -> Answer
    fails ShapeError {
  spec is_right = guess.numerators.size == rows.size
    and guess.denominator.value() != 0
    and right.size == rows.size
    and every i, row in rows {
      large_terms(row, guess.numerators, row.size) == guess.denominator.value() * right[i].value()
    }

  claim succeeds == (right.size == rows.size and every row in rows { row.size == rows.size })
  claim if succeeds and not is_right { result == solve_big(rows, right) }
  claim if is_right { solve_big never called }
  claim if succeeds and is_right and result is :unique(solution) { are_equal(solution, guess) }
  claim if succeeds and result is :unique(solution) {
    solution.denominator.value() > 0 and every i, row in rows {
      solution.numerators.size == row.size
        and large_terms(row, solution.numerators, row.size)
          == solution.denominator.value() * right[i].value()
    }
  }

  claim if succeeds and result is :singular(vector) {
    (any entry in vector { entry.value() != 0 }) and every row in rows {
      vector.size == row.size and large_terms(row, vector, row.size) == 0
    }
  }

  check_square(rows, right.size)
  offered.accept(guess, Matrix.large(rows), right) else solve_big(rows, right)
}

fn check_square<T>(rows: [List<T>], right_size: Size) fails ShapeError {
  if right_size != rows.size { fail :right_size(rows.size, right_size) }
  if rows.find_where(row => row.size != rows.size) is some(row) {
    fail :row_size(row, rows.size, rows[row].size)
  }
}

// All that there is to know about a system of any shape. Positions count from 0.
// - `pivots` has the unknowns whose columns aren't rational combinations of earlier columns, in
//   rising order, and `rank` is their number. The other unknowns are free.
// - `null_vectors` has one for each free unknown, in rising order. The matrix sends it to zero.
//   It's positive at its own free unknown and zero at the other free ones, and has no common
//   factor.
// - `outcomes` has one for each right side, in order.
pub type Solutions = general.Solutions

// One of:
// - `:solution(solution)`, the one whose free unknowns are all zero. Every other solution is this
//   plus a combination of the null vectors.
// - `:contradiction(weights)`, with a weight for each equation. The weighted left sides add up to
//   zero, and the weighted right entries don't. The last weight that isn't zero is positive, and
//   belongs to the first equation that can't hold together with those before it. An earlier
//   equation has no weight if its left side is a combination of those before it. There's no common
//   factor.
pub type Outcome = general.Outcome

// A right side doesn't have an entry for each equation, or a row doesn't have one for each unknown.
pub type SizeError =
  | right_size(right: Size, found: Size, wanted: Size)
  | row_size(row: Size, found: Size, wanted: Size)

pub SizeError is Shown {
  fn text(self) -> Text {
    match self {
      :right_size(right, found, wanted) =>
        "right side {right} has size {found}, and should have {wanted}"
      :row_size(row, found, wanted) => "row {row} has size {found}, and should have {wanted}"
    }
  }
}

// Solves a system of any shape in full, for each of the right sides. Any count may be zero.
pub fn solve_all(rows: [List<Int>], unknowns: Size, rights: [List<Int>]) -> Solutions
    fails SizeError {
  claim succeeds
    == ((every right in rights { right.size == rows.size })
      and every row in rows { row.size == unknowns })
  claim if fails SizeError(error) {
    is_first_fault(error, rows.map(row => row.size), unknowns, rights.map(right => right.size))
  }

  claim if succeeds { is_true(result, rows, unknowns, rights) }
  claim if succeeds { is_complete(result, rows, unknowns, rights) }
  claim if succeeds { is_standard(result, rows, unknowns, rights) }

  check_sizes(rows, unknowns, rights)
  general.find_solutions(Matrix.words(rows), unknowns, Matrix.words(rights))
}

// The same as `solve_all`, for numbers of any size. If all fit in an Int, `solve_all` is faster.
pub fn solve_all_big(rows: [List<Integer>], unknowns: Size, rights: [List<Integer>]) -> Solutions
    fails SizeError {
  claim succeeds
    == ((every right in rights { right.size == rows.size })
      and every row in rows { row.size == unknowns })
  claim if fails SizeError(error) {
    is_first_fault(error, rows.map(row => row.size), unknowns, rights.map(right => right.size))
  }

  claim if succeeds {
    is_true(result, all_values(rows), unknowns, all_values(rights))
  }

  claim if succeeds {
    is_complete(result, all_values(rows), unknowns, all_values(rights))
  }

  claim if succeeds {
    is_standard(result, all_values(rows), unknowns, all_values(rights))
  }

  check_sizes(rows, unknowns, rights)
  general.find_solutions(Matrix.large(rows), unknowns, Matrix.large(rights))
}

// Whether the error names the first wrong right side, or else the first wrong row, given their
// sizes.
pub spec fn is_first_fault(error: SizeError, rows: [Int], unknowns: Int, rights: [Int]) -> Bool {
  match error {
    :right_size(right, found, wanted) =>
      wanted == rows.size and is_first_wrong(rights, right, found, wanted)
    :row_size(row, found, wanted) => wanted == unknowns
      and is_first_wrong(rows, row, found, wanted)
      and every size in rights { size == rows.size }
  }
}

spec fn is_first_wrong(sizes: [Int], at: Int, found: Int, wanted: Int) -> Bool {
  0 <= at < sizes.size
    and sizes[at] == found
    and found != wanted
    and every k in 0..at { sizes[k] == wanted }
}

fn check_sizes<T>(rows: [List<T>], unknowns: Size, rights: [List<T>]) fails SizeError {
  if rights.find_where(right => right.size != rows.size) is some(right) {
    fail :right_size(right, rights[right].size, rows.size)
  }

  if rows.find_where(row => row.size != unknowns) is some(row) {
    fail :row_size(row, rows[row].size, unknowns)
  }
}
