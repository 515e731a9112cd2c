// What it means for the answer to a system of any shape to be right. These are the words of
// `solve_all`'s claims. Each of `rights` is a right side, and `width` is the number of unknowns.
import big { Integer }
import ./candidate { Solution }
import ./general { Solutions }
import ./linear {
  Fractions, Vector, are_null_vectors, are_rising, depends, dot, is_combination, is_null,
  is_only_at, is_zero_from, mixed, solves, transposed, values,
}

// Every null vector, solution and contradiction is exactly true of the equations.
pub spec fn is_true(found: Solutions, rows: [List<Int>], width: Int, rights: [List<Int>]) -> Bool {
  (every vector in found.null_vectors { is_null(rows, width, values(vector)) })
    and found.outcomes.size == rights.size
    and every k, right in rights {
      match found.outcomes[k] {
        :solution(solution) => is_solution(rows, width, right, fractions(solution))
        :contradiction(weights) => is_contradiction(rows, width, right, values(weights))
      }
    }
}

// The pivots and the rank are the true ones, and no solution is left out.
pub spec fn is_complete(
  found: Solutions,
  rows: [List<Int>],
  width: Int,
  rights: [List<Int>],
) -> Bool {
  found.rank == found.pivots.size
    and are_rising(found.pivots, width)
    and (every j in 0..width { found.pivots.has(j) == not depends(rows, width, j) })
    and found.outcomes.size == rights.size
    and every k, right in rights {
      match found.outcomes[k] {
        :solution(given) =>
          reaches_all(rows, width, right, fractions(given), all_values(found.null_vectors))
        :contradiction(_) => has_no_solution(rows, width, right)
      }
    }
}

// Of all the true answers, it's the one that's described, but for common factors.
pub spec fn is_standard(
  found: Solutions,
  rows: [List<Int>],
  width: Int,
  rights: [List<Int>],
) -> Bool {
  are_null_vectors(rows, width, free_unknowns(found.pivots, width), all_values(found.null_vectors))
    and found.outcomes.size == rights.size
    and every k, right in rights {
      match found.outcomes[k] {
        :solution(solution) => is_only_at(values(solution.numerators), found.pivots)
        :contradiction(weights) => any equation in 0..rows.size {
          blames(rows, width, right, values(weights), equation)
        }
      }
    }
}

pub spec fn is_solution(rows: [List<Int>], width: Int, right: [Int], x: Fractions) -> Bool {
  solves(rows, width, x.numerators, x.denominator, right, rows.size)
}

// Whether the weighted left sides add up to zero, and the weighted right entries don't.
pub spec fn is_contradiction(rows: [List<Int>], width: Int, right: [Int], weights: [Int]) -> Bool {
  is_null(transposed(rows, width), rows.size, weights) and dot(right, weights, rows.size) != 0
}

pub spec fn has_no_solution(rows: [List<Int>], width: Int, right: [Int]) -> Bool {
  every x: Fractions { not is_solution(rows, width, right, x) }
}

// Whether every solution is the given one plus a combination of the vectors. The difference of two
// solutions is taken over the product of their denominators.
pub spec fn reaches_all(
  rows: [List<Int>],
  width: Int,
  right: [Int],
  given: Fractions,
  vectors: [List<Int>],
) -> Bool {
  every x: Fractions {
    if is_solution(rows, width, right, x) {
      is_combination(
        vectors,
        mixed(given.denominator, x.numerators, -x.denominator, given.numerators),
      )
    }
  }
}

// Whether the weights end at this equation, no contradiction ends before it, and no earlier row has
// a weight if it's a combination of the rows before it.
pub spec fn blames(
  rows: [List<Int>],
  width: Int,
  right: [Int],
  weights: [Int],
  equation: Int,
) -> Bool {
  0 <= equation < weights.size
    and weights[equation] > 0
    and is_zero_from(weights, equation + 1)
    and agree_before(rows, width, right, equation)
    and every i in 0..equation {
      weights[i] == 0 or not depends(transposed(rows, width), rows.size, i)
    }
}

// Whether the equations before this one have no contradiction among them.
pub spec fn agree_before(rows: [List<Int>], width: Int, right: [Int], equation: Int) -> Bool {
  every weights: Vector {
    if is_zero_from(weights.entries, equation) {
      not is_contradiction(rows, width, right, weights.entries)
    }
  }
}

pub spec fn free_unknowns(pivots: [Int], width: Int) -> [Int] {
  range_list(0, width).filter(j => not pivots.has(j))
}

pub spec fn fractions(solution: Solution) -> Fractions {
  Fractions { numerators: values(solution.numerators), denominator: solution.denominator.value() }
}

pub spec fn all_values(vectors: [List<Integer>]) -> [List<Int>] {
  vectors.map(vector => values(vector))
}
