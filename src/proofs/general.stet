// Why an answer whose parts have all been checked is complete, and is the one that's described.
part of general

// What's been checked of one right side's outcome.
spec fn is_checked(outcome: Outcome, rows: [List<Int>], columns: Split, right: [Int]) -> Bool {
  match outcome {
    :solution(solution) => rules.is_solution(rows, columns.size, right, rules.fractions(solution))
      and linear.is_only_at(values(solution.numerators), columns.pivots)
    :contradiction(weights) => rules.is_contradiction(rows, columns.size, right, values(weights))
      and any equation in 0..rows.size {
        rules.blames(rows, columns.size, right, values(weights), equation)
      }
  }
}

// The free unknowns below `end` are the first `count` of the others.
proof fn others_are_free(columns: Split, end: Int, count: Int) {
  require 0 <= end <= columns.size, 0 <= count <= columns.others.size
  require every k, j in columns.others { (k < count) == (j < end) }
  claim rules.free_unknowns(columns.pivots, end) == columns.others[..count]
  decreases end

  if end > 0 {
    is_free = count > 0 and columns.others[count - 1] == end - 1
    others_are_free(columns, end - 1, count - Int(is_free))
    prove is_free == columns.others.has(end - 1)
  }
}

proof fn pivots_are_true(rows: [List<Int>], columns: Split, vectors: [List<Int>]) {
  require linear.are_independent(rows, columns.size, columns.pivots),
    vectors.size == columns.others.size
  require every k, j in columns.others { is_dependence(rows, columns, j, vectors[k]) }
  claim every j in 0..columns.size {
    columns.pivots.has(j) == not linear.depends(rows, columns.size, j)
  }

  claim linear.are_null_vectors(rows, columns.size, columns.others, vectors)

  // A free column's null vector shows how it's made of earlier ones.
  prove every k, j in columns.others { linear.depends(rows, columns.size, j) } by {
    linear.depends_by(rows, columns.size, j, linear.Vector { entries: vectors[k] })
  }

  prove every j in columns.pivots { not linear.depends(rows, columns.size, j) } by {
    linear.pivot_stands_alone(rows, columns.size, columns.pivots, j)
  }
}

proof fn no_solution_is_missing(
  rows: [List<Int>],
  columns: Split,
  vectors: [List<Int>],
  right: [Int],
  given: Fractions,
) {
  spec width = columns.size

  require linear.are_independent(rows, width, columns.pivots),
    linear.are_null_vectors(rows, width, columns.others, vectors)
  require rules.is_solution(rows, width, right, given)

  claim rules.reaches_all(rows, width, right, given, vectors)

  prove every x: Fractions {
    if rules.is_solution(rows, width, right, x) {
      linear.is_combination(
        vectors,
        linear.mixed(given.denominator, x.numerators, -x.denominator, given.numerators),
      )
    }
  } by {
    difference = linear.mixed(given.denominator, x.numerators, -x.denominator, given.numerators)
    prove every i in 0..rows.size { linear.dot(rows[i], difference, width) == 0 } by {
      linear.dot_is_linear(
        rows[i],
        given.denominator,
        x.numerators,
        -x.denominator,
        given.numerators,
        difference,
        width,
      )
    }

    linear.null_vectors_span(rows, width, columns.pivots, columns.others, vectors, difference)
  }
}

proof fn contradiction_leaves_none(rows: [List<Int>], width: Int, right: [Int], weights: [Int]) {
  require linear.has_width(rows, width), rules.is_contradiction(rows, width, right, weights)
  claim rules.has_no_solution(rows, width, right)

  prove every x: Fractions {
    if rules.is_solution(rows, width, right, x) { linear.dot(right, weights, rows.size) == 0 }
  } by {
    linear.weights_cancel(rows, width, weights, x.numerators, x.denominator, right, rows.size)
  }
}

proof fn checks_suffice(found: Solutions, rows: [List<Int>], columns: Split, rights: [List<Int>]) {
  spec width = columns.size
  spec vectors = rules.all_values(found.null_vectors)

  require linear.has_width(rows, width), linear.are_independent(rows, width, columns.pivots)
  require found.pivots == columns.pivots, found.rank == columns.pivots.size
  require found.null_vectors.size == columns.others.size, found.outcomes.size == rights.size
  require every k, j in columns.others {
    is_dependence(rows, columns, j, values(found.null_vectors[k]))
  }

  require every k, right in rights { is_checked(found.outcomes[k], rows, columns, right) }

  claim rules.is_true(found, rows, width, rights)
  claim rules.is_complete(found, rows, width, rights)
  claim rules.is_standard(found, rows, width, rights)

  pivots_are_true(rows, columns, vectors)
  others_are_free(columns, width, columns.others.size)
  prove every k, right in rights {
    if found.outcomes[k] is :solution(given) {
      rules.reaches_all(rows, width, right, rules.fractions(given), vectors)
    }
  } by {
    if found.outcomes[k] is :solution(given) {
      no_solution_is_missing(rows, columns, vectors, right, rules.fractions(given))
    }
  }

  prove every k, right in rights {
    if found.outcomes[k] is :contradiction(_) { rules.has_no_solution(rows, width, right) }
  } by {
    if found.outcomes[k] is :contradiction(weights) {
      contradiction_leaves_none(rows, width, right, values(weights))
    }
  }
}
