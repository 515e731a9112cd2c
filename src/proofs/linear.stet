// Why a few exact checks show that nothing is missing from an answer.
part of linear

pub proof fn dot_is_linear(row: [Int], s: Int, a: [Int], t: Int, b: [Int], sum: [Int], count: Int) {
  require count <= a.size, count <= b.size, count <= sum.size
  require every j in 0..count { sum[j] == s * a[j] + t * b[j] }
  claim dot(row, sum, count) == s * dot(row, a, count) + t * dot(row, b, count)

  if count > 0 { dot_is_linear(row, s, a, t, b, sum, count - 1) }
}

pub proof fn dot_commutes(a: [Int], b: [Int], count: Int) {
  claim dot(a, b, count) == dot(b, a, count)
}

// Two sums are in proportion if their terms are.
pub proof fn same_terms(a: [Int], b: [Int], scale: Int, c: [Int], d: [Int], count: Int) {
  require count <= a.size, count <= b.size, count <= c.size, count <= d.size
  require every j in 0..count { a[j] * b[j] == scale * (c[j] * d[j]) }
  claim dot(a, b, count) == scale * dot(c, d, count)

  if count > 0 { same_terms(a, b, scale, c, d, count - 1) }
}

// A sum that has at most one term that isn't zero.
pub proof fn one_term(a: [Int], b: [Int], at: Int, count: Int) {
  require count <= a.size, count <= b.size
  require every j in 0..count { j == at or a[j] == 0 or b[j] == 0 }
  claim dot(a, b, count) == if 0 <= at < count { a[at] * b[at] } else { 0 }

  if count > 0 { one_term(a, b, at, count - 1) }
}

pub proof fn one_more_entry(row: [Int], before: [Int], after: [Int], at: Int, count: Int) {
  require count <= row.size, count <= before.size, before.size == after.size, 0 <= at < before.size
  require before[at] == 0, every j in 0..count { j == at or before[j] == after[j] }
  claim dot(row, after, count)
    == dot(row, before, count) + if at < count { row[at] * after[at] } else { 0 }

  if count > 0 { one_more_entry(row, before, after, at, count - 1) }
}

// A vector that's zero but at some positions only needs those of a row.
pub proof fn picked_terms(
  row: [Int],
  vector: [Int],
  positions: [Int],
  short_row: [Int],
  short_vector: [Int],
  end: Int,
  count: Int,
) {
  require 0 <= end <= row.size, row.size == vector.size, 0 <= count <= positions.size
  require short_row.size == positions.size, short_vector.size == positions.size
  require are_rising(positions, row.size), is_only_at(vector, positions)
  require every k, j in positions {
    short_row[k] == row[j] and short_vector[k] == vector[j] and (k < count) == (j < end)
  }

  claim dot(row, vector, end) == dot(short_row, short_vector, count)
  decreases end

  if end > 0 {
    is_picked = count > 0 and positions[count - 1] == end - 1
    picked_terms(row, vector, positions, short_row, short_vector, end - 1, count - Int(is_picked))
  }
}

pub proof fn mixed_is_null(rows: [List<Int>], width: Int, s: Int, a: [Int], t: Int, b: [Int]) {
  require is_null(rows, width, a), is_null(rows, width, b)
  claim is_null(rows, width, mixed(s, a, t, b))

  prove every row in rows { dot(row, mixed(s, a, t, b), width) == 0 } by {
    dot_is_linear(row, s, a, t, b, mixed(s, a, t, b), width)
  }
}

pub spec fn times(rows: [List<Int>], width: Int, vector: [Int]) -> [Int] {
  rows.map(row => dot(row, vector, width))
}

// The first `count` rows, each times its weight, added up.
pub spec fn weighted(rows: [List<Int>], width: Int, weights: [Int], count: Int) -> [Int] {
  range_list(0, width).map(j => dot(column(rows, j), weights, count))
}

// It makes no difference whether the rows are weighted before they multiply a vector, or after.
pub proof fn sums_swap(rows: [List<Int>], width: Int, weights: [Int], vector: [Int], count: Int) {
  require has_width(rows, width),
    vector.size == width,
    0 <= count <= rows.size,
    weights.size == rows.size
  claim dot(times(rows, width, vector), weights, count)
    == dot(vector, weighted(rows, width, weights, count), width)

  if count == 0 {
    one_term(vector, weighted(rows, width, weights, 0), -1, width)
  } else {
    sums_swap(rows, width, weights, vector, count - 1)
    before = weighted(rows, width, weights, count - 1)
    after = weighted(rows, width, weights, count)
    dot_is_linear(vector, 1, before, weights[count - 1], rows[count - 1], after, width)
    dot_commutes(vector, rows[count - 1], width)
  }
}

// Weights that cancel the left sides of equations that have a solution cancel their right sides
// too.
pub proof fn weights_cancel(
  rows: [List<Int>],
  width: Int,
  weights: [Int],
  vector: [Int],
  denominator: Int,
  right: [Int],
  count: Int,
) {
  require has_width(rows, width), solves(rows, width, vector, denominator, right, count)
  require is_null(transposed(rows, width), rows.size, weights), is_zero_from(weights, count)
  claim dot(right, weights, rows.size) == 0

  sums_swap(rows, width, weights, vector, rows.size)
  one_term(vector, weighted(rows, width, weights, rows.size), -1, width)
  same_terms(times(rows, width, vector), weights, denominator, right, weights, rows.size)
}

// A row is no combination of earlier ones if some vector is sent to zero by those and not by it.
pub proof fn row_stands_alone(
  rows: [List<Int>],
  width: Int,
  vector: [Int],
  denominator: Int,
  unit: [Int],
  i: Int,
) {
  require has_width(rows, width), i >= 0, solves(rows, width, vector, denominator, unit, i + 1)
  require every k, entry in unit { entry == Int(k == i) }
  claim not depends(transposed(rows, width), rows.size, i)

  prove every x: Vector {
    if is_null(transposed(rows, width), rows.size, x.entries) and is_zero_from(x.entries, i + 1) {
      x.entries[i] == 0
    }
  } by {
    weights_cancel(rows, width, x.entries, vector, denominator, unit, i + 1)
    one_term(unit, x.entries, i, rows.size)
  }
}

// One of some independent columns is no combination of earlier ones, if the other earlier ones are.
pub proof fn pivot_stands_alone(rows: [List<Int>], width: Int, pivots: [Int], pivot: Int) {
  require are_independent(rows, width, pivots), pivots.has(pivot), 0 <= pivot < width
  require every j in 0..pivot { pivots.has(j) or depends(rows, width, j) }
  claim not depends(rows, width, pivot)

  prove every x: Vector {
    if is_null(rows, width, x.entries) and is_zero_from(x.entries, pivot + 1) {
      x.entries[pivot] == 0
    }
  } by {
    cleared_from(rows, width, pivots, pivot, x.entries, pivot)
  }
}

// The vector's free entries are cleared from the last one down, which only scales the pivot's
// entry.
proof fn cleared_from(
  rows: [List<Int>],
  width: Int,
  pivots: [Int],
  pivot: Int,
  vector: [Int],
  end: Int,
) {
  require are_independent(rows, width, pivots), 0 <= end <= pivot < width
  require every j in 0..pivot { pivots.has(j) or depends(rows, width, j) }
  require is_null(rows, width, vector), every j in end..width { vector[j] == 0 or pivots.has(j) }
  claim vector[pivot] == 0
  decreases end

  if end == 0 {
    // Only the pivots' entries are left, and their columns are independent.
    independent_at(rows, width, pivots, Vector { entries: vector })
  } else if pivots.has(end - 1) {
    cleared_from(rows, width, pivots, pivot, vector, end - 1)
  } else {
    prove every x: Vector {
      if is_null(rows, width, x.entries)
          and x.entries[end - 1] != 0
          and is_zero_from(x.entries, end) {
        vector[pivot] == 0
      }
    } by {
      mixed_is_null(rows, width, x.entries[end - 1], vector, -vector[end - 1], x.entries)
      rest = mixed(x.entries[end - 1], vector, -vector[end - 1], x.entries)
      cleared_from(rows, width, pivots, pivot, rest, end - 1)
    }
  }
}

pub proof fn independent_at(rows: [List<Int>], width: Int, pivots: [Int], x: Vector) {
  require are_independent(rows, width, pivots),
    is_null(rows, width, x.entries),
    is_only_at(x.entries, pivots)
  claim is_zero_from(x.entries, 0)
}

pub proof fn depends_by(rows: [List<Int>], width: Int, j: Int, x: Vector) {
  require 0 <= j < width,
    is_null(rows, width, x.entries),
    x.entries[j] != 0,
    is_zero_from(x.entries, j + 1)
  claim depends(rows, width, j)
}

// Whether there's a null vector for each free column, which is positive there and zero at the
// others.
pub spec fn are_null_vectors(
  rows: [List<Int>],
  width: Int,
  free: [Int],
  vectors: [List<Int>],
) -> Bool {
  vectors.size == free.size and are_rising(free, width) and every k, vector in vectors {
    is_null(rows, width, vector)
      and vector[free[k]] > 0
      and every other, j in free { other == k or vector[j] == 0 }
  }
}

// The weights of the first `count` null vectors in another one, from its free entries.
spec fn weights_in(target: [Int], free: [Int], vectors: [List<Int>], count: Int) -> Fractions {
  decreases count

  if count <= 0 or count > free.size or count > vectors.size {
    return Fractions { numerators: [], denominator: 1 }
  }

  (j, vector) = (free[count - 1], vectors[count - 1])
  if j < 0 or j >= vector.size or j >= target.size {
    return Fractions { numerators: [], denominator: 1 }
  }

  rest = weights_in(mixed(vector[j], target, -target[j], vector), free, vectors, count - 1)
  Fractions {
    numerators: rest.numerators + [rest.denominator * target[j]],
    denominator: rest.denominator * vector[j],
  }
}

proof fn weights_are_right(
  rows: [List<Int>],
  width: Int,
  pivots: [Int],
  free: [Int],
  vectors: [List<Int>],
  target: [Int],
  count: Int,
) {
  require are_independent(rows, width, pivots), are_null_vectors(rows, width, free, vectors)
  require every j in 0..width { pivots.has(j) or free.has(j) }
  require 0 <= count <= free.size, is_null(rows, width, target)
  require every k in count..free.size { target[free[k]] == 0 }
  claim combine_to(vectors, weights_in(target, free, vectors, count), count, target)
  decreases count

  if count == 0 {
    // With no free entry left, the target is zero.
    independent_at(rows, width, pivots, Vector { entries: target })
  } else {
    (at, vector) = (free[count - 1], vectors[count - 1])
    rest = mixed(vector[at], target, -target[at], vector)
    mixed_is_null(rows, width, vector[at], target, -target[at], vector)
    weights_are_right(rows, width, pivots, free, vectors, rest, count - 1)
    (before, after) =
      (weights_in(rest, free, vectors, count - 1), weights_in(target, free, vectors, count))
    prove every j in 0..width {
      dot(column(vectors, j), after.numerators, count) == after.denominator * target[j]
    } by {
      same_terms(
        column(vectors, j),
        after.numerators,
        1,
        column(vectors, j),
        before.numerators,
        count - 1,
      )
    }
  }
}

// If the pivots' columns are independent, every null vector is a combination of the free ones'.
pub proof fn null_vectors_span(
  rows: [List<Int>],
  width: Int,
  pivots: [Int],
  free: [Int],
  vectors: [List<Int>],
  target: [Int],
) {
  require are_independent(rows, width, pivots), are_null_vectors(rows, width, free, vectors)
  require every j in 0..width { pivots.has(j) or free.has(j) }
  require is_null(rows, width, target)
  claim is_combination(vectors, target)

  weights_are_right(rows, width, pivots, free, vectors, target, free.size)
}

// A vector that's zero but at some positions gives the same sums as its entries there do with those
// columns.
pub proof fn columns_suffice(
  rows: [List<Int>],
  width: Int,
  positions: [Int],
  part: [List<Int>],
  vector: [Int],
  short: [Int],
) {
  require has_width(rows, width), are_rising(positions, width), are_columns(part, rows, positions)
  require vector.size == width, is_only_at(vector, positions), short.size == positions.size
  require every k, j in positions { short[k] == vector[j] }
  claim every i, row in rows {
    dot(row, vector, width) == dot(part[i], short, positions.size)
  } by {
    picked_terms(row, vector, positions, part[i], short, width, positions.size)
  }
}

// Columns are independent if they are in some of the rows.
pub proof fn square_suffices(
  rows: [List<Int>],
  width: Int,
  columns: [Int],
  tall: [List<Int>],
  positions: [Int],
  square: [List<Int>],
) {
  require has_width(rows, width), are_rising(columns, width), are_columns(tall, rows, columns)
  require are_rising(positions, rows.size), square.size == positions.size
  require every k, i in positions { square[k] == tall[i] }
  require has_full_rank(square, columns.size)
  claim are_independent(rows, width, columns)

  prove every x: Vector {
    if is_null(rows, width, x.entries) and is_only_at(x.entries, columns) {
      is_zero_from(x.entries, 0)
    }
  } by {
    short = Vector { entries: columns.map(j => x.entries[j]) }
    columns_suffice(rows, width, columns, tall, x.entries, short.entries)
  }
}

// Whether some weights of the rows leave just unknown `k`.
pub spec fn isolates(rows: [List<Int>], k: Int) -> Bool {
  any weights: Fractions {
    solves(
      transposed(rows, rows.size),
      rows.size,
      weights.numerators,
      weights.denominator,
      unit(rows.size, k),
      rows.size,
    )
  }
}

pub spec fn unit(size: Int, at: Int) -> [Int] { range_list(0, size).map(j => Int(j == at)) }

pub proof fn isolates_by(rows: [List<Int>], k: Int, weights: Fractions) {
  require solves(
    transposed(rows, rows.size),
    rows.size,
    weights.numerators,
    weights.denominator,
    unit(rows.size, k),
    rows.size,
  )
  claim isolates(rows, k)
}

// A square that has an exact inverse has full rank.
pub proof fn inverse_suffices(rows: [List<Int>]) {
  spec size = rows.size

  require has_width(rows, size), every k in 0..size { isolates(rows, k) }

  claim has_full_rank(rows, size)

  prove every x: Vector {
    if is_null(rows, size, x.entries) { is_zero_from(x.entries, 0) }
  } by {
    prove every k in 0..size { x.entries[k] == 0 } by {
      prove every weights: Fractions {
        if solves(
          transposed(rows, size),
          size,
          weights.numerators,
          weights.denominator,
          unit(size, k),
          size,
        ) {
          x.entries[k] == 0
        }
      } by {
        sums = weighted(rows, size, weights.numerators, size)
        sums_swap(rows, size, weights.numerators, x.entries, size)
        one_term(times(rows, size, x.entries), weights.numerators, -1, size)
        prove every j in 0..size {
          sums[j] == dot(transposed(rows, size)[j], weights.numerators, size)
        }

        one_term(x.entries, sums, k, size)
      }
    }
  }
}
