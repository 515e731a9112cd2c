// The linear algebra that the claims about a system of any shape are stated in. None of it is
// built. A matrix is a list of rows here, and numbers have no limit. A rational vector is always
// scaled to a whole one, so no fractions are needed.
import big { Integer }

part proofs/linear

// With this, a claim can speak of every vector, however long its numbers are.
pub spec data Vector { entries: List<Int> }

pub spec fn values(numbers: [Integer]) -> [Int] { numbers.map(n => n.value()) }

// The sum of the first `count` products.
pub spec fn dot(a: [Int], b: [Int], count: Int) -> Int {
  if count <= 0 or count > a.size or count > b.size { return 0 }
  dot(a, b, count - 1) + a[count - 1] * b[count - 1]
}

pub spec fn has_width(rows: [List<Int>], width: Int) -> Bool {
  width >= 0 and every row in rows { row.size == width }
}

pub spec fn column(rows: [List<Int>], j: Int) -> [Int] {
  rows.map(row => if 0 <= j < row.size { row[j] } else { 0 })
}

pub spec fn transposed(rows: [List<Int>], width: Int) -> [List<Int>] {
  range_list(0, width).map(j => column(rows, j))
}

// Whether `part` is made of the matrix's columns at these positions.
pub spec fn are_columns(part: [List<Int>], rows: [List<Int>], positions: [Int]) -> Bool {
  part.size == rows.size and every i, row in rows {
    part[i].size == positions.size
      and every k, j in positions { 0 <= j < row.size and part[i][k] == row[j] }
  }
}

// Whether the matrix sends the vector to zero.
pub spec fn is_null(rows: [List<Int>], width: Int, vector: [Int]) -> Bool {
  vector.size == width and every row in rows { dot(row, vector, width) == 0 }
}

// Whether the vector, over the denominator, satisfies the first `count` equations.
pub spec fn solves(
  rows: [List<Int>],
  width: Int,
  vector: [Int],
  denominator: Int,
  right: [Int],
  count: Int,
) -> Bool {
  vector.size == width
    and denominator > 0
    and count <= rows.size
    and right.size == rows.size
    and every i in 0..count { dot(rows[i], vector, width) == denominator * right[i] }
}

pub spec fn is_zero_from(vector: [Int], start: Int) -> Bool {
  every j, entry in vector { j < start or entry == 0 }
}

// Whether a column is a rational combination of earlier columns.
pub spec fn depends(rows: [List<Int>], width: Int, j: Int) -> Bool {
  0 <= j < width and any x: Vector {
    is_null(rows, width, x.entries) and x.entries[j] != 0 and is_zero_from(x.entries, j + 1)
  }
}

pub spec fn is_only_at(vector: [Int], positions: [Int]) -> Bool {
  every j, entry in vector { entry == 0 or positions.has(j) }
}

// Whether no combination of these columns is zero, but the one that has no weights.
pub spec fn are_independent(rows: [List<Int>], width: Int, columns: [Int]) -> Bool {
  every x: Vector {
    if is_null(rows, width, x.entries) and is_only_at(x.entries, columns) {
      is_zero_from(x.entries, 0)
    }
  }
}

// Whether the matrix sends nothing but zero to zero.
pub spec fn has_full_rank(rows: [List<Int>], width: Int) -> Bool {
  every x: Vector {
    if is_null(rows, width, x.entries) { is_zero_from(x.entries, 0) }
  }
}

// Whether these are positions below `end`, in rising order.
pub spec fn are_rising(positions: [Int], end: Int) -> Bool {
  every k, at in positions {
    0 <= at < end and every later in k + 1..positions.size { at < positions[later] }
  }
}

// `s` times `a`, plus `t` times `b`.
pub spec fn mixed(s: Int, a: [Int], t: Int, b: [Int]) -> [Int] {
  range_list(0, min(a.size, b.size)).map(j => s * a[j] + t * b[j])
}

pub spec data Fractions { numerators: List<Int>, denominator: Int }

// Whether `target` is a rational combination of the vectors.
pub spec fn is_combination(vectors: [List<Int>], target: [Int]) -> Bool {
  any weights: Fractions { combine_to(vectors, weights, vectors.size, target) }
}

// Whether the first `count` vectors, with these weights, add up to `target`.
pub spec fn combine_to(
  vectors: [List<Int>],
  weights: Fractions,
  count: Int,
  target: [Int],
) -> Bool {
  weights.denominator > 0 and weights.numerators.size == count and every j, entry in target {
    dot(column(vectors, j), weights.numerators, count) == weights.denominator * entry
  }
}
