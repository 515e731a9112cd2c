// Why an inverse modulo some number shows that a square has full rank. If the square sends a vector
// to zero, the inverse shows that each entry is a multiple of the modulus. But the vector divided
// by that is sent to zero too, and so on without end. Only zero allows that.
part of independence

spec fn are_congruent(a: [Int], b: [Int], modulus: Int) -> Bool {
  modulus > 1 and a.size == b.size and every j, entry in a { (entry - b[j]) % modulus == 0 }
}

// Whether these weights add the rows up to row `k` of the identity, modulo the modulus.
spec fn is_inverse_row(rows: [List<Int>], weights: [Int], k: Int, modulus: Int) -> Bool {
  modulus > 1 and weights.size == rows.size and every j in 0..rows.size {
    (dot(column(rows, j), weights, rows.size) - Int(j == k)) % modulus == 0
  }
}

spec fn has_inverse_row(rows: [List<Int>], k: Int, modulus: Int) -> Bool {
  any weights: Vector { is_inverse_row(rows, weights.entries, k, modulus) }
}

proof fn congruent_dots(a: [Int], b: [Int], other: [Int], modulus: Int, count: Int) {
  require are_congruent(a, b, modulus), 0 <= count <= a.size, count <= other.size
  claim (dot(a, other, count) - dot(b, other, count)) % modulus == 0

  if count > 0 { congruent_dots(a, b, other, modulus, count - 1) }
}

// Whether these weights times column `j` of the residues is the identity's entry in row `k`.
spec fn is_entry(columns: [List<Residue>], weights: [Int], k: Int, j: Int, modulus: Int) -> Bool {
  modulus > 1
    and 0 <= j < columns.size
    and weights.size == columns.size
    and (dot(widened(columns[j]), weights, columns.size) - Int(j == k)) % modulus == 0
}

spec fn passes(columns: [List<Residue>], k: Int, modulus: Int) -> Bool {
  any weights: Vector {
    every j in 0..columns.size { is_entry(columns, weights.entries, k, j, modulus) }
  }
}

proof fn parts_add_up(a: [Residue], b: [Residue], start: Int, end: Int, count: Int) {
  require 0 <= start <= end <= a.size, a.size == b.size, 0 <= count <= end - start
  claim dot(widened(a), widened(b), start + count)
    == dot(widened(a), widened(b), start)
      + dot(widened(a[start..end]), widened(b[start..end]), count)

  if count > 0 { parts_add_up(a, b, start, end, count - 1) }
}

// What's checked against the residues holds of the entries themselves.
proof fn inverse_row_found(rows: [List<Int>], columns: [List<Residue>], k: Int, modulus: Int) {
  spec size = rows.size

  require modulus > 1, columns.size == size, 0 <= k < size, passes(columns, k, modulus)
  require every j, residues in columns {
    are_congruent(column(rows, j), widened(residues), modulus)
  }

  claim has_inverse_row(rows, k, modulus)

  prove every weights: Vector {
    if every j in 0..size { is_entry(columns, weights.entries, k, j, modulus) } {
      is_inverse_row(rows, weights.entries, k, modulus)
    }
  } by {
    prove every j in 0..size {
      (dot(column(rows, j), weights.entries, size) - Int(j == k)) % modulus == 0
    } by {
      congruent_dots(column(rows, j), widened(columns[j]), weights.entries, modulus, size)
    }
  }
}

proof fn entry_is_multiple(rows: [List<Int>], vector: [Int], k: Int, modulus: Int) {
  spec size = rows.size

  require has_width(rows, size), is_null(rows, size, vector), 0 <= k < size, modulus > 1
  require has_inverse_row(rows, k, modulus)

  claim vector[k] % modulus == 0

  prove every weights: Vector {
    if is_inverse_row(rows, weights.entries, k, modulus) { vector[k] % modulus == 0 }
  } by {
    sums = linear.weighted(rows, size, weights.entries, size)
    unit = range_list(0, size).map(j => Int(j == k))
    linear.sums_swap(rows, size, weights.entries, vector, size)
    linear.one_term(linear.times(rows, size, vector), weights.entries, -1, size)
    linear.dot_commutes(vector, sums, size)
    linear.one_term(unit, vector, k, size)
    congruent_dots(sums, unit, vector, modulus, size)
  }
}

proof fn entry_is_zero(rows: [List<Int>], vector: [Int], k: Int, modulus: Int) {
  spec size = rows.size

  require has_width(rows, size), is_null(rows, size, vector), 0 <= k < size, modulus > 1
  require every i in 0..size { has_inverse_row(rows, i, modulus) }

  claim vector[k] == 0

  decreases vector[k].abs()

  if vector[k] != 0 {
    smaller = vector.map(entry => entry / modulus)
    prove every j in 0..size { vector[j] == modulus * smaller[j] } by {
      entry_is_multiple(rows, vector, j, modulus)
    }

    prove every row in rows { dot(row, smaller, size) == 0 } by {
      linear.dot_is_linear(row, modulus, smaller, 0, smaller, vector, size)
    }

    entry_is_zero(rows, smaller, k, modulus)
  }
}

proof fn rank_is_full(rows: [List<Int>], modulus: Int) {
  require has_width(rows, rows.size), modulus > 1
  require every i in 0..rows.size { has_inverse_row(rows, i, modulus) }
  claim has_full_rank(rows, rows.size)

  prove every x: Vector {
    if is_null(rows, rows.size, x.entries) { linear.is_zero_from(x.entries, 0) }
  } by {
    prove every k in 0..rows.size { x.entries[k] == 0 } by {
      entry_is_zero(rows, x.entries, k, modulus)
    }
  }
}
