// Dixon's method for a few equations with short entries. Each column fits in one vector, and
// the general code would spend far longer on getting ready than on lifting.
import ./bounds { Bounds }
import ./candidate { Digits, Solution }
import ./matrix { word_terms }
import ./prime { Prime, largest_prime }
import ./radix { Radix, lanes }
import ./short
import ./tile { Place }

pub const max_size = 8

// With entries below this, a row times digits is exact in floats.
const entry_limit = 1 << 25

type Vector = [F64; max_size]

// A matrix's columns. A smaller one is padded with the identity.
type Square = [Vector; max_size]

// Returns the solution of a square system, or none if that's left to the general search: the system
// is too large, or it's singular modulo the first prime.
pub fn solve(rows: [List<Int>], right: [Int]) -> Solution? {
  require rows.size == right.size
  proved require every row in rows { row.size == rows.size }
  claim if result is some(solution) {
    solution.denominator.value() > 0 and every i, row in rows {
      solution.numerators.size == row.size
        and word_terms(row, solution.numerators, row.size)
          == solution.denominator.value() * right[i]
    }
  }

  found = try lift(rows, right)
  if found.denominator.sign() <= 0 { return none }
  for i, row in rows {
    if not short.check(row, found.numerators, found.denominator, right[i]) { return none }
  }

  found
}

// Returns what should be the solution.
simd fn lift(rows: [List<Int>], right: [Int]) -> Solution? {
  require rows.size == right.size
  proved require every row in rows { row.size == rows.size }

  // The solution is the only one if the matrix has an inverse, so that's never taken on trust.
  claim if result is not none { is_inverse returned true }

  size = rows.size
  if not (0 < size <= max_size) { return none }
  var columns = [[0.0; max_size]; max_size], error = [0.0; max_size]
  for i in size..max_size { columns[i][i] = 1.0 }
  for i, row in rows {
    for j, entry in row { columns[j][i] = F64(entry) }
    error[i] = F64(right[i])
  }

  bounds = try bounds_of(columns, error)
  inverse = try invert(columns, largest_prime)
  radix = largest_prime.radix
  if not is_inverse(inverse, columns, radix) { return none }
  enough = candidate.digits_enough(bounds, largest_prime)

  var tiles = [List<Place>()], is_exact = false
  tiles[0].reserve(enough)
  while tiles[0].size < enough and not is_exact {
    digits = reduced(times(inverse, reduced(error, radix)), radix)
    product = times(columns, digits)
    for k in 0..max_size { error[k] = radix.split(error[k] - product[k]).carry }
    is_exact = error == [0.0; max_size]

    var place = [F32(0); lanes]
    for k in 0..max_size { place[k] = F32(digits[k]) }
    tiles[0].push(place)
  }

  digits = Digits { tiles, unknowns: size, count: tiles[0].size, prime: largest_prime }
  if is_exact { return candidate.whole_numbers(digits) }
  candidate.reconstruct(digits, bounds)?.solution
}

// Returns Hadamard's bounds, or none if some entry is too long.
inline fn bounds_of(columns: Square, right: Vector) -> Bounds? {
  var squares = [0.0; max_size], sums = [0.0; max_size], tops = [0.0; max_size]
  for j in 0..max_size {
    for k in 0..max_size { squares[k] += columns[j][k] * columns[j][k] }
    for k in 0..max_size { sums[k] += columns[j][k].abs() }
    for k in 0..max_size { tops[k] = max(tops[k], columns[j][k].abs()) }
  }

  var minor = 1.0, widened = 1.0, row_sum = 1.0, largest = 1.0, top = 0.0
  for k in 0..max_size {
    (minor, widened) = (minor * squares[k], widened * (squares[k] + right[k] * right[k]))
    (row_sum, largest) = (max(row_sum, sums[k]), max(largest, right[k].abs()))
    top = max(top, tops[k])
  }

  if max(top, largest) >= F64(entry_limit) { return none }
  Bounds {
    numerator: bits_above(widened) / 2.0,
    denominator: bits_above(minor) / 2.0,
    row_sum: bits_above(row_sum),
    right: bits_above(largest),
  }
}

// Returns a whole number that's at least the logarithm of `n`.
inline fn bits_above(n: F64) -> F64 { F64(n.frexp().1) }

inline fn reduced(vector: Vector, radix: Radix) -> Vector {
  var digits = [0.0; max_size]
  for k in 0..max_size { digits[k] = radix.reduce(vector[k]) }
  digits
}

inline fn times(columns: Square, vector: Vector) -> Vector {
  var even = [0.0; max_size], odd = [0.0; max_size]
  for j in 0..max_size / 2 {
    for k in 0..max_size { even[k] = columns[2 * j][k].mul_add(vector[2 * j], even[k]) }
    for k in 0..max_size {
      odd[k] = columns[2 * j + 1][k].mul_add(vector[2 * j + 1], odd[k])
    }
  }

  for k in 0..max_size { even[k] += odd[k] }
  even
}

// Returns true if the matrix times `inverse` is the identity, modulo the radix.
inline fn is_inverse(inverse: Square, columns: Square, radix: Radix) -> Bool {
  var errors = [0.0; max_size]
  for j in 0..max_size {
    product = reduced(times(columns, inverse[j]), radix)
    for k in 0..max_size {
      errors[k] += (product[k] - if k == j { 1.0 } else { 0.0 }).abs()
    }
  }

  errors == [0.0; max_size]
}

// Returns the inverse modulo the prime, by Gauss-Jordan elimination in place.
inline fn invert(columns: Square, prime: Prime) -> Square? {
  radix = prime.radix
  var work = [[0.0; max_size]; max_size], sources = [0; max_size]
  for j in 0..max_size { work[j] = reduced(columns[j], radix) }

  // Nothing is divided by a pivot. Everything else is multiplied by it, and `scale` keeps count.
  var scale = 1.0
  for step in 0..max_size {
    sources[step] = step + try work[step..].find_where(column => column[step] != 0.0)
    if sources[step] != step { work.swap(step, sources[step]) }
    pivot = work[step][step]

    // With `scale` added to the pivot, clearing its place also puts the inverse's entries there.
    var own = [0.0; max_size], other = [0.0; max_size]
    for k in 0..max_size {
      own[k] = (if k == step { scale } else { work[step][k] }) * scale
    }

    for k in 0..max_size {
      other[k] = work[step][k] + if k == step { scale } else { 0.0 }
    }

    for j in 0..max_size {
      factor = -work[j][step]
      for k in 0..max_size {
        work[j][k] = radix.reduce(other[k].mul_add(factor, work[j][k] * pivot))
      }
    }

    work[step] = reduced(own, radix)
    scale = radix.reduce(scale * pivot)
  }

  reciprocal = prime.reciprocal(scale)
  for j in 0..max_size {
    for k in 0..max_size { work[j][k] = radix.reduce(work[j][k] * reciprocal) }
  }

  for step in reverse 0..max_size {
    if sources[step] == step { continue }
    for edit column in work { column.swap(step, sources[step]) }
  }

  work
}
