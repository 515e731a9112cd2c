// Inverts a matrix modulo a prime, by Gauss-Jordan elimination in place.
//
// Rows are taken in order, and each chooses a column as its pivot. Once a column has been cleared,
// it's reused for a column of the inverse.
import ./prime { Digit, Prime, lanes, rows_per_task }
import ./radix

// How many pivots are applied to the other rows at once. Their products are added up in registers,
// and reduced only once. `Panel.subtract` is exact for up to 32.
const panel_size = 16

pub data Inverse {
  // If the matrix is singular modulo the prime, this is the inverse of a largest part that isn't,
  // with zeros around it. So it still finds a solution for each right side that has one.
  rows: List<List<Digit>>,

  // For a matrix that's singular modulo the prime, a vector that it sends to zero. That has a 1 in
  // a column that had no pivot, and `rows` is all zeros in that position.
  null_vector: List<Digit>?,
}

// Returns the inverse of a square matrix of digits.
pub fn invert(take rows: List<List<Digit>>, prime: Prime) -> Inverse {
  size = rows.size
  for edit row in rows { row.grow_to(size.round_up(lanes), 0) }

  // For each column, the row whose pivot is there.
  var pivot_rows = List<Size?>.filled(size, none)
  for start in 0..size by panel_size {
    end = min(start + panel_size, size)
    panel = find_pivots(edit rows[start..end], start, edit pivot_rows, prime)
    rows.parallel_chunks(rows_per_task(size * panel_size), (first, edit chunk) => {
      for i, edit row in chunk {
        if not (start <= first + i < end) { panel.eliminate(edit row) }
      }
    })
  }

  unscramble(rows, pivot_rows)
}

// Finds a pivot in each of these rows, and clears its column in the others. `start` is the
// position of the first of them in the whole matrix.
fn find_pivots(
  edit rows: [List<Digit>],
  start: Size,
  edit pivot_rows: [Size?],
  prime: Prime,
) -> Panel {
  var pivots = List<(Size, Size)>()
  for i in 0..rows.size {
    // A row that has no pivot is a combination of earlier ones.
    column = pivot_column(rows[i], pivot_rows) else continue
    pivot_rows[column] = start + i
    pivots.push((i, column))

    reciprocal = radix.whole(prime.reciprocal(F64(replace(edit rows[i][column], 1))))
    for edit digit in rows[i] { digit = prime.reduce(Int(digit) * reciprocal) }

    var single = Panel.new(prime)
    single.add(rows[i], column)
    for other, edit row in rows {
      if other != i { single.eliminate(edit row) }
    }
  }

  var panel = Panel.new(prime)
  for (i, column) in pivots { panel.add(rows[i], column) }
  panel
}

fn pivot_column(row: [Digit], pivot_rows: [Size?]) -> Size? {
  for column, pivot_row in pivot_rows {
    if pivot_row is none and row[column] != 0 { return column }
  }

  none
}

// Undoes the order in which the pivots were chosen.
fn unscramble(reduced: [List<Digit>], pivot_rows: [Size?]) -> Inverse {
  rows = pivot_rows.map(source => {
    var row = List<Digit>.filled(reduced.size, 0)
    from = source else return row
    for column, pivot_row in pivot_rows {
      if pivot_row is some(to) { row[to] = reduced[from][column] }
    }

    row
  })

  free = pivot_rows.find(none) else return Inverse { rows, null_vector: none }
  var null_vector = List<Digit>.filled(reduced.size, 0)
  null_vector[free] = 1
  for column, pivot_row in pivot_rows {
    if pivot_row is some(i) { null_vector[column] = -reduced[i][free] }
  }

  Inverse { rows, null_vector }
}

// Rows whose pivots have been scaled to 1, and cleared in each other.
type Panel {
  prime: Prime,

  // 1 / prime modulo 2^32, for Montgomery's reduction, which needs no division.
  word_inverse: i32,
  columns: List<Size> = [],

  // The rows, one after another.
  digits: List<Digit> = [],
}

fn Panel.new(prime: Prime) -> Panel {
  // An odd number is its own inverse modulo 8, and each step doubles the bits that are right.
  value = i32(prime.value)
  var word_inverse = value
  for _ in 0..4 { word_inverse = word_inverse *% (2 -% value *% word_inverse) }
  Panel { prime, word_inverse }
}

fn Panel.add(edit self, row: [Digit], column: Size) {
  @columns.push(column)
  @digits.extend(row)
}

// Clears the panel's columns in a row that isn't one of its own.
fn Panel.eliminate(self, edit row: [Digit]) {
  // Each factor is multiplied by 2^32, which the reduction takes out again.
  var factors = [Digit(0); panel_size]
  for k, column in @columns {
    factors[k] = @prime.reduce(Int(replace(edit row[column], 0)) << 32)
  }

  if factors.any(factor => factor != 0) { @subtract(edit row, factors[..@columns.size]) }
}

// Subtracts each of the panel's rows, times its factor and divided by 2^32, from `row`.
simd fn Panel.subtract(self, edit row: [Digit], factors: [Digit]) {
  require row.size % lanes == 0, factors.size <= panel_size

  modulus = i32(@prime.value)
  half = i32(@prime.half())
  word_inverse = @word_inverse
  for at in 0..row.size by lanes {
    // These never wrap, since each of the few products has 54 bits.
    var sums = [0; lanes]
    for i, factor in factors {
      source = @digits[i * row.size + at..][..lanes]
      for k in 0..lanes { sums[k] = sums[k] +% Int(factor) * Int(source[k]) }
    }

    // Taking this multiple of the prime off a sum clears its low 32 bits. What's above them is
    // smaller than the prime, so one correction brings the difference back to a digit.
    for k in 0..lanes {
      multiple = i32.wrap(sums[k]) *% word_inverse
      sums[k] = (sums[k] -% Int(multiple) * modulus) >> 32
    }

    edit target = row[at..][..lanes]
    var rest = [Digit(0); lanes]
    for k in 0..lanes { rest[k] = target[k] -% Digit(sums[k]) }
    for k in 0..lanes {
      rest[k] = rest[k] -% if rest[k] > half { modulus } else { 0 }
    }

    for k in 0..lanes {
      target[k] = rest[k] +% if rest[k] < -half { modulus } else { 0 }
    }
  }
}
