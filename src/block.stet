// Blocks of 32 by 32 digits, and the products of them that elimination is made of.
import ./prime { Prime }
import ./radix { Radix }

pub const width = 32

// How many rows of a product are added up at once.
pub const rows_at_once = 4

// Digits are stored in this form, and multiplied in the next.
pub type Row = [F32; width]
pub type WideRow = [F64; width]
pub type Block = [WideRow; width]

pub const zero_row: Row = [F32(0); width]
pub const zero_block: Block = [[0.0; width]; width]

pub inline fn widen(edit wide: [WideRow], rows: [Row]) {
  require rows.size <= wide.size

  for i, row in rows {
    for k in 0..width { wide[i][k] = F64(row[k]) }
  }
}

// Subtracts `left` times `right` from `out`, modulo the radix. Only the first `depth` rows of
// `right` count.
pub simd fn subtract_product(
  edit out: [Row],
  left: [Row],
  right: Block,
  depth: Size,
  radix: Radix,
) {
  require out.size == left.size, out.size % rows_at_once == 0, depth <= width

  var factors = [[0.0; width]; rows_at_once]
  for at in 0..out.size by rows_at_once {
    widen(edit factors, left[at..][..rows_at_once])
    subtract_rows(edit out[at..][..rows_at_once], (r, i) => factors[r][i], right, depth, radix)
  }
}

// The same, but for the transpose of `left`.
pub simd fn subtract_transposed(
  edit out: [Row],
  left: Block,
  right: Block,
  depth: Size,
  radix: Radix,
) {
  require out.size <= width, out.size % rows_at_once == 0, depth <= width

  for group in 0..out.size / rows_at_once {
    at = group * rows_at_once
    subtract_rows(edit out[at..][..rows_at_once], (r, i) => left[i][at + r], right, depth, radix)
  }
}

inline fn subtract_rows(
  edit out: [Row],
  factor: fn(Size, Size) -> F64,
  right: Block,
  depth: Size,
  radix: Radix,
) {
  require out.size == rows_at_once, depth <= width

  var sums = [[0.0; width]; rows_at_once]
  for i in 0..depth {
    for r in 0..rows_at_once {
      scale = factor(r, i)
      for k in 0..width { sums[r][k] = right[i][k].mul_add(scale, sums[r][k]) }
    }
  }

  for r in 0..rows_at_once {
    for k in 0..width { out[r][k] = F32(radix.reduce(F64(out[r][k]) - sums[r][k])) }
  }
}

// Rows that make an invertible block.
pub data Pivots {
  // For each column, the row that has its pivot.
  rows: List<Size>,

  // The inverse of those rows in that order, with zeros around it.
  inverse: Block,
}

// Finds pivots for the first `count` columns, or for those before the first that depends on them.
pub simd fn find_pivots(rows: [Row], count: Size, prime: Prime) -> Pivots {
  require count <= width, count <= rows.size
  decreases count
  claim result.rows.size <= count and every row in result.rows { row < rows.size }

  // This is Gauss-Jordan elimination in place, with each pivot's row stored at its column. Once a
  // column has been cleared, it's reused for a column of the inverse.
  radix = prime.radix
  var pivots = Pivots { rows: List.filled(count, 0), inverse: zero_block }
  var is_free = [0.0; width], taken: u32 = 0
  is_free[..count].fill(1.0)
  for source, row in rows {
    if taken.count_ones() == count { return pivots }

    var next = [0.0; width], rest = taken
    for k in 0..width { next[k] = F64(row[k]) * is_free[k] }
    while rest != 0 {
      other = rest.trailing_zeros()
      scale = -F64(row[other])
      for k in 0..width { next[k] = pivots.inverse[other][k].mul_add(scale, next[k]) }
      rest &= rest - 1
    }

    var candidates: u32 = 0
    for k in 0..width { next[k] = radix.reduce(next[k]) }
    for k in 0..width {
      candidates |= if next[k] != 0.0 { u32(1) << k } else { 0 }
    }

    // A row that has no pivot is a combination of earlier ones.
    column = (candidates & ~taken).trailing_zeros()
    if column >= count { continue }
    clear_column(edit pivots.inverse, taken, next, column, prime)
    pivots.rows[column] = source
    is_free[column] = 0.0
    taken |= u32(1) << column
  }

  found = (~taken).trailing_zeros()
  if found >= count { pivots } else { find_pivots(rows, found, prime) }
}

// Makes `row` the pivot's row for a column, and clears that column in the rows that are `taken`.
inline fn clear_column(edit block: Block, taken: u32, row: WideRow, column: Size, prime: Prime) {
  require column < width

  reciprocal = prime.reciprocal(row[column])
  var scaled = [0.0; width], rest = taken
  for k in 0..width {
    scaled[k] = if k == column { reciprocal } else { prime.radix.reduce(row[k] * reciprocal) }
  }

  block[column] = scaled

  // The extra 1 takes the old entry out of the column, as the inverse's entry goes in.
  for k in 0..width {
    scaled[k] += if k == column { 1.0 } else { 0.0 }
  }

  while rest != 0 {
    edit other = block[rest.trailing_zeros()]
    scale = -other[column]
    for k in 0..width {
      other[k] = prime.radix.reduce(scaled[k].mul_add(scale, other[k]))
    }

    rest &= rest - 1
  }
}
