// Exact products of matrices and digits, in 16-bit lanes.
//
// A matrix is cut into planes, each with 15 bits of every entry, and a digit is cut into halves of
// 12 bits. Both are stored in pairs, since one instruction multiplies sixteen pairs by another pair
// and adds the products up. That's twice what floats do, from half of the memory.
import big { Integer }
import parallel
import ./block { WideRow, width }
import ./matrix { Matrix }
import ./radix { whole_digit }

// A plane's entries run from -2^14 to 2^14 - 1.
pub const plane_bits = 15
pub const plane_base = 32_768.0

// A digit's halves run from -2047 to 2048, and the high one has this weight.
const half_base = 4096.0

// Each product is at least -2^25 and less than 2^25, so this many pairs of them fit in an i32.
const pairs_per_carry = 32

// How many sums are added up at once.
pub const group = 8

// Two 16-bit numbers, with the first in the low bits.
pub type Pair = i32

// A pair for each lane, and the pairs that multiply all the lanes.
pub type Pairs = [Pair; width]
pub type Weights = [Pair; group]

// Eight columns of a matrix. For each plane, it has their entries in each pair of rows.
pub type Columns = List<List<Weights>>

// Whether each plane of these columns has room for this many rows.
pub spec fn has_rows(columns: Columns, size: Int) -> Bool {
  every plane in columns { plane.size == (size + group - 1) / group * (group / 2) }
}

pub inline fn pair_of(first: i32, second: i32) -> Pair { (first & 0xffff) | (second <<% 16) }

pub inline fn first_of(pair: Pair) -> i32 { i16.wrap(pair) }

pub inline fn second_of(pair: Pair) -> i32 { pair >> 16 }

// Returns the low and high halves of each digit.
pub inline fn halves(digits: WideRow) -> [[i32; width]; 2] {
  var whole_digits = [i32(0); width], parts = [[i32(0); width]; 2]
  for k in 0..width { whole_digits[k] = whole_digit(digits[k]) }
  for k in 0..width {
    parts[1][k] = (whole_digits[k] +% 2047) >> 12
    parts[0][k] = whole_digits[k] -% (parts[1][k] <<% 12)
  }

  parts
}

// A weighted sum in each lane. The total wraps around, but the high parts of its terms are added
// up too, and those tell how often it did. With up to 2^20 terms, both parts are below 2^30.
pub type Sum { total: [i32; width], high: [i32; width] }

// Adds the sums for the two halves of digits, times `sign`, to two places in base 2^15.
pub simd fn add_sums(
  edit place: WideRow,
  edit above: WideRow,
  low_half: Sum,
  high_half: Sum,
  sign: F64,
) {
  var parts = [[i32(0); width]; 4], floats = [[0.0; width]; 4]
  for k in 0..width {
    (parts[0][k], parts[1][k]) = (low_half.high[k], high_half.high[k])
  }

  for k in 0..width {
    parts[2][k] = low_half.total[k] -% (parts[0][k] <<% plane_bits)
  }

  for k in 0..width {
    parts[3][k] = high_half.total[k] -% (parts[1][k] <<% plane_bits)
  }

  // The conversion is vectorized only in a loop of its own.
  for i in 0..4 {
    for k in 0..width { floats[i][k] = F64(parts[i][k]) }
  }

  for k in 0..width {
    above[k] = floats[1][k].mul_add(half_base, floats[0][k]).mul_add(sign, above[k])
  }

  for k in 0..width {
    place[k] = floats[3][k].mul_add(half_base, floats[2][k]).mul_add(sign, place[k])
  }
}

// Returns `count` weighted sums of the vectors. Each vector has that many weights, one after
// another, so a row of `weights` serves several vectors if `count` is less than a group.
pub inline fn products<count>(vectors: [Pairs], weights: [Weights]) -> [Sum; count] {
  require vectors.size == weights.size * (group / count)

  var sums = [Sum { total: [0; width], high: [0; width] }; count]
  for start in 0..weights.size by pairs_per_carry {
    run = weights[start..min(start + pairs_per_carry, weights.size)]
    add_run<count>(edit sums, vectors[start * (group / count)..][..run.size * (group / count)], run)
  }

  sums
}

// There are sixteen vectors of sums, since it takes that many to keep the multipliers busy.
simd fn add_run<count>(edit out: [Sum; count], vectors: [Pairs], weights: [Weights]) {
  require vectors.size == weights.size * (group / count), weights.size <= pairs_per_carry

  var sums = [[i32(0); width]; group]
  for i, row in weights {
    for s in 0..group {
      vector = vectors[i * (group / count) + s / count]
      for k in 0..width {
        sums[s][k] = sums[s][k]
          +% (first_of(vector[k]) * first_of(row[s]) +% second_of(vector[k]) * second_of(row[s]))
      }
    }
  }

  for c in 0..count {
    var total = copy out[c].total, high = copy out[c].high
    for set in 0..group / count {
      for k in 0..width { total[k] = total[k] +% sums[set * count + c][k] }
      for k in 0..width {
        high[k] = high[k] +% (sums[set * count + c][k] >> plane_bits)
      }
    }

    out[c] = Sum { total, high }
  }
}

// Returns how many pairs hold this many rows or columns, padded to whole groups.
pub fn pair_count(size: Size) -> Size { size.round_up(group) / 2 }

// Cuts the square that these rows make with the first columns into planes.
pub fn cut_matrix(matrix: Matrix, rows: [Size]) -> List<Columns> {
  proved require matrix.is_square(),
    rows.size <= matrix.size(),
    every row in rows { row < matrix.size() }
  claim result.size == rows.size.ceil_div(group)
  claim every columns in result { has_rows(columns, rows.size) }

  strips = parallel.filled_by(rows.size.ceil_div(width), s => cut_strip(matrix, rows, s * width))
  var groups = List<Columns>()
  for s, strip in take strips {
    invariant groups.size == min(s * (width / group), rows.size.ceil_div(group))

    groups.append(strip)
  }

  groups
}

// The same, for the 32 columns from `start` on.
fn cut_strip(matrix: Matrix, rows: [Size], start: Size) -> List<Columns> {
  require start < rows.size
  proved require matrix.is_square(),
    rows.size <= matrix.size(),
    every row in rows { row < matrix.size() }
  claim result.size == min(width, rows.size - start).ceil_div(group)
  claim every columns in result { has_rows(columns, rows.size) }

  end = min(start + width, rows.size)
  var groups = List.filled((end - start).ceil_div(group), Columns())
  match matrix {
    :words(entries) => cut_words(edit groups, entries, rows, start, end)
    :large(entries) => {
      for i, row in rows {
        for j, entry in entries[row][start..end] {
          cut_entry(edit groups[j / group], rows.size, i, j % group, entry)
        }
      }
    }
  }

  groups
}

// Cuts these rows of one column into planes, as the first of its group.
pub fn cut_column(column: [Integer], rows: [Size]) -> Columns {
  proved require every row in rows { row < column.size }
  claim has_rows(result, rows.size)

  var columns = Columns()
  for i, row in rows { cut_entry(edit columns, rows.size, i, 0, column[row]) }
  columns
}

// Returns how many planes are sure to hold a number of this many bits, with its last carry.
inline fn planes_for(bits: Int) -> Int { bits.ceil_div(plane_bits) + 1 }

fn add_plane(edit columns: Columns, size: Size) {
  columns.push(List.filled(pair_count(size), [Pair(0); group]))
}

// Returns the plane entry that has the same low bits as `n`.
inline fn low_entry(n: Int) -> Int { (n <<% (64 - plane_bits)) >> (64 - plane_bits) }

simd fn cut_words(
  edit groups: [Columns],
  entries: [List<Int>],
  rows: [Size],
  start: Size,
  end: Size,
) {
  require start + (groups.size - 1) * group <= end
  proved require every row in rows { row < entries.size and end <= entries[row].size }
  proved require every columns in groups { has_rows(columns, rows.size) }
  claim every columns in groups { has_rows(columns, rows.size) }

  for i, row in rows {
    if rows.get(i + 8) is some(later) {
      for j in start..end by group { entries[later].prefetch(j) }
    }

    for g, edit columns in groups {
      source = entries[row][start + g * group..end]
      var rest = [0; group]
      if source.size >= group {
        for k in 0..group { rest[k] = source[k] }
      } else {
        for k in 0..group {
          rest[k] = if k < source.size { source[k] } else { 0 }
        }
      }

      for plane in 0..planes_for(64) {
        if plane == columns.size { add_plane(edit columns, rows.size) }
        edit pairs = columns[plane][i / 2]
        var left = 0
        for k in 0..group {
          pairs[k] |= (i32.wrap(low_entry(rest[k])) & 0xffff) <<% (i % 2 * 16)
        }

        for k in 0..group {
          rest[k] = (rest[k] >> plane_bits) +% ((rest[k] >> (plane_bits - 1)) & 1)
        }

        for k in 0..group { left |= rest[k] }
        if left == 0 { break }
      }
    }
  }
}

fn cut_entry(edit columns: Columns, size: Size, row: Size, column: Size, entry: Integer) {
  require row < size, column < group
  proved require has_rows(columns, size)
  claim has_rows(columns, size)

  limbs = entry.magnitude.limbs
  bits = entry.magnitude.bit_length()
  var carry = 0
  for plane in 0..planes_for(bits) {
    if plane * plane_bits >= bits and carry == 0 { break }
    (at, shift) = (plane * plane_bits / 64, plane * plane_bits % 64)
    word = ((limbs.get(at) else 0) >> shift) | (((limbs.get(at + 1) else 0) <<% 1) <<% (63 - shift))
    total = entry.sign() * Int(word & ((1 << plane_bits) - 1)) + carry
    if plane == columns.size { add_plane(edit columns, size) }
    columns[plane][row / 2][column] |= (i32(low_entry(total)) & 0xffff) <<% (row % 2 * 16)
    carry = (total - low_entry(total)) >> plane_bits
  }
}
