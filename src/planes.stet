// Exact products of matrices and digits, in 16-bit lanes.
//
// A matrix is cut into planes, each with 15 bits of every entry, and a digit is cut into halves of
// 12 bits. Both are stored in pairs, since one instruction multiplies sixteen pairs by another pair
// and adds the products up. That's twice what floats do, from half of the memory.
import big { Integer }
import ./matrix { Matrix }
import ./radix { Lanes, lanes, whole }

// A plane's entries run from -2^14 to 2^14 - 1.
pub const plane_bits = 15
pub const plane_base = 32_768.0

// A digit's halves run from -2047 to 2048, and the high one has this weight.
pub const half_base = 4096.0

// Each product is at least -2^25 and less than 2^25, so this many pairs of them fit in an i32.
const pairs_per_carry = 32

// How many sums are added up at once.
pub const group = 8

// Two 16-bit numbers, with the first in the low bits.
pub type Pair = i32

// A pair for each lane, and the pairs that multiply all the lanes.
pub type Pairs = [Pair; lanes]
pub type Weights = [Pair; group]

// Eight columns of a matrix. For each plane, it has their entries in each pair of rows.
pub type Columns = List<List<Weights>>

pub inline fn pair_of(first: i32, second: i32) -> Pair { (first & 0xffff) | (second <<% 16) }

pub inline fn first_of(pair: Pair) -> i32 { i16.wrap(pair) }

pub inline fn second_of(pair: Pair) -> i32 { pair >> 16 }

// Returns the low and high halves of each digit.
pub inline fn halves(digits: Lanes) -> [[i32; lanes]; 2] {
  var whole_digits = [i32(0); lanes], parts = [[i32(0); lanes]; 2]
  for k in 0..lanes { whole_digits[k] = i32.wrap(whole(digits[k])) }
  for k in 0..lanes {
    parts[1][k] = (whole_digits[k] +% 2047) >> 12
    parts[0][k] = whole_digits[k] -% (parts[1][k] <<% 12)
  }

  parts
}

// Each sum is `low + high * plane_base`. With up to 2^20 terms, both parts are below 2^30.
pub data Sums<count> { low: [Lanes; count], high: [Lanes; count] }

// Returns `count` weighted sums of the vectors. Each vector has that many weights, one after
// another, so a row of `weights` serves several vectors if `count` is less than a group.
pub inline fn products<count>(vectors: [Pairs], weights: [Weights]) -> Sums<count> {
  require vectors.size == weights.size * (group / count)

  // A total wraps around, but its high parts are added up too, and those tell how often it did.
  var totals = [[i32(0); lanes]; count], highs = [[i32(0); lanes]; count]
  for start in 0..weights.size by pairs_per_carry {
    var sums = [[i32(0); lanes]; group]
    run = weights[start..min(start + pairs_per_carry, weights.size)]
    sources = vectors[start * (group / count)..][..run.size * (group / count)]
    for i, row in run {
      for s in 0..group {
        vector = sources[i * (group / count) + s / count]
        for k in 0..lanes {
          sums[s][k] = sums[s][k]
            +% (first_of(vector[k]) * first_of(row[s]) +% second_of(vector[k]) * second_of(row[s]))
        }
      }
    }

    for s in 0..group {
      for k in 0..lanes {
        totals[s % count][k] = totals[s % count][k] +% sums[s][k]
        highs[s % count][k] = highs[s % count][k] +% (sums[s][k] >> plane_bits)
      }
    }
  }

  var low = [[0.0; lanes]; count], high = [[0.0; lanes]; count]
  for s in 0..count {
    for k in 0..lanes { totals[s][k] = totals[s][k] -% (highs[s][k] <<% plane_bits) }
    for k in 0..lanes {
      (low[s][k], high[s][k]) = (F64(totals[s][k]), F64(highs[s][k]))
    }
  }

  Sums { low, high }
}

// Returns how many pairs hold this many rows or columns, padded to whole groups.
pub fn pair_count(size: Size) -> Size { size.round_up(group) / 2 }

// Cuts the square that these rows make with the first columns into planes.
pub fn cut_matrix(matrix: Matrix, rows: [Size]) -> List<Columns> {
  var groups = List.filled(rows.size.ceil_div(group), Columns())
  groups.parallel_chunks(4, (first, edit chunk) => {
    (start, end) = (first * group, min((first + chunk.size) * group, rows.size))
    match matrix {
      :words(entries) => cut_words(edit chunk, entries, rows, start, end)
      :large(entries) => {
        for i, row in rows {
          for j, entry in entries[row][start..end] {
            cut_entry(edit chunk[j / group], rows.size, i, j % group, entry)
          }
        }
      }
    }
  })

  groups
}

// Cuts these rows of one column into planes, as the first of its group.
pub fn cut_column(column: [Integer], rows: [Size]) -> Columns {
  var columns = Columns()
  for i, row in rows { cut_entry(edit columns, rows.size, i, 0, column[row]) }
  columns
}

fn add_plane(edit columns: Columns, size: Size) {
  columns.push(List.filled(pair_count(size), [Pair(0); group]))
}

// Returns the plane entry that has the same low bits as `n`.
inline fn low_entry(n: Int) -> Int { (n <<% (64 - plane_bits)) >> (64 - plane_bits) }

simd fn cut_words(
  edit groups: [Columns],
  entries: [List<Int>],
  rows: [Size],
  start: Size,
  end: Size,
) {
  for i, row in rows {
    if rows.get(i + 8) is some(later) {
      for j in start..end by group { entries[later].prefetch(j) }
    }

    for g, edit columns in groups {
      source = entries[row][start + g * group..end]
      var rest = [0; group], plane: Size = 0
      if source.size >= group {
        for k in 0..group { rest[k] = source[k] }
      } else {
        for k in 0..group {
          rest[k] = if k < source.size { source[k] } else { 0 }
        }
      }

      loop {
        if plane == columns.size { add_plane(edit columns, rows.size) }
        edit pairs = columns[plane][i / 2]
        var left = 0
        for k in 0..group {
          pairs[k] |= (i32.wrap(low_entry(rest[k])) & 0xffff) <<% (i % 2 * 16)
        }

        for k in 0..group {
          rest[k] = (rest[k] >> plane_bits) +% ((rest[k] >> (plane_bits - 1)) & 1)
        }

        for k in 0..group { left |= rest[k] }
        if left == 0 { break }
        plane += 1
      }
    }
  }
}

fn cut_entry(edit columns: Columns, size: Size, row: Size, column: Size, entry: Integer) {
  limbs = entry.magnitude.limbs
  bits = entry.magnitude.bit_length()
  var carry = 0, plane: Size = 0
  while plane * plane_bits < bits or carry != 0 {
    (at, shift) = (plane * plane_bits / 64, plane * plane_bits % 64)
    word = ((limbs.get(at) else 0) >> shift) | (((limbs.get(at + 1) else 0) <<% 1) <<% (63 - shift))
    total = entry.sign() * Int(word & ((1 << plane_bits) - 1)) + carry
    if plane == columns.size { add_plane(edit columns, size) }
    columns[plane][row / 2][column] |= (i32(low_entry(total)) & 0xffff) <<% (row % 2 * 16)
    carry = (total - low_entry(total)) >> plane_bits
    plane += 1
  }
}
