// How large an answer can be, by Cramer's rule and Hadamard's inequality.
import big { Integer }
import ./matrix { Matrix }
import ./prime { Prime, rows_per_task }

// Each of these is a logarithm to base 2, which may be a little low from the floats' rounding.
pub data Bounds {
  // The solution is within these, over its common denominator.
  numerator: F64,
  denominator: F64,

  // The largest sum of a row's entries, and the largest entry of the right side, without signs.
  row_sum: F64,
  right: F64,
}

pub type DigitCount = Int where 1 <= it <= 1 << 50

// If the matrix is singular, the bounds hold for any square part of the system that isn't.
pub fn Bounds.new(matrix: Matrix, right: [Integer]) -> Bounds {
  require matrix.size() == right.size

  var lengths = List.filled(right.size, 0.0)
  lengths.parallel_chunks(rows_per_task(right.size), (first, edit chunk) => {
    for i, edit length in chunk {
      length = match matrix {
        :words(rows) => word_length_bits(rows[first + i])
        :large(rows) => large_length_bits(rows[first + i])
      }
    }
  })

  // No minor is larger than the product of the lengths of the rows that aren't zero.
  var minor = 0.0, widened = 0.0, longest = 0.0, largest = 0.0
  for i, length in lengths {
    entry = large_length_bits(right[i..i + 1])
    minor += length
    widened += max(length, entry) + (1.0 + (-2.0 * (length - entry).abs()).exp2()).log2() / 2.0
    (longest, largest) = (max(longest, length), max(largest, entry))
  }

  // A numerator is a minor of the rows with the right side added to them. It's also a sum of minors
  // that are each times one entry of the right side, which is the better bound if those are long.
  size_bits = F64(max(right.size, 1)).log2()
  Bounds {
    numerator: min(widened, minor + largest + size_bits),
    denominator: minor,
    row_sum: longest + size_bits / 2.0,
    right: largest,
  }
}

// Returns how many digits hold a number of either sign that's within a bound.
pub fn digits_for(bits: F64, prime: Prime) -> DigitCount {
  // One extra bit is for the sign, and the other covers the floats' rounding.
  count = (bits + 2.0) / F64(prime.value).log2()
  count.ceil().to_int(1, 1 << 50) else panic("a matrix in memory has fewer bits than that")
}

// Returns the logarithm of the row's length, or 0 for a row of zeros.
simd fn word_length_bits(row: [Int]) -> F64 {
  var squares = [0.0; 8], at: Size = 0
  while at + 8 <= row.size {
    for k in 0..8 { squares[k] += F64(row[at + k]) * F64(row[at + k]) }
    at += 8
  }

  var square = 0.0
  for part in squares { square += part }
  for entry in row[at..] { square += F64(entry) * F64(entry) }
  max(square, 1.0).log2() / 2.0
}

// The same for big integers. Only the row's top two limbs matter to a float.
fn large_length_bits(row: [Integer]) -> F64 {
  var size = 1, square = 0.0
  for entry in row { size = max(size, entry.magnitude.limbs.size) }
  for entry in row {
    limbs = entry.magnitude.limbs
    top = F64(limbs.get(size - 1) else 0) + F64(limbs.get(size - 2) else 0) / 2.0.powi(64)
    square += top * top
  }

  max(square, 1.0).log2() / 2.0 + 64.0 * F64(size - 1)
}
