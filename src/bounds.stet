// How large an answer can be, by Cramer's rule and Hadamard's inequality.
import big { Integer }
import parallel
import ./fraction { Limits, bits }
import ./matrix { Matrix }

// Returns limits that the system's solution is within, over its common denominator. If the matrix
// is singular, they hold for a vector that it sends to zero, and that elimination would find.
pub fn answer_limits(matrix: Matrix, right: [Integer]) -> Limits {
  // No minor is larger than the product of the lengths of the rows that aren't zero.
  row_bits = match matrix {
    :words(rows) => parallel.map(rows, row => word_length_bits(row))
    :large(rows) => parallel.map(rows, row => large_length_bits(row))
  }

  // One extra bit covers an exact power of two, and the other covers the floats' rounding.
  var total = 2.0
  for length in row_bits { total += length }
  minor_bits = total.to_int() else panic("a matrix in memory has fewer bits than that")

  // A numerator is a sum of minors, each times one entry of the right side.
  var weight = Integer.from_int(0)
  for entry in right { weight = weight.add(entry.abs()) }
  Limits { numerator_bits: minor_bits + bits(weight), denominator_bits: minor_bits }
}

// Returns the logarithm of the row's length, or 0 for a row of zeros.
fn word_length_bits(row: [Int]) -> F64 {
  var square = 0.0
  for entry in row { square += F64(entry) * F64(entry) }
  if square == 0.0 { 0.0 } else { square.log2() / 2.0 }
}

// The same, but up to half a bit more.
fn large_length_bits(row: [Integer]) -> F64 {
  var square = Integer.from_int(0)
  for entry in row { square = square.add(entry.mul(entry)) }
  F64(bits(square)) / 2.0
}
