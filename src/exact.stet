// The exact check that an answer has to pass. It shares no arithmetic with the search for an
// answer, and is proved, so a slip there can't get past it.
import big { Integer }
import parallel
import ./layered
import ./lengths { Lengths }
import ./matrix { Matrix, large_terms, word_terms }
import ./total { SignedTotal }

// With fewer unknowns than this, most of the layered check's lanes would be padding.
const layered_size = 20

// Returns true if the matrix times `vector` is exactly `scale` times `right`.
pub fn check(matrix: Matrix, vector: [Integer], scale: Integer, right: [Integer]) -> Bool {
  claim result == matrix.sends(vector, scale.value(), right)

  if matrix.size() != right.size or not matrix.has_width(vector.size) { return false }

  // Either check gives the same verdict, so this choice only affects the time.
  is_layered = vector.size >= layered_size and not Lengths(matrix).are_uneven()
  if is_layered and layered.check(matrix, vector, scale, right) is some(is_right) {
    return is_right
  }

  products = match matrix {
    :words(rows) => parallel.map(rows, row => word_product(row, vector))
    :large(rows) => parallel.map(rows, row => large_product(row, vector))
  }

  for i, product in products {
    invariant every k in 0..i { products[k].value() == scale.value() * right[k].value() }

    if product.compare(scale.mul(right[i])) != 0 { return false }
  }

  true
}

fn word_product(row: [Int], vector: [Integer]) -> Integer {
  require row.size == vector.size
  claim result.value() == word_terms(row, vector, row.size)

  var total = SignedTotal.zero()
  for j, entry in row { total.add(entry, vector[j]) }

  total.to_integer()
}

fn large_product(row: [Integer], vector: [Integer]) -> Integer {
  require row.size == vector.size
  claim result.value() == large_terms(row, vector, row.size)

  var sum = Integer.from_int(0)
  for j, entry in row { sum = sum.add(entry.mul(vector[j])) }

  sum
}
