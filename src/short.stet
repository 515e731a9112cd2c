// The exact check for a few equations with short entries. It goes a limb at a time, and allocates
// nothing, since that would take as long as solving them did.
import big { Integer, power }
import ./layers { limbs_below }
import ./matrix { word_terms }

// With this many terms of 32 bits times a limb, a sum is far from overflowing.
const max_terms = 8

// Returns true only if the row times `vector` is exactly `scale` times `right`. It returns false
// if there are too many terms, or an entry doesn't fit in an i32.
pub fn check(row: [Int], vector: [Integer], scale: Integer, right: Int) -> Bool {
  claim if result {
    row.size == vector.size and word_terms(row, vector, row.size) == scale.value() * right
  }

  if row.size != vector.size or row.size > max_terms { return false }
  var size = scale.magnitude.limbs.size
  for j, number in vector {
    invariant size >= scale.magnitude.limbs.size
      and every k in 0..j { vector[k].magnitude.limbs.size <= size }

    size = max(size, number.magnitude.limbs.size)
  }

  var carry: i128 = 0
  for i in 0..size {
    // The error of the limbs so far is all in the carry.
    invariant terms_below(row, vector, i, row.size) - right * limbs_below(scale, i)
      == power(2, 64 * i) * carry
    invariant -(1 << 40) <= carry <= 1 << 40

    var sum = carry - (term(right, scale, i) else return false)
    for j, entry in row {
      invariant sum == carry - right * limb(scale, i) + limb_terms(row, vector, i, j)
      invariant -(j + 2) * (1 << 95) <= sum <= (j + 2) * (1 << 95)

      sum += term(entry, vector[j], i) else return false
    }

    if u64.wrap(sum) != 0 { return false }
    carry = sum >> 64
    proof one_more_limb(row, vector, i, row.size)
    proof layers.one_more_limb(scale, i, limb(scale, i), 0)
    proof next_carry(i, sum, carry)
  }

  proof all_limbs(row, vector, size, row.size)
  carry == 0
}

// Returns the entry times one limb of the number, or none if the entry is too long.
inline fn term(entry: Int, number: Integer, i: Size) -> i128? {
  claim if result is some(product) {
    product == entry * limb(number, i) and -(1 << 95) <= product <= 1 << 95
  }

  factor = Int(try i32.of(entry))
  i128(if number.negative { -factor } else { factor }) * i128(number.magnitude.limbs.get(i) else 0)
}

// One limb of a number, with the number's sign.
spec fn limb(number: Integer, i: Int) -> Int {
  (if number.negative { -1 } else { 1 }) * Int(number.magnitude.limbs.get(i) else 0)
}

// Like `word_terms`, but for just one limb of each unknown.
spec fn limb_terms(row: [Int], vector: [Integer], i: Int, count: Int) -> Int {
  if count <= 0 or count > row.size or count > vector.size { return 0 }
  limb_terms(row, vector, i, count - 1) + row[count - 1] * limb(vector[count - 1], i)
}

// Like `word_terms`, but for the unknowns' limbs below `end`.
spec fn terms_below(row: [Int], vector: [Integer], end: Int, count: Int) -> Int {
  claim if end == 0 { result == 0 }

  if count <= 0 or count > row.size or count > vector.size { return 0 }
  terms_below(row, vector, end, count - 1) + row[count - 1] * limbs_below(vector[count - 1], end)
}

proof fn one_more_limb(row: [Int], vector: [Integer], i: Int, count: Int) {
  require i >= 0, 0 <= count <= row.size, row.size == vector.size
  claim terms_below(row, vector, i + 1, count)
    == terms_below(row, vector, i, count) + power(2, 64 * i) * limb_terms(row, vector, i, count)

  if count > 0 {
    one_more_limb(row, vector, i, count - 1)
    layers.one_more_limb(vector[count - 1], i, limb(vector[count - 1], i), 0)
  }
}

proof fn next_carry(i: Int, sum: Int, carry: Int) {
  require i >= 0, sum == (1 << 64) * carry
  claim power(2, 64 * i) * sum == power(2, 64 * (i + 1)) * carry

  big.exponents_add(2, 64 * i, 64)
}

proof fn all_limbs(row: [Int], vector: [Integer], end: Int, count: Int) {
  require every number in vector { number.magnitude.limbs.size <= end }
  claim terms_below(row, vector, end, count) == word_terms(row, vector, count)

  if count > 0 { all_limbs(row, vector, end, count - 1) }
}
