// Takes the matrix times some new digits off the equations' errors, and drops the places that those
// digits have cleared. This is the search's arithmetic, so the exact check mustn't use it.
import big { Integer }
import ./limbs { Multiplier, run_size }
import ./prime { Prime, rows_per_task }
import ./radix { whole_digit }

// These two are rough costs, counted in products of a word and a digit. They only decide how many
// rows a thread gets at once.

// However short a row is, its error takes a subtraction and a division of big integers, and both
// allocate.
const products_per_error = 500

// Each half of a limb multiplies eight lanes, and an entry that's longer than a word has at least
// two limbs.
const products_per_large_entry = 32

// Takes off one place, which has a digit for each of the first unknowns. Returns false if that
// doesn't clear every error's lowest place, and the errors are then of no more use.
pub fn subtract_place(
  edit errors: [Integer],
  rows: [List<Int>],
  place: [F64],
  prime: Prime,
) -> Bool {
  proved require rows.size == errors.size, every row in rows { place.size <= row.size }

  digits = place.map(digit => whole_digit(digit))
  divisor = Integer.from_int(prime.value)
  subtract(edit errors, divisor, digits.size, i => word_product(rows[i][..digits.size], digits))
}

// The same for big integers, which take up to a run of places at once.
pub fn subtract_run(
  edit errors: [Integer],
  rows: [List<Integer>],
  places: [List<F64>],
  prime: Prime,
) -> Bool {
  proved require 0 < places.size <= run_size, every place in places { place.size == places[0].size }
  proved require rows.size == errors.size, every row in rows { places[0].size <= row.size }

  unknowns = places[0].size
  multiplier = Multiplier(places, prime)
  divisor = Integer.from_int(prime.value).pow(places.size)
  products = products_per_large_entry * unknowns
  subtract(edit errors, divisor, products, i => multiplier.times(rows[i][..unknowns]))
}

// Takes each row's product off its error, and divides that. Returns false if there's a remainder.
inline fn subtract(
  edit errors: [Integer],
  divisor: Integer,
  products: Size,
  product: pure fn(Size) -> Integer,
) -> Bool {
  errors.parallel_chunks(rows_per_task(products + products_per_error), (first, edit chunk) => {
    for i, edit error in chunk { error = divided(error.sub(product(first + i)), divisor) }
  }) catch Unmet(_) {
    return false
  }

  true
}

data Unmet {}

// Fails unless `n` is the divisor times a whole number.
fn divided(n: Integer, divisor: Integer) -> Integer {
  if n.div_rem_truncated(divisor) is some(division) and division.remainder.is_zero() {
    return division.quotient
  }

  fail Unmet {}
}

simd fn word_product(row: [Int], digits: [i32]) -> Integer {
  require row.size == digits.size

  // A sum of this many products of 55 bits can't wrap. `+%` keeps guards out of the vector code.
  var total: i128 = 0, at: Size = 0
  while at + 8 <= row.size {
    var low = [0; 8], high = [0; 8], low_sum = 0, high_sum = 0
    end = min(at + 256, row.size)
    while at + 8 <= end {
      for k in 0..8 {
        low[k] = low[k] +% (row[at + k] & 0xffff_ffff) * digits[at + k]
      }

      for k in 0..8 { high[k] = high[k] +% (row[at + k] >> 32) * digits[at + k] }
      at += 8
    }

    for k in 0..8 {
      (low_sum, high_sum) = (low_sum +% low[k], high_sum +% high[k])
    }

    total = total +% (i128(high_sum) * (1 << 32) + low_sum)
  }

  for j in at..row.size { total = total +% i128(row[j]) * digits[j] }
  Integer.from_i128(total)
}
