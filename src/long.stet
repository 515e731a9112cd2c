// One long number, as a list of balanced digits in floats, with the lowest first.
import ./radix { Radix, lanes, products_per_carry }

// How many digits of a product are added up at once.
const columns = 2 * lanes

// Turns whole numbers into the digits of the same total, with no zeros at the top.
pub simd fn normalize(edit digits: List<F64>, radix: Radix) {
  var carry = 0.0
  for edit digit in digits {
    parts = radix.split(digit + carry)
    (digit, carry) = (parts.digit, parts.carry)
  }

  // A number has at most 53 bits, so what's carried out of it fits in two digits.
  if carry != 0.0 {
    parts = radix.split(carry)
    digits.extend([parts.digit, parts.carry])
  }

  while digits.last() == 0.0 { digits.pop() }
}

// Returns the balanced digits of a number without its sign.
pub fn magnitude(take digits: List<F64>, radix: Radix) -> List<F64> {
  normalize(edit digits, radix)
  if (digits.last() else 0.0) < 0.0 {
    for edit digit in digits { digit = -digit }
  }

  digits
}

// Returns `a` times `b`. Both have to be in balanced digits.
pub fn product(a: [F64], b: [F64], radix: Radix) -> List<F64> {
  low_product(a, b, a.size + b.size, radix)
}

// Returns the number nearest to zero that equals `a` times `b`, modulo the base to the power
// `count`.
pub simd fn low_product(a: [F64], b: [F64], count: Size, radix: Radix) -> List<F64> {
  claim result.size <= count

  if a == [1.0] { return trimmed(b.first_items(count)) }
  var padded = List.filled(b.size + 2 * columns, 0.0)
  padded[columns..][..b.size].copy_from(b)

  var digits = List.filled(count.round_up(columns) + 1, 0.0)
  for column in 0..count by columns {
    var sums = [[0.0; lanes]; 2], carries = [[0.0; lanes]; 2]
    end = min(a.size, column + columns)
    for start in max(0, column + 1 - b.size)..end by products_per_carry {
      for i in start..min(start + products_per_carry, end) {
        window = padded[columns + column - i..][..columns]
        for half in 0..2 {
          for k in 0..lanes {
            sums[half][k] = a[i].mul_add(window[half * lanes + k], sums[half][k])
          }
        }
      }

      for half in 0..2 { radix.carry_out(edit sums[half], edit carries[half]) }
    }

    edit out = digits[column..][..columns + 1]
    for half in 0..2 {
      for k in 0..lanes { out[half * lanes + k] += sums[half][k] }
    }

    for half in 0..2 {
      for k in 0..lanes { out[half * lanes + k + 1] += carries[half][k] }
    }
  }

  normalize(edit digits, radix)
  digits.truncate(count)
  trimmed(digits)
}

fn trimmed(take digits: List<F64>) -> List<F64> {
  while digits.last() == 0.0 { digits.pop() }
  digits
}
