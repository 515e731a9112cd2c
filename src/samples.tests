// Primes, digits and special systems that several modules' tests share.
import big { Integer }
import random
import ./prime { Prime }
import ../support/inputs { random_numbers, random_rows, random_square, weighted_sum }

// The largest prime is the one that's nearly always used.
pub table TestPrime | value: Int {
  smallest          | 8_388_617
  medium            | 12_582_917
  largest           | 16_769_023
}

pub fn TestPrime.prime(self) -> Prime { Prime(@value) }

// Returns a matrix that looks small modulo the prime, so that the prime is often unlucky for it.
pub fn unlucky_rows(edit rng: random.Rng, size: Size, prime: Int) -> List<List<Int>> {
  random_square(edit rng, size, 1)
    .map(row => row.map(n => { n + rng.between(-1, 1) * prime.pow(rng.between(1, 2)) }))
}

// A system of any shape.
pub data System { rows: List<List<Int>>, unknowns: Size, rights: List<List<Int>> }

// Returns a system in which any row or column may be a combination of earlier ones. One right side
// has a solution, the next differs from it in one equation, and the last is random.
pub fn random_system(edit rng: random.Rng, height: Size, unknowns: Size, limit: Int) -> System {
  var rows = random_rows(edit rng, height, unknowns, limit)
  (column_chance, row_chance) = (F64(rng.below(3)) / 4.0, F64(rng.below(3)) / 4.0)
  for j in 0..unknowns {
    if not rng.chance(column_chance) { continue }
    weights = random_numbers(edit rng, min(j, 3), 2)
    for edit row in rows { row[j] = weighted_sum(weights, row) }
  }

  for i in 0..height {
    if not rng.chance(row_chance) { continue }
    weights = random_numbers(edit rng, min(i, 3), 2)
    rows[i] = List.filled_by(unknowns, j => weighted_sum(weights, rows.map(row => row[j])))
  }

  solution = random_numbers(edit rng, unknowns, 3)
  met = rows.map(row => weighted_sum(solution, row))
  slip = rng.below(max(height, 1))
  nearly = List.filled_by(height, i => met[i] + Int(i == slip))
  System { rows, unknowns, rights: [met, nearly, random_numbers(edit rng, height, limit)] }
}

// Returns a matrix of 1 and -1 whose rows are at right angles, if its size is a power of two.
pub fn hadamard_rows(size: Size) -> List<List<Int>> {
  List.filled_by(size, i => List.filled_by(size, j => 1 - 2 * ((i & j).count_ones() % 2)))
}

// Returns balanced digits in a base.
pub fn random_digits(edit rng: random.Rng, count: Size, base: Int) -> List<F64> {
  random_numbers(edit rng, count, base / 2).map(digit => F64(digit))
}

// Returns the number that has these digits, with the lowest first.
pub fn value_of(digits: [F64], base: Int) -> Integer {
  var value = Integer.from_int(0)
  for _, digit in reverse digits {
    value = value.mul_int(base).add_int(digit.to_int() else panic("it's a digit"))
  }

  value
}

// Returns a number's balanced digits in an odd base.
pub fn digits_of(take n: Integer, base: Int) -> List<F64> {
  var digits = List<F64>()
  while not n.is_zero() {
    parts = n.add_int(base / 2).div_rem_floor(Integer.from_int(base)) else panic("it isn't zero")
    digits.push(F64((parts.remainder.to_int() else panic("it's a digit")) - base / 2))
    n = parts.quotient
  }

  digits
}

// Returns the lowest digits of a fraction, in a base that's prime.
pub fn expand(take top: Integer, bottom: Integer, count: Size, base: Int) -> List<F64> {
  prime = Integer.from_int(base)
  low = bottom.div_rem_floor(prime)?.remainder else panic("it isn't zero")
  inverse = big.pow_mod(low.magnitude, prime.sub_int(2).magnitude, prime.magnitude)
    else panic("it isn't zero")
  List.filled_by(count, _ => {
    residue = top.mul(inverse.to_integer()).add_int(base / 2).div_rem_floor(prime)?.remainder
    digit = (residue?.to_int() else panic("it's a digit")) - base / 2
    top = top.sub(bottom.mul_int(digit)).div_rem_floor(prime)?.quotient else panic("it isn't zero")
    F64(digit)
  })
}
