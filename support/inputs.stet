// Numbers and matrices that the tests, the checks and the benchmarks share.
import big { Integer, Nat }
import random

pub type Rows = List<List<Int>>

pub fn integers(numbers: [Int]) -> List<Integer> { numbers.map(n => Integer.from_int(n)) }

pub fn enlarged(rows: [List<Int>]) -> List<List<Integer>> { rows.map(row => integers(row)) }

// Returns numbers from -limit to limit.
pub fn random_numbers(edit rng: random.Rng, count: Size, limit: Int) -> List<Int> {
  List.filled_by(count, _ => rng.between(-limit, limit))
}

pub fn random_rows(edit rng: random.Rng, height: Size, width: Size, limit: Int) -> Rows {
  List.filled_by(height, _ => random_numbers(edit rng, width, limit))
}

pub fn random_square(edit rng: random.Rng, size: Size, limit: Int) -> Rows {
  random_rows(edit rng, size, size, limit)
}

// Returns a number of either sign, with at most this many bits.
pub fn random_integer(edit rng: random.Rng, bits: Size) -> Integer {
  magnitude = Nat.from_bytes(rng.bytes(bits.ceil_div(8))).low_bits(bits)
  Integer.from_sign_and_magnitude(rng.chance(0.5), magnitude)
}

pub fn random_integers(edit rng: random.Rng, count: Size, bits: Size) -> List<Integer> {
  List.filled_by(count, _ => random_integer(edit rng, bits))
}
