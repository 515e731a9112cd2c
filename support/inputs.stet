// Numbers and matrices that the tests, the checks and the benchmarks share.
import big { Integer, Nat }
import random

pub type Rows = List<List<Int>>

pub fn integers(numbers: [Int]) -> List<Integer> { numbers.map(n => Integer.from_int(n)) }

pub fn enlarged(rows: [List<Int>]) -> List<List<Integer>> { rows.map(row => integers(row)) }

// Leaves out the numbers that don't fit in an Int.
pub fn words(numbers: [Integer]) -> List<Int> { numbers.filter_map(n => n.to_int()) }

pub fn diagonal(size: Size, entry: Int) -> Rows {
  List.filled_by(size, i => List.filled_by(size, j => entry * Int(i == j)))
}

// Returns the matrix of a bending beam, whose inverse has short fractions.
pub fn beam(size: Size) -> Rows {
  List.filled_by(size, i => List.filled_by(size, j => [6, -4, 1].get((i - j).abs()) else 0))
}

// Returns the sum of the first entries, each times its weight.
pub fn weighted_sum(weights: [Int], entries: [Int]) -> Int {
  List.filled_by(weights.size, k => weights[k] * entries[k]).sum()
}

// Returns the largest number that fits in this many bits, counting the sign.
pub fn limit_for(bits: Size) -> Int { (1 << (bits - 1)) - 1 }

// Returns numbers from -limit to limit.
pub fn random_numbers(edit rng: random.Rng, count: Size, limit: Int) -> List<Int> {
  List.filled_by(count, _ => rng.between(-limit, limit))
}

pub fn random_rows(edit rng: random.Rng, height: Size, width: Size, limit: Int) -> Rows {
  List.filled_by(height, _ => random_numbers(edit rng, width, limit))
}

pub fn random_square(edit rng: random.Rng, size: Size, limit: Int) -> Rows {
  random_rows(edit rng, size, size, limit)
}

// Returns any numbers that fit in this many bits, counting the sign. No limit could cover all Ints.
pub fn random_words(edit rng: random.Rng, count: Size, bits: Size) -> List<Int> {
  List.filled_by(count, _ => Int.wrap(rng.next()) >> (64 - bits))
}

// Returns a number of either sign, whose magnitude is `least` plus a number of up to this many
// bits.
pub fn random_integer(edit rng: random.Rng, bits: Size, least: u64 = 0) -> Integer {
  magnitude = Nat.from_bytes(rng.bytes(bits.ceil_div(8))).low_bits(bits)
  Integer.from_sign_and_magnitude(rng.chance(0.5), magnitude.add(Nat.from_u64(least)))
}

pub fn random_integers(
  edit rng: random.Rng,
  count: Size,
  bits: Size,
  least: u64 = 0,
) -> List<Integer> {
  List.filled_by(count, _ => random_integer(edit rng, bits, least))
}
