// Guesses the answer from the digits that have been lifted so far.
import big { Integer }
import parallel
import ./digits
import ./expansion { Expansion }
import ./fraction { Fraction, Limits, bits }
import ./prime { Digit, Prime }

// A guess has to leave this many bits of the digits unused, so that a wrong one is seldom made.
const spare_bits = 24

// Fractions over a common denominator. Unknown `i` is `numerators[i] / denominator`.
pub data Solution { numerators: List<Integer>, denominator: Integer }

// Returns how many digits leave room for an answer within these limits.
pub fn digits_enough(limits: Limits, prime: Prime) -> Size {
  digits_holding(limits.numerator_bits + limits.denominator_bits, prime)
}

// Returns how many digits make `guess` certain to be right, for an answer within these limits.
pub fn digits_certain(limits: Limits, prime: Prime) -> Size {
  digits_holding(limits.numerator_bits + 2 * limits.denominator_bits, prime)
}

fn digits_holding(answer_bits: Size, prime: Prime) -> Size {
  // The extra bit covers the floats' rounding.
  count = F64(answer_bits + spare_bits + 1) / F64(prime.value).log2()
  count.ceil().to_int() else panic("a matrix in memory has fewer bits than that")
}

// Returns small fractions that have the expansion's digits, or none if there seem to be none. The
// true answer has to be within `largest`. A guess may be wrong, but if it's right, it's in lowest
// terms.
pub fn guess(expansion: Expansion, largest: Limits) -> Solution? {
  prime = expansion.prime
  count = expansion.digit_count()
  modulus = Integer.from_int(prime.value).pow(count)
  limits = try share_bits(bits(modulus) - 1 - spare_bits, largest)

  // Once the denominator is known, a numerator can be read from about half of the digits.
  short_count = count - limits.denominator_bits / u64(prime.value).bit_width()

  // Each part is an unknown times the denominators of all the parts before it. Usually the first
  // part finds nearly all of the common denominator, and the rest are whole numbers.
  var parts = List<Fraction>(), denominator = Integer.from_int(1)
  var factor: List<Digit> = [1]
  loop {
    push_whole_parts(edit parts, expansion, factor, short_count, limits.numerator_bits)
    if parts.size == expansion.size() { return over_common_denominator(parts) }

    left = Limits { ..limits, denominator_bits: limits.denominator_bits - bits(denominator) + 1 }
    residue = scaled(expansion, parts.size, factor, count)

    // allow(slow-guard): comparing two numbers costs nothing beside Euclid's algorithm on them.
    part = try fraction.reconstruct(residue, modulus, left)
    denominator = denominator.mul(part.denominator)
    factor = digits.from_integer(denominator, prime)
    parts.push(part)

    // A fraction that has an expansion can't have the prime in its denominator.
    if factor[0] == 0 { return none }
  }
}

// Shares bits evenly, but gives neither side more than it could use.
fn share_bits(available: Int, largest: Limits) -> Limits? {
  if available < 2 { return none }
  denominator_bits = min(available / 2, largest.denominator_bits)
  numerator_bits = min(available - denominator_bits, largest.numerator_bits)
  Limits { numerator_bits, denominator_bits }
}

// Adds the next unknowns, each times `factor`, for as long as they look like small whole numbers.
fn push_whole_parts(
  edit parts: List<Fraction>,
  expansion: Expansion,
  factor: [Digit],
  count: Size,
  max_bits: Int,
) {
  // Batches double, so that a long run uses every core and a short one wastes little.
  var batch = 1
  while parts.size < expansion.size() {
    first = parts.size
    numerators = parallel.filled_by(
      min(batch, expansion.size() - first),
      i => scaled(expansion, first + i, factor, count),
    )
    for numerator in take numerators {
      if bits(numerator) > max_bits { return }
      parts.push(Fraction { numerator, denominator: Integer.from_int(1) })
    }

    batch *= 2
  }
}

// Returns the number nearest to zero that equals `factor` times an unknown, modulo p^count.
fn scaled(expansion: Expansion, unknown: Size, factor: [Digit], count: Size) -> Integer {
  product = digits.low_product(factor, expansion.digits_of(unknown, count), expansion.prime)
  digits.to_integer(product, expansion.prime)
}

// Multiplies each part's numerator by the denominators of the parts after it.
fn over_common_denominator(parts: [Fraction]) -> Solution {
  var numerators = List<Integer>(), denominator = Integer.from_int(1)
  for _, part in reverse parts {
    numerators.push(part.numerator.mul(denominator))
    denominator = denominator.mul(part.denominator)
  }

  numerators.reverse()
  Solution { numerators, denominator }
}
