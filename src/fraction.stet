// Finds the small fraction that a residue stands for, by stopping Euclid's algorithm partway.
import big { Integer }

// How many leading bits Lehmer's shortcut looks at. The sum of two such numbers fits in an Int.
const leading_bits = 62

pub data Fraction { numerator: Integer, denominator: Integer }

// The most bits that a fraction's numerator and denominator may have, not counting a sign.
pub data Limits { numerator_bits: Int, denominator_bits: Int }

// Returns a fraction within the limits whose denominator is positive, and whose numerator equals
// its denominator times `residue`, modulo `modulus`. If there's such a fraction in lowest terms,
// and the modulus has at least two more bits than the limits add up to, that's the one that's
// found.
pub fn reconstruct(residue: Integer, modulus: Integer, limits: Limits) -> Fraction? {
  require residue.magnitude.compare(modulus.magnitude) < 0, limits.numerator_bits >= 0

  // Each remainder equals its cofactor times the residue, modulo the modulus.
  var remainders = Pair { earlier: modulus, later: residue.abs() }
  var cofactors = Pair { earlier: Integer.from_int(0), later: Integer.from_int(1) }
  if residue.negative { cofactors.later = cofactors.later.neg() }

  while bits(remainders.later) > limits.numerator_bits {
    // A shortcut takes off up to a word, so near the limit it could pass the fraction by.
    is_far = bits(remainders.later) > limits.numerator_bits + 64
    if is_far and shortcut(remainders) is some(steps) {
      remainders.apply(steps)
      cofactors.apply(steps)
    } else {
      division = remainders.earlier.div_rem_floor(remainders.later) else panic("it isn't zero")
      remainders.advance(division.remainder)
      cofactors.advance(cofactors.earlier.sub(division.quotient.mul(cofactors.later)))
    }
  }

  if bits(cofactors.later) > limits.denominator_bits { return none }
  Fraction {
    numerator: remainders.later.mul_int(cofactors.later.sign()),
    denominator: cofactors.later.abs(),
  }
}

// Returns how many bits `n` takes, not counting its sign.
pub fn bits(n: Integer) -> Int { n.magnitude.bit_length() }

// The last two terms of a sequence.
type Pair { earlier: Integer, later: Integer }

// Several of Euclid's steps at once, as the weights of a pair's terms in the pair that they lead
// to.
type Steps { earlier: (Int, Int), later: (Int, Int) }

fn Pair.advance(edit self, take next: Integer) { @earlier = replace(edit @later, next) }

fn Pair.apply(edit self, steps: Steps) {
  self = Pair { earlier: @weighted(steps.earlier), later: @weighted(steps.later) }
}

fn Pair.weighted(self, weights: (Int, Int)) -> Integer {
  @earlier.mul_int(weights.0).add(@later.mul_int(weights.1))
}

// Lehmer's shortcut: returns the steps that the leading bits alone decide, or none if they decide
// none. See Knuth, The Art of Computer Programming, section 4.5.2, algorithm L.
fn shortcut(remainders: Pair) -> Steps? {
  shift = bits(remainders.earlier) - leading_bits
  var u = leading(remainders.earlier, shift), v = leading(remainders.later, shift)
  var a = 1, b = 0, c = 0, d = 1

  // The true quotient lies between these two.
  while v + c != 0 and v + d != 0 {
    quotient = (u + a) / (v + c)
    if quotient != (u + b) / (v + d) { break }
    (a, c) = (c, a - quotient * c)
    (b, d) = (d, b - quotient * d)
    (u, v) = (v, u - quotient * v)
  }

  if b == 0 { none } else { Steps { earlier: (a, b), later: (c, d) } }
}

fn leading(n: Integer, shift: Size) -> Int { n.shr(shift).to_int() else panic("it has 62 bits") }
