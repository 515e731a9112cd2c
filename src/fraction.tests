import random
import ./samples { random_integer }

// Euclid's algorithm, one division at a time.
fn plain_reconstruct(residue: Integer, modulus: Integer, limits: Limits) -> Fraction? {
  var r0 = modulus, r1 = residue.abs()
  var t0 = Integer.from_int(0), t1 = Integer.from_int(if residue.negative { -1 } else { 1 })
  while r1.magnitude.bit_length() > limits.numerator_bits {
    quotient = r0.div_rem_floor(r1)?.quotient else panic("it isn't zero")
    (r0, r1) = (r1, r0.sub(quotient.mul(r1)))
    (t0, t1) = (t1, t0.sub(quotient.mul(t1)))
  }

  if t1.magnitude.bit_length() > limits.denominator_bits { return none }
  Fraction { numerator: if t1.negative { r1.neg() } else { r1 }, denominator: t1.abs() }
}

test "every small fraction is found from its residue, and no other residue gives one" {
  // This prime has 9 bits, which is two more than the limits.
  modulus = 257
  limits = Limits { numerator_bits: 4, denominator_bits: 3 }
  for residue in -256..=256 {
    var expected: Fraction? = none
    for denominator in reverse 1..8 {
      numerator = (residue * denominator + 128).floor_mod(modulus) - 128
      if numerator.abs() < 16 {
        expected = Fraction {
          numerator: Integer.from_int(numerator),
          denominator: Integer.from_int(denominator),
        }
      }
    }

    expect reconstruct(Integer.from_int(residue), Integer.from_int(modulus), limits) == expected
  }
}

test "the shortcut stops where plain steps would" (seed: Int, shorter: u8, numerator_bits: u8) {
  var rng = random.new(seed)
  modulus = Integer.from_int(3).pow(400)
  residue = random_integer(edit rng, 633 - shorter)
  limits = Limits { numerator_bits: 2 * Int(numerator_bits), denominator_bits: 640 }
  expect reconstruct(residue, modulus, limits) == plain_reconstruct(residue, modulus, limits)
}

test "the shortcut copes with the smallest quotients, and with huge ones among them" {
  huge = Integer.from_int(1).shl(each(0, 30, 61, 62, 63, 64, 200))
  var residue = Integer.from_int(1), modulus = Integer.from_int(1)
  for step in 0..500 {
    quotient = if step % 150 == 149 { huge } else { Integer.from_int(1) }
    (residue, modulus) = (modulus, modulus.mul(quotient).add(residue))
  }

  for numerator_bits in 0..300 by 13 {
    limits = Limits { numerator_bits, denominator_bits: 2000 }
    expect reconstruct(residue, modulus, limits) == plain_reconstruct(residue, modulus, limits)
  }
}
