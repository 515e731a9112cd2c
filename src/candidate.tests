import ./samples { TestPrime, integers }

// Lifts this many digits of the fractions, which are given as (numerator, denominator).
fn expanded(fractions: [(Int, Int)], prime: Prime, count: Size) -> Expansion {
  size = fractions.size
  rows = List.filled_by(size, i => List.filled_by(size, j => Int(i == j) * fractions[i].1))
  var expansion = Expansion.new(:words(rows), integers(fractions.map(pair => pair.0)), prime)
  for _ in 0..count { expect expansion.lift() }
  expansion
}

const roomy = Limits { numerator_bits: 1000, denominator_bits: 1000 }

fn solution(numerators: [Int], denominator: Int) -> Solution {
  Solution { numerators: integers(numerators), denominator: Integer.from_int(denominator) }
}

test "the common denominator grows as unknowns need it to" {
  prime = each(TestPrime.all).prime()
  expansion = expanded([(0, 1), (3, 1), (1, 2), (-4, 8), (2, -7), (5, 1), (3, 28)], prime, 60)
  expect guess(expansion, roomy) == solution([0, 84, 14, -14, -8, 140, 3], 28)
}

test "too few digits give no guess" {
  fractions = [(1, 1), (123_456_789_012, 987_654_321_013)]
  for count in 0..5 {
    expect guess(expanded(fractions, TestPrime.largest.prime(), count), roomy) is none
  }

  expect guess(expanded(fractions, TestPrime.largest.prime(), 5), roomy)
    == solution([987_654_321_013, 123_456_789_012], 987_654_321_013)
}

test "bits that the denominator can't use go to the numerator" {
  prime = TestPrime.largest.prime()
  limits = Limits { numerator_bits: 63, denominator_bits: 2 }
  expansion = expanded([(Int.max_value(), 3)], prime, digits_enough(limits, prime))
  expect expansion.digit_count() == 4
  expect guess(expansion, roomy) is none
  expect guess(expansion, limits) == solution([Int.max_value()], 3)
}

test "a fraction that starts like a whole number fools a guess, until there are enough digits" {
  // 1 / (1 - 3^39) is 1 + 3^39 + 3^78 + ...
  prime = TestPrime.three.prime()
  fractions = [(1, 1 - 3.pow(39))]
  limits = Limits { numerator_bits: 62, denominator_bits: 62 }
  expect guess(expanded(fractions, prime, 30), limits) == solution([1], 1)
  expect guess(expanded(fractions, prime, digits_certain(limits, prime)), limits)
    == solution([-1], 3.pow(39) - 1)
}
