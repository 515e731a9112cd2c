import ./prime { largest_prime }
import ./samples { TestPrime, expand }
import ../support/inputs { integers }

// Returns this many digits of the fractions, which are given as (numerator, denominator).
fn tiles_of(fractions: [(Integer, Integer)], prime: Prime, count: Size) -> List<List<Place>> {
  var tiles = List.filled(fractions.size.ceil_div(lanes), List.filled(count, [F32(0); lanes]))
  for j, (top, bottom) in fractions {
    for i, digit in expand(top, bottom, count, prime.value) {
      tiles[j / lanes][i][j % lanes] = F32(digit)
    }
  }

  tiles
}

fn candidate_from(
  fractions: [(Integer, Integer)],
  prime: Prime,
  count: Size,
  bounds: Bounds,
) -> Candidate? {
  tiles = tiles_of(fractions, prime, count)
  reconstruct(Digits { tiles, unknowns: fractions.size, count, prime }, bounds)
}

fn small(fractions: [(Int, Int)]) -> List<(Integer, Integer)> {
  fractions.map(((top, bottom)) => (Integer.from_int(top), Integer.from_int(bottom)))
}

const roomy = Bounds { numerator: 1000.0, denominator: 1000.0, row_sum: 40.0, right: 40.0 }

fn solution(numerators: [Int], denominator: Int) -> Solution {
  Solution { numerators: integers(numerators), denominator: Integer.from_int(denominator) }
}

test "the common denominator grows as unknowns need it to" {
  fractions = small([(0, 1), (3, 1), (1, 2), (-4, 8), (2, -7), (5, 1), (3, 28)])
  expect candidate_from(
    fractions.repeat(3) + small([(1, 3)]),
    each(TestPrime.all).prime(),
    60,
    roomy,
  )
    == Candidate {
      solution: solution([0, 252, 42, -42, -24, 420, 9].repeat(3) + [28], 84),
      is_certain: true,
    }
}

test "too few digits give no candidate" {
  fractions = small([(1, 1), (123_456_789_012, 987_654_321_013)])
  for count in 0..5 {
    expect candidate_from(fractions, largest_prime, count, roomy) is none
  }

  expect candidate_from(fractions, largest_prime, 5, roomy)?.solution
    == solution([987_654_321_013, 123_456_789_012], 987_654_321_013)
}

test "digits that one side of the fraction can't use go to the other" {
  (top, bottom) = each((Int.max_value(), 3), (3, Int.max_value()))
  bounds = Bounds {
    numerator: F64(top).log2(),
    denominator: F64(bottom).log2(),
    row_sum: F64(bottom).log2(),
    right: F64(top).log2(),
  }

  expect digits_enough(bounds, largest_prime) == 5
  expect candidate_from(small([(top, bottom)]), largest_prime, 5, roomy) is none
  expect candidate_from(small([(top, bottom)]), largest_prime, 5, bounds)
    == Candidate { solution: solution([top], bottom), is_certain: true }
}

test "a fraction that starts like a whole number never fools a certain candidate" {
  // 1 / (1 - p^9) is 1 + p^9 + p^18 + ...
  one = Integer.from_int(1)
  bottom = Integer.from_int(largest_prime.value).pow(9).sub(one)
  bounds = Bounds { numerator: 0.0, denominator: 216.0, row_sum: 216.0, right: 0.0 }
  expect candidate_from([(one.neg(), bottom)], largest_prime, 9, bounds)
    == Candidate { solution: solution([1], 1), is_certain: false }
  expect candidate_from(
    [(one.neg(), bottom)],
    largest_prime,
    digits_enough(bounds, largest_prime),
    bounds,
  )
    == Candidate {
      solution: Solution { numerators: [one.neg()], denominator: bottom },
      is_certain: true,
    }
}

test "a joint candidate takes fewer digits, and finds a factor that its two unknowns lack" {
  bottom = Integer.from_int(7).pow(500)
  tops = [
    Integer.from_int(2).pow(1400).add_int(1),
    Integer.from_int(-3).pow(881),
    Integer.from_int(5).pow(600),
  ]
  fractions = [(tops[0], bottom), (tops[1], bottom), (tops[2], bottom.mul_int(11))]
  bounds = Bounds { numerator: 1410.0, denominator: 1410.0, row_sum: 40.0, right: 40.0 }
  count = digits_jointly(bounds, 500, largest_prime) else panic("it's worth it")
  expect count == 91 and digits_enough(bounds, largest_prime) == 119

  tiles = tiles_of(fractions, largest_prime, count)
  digits = Digits { tiles, unknowns: 3, count, prime: largest_prime }
  numerators = [tops[0].mul_int(11), tops[1].mul_int(11), tops[2]]
  expect reconstruct(digits, bounds) is none
  expect reconstruct_jointly(digits, bounds) == Candidate {
    solution: Solution { numerators, denominator: bottom.mul_int(11) },
    is_certain: true,
  }
}
