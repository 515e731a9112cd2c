// Takes a caller's guess as a square system's solution, if it's right and there's no other.
import big { Integer, Nat }
import parallel
import ./candidate { Solution }
import ./exact
import ./matrix { Matrix }
import ./search { Answer }

// Returns the same as `search.find_answer`, but lifts none of a right guess's digits.
pub fn find_answer(matrix: Matrix, right: [Integer], guess: Solution) -> Answer {
  proved require matrix.size() == right.size, matrix.is_square()

  if not check(guess, matrix, right) { return search.find_answer(matrix, right) }

  // A singular system can have solutions too. Its vector doesn't depend on the right side, and any
  // other matrix solves a right side of zeros in one step.
  match search.find_answer(matrix, List.filled(right.size, Integer.from_int(0))) {
    :unique(_) => :unique(in_lowest_terms(guess))
    :singular(vector) => :singular(vector)
  }
}

fn check(guess: Solution, matrix: Matrix, right: [Integer]) -> Bool {
  // With no equations, the exact check would pass any number of numerators.
  guess.numerators.size == right.size
    and not guess.denominator.is_zero()
    and exact.check(matrix, guess.numerators, guess.denominator, right)
}

// Returns the same fractions over the smallest positive denominator.
fn in_lowest_terms(guess: Solution) -> Solution {
  // One numerator may share a long factor with the denominator, as in a triangular system, and
  // dividing by that is slow. Their sum seldom does.
  var sum = Nat.zero()
  for numerator in guess.numerators { sum = sum.add(numerator.magnitude) }
  var common = guess.denominator.magnitude.gcd(sum)
  for numerator in guess.numerators {
    if common == Nat.from_u64(1) { break }
    common = common.gcd(numerator.magnitude)
  }

  divisor = Integer.from_sign_and_magnitude(guess.denominator.negative, common)
  Solution {
    numerators: parallel.map(guess.numerators, numerator => divided(numerator, divisor)),
    denominator: divided(guess.denominator, divisor),
  }
}

fn divided(n: Integer, divisor: Integer) -> Integer {
  if n.div_rem_truncated(divisor) is some(division) and division.remainder.is_zero() {
    return division.quotient
  }

  panic("a common factor leaves no remainder")
}
