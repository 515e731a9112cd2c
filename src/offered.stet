// Takes a caller's guess as a square system's solution, if it's right and there's no other.
import big { Integer, Nat }
import parallel
import ./candidate { Solution }
import ./exact
import ./linear { values }
import ./matrix { Matrix, sends_by_dots }
import ./search { Answer, holds }

part proofs/offered

// Whether the guess has a fraction for each unknown, and those satisfy every equation.
pub spec fn is_right(guess: Solution, matrix: Matrix, right: [Integer]) -> Bool {
  guess.numerators.size == right.size
    and guess.denominator.value() != 0
    and matrix.sends(guess.numerators, guess.denominator.value(), right)
}

// Whether these are the same fractions, perhaps over different denominators.
pub spec fn are_equal(a: Solution, b: Solution) -> Bool {
  a.numerators.size == b.numerators.size and every j, numerator in a.numerators {
    numerator.value() * b.denominator.value() == b.numerators[j].value() * a.denominator.value()
  }
}

// Returns the system's answer without lifting the guess's digits, or none if the guess is wrong.
pub fn accept(guess: Solution, matrix: Matrix, right: [Integer]) -> Answer? {
  proved require matrix.size() == right.size, matrix.is_square()
  claim (result is not none) == is_right(guess, matrix, right)
  claim if result is some(answer) { holds(answer, matrix, right) }
  claim if result is some(:unique(solution)) { are_equal(solution, guess) }

  // The matrix is always searched for a vector, but nothing except zeros is solved for.
  claim if result is some(:unique(_)) { search.find_answer returned :unique(_) }
  claim before search.find_answer(searched, side) {
    identical(searched, matrix) and every entry in side { entry.value() == 0 }
  }

  // With no equations, the exact check would pass any number of numerators.
  if guess.numerators.size != right.size or guess.denominator.is_zero() { return none }
  if not exact.check(matrix, guess.numerators, guess.denominator, right) { return none }

  // A singular system can have solutions too. Its vector doesn't depend on the right side, and any
  // other matrix solves a right side of zeros in one step.
  zeros = List.filled(right.size, Integer.from_int(0))
  if search.find_answer(matrix, zeros) is :singular(vector) { return Answer.singular(vector) }

  divisor = common_factor(guess)
  solution = Solution {
    numerators: parallel.map(guess.numerators, numerator => divided(numerator, divisor)),
    denominator: divided(guess.denominator, divisor),
  }

  proof factor_cancels(matrix, right, guess, divisor.value(), solution)
  Answer.unique(solution)
}

// Returns the greatest factor of the denominator and all the numerators, with the denominator's
// sign.
fn common_factor(guess: Solution) -> Integer {
  claim result.value() == 0 or (result.value() < 0) == (guess.denominator.value() < 0)

  // One numerator may share a long factor with the denominator, as in a triangular system, and
  // dividing by that is slow. Their sum seldom does.
  var sum = Nat.zero()
  for numerator in guess.numerators { sum = sum.add(numerator.magnitude) }
  var common = guess.denominator.magnitude.gcd(sum)
  for numerator in guess.numerators {
    if common == Nat.from_u64(1) { break }
    common = common.gcd(numerator.magnitude)
  }

  Integer.from_sign_and_magnitude(guess.denominator.sign() < 0, common)
}

fn divided(n: Integer, divisor: Integer) -> Integer {
  claim result.value() * divisor.value() == n.value()

  if n.div_rem_truncated(divisor) is some(division) and division.remainder.is_zero() {
    return division.quotient
  }

  panic("a common factor leaves no remainder")
}
