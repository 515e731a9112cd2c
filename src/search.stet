// Lifts digits until a guess passes the exact check, and changes the prime if it's unlucky.
import big { Integer }
import ./bounds
import ./candidate { Solution }
import ./elimination
import ./expansion { Expansion }
import ./fraction { Limits }
import ./matrix { Matrix }
import ./prime { Prime, largest_prime }

// A system's only solution, or else a vector that isn't zero and that its matrix sends to zero.
pub type Answer = unique(Solution) | singular(List<Integer>)

// Whether the answer is true of the system. It doesn't say that a solution is the only one.
pub spec fn holds(answer: Answer, matrix: Matrix, right: [Integer]) -> Bool {
  match answer {
    :unique(solution) => solution.denominator.value() > 0
      and matrix.sends(solution.numerators, solution.denominator.value(), right)
    :singular(vector) => matrix.sends(vector, 0, right)
      and any entry in vector { entry.value() != 0 }
  }
}

// Solves a square system.
pub fn find_answer(matrix: Matrix, right: [Integer]) -> Answer {
  require matrix.size() == right.size
  claim holds(result, matrix, right)

  search_from(largest_prime, matrix, right)
}

fn search_from(first: Prime, matrix: Matrix, right: [Integer]) -> Answer {
  require matrix.size() == right.size
  claim holds(result, matrix, right)

  limits = bounds.answer_limits(matrix, right)
  var prime = first
  loop {
    decreases prime.value

    var expansion = Expansion.new(matrix, right, prime)
    if lift_to_answer(edit expansion, matrix, right, limits) is some(answer) { return answer }
    prime = prime.previous() else return eliminate(matrix, right)
  }
}

fn eliminate(matrix: Matrix, right: [Integer]) -> Answer {
  claim holds(result, matrix, right)

  var weights = elimination.first_dependence(matrix, right)
  is_null_vector = weights.size <= right.size
  weights.grow_to(right.size + 1, Integer.from_int(0))
  numerators =
    weights[..right.size].map(weight => if is_null_vector { weight } else { weight.neg() })
  guess = Solution { numerators, denominator: weights[right.size] }
  confirm(guess, is_null_vector, matrix, right) else panic("elimination is exact")
}

// Returns none if the expansion's prime turns out to be unlucky.
fn lift_to_answer(
  edit expansion: Expansion,
  matrix: Matrix,
  right: [Integer],
  limits: Limits,
) -> Answer? {
  claim if result is some(answer) { holds(answer, matrix, right) }

  enough = candidate.digits_enough(limits, expansion.prime)
  certain = candidate.digits_certain(limits, expansion.prime)
  var count = 0
  while count < certain {
    next = next_guess_at(count, enough)
    for _ in count..next {
      if not expansion.lift() { return none }
    }

    count = next
    guess = candidate.guess(expansion, limits) else continue
    if confirm(guess, expansion.is_null_vector, matrix, right) is some(answer) { return answer }
  }

  panic("no guess was right, though there were digits enough for the largest possible answer")
}

// Returns how many digits to have for the next guess. The count grows by a quarter each time, so
// few digits are wasted on a small answer, and few guesses on a large one.
fn next_guess_at(count: Size, enough: Size) -> Size {
  claim result > count

  next = count + count / 4 + 1
  if count < enough { min(next, enough) } else { next }
}

// Returns the guess as an answer, if it passes the exact check.
fn confirm(
  take guess: Solution,
  is_null_vector: Bool,
  matrix: Matrix,
  right: [Integer],
) -> Answer? {
  claim if result is some(answer) { holds(answer, matrix, right) }

  zero = Integer.from_int(0)
  if is_null_vector {
    if guess.numerators.all(entry => entry.is_zero()) { return none }
    if matrix.check(guess.numerators, zero, right) { :singular(guess.numerators) } else { none }
  } else {
    if guess.denominator.compare(zero) <= 0 { return none }
    if matrix.check(guess.numerators, guess.denominator, right) { :unique(guess) } else { none }
  }
}
