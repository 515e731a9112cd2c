// Lifts digits until a guess is shown to be right, and changes the prime if it's unlucky.
import big { Integer }
import ./bounds { Bounds }
import ./candidate { Solution }
import ./elimination
import ./expansion { Expansion }
import ./matrix { Matrix }
import ./prime { Prime, largest_prime }

// A system's only solution, or else a vector that isn't zero and that its matrix sends to zero.
pub type Answer = unique(Solution) | singular(List<Integer>)

// Whether the answer is true of the system. It doesn't say that a solution is the only one.
pub spec fn holds(answer: Answer, matrix: Matrix, right: [Integer]) -> Bool {
  match answer {
    :unique(solution) => solution.denominator.value() > 0
      and matrix.sends(solution.numerators, solution.denominator.value(), right)
    :singular(vector) => matrix.sends(vector, 0, right)
      and any entry in vector { entry.value() != 0 }
  }
}

// Solves a square system.
pub fn find_answer(matrix: Matrix, right: [Integer]) -> Answer {
  require matrix.size() == right.size, matrix.has_width(right.size)
  tested claim holds(result, matrix, right)

  search_from(largest_prime, matrix, right)
}

fn search_from(first: Prime, matrix: Matrix, right: [Integer]) -> Answer {
  require matrix.size() == right.size, matrix.has_width(right.size)

  bounds = Bounds(matrix, right)
  var prime = first
  loop {
    decreases prime.value

    var expansion = Expansion.new(matrix, right, prime)
    if lift_to_answer(edit expansion, matrix, right, bounds) is some(answer) { return answer }
    prime = prime.previous() else return eliminate(matrix, right)
  }
}

fn eliminate(matrix: Matrix, right: [Integer]) -> Answer {
  claim holds(result, matrix, right)

  var weights = elimination.first_dependence(matrix, right)
  is_null_vector = weights.size <= right.size
  weights.grow_to(right.size + 1, Integer.from_int(0))
  numerators =
    weights[..right.size].map(weight => if is_null_vector { weight } else { weight.neg() })
  guess = Solution { numerators, denominator: weights[right.size] }
  confirm(guess, is_null_vector, matrix, right) else panic("elimination is exact")
}

// Returns none if the expansion's prime turns out to be unlucky.
fn lift_to_answer(
  edit expansion: Expansion,
  matrix: Matrix,
  right: [Integer],
  bounds: Bounds,
) -> Answer? {
  enough = candidate.digits_enough(bounds, expansion.prime)
  while expansion.count < enough {
    for _ in expansion.count..next_guess_at(expansion.count, enough) {
      if not expansion.lift() { return none }
    }

    guess = candidate.guess(expansion.digits(), bounds) else continue
    if guess.is_certain {
      return if expansion.is_null_vector {
        :singular(guess.solution.numerators)
      } else {
        :unique(guess.solution)
      }
    }

    if confirm(guess.solution, expansion.is_null_vector, matrix, right) is some(answer) {
      return answer
    }
  }

  panic("no guess was right, though there were digits enough for the largest possible answer")
}

// Returns how many digits to have for the next guess. The count about doubles each time, and ends
// at `enough`, so all the early guesses together cost less than the last.
fn next_guess_at(count: Size, enough: Size) -> Size {
  require count < enough
  claim result > count

  var next = enough
  while next / 2 > max(count, 2) { next /= 2 }
  next
}

// Returns the guess as an answer, if it passes the exact check.
fn confirm(
  take guess: Solution,
  is_null_vector: Bool,
  matrix: Matrix,
  right: [Integer],
) -> Answer? {
  claim if result is some(answer) { holds(answer, matrix, right) }

  zero = Integer.from_int(0)
  if is_null_vector {
    if guess.numerators.all(entry => entry.is_zero()) { return none }
    if matrix.check(guess.numerators, zero, right) { :singular(guess.numerators) } else { none }
  } else {
    if guess.denominator.compare(zero) <= 0 { return none }
    if matrix.check(guess.numerators, guess.denominator, right) { :unique(guess) } else { none }
  }
}
