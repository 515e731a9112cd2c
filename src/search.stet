// Lifts digits until a guess is shown to be right, and changes the prime if it's unlucky.
import big { Integer }
import parallel
import ./bounds { Bounds }
import ./candidate { Solution }
import ./elimination
import ./expansion { Expansion }
import ./matrix { Matrix }
import ./prime { Prime, largest_prime }

// A system's only solution, or else a vector that isn't zero and that its matrix sends to zero.
pub type Answer = unique(Solution) | singular(List<Integer>)

// Whether the answer is true of the system. It doesn't say that a solution is the only one.
pub spec fn holds(answer: Answer, matrix: Matrix, right: [Integer]) -> Bool {
  match answer {
    :unique(solution) => solution.denominator.value() > 0
      and matrix.sends(solution.numerators, solution.denominator.value(), right)
    :singular(vector) => matrix.sends(vector, 0, right)
      and any entry in vector { entry.value() != 0 }
  }
}

// Solves a square system.
pub fn find_answer(matrix: Matrix, right: [Integer]) -> Answer {
  require matrix.size() == right.size, matrix.has_width(right.size)
  tested claim holds(result, matrix, right)

  search_from(largest_prime, matrix, right)
}

fn search_from(first: Prime, matrix: Matrix, right: [Integer]) -> Answer {
  require matrix.size() == right.size, matrix.has_width(right.size)

  var prime = first
  loop {
    decreases prime.value

    var expansion = Expansion.new(matrix, right, prime)
    if lift_to_answer(edit expansion, matrix, right) is some(answer) { return answer }
    prime = prime.previous() else return eliminate(matrix, right)
  }
}

fn eliminate(matrix: Matrix, right: [Integer]) -> Answer {
  claim holds(result, matrix, right)

  var weights = elimination.first_dependence(matrix, right)
  is_null_vector = weights.size <= right.size
  weights.grow_to(right.size + 1, Integer.from_int(0))
  numerators =
    weights[..right.size].map(weight => if is_null_vector { weight } else { weight.neg() })
  guess = Solution { numerators, denominator: weights[right.size] }
  confirm(guess, is_null_vector, matrix, right) else panic("elimination is exact")
}

// Returns none if the expansion's prime turns out to be unlucky.
fn lift_to_answer(edit expansion: Expansion, matrix: Matrix, right: [Integer]) -> Answer? {
  if not expansion.lift(matrix, 1) { return none }
  if whole_answer(expansion) is some(answer) { return answer }

  bounds = Bounds(matrix, expansion.right)
  enough = candidate.digits_enough(bounds, expansion.prime)
  fold_at = expansion.fold_at(bounds, enough)
  var jointly = candidate.digits_jointly(bounds, expansion.rank, expansion.prime)
  loop {
    is_joint = jointly is some(count) and count <= expansion.count < enough
    if is_joint { jointly = none }
    digits = expansion.digits()
    found = if is_joint {
      candidate.guess_jointly(digits, bounds)
    } else {
      candidate.guess(digits, bounds)
    }

    if found is some(guess) {
      if settle(guess.solution, guess.is_certain, expansion, matrix, right) is some(answer) {
        return answer
      }

      // The pivots' equations have no other solution, so one of the others isn't their combination.
      if guess.is_certain { return none }
    }

    if expansion.count >= enough {
      panic("no guess was right, though there were digits enough for the largest possible answer")
    }

    var next = min(next_guess_at(expansion.count, enough), jointly else enough)
    if expansion.count < fold_at {
      next = min(next, fold_at)
    } else {
      expansion.fold(matrix, enough)
    }

    if not expansion.lift(matrix, next) { return none }
    if whole_answer(expansion) is some(answer) { return answer }
  }
}

// Returns the digits so far as the answer, if they leave no error at all.
fn whole_answer(expansion: Expansion) -> Answer? {
  if not expansion.is_exact() { return none }
  solution = candidate.whole_numbers(expansion.digits())
  if expansion.is_singular() {
    :singular(null_vector(solution, expansion.order.size))
  } else {
    :unique(solution)
  }
}

// The pivots' columns, times the numerators, are the next column times minus the denominator.
fn null_vector(take solution: Solution, size: Size) -> List<Integer> {
  var vector = take solution.numerators
  vector.push(solution.denominator)
  vector.grow_to(size, Integer.from_int(0))
  vector
}

// Returns a guess as the answer, if the equations that aren't certain pass the exact check.
fn settle(
  take guess: Solution,
  is_certain: Bool,
  expansion: Expansion,
  matrix: Matrix,
  right: [Integer],
) -> Answer? {
  if not expansion.is_singular() {
    return if is_certain { :unique(guess) } else { confirm(guess, false, matrix, right) }
  }

  vector = null_vector(guess, right.size)
  zero = Integer.from_int(0)
  unsure = expansion.order[if is_certain { expansion.rank } else { 0 }..]
  wrong = parallel.find_where(unsure, i => not matrix.only_row(i).check(vector, zero, [zero]))
  if wrong is none { :singular(vector) } else { none }
}

// Returns how many digits to have for the next guess. The count about doubles each time, and ends
// at `enough`, so all the early guesses together cost less than the last.
fn next_guess_at(count: Size, enough: Size) -> Size {
  require count < enough
  claim result > count

  var next = enough
  while next / 2 > max(count, 2) { next /= 2 }
  next
}

// Returns the guess as an answer, if it passes the exact check.
fn confirm(
  take guess: Solution,
  is_null_vector: Bool,
  matrix: Matrix,
  right: [Integer],
) -> Answer? {
  claim if result is some(answer) { holds(answer, matrix, right) }

  zero = Integer.from_int(0)
  if is_null_vector {
    if guess.numerators.all(entry => entry.is_zero()) { return none }
    if matrix.check(guess.numerators, zero, right) { :singular(guess.numerators) } else { none }
  } else {
    if guess.denominator.compare(zero) <= 0 { return none }
    if matrix.check(guess.numerators, guess.denominator, right) { :unique(guess) } else { none }
  }
}
