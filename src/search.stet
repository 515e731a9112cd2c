// Lifts digits until a candidate is shown to be right, and changes the prime if it's unlucky.
import big { Integer }
import ./bounds { Bounds }
import ./candidate { Candidate, JointFrom, Solution }
import ./elimination
import ./exact
import ./expansion { Expansion }
import ./inverse { Inverse }
import ./matrix { Matrix }
import ./plan { Effort, Plan, Unfinished }
import ./prime { Prime, Unlucky, largest_prime }

// A system's only solution, or else a vector that isn't zero and that its matrix sends to zero.
pub type Answer = unique(Solution) | singular(List<Integer>)

// Whether the answer is true of the system. It doesn't say that a solution is the only one.
pub spec fn holds(answer: Answer, matrix: Matrix, right: [Integer]) -> Bool {
  match answer {
    :unique(solution) => solution.denominator.value() > 0
      and matrix.sends(solution.numerators, solution.denominator.value(), right)
    :singular(vector) => matrix.sends(vector, 0, right)
      and any entry in vector { entry.value() != 0 }
  }
}

// Solves a square system.
pub fn find_answer(matrix: Matrix, right: [Integer]) -> Answer {
  proved require matrix.size() == right.size, matrix.is_square()
  claim holds(result, matrix, right)

  search_from(largest_prime, matrix, right)
}

fn search_from(first: Prime, matrix: Matrix, right: [Integer]) -> Answer {
  proved require matrix.size() == right.size, matrix.is_square()
  claim holds(result, matrix, right)

  var prime = first
  loop {
    decreases prime.value

    var expansion = Expansion.new(matrix, right, prime)
    return lift_to_answer(edit expansion, matrix, right) catch e {
      if e is Unfinished(_) { panic("a full effort has no limit") }
      prime = prime.previous() else break
      continue
    }
  }

  eliminate(matrix, right)
}

// Solves a square system whose matrix has been inverted already, modulo some prime.
pub fn solve_with(
  inverse: Frozen<Inverse>,
  matrix: Matrix,
  right: [Integer],
  effort: Effort = :full,
) -> Answer fails Unlucky | Unfinished {
  proved require inverse.suits(matrix), matrix.size() == right.size
  claim if succeeds { holds(result, matrix, right) }

  var expansion = Expansion.from_inverse(inverse, right)
  lift_to_answer(edit expansion, matrix, right, effort: effort)
}

// The last resort, which needs no prime.
pub fn eliminate(matrix: Matrix, right: [Integer]) -> Answer {
  proved require matrix.size() == right.size, matrix.is_square()
  claim holds(result, matrix, right)

  var weights = elimination.first_dependence(matrix, right)
  is_null_vector = weights.size <= right.size
  weights.grow_to(right.size + 1, Integer.from_int(0))
  answer: Answer = if is_null_vector {
    :singular(weights[..right.size])
  } else {
    numerators = weights[..right.size].map(weight => weight.neg())
    :unique(Solution { numerators, denominator: weights[right.size] })
  }

  confirm(answer, matrix, right) else panic("elimination is exact")
}

// Lifts ever more digits, until they or a candidate that has them pass the exact check.
fn lift_to_answer(
  edit expansion: Expansion,
  matrix: Matrix,
  right: [Integer],
  joint_from: JointFrom = JointFrom {},
  effort: Effort = :full,
) -> Answer fails Unlucky | Unfinished {
  proved require expansion.suits(matrix), matrix.size() == right.size
  claim if succeeds { holds(result, matrix, right) }

  expansion.lift(matrix, 1)
  if whole_answer(expansion, matrix, right) is some(answer) { return answer }

  var plan = Plan(effort, expansion, Bounds(matrix, expansion.right), joint_from)
  loop {
    decreases plan.enough - expansion.count

    found = plan.next_candidate(expansion.digits())
    if candidate_answer(found, expansion, matrix, right) is some(answer) { return answer }
    if expansion.count >= plan.enough {
      panic("no candidate was right, though there were digits enough for any answer")
    }

    plan.lift_further(edit expansion, matrix)
    if whole_answer(expansion, matrix, right) is some(answer) { return answer }
  }
}

// Returns the answer that a candidate stands for, if there's one and it's right.
fn candidate_answer(
  take found: Candidate?,
  expansion: Expansion,
  matrix: Matrix,
  right: [Integer],
) -> Answer? fails Unlucky {
  claim if succeeds and result is some(answer) { holds(answer, matrix, right) }

  Candidate { solution, is_certain } = try found
  answer = settle(solution, expansion, matrix, right)

  // The pivots' equations have no other solution, so one of the others isn't their combination.
  if answer is none and is_certain and expansion.is_singular() { fail Unlucky {} }
  answer
}

// Returns the digits so far as the answer, if they leave no error at all.
fn whole_answer(expansion: Expansion, matrix: Matrix, right: [Integer]) -> Answer? {
  claim if result is some(answer) { holds(answer, matrix, right) }

  if not expansion.is_exact() { return none }
  settle(candidate.whole_numbers(expansion.digits()), expansion, matrix, right)
}

// The pivots' columns, times the numerators, are the next column times minus the denominator.
fn null_vector(take solution: Solution, size: Size) -> List<Integer> {
  var vector = take solution.numerators
  vector.push(solution.denominator)
  vector.grow_to(size, Integer.from_int(0))
  vector
}

// Returns the answer that a candidate for an expansion's unknowns stands for, if it's right.
fn settle(take found: Solution, expansion: Expansion, matrix: Matrix, right: [Integer]) -> Answer? {
  claim if result is some(answer) { holds(answer, matrix, right) }

  if expansion.is_singular() {
    confirm(:singular(null_vector(found, right.size)), matrix, right)
  } else {
    confirm(:unique(found), matrix, right)
  }
}

// Returns the answer if it passes the exact check. Every answer of the search leaves through here.
fn confirm(take answer: Answer, matrix: Matrix, right: [Integer]) -> Answer? {
  claim result == if holds(answer, matrix, right) { some(answer) } else { none }

  is_right = match answer {
    :unique(solution) => solution.denominator.sign() > 0
      and exact.check(matrix, solution.numerators, solution.denominator, right)
    :singular(vector) => vector.any(entry => not entry.is_zero())
      and exact.check(matrix, vector, Integer.from_int(0), right)
  }

  if is_right { answer } else { none }
}
