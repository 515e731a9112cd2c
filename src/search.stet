// Lifts digits until a candidate is shown to be right, and changes the prime if it's unlucky.
import big { Integer }
import ./bounds { Bounds }
import ./candidate { JointFrom, Solution }
import ./elimination
import ./exact
import ./expansion { Expansion }
import ./folded { Fold }
import ./inverse { Inverse }
import ./matrix { Matrix }
import ./prime { Prime, Unlucky, largest_prime }

// A system's only solution, or else a vector that isn't zero and that its matrix sends to zero.
pub type Answer = unique(Solution) | singular(List<Integer>)

// How far a search goes.
pub type Effort =
  | full

  // It goes all the way too, but has no need to make a fold.
  | sharing(Frozen<Fold>)

  // It gives up sooner than make a fold that would take longer than all its steps so far.
  | thrifty

  // It takes only direct steps, and gives up once it has this many digits.
  | direct(Size)

// An answer takes more than the effort that was allowed for it. It needs at most `enough` digits.
pub data Unfinished { enough: Size }

// Whether the answer is true of the system. It doesn't say that a solution is the only one.
pub spec fn holds(answer: Answer, matrix: Matrix, right: [Integer]) -> Bool {
  match answer {
    :unique(solution) => solution.denominator.value() > 0
      and matrix.sends(solution.numerators, solution.denominator.value(), right)
    :singular(vector) => matrix.sends(vector, 0, right)
      and any entry in vector { entry.value() != 0 }
  }
}

// Solves a square system.
pub fn find_answer(matrix: Matrix, right: [Integer]) -> Answer {
  proved require matrix.size() == right.size, matrix.is_square()
  claim holds(result, matrix, right)

  search_from(largest_prime, matrix, right)
}

fn search_from(first: Prime, matrix: Matrix, right: [Integer]) -> Answer {
  proved require matrix.size() == right.size, matrix.is_square()
  claim holds(result, matrix, right)

  var prime = first
  loop {
    decreases prime.value

    var expansion = Expansion.new(matrix, right, prime)
    return lift_to_answer(edit expansion, matrix, right) catch e {
      if e is Unfinished(_) { panic("a full effort has no limit") }
      prime = prime.previous() else break
      continue
    }
  }

  eliminate(matrix, right)
}

// Solves a square system whose matrix has been inverted already, modulo some prime.
pub fn solve_with(
  inverse: Frozen<Inverse>,
  matrix: Matrix,
  right: [Integer],
  effort: Effort = :full,
) -> Answer fails Unlucky | Unfinished {
  proved require inverse.suits(matrix), matrix.size() == right.size
  claim if succeeds { holds(result, matrix, right) }

  var expansion = Expansion.from_inverse(inverse, right)
  lift_to_answer(edit expansion, matrix, right, effort: effort)
}

// The last resort, which needs no prime.
pub fn eliminate(matrix: Matrix, right: [Integer]) -> Answer {
  proved require matrix.size() == right.size, matrix.is_square()
  claim holds(result, matrix, right)

  var weights = elimination.first_dependence(matrix, right)
  is_null_vector = weights.size <= right.size
  weights.grow_to(right.size + 1, Integer.from_int(0))
  answer: Answer = if is_null_vector {
    :singular(weights[..right.size])
  } else {
    numerators = weights[..right.size].map(weight => weight.neg())
    :unique(Solution { numerators, denominator: weights[right.size] })
  }

  confirm(answer, matrix, right) else panic("elimination is exact")
}

fn lift_to_answer(
  edit expansion: Expansion,
  matrix: Matrix,
  right: [Integer],
  joint_from: JointFrom = JointFrom {},
  effort: Effort = :full,
) -> Answer fails Unlucky | Unfinished {
  proved require expansion.suits(matrix), matrix.size() == right.size
  claim if succeeds { holds(result, matrix, right) }

  expansion.lift(matrix, 1)
  if whole_answer(expansion, matrix, right) is some(answer) { return answer }

  bounds = Bounds(matrix, expansion.right)
  enough = candidate.digits_enough(bounds, expansion.prime)
  direct_count = match effort {
    :full | :sharing(_) | :thrifty => expansion.fold_at(bounds, enough)
    :direct(most) => most
  }

  var jointly = candidate.digits_jointly(bounds, expansion.rank, expansion.prime, joint_from)
  loop {
    decreases enough - expansion.count

    is_joint = jointly is some(count) and count <= expansion.count < enough
    if is_joint { jointly = none }
    digits = expansion.digits()
    proposed = if is_joint {
      candidate.reconstruct_jointly(digits, bounds)
    } else {
      candidate.reconstruct(digits, bounds)
    }

    if proposed is some(found) {
      if settle(found.solution, expansion, matrix, right) is some(answer) { return answer }

      // The pivots' equations have no other solution, so one of the others isn't their combination.
      if found.is_certain and expansion.is_singular() { fail Unlucky {} }
    }

    if expansion.count >= enough {
      panic(
        "no candidate was right, though there were digits enough for the largest possible answer"
      )
    }

    var next = min(next_candidate_at(expansion.count, enough), jointly else enough)

    // With a shared fold, steps are most of the cost. So candidates come more often while they're
    // cheap.
    if effort is :sharing(_) and 2 * expansion.count <= expansion.rank {
      next = min(next, expansion.count + max(expansion.count / 4, 8))
    }

    if expansion.count < direct_count {
      next = min(next, direct_count)
    } else {
      match effort {
        :full => expansion.fold(matrix, enough)
        :sharing(fold) => expansion.use_fold(fold)
        :thrifty if expansion.count >= expansion.rank => expansion.fold(matrix, enough)
        :thrifty | :direct(_) => fail Unfinished { enough }
      }
    }

    expansion.lift(matrix, next)
    if whole_answer(expansion, matrix, right) is some(answer) { return answer }
  }
}

// Returns the digits so far as the answer, if they leave no error at all.
fn whole_answer(expansion: Expansion, matrix: Matrix, right: [Integer]) -> Answer? {
  claim if result is some(answer) { holds(answer, matrix, right) }

  if not expansion.is_exact() { return none }
  settle(candidate.whole_numbers(expansion.digits()), expansion, matrix, right)
}

// The pivots' columns, times the numerators, are the next column times minus the denominator.
fn null_vector(take solution: Solution, size: Size) -> List<Integer> {
  var vector = take solution.numerators
  vector.push(solution.denominator)
  vector.grow_to(size, Integer.from_int(0))
  vector
}

// Returns the answer that a candidate for an expansion's unknowns stands for, if it's right.
fn settle(take found: Solution, expansion: Expansion, matrix: Matrix, right: [Integer]) -> Answer? {
  claim if result is some(answer) { holds(answer, matrix, right) }

  if expansion.is_singular() {
    confirm(:singular(null_vector(found, right.size)), matrix, right)
  } else {
    confirm(:unique(found), matrix, right)
  }
}

// Returns how many digits to have for the next candidate. The count about doubles each time, and
// ends at `enough`, so all the early candidates together cost less than the last.
fn next_candidate_at(count: Size, enough: Size) -> Size {
  require count < enough
  claim result > count

  var next = enough
  while next / 2 > max(count, 2) { next /= 2 }
  next
}

// Returns the answer if it passes the exact check. Every answer of the search leaves through here.
fn confirm(take answer: Answer, matrix: Matrix, right: [Integer]) -> Answer? {
  claim result == if holds(answer, matrix, right) { some(answer) } else { none }

  is_right = match answer {
    :unique(solution) => solution.denominator.sign() > 0
      and exact.check(matrix, solution.numerators, solution.denominator, right)
    :singular(vector) => vector.any(entry => not entry.is_zero())
      and exact.check(matrix, vector, Integer.from_int(0), right)
  }

  if is_right { answer } else { none }
}
