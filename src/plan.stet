// Decides when a search looks for a candidate, and when it folds or gives up.
import ./bounds { Bounds }
import ./candidate { Candidate, Digits, JointFrom }
import ./expansion { Expansion }
import ./folded { Fold }
import ./matrix { Matrix }
import ./prime { Unlucky }

// How far a search goes.
pub type Effort =
  | full

  // It goes all the way too, but has no need to make a fold.
  | sharing(Frozen<Fold>)

  // It gives up sooner than make a fold that would take longer than all its steps so far.
  | thrifty

  // It takes only direct steps, and gives up once it has this many digits.
  | direct(Size)

// An answer takes more than the effort that was allowed for it. It needs at most `enough` digits.
pub data Unfinished { enough: Size }

// What a search does if its direct steps haven't found the answer.
type AfterDirect =
  // It makes a fold if it has this many digits, and otherwise gives up.
  | fold_from(Size)
  | use_fold(Frozen<Fold>)
  | give_up

// All that one effort does differently from another.
data Pace {
  // Steps are direct until there are this many digits.
  direct_until: Size,
  after_direct: AfterDirect,

  // Candidates come more often while there are no more digits than this.
  eager_until: Size = 0,
}

// `fold_at` is the count of digits at which a search on its own would best fold.
fn Effort.pace(self, rank: Size, fold_at: Size) -> Pace {
  match self {
    :full => Pace { direct_until: fold_at, after_direct: :fold_from(0) }

    // With a shared fold, steps are most of the cost. So candidates come more often while they're
    // cheap.
    :sharing(fold) => Pace {
      direct_until: fold_at,
      after_direct: :use_fold(fold),
      eager_until: rank / 2,
    }
    :thrifty => Pace { direct_until: fold_at, after_direct: :fold_from(rank) }
    :direct(most) => Pace { direct_until: most, after_direct: :give_up }
  }
}

pub type Plan {
  // These digits are sure to give the largest possible answer.
  pub readonly enough: Size where it <= 1 << 55,
  bounds: Bounds,
  pace: Pace,

  // The digits that a joint candidate needs, if one is still to be tried.
  joint_at: Size?,
}

pub fn Plan.new(
  effort: Effort,
  expansion: Expansion,
  bounds: Bounds,
  joint_from: JointFrom,
) -> Plan {
  enough = candidate.digits_enough(bounds, expansion.prime)
  Plan {
    enough,
    bounds,
    pace: effort.pace(expansion.rank, expansion.fold_at(bounds, enough)),
    joint_at: candidate.digits_jointly(bounds, expansion.rank, expansion.prime, joint_from),
  }
}

// Returns fractions that have these digits, if there seem to be any. A joint candidate may miss the
// answer, so it's tried just once, and never last.
pub fn Plan.next_candidate(edit self, digits: Digits) -> Candidate? {
  if @joint_at is some(count) and count <= digits.count < @enough {
    @joint_at = none
    return candidate.reconstruct_jointly(digits, @bounds)
  }

  candidate.reconstruct(digits, @bounds)
}

// Lifts the digits for the next candidate.
pub fn Plan.lift_further(self, edit expansion: Expansion, matrix: Matrix)
    fails Unlucky | Unfinished {
  proved require expansion.suits(matrix), expansion.count < @enough
  claim expansion.suits(matrix)
  claim if succeeds { expansion.count > old expansion.count }

  next = @next_count(expansion.count)
  if expansion.count < @pace.direct_until {
    expansion.lift(matrix, min(next, @pace.direct_until))
    return
  }

  match @pace.after_direct {
    :fold_from(least) if expansion.count >= least => expansion.fold(matrix, @enough)
    :use_fold(fold) => expansion.use_fold(fold)
    :fold_from(_) | :give_up => fail Unfinished { enough: @enough }
  }

  expansion.lift(matrix, next)
}

// Returns how many digits to have for the next candidate. The count about doubles each time, and
// ends at `enough`, so all the early candidates together cost less than the last.
fn Plan.next_count(self, count: Size) -> Size {
  require count < @enough
  claim count < result <= @enough

  var next = @enough
  while next / 2 > max(count, 2) { next /= 2 }

  // An eager search grows by a quarter, but by enough digits to be worth another candidate.
  if count <= @pace.eager_until { next = min(next, count + max(count / 4, 8)) }
  if @joint_at is some(joint) and joint > count { next = min(next, joint) }
  next
}
