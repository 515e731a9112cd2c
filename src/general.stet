// Solves a system of any shape, for any number of right sides. A profile modulo a prime says where
// the pivots and the contradictions are, and each part of the answer then confirms some of that.
import big { Integer }
import ./basis { Basis, is_dependence }
import ./candidate { Solution }
import ./contradictions { Contradictions }
import ./elimination
import ./linear { Fractions, values }
import ./matrix { Matrix }
import ./plan { Effort, Unfinished }
import ./prime { Prime, Unlucky, largest_prime }
import ./profile { Profile }
import ./rules
import ./scheduler
import ./split { Split }

part proofs/general

pub data Solutions {
  rank: Size,
  pivots: List<Size>,
  null_vectors: List<List<Integer>>,
  outcomes: List<Outcome>,
}

pub type Outcome = solution(Solution) | contradiction(List<Integer>)

pub spec fn is_right(found: Solutions, matrix: Matrix, unknowns: Int, rights: Matrix) -> Bool {
  rules.is_true(found, matrix.values(), unknowns, rights.values())
    and rules.is_complete(found, matrix.values(), unknowns, rights.values())
    and rules.is_standard(found, matrix.values(), unknowns, rights.values())
}

// Each row of `rights` is a right side.
pub fn find_solutions(matrix: Matrix, unknowns: Size, rights: Matrix) -> Solutions {
  proved require matrix.has_width(unknowns), rights.has_width(matrix.size())
  claim is_right(result, matrix, unknowns, rights)

  search_from(largest_prime, matrix, unknowns, rights)
}

fn search_from(first: Prime, matrix: Matrix, unknowns: Size, rights: Matrix) -> Solutions {
  proved require matrix.has_width(unknowns), rights.has_width(matrix.size())
  claim is_right(result, matrix, unknowns, rights)

  var prime = first
  loop {
    decreases prime.value

    return attempt(prime, matrix, unknowns, rights) catch Unlucky(_) {
      prime = prime.previous() else break
      continue
    }
  }

  attempt(none, matrix, unknowns, rights) catch Unlucky(_) { panic("elimination is exact") }
}

// Fails if the prime is unlucky. With no prime, it uses plain elimination.
fn attempt(prime: Prime?, matrix: Matrix, unknowns: Size, rights: Matrix) -> Solutions
    fails Unlucky {
  proved require matrix.has_width(unknowns), rights.has_width(matrix.size())
  claim if succeeds { is_right(result, matrix, unknowns, rights) }

  profile = match prime {
    some(modulus) => Profile(matrix, unknowns, rights, modulus)
    none => elimination.true_profile(matrix, unknowns, rights)
  }

  basis = Basis(matrix, profile.rows, profile.columns, prime)
  null_vectors = scheduler.null_vectors(basis, profile.columns.others)
  contradictions = Contradictions(basis, profile.conflicts, prime)
  outcomes = scheduler.find_all(
    basis,
    rights.size(),
    (k, effort) => find_outcome(contradictions, rights, profile.conflicts, k, effort),
  )

  pivots = profile.columns.pivots
  found = Solutions { rank: pivots.size, pivots, null_vectors, outcomes }
  proof checks_suffice(found, matrix.values(), profile.columns, rights.values())
  found
}

// Returns the outcome for right side `k`. If the caller's parallel closure did the indexing,
// `stet add` would warn users of unproved guards there.
fn find_outcome(
  contradictions: Contradictions,
  rights: Matrix,
  conflicts: [Size?],
  k: Int,
  effort: Effort,
) -> Outcome fails Unlucky | Unfinished {
  spec basis = contradictions.basis
  proved require rights.has_width(basis.rows.size), conflicts.size == rights.size()
  proved require 0 <= k < rights.size()
  claim if succeeds {
    is_checked(result, basis.matrix.values(), basis.columns, rights.values()[k])
  }

  right = rights.row(k)
  match conflicts[k] {
    some(equation) => Outcome.contradiction(contradictions.of(right, equation, effort))
    none => Outcome.solution(contradictions.basis.solve(right, right.size, effort))
  }
}
