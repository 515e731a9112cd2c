// Solves a system of any shape, for any number of right sides. A profile modulo a prime says where
// the pivots and the contradictions are, and each part of the answer then confirms some of that.
import big { Integer }
import parallel
import ./basis { Basis, Unlucky }
import ./candidate { Solution }
import ./contradictions { Contradictions }
import ./elimination
import ./matrix { Matrix }
import ./prime { Prime, largest_prime }
import ./profile { Profile }

pub data Solutions {
  rank: Size,
  pivots: List<Size>,
  null_vectors: List<List<Integer>>,
  outcomes: List<Outcome>,
}

pub type Outcome = solution(Solution) | contradiction(List<Integer>)

// Each row of `rights` is a right side.
pub fn find_solutions(matrix: Matrix, unknowns: Size, rights: Matrix) -> Solutions {
  proved require matrix.has_width(unknowns), rights.has_width(matrix.size())

  search_from(largest_prime, matrix, unknowns, rights)
}

fn search_from(first: Prime, matrix: Matrix, unknowns: Size, rights: Matrix) -> Solutions {
  proved require matrix.has_width(unknowns), rights.has_width(matrix.size())

  var prime = first
  loop {
    decreases prime.value

    return attempt(prime, matrix, unknowns, rights) catch Unlucky(_) {
      prime = prime.previous() else break
      continue
    }
  }

  attempt(none, matrix, unknowns, rights) catch Unlucky(_) { panic("elimination is exact") }
}

// Fails if the prime is unlucky. With no prime, it uses plain elimination.
fn attempt(prime: Prime?, matrix: Matrix, unknowns: Size, rights: Matrix) -> Solutions
    fails Unlucky {
  proved require matrix.has_width(unknowns), rights.has_width(matrix.size())

  profile = match prime {
    some(modulus) => Profile(matrix, unknowns, rights, modulus)
    none => elimination.true_profile(matrix, unknowns, rights)
  }

  basis = Basis(matrix, profile.rows, profile.columns, prime)
  null_vectors = basis.null_vectors(profile.columns.others)
  contradictions = Contradictions(basis, profile.conflicts, prime)
  outcomes = parallel.filled_by(rights.size(), k => {
    right = rights.row(k)
    match profile.conflicts[k] {
      some(equation) => Outcome.contradiction(contradictions.of(right, equation))
      none => Outcome.solution(basis.solve(right, right.size) else fail Unlucky {})
    }
  })

  pivots = profile.columns.pivots
  Solutions { rank: pivots.size, pivots, null_vectors, outcomes }
}
