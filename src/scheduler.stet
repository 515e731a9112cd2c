// Finds the parts of an answer, such as its null vectors or its right sides' outcomes, and decides
// when they should share a fold.
import big { Integer }
import parallel
import ./basis { Basis, is_dependence }
import ./linear { values }
import ./plan { Effort, Unfinished }
import ./prime { Unlucky }

// Sharing a fold pays once the folds that it saves have this many entries between them.
const shared_from = 1 << 16

// About this many parts of an answer are tried first, to see whether they need a fold.
const sample_size = 16

// How far the search for one part of an answer has got.
type Part<T: Owned> = untried | unfinished(Unfinished) | unlucky | found(T)

// Finds `count` parts of an answer, on all cores. A fold takes as long as very many short
// solutions, so the parts share one, and it's only made once some part has given up without it.
pub inline fn find_all<T: Owned + Copy>(
  basis: Basis,
  count: Size,
  find: pure fn(Int, Effort) -> T fails Unlucky | Unfinished,
) -> List<T> fails Unlucky {
  rank = basis.rows.pivots.size
  if (count - 1).saturating_mul(rank).saturating_mul(rank) < shared_from {
    return all_found(try_parts(count, [], 1, :full, find))
  }

  var parts = try_parts(count, [], max(count / sample_size, 1), :thrifty, find)
  if not parts.any(part => part is :unfinished(_)) {
    parts = try_parts(count, parts, 1, :thrifty, find)
  }

  if parts.first_where(part => part is :unfinished(_)) is some(:unfinished(first)) {
    effort: Effort = if basis.fold(first.enough) is some(fold) { :sharing(fold) } else { :full }
    parts = try_parts(count, parts, 1, effort, find)
  }

  all_found(parts)
}

// Returns the null vector for each of these free unknowns.
pub fn null_vectors(basis: Basis, free: [Size]) -> List<List<Integer>> fails Unlucky {
  proved require every j in free { basis.columns.others.has(j) }
  claim if succeeds {
    result.size == free.size and every k, j in free {
      is_dependence(basis.matrix.values(), basis.columns, j, values(result[k]))
    }
  }

  find_all(basis, free.size, (k, effort) => basis.null_vector(free[k], effort))
}

type Spacing = Size where it > 0

// Tries the parts whose positions are multiples of `spacing`, unless they were found earlier.
inline fn try_parts<T: Owned + Copy>(
  count: Size,
  earlier: [Part<T>],
  spacing: Spacing,
  effort: Effort,
  find: pure fn(Int, Effort) -> T fails Unlucky | Unfinished,
) -> List<Part<T>> {
  parallel.filled_by(count, k => {
    if earlier.get(k) is some(:found(found)) { return Part<T>.found(found) }
    if k % spacing != 0 { return Part<T>.untried }
    Part<T>.found(find(k, effort)) catch e {
      match e {
        Unfinished(needed) => Part<T>.unfinished(needed)
        Unlucky(_) => Part<T>.unlucky
      }
    }
  })
}

fn all_found<T: Owned>(take parts: List<Part<T>>) -> List<T> fails Unlucky {
  claim if succeeds {
    result.size == (old parts).size
      and every k, part in old parts { part is :found(found) and identical(result[k], found) }
  }

  var all = List<T>()
  for at, part in take parts {
    invariant all.size == at
      and every k in 0..at { (old parts)[k] is :found(found) and identical(all[k], found) }

    if part is :unlucky { fail Unlucky {} }
    :found(found) = take part else panic("the last try has no limit")
    all.push(found)
  }

  all
}
