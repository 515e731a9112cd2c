// Shows that a pivot's row is no combination of the rows before it. The pivots' rows are
// independent, but an unlucky prime may have passed over a row that should have had a pivot.
//
// There are two ways. One shows that each row that was passed over is made of earlier ones, and the
// other sets each pivot's row apart from those before it. Both take a solution for each row, and
// either's may be thousands of times as long as the other's. So both are tried on a few digits
// first.
import parallel
import ./basis { Basis, unit_vector }
import ./linear { Vector, values }
import ./plan { Effort, Unfinished }
import ./prime { Unlucky }
import ./repeats
import ./scheduler

// The digits that the first try allows for each row. Each further try allows four times as many.
const first_limit = 7

// A try ends once this many rows have needed more.
const most_misses = 8

// Whether `by_rows` is the basis of the transposed matrix.
pub spec fn is_flipped(by_rows: Basis, basis: Basis) -> Bool {
  by_rows.matrix.values() == basis.flipped() and identical(by_rows.columns, basis.rows)
}

// What one of the two ways shows of each of its rows.
type Goal = made_of_earlier | set_apart

spec fn suits(basis: Basis, goal: Goal, i: Int) -> Bool {
  0 <= i < basis.rows.size and (goal is :set_apart or basis.rows.others.has(i))
}

spec fn is_shown(basis: Basis, goal: Goal, i: Int) -> Bool {
  if goal is :set_apart { not basis.is_redundant(i) } else { basis.is_redundant(i) }
}

// What's left to do in one of the two ways.
data Way {
  goal: Goal,
  rows: List<Size>,

  // The digits that each remaining try allows, with the next one's last.
  limits: List<Size>,
}

// `large` is the cost of a large solution, in direct steps. A try has to cost well under that.
fn limits_for(large: Size) -> List<Size> {
  var limits = List<Size>(), limit = first_limit
  while limit <= min(first_limit + large / 16, large / 2) {
    decreases large - limit

    limits.push(limit)
    limit *= 4
  }

  limits.reversed()
}

// Returns the most that the next try could cost, or else solving for every row in full.
fn Way.cost(self, large: Size) -> Int { @rows.size.saturating_mul(@limits.last() else large) }

// `by_rows` is the basis of the transposed matrix.
pub fn confirm(basis: Basis, by_rows: Basis, doubtful: [Size]) fails Unlucky {
  proved require is_flipped(by_rows, basis), every i in doubtful { basis.rows.pivots.has(i) }
  claim if succeeds {
    every i in doubtful { not basis.is_redundant(i) }
  }

  last = doubtful.max() else return
  large = max(basis.large_cost(), first_limit)
  limits = limits_for(large)

  // With more rows than this, the first way would never be the cheaper.
  most = doubtful.size.saturating_mul(large / first_limit)
  unexplained = repeats.unexplained(basis, basis.rows.others.filter(i => i < last), most)
  var passed = Way { goal: :made_of_earlier, rows: unexplained, limits }
  var pivots = Way { goal: :set_apart, rows: doubtful, limits }
  while not passed.rows.is_empty() {
    invariant every i in basis.rows.others {
      i >= last or passed.rows.has(i) or basis.is_redundant(i)
    }

    invariant every i in doubtful { pivots.rows.has(i) or not basis.is_redundant(i) }
    decreases passed.limits.size + pivots.limits.size + min(passed.rows.size, 1)

    if passed.cost(large) <= pivots.cost(large) {
      passed.advance(basis, by_rows)
    } else {
      pivots.advance(basis, by_rows)
      if pivots.rows.is_empty() { return }
    }
  }

  prove every i in doubtful { not basis.is_redundant(i) } by { passed_rows_depend(basis, i) }
}

// A pivot's row stands alone if each row that was passed over before it is made of earlier ones.
proof fn passed_rows_depend(basis: Basis, pivot: Int) {
  require linear.are_independent(basis.flipped(), basis.rows.size, basis.rows.pivots)
  require basis.rows.pivots.has(pivot),
    every i in basis.rows.others { i >= pivot or basis.is_redundant(i) }
  claim not basis.is_redundant(pivot)

  linear.pivot_stands_alone(basis.flipped(), basis.rows.size, basis.rows.pivots, pivot)
}

// Makes the next try, or solves for every row in full if there's none left.
fn Way.advance(edit self, basis: Basis, by_rows: Basis) fails Unlucky {
  proved require is_flipped(by_rows, basis), every i in @rows { suits(basis, @goal, i) }
  claim @goal == old @goal and every i in @rows { (old @rows).has(i) }
  claim every i in old @rows { @rows.has(i) or is_shown(basis, @goal, i) }
  claim if succeeds {
    @limits.size < old @limits.size or (@limits.is_empty() and @rows.is_empty())
  }

  if @limits.pop() is some(limit) {
    @rows = repeats.left_open(@rows, try_rows(basis, by_rows, @goal, @rows, limit))
  } else {
    show_all(basis, by_rows, @goal, @rows)
    @rows.clear()
  }
}

fn show_all(basis: Basis, by_rows: Basis, goal: Goal, rows: [Size]) fails Unlucky {
  proved require is_flipped(by_rows, basis), every i in rows { suits(basis, goal, i) }
  claim if succeeds {
    every i in rows { is_shown(basis, goal, i) }
  }

  solver = if goal is :set_apart { basis } else { by_rows }
  _ = scheduler.find_all(
    solver,
    rows.size,
    (k, effort) => show(basis, by_rows, goal, rows[k], effort),
  )
}

// Returns which of the first rows were shown within the limit, up to where too many weren't.
fn try_rows(basis: Basis, by_rows: Basis, goal: Goal, rows: [Size], limit: Size) -> List<Bool> {
  proved require is_flipped(by_rows, basis), every i in rows { suits(basis, goal, i) }
  claim result.size <= rows.size
    and every k, is_done in result { not is_done or is_shown(basis, goal, rows[k]) }

  var verdicts = List<Bool>(), misses = 0
  while verdicts.size < rows.size and misses < most_misses {
    decreases rows.size - verdicts.size

    start = verdicts.size
    batch = parallel.filled_by(min(2 * most_misses, rows.size - start), k => {
      // Even bad luck is only a miss here, since the other way may do without this row.
      show(basis, by_rows, goal, rows[start + k], :direct(limit)) catch _ { return false }
      true
    })

    misses += batch.count(is_done => not is_done)
    verdicts.append(batch)
  }

  verdicts
}

// Shows that the goal is true of row `i`.
fn show(basis: Basis, by_rows: Basis, goal: Goal, i: Size, effort: Effort)
    fails Unlucky | Unfinished {
  proved require is_flipped(by_rows, basis), suits(basis, goal, i)
  claim if succeeds { is_shown(basis, goal, i) }

  match goal {
    :made_of_earlier => {
      weights = by_rows.null_vector(i, effort)
      proof linear.depends_by(basis.flipped(), basis.rows.size, i, Vector {
        entries: values(weights),
      })
    }
    :set_apart => {
      // The earlier rows send this vector to zero, and this one doesn't.
      unit = unit_vector(basis.rows.size, i)
      found = basis.solve(unit, i + 1, effort)
      proof linear.row_stands_alone(
        basis.matrix.values(),
        basis.columns.size,
        values(found.numerators),
        found.denominator.value(),
        values(unit),
        i,
      )
    }
  }
}
