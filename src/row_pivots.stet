// Shows that a pivot's row is no combination of the rows before it. The pivots' rows are
// independent, but an unlucky prime may have passed over a row that should have had a pivot.
//
// There are two ways. One shows that each row that was passed over is made of earlier ones, and the
// other sets each pivot's row apart from those before it. Both take a solution for each row, and
// either's may be thousands of times as long as the other's. So both are tried on a few digits
// first.
import parallel
import ./basis { Basis, Unfinished, Unlucky, is_dependence, unit_vector }
import ./linear { Vector, values }
import ./repeats
import ./search { Effort }

// The digits that the first try allows for each row. Each further try allows four times as many.
const first_limit = 7

// A try ends once this many rows have needed more.
const most_misses = 8

// The transposed matrix, whose null vectors are weights that cancel the left sides.
pub spec fn flipped(basis: Basis) -> [List<Int>] {
  linear.transposed(basis.matrix.values(), basis.columns.size)
}

// Whether this row is no combination of the rows before it.
pub spec fn stands_alone(basis: Basis, i: Int) -> Bool {
  opaque
  not linear.depends(flipped(basis), basis.rows.size, i)
}

// Whether `by_rows` is the basis of the transposed matrix.
pub spec fn is_flipped(by_rows: Basis, basis: Basis) -> Bool {
  by_rows.matrix.values() == flipped(basis) and identical(by_rows.columns, basis.rows)
}

// What's left to do in one of the two ways.
data Way {
  rows: List<Size>,

  // The digits that each remaining try allows, with the next one's last.
  limits: List<Size>,
}

// `large` is the cost of a large solution, in direct steps. A try has to cost well under that.
fn Way.new(take rows: List<Size>, large: Size) -> Way {
  var limits = List<Size>(), limit = first_limit
  while limit <= min(first_limit + large / 16, large / 2) {
    limits.push(limit)
    limit *= 4
  }

  Way { rows, limits: limits.reversed() }
}

// Returns the most that the next try could cost, or else solving for every row in full.
fn Way.cost(self, large: Size) -> Int { @rows.size.saturating_mul(@limits.last() else large) }

// `by_rows` is the basis of the transposed matrix.
pub fn confirm(basis: Basis, by_rows: Basis, doubtful: [Size]) fails Unlucky {
  proved require is_flipped(by_rows, basis), every i in doubtful { basis.rows.pivots.has(i) }
  claim if succeeds {
    every i in doubtful { stands_alone(basis, i) }
  }

  last = doubtful.max() else return
  large = max(basis.large_cost(), first_limit)
  var pivots = Way(doubtful, large)

  // With more rows than this, the first way would never be the cheaper.
  most = doubtful.size.saturating_mul(large / first_limit)
  var passed = Way(repeats.unexplained(basis, basis.rows.others.filter(i => i < last), most), large)
  loop {
    decreases passed.limits.size + pivots.limits.size

    if passed.cost(large) <= pivots.cost(large) {
      limit = passed.limits.pop() else {
        _ = by_rows.null_vectors(passed.rows)
        return
      }

      passed.rows = left_open(passed.rows, i => by_rows.null_vector(i, :direct(limit)) is not none)
    } else {
      limit = pivots.limits.pop() else {
        _ = basis.find_all(
          pivots.rows.size,
          (k, effort) => set_apart(basis, pivots.rows[k], effort),
        )
        return
      }

      pivots.rows = left_open(pivots.rows, i => set_apart(basis, i, :direct(limit)) is not none)
    }
  }
}

// Returns the rows that aren't settled, including those that it didn't get to.
inline fn left_open(
  rows: [Size],
  is_settled: pure fn(Size) -> Bool fails Unfinished,
) -> List<Size> {
  var open = List<Size>()
  for batch in rows.chunks(2 * most_misses) {
    if open.size >= most_misses {
      open.extend(batch)
      continue
    }

    verdicts =
      parallel.filled_by(batch.size, k => is_settled(batch[k]) catch Unfinished(_) { false })
    for k, i in batch {
      if not verdicts[k] { open.push(i) }
    }
  }

  open
}

// Returns the row if it finds a vector that the earlier rows send to zero, and this one doesn't.
fn set_apart(basis: Basis, i: Size, effort: Effort) -> Size? fails Unfinished {
  proved require i < basis.rows.size
  claim if succeeds and result is not none { stands_alone(basis, i) }

  unit = unit_vector(basis.rows.size, i)
  found = try basis.solve(unit, i + 1, effort)
  proof linear.row_stands_alone(
    basis.matrix.values(),
    basis.columns.size,
    values(found.numerators),
    found.denominator.value(),
    values(unit),
    i,
  )
  i
}
