// Spots the rows that repeat earlier rows, or are a small combination of them, without lifting.
// The weights are proposed modulo the prime, and then checked exactly.
import big { Integer }
import parallel
import ./basis { Basis }
import ./block { width, zero_row }
import ./factors { Factors }
import ./linear { Vector, column, dot, has_width }
import ./matrix { Matrix }
import ./prime { Prime }
import ./radix { whole_digit }
import ./total { SignedTotal }

part proofs/repeats

// A sum of this many words, each times its weight, fits in an i128.
const most_terms = 1 << 32

// A digit stands for at most one fraction whose two parts are within this.
const weight_limit = 2047.0

// How many rows are looked at between one chance to stop and the next.
const batch_size = 4 * width

data Term { row: Size, weight: i32 }

// The rows so far that aren't small combinations of pivots' rows, as they are modulo the prime.
data Seen {
  // For each direction, its first row and the reciprocal of that row's leading digit.
  firsts: Map<List<i32>, (Size, F64)> = Map(),

  // For each multiple of such a row, the row that first listed it.
  listings: Map<Term, Size> = Map(),
}

// Returns the rows that it can't show to be combinations of the rows before them. It stops looking
// once there are more than `most` of those.
pub fn unexplained(basis: Basis, rows: [Size], most: Int) -> List<Size> {
  proved require every i in rows { i < basis.rows.size }
  claim every i in result { rows.has(i) }
  claim every i in rows { result.has(i) or basis.is_redundant(i) }

  inverse = basis.inverse else return copy rows
  var seen = Seen {}, verdicts = List<Bool>(), misses = 0
  for start in 0..rows.size by batch_size {
    invariant misses <= start and verdicts.size == start and are_true(verdicts, basis, rows)

    if misses > most { break }
    batch = rows[start..].first_items(batch_size)
    var found = are_made_of_pivots(basis, inverse.factors, batch)
    mark_repeats(basis, inverse.factors.prime, batch, edit found, edit seen)
    misses += found.count(is_explained => not is_explained)
    verdicts.append(found)
  }

  left_open(rows, verdicts)
}

// Returns the rows whose verdict is false, and those that come after the last verdict.
pub fn left_open(rows: [Size], verdicts: [Bool]) -> List<Size> {
  claim every i in result { rows.has(i) }
  claim every k, i in rows { result.has(i) or (k < verdicts.size and verdicts[k]) }

  var open = List<Size>()
  for k, i in rows {
    if k >= verdicts.size or not verdicts[k] { open.push(i) }
  }

  open
}

// Returns which rows turn out to be small combinations of the pivots' rows.
fn are_made_of_pivots(basis: Basis, factors: Factors, rows: [Size]) -> List<Bool> {
  proved require factors.order.size == basis.rows.pivots.size, factors.rank == factors.order.size
  proved require every i in rows { i < basis.rows.size }
  claim result.size == rows.size and are_true(result, basis, rows)

  bands = parallel.filled_by(
    rows.size.ceil_div(width),
    band => weights_of_pivots(basis, factors, rows.chunk_up_to(band, width)),
  )
  parallel.filled_by(
    rows.size,
    k => is_made_of(basis, rows[k], bands[k / width][k % width], factors.prime),
  )
}

// Returns the pivots' weights in each of a band of rows, modulo the prime.
fn weights_of_pivots(basis: Basis, factors: Factors, rows: [Size]) -> List<List<Term>> {
  proved require factors.order.size == basis.rows.pivots.size, factors.rank == factors.order.size
  proved require rows.size <= width, every i in rows { i < basis.rows.size }
  claim result.size == rows.size

  var vectors = List.filled(factors.rank.round_up(width), zero_row)
  for lane, i in rows {
    for j, digit in row_digits(basis, i, factors.prime) { vectors[j][lane] = F32(digit) }
  }

  factors.multiply_rows(edit vectors)
  List.filled_by(rows.size, lane => {
    var terms = List<Term>()
    for k, source in factors.order {
      weight = whole_digit(F64(vectors[k][lane]))
      if weight != 0 { terms.push(Term { row: basis.rows.pivots[source], weight }) }
    }

    terms
  })
}

// Also marks the rows that are repeats or small multiples of one that was seen before. That keeps a
// row whose weights are long from being lifted each time that it's listed.
fn mark_repeats(basis: Basis, prime: Prime, rows: [Size], edit verdicts: [Bool], edit seen: Seen) {
  proved require verdicts.size == rows.size,
    are_true(verdicts, basis, rows),
    every i in rows { i < basis.rows.size }
  claim are_true(verdicts, basis, rows)

  for k, i in rows {
    if verdicts[k] { continue }
    (lead, digits) = direction(row_digits(basis, i, prime), prime)
    (first, reciprocal) = seen.firsts.get_or_insert_by(digits, () => (i, prime.reciprocal(lead)))
    multiple = Term { row: first, weight: whole_digit(prime.radix.reduce(lead * reciprocal)) }
    listed = seen.listings.get_or_insert(multiple, i)
    term = if listed < i { Term { row: listed, weight: 1 } } else { multiple }
    verdicts[k] = is_made_of(basis, i, [term], prime)
  }
}

// Returns the first digit that isn't zero, and all the digits divided by it.
fn direction(digits: [F64], prime: Prime) -> (F64, List<i32>) {
  lead = digits.first_where(digit => digit != 0.0) else 0.0
  reciprocal = prime.reciprocal(lead)
  (lead, digits.map(digit => whole_digit(prime.radix.reduce(digit * reciprocal))))
}

// Returns a row's entries in the pivots' columns, modulo the prime.
fn row_digits(basis: Basis, i: Size, prime: Prime) -> List<F64> {
  proved require i < basis.rows.size
  claim result.size == basis.rows.pivots.size

  basis.tall.matrix().row_residues(i, prime).map(residue => prime.radix.reduce(F64(residue)))
}

// Returns true if row `i` is made of earlier rows, by small fractions that have these digits.
fn is_made_of(basis: Basis, i: Size, digits: [Term], prime: Prime) -> Bool {
  proved require i < basis.rows.size
  claim if result { basis.is_redundant(i) }

  if digits.size >= most_terms or digits.any(term => term.row >= i) { return false }

  var scale = 1.0
  for term in digits {
    scale *= prime.fraction(prime.radix.reduce(scale * F64(term.weight)), weight_limit).1.abs()
    if scale > weight_limit { return false }
  }

  var terms = digits.map(term => {
    Term { row: term.row, weight: whole_digit(prime.radix.reduce(scale * F64(term.weight))) }
  })

  terms.push(Term { row: i, weight: whole_digit(-scale) })
  if terms[digits.size].weight == 0 or not cancel(basis.matrix, terms, basis.columns.size) {
    return false
  }

  proof last_term_depends(basis.matrix.values(), basis.columns.size, terms, i)
  true
}

// Returns true if the weighted rows add up to exactly zero.
fn cancel(matrix: Matrix, terms: [Term], size: Size) -> Bool {
  proved require matrix.has_width(size),
    terms.size <= most_terms,
    every term in terms { term.row < matrix.size() }
  claim if result {
    every j in 0..size { sum_at(matrix.values(), terms, terms.size, j) == 0 }
  }

  match matrix {
    :words(rows) => {
      var sums = List.filled(size, i128(0))
      for at, term in terms {
        invariant sums.size == size and every j, sum in sums {
          sum == sum_at(matrix.values(), terms, at, j) and -at * (1 << 94) <= sum <= at * (1 << 94)
        }

        add_words(edit sums, rows[term.row], term.weight)
      }

      sums.all(sum => sum == 0)
    }
    :large(rows) => {
      var sums = List.filled(size, SignedTotal.zero())
      for at, term in terms {
        invariant sums.size == size
          and every j, sum in sums { sum.value() == sum_at(matrix.values(), terms, at, j) }

        add_large(edit sums, rows[term.row], term.weight)
      }

      sums.all(sum => sum.is_zero())
    }
  }
}

fn add_words(edit sums: [i128], row: [Int], weight: i32) {
  require sums.size == row.size
  proved require every sum in sums { -(1 << 126) <= sum <= 1 << 126 }
  claim every j, sum in sums {
    sum == (old sums)[j] + weight * row[j] and -(1 << 94) <= sum - (old sums)[j] <= 1 << 94
  }

  for j, edit sum in sums { sum += i128(row[j]) * weight }
}

fn add_large(edit sums: [SignedTotal], row: [Integer], weight: i32) {
  require sums.size == row.size
  claim every j, sum in sums {
    sum.value() == (old sums)[j].value() + weight * row[j].value()
  }

  for j, edit sum in sums { sum.add(weight, row[j]) }
}
