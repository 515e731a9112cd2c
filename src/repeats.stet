// Spots the rows that repeat earlier rows, or are a small combination of them, without lifting.
// The weights are proposed modulo the prime, and then checked exactly.
import big { Integer }
import parallel
import ./basis { Basis }
import ./block { width, zero_row }
import ./factors { Factors }
import ./matrix { Matrix }
import ./prime { Prime }
import ./radix { whole_digit }
import ./total { Total }

// A sum of this many words, each times its weight, fits in an i128.
const most_terms = 1 << 32

// A digit stands for at most one fraction whose two parts are within this.
const weight_limit = 2047.0

// How many rows are looked at between one chance to stop and the next.
const batch_size = 4 * width

data Term { row: Size, weight: i32 }

// The rows so far that aren't small combinations of pivots' rows, as they are modulo the prime.
data Seen {
  // For each direction, its first row and the reciprocal of that row's leading digit.
  firsts: Map<List<i32>, (Size, F64)> = Map(),

  // For each multiple of such a row, the row that first listed it.
  listings: Map<Term, Size> = Map(),
}

// Returns the rows that it can't show to be combinations of the rows before them. It stops looking
// once there are more than `most` of those.
pub fn unexplained(basis: Basis, rows: [Size], most: Int) -> List<Size> {
  proved require every i in rows { i < basis.rows.size }
  claim every i in result { rows.has(i) }
  claim every i in rows { result.has(i) or basis.is_redundant(i) }

  inverse = basis.inverse else return copy rows
  var seen = Seen {}, rest = List<Size>()
  for batch in rows.chunks(batch_size) {
    if rest.size > most {
      rest.extend(batch)
      continue
    }

    bands = parallel.filled_by(batch.size.ceil_div(width), band => {
      not_made_of_pivots(basis, inverse.factors, batch.chunk_up_to(band, width))
    })

    rest += not_repeated(basis, inverse.factors.prime, bands.join([]), edit seen)
  }

  rest
}

// Returns the rows that don't turn out to be small combinations of the pivots' rows.
fn not_made_of_pivots(basis: Basis, factors: Factors, rows: [Size]) -> List<Size> {
  var vectors = List.filled(factors.rank.round_up(width), zero_row), rest = List<Size>()
  for lane, i in rows {
    for j, digit in row_digits(basis, i, factors.prime) { vectors[j][lane] = F32(digit) }
  }

  factors.multiply_rows(edit vectors)
  for lane, i in rows {
    var terms = List<Term>()
    for k, source in factors.order {
      if vectors[k][lane] == 0.0 { continue }
      terms.push(Term {
        row: basis.rows.pivots[source],
        weight: whole_digit(F64(vectors[k][lane])),
      })
    }

    if not is_made_of(basis, i, terms, factors.prime) { rest.push(i) }
  }

  rest
}

// Returns the rows that aren't repeats or small multiples of one that was seen before. That keeps a
// row whose weights are long from being lifted each time that it's listed.
fn not_repeated(basis: Basis, prime: Prime, rows: [Size], edit seen: Seen) -> List<Size> {
  directions =
    parallel.filled_by(rows.size, k => direction(row_digits(basis, rows[k], prime), prime))
  proposals = List.filled_by(rows.size, k => {
    (lead, digits) = directions[k]
    (first, reciprocal) =
      seen.firsts.get_or_insert_by(digits, () => (rows[k], prime.reciprocal(lead)))
    multiple = Term { row: first, weight: whole_digit(prime.radix.reduce(lead * reciprocal)) }
    listed = seen.listings.get_or_insert(multiple, rows[k])
    (rows[k], if listed < rows[k] { Term { row: listed, weight: 1 } } else { multiple })
  })

  parallel
    .filter(proposals, ((i, term)) => not is_made_of(basis, i, [term], prime))
    .map(left => left.0)
}

// Returns the first digit that isn't zero, and all the digits divided by it.
fn direction(digits: [F64], prime: Prime) -> (F64, List<i32>) {
  lead = digits.first_where(digit => digit != 0.0) else 0.0
  reciprocal = prime.reciprocal(lead)
  (lead, digits.map(digit => whole_digit(prime.radix.reduce(digit * reciprocal))))
}

// Returns a row's entries in the pivots' columns, modulo the prime.
fn row_digits(basis: Basis, i: Size, prime: Prime) -> List<F64> {
  basis.tall.matrix().row_residues(i, prime).map(residue => prime.radix.reduce(F64(residue)))
}

// Returns true if row `i` is made of earlier rows, by small fractions that have these digits.
fn is_made_of(basis: Basis, i: Size, digits: [Term], prime: Prime) -> Bool {
  if digits.size >= most_terms or digits.any(term => term.row >= i) { return false }

  var scale = 1.0
  for term in digits {
    scale *= prime.fraction(prime.radix.reduce(scale * F64(term.weight)), weight_limit).1.abs()
    if scale > weight_limit { return false }
  }

  var terms = digits.map(term => {
    Term { row: term.row, weight: whole_digit(prime.radix.reduce(scale * F64(term.weight))) }
  })

  terms.push(Term { row: i, weight: whole_digit(-scale) })
  match basis.matrix {
    :words(rows) => words_cancel(rows, terms, basis.columns.size)
    :large(rows) => large_cancel(rows, terms, basis.columns.size)
  }
}

// Returns true if the weighted rows add up to exactly zero.
fn words_cancel(rows: [List<Int>], terms: [Term], size: Size) -> Bool {
  var sums = List.filled(size, i128(0))
  for term in terms {
    for j, entry in rows[term.row] { sums[j] += i128(entry) * term.weight }
  }

  sums.all(sum => sum == 0)
}

// The same for big integers. A total has no sign, so the terms of each sign are added up apart.
fn large_cancel(rows: [List<Integer>], terms: [Term], size: Size) -> Bool {
  var sums = List.filled(size, (Total.zero(), Total.zero()))
  for term in terms {
    for j, entry in rows[term.row] {
      edit total = if (term.weight < 0) == entry.negative { sums[j].0 } else { sums[j].1 }
      total.add(u64(Int(term.weight).abs()), entry.magnitude)
    }
  }

  sums.all(((positive, negative)) => positive.to_nat() == negative.to_nat())
}
