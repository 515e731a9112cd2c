// A square matrix's inverse modulo a prime, and all else that direct steps need of the matrix. One
// serves any number of right sides.
import big { Integer }
import parallel
import random
import ./block { width, zero_row }
import ./factors { Factors, Strip }
import ./lengths { Lengths }
import ./limbs { Reducer, are_within, prefetch }
import ./matrix { Matrix }
import ./prime { Prime }
import ./radix { Radix }
import ./subtraction { subtract_place, subtract_run }

// An entry's lowest digits, as they're stored.
pub type StoredRun = [F32; 8]

pub type Inverse {
  pub readonly factors: Factors,
  pub readonly lengths: Lengths,

  // This suits numbers that are no longer than the matrix's entries.
  pub readonly reducer: Reducer,

  // The lowest digits of a matrix of big integers. A run of places is lifted from these alone, and
  // only then are the whole entries read.
  pub readonly runs: List<List<StoredRun>>,
}
  claim every row in @runs { row.size == @size() }

pub spec fn Inverse.size(self) -> Int { @factors.order.size }

// Whether this could be the matrix that was inverted.
pub spec fn Inverse.suits(self, matrix: Matrix) -> Bool {
  matrix.size() == @size() and matrix.is_square() and (matrix is :words(_) or @runs.size == @size())
}

// If the matrix is singular modulo the prime, the factors stop at its first dependent column.
pub fn Inverse.new(matrix: Matrix, prime: Prime) -> Inverse {
  proved require matrix.is_square()
  claim result.suits(matrix)

  // A solution is the only one if the rank is full, so that's never taken on trust.
  claim if result.factors.rank == matrix.size() { solves_any_right_side returned true }

  size = matrix.size()
  lengths = Lengths(matrix)
  reducer = Reducer(prime, lengths.longest)
  runs = match matrix {
    :words(_) => List<List<StoredRun>>()

    // With `parallel.map`, a user's release would have to prove that the reducer suits any row.
    :large(rows) => parallel.filled_by(size, i => reduce_row(rows[i], reducer))
  }

  var strips = List.filled(size.ceil_div(width), Strip())
  strips.parallel_each((s, edit strip) => {
    strip = List.filled(size.round_up(width), zero_row)
    match matrix {
      :words(rows) => reduce_words(edit strip, rows, s * width, prime.radix)
      :large(_) => {
        for i, row in runs {
          for k, run in row[s * width..min(s * width + width, size)] { strip[i][k] = run[0] }
        }
      }
    }
  })

  factors = Factors(strips, size, prime)
  if factors.rank == size and not solves_any_right_side(factors, matrix) {
    panic("the inverse is wrong")
  }

  Inverse { factors, lengths, reducer, runs }
}

// Tries the factors on a right side that has nothing to do with the system, and checks their answer
// against the caller's matrix. The caller's own right side would show nothing, since a singular
// system can have solutions too. But a singular matrix reaches at most one right side in p.
fn solves_any_right_side(factors: Factors, matrix: Matrix) -> Bool {
  proved require matrix.is_square(),
    matrix.size() == factors.rank,
    factors.rank == factors.order.size

  prime = factors.prime
  var rng = random.new(prime.value)
  right = List.filled_by(matrix.size(), _ => rng.between(-prime.value / 2, prime.value / 2))
  place = factors.solve(right.map(entry => F64(entry)))

  var errors = right.map(entry => Integer.from_int(entry))
  match matrix {
    :words(rows) => subtract_place(edit errors, rows, place, prime)
    :large(rows) => subtract_run(edit errors, rows, [place], prime)
  }
}

simd fn reduce_words(edit strip: Strip, rows: [List<Int>], start: Size, radix: Radix) {
  require rows.size <= strip.size
  claim strip.size == old strip.size

  high_weight = radix.reduce(F64(1 << 40))
  for i, row in rows {
    if rows.get(i + 6) is some(later) {
      for line in 0..=width / 8 { later.prefetch(start + 8 * line) }
    }

    var entries = [0; width]
    if start + width <= row.size {
      for k in 0..width { entries[k] = row[start + k] }
    } else {
      for k in 0..width {
        entries[k] = if start + k < row.size { row[start + k] } else { 0 }
      }
    }

    edit out = strip[i]
    for k in 0..width {
      low = F64(entries[k] & ((1 << 40) - 1))
      out[k] = F32(radix.reduce(F64(entries[k] >> 40).mul_add(high_weight, low)))
    }
  }
}

simd fn reduce_row(row: [Integer], reducer: Reducer) -> List<StoredRun> {
  proved require are_within(row, reducer.size())
  claim result.size == row.size

  var runs = List.filled(row.size, [F32(0); 8])
  for j, entry in row {
    prefetch(row, j + 12)
    digits = reducer.digits(entry)
    for k in 0..8 { runs[j][k] = F32(digits[k]) }
  }

  runs
}
