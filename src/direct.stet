// Lifting straight from the caller's matrix and the factors of its inverse.
//
// A step is slower than a folded one, but there's nothing to prepare. So it suits a small answer.
import big { Integer }
import parallel
import random
import ./block { width, zero_row }
import ./factors { Factors, Strip }
import ./lengths { Lengths }
import ./limbs { Reducer, Run, are_within, longest, prefetch, run_size }
import ./matrix { Matrix }
import ./prime { Prime, rows_per_task }
import ./radix { Radix, products_per_carry }
import ./subtraction { subtract_place, subtract_run }

// An entry's lowest digits, as they're stored.
type StoredRun = [F32; 8]

pub type Direct {
  pub readonly factors: Frozen<Factors>,
  pub readonly lengths: Lengths,

  // For each equation, the right side minus the left, divided by p once for each place so far.
  pub readonly errors: List<Integer>,
  reducer: Reducer,

  // The lowest digits of a matrix of big integers. A run of places is lifted from these alone, and
  // only then are the whole entries read.
  runs: Frozen<List<List<StoredRun>>>,
}
  claim @errors.size == @factors.order.size
  claim every row in @runs { row.size == @errors.size }

// Whether this could be the matrix that's being lifted from.
pub spec fn Direct.suits(self, matrix: Matrix) -> Bool {
  matrix.size() == @errors.size
    and matrix.is_square()
    and (matrix is :words(_) or @runs.size == @errors.size)
}

// Inverts a square matrix modulo the prime. If it's singular there, the right side is replaced by
// the first dependent column, negated.
pub fn Direct.new(matrix: Matrix, right: [Integer], prime: Prime) -> Direct {
  proved require matrix.size() == right.size, matrix.is_square()
  claim result.suits(matrix)

  // A solution is the only one if the rank is full, so that's never taken on trust.
  claim if result.factors.rank == right.size { solves_any_right_side returned true }

  size = right.size
  lengths = Lengths(matrix)
  reducer = Reducer(prime, lengths.longest)
  runs = match matrix {
    :words(_) => List<List<StoredRun>>()

    // With `parallel.map`, a user's release would have to prove that the reducer suits any row.
    :large(rows) => parallel.filled_by(size, i => reduce_row(rows[i], reducer))
  }

  var strips = List.filled(size.ceil_div(width), Strip())
  strips.parallel_each((s, edit strip) => {
    strip = List.filled(size.round_up(width), zero_row)
    match matrix {
      :words(rows) => reduce_words(edit strip, rows, s * width, prime.radix)
      :large(_) => {
        for i, row in runs {
          for k, run in row[s * width..min(s * width + width, size)] { strip[i][k] = run[0] }
        }
      }
    }
  })

  factors = Factors(strips, size, prime)
  errors = if factors.rank == size {
    if not solves_any_right_side(factors, matrix) { panic("the inverse is wrong") }
    copy right
  } else {
    matrix.column(factors.rank).map(entry => entry.neg())
  }

  Direct { factors: Frozen.of(factors), lengths, errors, reducer, runs: Frozen.of(runs) }
}

// Returns one that solves for another right side, and shares this one's inverse.
pub fn Direct.with_right(self, take right: List<Integer>) -> Direct {
  proved require right.size == @errors.size
  claim every matrix: Matrix {
    if @suits(matrix) { result.suits(matrix) }
  }

  Direct { ..self, errors: right }
}

// Tries the factors on a right side that has nothing to do with the system, and checks their answer
// against the caller's matrix. The caller's own right side would show nothing, since a singular
// system can have solutions too. But a singular matrix reaches at most one right side in p.
fn solves_any_right_side(factors: Factors, matrix: Matrix) -> Bool {
  proved require matrix.is_square(),
    matrix.size() == factors.rank,
    factors.rank == factors.order.size

  prime = factors.prime
  var rng = random.new(prime.value)
  right = List.filled_by(matrix.size(), _ => rng.between(-prime.value / 2, prime.value / 2))
  place = factors.solve(right.map(entry => F64(entry)))

  var errors = right.map(entry => Integer.from_int(entry))
  match matrix {
    :words(rows) => subtract_place(edit errors, rows, place, prime)
    :large(rows) => subtract_run(edit errors, rows, [place], prime)
  }
}

simd fn reduce_words(edit strip: Strip, rows: [List<Int>], start: Size, radix: Radix) {
  require rows.size <= strip.size
  claim strip.size == old strip.size

  high_weight = radix.reduce(F64(1 << 40))
  for i, row in rows {
    if rows.get(i + 6) is some(later) {
      for line in 0..=width / 8 { later.prefetch(start + 8 * line) }
    }

    var entries = [0; width]
    if start + width <= row.size {
      for k in 0..width { entries[k] = row[start + k] }
    } else {
      for k in 0..width {
        entries[k] = if start + k < row.size { row[start + k] } else { 0 }
      }
    }

    edit out = strip[i]
    for k in 0..width {
      low = F64(entries[k] & ((1 << 40) - 1))
      out[k] = F32(radix.reduce(F64(entries[k] >> 40).mul_add(high_weight, low)))
    }
  }
}

simd fn reduce_row(row: [Integer], reducer: Reducer) -> List<StoredRun> {
  proved require are_within(row, reducer.size())
  claim result.size == row.size

  var runs = List.filled(row.size, [F32(0); 8])
  for j, entry in row {
    prefetch(row, j + 12)
    digits = reducer.digits(entry)
    for k in 0..8 { runs[j][k] = F32(digits[k]) }
  }

  runs
}

// Returns one or more new places, each with a digit of every unknown. Returns none if some equation
// can't be met there. That shows that the prime was unlucky: it made an equation look like a
// combination of the others, which it isn't.
pub fn Direct.lift(edit self, matrix: Matrix) -> List<List<F64>>? {
  proved require @suits(matrix)
  claim @suits(matrix) and identical(@factors, old @factors)
  claim if result is some(places) { 0 < places.size <= run_size }
  claim if result is some(places) {
    every place in places { place.size == @factors.rank }
  }

  prime = @factors.prime

  // An error may be longer than the entries, and may grow by a limb.
  limbs = longest(@errors)
  if limbs > @reducer.size() { @reducer = Reducer(prime, limbs) }
  errors = lowest_digits(@errors, @reducer)
  match matrix {
    :words(rows) => {
      place = @factors.solve(errors.map(digits => digits[0]))
      is_met = subtract_place(edit @errors, rows, place, prime)
      if is_met { [place] } else { none }
    }
    :large(rows) => {
      places = @lift_run(errors)
      is_met = subtract_run(edit @errors, rows, places, prime)
      if is_met { places } else { none }
    }
  }
}

simd fn lowest_digits(numbers: [Integer], reducer: Reducer) -> List<Run> {
  proved require are_within(numbers, reducer.size())
  claim result.size == numbers.size

  var runs = List.filled(numbers.size, [0.0; 8])
  for i, n in numbers { runs[i] = reducer.digits(n) }
  runs
}

// Lifts a run of places, from the lowest digits of the errors and of the matrix.
fn Direct.lift_run(self, take errors: List<Run>) -> List<List<F64>> {
  proved require errors.size == @errors.size, @runs.size == @errors.size
  claim result.size == run_size and every place in result { place.size == @factors.rank }

  var places = List<List<F64>>()
  loop {
    decreases run_size - places.size

    place = @factors.solve(errors.map(digits => digits[0]))
    places.push(place)
    if places.size == run_size { return places }
    errors.parallel_chunks(rows_per_task(4 * place.size), (first, edit chunk) => {
      for i, edit error in chunk {
        advance(edit error, @runs[first + i][..place.size], place, @factors.prime.radix)
      }
    })
  }
}

// Takes a row times the digits off an error, and drops the error's lowest place.
simd fn advance(edit error: Run, row: [StoredRun], digits: [F64], radix: Radix) {
  require row.size == digits.size

  var rest = copy error
  for start in 0..row.size by 4 * (products_per_carry - 3) {
    var sums = [[0.0; 8]; 4], at = start
    end = min(start + 4 * (products_per_carry - 3), row.size)
    while at + 4 <= end {
      (entries, weights) = (row[at..][..4], digits[at..][..4])
      for s in 0..4 {
        for k in 0..8 {
          sums[s][k] = F64(entries[s][k]).mul_add(weights[s], sums[s][k])
        }
      }

      at += 4
    }

    for j in at..end {
      for k in 0..8 { sums[0][k] = F64(row[j][k]).mul_add(digits[j], sums[0][k]) }
    }

    for s in 0..4 {
      radix.carry_within(edit sums[s])
      for k in 0..8 { rest[k] -= sums[s][k] }
    }
  }

  radix.carry_within(edit rest)
  for k in 0..8 {
    error[k] = if k < 7 { rest[k + 1] } else { 0.0 }
  }
}
