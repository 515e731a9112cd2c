// Lifting straight from the caller's matrix and the factors of its inverse.
//
// A step is slower than a folded one, but there's nothing to prepare. So it suits a small answer.
import big { Integer }
import ./inverse { Inverse, StoredRun }
import ./limbs { Reducer, Run, are_within, longest, run_size }
import ./matrix { Matrix }
import ./prime { Unlucky, rows_per_task }
import ./radix { Radix, products_per_carry }
import ./subtraction { subtract_place, subtract_run }

// One right side that's being lifted from an inverse.
pub type Direct {
  pub readonly inverse: Frozen<Inverse>,

  // For each equation, the right side minus the left, divided by p once for each place so far.
  pub readonly errors: List<Integer>,
  reducer: Reducer,
}
  claim @errors.size == @inverse.size()

pub fn Direct.new(take inverse: Frozen<Inverse>, right: [Integer]) -> Direct {
  proved require right.size == inverse.size()
  claim identical(result.inverse, inverse)

  Direct { inverse, errors: right, reducer: inverse.reducer }
}

// Returns one or more new places, each with a digit of every unknown. Fails if some equation can't
// be met there, since the prime has then made it look like a combination of the others.
pub fn Direct.lift(edit self, matrix: Matrix) -> List<List<F64>> fails Unlucky {
  proved require @inverse.suits(matrix)
  claim identical(@inverse, old @inverse)
  claim if succeeds { 0 < result.size <= run_size }
  claim if succeeds {
    every place in result { place.size == @inverse.factors.rank }
  }

  prime = @inverse.factors.prime

  // An error may be longer than the entries, and may grow by a limb.
  limbs = longest(@errors)
  if limbs > @reducer.size() { @reducer = Reducer(prime, limbs) }
  errors = lowest_digits(@errors, @reducer)
  match matrix {
    :words(rows) => {
      place = @inverse.factors.solve(errors.map(digits => digits[0]))
      if not subtract_place(edit @errors, rows, place, prime) { fail Unlucky {} }
      [place]
    }
    :large(rows) => {
      places = @lift_run(errors)
      if not subtract_run(edit @errors, rows, places, prime) { fail Unlucky {} }
      places
    }
  }
}

simd fn lowest_digits(numbers: [Integer], reducer: Reducer) -> List<Run> {
  proved require are_within(numbers, reducer.size())
  claim result.size == numbers.size

  var runs = List.filled(numbers.size, [0.0; 8])
  for i, n in numbers { runs[i] = reducer.digits(n) }
  runs
}

// Lifts a run of places, from the lowest digits of the errors and of the matrix.
fn Direct.lift_run(self, take errors: List<Run>) -> List<List<F64>> {
  proved require errors.size == @errors.size, @inverse.runs.size == @errors.size
  claim result.size == run_size and every place in result { place.size == @inverse.factors.rank }

  var places = List<List<F64>>()
  loop {
    decreases run_size - places.size

    place = @inverse.factors.solve(errors.map(digits => digits[0]))
    places.push(place)
    if places.size == run_size { return places }
    errors.parallel_chunks(rows_per_task(4 * place.size), (first, edit chunk) => {
      for i, edit error in chunk {
        advance(
          edit error,
          @inverse.runs[first + i][..place.size],
          place,
          @inverse.factors.prime.radix,
        )
      }
    })
  }
}

// Takes a row times the digits off an error, and drops the error's lowest place.
simd fn advance(edit error: Run, row: [StoredRun], digits: [F64], radix: Radix) {
  require row.size == digits.size

  var rest = copy error
  for start in 0..row.size by 4 * (products_per_carry - 3) {
    var sums = [[0.0; 8]; 4], at = start
    end = min(start + 4 * (products_per_carry - 3), row.size)
    while at + 4 <= end {
      (entries, weights) = (row[at..][..4], digits[at..][..4])
      for s in 0..4 {
        for k in 0..8 {
          sums[s][k] = F64(entries[s][k]).mul_add(weights[s], sums[s][k])
        }
      }

      at += 4
    }

    for j in at..end {
      for k in 0..8 { sums[0][k] = F64(row[j][k]).mul_add(digits[j], sums[0][k]) }
    }

    for s in 0..4 {
      radix.carry_within(edit sums[s])
      for k in 0..8 { rest[k] -= sums[s][k] }
    }
  }

  radix.carry_within(edit rest)
  for k in 0..8 {
    error[k] = if k < 7 { rest[k + 1] } else { 0.0 }
  }
}
