// The exact check for a large system. It cuts both the matrix and the vector into layers of digits,
// and multiplies those, in bands of 32 equations on all cores.
import big { Integer }
import parallel
import ./residuals { Residuals, group, band_size }
import ./layers { Layer, count, cut_large, cut_words, value, zero_layer }
import ./matrix { Matrix, large_terms, word_terms }

part proofs/layered

const zero = Integer.from_int(0)

// The digits of a vector, in runs of `count` unknowns. The right side is one more column, whose
// unknown is minus the scale, and `last` has that one's digits.
type Unknowns { vector: [Integer], scale: read Integer, runs: List<List<Layer>>, last: List<Layer> }
  claim @runs.size == @vector.size.ceil_div(count)
  claim every run, cut in @runs { is_run(cut, @vector, run * count) and cut.size % group == 0 }
  claim value(@last, 0) == -@scale.value() and @last.size % group == 0

// Returns true if the matrix times `vector` is exactly `scale` times `right`. Returns none if the
// numbers are too long to be checked in this way.
pub fn check(matrix: Matrix, vector: [Integer], scale: Integer, right: [Integer]) -> Bool? {
  proved require matrix.size() == right.size, matrix.has_width(vector.size)
  claim if result is some(is_right) { is_right == matrix.sends(vector, scale.value(), right) }

  unknowns = Unknowns {
    vector,
    scale,
    runs: parallel.filled_by(vector.size.ceil_div(count), run => cut_run(vector, run * count)),
    last: cut_run([scale.neg()], 0),
  }

  verdicts = parallel.filled_by(
    right.size.ceil_div(band_size),
    band => check_band(matrix, band * band_size, unknowns, right),
  )
  if verdicts.has(none) { return none }

  prove every i in 0..right.size {
    if verdicts[i / band_size] == true { is_met(matrix, i, vector, scale.value(), right) }
  }

  proof all_met(matrix, vector, scale.value(), right)
  not verdicts.has(false)
}

// Returns the digits of `count` unknowns from `start` on, in whole groups of places.
fn cut_run(vector: [Integer], start: Int) -> List<Layer> {
  require 0 <= start <= vector.size
  claim is_run(result, vector, start) and result.size % group == 0

  numbers = List<read Integer>.filled_by(min(count, vector.size - start), k => vector[start + k])
  var cut = cut_large(numbers)
  size = cut.size.round_up(group)
  while cut.size < size {
    // Zeros at the top change no unknown.
    invariant cut.size <= size and is_run(cut, vector, start)

    proof layers.value_after_push(cut, zero_layer)
    cut.push(zero_layer)
  }

  cut
}

// Checks the equations from `first` on, one in each lane.
fn check_band(matrix: Matrix, first: Int, unknowns: Unknowns, right: [Integer]) -> Bool? {
  spec vector = unknowns.vector
  spec scale = unknowns.scale
  require 0 <= first <= right.size
  proved require matrix.size() == right.size
  claim if result is some(is_right) {
    is_right
      == every i in first..first + band_size { is_met(matrix, i, vector, scale.value(), right) }
  }

  var band = Residuals()
  for run, cut in unknowns.runs {
    invariant every r in 0..band_size {
      band.value(r) == terms(matrix, first + r, vector, run * count)
    }

    start = run * count
    pairs = List.filled_by(band_size, p => cut_pair(matrix, first, start + 2 * p))
    if not band.add(pairs, cut) { return none }
    prove every r in 0..band_size {
      residuals.terms(pairs, cut, r, band_size)
        == terms(matrix, first + r, vector, start + count) - terms(matrix, first + r, vector, start)
    } by {
      run_terms(matrix, first, vector, start, pairs, cut, r, band_size)
    }
  }

  // The right side takes the first column of a pair.
  column = List<read Integer>.filled_by(count, k => if k % 2 == 0 {
    right.get(first + k / 2) else zero
  } else {
    zero
  })

  pairs = [cut_large(column)]
  prove every r in 0..band_size {
    residuals.terms(pairs, unknowns.last, r, 1) == -scale.value() * number_at(right, first + r)
  }

  if not band.add(pairs, unknowns.last) { return none }
  prove every i in first..first + band_size {
    is_met(matrix, i, vector, scale.value(), right) == (band.value(i - first) == 0)
  }

  band.are_zero()
}

// Returns the digits of the band's entries in two neighboring columns. Those outside the matrix are
// zero.
fn cut_pair(matrix: Matrix, first: Int, column: Int) -> List<Layer> {
  require 0 <= first <= 1 << 56, 0 <= column <= 1 << 57
  claim is_pair(result, matrix, first, column)

  match matrix {
    :words(rows) => {
      var words = [0; count]
      for r in 0..band_size {
        invariant every k in 0..count {
          words[k] == if k < 2 * r { entry(matrix, first + k / 2, column + k % 2) } else { 0 }
        }

        row = rows.get(first + r) else continue
        (words[2 * r], words[2 * r + 1]) = (row.get(column) else 0, row.get(column + 1) else 0)
      }

      cut_words(words)
    }
    :large(rows) => cut_large(
      List<read Integer>.filled_by(
        count,
        k => rows.get(first + k / 2)?.get(column + k % 2) else zero,
      )
    )
  }
}
