// How long a matrix's entries are, which decides the fastest way to multiply it.
import big { Integer }
import parallel
import ./limbs { are_within, longest }
import ./matrix { Matrix }

// How many limbs a matrix's entries have.
pub data Lengths { longest: Size, mean: F64 }

pub fn Lengths.new(matrix: Matrix) -> Lengths {
  claim if matrix is :large(rows) {
    every row in rows { are_within(row, result.longest) }
  }

  :large(rows) = matrix else return Lengths { longest: 1, mean: 1.0 }
  parts = parallel.map(rows, row => (longest(row), limb_count(row)))
  var size: Size = 0, total = 0.0
  for part in parts { (size, total) = (max(size, part.0), total + part.1) }

  entries = F64(rows.size) * F64(rows.first()?.size else 0)
  Lengths { longest: size, mean: (total / max(entries, 1.0)).ceil() }
}

fn limb_count(row: [Integer]) -> F64 {
  var total = 0.0
  for entry in row { total += F64(entry.magnitude.limbs.size) }
  total
}

// Returns true if most of the matrix would be padding, were every entry as long as the longest.
pub fn Lengths.are_uneven(self) -> Bool { F64(@longest) > 3.0 * @mean + 6.0 }
