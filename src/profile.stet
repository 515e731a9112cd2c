// Finds where a system of any shape has its pivots and its contradictions, modulo a prime.
//
// That's only a proposal. An unlucky prime makes a row or a column look like a combination of
// earlier ones, or hides a contradiction.
import parallel
import cpu/simd512
import ./matrix { Matrix, values_have_width }
import ./prime { Prime }
import ./radix { Radix, products_per_carry }
import ./split { Split }

const batch_size = 32

pub data Profile {
  // A row or a column has a pivot if it isn't a combination of earlier ones. Where the pivots' rows
  // and columns cross, they make a square that has an inverse.
  rows: Split,
  columns: Split,

  // For each right side, the first equation that can't hold together with those before it.
  conflicts: List<Size?>,
}

// A row whose first digit that isn't zero is a 1 in this column. `digits` starts there.
data Pivot { column: Size, digits: List<F32> }

// Whether the pivots' rows all end at this column.
spec fn end_at(pivots: [Pivot], end: Int) -> Bool {
  every pivot in pivots {
    pivot.column < end and pivot.column + pivot.digits.size == end
  }
}

// Each row of `rights` is a right side.
pub fn Profile.new(matrix: Matrix, unknowns: Size, rights: Matrix, prime: Prime) -> Profile {
  proved require matrix.has_width(unknowns), rights.has_width(matrix.size())
  claim result.rows.size == matrix.size() and result.columns.size == unknowns
  claim result.conflicts.size == rights.size()

  var is_pivot_row = List.filled(matrix.size(), false)
  var is_pivot_column = List.filled(unknowns, false)
  var conflicts = List<Size?>.filled(rights.size(), none), pivots = List<Pivot>()
  (residues, right_residues) = (matrix.residues(prime), rights.residues(prime))
  spec width = unknowns + rights.size()
  proof values_have_width(matrix, unknowns)
  proof values_have_width(rights, matrix.size())
  prove every row in residues { row.size == unknowns }
  prove every right in right_residues { right.size == matrix.size() }
  for first in 0..matrix.size() by batch_size {
    invariant end_at(pivots, width) and conflicts.size == rights.size()

    // The pivots so far are taken off a batch of rows on all cores, and its own then one by one.
    known = pivots.size
    batch = parallel.filled_by(min(batch_size, matrix.size() - first), at => {
      // The right sides are more columns, which never have a pivot.
      var row = residues[first + at].map(residue => F64(residue))
        + right_residues.map(right => F64(right[first + at]))
      eliminate(edit row, pivots, prime.radix)
      row
    })

    prove every row in batch { row.size == width }
    for at, cleared in take batch {
      invariant end_at(pivots, width) and known <= pivots.size and conflicts.size == rights.size()

      var row = cleared
      eliminate(edit row, pivots[known..], prime.radix)
      if row[..unknowns].find_where(digit => digit != 0.0) is some(column) {
        pivots.push(Pivot { column, digits: leading_with_one(row[column..], prime) })
        (is_pivot_row[first + at], is_pivot_column[column]) = (true, true)
        continue
      }

      for k, edit conflict in conflicts {
        if conflict is none and row[unknowns + k] != 0.0 { conflict = first + at }
      }
    }
  }

  Profile { rows: Split(is_pivot_row), columns: Split(is_pivot_column), conflicts }
}

// Takes multiples of the pivots' rows off a row, until it's zero in their columns.
simd fn eliminate(edit row: [F64], pivots: [Pivot], radix: Radix) {
  proved require end_at(pivots, row.size)

  simd512.enable()
  for edit digit in row { digit = radix.reduce(digit) }
  for start in 0..pivots.size by products_per_carry {
    for pivot in pivots[start..min(start + products_per_carry, pivots.size)] {
      scale = -radix.reduce(row[pivot.column])
      if scale == 0.0 { continue }
      edit rest = row[pivot.column..]
      for j, digit in pivot.digits { rest[j] = F64(digit).mul_add(scale, rest[j]) }
    }

    for edit digit in row { digit = radix.reduce(digit) }
  }
}

simd fn leading_with_one(digits: [F64], prime: Prime) -> List<F32> {
  require digits.size > 0
  claim result.size == digits.size

  reciprocal = prime.reciprocal(digits[0])
  var scaled = List.filled(digits.size, F32(0))
  for j, digit in digits { scaled[j] = F32(prime.radix.reduce(digit * reciprocal)) }
  scaled
}
