// The exact check that a square's columns are independent, so that no null vector can be missing.
// It multiplies the inverse modulo the prime back into the square, all in integers.
import parallel
import cpu/simd512
import ./block { width, zero_row }
import ./factors { Factors }
import ./linear { Vector, column, dot, has_full_rank, has_width, is_null }
import ./matrix { Matrix, Residue }
import ./radix { whole_digit }

part proofs/independence

// How many products of two residues can be added up in an Int.
const products_per_sum = 1 << 14

spec fn widened(residues: [Residue]) -> [Int] { residues.map(residue => Int(residue)) }

// Returns true if the factors' inverse times the square is the identity, modulo their prime.
pub fn check(square: Matrix, factors: Factors) -> Bool {
  proved require square.is_square(), factors.order.size == square.size()
  claim if result {
    factors.rank == square.size() and has_full_rank(square.values(), square.size())
  }

  (size, prime) = (square.size(), factors.prime)
  if factors.rank != size { return false }
  residues = square.residues(prime)
  columns = List.filled_by(size, j => residues.map(row => row[j]))
  prove every j in 0..size {
    are_congruent(column(square.values(), j), widened(columns[j]), prime.value)
  }

  verdicts =
    parallel.filled_by(size.ceil_div(width), band => check_band(columns, band * width, factors))
  if verdicts.has(false) { return false }

  prove every k in 0..size { verdicts[k / width] and passes(columns, k, prime.value) }
  prove every k in 0..size { has_inverse_row(square.values(), k, prime.value) } by {
    inverse_row_found(square.values(), columns, k, prime.value)
  }

  proof rank_is_full(square.values(), prime.value)
  true
}

// Returns the inverse's rows from `first` on, up to a band of them.
fn inverse_rows(factors: Factors, first: Size) -> List<List<Residue>> {
  proved require first <= factors.rank, factors.rank == factors.order.size
  claim result.size == min(width, factors.rank - first)
    and every row in result { row.size == factors.rank }

  count = min(width, factors.rank - first)
  var vectors = List.filled(factors.rank.round_up(width), zero_row)
  for lane in 0..count { vectors[first + lane][lane] = 1.0 }
  factors.multiply_rows(edit vectors)

  List.filled_by(count, lane => {
    var row = List.filled(factors.rank, Residue(0))
    for i, source in factors.order {
      row[source] = Residue.of(whole_digit(F64(vectors[i][lane]))) else panic("it's a digit")
    }

    row
  })
}

// Checks a band of the inverse's rows, from `first` on. `columns` has the square's residues.
fn check_band(columns: [List<Residue>], first: Size, factors: Factors) -> Bool {
  spec modulus = factors.prime.value
  proved require first <= factors.rank,
    factors.rank == factors.order.size,
    columns.size == factors.rank
  proved require every residues in columns { residues.size == factors.rank }
  claim if result {
    every k in first..min(first + width, columns.size) { passes(columns, k, modulus) }
  }

  rows = inverse_rows(factors, first)
  for j, residues in columns {
    invariant every lane, row in rows {
      every done in 0..j { is_entry(columns, widened(row), first + lane, done, modulus) }
    }

    for lane, row in rows {
      invariant every done in 0..lane {
        is_entry(columns, widened(rows[done]), first + done, j, modulus)
      }

      if (product(residues, row) - Int(j == first + lane)) % factors.prime.value != 0 {
        return false
      }
    }
  }

  prove every k in first..min(first + width, columns.size) { passes(columns, k, modulus) }

  true
}

fn product(a: [Residue], b: [Residue]) -> i128 {
  require a.size == b.size
  claim result == dot(widened(a), widened(b), a.size)
  claim -(1 << 104) <= result <= 1 << 104

  var total: i128 = 0, start: Size = 0
  while start < a.size {
    invariant start <= a.size and total == dot(widened(a), widened(b), start)
    invariant -start * (1 << 48) <= total <= start * (1 << 48)

    end = min(start + products_per_sum, a.size)
    total += short_product(a[start..end], b[start..end])
    proof parts_add_up(a, b, start, end, end - start)
    start = end
  }

  total
}

simd fn short_product(a: [Residue], b: [Residue]) -> Int {
  require a.size == b.size, a.size <= products_per_sum
  claim result == dot(widened(a), widened(b), a.size)
  claim -a.size * (1 << 48) <= result <= a.size * (1 << 48)

  simd512.enable()
  var sum = 0
  for j in 0..a.size {
    invariant sum == dot(widened(a), widened(b), j)

    // The sum can't overflow, so the vector code needs no guard.
    invariant -j * (1 << 48) <= sum <= j * (1 << 48)

    sum += Int(a[j]) * Int(b[j])
  }

  sum
}
