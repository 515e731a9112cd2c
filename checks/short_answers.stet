// Checks that short answers don't take as long as long ones, however many there are.
// test/short_answers.sh builds and runs this.
import big { Integer }
import lifting { Solution }
import random
import ./timing { Call, Timed, compare, timed }
import ./wrong { Wrong }
import ../support/inputs { Rows, beam, diagonal, limit_for, random_rows }

fn check_beam() {
  rows = beam(1000)
  inverse = timed(:words, rows, diagonal(1000, 1))
  first = Solution {
    numerators: List.filled_by(1000, i => Integer.from_int((i + 1) * (1000 - i) * (1001 - i) / 2)),
    denominator: Integer.from_int(502_503),
  }

  if inverse.found.outcomes[0] != :solution(first) { fail Wrong { what: "the beam's inverse" } }
  whole = timed(:words, rows, diagonal(1000, 1001 * 1002 * 1002 * 1003 / 12))
  compare("the beam's inverse", inverse, whole, 3.0)
}

// Which part of the answer has the short fractions.
type Role = solutions | null_vectors | contradictions

const size = 384

fn transposed(rows: Rows) -> Rows { List.filled_by(rows[0].size, j => rows.map(row => row[j])) }

// Returns `dense` times a matrix that has random 10-bit blocks on its diagonal. The columns of
// `dense` are then combinations of the product's, by fractions of about 10 bits for each of a
// block's rows.
fn times_blocks(edit rng: random.Rng, dense: Rows, block: Size) -> Rows {
  columns = random_rows(edit rng, size, block, limit_for(10))
  dense.map(row => List.filled_by(size, j => {
    List.filled_by(block, k => row[j - j % block + k] * columns[j][k]).sum()
  }))
}

fn solve(call: Call, role: Role, rows: Rows, rights: Rows) -> Timed {
  all_columns = transposed(rows) + rights
  match role {
    :solutions => timed(call, rows, rights)
    :null_vectors => timed(call, transposed(all_columns), [])
    :contradictions => timed(call, all_columns, diagonal(all_columns.size, 1)[size..])
  }
}

// Makes the fractions up to half as long again, from 20 bits to 320, and compares each time with
// the one before.
fn check_drawn(edit rng: random.Rng, call: Call, role: Role, count: Size) {
  dense = random_rows(edit rng, size, size, limit_for(rng.between(2, 48)))
  rights = copy transposed(dense)[..count]
  var shorter = solve(call, role, times_blocks(edit rng, dense, 2), rights)
  for block in [3, 4, 6, 8, 12, 16, 24, 32] {
    longer = solve(call, role, times_blocks(edit rng, dense, block), rights)
    compare("{call}, {count} {role}, blocks of {block}", longer, shorter, 4.0)
    shorter = longer
  }
}

fn main() {
  var rng = random.new(1)
  for role in Role.all { check_drawn(edit rng, :words, role, rng.between(150, 250)) }
  for count in [1, 8, 64] {
    for call in Call.all { check_drawn(edit rng, call, :solutions, count) }
  }

  check_beam()
}
