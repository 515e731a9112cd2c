// Checks that short answers don't take as long as long ones, however many there are.
// test/short_answers.sh builds and runs this.
import big { Integer }
import lifting { Solution }
import ./timing { Rows, Wrong, compare, timed }

fn diagonal(size: Size, entry: Int) -> Rows {
  List.filled_by(size, i => List.filled_by(size, j => entry * Int(i == j)))
}

fn check_beam() {
  rows = List.filled_by(1000, i => List.filled_by(1000, j => [6, -4, 1].get((i - j).abs()) else 0))
  inverse = timed(:words, rows, diagonal(1000, 1))
  first = Solution {
    numerators: List.filled_by(1000, i => Integer.from_int((i + 1) * (1000 - i) * (1001 - i) / 2)),
    denominator: Integer.from_int(502_503),
  }

  if inverse.found.outcomes[0] != :solution(first) { fail Wrong { what: "the beam's inverse" } }
  whole = timed(:words, rows, diagonal(1000, 1001 * 1002 * 1002 * 1003 / 12))
  compare("the beam's inverse", inverse, whole, 3.0)
}

fn main() { check_beam() }
