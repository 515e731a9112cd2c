// Times `solve_all` for the checks that compare one system's wait with another's. Those run on one
// core and count its own time, so that other programs on the machine matter little.
import lifting { Solutions }
import unix { Process }
import ./wrong { Wrong }
import ../support/inputs { Rows, enlarged }

pub type Call = words | big

pub data Timed { found: Solutions, seconds: F64 }

pub fn timed(call: Call, rows: Rows, rights: Rows) -> Timed {
  match call {
    :words => time(() => lifting.solve_all(rows, rows[0].size, rights))
    :big => {
      (big_rows, big_rights) = (enlarged(rows), enlarged(rights))
      time(() => lifting.solve_all_big(big_rows, rows[0].size, big_rights))
    }
  }
}

// Takes the better of two runs, unless one is long enough to be steady.
fn time<E>(solve: fn() -> Solutions fails E) -> Timed fails E {
  first = time_once(solve)
  if first.seconds > 1.0 { return first }
  second = time_once(solve)
  if first.seconds < second.seconds { first } else { second }
}

fn time_once<E>(solve: fn() -> Solutions fails E) -> Timed fails E {
  start = Process.read_clock(:thread)
  found = solve()
  Timed { found, seconds: F64(Process.read_clock(:thread) - start) / 1e9 }
}

// Fails if a call took more than `most` times as long as the one that it's measured by.
pub fn compare(title: Str, call: Timed, measure: Timed, most: F64) {
  ratio = call.seconds / measure.seconds
  line = "{title}: {call.seconds.to_fixed(3)} s, which is {ratio.to_fixed(1)} times as long"
  if ratio > most { fail Wrong { what: line } }
  Console.print(line)
}
