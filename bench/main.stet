// Times several kinds of system. The argument is the number of equations, which is 500 by default.
import big { Integer, Nat }
import lifting { Answer }
import random

fn random_numbers(edit rng: random.Rng, count: Size, bits: Int) -> List<Int> {
  List.filled_by(count, _ => rng.between(-(1 << (bits - 1)), (1 << (bits - 1)) - 1))
}

fn random_rows(edit rng: random.Rng, size: Size, bits: Int) -> List<List<Int>> {
  List.filled_by(size, _ => random_numbers(edit rng, size, bits))
}

fn random_integers(edit rng: random.Rng, count: Size, bytes: Size) -> List<Integer> {
  List.filled_by(count, _ => {
    Integer.from_sign_and_magnitude(rng.chance(0.5), Nat.from_bytes(rng.bytes(bytes)))
  })
}

fn describe(answer: Answer) -> Text {
  match answer {
    :unique(solution) => "a denominator of {solution.denominator.magnitude.bit_length()} bits"
    :singular(_) => "singular"
  }
}

// Prints the best of three runs.
fn time<E>(title: Str, solve: fn() -> Answer fails E) fails E {
  var times = List<Duration>(), outcome = ""
  for _ in 0..3 {
    start = Clock.monotonic()
    answer = solve()
    times.push(Clock.monotonic() - start)
    outcome = describe(answer)
  }

  best = times.min() else panic("there are three")
  millis = (best.float_seconds() * 1000.0).to_fixed(1)
  Console.print("{title.pad_end(28)}{millis.pad_start(9)} ms   {outcome}")
}

fn time_all(size: Size) {
  var rng = random.new(1)
  right = random_numbers(edit rng, size, 10)
  for bits in [10, 32, 62] {
    dense = random_rows(edit rng, size, bits)
    time("{bits}-bit entries", () => lifting.solve(dense, right))
  }

  var rows = random_rows(edit rng, size, 10)
  sums = rows.map(row => row.sum())
  time("10-bit, a small answer", () => lifting.solve(rows, sums))

  rows[size - 1] = rows[0]
  time("10-bit, a repeated row", () => lifting.solve(rows, right))

  large = List.filled_by(size, _ => random_integers(edit rng, size, 16))
  large_right = random_integers(edit rng, size, 16)
  time("128-bit entries", () => lifting.solve_big(large, large_right))
}

fn main() -> u8 {
  size = match Env.args() {
    [] => 500
    [word] if word.to_int() is some(n) and Size.of(n) is some(count) and count >= 2 => count
    else => {
      Log.line("usage: bench [number of equations, at least 2]")
      return 2
    }
  }

  time_all(size)
  0
}
