// Times several kinds of system. The argument is the number of equations, which is 500 by default.
import lifting { Answer }
import random
import ./timing { print_best }
import ../support/inputs { random_integers, random_words }

const runs = 3

fn describe(answer: Answer) -> Text {
  match answer {
    :unique(solution) => "a denominator of {solution.denominator.magnitude.bit_length()} bits"
    :singular(_) => "singular"
  }
}

fn time_all(size: Size) {
  var rng = random.new(1)
  right = random_words(edit rng, size, 10)
  for bits in [10, 32, 62] {
    dense = List.filled_by(size, _ => random_words(edit rng, size, bits))
    print_best("{bits}-bit entries", runs, () => lifting.solve(dense, right), describe)
  }

  var rows = List.filled_by(size, _ => random_words(edit rng, size, 10))
  sums = rows.map(row => row.sum())
  print_best("10-bit, a small answer", runs, () => lifting.solve(rows, sums), describe)

  rows[size - 1] = rows[0]
  print_best("10-bit, a repeated row", runs, () => lifting.solve(rows, right), describe)

  large = List.filled_by(size, _ => random_integers(edit rng, size, 128))
  large_right = random_integers(edit rng, size, 128)
  print_best("128-bit entries", runs, () => lifting.solve_big(large, large_right), describe)
}

fn main() -> u8 {
  size = match Env.args() {
    [] => 500
    [word] if word.to_int() is some(n) and Size.of(n) is some(count) and count >= 2 => count
    else => {
      Log.line("usage: bench [number of equations, at least 2]")
      return 2
    }
  }

  time_all(size)
  0
}
