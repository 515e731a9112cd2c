// Times a random dense system with no guess, and with right and wrong ones. The arguments are the
// number of equations and the bits in an entry, which are 1,000 and 62 by default.
import big { Integer, Nat }
import lifting { Answer, Solution }
import random

data Changed { title: Text }

// Returns numbers that fit in this many bits, counting the sign.
fn random_integers(edit rng: random.Rng, count: Size, bits: Size) -> List<Integer> {
  List.filled_by(count, _ => {
    magnitude = Nat.from_bytes(rng.bytes(bits.ceil_div(8))).low_bits(bits - 1)
    Integer.from_sign_and_magnitude(rng.chance(0.5), magnitude)
  })
}

fn scaled(solution: Solution, factor: Integer) -> Solution {
  Solution {
    numerators: solution.numerators.map(n => n.mul(factor)),
    denominator: solution.denominator.mul(factor),
  }
}

// Prints the best of seven runs for each guess, and fails if one changes the answer.
fn time_guesses(solve: fn(read Solution?) -> Answer fails lifting.ShapeError) {
  expected = solve(none)
  :unique(solution) = expected else panic("a random matrix is seldom singular")
  var nearly = copy solution
  nearly.numerators[0] = nearly.numerators[0].add_int(1)
  guesses: List<(Text, Solution?)> = [
    ("no guess", none),
    ("a right guess", solution),
    ("the same, times -6", scaled(solution, Integer.from_int(-6))),
    ("the same, twice as long", scaled(solution, solution.denominator)),
    ("a guess that's off by one", nearly),
  ]

  for (title, guess) in guesses {
    var times = List<Duration>()
    for _ in 0..7 {
      start = Clock.monotonic()
      answer = solve(guess)
      times.push(Clock.monotonic() - start)
      if answer != expected { fail Changed { title } }
    }

    best = times.min() else panic("there are seven")
    millis = (best.float_seconds() * 1000.0).to_fixed(3)
    Console.print("{title.pad_end(28)}{millis.pad_start(11)} ms")
  }
}

fn main() -> u8 {
  (size, bits) = match Env.args().map(word => word.to_int()) {
    [] => (1000, 62)
    [some(count), some(length)] if count >= 1 and length >= 10 => (count, length)
    else => {
      Log.line("usage: guess [EQUATIONS BITS], with at least 1 equation and 10 bits")
      return 2
    }
  }

  var rng = random.new(1)
  rows = List.filled_by(size, _ => random_integers(edit rng, size, bits))
  right = random_integers(edit rng, size, bits)
  if bits > 64 {
    time_guesses(offer => match offer {
      some(guess) => lifting.solve_big_with_guess(rows, right, guess)
      none => lifting.solve_big(rows, right)
    })
  } else {
    word_rows = rows.map(row => row.filter_map(entry => entry.to_int()))
    word_right = right.filter_map(entry => entry.to_int())
    time_guesses(offer => match offer {
      some(guess) => lifting.solve_with_guess(word_rows, word_right, guess)
      none => lifting.solve(word_rows, word_right)
    })
  }

  0
}
