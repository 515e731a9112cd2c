// Times a random dense system with no guess, and with right and wrong ones. The arguments are the
// number of equations and the bits in an entry, which are 1,000 and 62 by default.
import big { Integer }
import lifting { Answer, Solution }
import random
import ./timing { print_best }
import ../support/inputs { random_integers, words }

data Changed { title: Text }

fn scaled(solution: Solution, factor: Integer) -> Solution {
  Solution {
    numerators: solution.numerators.map(n => n.mul(factor)),
    denominator: solution.denominator.mul(factor),
  }
}

// Prints the best of seven runs for each guess, and fails if one changes the answer.
fn time_guesses(solve: fn(read Solution?) -> Answer fails lifting.ShapeError) {
  expected = solve(none)
  :unique(solution) = expected else panic("a random matrix is seldom singular")
  var nearly = copy solution
  nearly.numerators[0] = nearly.numerators[0].add_int(1)
  guesses: List<(Text, Solution?)> = [
    ("no guess", none),
    ("a right guess", solution),
    ("the same, times -6", scaled(solution, Integer.from_int(-6))),
    ("the same, twice as long", scaled(solution, solution.denominator)),
    ("a guess that's off by one", nearly),
  ]

  for (title, guess) in guesses {
    print_best(
      title,
      7,
      () => solve(guess),
      answer => {
        if answer != expected { fail Changed { title } }
        "the same answer"
      },
    )
  }
}

fn main() -> u8 {
  (size, bits) = match Env.args().map(word => word.to_int()) {
    [] => (1000, 62)
    [some(count), some(length)] if count >= 1 and length >= 10 => (count, length)
    else => {
      Log.line("usage: guess [EQUATIONS BITS], with at least 1 equation and 10 bits")
      return 2
    }
  }

  // One of the bits is the sign.
  var rng = random.new(1)
  rows = List.filled_by(size, _ => random_integers(edit rng, size, bits - 1))
  right = random_integers(edit rng, size, bits - 1)
  if bits > 64 {
    time_guesses(offer => match offer {
      some(guess) => lifting.solve_big_with_guess(rows, right, guess)
      none => lifting.solve_big(rows, right)
    })
  } else {
    word_rows = rows.map(row => words(row))
    word_right = words(right)
    time_guesses(offer => match offer {
      some(guess) => lifting.solve_with_guess(word_rows, word_right, guess)
      none => lifting.solve(word_rows, word_right)
    })
  }

  0
}
