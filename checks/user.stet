// A program that asks all it can of the package: it makes every call, relies on their claims, and
// requires that they end and fail no guard. test/user.sh releases it in a project of its own.
must terminate
must only panic explicitly

import big { Integer }
import lifting { Answer, Outcome, Solution }

spec fn is_well_formed(answer: Answer) -> Bool {
  match answer {
    :unique(solution) => solution.denominator.value() > 0
    :singular(vector) => any entry in vector { entry.value() != 0 }
  }
}

fn by_words(entry: Int, right: Int) -> Answer {
  claim succeeds and is_well_formed(result)

  lifting.solve([[entry]], [right])
}

fn by_big_integers(entry: Int, right: Int) -> Answer {
  claim succeeds and is_well_formed(result)

  lifting.solve_big([[Integer.from_int(entry)]], [Integer.from_int(right)])
}

fn guessed_by_words(entry: Int, right: Int, guess: Solution) -> Answer {
  claim succeeds and is_well_formed(result)

  lifting.solve_with_guess([[entry]], [right], guess)
}

fn guessed_by_big_integers(entry: Int, right: Int, guess: Solution) -> Answer {
  claim succeeds and is_well_formed(result)

  lifting.solve_big_with_guess([[Integer.from_int(entry)]], [Integer.from_int(right)], guess)
}

fn describe(answer: Answer) -> Text {
  match answer {
    :unique(solution) => "{solution.numerators} / {solution.denominator}"
    :singular(vector) => "singular {vector}"
  }
}

spec fn is_sound(outcome: Outcome) -> Bool {
  match outcome {
    :solution(solution) => solution.numerators.size == 2 and solution.denominator.value() > 0
    :contradiction(weights) => weights.size == 1 and weights[0].value() > 0
  }
}

fn all_by_words(entry: Int, right: Int) -> List<Outcome> {
  claim succeeds and result.size == 1 and is_sound(result[0])

  lifting.solve_all([[0, entry]], 2, [[right]]).outcomes
}

fn all_by_big_integers(entry: Int, right: Int) -> List<Outcome> {
  claim succeeds and result.size == 1 and is_sound(result[0])

  rows: List<List<Integer>> = [[Integer.from_int(0), Integer.from_int(entry)]]
  lifting.solve_all_big(rows, 2, [[Integer.from_int(right)]]).outcomes
}

fn describe_outcome(outcome: Outcome) -> Text {
  match outcome {
    :solution(solution) => "{solution.numerators} / {solution.denominator}"
    :contradiction(weights) => "contradiction {weights}"
  }
}

fn main() {
  Console.print("{describe(by_words(6, 4))}, {describe(by_big_integers(0, 4))}")
  guess = Solution { numerators: [Integer.from_int(4)], denominator: Integer.from_int(6) }
  (unique, singular) = (guessed_by_words(6, 4, guess), guessed_by_big_integers(0, 0, guess))
  Console.print("{describe(unique)}, {describe(singular)}")
  for outcome in all_by_words(6, 4) + all_by_big_integers(0, 4) {
    Console.print(describe_outcome(outcome))
  }
}
