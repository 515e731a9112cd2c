// A program that asks all it can of the package: it makes every call, relies on their claims, and
// requires that they end and fail no guard. test/user.sh releases it in a project of its own.
must terminate
must only panic explicitly

import big { Integer }
import lifting { Answer, Outcome }

spec fn is_well_formed(answer: Answer) -> Bool {
  match answer {
    :unique(solution) => solution.denominator.value() > 0
    :singular(vector) => any entry in vector { entry.value() != 0 }
  }
}

fn by_words(entry: Int, right: Int) -> Answer {
  claim succeeds and is_well_formed(result)

  lifting.solve([[entry]], [right])
}

fn by_big_integers(entry: Int, right: Int) -> Answer {
  claim succeeds and is_well_formed(result)

  lifting.solve_big([[Integer.from_int(entry)]], [Integer.from_int(right)])
}

fn describe(answer: Answer) -> Text {
  match answer {
    :unique(solution) => "{solution.numerators} / {solution.denominator}"
    :singular(vector) => "singular {vector}"
  }
}

spec fn is_sound(outcome: Outcome) -> Bool {
  match outcome {
    :solution(solution) => solution.numerators.size == 2 and solution.denominator.value() > 0
    :contradiction(weights) => weights.size == 1 and weights[0].value() > 0
  }
}

fn all_by_words(entry: Int, right: Int) -> List<Outcome> {
  claim succeeds and result.size == 1 and is_sound(result[0])

  lifting.solve_all([[0, entry]], 2, [[right]]).outcomes
}

fn all_by_big_integers(entry: Int, right: Int) -> List<Outcome> {
  claim succeeds and result.size == 1 and is_sound(result[0])

  rows: List<List<Integer>> = [[Integer.from_int(0), Integer.from_int(entry)]]
  lifting.solve_all_big(rows, 2, [[Integer.from_int(right)]]).outcomes
}

fn describe_outcome(outcome: Outcome) -> Text {
  match outcome {
    :solution(solution) => "{solution.numerators} / {solution.denominator}"
    :contradiction(weights) => "contradiction {weights}"
  }
}

fn main() {
  Console.print("{describe(by_words(6, 4))}, {describe(by_big_integers(0, 4))}")
  for outcome in all_by_words(6, 4) + all_by_big_integers(0, 4) {
    Console.print(describe_outcome(outcome))
  }
}
