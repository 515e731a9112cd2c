// A program that asks all it can of the package: it makes both calls, relies on their claims, and
// requires that they end and fail no guard. test/user.sh releases it in a project of its own.
must terminate
must only panic explicitly

import big { Integer }
import lifting { Answer }

spec fn is_well_formed(answer: Answer) -> Bool {
  match answer {
    :unique(solution) => solution.denominator.value() > 0
    :singular(vector) => any entry in vector { entry.value() != 0 }
  }
}

fn by_words(entry: Int, right: Int) -> Answer {
  claim succeeds and is_well_formed(result)

  lifting.solve([[entry]], [right])
}

fn by_big_integers(entry: Int, right: Int) -> Answer {
  claim succeeds and is_well_formed(result)

  lifting.solve_big([[Integer.from_int(entry)]], [Integer.from_int(right)])
}

fn describe(answer: Answer) -> Text {
  match answer {
    :unique(solution) => "{solution.numerators} / {solution.denominator}"
    :singular(vector) => "singular {vector}"
  }
}

fn main() {
  Console.print("{describe(by_words(6, 4))}, {describe(by_big_integers(0, 4))}")
}
