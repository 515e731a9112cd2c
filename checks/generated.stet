// Solves generated systems of many shapes, up to the sizes at which the denominator is found
// jointly. Each answer is checked by plain arithmetic, and has to be in lowest terms. Neither a
// right guess nor a wrong one may change it.
// test/generated.sh builds and runs this. Its arguments are the first seed and how many to try.
import big { Integer }
import lifting { Answer, Solution }
import random
import ./plain { is_null_vector, is_solution, times }
import ./wrong { Wrong }
import ../support/inputs { random_integer, random_integers, words }

// The last three are singular.
type Shape =
  | dense
  | sparse
  | triangular
  | scaled_rows
  | scaled_columns
  | two_blocks
  | equal_unknowns
  | uneven_entries
  | long_right_side
  | small_fraction
  | dependent_row
  | dependent_column
  | zero_column

data System { rows: List<List<Integer>>, right: List<Integer> }

const zero = Integer.from_int(0)

fn Shape.system(self, edit rng: random.Rng, size: Size, bits: Int) -> System {
  var rows = List.filled_by(size, _ => random_integers(edit rng, size, bits, least: 1))
  var right = random_integers(edit rng, size, bits, least: 1)
  (a, b, c) = (rng.between(2, size - 1), rng.below(2), rng.below(2))
  match self {
    :dense => {}
    :sparse => clear_where(edit rows, (i, j) => i != j and rng.chance(0.9))
    :triangular => clear_where(edit rows, (i, j) => i > j)
    :scaled_rows => rows = List.filled_by(size, i => rows[i].map(entry => entry.mul_int(i % 7 + 1)))
    :scaled_columns => rows = rows.map(row => List.filled_by(size, j => row[j].mul_int(j % 7 + 1)))
    :two_blocks => clear_where(edit rows, (i, j) => i < a and j >= a)
    :equal_unknowns => {
      rows[a] = List.filled_by(size, j => Integer.from_int(Int(j == 0) - Int(j == 1)))
      right[a] = zero
    }
    :uneven_entries => rows[a][b] = random_integer(edit rng, rng.between(1, 2000), least: 1)
    :long_right_side => right = random_integers(edit rng, size, rng.between(1, 2000), least: 1)
    :small_fraction => {
      right = times(rows, random_integers(edit rng, size, rng.between(1, 200), least: 1))
      denominator = random_integer(edit rng, rng.between(1, 8), least: 1)
      rows = rows.map(row => row.map(entry => entry.mul(denominator)))
    }
    :dependent_row => rows[a] = List.filled_by(size, j => rows[b][j].add(rows[c][j]))
    :dependent_column => {
      for edit row in rows { row[a] = row[b].mul_int(3).sub(row[c]) }
    }
    :zero_column => clear_where(edit rows, (_, j) => j == a)
  }

  // A singular system that has solutions is the easiest to take for one that has just one.
  if @is_singular() and rng.chance(0.5) { right = rows.map(row => row[b]) }
  System { rows, right }
}

fn Shape.is_singular(self) -> Bool { self is :dependent_row | :dependent_column | :zero_column }

fn clear_where(edit rows: [List<Integer>], is_cleared: fn(Int, Int) -> Bool) {
  for i, edit row in rows {
    for j, edit entry in row {
      if is_cleared(i, j) { entry = zero }
    }
  }
}

// Calls `solve` if the numbers fit it, and otherwise `solve_big`.
fn System.solve(self) -> Answer {
  rows = @rows.map(row => words(row))
  right = words(@right)
  lifting.solve(rows, right) catch _ { lifting.solve_big(@rows, @right) }
}

fn System.solve_with_guess(self, guess: Solution) -> Answer {
  rows = @rows.map(row => words(row))
  right = words(@right)
  lifting.solve_with_guess(rows, right, guess) catch _ {
    lifting.solve_big_with_guess(@rows, @right, guess)
  }
}

// Offers a solution that isn't in lowest terms, and then the same with one slip.
fn System.keeps_answer(self, answer: Answer, edit rng: random.Rng) -> Bool {
  solution = match answer {
    :unique(found) => found

    // This is right if the right side is one of the columns.
    :singular(_) => {
      column = Int(@right != @rows.map(row => row[0]))
      numerators = List.filled_by(@right.size, j => Integer.from_int(Int(j == column)))
      Solution { numerators, denominator: Integer.from_int(1) }
    }
  }

  factor = random_integer(edit rng, rng.between(0, 100), least: 1)
  var guess = Solution {
    numerators: solution.numerators.map(n => n.mul(factor)),
    denominator: solution.denominator.mul(factor),
  }

  if @solve_with_guess(guess) != answer { return false }

  edit slipped = guess.numerators[rng.below(@right.size)]
  slipped = slipped.add_int(1)
  @solve_with_guess(guess) == answer
}

fn System.has_answer(self, answer: Answer) -> Bool {
  match answer {
    :unique(found) => is_solution(@rows, @right, found)
    :singular(vector) => is_null_vector(@rows, vector)
  }
}

// Returns a number of equations, and how many bits their entries have.
fn choose_size(edit rng: random.Rng, round: Int) -> (Size, Int) {
  match round % 5 {
    0 => (rng.between(3, 12), rng.between(1, 30))
    1 => (rng.between(3, 40), rng.between(1, 600))
    2 => (rng.between(37, 130), rng.between(1, 130))

    // These are large enough for a joint candidate.
    3 => (rng.between(185, 230), rng.between(46, 58))
    else => (rng.between(96, 112), rng.between(250, 290))
  }
}

fn try_seed(seed: Int) {
  var rng = random.new(seed)
  shape = Shape.all[seed % Shape.all.size]
  (size, bits) = choose_size(edit rng, seed / Shape.all.size)
  system = shape.system(edit rng, size, bits)
  answer = system.solve()
  if not system.has_answer(answer) or (shape.is_singular() and answer is :unique(_)) {
    fail Wrong { what: "seed {seed}: {size} equations of {bits} bits, {shape.name}" }
  }

  if not system.keeps_answer(answer, edit rng) {
    fail Wrong { what: "seed {seed}: a guess changed the answer" }
  }
}

fn main() -> u8 {
  [first, count] = Env.args().filter_map(word => word.to_int()) else {
    Log.line("usage: generated FIRST_SEED COUNT")
    return 2
  }

  for seed in first..first + count { try_seed(seed) }
  Console.print("ok: {count} generated systems")
  0
}
