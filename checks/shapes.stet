// Solves large systems of any shape whose pivots and contradictions were planted, and checks every
// rule for the answer by plain arithmetic. test/shapes.sh builds and runs this. Its arguments are
// the first seed and how many to try, after the sizes that README.md gives times for.
import big { Integer }
import lifting { Solutions }
import random
import ./plain { dot, is_null_vector, is_solution }
import ./wrong { Wrong }
import ../support/inputs { integers, random_numbers, weighted_sum, words }

type BigRows = List<List<Integer>>

data System {
  rows: BigRows,
  unknowns: Size,
  rights: BigRows,
  pivot_rows: List<Size>,
  pivot_columns: List<Size>,

  // For each right side, the first equation at which it fails.
  conflicts: List<Size?>,
}

fn positions(count: Size) -> List<Size> { List.filled_by(count, at => at) }

// Returns vectors of `rank` entries, and the positions of those that aren't combinations of earlier
// ones. Those come first, unless they're scattered.
fn planted(
  edit rng: random.Rng,
  count: Size,
  rank: Size,
  is_scattered: Bool,
) -> (List<List<Int>>, List<Size>) {
  var order = positions(count), vectors = List<List<Int>>()
  if is_scattered { rng.shuffle(edit order) }
  pivots = order[..rank].sorted()
  for at in 0..count {
    earlier = pivots.filter(pivot => pivot < at)
    var vector = List.filled(rank, 0)
    if pivots.has(at) or earlier.size == rank {
      vector = random_numbers(edit rng, rank, 1 << 12)
    } else {
      for pivot in earlier {
        weight = rng.between(-2, 2)
        for k, edit entry in vector { entry += weight * vectors[pivot][k] }
      }
    }

    vectors.push(vector)
  }

  (vectors, pivots)
}

fn System.new(
  edit rng: random.Rng,
  height: Size,
  unknowns: Size,
  rank: Size,
  chance: F64,
) -> System {
  (lefts, pivot_rows) = planted(edit rng, height, rank, rng.chance(chance))
  (columns, pivot_columns) = planted(edit rng, unknowns, rank, rng.chance(chance))
  others = positions(height).filter(i => not pivot_rows.has(i))
  conflicts: List<Size?> = [none, others.first(), rng.choice(others), others.last()]
  rights = conflicts.map(conflict => {
    column = random_numbers(edit rng, rank, 500)
    var right = integers(lefts.map(left => weighted_sum(left, column)))
    if conflict is some(first) {
      for i in first..height {
        right[i] = right[i].add_int(if i == first { 1 } else { rng.below(9) })
      }
    }

    right
  })

  rows = lefts.map(left => integers(columns.map(column => weighted_sum(left, column))))
  System { rows, unknowns, rights, pivot_rows, pivot_columns, conflicts }
}

// Multiplies some equations and some columns by a number, which moves no pivot and no conflict.
fn System.scale(edit self, edit rng: random.Rng, factor: Integer, chance: F64) {
  for i, edit row in @rows {
    if not rng.chance(chance) { continue }
    row = row.map(entry => entry.mul(factor))
    for edit right in @rights { right[i] = right[i].mul(factor) }
  }

  for j in 0..@unknowns {
    if not rng.chance(chance) { continue }
    for edit row in @rows { row[j] = row[j].mul(factor) }
  }
}

// Calls `solve_all` if the numbers fit it, and otherwise `solve_all_big`.
fn System.solve(self) -> Solutions {
  rows = @rows.map(row => words(row))
  rights = @rights.map(right => words(right))
  lifting.solve_all(rows, @unknowns, rights) catch _ {
    lifting.solve_all_big(@rows, @unknowns, @rights)
  }
}

// Whether the rows send the vector to zero, and it's made of position `own` and the pivots before.
fn is_dependence(rows: BigRows, vector: [Integer], own: Size, pivots: [Size]) -> Bool {
  vector[own].sign() > 0
    and positions(vector.size)
      .all(j => j == own or vector[j].is_zero() or (j < own and pivots.has(j)))
    and is_null_vector(rows, vector)
}

fn System.has_answer(self, found: Solutions) -> Bool {
  free = positions(@unknowns).filter(j => not @pivot_columns.has(j))
  if found.rank != @pivot_columns.size or found.pivots != @pivot_columns { return false }
  if found.null_vectors.size != free.size or found.outcomes.size != @rights.size { return false }
  for k, vector in found.null_vectors {
    if not is_dependence(@rows, vector, free[k], @pivot_columns) { return false }
  }

  columns = List.filled_by(@unknowns, j => @rows.map(row => row[j]))
  positions(@rights.size).all(k => match found.outcomes[k] {
    :solution(solution) =>
      is_solution(@rows, @rights[k], solution) and free.all(j => solution.numerators[j].is_zero())
    :contradiction(weights) => @conflicts[k] is some(equation)
      and is_dependence(columns, weights, equation, @pivot_rows)
      and not dot(@rights[k], weights).is_zero()
  })
}

fn System.verify(self, seed: Int) {
  if not @has_answer(@solve()) {
    fail Wrong { what: "seed {seed}: {@rows.size} by {@unknowns}, rank {@pivot_rows.size}" }
  }
}

fn try_seed(seed: Int) {
  var rng = random.new(seed)
  most = [12, 40, 130][seed % 3]
  (height, unknowns) = (rng.below(most), rng.below(most))
  rank = if rng.chance(0.3) { min(height, unknowns) } else { rng.between(0, min(height, unknowns)) }
  var system = System(edit rng, height, unknowns, rank, 0.7)

  // The first two factors are made of the first primes that are tried. The last is just long.
  match seed % 4 {
    0 => {}
    1 => system.scale(edit rng, Integer.from_int(16_769_023), 2.0 / F64(most))
    2 => system.scale(edit rng, Integer.from_int(16_769_023 * 16_769_017), 0.2)
    else => system.scale(edit rng, Integer.from_int(3).pow(rng.below(200)), 0.5)
  }

  system.verify(seed)
}

fn main() -> u8 {
  [first, count] = Env.args().filter_map(word => word.to_int()) else {
    Log.line("usage: shapes FIRST_SEED COUNT")
    return 2
  }

  var rng = random.new(first)
  for (height, unknowns, rank) in [(500, 520, 500), (5000, 100, 100), (300, 300, 150)] {
    for chance in [0.0, 1.0] {
      System(edit rng, height, unknowns, rank, chance).verify(first)
    }
  }

  for seed in first..first + count { try_seed(seed) }
  Console.print("ok: 6 large systems, and {count} generated ones")
  0
}
