// Checks that equations which add nothing don't change a contradiction, and add little to the wait
// for it. test/repeats.sh builds and runs this.
import big { Integer }
import random
import ./timing { Call, Timed, compare, timed }
import ./wrong { Wrong }
import ../support/inputs { Rows, limit_for, random_rows }

// Each equation has its right entry last.
fn solve(call: Call, equations: Rows) -> Timed {
  unknowns = equations[0].size - 1
  rows = equations.map(equation => copy equation[..unknowns])
  timed(call, rows, [equations.map(equation => equation[unknowns])])
}

fn weights(call: Timed) -> List<Integer> {
  [:contradiction(found)] = call.found.outcomes else fail Wrong { what: "it has a solution" }
  found
}

fn mixed(s: Int, a: [Int], t: Int, b: [Int]) -> List<Int> {
  List.filled_by(a.size, j => s * a[j] + t * b[j])
}

// Lists each equation but the last this many times in a row.
fn listed(equations: Rows, times: Size) -> Rows {
  last = equations.size - 1
  equations[..last].flat_map(equation => List.filled(times, equation)) + [equations[last]]
}

fn check_neighbors() {
  var rng = random.new(1)
  equations = random_rows(edit rng, 501, 501, limit_for(62))
  (alone, twice) = (solve(:words, equations), solve(:words, listed(equations, 2)))

  thrice = solve(:words, listed(equations, 3))
  zero = Integer.from_int(0)
  spread = weights(alone)[..500].flat_map(weight => [weight, zero, zero]) + [weights(alone)[500]]
  if thrice.found.rank != 500 or weights(thrice) != spread {
    fail Wrong { what: "listing each equation three times changed the weights" }
  }

  compare("each three times", thrice, twice, 4.0)
  compare("the first three times", solve(:words, [equations[0]] + listed(equations, 2)), twice, 4.0)

  var sums = Rows()
  for i, equation in equations[..500] {
    sums.extend([equation, mixed(2, equation, 0, equation)])
    if i > 0 { sums.push(mixed(1, equation, 1, equations[i - 1])) }
  }

  compare("doubles and sums", solve(:words, sums + [equations[500]]), twice, 4.0)
}

// What the added equations are made of. Each weight is small, but for a `long_multiple`'s.
type Kind = repeat | multiple | long_multiple | few_terms | all_terms

// Where they stand. One that's put before an equation that it's made of takes over its pivot.
type Position = after | scattered | before

// Returns a combination of equation `i` and those before it.
fn combination(edit rng: random.Rng, kind: Kind, equations: Rows, i: Size) -> List<Int> {
  (scale, others): (Int, List<Size>) = match kind {
    :repeat => (1, [])
    :multiple => (rng.between(2, 999), [])
    :long_multiple => (rng.between(1 << 28, 1 << 29), [])
    :few_terms => (-1, List.filled_by(min(i, 3), _ => rng.below(i)))
    :all_terms => (1, List.filled_by(i, k => k))
  }

  var sum = equations[i].map(entry => scale * entry)
  for k in others { sum = mixed(1, sum, rng.between(-1, 1), equations[k]) }
  sum
}

// Adds three combinations for each equation but the last. Also returns where the equations went.
fn padded(
  edit rng: random.Rng,
  kind: Kind,
  position: Position,
  equations: Rows,
) -> (Rows, List<Size>) {
  var all = Rows(), places = List<Size>()
  for i, equation in equations[..equations.size - 1] {
    if position is :before { all.push(combination(edit rng, kind, equations, i)) }
    places.push(all.size)
    all.push(equation)
    while all.size < 4 * (i + 1) {
      source = if position is :scattered { rng.below(i + 1) } else { i }
      all.push(combination(edit rng, kind, equations, source))
    }
  }

  (all + [equations[equations.size - 1]], places + [all.size])
}

fn check_drawn(edit rng: random.Rng, call: Call, kind: Kind, position: Position) {
  size = rng.between(280, 320)
  limit = limit_for(if kind is :long_multiple { 33 } else { 52 })
  equations = random_rows(edit rng, size + 1, size + 1, limit)
  (all, places) = padded(edit rng, kind, position, equations)
  (alone, found) = (solve(call, equations), solve(call, all))

  title = "{call}, {kind}, {position}"
  var expected = List.filled(all.size, Integer.from_int(0))
  for k, weight in weights(alone) { expected[places[k]] = weight }
  if weights(found)[all.size - 1].sign() <= 0
      or (position is not :before and weights(found) != expected) {
    fail Wrong { what: "{title}: the weights changed" }
  }

  // A large solution for each equation would take over 200 times as long. One whose weights are
  // longer than a digit takes a short solution, and they grow that long where sums have the pivots.
  is_lifted = kind is :long_multiple or (kind is :all_terms and position is :before)
  compare(title, found, alone, if is_lifted { 100.0 } else { 12.0 })
}

// One equation is a combination only by long weights, which takes one large solution to show.
// Listing it or its multiples again shouldn't take more.
fn check_long_weights(edit rng: random.Rng, call: Call, kind: Kind) {
  var equations = random_rows(edit rng, 202, 201, limit_for(52))
  for edit equation in equations[..101] { equation[100..].fill(0) }
  again = List.filled_by(300, _ => combination(edit rng, kind, equations, 100))
  found = solve(call, equations[..101] + again + equations[101..])
  compare("{call}, {kind} with long weights", found, solve(call, equations), 4.0)
}

fn main() {
  var rng = random.new(2)
  for call in Call.all {
    for kind in Kind.all {
      for position in Position.all { check_drawn(edit rng, call, kind, position) }
    }

    for kind in [Kind.repeat, :multiple] { check_long_weights(edit rng, call, kind) }
  }

  check_neighbors()
}
