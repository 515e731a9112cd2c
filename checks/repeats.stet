// Checks that equations which add nothing don't change a contradiction, and add little to the wait
// for it. test/repeats.sh builds and runs this.
import big { Integer }
import random
import ./timing { Call, Rows, Timed, Wrong, compare, random_rows, timed }

// Each equation has its right entry last.
fn solve(call: Call, equations: Rows) -> Timed {
  unknowns = equations[0].size - 1
  rows = equations.map(equation => copy equation[..unknowns])
  timed(call, rows, [equations.map(equation => equation[unknowns])])
}

fn weights(call: Timed) -> List<Integer> {
  [:contradiction(found)] = call.found.outcomes else fail Wrong { what: "it has a solution" }
  found
}

fn mixed(s: Int, a: [Int], t: Int, b: [Int]) -> List<Int> {
  List.filled_by(a.size, j => s * a[j] + t * b[j])
}

// Lists each equation but the last this many times in a row.
fn listed(equations: Rows, times: Size) -> Rows {
  last = equations.size - 1
  equations[..last].flat_map(equation => List.filled(times, equation)) + [equations[last]]
}

fn check_neighbors() {
  var rng = random.new(1)
  equations = random_rows(edit rng, 501, 501, 62)
  (alone, twice) = (solve(:words, equations), solve(:words, listed(equations, 2)))

  thrice = solve(:words, listed(equations, 3))
  zero = Integer.from_int(0)
  spread = weights(alone)[..500].flat_map(weight => [weight, zero, zero]) + [weights(alone)[500]]
  if thrice.found.rank != 500 or weights(thrice) != spread {
    fail Wrong { what: "listing each equation three times changed the weights" }
  }

  compare("each three times", thrice, twice, 4.0)
  compare("the first three times", solve(:words, [equations[0]] + listed(equations, 2)), twice, 4.0)

  var sums = Rows()
  for i, equation in equations[..500] {
    sums.extend([equation, mixed(2, equation, 0, equation)])
    if i > 0 { sums.push(mixed(1, equation, 1, equations[i - 1])) }
  }

  compare("doubles and sums", solve(:words, sums + [equations[500]]), twice, 4.0)
}

fn main() { check_neighbors() }
