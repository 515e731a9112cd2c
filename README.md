# lifting
Solves square systems of integer linear equations exactly. You get the solution as fractions over a common denominator, or else a vector which shows that the matrix is singular. The numbers may be of any size, and 500 equations take well under a second.

## Using it
Add the package to a Stet project with `stet add PATH/TO/THIS/FOLDER exact/lifting`.

```stet
import exact/lifting

fn main() {
  // 2x + y = 1, and x - 3y = 2.
  match lifting.solve([[2, 1], [1, -3]], [1, 2]) {
    :unique(solution) => Console.print("{solution.numerators} / {solution.denominator}")
    :singular(vector) => Console.print("no unique solution: the matrix sends {vector} to zero")
  }
}
```
That prints `[5, -3] / 7`. With the rows `[[1, 2], [2, 4]]`, it prints `no unique solution: the matrix sends [-2, 1] to zero`.

| Call | What it takes |
|-|-|
| `solve(rows, right)` | Any `Int`s |
| `solve_big(rows, right)` | `big.Integer`s of any size |

| Answer | What it means |
|-|-|
| `:unique(solution)` | Unknown `i` is `solution.numerators[i] / solution.denominator`. The denominator is positive, and as small as it can be. |
| `:singular(vector)` | The vector isn't zero, and the matrix sends it to zero. So there are no solutions, or infinitely many. Its entries have no common factor. |

An answer's numbers are `big.Integer`s, and `numerator.divide_to_float(denominator)` gives the nearest float. Both calls fail with a `ShapeError` if the system isn't square. If an equation has fractions, multiply it through by their denominators first.

demo/main.stet measures a floating-point solver against the exact answer. Build it with `stet build demo/main.stet -o tmp/demo`, and run `tmp/demo`.

## How it works
It uses Dixon's method. The parts are in src/:
1. **inverse** inverts the matrix once, modulo a prime p of 28 bits.
2. **expansion** solves for the leftover error again and again, which gives one more base-p digit of every unknown each time. It multiplies only words, with vector instructions and on all cores.
3. **candidate** looks for fractions that have those digits, each time that their number has grown by a quarter. So a small answer is found early.
4. **matrix** checks a candidate against the original equations, with exact arithmetic of its own.

If the matrix is singular modulo p, a vector that it sends to zero is lifted in the same way. If that can't be done, the prime was unlucky, and **search** starts again with the next one down.

## What's proved
- A solution that's returned satisfies every equation exactly, and has a positive denominator.
- A matrix is called singular only with a vector that isn't zero, and that it sends to zero.
- A call fails exactly when the system isn't square.

The first two hold because every answer is checked on every call. It's that check which is proved, and not the search that feeds it.

These are only tested, against Cramer's rule, known answers and small primes that are often unlucky:
- A solution is the only one, so a singular matrix is never missed.
- Every square system gets an answer, with no panic or endless loop, even when primes are unlucky.
- Answers are in lowest terms.
- A small answer takes few digits.

## Speed
These are for random dense systems, on four cores of a Xeon with AVX-512. One core takes two to three times as long. To repeat them, run `stet build bench/main.stet -o tmp/bench`, and then `tmp/bench 500`.

| Entries | 100 equations | 500 | 1,500 |
|-|-:|-:|-:|
| 10 bits, with a small answer | 0.4 ms | 10 ms | 0.2 s |
| 10 bits | 2 ms | 35 ms | 0.9 s |
| 62 bits | 8 ms | 0.3 s | 6 s |
| 128 bits | 23 ms | 1 s | 19 s |

The time grows with the cube of the number of equations, and for very long entries, with the square of their length. Two equations with entries of 100,000 bits take 2 s. Nothing limits the size of a system, so limit one that comes from outside. The primes are tried in a fixed order, so someone could build a matrix for which many are unlucky, and each of those costs another attempt.
