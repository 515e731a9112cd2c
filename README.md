# lifting
Solves square systems of integer linear equations exactly. You get the solution as fractions over a common denominator, or else a vector which shows that the matrix is singular. The numbers may be of any size, and 500 equations take well under a second.

## Using it
Add the package to a Stet project with `stet add PATH/TO/THIS/FOLDER exact/lifting`.

```stet
import exact/lifting

fn main() {
  // 2x + y = 1, and x - 3y = 2.
  match lifting.solve([[2, 1], [1, -3]], [1, 2]) {
    :unique(solution) => Console.print("{solution.numerators} / {solution.denominator}")
    :singular(vector) => Console.print("no unique solution: the matrix sends {vector} to zero")
  }
}
```
That prints `[5, -3] / 7`. With the rows `[[1, 2], [2, 4]]`, it prints `no unique solution: the matrix sends [-2, 1] to zero`.

| Call | What it takes |
|-|-|
| `solve(rows, right)` | Any `Int`s |
| `solve_big(rows, right)` | `big.Integer`s of any size |

| Answer | What it means |
|-|-|
| `:unique(solution)` | Unknown `i` is `solution.numerators[i] / solution.denominator`. The denominator is positive, and as small as it can be. |
| `:singular(vector)` | The vector isn't zero, and the matrix sends it to zero. So there are no solutions, or infinitely many. Its entries have no common factor. |

An answer's numbers are `big.Integer`s, and `numerator.divide_to_float(denominator)` gives the nearest float. Both calls fail with a `ShapeError` if the system isn't square. If an equation has fractions, multiply it through by their denominators first.

demo/main.stet measures a floating-point solver against the exact answer. Build it with `stet build demo/main.stet -o tmp/demo`, and run `tmp/demo`.

## How it works
It uses Dixon's method. The parts are in src/:
1. **factors** inverts the matrix once, modulo a prime p of 24 bits. With a prime that small, floats multiply digits exactly.
2. **expansion** solves for the leftover error again and again, which gives more base-p digits of every unknown each time. The first digits come straight from the caller's matrix (**direct**). If more are needed, the inverse is multiplied into the matrix (**folded**), so that a step takes one product, in 16-bit lanes and on all cores.
3. **candidate** looks for fractions that have those digits, each time that their number has doubled. So a small answer is found early. **fraction** finds the denominator from one unknown. For a large system, **joint** finds it from two, which takes a quarter fewer digits.
4. **search** decides whether to accept a guess. The guess satisfies the equations modulo a power of p. If no equation's error could be as large as that power, every error is zero. Any equation for which that isn't certain gets the exact check in **matrix**.

If the matrix is singular modulo p, a vector that it sends to zero is lifted in the same way. If that can't be done, the prime was unlucky, and the search starts again with the next one down. If every prime is unlucky, **elimination** solves the system slowly. **small** does the first two steps in single vectors, for up to eight equations with short entries.

## What's proved
- A call fails exactly when the system isn't square.
- The exact check passes a guess exactly when it satisfies the equations that are checked. But most answers are accepted by their size, and never get that check.

So the answers themselves are only tested:
- A solution that's returned satisfies every equation exactly, and has a positive denominator.
- A matrix is called singular only with a vector that isn't zero, and that it sends to zero.
- A solution is the only one, so a singular matrix is never missed.
- Every square system gets an answer, with no panic or endless loop, even when primes are unlucky.
- Answers are in lowest terms.
- A small answer takes few digits.

The first two are `tested` claims on `solve` and `solve_big`. The tests compare answers with Cramer's rule, plain elimination and known answers, and include matrices that were made to be unlucky. test/full_size.sh solves hundreds of equations in optimized builds, with and without AVX-512, and checks the answers by plain arithmetic.

## Speed
These are for random dense systems, on four cores of a Xeon with AVX-512. One core takes two to four times as long, and without AVX-512 it takes about twice as long. To repeat them, run `stet build bench/main.stet -o tmp/bench`, and then `tmp/bench 500`.

| Entries | 100 equations | 500 | 1,500 |
|-|-:|-:|-:|
| 10 bits, with a small answer | 0.2 ms | 1.5 ms | 22 ms |
| 10 bits | 0.6 ms | 11 ms | 0.16 s |
| 62 bits | 3 ms | 75 ms | 1.7 s |
| 128 bits | 10 ms | 0.23 s | 5.7 s |

Eight equations with 10-bit entries take 3 µs. bench/batch.stet is a mixed batch of the kind that a tester of numerical solvers would give. It takes 1 s and peaks at 62 MB, most of which is its own Hilbert matrix.

The time grows with the cube of the number of equations, and for very long entries, with the square of their length. Two equations with entries of 100,000 bits take 0.7 s. Nothing limits the size of a system, so limit one that comes from outside. The primes are tried in a fixed order, so someone could build a matrix for which many are unlucky, and each of those costs another attempt.
