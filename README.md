# lifting
This package solves systems of integer linear equations exactly. It's for mathematicians, and for people who test numerical solvers and need the true answer. For a square system, you get the solution as fractions over a common denominator, or else a vector which shows that the matrix is singular. For a system of any shape, you can get every solution, or else a contradiction. The numbers may be of any size, and 500 equations take well under a second.

It's proved that every solution, vector and contradiction that you get is exactly true of your equations. It's only tested that you always get an answer, that it's in lowest terms, and that it comes quickly. "What you can rely on" gives the details.

## Solving a square system
Add the package to a Stet project with `stet add PATH/TO/THIS/FOLDER exact/lifting`, which takes about a minute. It reports 19 calls of `panic`, which each take a bug to reach. Then put this in src/main.stet, and run it with `stet run`.

```stet
import exact/lifting

fn main() {
  // 2x + y = 1, and x - 3y = 2.
  match lifting.solve([[2, 1], [1, -3]], [1, 2]) {
    :unique(solution) => Console.print("{solution.numerators} / {solution.denominator}")
    :singular(vector) => Console.print("no unique solution: the matrix sends {vector} to zero")
  }
}
```
That prints `[5, -3] / 7`. With the rows `[[1, 2], [2, 4]]`, it prints `no unique solution: the matrix sends [-2, 1] to zero`.

`solve(rows, right)` takes any `Int`s, and `solve_big(rows, right)` takes `big.Integer`s of any size.

| Answer | What it means |
|-|-|
| `:unique(solution)` | Unknown `i` is `solution.numerators[i] / solution.denominator`. The denominator is positive, and as small as it can be. |
| `:singular(vector)` | The vector isn't zero, and the matrix sends it to zero. So there are no solutions, or infinitely many. Its entries have no common factor. |

An answer's numbers are `big.Integer`s, and `numerator.divide_to_float(denominator)` gives the nearest float. Both calls fail with a `ShapeError` if the system isn't square. If an equation has fractions, multiply it through by their denominators first.

## Solving a system of any shape
`solve_all(rows, unknowns, rights)` takes the rows, the number of unknowns and a list of right sides. Any of those counts may be zero. `solve_all_big` does the same for `big.Integer`s.

```stet
import exact/lifting

fn main() {
  // x + 2y and 2x + 4y are to be 1 and 2, and then 1 and 3.
  found = lifting.solve_all([[1, 2], [2, 4]], 2, [[1, 2], [1, 3]])
  Console.print("rank {found.rank}, pivots {found.pivots}, null vectors {found.null_vectors}")
  for outcome in found.outcomes {
    match outcome {
      :solution(solution) => Console.print("{solution.numerators} / {solution.denominator}")
      :contradiction(weights) => Console.print("no solution: weight the equations by {weights}")
    }
  }
}
```
That prints:
```text
rank 1, pivots [0], null vectors [[-2, 1]]
[1, 0] / 1
no solution: weight the equations by [-2, 1]
```

| Part | What it means |
|-|-|
| `pivots`, `rank` | The unknowns whose columns aren't rational combinations of earlier columns, in rising order from 0, and how many they are. The other unknowns are free. |
| `null_vectors` | One for each free unknown, in rising order. The matrix sends it to zero. It's positive at its own free unknown and zero at the other free ones, and its entries have no common factor. |
| `outcomes` | One of the next two for each right side, in order. It never depends on the other right sides. |
| `:solution(solution)` | The solution whose free unknowns are all zero, in lowest terms over its own positive denominator. Every other solution is this plus a combination of the null vectors. |
| `:contradiction(weights)` | A weight for each equation. The weighted left sides add up to zero, and the weighted right entries don't. The last weight that isn't zero is positive, and shows the first equation that can't hold together with those before it. An earlier equation's weight is zero if its left side is a rational combination of those before it. The weights have no common factor. |

These rules leave one possible answer. For an inverse, give the identity's columns as the right sides. The calls fail with a `SizeError` if a right side doesn't have an entry for each equation, or a row one for each unknown. It names the first wrong right side, or else the first wrong row, as in `right side 1 has size 1, and should have 2`.

## Offering a guess
If you may have a square system's solution already, call `solve_with_guess(rows, right, guess)`, or `solve_big_with_guess` for `big.Integer`s. In both, the guess is a `Solution`: one from an earlier answer, or one that you write out.

```stet
import big { Integer }
import exact/lifting { Solution }

fn main() {
  guess = Solution {
    numerators: [Integer.from_int(5), Integer.from_int(-3)],
    denominator: Integer.from_int(7),
  }
  match lifting.solve_with_guess([[2, 1], [1, -3]], [1, 2], guess) {
    :unique(solution) => Console.print("{solution.numerators} / {solution.denominator}")
    :singular(vector) => Console.print("no unique solution: the matrix sends {vector} to zero")
  }
}
```
That prints `[5, -3] / 7`. You always get the answer or the failure that `solve` or `solve_big` would give, and the guess only changes how long it takes.
- A guess that satisfies every equation exactly comes back without its digits being worked out. It's put in lowest terms over a positive denominator, so `[-10, 6] / -14` gives `[5, -3] / 7` too.
- **A singular matrix is still called singular,** even if the guess satisfies every equation, since the guess isn't then the only solution. The guess saves no time there.
- Any other guess is ignored, including one with the wrong number of numerators or a denominator of zero.

To read a long saved number, give `Integer.parse_decimal(text, max_digits)` a limit, since its own is 5,000 digits.

## What you can rely on
The package uses Dixon's method. It inverts the matrix modulo a prime, works out the answer one digit at a time in that base, and looks for fractions that have those digits. A prime is *unlucky* if it makes a number look like zero that isn't, and the package then tries another.

### Proved
These hold for every call of `solve` and `solve_big`:
- A solution that's returned satisfies every equation exactly, and has a positive denominator. That it's the only solution isn't proved (see below).
- A matrix is called singular only with a vector that isn't zero, and that it sends to zero.
- You get a `ShapeError` exactly when the system isn't square.

Those all hold for `solve_with_guess` and `solve_big_with_guess` too, and so do these:
- With a wrong guess, the answer is exactly that of `solve` or `solve_big`.
- With a right guess, a solution that's returned has the same fractions as the guess. The call doesn't fall back on `solve` or `solve_big`.

These hold for every call of `solve_all` and `solve_all_big`:
- Every null vector, solution and contradiction that's returned is exactly true of your equations.
- Nothing is missing. The pivots and the rank are the true ones, every solution is the one given plus a combination of the null vectors, and a right side that gets a contradiction has no solution.
- There's a null vector for each free unknown, in order, and the vectors and weights are positive and zero where the table says. The equations before the one that a contradiction shows have no contradiction among them.
- You get a `SizeError` exactly when a size is wrong. It names the first wrong right side or row, with both sizes.

In all six calls, every loop ends, and no index, conversion, sum or contract in the package can fail.

Every answer is checked exactly before it's returned, and it's those checks that are proved. The code that finds an answer isn't proved to find a right one, so a bug there could end a call in a panic. The proofs assume the claims of Stet's `big` and std, and say nothing about time or memory.

### Checked on every call, but not proved
**A `:unique` solution is the only one,** with or without a guess. That's so if the matrix has an inverse modulo the prime.
- For up to eight short equations, `solve` multiplies the inverse back into the matrix.
- Otherwise the inverse has to solve a second right side, made from a fixed seed, and that's checked against your matrix. A singular matrix can reach at most one right side in 8 million. So if a bug hid that a matrix is singular, the call would almost surely panic.
- The plain elimination that's used if every prime is unlucky has no such check, and is only tested.

If you need it proved, call `solve_all` or `solve_all_big`. Their solution is the only one if they give no null vectors.

### Only tested
- **Every well-shaped system gets an answer,** even when primes are unlucky. Short of running out of memory, a call could only end without one at one of the package's 19 `panic`s. Each takes a bug to reach, such as a wrong inverse.
- **Answers are in lowest terms,** so null vectors and weights have no common factor. For `solve_all`, such a factor is all that the proofs leave open. So it's also only tested that it gives the very same numbers whatever the primes, the cores or the other right sides.
- **A small answer takes few digits,** whether it's whole, a fraction or a singular matrix's vector. Up to eight short equations only stop early for a whole one, since all their digits take microseconds. Small null vectors and contradictions come early too, but for the two cases under "Limits".
- **Repeated equations add little time, and a slightly longer answer takes only slightly longer.** The largest step is where the package changes to its method for long answers, which can about double a call's time.
- **A right guess gets the very same numbers as no guess, and sooner.** That includes coming back in lowest terms, and getting the same vector if the matrix is singular.

The tests compare answers with Cramer's rule, plain elimination and known answers, and include matrices that were made to be unlucky. They also check systems of up to 5,000 equations by plain arithmetic, compare times, and run the examples above.

## Limits
Nothing limits the size of a system, so limit one that comes from outside. The time grows with the cube of the number of equations, and for very long entries on either side, with the square of their length.

The primes are tried in a fixed order, so someone could build a matrix for which many are unlucky, and each of those costs another attempt. One equation whose entry is the product of the first 64,000 takes over a minute.

Short answers come early, whole or not, however many right sides you give. Equations that repeat earlier ones, or are small combinations of them, add little time wherever they stand. But if an equation before a contradiction is a combination of earlier ones, two cases still wait:
- **A small contradiction can wait for one large solution,** which shows that the equations before it agree. That's one for each right side that gets such a contradiction.
- **Any contradiction can wait if earlier equations are combinations only by long weights.** The weights that count are those of the independent equations before them. Each can take a solution as long as its weights, though listing it again takes no more. At worst that comes to about one large solution for each equation that the contradiction weights.

Most of a guess's cost is the exact check, which grows with the guess's length. So a guess doesn't pay if it's far longer than the answer, if the answer is small, or for up to eight short equations.

## Speed
All of these times are from four cores of one AMD EPYC with AVX-512. It's a shared machine, where times can vary by half from run to run. One core takes two to four times as long, and without AVX-512 it takes about twice as long.

The first table is for `solve` and `solve_big`, on random dense systems.

| Entries | 100 equations | 500 | 1,500 |
|-|-:|-:|-:|
| 10 bits, with a small answer | 0.1 ms | 0.7 ms | 10 ms |
| 10 bits | 0.3 ms | 6 ms | 81 ms |
| 62 bits | 1.3 ms | 34 ms | 0.8 s |
| 128 bits | 4 ms | 0.11 s | 4 s |

Eight equations with 10-bit entries take 3 µs, and two with entries of 100,000 bits take 0.2 s. With 100 short equations, one right entry of a million bits takes 1.3 s, and a whole right side of them takes 18 s. For 1,000 equations of 62 bits, a right guess cuts the time from 0.22 s to 0.05 s, and a wrong one raises it to 0.27 s.

The second table is for `solve_all`. It finds and confirms the rank once in each call, so `solve` is faster for one square system. Each null vector costs about as much as a right side.

| System | Time |
|-|-:|
| 500 equations in 500 unknowns, with 10-bit entries | 11 ms |
| 5,000 in 100 | 6 ms |
| 2,000 in 2,100 | 10 s |
| The inverse of 200 by 200 | 32 ms |
| 1,000 equations of 62 bits, and one more that contradicts them | 0.28 s |
| The same, with each listed three times | 0.32 s |
| The inverse of a beam's matrix (1, -4, 6, -4, 1), 2,000 by 2,000 | 9 s |

## Working on the package
lifting.stet has the six calls and their claims. To read the rest, start at src/search.stet for square systems, or at src/general.stet for any shape. The search uses floats, which the prover can't follow, so the check in src/exact.stet has arithmetic of its own, all in integers.

To check a change, run `stet prove --thorough` and `stet test --thorough --scripts`, and then slow/readme.sh. The scripts in test/ run the programs in checks/, and support/ has what those share with the other tests and the benchmarks.

The programs in bench/ give most of the times above, and demo/main.stet measures a floating-point solver against the exact answer. To run one, build it as in `stet build bench/main.stet -o tmp/bench`, and then run `tmp/bench`.
