# lifting
Solves systems of integer linear equations exactly. For a square system, you get the solution as fractions over a common denominator, or else a vector which shows that the matrix is singular. For a system of any shape, you can get every solution, or else a contradiction. The numbers may be of any size, and 500 equations take well under a second.

## Using it
Add the package to a Stet project with `stet add PATH/TO/THIS/FOLDER exact/lifting`. That proves its guards on your machine, which takes about a minute. It reports 17 calls of `panic`, which each take a bug to reach (see "Only tested").

```stet
import exact/lifting

fn main() {
  // 2x + y = 1, and x - 3y = 2.
  match lifting.solve([[2, 1], [1, -3]], [1, 2]) {
    :unique(solution) => Console.print("{solution.numerators} / {solution.denominator}")
    :singular(vector) => Console.print("no unique solution: the matrix sends {vector} to zero")
  }
}
```
That prints `[5, -3] / 7`. With the rows `[[1, 2], [2, 4]]`, it prints `no unique solution: the matrix sends [-2, 1] to zero`.

| Call | What it takes |
|-|-|
| `solve(rows, right)` | Any `Int`s |
| `solve_big(rows, right)` | `big.Integer`s of any size |

| Answer | What it means |
|-|-|
| `:unique(solution)` | Unknown `i` is `solution.numerators[i] / solution.denominator`. The denominator is positive, and as small as it can be. |
| `:singular(vector)` | The vector isn't zero, and the matrix sends it to zero. So there are no solutions, or infinitely many. Its entries have no common factor. |

An answer's numbers are `big.Integer`s, and `numerator.divide_to_float(denominator)` gives the nearest float. Both calls fail with a `ShapeError` if the system isn't square. If an equation has fractions, multiply it through by their denominators first.

demo/main.stet measures a floating-point solver against the exact answer. Build it with `stet build demo/main.stet -o tmp/demo`, and run `tmp/demo`.

### Systems of any shape
`solve_all(rows, unknowns, rights)` takes the rows, the number of unknowns and a list of right sides. Any of those counts may be zero. `solve_all_big` does the same for `big.Integer`s.

```stet
import exact/lifting

fn main() {
  // x + 2y and 2x + 4y are to be 1 and 2, and then 1 and 3.
  found = lifting.solve_all([[1, 2], [2, 4]], 2, [[1, 2], [1, 3]])
  Console.print("rank {found.rank}, pivots {found.pivots}, null vectors {found.null_vectors}")
  for outcome in found.outcomes {
    match outcome {
      :solution(solution) => Console.print("{solution.numerators} / {solution.denominator}")
      :contradiction(weights) => Console.print("no solution: weight the equations by {weights}")
    }
  }
}
```
That prints:
```text
rank 1, pivots [0], null vectors [[-2, 1]]
[1, 0] / 1
no solution: weight the equations by [-2, 1]
```

| Part | What it means |
|-|-|
| `pivots`, `rank` | The unknowns whose columns aren't rational combinations of earlier columns, in rising order from 0, and how many they are. The other unknowns are free. |
| `null_vectors` | One for each free unknown, in rising order. The matrix sends it to zero. It's positive at its own free unknown and zero at the other free ones, and its entries have no common factor. |
| `outcomes` | One of the next two for each right side, in order. It never depends on the other right sides. |
| `:solution(solution)` | The solution whose free unknowns are all zero, in lowest terms over its own positive denominator. Every other solution is this plus a combination of the null vectors. |
| `:contradiction(weights)` | A weight for each equation. The weighted left sides add up to zero, and the weighted right entries don't. The last weight that isn't zero is positive, and shows the first equation that can't hold together with those before it. An earlier equation's weight is zero if its left side is a rational combination of those before it. The weights have no common factor. |

These rules leave one possible answer. For an inverse, give the identity's columns as the right sides. The calls fail with a `SizeError` if a right side doesn't have an entry for each equation, or a row one for each unknown. It names the first wrong right side, or else the first wrong row, as in `right side 1 has size 1, and should have 2`.

Short answers come early, whole or not, however many right sides you give. Equations that repeat earlier ones, or are small combinations of them, add little time wherever they stand. But if an equation before a contradiction is a combination of earlier ones, two cases still wait:
- **A small contradiction can wait for one large solution,** which shows that the equations before it agree. That's one for each right side that gets such a contradiction.
- **Any contradiction can wait if earlier equations are combinations only by long weights.** The weights that count are those of the independent equations before them. Each can take a solution as long as its weights, though listing it again takes no more. At worst that comes to about one large solution for each equation that the contradiction weights.

### Offering a guess
If you may have a square system's solution already, call `solve_with_guess(rows, right, guess)`, or `solve_big_with_guess` for `big.Integer`s. In both, the guess is a `Solution`: one from an earlier answer, or one that you write out.

```stet
import big { Integer }
import exact/lifting { Solution }

fn main() {
  guess = Solution {
    numerators: [Integer.from_int(5), Integer.from_int(-3)],
    denominator: Integer.from_int(7),
  }
  match lifting.solve_with_guess([[2, 1], [1, -3]], [1, 2], guess) {
    :unique(solution) => Console.print("{solution.numerators} / {solution.denominator}")
    :singular(vector) => Console.print("no unique solution: the matrix sends {vector} to zero")
  }
}
```
That prints `[5, -3] / 7`. You always get the answer or the failure that `solve` or `solve_big` would give, and the guess only changes how long it takes.
- A guess that satisfies every equation exactly comes back without its digits being worked out. It's put in lowest terms over a positive denominator, so `[-10, 6] / -14` gives `[5, -3] / 7` too.
- **A singular matrix is still called singular,** even if the guess satisfies every equation, since the guess isn't then the only solution. The guess saves no time there.
- Any other guess is ignored, including one with the wrong number of numerators or a denominator of zero.

To read a long saved number, give `Integer.parse_decimal(text, max_digits)` a limit, since its own is 5,000 digits.

## How it works
It uses Dixon's method. The parts are in src/:
1. **factors** inverts the matrix once, modulo a prime p of 24 bits. With a prime that small, floats multiply digits exactly.
2. **expansion** solves for the leftover error again and again, which gives more base-p digits of every unknown each time. The first digits come straight from the caller's matrix (**direct**). If more are needed, the inverse is multiplied into the matrix (**folded**), so that a step takes one product, in 16-bit lanes and on all cores.
3. **candidate** looks for fractions that have those digits, each time that their number has doubled. So a small answer is found early. **fraction** finds the denominator from one unknown. For a large system, **joint** finds it from two, which takes a quarter fewer digits.
4. **search** gives each candidate to **exact**, which multiplies it back into your equations. For a large system, **layered** does that in 16-bit lanes, on digits from **layers** that **errors** adds up. The first three steps use floats, which the prover can't follow, so the check has arithmetic of its own, all in integers.

If the matrix is singular modulo p, a vector that it sends to zero is lifted in the same way. If that can't be done, the prime was unlucky, and the search starts again with the next one down. If every prime is unlucky, **elimination** solves the system slowly. **small** does the first two steps in single vectors, for up to eight equations with short entries, and **short** checks its answers.

**offered** gives your own guess to **exact**. If it's right, the matrix is solved for a right side of zeros, which takes one step and shows whether it's singular.

For a system of any shape, **general** goes through these steps, and starts again with the next prime if an exact check fails:
1. **profile** eliminates modulo p. That proposes the pivots' rows and columns, and the first equation at which each right side fails.
2. **basis** inverts the square in which those rows and columns cross, once, and **independence** multiplies the inverse back into it. Each right side and each free column is lifted from that inverse, and checked against all of the equations. If some need more than the first few digits, they share one fold.
3. **contradictions** does the same with the transposed matrix, whose null vectors are the weights. It then shows that no earlier equation fails, and **row_pivots** shows that no row has a weight which shouldn't. For that, **repeats** spots repeated rows and small combinations without lifting, and checks them exactly.

**rules** says what a right answer is, in the terms of **linear**.

## What's proved
These hold for every call of `solve` and `solve_big`:
- A solution that's returned satisfies every equation exactly, and has a positive denominator. That it's the only solution isn't proved (see below).
- A matrix is called singular only with a vector that isn't zero, and that it sends to zero.
- You get a `ShapeError` exactly when the system isn't square.

Those all hold for `solve_with_guess` and `solve_big_with_guess` too, and so do these:
- With a wrong guess, the answer is exactly that of `solve` or `solve_big`.
- With a right guess, a solution that's returned has the same fractions as the guess. The call doesn't fall back on `solve` or `solve_big`.

These hold for every call of `solve_all` and `solve_all_big`:
- Every null vector, solution and contradiction that's returned is exactly true of your equations.
- Nothing is missing. The pivots and the rank are the true ones, every solution is the one given plus a combination of the null vectors, and a right side that gets a contradiction has no solution.
- There's a null vector for each free unknown, in order, and the vectors and weights are positive and zero where the table says. The equations before the one that a contradiction shows have no contradiction among them.
- You get a `SizeError` exactly when a size is wrong. It names the first wrong right side or row, with both sizes.

In all six calls, every loop ends, and no index, conversion, sum or contract in the package can fail.

Every answer is checked exactly before it's returned, and it's those checks that are proved. The code that finds an answer isn't proved to find a right one, so a bug there could end a call in a panic. The proofs assume the claims of Stet's `big` and std, and say nothing about time or memory.

### Checked on every call, but not proved
**A `:unique` solution is the only one,** with or without a guess. That's so if the matrix has an inverse modulo the prime.
- For up to eight short equations, `solve` multiplies the inverse back into the matrix.
- Otherwise the inverse has to solve a second right side, made from a fixed seed, and that's checked against your matrix. A singular matrix can reach at most one right side in 8 million. So if a bug hid that a matrix is singular, the call would almost surely panic.
- The plain elimination that's used if every prime is unlucky has no such check, and is only tested.

If you need it proved, call `solve_all` or `solve_all_big`. Their solution is the only one if they give no null vectors.

### Only tested
- **Every well-shaped system gets an answer,** even when primes are unlucky. Short of running out of memory, a call could only end without one at one of the package's 17 `panic`s. Each takes a bug to reach, such as a wrong inverse.
- **Answers are in lowest terms,** so null vectors and weights have no common factor. For `solve_all`, such a factor is all that the proofs leave open. So it's also only tested that it gives the very same numbers whatever the primes, the cores or the other right sides.
- **A small answer takes few digits,** whether it's whole, a fraction or a singular matrix's vector. Up to eight short equations only stop early for a whole one, since all their digits take microseconds. Small null vectors and contradictions come early too, but for the two cases under "Systems of any shape".
- **Repeated equations add little time, and a slightly longer answer takes only slightly longer.** The largest step is where an answer first needs a fold, which can about double a call's time.
- **A right guess gets the very same numbers as no guess, and sooner.** That includes coming back in lowest terms, and getting the same vector if the matrix is singular.

The tests compare answers with Cramer's rule, plain elimination and known answers, and include matrices that were made to be unlucky. They lower the size at which a denominator is found jointly, so that those answers are compared too. `solve_all` is compared with a plain model of its rules, also with unlucky primes and with no prime left. Three scripts check answers and their lowest terms by plain arithmetic, in optimized builds. test/generated.sh solves systems of 13 shapes and up to 230 equations, and test/full_size.sh solves fixed ones of up to 1,000, with and without AVX-512. Both also offer right and wrong guesses. test/shapes.sh solves systems of up to 5,000 equations whose pivots and contradictions were planted. A fourth, test/user.sh, adds the package to a project of its own, sees that no unproved guard is reported, and releases a program that relies on the claims. test/repeats.sh and test/short_answers.sh compare the times of drawn systems, with and without added equations, and with ever longer fractions. test/readme.sh runs the examples above, and checks that they print what's shown. slow/readme.sh, which is run by hand, releases them too.

## Speed
These are for random dense systems, on four cores of a Xeon with AVX-512. One core takes two to four times as long, and without AVX-512 it takes about twice as long. To repeat them, run `stet build bench/main.stet -o tmp/bench`, and then `tmp/bench 500`.

| Entries | 100 equations | 500 | 1,500 |
|-|-:|-:|-:|
| 10 bits, with a small answer | 0.2 ms | 2 ms | 28 ms |
| 10 bits | 0.7 ms | 12 ms | 0.19 s |
| 62 bits | 4 ms | 87 ms | 2.1 s |
| 128 bits | 11 ms | 0.28 s | 7.8 s |

Eight equations with 10-bit entries take 4 to 6 µs. bench/batch.stet is a mixed batch of the kind that a tester of numerical solvers would give. It takes 1.2 s and peaks at 69 MB, most of which is its own Hilbert matrix. About a sixth of that time goes on the checks.

The time grows with the cube of the number of equations, and for very long entries on either side, with the square of their length. Two equations with entries of 100,000 bits take 0.7 s. With 100 short equations, one right entry of a million bits takes 2 s, and a whole right side of them takes 22 s.

These times are for `solve_all` with random 10-bit entries, on a newer Xeon that's nearly twice as fast. To repeat them, run `stet build bench/shapes.stet -o tmp/shapes_bench`, and then `tmp/shapes_bench`.

| System | Four cores | One core | Separate `solve` calls, on four cores and on one |
|-|-:|-:|-:|
| 500 equations in 520 unknowns | 77 ms | 0.22 s | |
| 5,000 in 100, consistent | 7 ms | 13 ms | |
| 5,000 in 100, with a contradiction | 9 ms | 16 ms | |
| 300 by 300, with rank 150 | 22 ms | 67 ms | |
| The inverse of 200 by 200 | 47 ms | 0.18 s | 0.20 s, 0.29 s |
| 8 by 8, with 1,000 right sides | 1.0 ms | 2.6 ms | 2.2 ms, 2.2 ms |
| 500 by 500, with one right side | 17 ms | 41 ms | 6.5 ms, 14 ms |
| The same, with a small answer | 11 ms | 28 ms | 1.0 ms, 2.3 ms |

Finding and confirming the rank is paid for once in each call, so `solve` is faster for one square system. Each null vector costs about as much as a right side: 2,000 equations in 2,100 unknowns take 28 s.

The same program gives the next two tables, on four cores of that newer Xeon. It's a shared machine, where times vary by half or more from run to run. The first has random 62-bit equations in as many unknowns, and then one more equation that contradicts them.

| How the equations are listed | 500 | 1,000 |
|-|-:|-:|
| Once each | 0.11 s | 0.75 s |
| Twice each | 0.12 s | 0.75 s |
| Twice each, and the first a third time | 0.11 s | 0.74 s |
| Three times each | 0.13 s | 0.75 s |
| Each with its double, and its sum with the one before | 0.14 s | 0.74 s |
| 30 times each | 0.37 s | 2.6 s |

| The inverse of | Time | Scaled to whole numbers |
|-|-:|-:|
| A beam's matrix (1, -4, 6, -4, 1), 1,000 by 1,000 | 1.7 s | 1.3 s |
| The same, 2,000 by 2,000 | 17 s | 8 s |
| 1,000 by 1,000, with 10-bit blocks of 2 on the diagonal | 1.5 s | |
| Blocks of 4 | 1.9 s | |
| Blocks of 8 | 1.7 s | |
| Blocks of 16 | 2.0 s | |
| Blocks of 32 | 2.2 s | |
| Blocks of 64 | 2.8 s | |

These times are for a guess at 1,000 equations with random 62-bit entries, on an AMD EPYC with AVX-512 that's about twice as fast as the first Xeon. To repeat them, run `stet build bench/guess.stet -o tmp/guess_bench`, and then `tmp/guess_bench`.

| Guess | Four cores | One core |
|-|-:|-:|
| None, by `solve` | 235 ms | 0.97 s |
| Right | 50 ms | 0.19 s |
| Right, with a common factor of -6 | 54 ms | 0.20 s |
| Wrong by one in a numerator | 285 ms | 1.13 s |
| Right, with a common factor that makes it twice as long | 430 ms | 0.93 s |

Most of a guess's cost is the exact check, which grows with the guess's length. So a guess doesn't pay if it's far longer than the answer, if the answer is small, or for up to eight short equations.

Nothing limits the size of a system, so limit one that comes from outside. The primes are tried in a fixed order, so someone could build a matrix for which many are unlucky, and each of those costs another attempt. One equation whose entry is the product of the first 64,000 takes 100 s.
