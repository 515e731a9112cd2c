# lifting
Solves square systems of integer linear equations exactly. You get the solution as fractions over a common denominator, or else a vector which shows that the matrix is singular. The numbers may be of any size, and 500 equations take well under a second.

## Using it
Add the package to a Stet project with `stet add PATH/TO/THIS/FOLDER exact/lifting`. That proves its guards on your machine, which takes about half a minute.

```stet
import exact/lifting

fn main() {
  // 2x + y = 1, and x - 3y = 2.
  match lifting.solve([[2, 1], [1, -3]], [1, 2]) {
    :unique(solution) => Console.print("{solution.numerators} / {solution.denominator}")
    :singular(vector) => Console.print("no unique solution: the matrix sends {vector} to zero")
  }
}
```
That prints `[5, -3] / 7`. With the rows `[[1, 2], [2, 4]]`, it prints `no unique solution: the matrix sends [-2, 1] to zero`.

| Call | What it takes |
|-|-|
| `solve(rows, right)` | Any `Int`s |
| `solve_big(rows, right)` | `big.Integer`s of any size |

| Answer | What it means |
|-|-|
| `:unique(solution)` | Unknown `i` is `solution.numerators[i] / solution.denominator`. The denominator is positive, and as small as it can be. |
| `:singular(vector)` | The vector isn't zero, and the matrix sends it to zero. So there are no solutions, or infinitely many. Its entries have no common factor. |

An answer's numbers are `big.Integer`s, and `numerator.divide_to_float(denominator)` gives the nearest float. Both calls fail with a `ShapeError` if the system isn't square. If an equation has fractions, multiply it through by their denominators first.

demo/main.stet measures a floating-point solver against the exact answer. Build it with `stet build demo/main.stet -o tmp/demo`, and run `tmp/demo`.

## How it works
It uses Dixon's method. The parts are in src/:
1. **factors** inverts the matrix once, modulo a prime p of 24 bits. With a prime that small, floats multiply digits exactly.
2. **expansion** solves for the leftover error again and again, which gives more base-p digits of every unknown each time. The first digits come straight from the caller's matrix (**direct**). If more are needed, the inverse is multiplied into the matrix (**folded**), so that a step takes one product, in 16-bit lanes and on all cores.
3. **candidate** looks for fractions that have those digits, each time that their number has doubled. So a small answer is found early. **fraction** finds the denominator from one unknown. For a large system, **joint** finds it from two, which takes a quarter fewer digits.
4. **search** gives each guess to **exact**, which multiplies it back into your equations. For a large system, **layered** does that in 16-bit lanes, on digits from **layers** that **errors** adds up. The first three steps use floats, which the prover can't follow, so the check has arithmetic of its own, all in integers.

If the matrix is singular modulo p, a vector that it sends to zero is lifted in the same way. If that can't be done, the prime was unlucky, and the search starts again with the next one down. If every prime is unlucky, **elimination** solves the system slowly. **small** does the first two steps in single vectors, for up to eight equations with short entries, and **short** checks its answers.

## What's proved
These hold for every call of `solve` and `solve_big`:
- A solution that's returned satisfies every equation exactly, and has a positive denominator.
- A matrix is called singular only with a vector that isn't zero, and that it sends to zero.
- A call fails exactly when the system isn't square.
- Every loop ends, and no index, conversion, sum or contract in the package can fail.

The first two hold because every answer is checked exactly before it's returned, and that check is proved. The code that finds an answer isn't proved to find a right one. The proofs assume the claims of Stet's `big` and std, and say nothing about time or memory.

### Checked on every call, but not proved
**A solution is the only one.** That's so if the matrix has an inverse modulo the prime.
- For up to eight short equations, the inverse is multiplied back into the matrix.
- Otherwise the inverse has to solve a second right side, made from a fixed seed, and that's checked against your matrix. A singular matrix can reach at most one right side in 8 million. So if a bug missed one, the call would almost surely panic.
- The plain elimination that's used if every prime is unlucky has no such check, and is only tested.

### Only tested
- **Every square system gets an answer,** even when primes are unlucky. Short of running out of memory, a call could only end without one at six `panic`s, which each take a bug to reach: the inverse is wrong (two places), no guess was right, elimination was wrong (two places), or a bound is beyond any matrix in memory.
- **Answers are in lowest terms.**
- **A small answer takes few digits,** whether it's whole, a fraction or a singular matrix's vector. Up to eight short equations only stop early for a whole one, since all their digits take microseconds.

The tests compare answers with Cramer's rule, plain elimination and known answers, and include matrices that were made to be unlucky. They lower the size at which a denominator is found jointly, so that those answers are compared too. Two scripts check answers and their lowest terms by plain arithmetic, in optimized builds. test/generated.sh solves systems of 13 shapes and up to 230 equations, and test/full_size.sh solves fixed ones of up to 530, with and without AVX-512. A third, test/user.sh, adds the package to a project of its own, and releases the example above and a program that relies on the claims.

## Speed
These are for random dense systems, on four cores of a Xeon with AVX-512. One core takes two to four times as long, and without AVX-512 it takes about twice as long. To repeat them, run `stet build bench/main.stet -o tmp/bench`, and then `tmp/bench 500`.

| Entries | 100 equations | 500 | 1,500 |
|-|-:|-:|-:|
| 10 bits, with a small answer | 0.2 ms | 2 ms | 28 ms |
| 10 bits | 0.7 ms | 12 ms | 0.19 s |
| 62 bits | 4 ms | 87 ms | 2.1 s |
| 128 bits | 11 ms | 0.28 s | 7.8 s |

Eight equations with 10-bit entries take 4 to 6 µs. bench/batch.stet is a mixed batch of the kind that a tester of numerical solvers would give. It takes 1.2 s and peaks at 69 MB, most of which is its own Hilbert matrix. About a sixth of that time goes on the checks.

The time grows with the cube of the number of equations, and for very long entries on either side, with the square of their length. Two equations with entries of 100,000 bits take 0.7 s. With 100 short equations, one right entry of a million bits takes 2 s, and a whole right side of them takes 22 s.

Nothing limits the size of a system, so limit one that comes from outside. The primes are tried in a fixed order, so someone could build a matrix for which many are unlucky, and each of those costs another attempt. One equation whose entry is the product of the first 64,000 takes 100 s.
