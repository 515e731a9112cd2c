# Reviews

## 2027-01-07, at a0e25b5
**No bug found.**

### What I tried
I called all six functions from a program of my own, in optimized builds, and checked the answers with Python's integers.
- About 320,000 generated systems of 0 to 150 equations, square and not, on one core and four, with and without AVX-512. I checked the equations, lowest terms, uniqueness, the pivots and each rule for a contradiction. The matrices were dense, sparse, triangular, Hadamard, singular or unlucky for the first primes. The entries included the ends of an Int, powers of the prime, digits at their limits, and one long number among short ones.
- Five guesses for each square one: right, scaled or negated, nearly right, too long, and 0 / 0. Singular matrices also got a guess that satisfies every equation. No guess changed an answer.
- About 7,000 more of 96 to 419 equations, looking for a panic, a common factor or a guess that changes the answer.
- Times for some 50 large or lopsided systems, such as Hilbert, Vandermonde and Pascal matrices, a Markov chain, a graph's incidence matrix, 3,200 equations at the ends of an Int, 500,000 equations in two unknowns, 100,000 right sides, and entries of a million bits. No call took over 20 s.
- Wrong sizes, the demo, and README.md's examples by slow/readme.sh.

I didn't try a matrix for which every prime is unlucky.

### For the owner to decide
README.md names both of these gaps. They only cost time.
1. **A guess that satisfies a singular system isn't given back, and saves no time.** This is the open question in NOTES.md. Take 3,000 random 62-bit rows, of which the last repeats the first, with the first column as the right side. The guess `[1, 0, …] / 1` gets `:singular` after 13 s, as no guess does. The ticket says to give such a guess back, and rule 3 says not to call it the only solution.
2. **A right guess with a long common factor can be slower than no guess.** A tool that uses the determinant as its denominator can give one. With 1,000 equations and a small whole answer, a factor of 52,000 bits took 43 ms against 6 ms. With a random 62-bit system, a factor that doubles the guess's length took 0.47 s against 0.29 s, where the ticket asks for half the time. In lowest terms it took 0.07 s.

### Already decided, and measured again
- A small contradiction can wait for a large solution. 500 random 62-bit rows and a repeat of the first, with 200 right sides that disagree there, took 0.02 s. With the equation 0 = 0 before the repeat, they took 7 s.
- A matrix can be built to be unlucky. One equation whose entry is the product of the first 16,000 primes tried took 4 s, and 3 s with a right guess.

## 2027-01-08, at 8b559b9
**Two bugs, both in `solve_all`, which takes minutes where seconds would do.** I saw no wrong answer and no panic. The times are for an optimized build on four cores of a Xeon with AVX-512.

### Bugs
1. **Repeated equations make one contradiction take eight minutes.**
   - Input: 1,000 random 62-bit equations in 1,000 unknowns. List each three times in a row, with the same right entry, and end with one more random equation. There's one right side.
   - Right: rank 1,000 and a contradiction at the last equation, in a second or two. The repeats have no weight, so the other weights are those of the system without them, which takes 0.6 s. With each equation listed twice it takes 1.9 s, and the same 3,001 equations as three whole copies and then the last take 1 to 2 s.
   - Seen: the contradiction came after **488 s**. One line can make the difference: 500 such equations, each listed twice, and the extra one took 0.4 s, and 39 s once the first was listed a third time.
   - README.md warns of "further solutions, which may be large", and the owner accepted that a small contradiction may wait for a large solution. But this contradiction is as large as a solution, and took as long as about 800 of them.
2. **An inverse whose entries are short fractions takes three and a half minutes.**
   - Input: the 2,000 by 2,000 matrix with 1, -4, 6, -4, 1 on its five middle diagonals, as for a bending beam. The right sides are the identity's columns, as README.md says to give for an inverse.
   - Right: the inverse, in about 10 s. No numerator or denominator has over 56 bits, and a small answer is meant to come early. With the right sides multiplied by 2,001 × 2,002² × 2,003 / 12, the same inverse comes as longer whole numbers in 9 s. The inverse for the diagonals -1, 2, -1 takes 12 s.
   - Seen: **209 s**. Other matrices do it too. The inverse of 1,000 by 1,000, with random 10-bit blocks on the diagonal, took 1.3 s for blocks of 2 (a 19-bit answer) and 13 s for blocks of 4 (38 bits).

### What else I tried
I looked where the review above didn't. None of this found a bug.
- About 240,000 square systems, each with no guess, and a right and a nearly right one if it has a solution. They ran on 2, 3, 5 and 7 cores, some without AVX-512 or in a development build. Python checked lowest terms exactly, and the equations modulo 2^127 - 1.
  - 130,000 of one or two equations, of up to about 20,000 bits, built from continued fractions with extreme quotients.
  - 100,000 made from floats, such as Gaussian kernels and entries with widely spread exponents.
  - 8,000 of 96 to 330 equations, which is where a denominator is found jointly. They had blocks, bands, scaled columns, or first unknowns that are simple or related.
- A matrix for which every prime is unlucky. For one equation whose entry is the product of all 513,208 primes, `solve_all_big` gave the right answer after 19 minutes. README.md names that gap, and it takes a matrix built for the purpose. I didn't try it with `solve_big`, which would take hours by README.md's figure.
- 300 systems solved in up to 64 tasks at once, on 1 to 16 cores, and 39 in a JavaScript build. The answers were the same as in a plain run.
- Times with and without a guess for very long entries, one long row, column or entry, and diagonal and banded matrices. A right guess in lowest terms always took under a third of the time.
