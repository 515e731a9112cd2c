# Reviews

## 2027-01-07, at a0e25b5
**No bug found.**

### What I tried
I called all six functions from a program of my own, in optimized builds, and checked the answers with Python's integers.
- About 320,000 generated systems of 0 to 150 equations, square and not, on one core and four, with and without AVX-512. I checked the equations, lowest terms, uniqueness, the pivots and each rule for a contradiction. The matrices were dense, sparse, triangular, Hadamard, singular or unlucky for the first primes. The entries included the ends of an Int, powers of the prime, digits at their limits, and one long number among short ones.
- Five guesses for each square one: right, scaled or negated, nearly right, too long, and 0 / 0. Singular matrices also got a guess that satisfies every equation. No guess changed an answer.
- About 7,000 more of 96 to 419 equations, looking for a panic, a common factor or a guess that changes the answer.
- Times for some 50 large or lopsided systems, such as Hilbert, Vandermonde and Pascal matrices, a Markov chain, a graph's incidence matrix, 3,200 equations at the ends of an Int, 500,000 equations in two unknowns, 100,000 right sides, and entries of a million bits. No call took over 20 s.
- Wrong sizes, the demo, and README.md's examples by slow/readme.sh.

I didn't try a matrix for which every prime is unlucky.

### For the owner to decide
README.md names both of these gaps. They only cost time.
1. **A guess that satisfies a singular system isn't given back, and saves no time.** This is the open question in NOTES.md. Take 3,000 random 62-bit rows, of which the last repeats the first, with the first column as the right side. The guess `[1, 0, …] / 1` gets `:singular` after 13 s, as no guess does. The ticket says to give such a guess back, and rule 3 says not to call it the only solution.
2. **A right guess with a long common factor can be slower than no guess.** A tool that uses the determinant as its denominator can give one. With 1,000 equations and a small whole answer, a factor of 52,000 bits took 43 ms against 6 ms. With a random 62-bit system, a factor that doubles the guess's length took 0.47 s against 0.29 s, where the ticket asks for half the time. In lowest terms it took 0.07 s.

### Already decided, and measured again
- A small contradiction can wait for a large solution. 500 random 62-bit rows and a repeat of the first, with 200 right sides that disagree there, took 0.02 s. With the equation 0 = 0 before the repeat, they took 7 s.
- A matrix can be built to be unlucky. One equation whose entry is the product of the first 16,000 primes tried took 4 s, and 3 s with a right guess.
