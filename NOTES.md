# Notes

## Open question
- May each right side's small contradiction wait for a large solution of its own? The owner accepts that "a small contradiction waits for one large solution", and I took that to hold for each. So 200 such right sides wait for 200 solutions, which limits rule 13.

## Rules that must always hold
1. A solution that I'm given satisfies every one of my equations exactly, and its denominator is positive.
2. If I'm told that my matrix is singular, I get a vector that isn't zero and that the matrix sends to zero.
3. I'm never given a solution as the only one when there are others.
4. Every square system gets an answer, however large its numbers are. An unlucky prime only costs me time.
5. My answer is in lowest terms.
6. If the answer is small, I don't wait for all the digits that a large one would need.

These are for `solve_all` and `solve_all_big`, which take a system of any shape:

7. Every solution, null vector and contradiction that I'm given is exactly true of my equations.
8. Nothing is missing: the rank is the true one, and every solution of my system is the one given plus a combination of the null vectors.
9. Every well-shaped system gets the one answer that README.md describes, however large its numbers. An unlucky prime only costs me time, and a right side's result never depends on the others.

These are for `solve_with_guess` and `solve_big_with_guess`, which keep rules 1 to 6 too:

10. A wrong guess never changes my answer, however close it is. It only costs me time.
11. A right guess spares me the wait for its digits, unless the matrix is singular or the guess is far longer than the answer.

These are for `solve_all` and `solve_all_big` again. Their limits are the two cases in which README.md says that a contradiction still waits:

12. However often I repeat my equations, I still get the first contradiction, and I don't wait as long as for a large solution per equation.
13. If my answers are short, I don't wait as if they were long, whether they're whole or fractions, and however many right sides I give.

## Other rules
- A guess that satisfies every equation is right even if it has a common factor or a negative denominator. It comes back as the same fractions, in the form that rules 1 and 5 ask for.
- For `solve` and `solve_big`, a system with no equations has one solution, with no numerators and a denominator of 1.
- The same system always gets the same answer, on any number of cores. Nothing is random.
- If a matrix sends several independent vectors to zero, `solve` and `solve_big` show just one. Which one, and its sign, aren't promised.
- The primes are tried in a fixed order. The owner's systems aren't hostile, so no call pays to hide that order.
