# Notes

## Rules that must always hold
1. Every solution, null vector and contradiction that I'm given is exactly true of my equations, and a solution's denominator is positive. If I'm told that my matrix is singular, I get a vector that isn't zero and that the matrix sends to zero.
2. Nothing is missing. I'm never given a solution as the only one when there are others. From `solve_all` and `solve_all_big`, the rank is the true one, and every solution of my system is the one given plus a combination of the null vectors.
3. Every well-shaped system gets the answer that README.md describes, in lowest terms, however large its numbers are. An unlucky prime only costs me time, and a right side's result never depends on the others.
4. If my answers are short, I don't wait as if they were long, whether they're whole or fractions, and however many right sides I give.
5. However often I repeat my equations, I still get the first contradiction, and I don't wait as long as for a large solution per equation.
6. A wrong guess never changes my answer, however close it is. It only costs me time.
7. A right guess spares me the wait for its digits, unless the matrix is singular or the guess is far longer than the answer.

The limits of rules 4 and 5 are the two cases in which README.md says that a contradiction still waits.

## Other rules
- For `solve` and `solve_big`, a system with no equations has one solution, with no numerators and a denominator of 1.
- The same system always gets the same answer, on any number of cores. Nothing is random.
- If a matrix sends several independent vectors to zero, `solve` and `solve_big` show just one. Which one, and its sign, aren't promised.
