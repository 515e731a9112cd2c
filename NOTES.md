# Notes

## Open questions
- SPEC.md speaks of inverting the matrix, so only square systems are taken. Any other shape is refused, even if it has exactly one solution. Should those be solved too?
- For a singular matrix, the answer doesn't say whether the system has no solutions or infinitely many. SPEC.md only asks for evidence that there isn't exactly one.
- Will systems come from people who might be hostile? The primes are tried in a fixed order, so a single entry of 190 KB can be made to take 100 s. Choosing them by a hash of the matrix would make such an entry hard to build, and change no answer, but every call would pay for the hash.

## Rules that must always hold
1. A solution that I'm given satisfies every one of my equations exactly, and its denominator is positive.
2. If I'm told that my matrix is singular, I get a vector that isn't zero and that the matrix sends to zero.
3. I'm never given a solution as the only one when there are others.
4. Every square system gets an answer, however large its numbers are. An unlucky prime only costs me time.
5. My answer is in lowest terms.
6. If the answer is small, I don't wait for all the digits that a large one would need.

## Other rules
- A system with no equations has one solution, with no numerators and a denominator of 1.
- The same system always gets the same answer, on any number of cores. Nothing is random.
- If a matrix sends several independent vectors to zero, just one is shown. Which one, and its sign, aren't promised.
