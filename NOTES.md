# Notes

## Open questions
- The spec doesn't say what a symbol with no rule does. L-systems often leave it as it is, but then a
  typo would silently give another sequence. It's refused, so write a constant as `B -> B`.
- The spec doesn't say how large a length can be and still be represented. Lengths and positions are
  Ints, so the limit is 2^63 - 1.

## Rules that always hold
1. Every symbol and slice that I read is what full expansion would give.
2. Every count is what I'd get by counting in the full expansion.
3. I'm offered an infinite word exactly when each generation begins with the one before and is longer.
4. A length is exact, or I'm told that it's too large. It never wraps around.
5. The fragments that are listed are all that occur, and no others.
6. A symbol's growth class says how its generations really grow.
7. A distant position is quick to reach, however slowly the word grows.
