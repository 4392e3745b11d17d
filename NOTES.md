# Notes

## Open questions
None.

## Rules that always hold
1. Every symbol and slice that I read is what full expansion would give.
2. Every count is what I'd get by counting in the full expansion.
3. I'm offered an infinite word exactly when each generation begins with the one before and is longer.
4. A length is exact, or I'm told that it's too large. It never wraps around.
5. The fragments that are listed are all that occur, and no others.
6. A symbol's growth class says how its generations really grow.
7. A distant position is quick to reach, however slowly the word grows. The slices that fall short of that are listed under Speed in README.md.
8. I can add the package to a new project and release my program, whatever my symbols are, with no extra step, flag or edit. That doesn't cover a program whose own claims rely on the package's.
9. Rules that my starting symbols never lead to cost their word no more than a pass over their symbols.
10. Every count, list and position of matches is what I'd get by searching the full expansion.
11. I'm told "none" only when there's no such match anywhere, and "too far" only when there is one. So a search from 0, skipping none, says "none" exactly when the pattern isn't among the word's fragments.
12. A distant match is quick to find, however slowly the word grows. The searches that fall short of that are listed under Speed in README.md.
13. A word that starts from a list gives the answers that its full expansion would.
14. A list of one symbol gives just what that symbol gives.
15. A slice or a search takes seconds and not minutes, unless README.md lists its kind as slow.

## Other rules that a user would notice
- A symbol with no rule is refused, so that a typo can't silently give another sequence. Write a constant as `B -> B`.
- A length is too large when it's more than 2^63 - 1.
- Generation 0 is the starting symbol alone, or the starting list. A start that has a symbol with no rule is refused before anything else is checked, and then a negative generation is.
- A list is judged as a whole for an infinite word, so it may have one though none of its symbols does. It fails with `:not_a_prefix` if generation 1 doesn't begin with all of it.
- The empty list's generations are all empty, so its infinite word fails with `:stops_growing`.
- A generation whose length is too large can still be read and counted, at every position that an Int can name.
- A range's end is an Int too, so the symbol at position 2^63 - 1 can only be read by `at`.
- An empty range is allowed anywhere from 0 to the word's length.
- A symbol with no rule is counted as 0. `counts` lists every symbol that has a rule, even at 0.
- Fragments are sorted as in a dictionary whose alphabet is the order of the rules. They include those that only occur beyond position 2^63 - 1.
- There's one fragment of size 0, and none that's longer than the word. A negative size is refused.
- A slice or a fragment of more than 2^48 symbols, or a list of more than 2^48 matches, fails with `:too_many_symbols`. There's no other limit on size, and a smaller answer that doesn't fit in memory isn't caught.
- A RuleError gives indexes into the list of rules, and not the symbol.
- An empty pattern fails with `:empty_pattern`, before anything else is checked. That isn't a case of RangeError, so a program that matches on RangeError still compiles.
- A search may start anywhere from 0 to the word's length. Any other start, a negative limit or a negative skip is out of range.
- A pattern that has a symbol with no rule, or is longer than the word, has no matches.
