# Notes

## Open questions
None.

## Rules that always hold
1. Every symbol, slice, count and match that I'm given is what I'd find in the full expansion, whether the word starts from a symbol or from a list. A list of one symbol gives just what that symbol gives.
2. I'm offered an infinite word exactly when each generation begins with the one before and is longer.
3. A length is exact, or I'm told that it's too large. It never wraps around.
4. The fragments that are listed are all that occur, and no others.
5. A symbol's growth class says how its generations really grow.
6. I'm told "none" only when there's no such match anywhere, and "too far" only when there is one. So a search from 0, skipping none, says "none" exactly when the pattern isn't among the word's fragments.
7. A distant position or match is quick to reach, however slowly the word grows. A slice or a search takes seconds and not minutes, unless its kind is listed as slow under Speed in README.md.
8. Rules that my starting symbols never lead to cost their word no more than a pass over their symbols.
9. I can add the package to a new project and release my program, whatever my symbols are, with no extra step, flag or edit. That doesn't cover a program whose own claims rely on the package's.

## Other rules that a user would notice
- A list is judged as a whole for an infinite word, so it may have one though none of its symbols does.
- The empty list's generations are all empty, so its infinite word fails with `:stops_growing`.
- A generation whose length is too large can still be read and counted, at every position that an Int can name.
- A range's end is an Int too, so the symbol at position 2^63 - 1 can only be read by `at`.
- An empty range is allowed anywhere from 0 to the word's length.
- A symbol with no rule is counted as 0, and a pattern that has one has no matches.
- Fragments are sorted as in a dictionary whose alphabet is the order of the rules.
- There's one fragment of size 0. A size or a pattern that's longer than the word isn't refused, and has no fragments or matches.
- A slice or a fragment of more than 2^48 symbols, or a list of more than 2^48 matches, fails with `:too_many_symbols`. There's no other limit on size, and a smaller answer that doesn't fit in memory isn't caught.
- A RuleError gives indexes into the list of rules, and not the symbol.
