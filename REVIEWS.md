# Reviews

## 2027-01-07, of 02a9ca4

I found no wrong answer and no panic. Two searches take minutes where a second would do.

### What I tried

All of this ran in new projects that added the package. Times are from `stet build`, with up to four
runs at once on four cores.

- 5,000 drawn sets of rules, from lists of 0 to 6 symbols, against a full expansion in Python. That
  was 680,000 answers and refusals.
- 7,000 drawn words that are infinite, or as late as generation 2^63 - 1. Their counts, matches and
  fragments were checked against their slices, at both ends and between.
- Lengths and matches on each side of 2^63 - 1, and a symbol that grows to 2^70 and then vanishes.
- Published rules (dragon, Koch, Hilbert, Penrose, Levy, Sierpinski, a plant), lists of a million,
  rules of 100,000 symbols, and a chain and a cycle of a million.
- A release from an empty cache, with Bool, u8, Text, tuple, list, optional, record and variant
  symbols. It also passes under `must only panic explicitly`.

### Bugs

**1. Listing matches takes minutes if a rule is long.**
- Input: A -> A followed by BC 5,000 times, B -> B and C -> C, which repeats a tune of 10,000 notes.
  On `infinite_word('A')`, with `far` as 10^18, call
  `matches(['B', 'C'], far, far + 200_001, limit: 100_000)`.
- Right: far + 1, far + 3 and so on, within seconds. `slice` reads that whole range in 0.07 s. Rule 12
  of NOTES.md says that a search is quick unless README.md lists it, and no listed case has three
  symbols, a pattern of two and no long cycle.
- Seen: the right list after **267 s**. The same call from position 0 takes 2 s. A tune of 1,000 takes
  27 s. Fast words have it too: with two random rules of 100,000 symbols, such a list takes 81 s.

**2. A search of an infinite word from a list is far slower than README.md says.**
- Input: A -> AB and B -> B. On `infinite_word_from` of A and then 2,999 Bs, call `count_matches` for
  3,000 Bs, from 0 to 10^18.
- Right: 999999999999997000, within seconds. The same word from A alone gives that in 0.05 s. README.md
  lists this kind of search, but says that the time rises with the product of the two sizes, and is
  7 s for 10,000 by 1,000. This product is smaller.
- Seen: the right count after **97 s**.
- At README.md's own sizes, take A -> AAB and B -> B, with the word's first 10,000 symbols as the list
  and its first 1,000 as the pattern. That takes **160 s**, against 0.03 s from A alone. With a list of
  1,000, patterns of 250, 500 and 1,000 take 1, 4 and 16 s, so the time rises with the square.

### Gaps for the owner to decide

README.md names each of these kinds, but a user may not expect these cases to be among them.

- **Fragments of a late generation, even if the word is short.** Take rules that shuffle 1,000 symbols,
  one for one, and a random list of 10,000. All of generation 10^18 is read in 4 ms, but
  `fragments(2)` takes 186 s. With 88 symbols, as on a piano, it takes 10 s, and size 8 takes 25 s.
- **Fragments of published rules.** In generation 10^18, the Hilbert curve's of size 300 take 36 s,
  against 1 s in generation 30.
- **A search of 1,000 random rules depends a lot on the draw.** README.md gives 0.6 s for a pattern of
  100. Six draws, with three symbols to a rule, took from 0.3 to 9 s in an infinite word. A pattern
  of 1,000 took from 2 to 83 s there, and under 1 s in generation 40, for the same count. I take this
  to be the listed case of several cycles, but didn't confirm that.
- **The proof that every call ends lets a call end by running out of memory.** In a copy, I changed
  `if period > saved_at` in core/seam.stet to `if period > saved_at and saved_at > 5`. `stet prove`
  still passed. A search of the Fibonacci word for AB then took 0.9 GB in 3 s, when I stopped it. I saw
  no such hang in the committed code.
