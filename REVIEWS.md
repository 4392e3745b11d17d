# Reviews

## 2027-01-07, of 02a9ca4

I found no wrong answer and no panic. Two searches take minutes where a second would do.

### What I tried

All of this ran in new projects that added the package. Times are from `stet build`, with up to four
runs at once on four cores.

- 5,000 drawn sets of rules, from lists of 0 to 6 symbols, against a full expansion in Python. That
  was 680,000 answers and refusals.
- 7,000 drawn words that are infinite, or as late as generation 2^63 - 1. Their counts, matches and
  fragments were checked against their slices, at both ends and between.
- Lengths and matches on each side of 2^63 - 1, and a symbol that grows to 2^70 and then vanishes.
- Published rules (dragon, Koch, Hilbert, Penrose, Levy, Sierpinski, a plant), lists of a million,
  rules of 100,000 symbols, and a chain and a cycle of a million.
- A release from an empty cache, with Bool, u8, Text, tuple, list, optional, record and variant
  symbols. It also passes under `must only panic explicitly`.

### Bugs

**1. Listing matches takes minutes if a rule is long.**
- Input: A -> A followed by BC 5,000 times, B -> B and C -> C, which repeats a tune of 10,000 notes.
  On `infinite_word('A')`, with `far` as 10^18, call
  `matches(['B', 'C'], far, far + 200_001, limit: 100_000)`.
- Right: far + 1, far + 3 and so on, within seconds. `slice` reads that whole range in 0.07 s. Rule 12
  of NOTES.md says that a search is quick unless README.md lists it, and no listed case has three
  symbols, a pattern of two and no long cycle.
- Seen: the right list after **267 s**. The same call from position 0 takes 2 s. A tune of 1,000 takes
  27 s. Fast words have it too: with two random rules of 100,000 symbols, such a list takes 81 s.

**2. A search of an infinite word from a list is far slower than README.md says.**
- Input: A -> AB and B -> B. On `infinite_word_from` of A and then 2,999 Bs, call `count_matches` for
  3,000 Bs, from 0 to 10^18.
- Right: 999999999999997000, within seconds. The same word from A alone gives that in 0.05 s. README.md
  lists this kind of search, but says that the time rises with the product of the two sizes, and is
  7 s for 10,000 by 1,000. This product is smaller.
- Seen: the right count after **97 s**.
- At README.md's own sizes, take A -> AAB and B -> B, with the word's first 10,000 symbols as the list
  and its first 1,000 as the pattern. That takes **160 s**, against 0.03 s from A alone. With a list of
  1,000, patterns of 250, 500 and 1,000 take 1, 4 and 16 s, so the time rises with the square.

### Gaps for the owner to decide

README.md names each of these kinds, but a user may not expect these cases to be among them.

- **Fragments of a late generation, even if the word is short.** Take rules that shuffle 1,000 symbols,
  one for one, and a random list of 10,000. All of generation 10^18 is read in 4 ms, but
  `fragments(2)` takes 186 s. With 88 symbols, as on a piano, it takes 10 s, and size 8 takes 25 s.
- **Fragments of published rules.** In generation 10^18, the Hilbert curve's of size 300 take 36 s,
  against 1 s in generation 30.
- **A search of 1,000 random rules depends a lot on the draw.** README.md gives 0.6 s for a pattern of
  100. Six draws, with three symbols to a rule, took from 0.3 to 9 s in an infinite word. A pattern
  of 1,000 took from 2 to 83 s there, and under 1 s in generation 40, for the same count. I take this
  to be the listed case of several cycles, but didn't confirm that.
- **The proof that every call ends lets a call end by running out of memory.** In a copy, I changed
  `if period > saved_at` in core/seam.stet to `if period > saved_at and saved_at > 5`. `stet prove`
  still passed. A search of the Fibonacci word for AB then took 0.9 GB in 3 s, when I stopped it. I saw
  no such hang in the committed code.

## 2027-01-07, of 34736e2

I found no wrong answer and no panic. A slice and two more searches take minutes where a second would
do. The code hasn't changed since the review above, so its two bugs are still open.

### What I tried

I looked where that review didn't. All of this ran in new projects that added the package, apart from
the benchmarks. Times are from `stet build`, with up to four runs at once on four cores.

- 2,500 drawn words of 8 to 40 symbols, with chains, cycles and symbols that vanish, timing every call.
  In generations 90 to 1,500, lengths, slices and counts were checked against a model with exact
  lengths in Python. Numbers of matches, and a sample of fragments, were checked against the slices.
  Four words were stopped after 10 s, and led to the first gap below.
- Patterns of up to 100,000 and fragments of up to 1,000 in twelve published rule sets, the Thue-Morse
  word on up to 4,096 symbols, and symbols that vanish only after hundreds or thousands of generations.
- bench/main.stet and bench/search.stet, against 800418a. The answers and speed are the same as before
  lists were added, as TICKET.md asks.
- A released program that has a word as a `const`, four tasks searching one word, emoji and NUL as
  symbols, no rules at all, and the least and greatest Int as positions, limits and skips.

### Bugs

**1. Reading a short word takes minutes if its symbols take a long time to vanish.**
- Input: Int symbols, with 0 -> 0 1, n -> n + 1 for n from 1 to 4,999, and 5,000 -> nothing. So a
  symbol is born in each generation, ages and dies. Call `generation(0, 5000).slice(0, 5001)`.
- Right: 0, 1, 2 and so on to 5,000, within a second. Writing out every generation in Python takes
  0.5 s. With 5,000 -> 5,000 as the last rule, which this generation never uses, the same slice takes
  0.05 s. README.md warns of a long slice with many symbols, but its worst case is a million symbols
  in two minutes. Of chains, it only says that the table is large and `Rules.new` is slow.
- Seen: the right slice after **124 s**, though making the word took 7 ms. Chains of 1,250 and 2,500
  take 1.5 and 15 s. I stopped one of 10,000 after 450 s.
- A few hundred symbols are enough. With n -> n - 1 for n from 1 to 365, and 0 -> nothing, reading
  generation 360 of a list of 500,000 365s takes **94 s**, against 0.09 s with 0 -> 0.

**2. A long pattern takes minutes in a fast word, under a published rule.**
- Input: the bush `F -> FF+[+F-F-F]-[-F+F+F]`, whose other four symbols become themselves. On
  `infinite_word('F')`, call `count_matches(word.slice(0, 20_000), 0, 1_000_000)`.
- Right: 12, within a second. Generation 30 reads the same at every position that an Int can name, and
  gives that in 0.2 s. Rule 12 of NOTES.md says that a search is quick unless README.md lists it. That
  lists a very long pattern only "in a slow word", and this one grows eightfold in each generation.
  Its fast word, Thue-Morse, takes 1 s for a pattern of a million.
- Seen: 12 after **176 s**. Patterns of 2,500, 5,000 and 10,000 take 3, 11 and 43 s. Unlike bug 2 of the
  review above, this needs no starting list. In generation 10^18 of the Hilbert and Penrose rules, I
  stopped a pattern of 10,000 after 25 s.

**3. A search takes minutes in the Thue-Morse word on 128 symbols, as many as MIDI has notes.**
- Input: each n from 0 to 127 becomes n, n + 1, …, n + 127, all modulo 128. On `infinite_word(0)`, call
  `count_matches(word.slice(0, 2000), 0, 1_000_000)`.
- Right: 46, within seconds. Generation 3 gives that in 1 s, and `slice` reads the range in 0.02 s.
  Rule 12 applies here too: the word is fast, has fewer than hundreds of symbols, and mixes them all in
  one generation.
- Seen: 46 after **140 s**. Even a pattern of 100 takes 8 s.

### Gaps for the owner to decide

- **Short fragments of a late generation can take over a minute with just 40 symbols.** README.md lists
  "many fragments", and takes 40 s for 90,000 of size 600. Let each n from 0 to 39 become n + 1, except
  that 8 -> 9 21, 17 -> 18 33, 21 -> 22 39 12, 26 -> 27 21, 35 -> 0 and 39 -> 36. From the list
  0 16 18 28 25 22 16 9 38 8 6, generation 10^18 takes 83 s for its 8,923 fragments of size 8. From 0
  alone it takes 0.3 s, for 8,916.
- **One message can mislead.** A negative size, limit or skip says "the position or range isn't inside
  the word", even if the range is fine or, as in `fragments(-1)`, there isn't one.
