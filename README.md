# substitution

Replacing each A with AB and each B with A, again and again, makes an orderly sequence that never
repeats. This package answers questions about any such sequence without writing it out: what's at a
position, how often a symbol occurs in a range, which fragments occur, where a pattern comes, and how
fast each symbol grows. It's for composers, puzzle setters, authors of string tests and anyone else
who wants far more of a sequence than memory can hold.

## Getting started

Add the package to your project with `stet add DIR local/substitution`, where DIR is this folder. If
you have no project yet, `stet new example tool empty` makes one in the folder example.

Each round of replacing gives a *generation*, so A becomes AB, then ABA, and then ABAAB. A *word* is
one generation, or the infinite sequence that they all begin. Its *fragments* are the different runs
of symbols that it has. This program reads ten symbols of that infinite word from position 10^18,
counts the Bs before them, lists the fragments of size 2, and measures generation 10.

```stet
import local/substitution { char_rules }

fn main() {
  rules = char_rules([('A', "AB"), ('B', "A")])
  word = rules.infinite_word('A')
  far = 1_000_000_000_000_000_000

  Console.print(Text.from_chars(word.slice(far, far + 10)))  // AABABAABAA
  Console.print("{word.count('B', 0, far)}")  // 381966011250105152
  Console.print(word.fragments(2).map(chars => Text.from_chars(chars)).join(" "))  // AA AB BA
  Console.print("{rules.generation('A', 10).length()}")  // exactly(144)
}
```

Save that as src/main.stet, and run it with `stet run src/main.stet`. It prints the four lines that
are in its comments. Your first `stet release` takes about half a minute, since it does some of the
package's proofs again.

A word can also be searched. A pattern is a list of symbols, and a match is a position at which the
word reads it. Matches may overlap.

```stet
import local/substitution { char_rules }

fn main() {
  word = char_rules([('A', "AB"), ('B', "A")]).infinite_word('A')
  far = 1_000_000_000_000_000_000
  motif = "ABA".char_list()

  Console.print("{word.count_matches(motif, 0, far)}")  // 381966011250105151
  Console.print("{word.matches(motif, 0, far, limit: 3)}")  // [0, 3, 5]
  match word.next_match(['B'], 0, skip: 999_999_999_999) {
    :at(position) => Console.print("The trillionth B is at {position}.")  // 2618033988748
    :too_far => Console.print("It's beyond the last position that an Int can name.")
    :no_match => Console.print("There aren't that many.")
  }

  Console.print("{word.next_match(['B', 'B'], 0)}")  // no_match
}
```

A word can start from a list of symbols too, as the Koch snowflake does from F++F++F. Generation 0 is
the list itself.

```stet
import local/substitution { char_rules }

fn main() {
  rules = char_rules([('F', "F-F++F-F"), ('+', "+"), ('-', "-")])
  triangle = "F++F++F".char_list()

  star = rules.generation_from(triangle, 1)
  Console.print(Text.from_chars(star.slice(0, 28)))  // F-F++F-F++F-F++F-F++F-F++F-F

  snowflake = rules.generation_from(triangle, 20)
  Console.print("{snowflake.length()}")  // exactly(7696581394432)
  Console.print("{snowflake.count('F', 0, 7_696_581_394_432)} sides")  // 3298534883328 sides
}
```

demo/main.stet is a longer tour.

## The calls

| Call | What it gives |
|-|-|
| `Rules<S>.new([(symbol, replacement), …])` | Rules over numbers, texts, records or any other type that can be a Map's key. Every symbol needs exactly one rule, even a constant such as B -> B. A replacement may be empty. |
| `char_rules([('A', "AB"), …])` | The same for characters. |
| `rules.symbols()` | The symbols, in the order of their rules. |
| `rules.growth(symbol)` | `:vanishes(generation)`, `:bounded`, `:polynomial(degree)` or `:exponential`, or none if the symbol has no rule. |
| `rules.generation(start, n)` | The word that `start` becomes after n rounds, for any n from 0 up. |
| `rules.infinite_word(start)` | The word that every generation begins. It fails with `:not_a_prefix` or `:stops_growing` if there's none. |
| `rules.generation_from(list, n)` | The word that a list of symbols becomes after n rounds. The list may be empty, or repeat a symbol. |
| `rules.infinite_word_from(list)` | The word that every generation of a list begins. It fails with `:not_a_prefix` unless generation 1 begins with the whole list, or else with `:stops_growing` if there's none. |
| `word.length()` | `:exactly(n)`, `:infinite`, or `:too_large` if it's more than 2^63 - 1. |
| `word.at(position)` | One symbol. Positions count from 0, and can be any Int that's inside the word. |
| `word.slice(from, to)` | The symbols from `from` up to, but not including, `to`. |
| `word.count(symbol, from, to)` | How often a symbol occurs in such a range, of any size. |
| `word.counts(from, to)` | A Map with that count for every symbol. |
| `word.fragments(size)` | Every different run of `size` symbols in the whole word. |
| `word.count_matches(pattern, from, to)` | How many matches lie wholly inside a range, of any size. |
| `word.matches(pattern, from, to, limit)` | Their positions in rising order, stopping at `limit` of them. |
| `word.next_match(pattern, from, skip = 0)` | The next match that starts at `from` or after it, once `skip` are skipped. It's `:at(position)`, `:too_far` if it starts beyond 2^63 - 1, or `:no_match` if the whole word has no such match. |

A start that has a symbol with no rule fails with `:unknown_start`, before anything else is checked.

A position or a range that isn't inside the word fails with `:out_of_range`, though a search may start
at the word's very end. A negative size, limit or skip fails with `:out_of_range` too. All three get
the same message as a bad range, which is "the position or range isn't inside the word". An empty
pattern fails with `:empty_pattern`, before anything else is checked.

Slices and fragments are returned in full, so they have to fit in memory, and listing fragments takes
a few times as much as the answer. **Fragments can be very many.** The bush is the rule
F -> FF+[+F-F-F]-[-F+F+F], whose other four symbols become themselves. Its infinite word has 395,228
fragments of size 400, which take 2 GB to list.

## What's proved

These are proved against a plain definition of full expansion, which writes out every generation, for
symbols of type Char, Int and Text. They hold once `Rules.new` has passed the check under
"What's checked at run time".

- Rules are accepted exactly when each symbol that's used has one rule, and are kept as they were
  given, in the same order. That covers `char_rules` and `symbols`.
- Every symbol, slice and count is what full expansion would give, in any generation and in an
  infinite word. `counts` lists each symbol that has a rule and no other, even at 0.
- A word that starts from a list is that list's full expansion, so all that's said here of words holds
  for it too.
- A start that has a symbol with no rule is refused as unknown. Otherwise a generation is refused only
  if its number is negative.
- A list of one symbol has the same generations as that symbol, and is refused in the same cases.
- A position or a range is refused only if it's outside the word, or if a slice has more than the 2^48
  items that a List can hold.
- An infinite word is offered exactly when each generation begins with the one before and is longer.
  It then has every position that an Int can name.
- A length is exact, and is called too large only if it's more than 2^63 - 1.
- The fragments that are listed are all that occur and no others, once each and in dictionary order.
  An infinite word's are those of all its generations, however late. A size is refused only if it's
  negative, or if it's more than 2^48 and the word is at least that long.
- Every count, list and position of matches is what searching the full expansion would give.
- A search says `:no_match` only if the match that you asked for doesn't exist, and `:too_far` only if
  it starts beyond 2^63 - 1. That covers all of an infinite word, however far out. A search from 0,
  skipping none, says `:no_match` exactly when the pattern isn't one of the word's fragments.
- A search is refused only for an empty pattern, a range or a start outside the word, a negative limit
  or skip, or a list of more than 2^48 matches. The empty pattern is refused first.
- A symbol is said to vanish exactly when it does, and at the right generation.
- The other growth classes are true too. For each symbol there's a constant c such that, in every
  generation n:

  | Class | The length is at least | And at most |
  |-|-|-|
  | `:bounded` | 1 | c |
  | `:polynomial(d)`, where d is at least 1 | 1, and (n / c)^d | c (n + 1)^d |
  | `:exponential` | 2^(n / c) | |

  Here n / c is rounded down. The proof doesn't say that c is small.
- A refusal gives the right failure, and a RuleError's indexes point to a real fault.
- No index, sum or precondition in the package's own code can fail.
- Every call ends, unless it runs out of memory first. For a search, and for an infinite word's
  fragments, the proof would allow a call that just goes on filling memory. That those calls reach
  their answer is only tested.

The proofs stop at the machine's limits. They don't cover running out of memory or stack, or a Set of
more than 2^32 - 1 items, and they don't say how long a call takes. They take the claims of Stet's own
libraries as given, and don't rule out a panic inside those.

`stet add` counts some guards and loops as unproved, because it doesn't use the package's claims. Those
are proved by `stet prove` in this folder. If a claim of your own relies on the package's, your release
proves those for your type of symbol. That can fail for some types, such as a choice with only one case.

## What's checked at run time

Growth depends on which symbols all lead to each other. Stet's graph library finds those groups, and
doesn't prove them. So `Rules.new` checks them on every call, and panics if they're wrong. It's proved
that only the right groups pass, so a wrong class can't be returned. That the library's groups do pass
is only tested.

## What's only tested

Tests check these, but no proof covers them:

- Distant positions and matches are quick to reach. That includes rules so large that a word takes a
  gigabyte, which test/tall_table.stet tries.
- A search, or a list of an infinite word's fragments, finishes before memory runs out.
- Long rules, long lists, long patterns and symbols that take long to vanish are quick, in the cases
  that tests/speed.tests has.
- A word leaves out the rules that its start never leads to.
- The few longest fragments of a long word are quick to list.
- Each failure's message has the right wording.
- Symbols of other types, such as records, get the right answers.
- A new project can add the package and release a program. test/release.sh does that with this page's
  examples, every call and each kind of symbol. It also checks that the release proves no claim about
  the symbol's type.

## Speed

Making a word does some work in advance, so make it once and ask it many questions. A distant position
is quick to reach even in a *slow* word, whose growth isn't exponential, such as that of A -> AB and
B -> B. A word only uses the rules that its start leads to.

The lists of slow cases below use three more terms. A *constant* is a symbol that becomes itself. In a
*chain*, each symbol becomes the next, and a *cycle* is a chain whose last symbol becomes its first.

### Reading, counting and listing fragments

These times are from bench/main.stet, near position 10^18. The Fibonacci rules are A -> AB and B -> A.

| Rules | A position | A count | A slice of a million |
|-|-|-|-|
| Fibonacci | 3 µs | 7 µs | 20 ms |
| A -> AB, B -> B | 7 µs | 13 µs | 1 s |
| 1,000 random rules | 1 µs | 0.3 ms | 12 ms |
| A slow word on a cycle of 999 symbols | 0.5 ms | 3 ms | 4 s |

These cases are much slower:

- **Many fragments of a very late generation.** They take many passes over the answer. Under
  A -> AB, B -> BC and C -> C, generation 10^18 takes 40 s to list its 90,000 fragments of size 600.
  An infinite word's are much quicker.
- **Even short fragments of a very late generation, if it has long cycles and starts from a list.**
  With 40 symbols and a list of 11, generation 10^18 took 80 s to list 8,923 fragments of size 8.
- **Very long fragments of a generation that's much longer still.** The time can rise with the square
  of their size, however few there are. For A -> AA, size 100,000 takes over a minute and a half.
- **A long slice of a slow part of a word,** if the word has many symbols, in long cycles or chains.
  A million symbols take about 20 s with cycles of 100, or with a chain of 5,000 along which they're
  born, age and vanish. With 20,000 different symbols they take a minute and a half or more.
- **A long slice of a slow word whose long rule mostly vanishes.** If each generation adds one symbol
  that lasts and 100,000 that don't, a million symbols take a minute.
- **Chains or cycles of a thousand symbols or more.** Their word can take a gigabyte or more, and
  `Rules.new` takes about 20 s for a chain of 100,000 that vanishes.
- **Long cycles, of different lengths, that feed each other.** The cost rises with the cube of their
  length, and three cycles of about 300 take 6 s to make generation 10^18.

### Searching

Each search prepares afresh for its pattern, so one call of `matches` is much quicker than many of
`next_match`. The range, the skip and the distance to a match hardly matter. These times are from
bench/search.stet, near position 10^18 of an infinite word, and generation 10^18 takes up to five
times as long. The Thue-Morse rules are A -> AB and B -> BA. On more symbols, each becomes all of them
in turn, starting from itself. A *tune* is a run of constants that's added again in each generation.

| Rules | Pattern size | A count | The next match | A list of 100,000 |
|-|-|-|-|-|
| Fibonacci | 3 | 0.3 ms | 0.2 ms | 10 ms |
| Thue-Morse | 1,000 | 0.4 ms | 0.3 ms | 10 ms |
| Thue-Morse | 1,000,000 | 0.4 s | 0.4 s | 0.4 s |
| Thue-Morse on 128 symbols | 2,000 | 0.1 s | 0.1 s | 0.2 s |
| The bush, F -> FF+[+F-F-F]-[-F+F+F] | 20,000 | 7 ms | 7 ms | 10 ms |
| A -> AB, B -> BC, C -> C | 2 | 0.2 ms | 0.2 ms | 10 ms |
| A -> AB, B -> BC, C -> C | 1,000 | 15 ms | 15 ms | 25 ms |
| A tune of 10,000 that repeats | 2 | 5 ms | 5 ms | 10 ms |
| 1,000 random rules | 4 | 2 ms | 2 ms | 20 ms |
| 1,000 random rules | 100 | 10 ms | 10 ms | 25 ms |

A search of an infinite word only looks about as far as the last position that an Int can name. A
`next_match` that finds nothing there has to look further, and can take longer.

These searches are much slower, and the worst of them can run out of memory:

- **A pattern that's long enough to span several cycles of different lengths.** Time and memory rise
  with the number of generations that those cycles take to repeat together. If each generation adds a
  symbol from cycles of 3, 5, 7, 11 and 13, a pattern of five takes 1 s. With a cycle of 17 as well,
  a pattern of six takes 12 s and 1.6 GB. A cycle of 300 that feeds one of 301 takes 3 s and 2 GB. A
  generation that only adds such cycles in its first few rounds is quick.
- **A very long pattern in a slow word.** The time rises with the square of its size. For A -> AB and
  B -> B, size 10,000 takes 1 s, and 50,000 takes 15 s. Symbols that take long to vanish multiply
  that: if each generation adds a chain of 365 of them, size 5,000 takes a minute and a half.
- **A pattern with a very long run of the constants that heap up at a generation's ends,** as closing
  brackets do in the bush. That's slow in a very late generation, or for a next match that's too far
  or doesn't exist. The time rises with the square of the run, and 20,000 brackets take a minute.
- **A long pattern under long rules.** The time rises with the product of their sizes. A pattern of
  10,000 in a tune of 10,000 takes 2 s, and one of 1,000 in a tune of a million takes 15 s.
- **A very late generation of hundreds of symbols that mix slowly, or take turns.** If each becomes
  the next, and the last becomes the first two, generation 10^18 takes 2 s with 300 symbols. With 600
  it was stopped after 130 s, at 6 GB. Two groups of 100 random rules that lead to each other take
  1 s, and that rises with the cube of their size. So does Thue-Morse, which takes 5 s on 512 symbols
  and 35 s on 1,024, and up to as long for a next match that isn't in its infinite word.
- **Tens of thousands of symbols, or chains of thousands.** A slow word with 20,000 constants takes
  1 s, and two cycles of 10,000 that double once each time around take 5 s and 2 GB. If each
  generation adds a chain of 5,000 that age and vanish, a pattern of 100 takes 20 s and 1 GB. A chain
  of 20,000 that sheds a constant at each step takes minutes.
- **A long list from a slow word with long cycles or very many symbols.** Each match takes about
  0.2 ms on a cycle of 999, 0.7 ms with the five cycles above, and 0.3 ms in a tune of 20,000
  different constants.

### Long starting lists

A count of symbols takes a pass over the starting list, and a search looks at each place where two of
its symbols meet. A search of an infinite word only needs the list up to its first symbol that grows
without bound. These times are from bench/lists.stet, under the Fibonacci rules.

| Word | List size | Making it | A position | A count | A search for 3 symbols |
|-|-|-|-|-|-|
| Generation 59 | 10,000 | 0.2 ms | 2 µs | 60 µs | 2 ms |
| Generation 59 | 1,000,000 | 30 ms | 3 µs | 6 ms | 0.1 s |
| Infinite | 10,000 | 1 ms | 2 µs | 9 µs | 0.2 ms |
| Infinite | 1,000,000 | 0.1 s | 2 µs | 0.3 ms | 0.2 ms |

**A long pattern in a generation of a long list** is much slower, since the time rises with the
product of their sizes. A pattern of 1,000 takes 0.2 s with a list of 10,000, and 20 s with a list of
a million. The same goes for an infinite word whose list begins with many symbols that don't grow.

## Working on the package

core/README.md is a map of the code, and NOTES.md lists the rules that must always hold. To check a
change, run `stet prove --thorough` and then `stet test --thorough --scripts`.
