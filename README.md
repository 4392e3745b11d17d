# substitution

Replacing each A with AB and each B with A, again and again, makes an orderly sequence that never
repeats. This package answers questions about any such sequence without writing it out: what's at a
position, how often a symbol occurs in a range, which fragments occur, and how fast each symbol grows.

Add it to your project with `stet add DIR local/substitution`, where DIR is this folder.

```stet
import local/substitution { char_rules }

fn main() {
  rules = char_rules([('A', "AB"), ('B', "A")])
  word = rules.infinite_word('A')
  far = 1_000_000_000_000_000_000

  Console.print(Text.from_chars(word.slice(far, far + 10)))  // AABABAABAA
  Console.print("{word.count('B', 0, far)}")  // 381966011250105152
  Console.print(word.fragments(2).map(chars => Text.from_chars(chars)).join(" "))  // AA AB BA
  Console.print("{rules.generation('A', 10).length()}")  // exactly(144)
}
```

demo/main.stet is a longer tour.

## The calls

| Call | What it gives |
|-|-|
| `Rules<S>.new([(symbol, replacement), …])` | Rules over numbers, texts, records or any other type that can be a Map's key. Every symbol needs exactly one rule, and a replacement may be empty. |
| `char_rules([('A', "AB"), …])` | The same for characters. |
| `rules.symbols()` | The symbols, in the order of their rules. |
| `rules.growth(symbol)` | `:vanishes(generation)`, `:bounded`, `:polynomial(degree)` or `:exponential`, or none if the symbol has no rule. |
| `rules.generation(start, n)` | The word that `start` becomes after n rounds, for any n from 0 up. |
| `rules.infinite_word(start)` | The word that every generation begins. It fails with `:not_a_prefix` or `:stops_growing` if there's none. |
| `word.length()` | `:exactly(n)`, `:infinite`, or `:too_large` if it's more than 2^63 - 1. |
| `word.at(position)` | One symbol. Positions count from 0, and can be any Int that's inside the word. |
| `word.slice(from, to)` | The symbols from `from` up to, but not including, `to`. |
| `word.count(symbol, from, to)` | How often a symbol occurs in such a range, of any size. |
| `word.counts(from, to)` | A Map with that count for every symbol. |
| `word.fragments(size)` | Every different run of `size` symbols in the whole word. |

A position or a range that isn't inside the word fails with `:out_of_range`.

## Speed

A word holds a table of how long each symbol is in each generation, so make it once and ask it many
questions. A slow word, such as that of A -> AB and B -> B, would need 10^18 rows, so past the table it
leaps over 2, 4, 8 and more generations at once. These times are from bench/main.stet, near position
10^18.

| Rules | A position | A count | A slice of a million |
|-|-|-|-|
| Fibonacci | 3 µs | 7 µs | 20 ms |
| A -> AB, B -> B | 7 µs | 13 µs | 1 s |
| 1,000 random rules | 1 µs | 0.3 ms | 12 ms |
| A slow word on a cycle of 999 symbols | 0.5 ms | 3 ms | 4 s |

Slices and fragments are returned in full, so they have to fit in memory. The fragments of a very late
generation take many passes over the answer, which is minutes or more if there are millions of them.
Rules with chains or cycles of thousands of symbols are slow too, and their table can take a gigabyte
or more.

## What's proved

These are proved against a plain definition of full expansion, for symbols of type Char, Int and Text.
They cover every call that returns or fails.

- Rules are accepted exactly when each symbol that's used has one rule, and are kept as they were given.
- Every symbol, slice and count is what full expansion would give, in any generation and in an
  infinite word. A position or a range is refused only if it's outside the word, or if a slice has more
  than the 2^48 items that a List can hold.
- An infinite word is offered exactly when each generation begins with the one before and is longer.
  It then has every position that an Int can name.
- A length is exact, and is called too large only if it's more than 2^63 - 1.
- A symbol is said to vanish exactly when it does, and at the right generation.

## What's only tested

- The fragments. A generation's are compared with full expansion on random rules, and an infinite
  word's with those of a late generation and with known results.
- Whether a lasting symbol is bounded, polynomial or exponential, and its degree. That's compared with
  exact lengths over 1,200 generations.
- That calls end and don't panic, and that distant positions are quick to reach.
- Which failure a refusal gives, `char_rules`, and symbols of other types.
