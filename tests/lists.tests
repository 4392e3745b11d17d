// Generations that start from a list of symbols.

import random
import substitution { Word }
import ./model { drawn_pattern, generations_from, plain_matches, random_rules, random_start }
import ./words { chars, end_of }
import ../support/samples {
  Cycles, countdown, far, fibonacci, largest, letters, rules_of, twelve_primes,
}

fn written(word: Word<Char>) -> Text {
  :exactly(length) = word.length() else panic("the word is too long to write")
  Text.from_chars(word.slice(0, length))
}

test "the dragon curve starts from FX" {
  rules = letters([('X', "X+YF+"), ('Y', "-FX-Y"), ('F', "F"), ('+', "+"), ('-', "-")])
  for generation, expected in ["FX", "FX+YF+", "FX+YF++-FX-YF+"] {
    expect written(rules.generation_from(chars("FX"), generation)) == expected
  }

  word = rules.generation_from(chars("FX"), 50)
  expect word.length() == :exactly((1 << 52) - 2)
  expect word.count('F', 0, (1 << 52) - 2) == 1 << 50
}

test "the Koch snowflake starts from F++F++F" {
  rules = letters([('F', "F-F++F-F"), ('+', "+"), ('-', "-")])
  first = rules.generation_from(chars("F++F++F"), 1)
  expect first.length() == :exactly(28)
  expect first.matches(chars("F++F"), 0, 28, 28) == [2, 7, 12, 17, 22]

  word = rules.generation_from(chars("F++F++F"), 20)
  length = 7696581394432
  expect word.length() == :exactly(length)
  expect word.counts(0, length)
    == Map<Char, Int>.of_pairs([('F', 3298534883328), ('+', 2199023255554), ('-', 2199023255550)])
  expect word.count_matches(chars("F++F"), 0, length) == 1099511627777
}

test "a list may repeat a symbol" {
  word = fibonacci().generation_from(chars("BB"), 3)
  expect written(word) == "ABAABA"
  expect word.fragments(2) == [chars("AA"), chars("AB"), chars("BA")]
  expect fibonacci().generation_from(chars("B".repeat(10_000)), 60).length()
    == :exactly(25047307819610000)
}

test "a match that crosses from one starting symbol to the next is found in a slow word" {
  rules = letters([('A', "AB"), ('B', "B")])
  word = rules.generation_from(chars("AA"), far)
  expect word.length() == :exactly(2 * far + 2)
  expect word.next_match(chars("BA"), 0) == :at(far)
  expect word.next_match(chars("BA"), 0, skip: 1) == :no_match

  last = rules.generation_from(chars("AAA"), largest)
  expect last.length() == :too_large
  expect last.next_match(chars("BA"), 0) == :at(largest)
  expect last.next_match(chars("BA"), 0, skip: 1) == :too_far
  expect last.next_match(chars("BA"), 0, skip: 2) == :no_match
}

test "starting symbols may vanish" {
  rules = letters([('A', "AXB"), ('B', "A"), ('X', "")])
  for generation, expected in ["XBX", "A", "AXB"] {
    expect written(rules.generation_from(chars("XBX"), generation)) == expected
  }

  expect rules.generation_from(chars("XX"), 1).length() == :exactly(0)
  expect rules.generation_from([], each(0, 5)).length() == :exactly(0)
}

test "a list counts down, splits on the way and vanishes" {
  var plain = countdown(300)
  plain[150] = [149, 149]
  rules = rules_of(plain)
  start = [300, 200, 300]

  split = rules.generation_from(start, 160)
  expect split.length() == :exactly(6) and split.slice(0, 6) == [140, 140, 40, 40, 140, 140]

  later = rules.generation_from(start, 250)
  expect later.length() == :exactly(4) and later.slice(0, 4) == [50, 50, 50, 50]
  expect later.matches([50, 50], 0, 4, largest) == [0, 1, 2]

  expect rules.generation_from(start, 301).length() == :exactly(0)
}

test "a generation of the empty list answers every question" {
  rules = each(fibonacci(), letters([]))
  word = rules.generation_from([], each(0, 5, largest))
  expect written(word) == ""
  expect word.at(0) fails :out_of_range
  expect word.counts(0, 0) == Map.of(rules.symbols(), symbol => (symbol, 0))
  expect word.fragments(0) == [[]] and word.fragments(1) == []
  expect word.count_matches(['A'], 0, 0) == 0 and word.matches(['A'], 0, 0, 1) == []
  expect word.next_match(['A'], 0) == :no_match
}

test "a list that has a symbol with no rule is refused before a negative generation is" {
  expect fibonacci().generation_from(chars("AZ"), each(3, -1)) fails :unknown_start
  expect fibonacci().generation_from(chars("AB"), -1) fails :negative_generation
}

// The list has a symbol on each of twelve cycles, and only repeats after 7 trillion generations.
test "a huge generation of a list doesn't wait for the word to repeat" {
  cycles = Cycles { first: 0, lengths: twelve_primes }
  word = rules_of(cycles.rules()).generation_from(cycles.generation(0), far)
  expected = cycles.generation(far)
  expect word.fragments(12) == [expected]
  expect word.next_match(expected, 0) == :at(0)
}

test "a generation of a list gives the answers of its full expansion" (seed: u64) {
  plain = random_rules(seed)
  start = random_start(plain, seed)
  words = generations_from(plain, start, 8)
  pattern = drawn_pattern(words, seed)
  var rng = random.new(seed)
  for generation, symbols in words {
    word = rules_of(plain).generation_from(start, generation)
    expect word.length() == :exactly(symbols.size)

    from = rng.below(symbols.size + 1)
    to = from + rng.below(symbols.size - from + 1)
    expect word.slice(from, to) == symbols[from..to]
    expect word.counts(from, to).values()
      == List.filled_by(plain.size, symbol => symbols[from..to].count(other => other == symbol))

    found = plain_matches(symbols, pattern)
    expect word.matches(pattern, 0, symbols.size, largest) == found
    expect word.count_matches(pattern, from, to) == plain_matches(symbols[from..to], pattern).size
    expect word.next_match(pattern, 0, skip: found.size) == :no_match
    expect word.fragments(pattern.size).has(pattern) == (found.size > 0)
  }
}

test "a late generation of a list is the next of a symbol that becomes it" (seed: u64, late: u64) {
  plain = random_rules(seed)
  start = random_start(plain, seed)
  var rng = random.new(seed)
  generation = each(rng.below(200), Int(late >> 2))
  word = rules_of(plain).generation_from(start, generation)
  other = rules_of(plain + [start]).generation(plain.size, generation + 1)
  expect word.length() == other.length()
  expect word.fragments(3) == other.fragments(3)

  to = end_of(word) - rng.below(max(1, end_of(word)))
  from = max(0, to - 20)
  expect word.slice(from, to) == other.slice(from, to)
  expect word.counts(0, to).values() + [0] == other.counts(0, to).values()

  pattern = drawn_pattern([word.slice(from, to)] + word.fragments(3), seed)
  expect word.count_matches(pattern, 0, to) == other.count_matches(pattern, 0, to)
  expect word.next_match(pattern, from) == other.next_match(pattern, from)
}
