// Searches that full expansion can't reach, against slices, counts, fragments and a plain model.

import random
import substitution { Word }
import ./model { drawn_pattern, generations, plain_matches, random_rules }
import ./words { end_of }
import ../support/samples { Plain, largest, rules_of }

// A late generation of drawn rules, or an infinite word if they have one.
fn drawn_word(seed: u64, generation: Int?) -> Word<Int>? {
  var plain = random_rules(seed)
  if generation is some(number) { return rules_of(plain).generation(0, number) }
  plain[0].insert(0, 0)
  rules_of(plain).infinite_word(0) catch :stops_growing { return none }
}

test "distant matches are those of a slice" (seed: u64, late: u64, number: u64) {
  word = drawn_word(seed, each(none, Int(late >> 1))) else return
  to = min(Int(number >> 1), end_of(word))
  from = max(0, to - 60)
  slice = word.slice(from, to)
  pattern = drawn_pattern([slice], seed)

  expected = plain_matches(slice, pattern).map(at => from + at)
  expect word.matches(pattern, from, to, largest) == expected
  for skip, at in expected.first_items(3) { expect word.next_match(pattern, from, skip) == :at(at) }
  expect word.count_matches(pattern[..1], to / 3, to) == word.count(pattern[0], to / 3, to)
}

test "a search says none exactly when the pattern isn't a fragment" (seed: u64, late: u64) {
  word = drawn_word(seed, each(none, Int(late >> 1))) else return
  var rng = random.new(seed)
  fragments = word.fragments(1 + rng.below(5))
  for _ in 0..min(fragments.size, 4) {
    var pattern = copy fragments[rng.below(fragments.size)]
    expect word.next_match(pattern, 0) != :no_match
    pattern[rng.below(pattern.size)] = rng.below(6)
    expect (word.next_match(pattern, 0) != :no_match) == fragments.has(pattern)
  }
}

// A word's matches, and its first and last `size - 1` symbols. The count stops at 2^100.
data Outline { matches: i128 = 0, head: List<Int> = [], tail: List<Int> = [] }

// How many matches a generation of symbol 0 has, taking every generation in turn.
fn plain_total(plain: Plain, pattern: [Int], generation: Int) -> i128 {
  size = pattern.size - 1
  var row = List.filled_by(plain.size, symbol => Outline {
    matches: plain_matches([symbol], pattern).size,
    head: [symbol].first_items(size),
    tail: [symbol].last_items(size),
  })

  for _ in 0..generation {
    row = plain.map(rule => {
      var whole = Outline {}
      for child in rule {
        across = plain_matches(whole.tail + row[child].head, pattern).size
        whole = Outline {
          matches: min(whole.matches + across + row[child].matches, 1 << 100),
          head: (whole.head + row[child].head).first_items(size),
          tail: (whole.tail + row[child].tail).last_items(size),
        }
      }

      whole
    })
  }

  row[0].matches
}

test "a search runs out of matches where a plain model does" (seed: u64) {
  plain = random_rules(seed)
  var rng = random.new(seed)
  generation = each(rng.below(70), rng.below(600))
  pattern = drawn_pattern(generations(plain, 0, 20), seed)
  word = rules_of(plain).generation(0, generation)
  if Int.of(plain_total(plain, pattern, generation)) is some(total) {
    expect word.next_match(pattern, 0, skip: total) == :no_match
    expect total == 0 or word.next_match(pattern, 0, skip: total - 1) != :no_match
  } else {
    expect word.next_match(pattern, 0, skip: largest) != :no_match
  }
}

// Symbols 1 to 300 each become the next, and the last becomes the pattern, which is then erased.
// Symbol 0 also doubles, so the first match is far beyond every position.
test "a pattern that first occurs in a late generation is too far" {
  var plain: Plain = [[0, 0, 1]]
  for symbol in 1..300 { plain.push([symbol + 1]) }
  plain.append([[301, 301], []])

  word = each(rules_of(plain).infinite_word(0), rules_of(plain).generation(0, largest))
  expect word.next_match([301, 301], 0) == :too_far
  expect word.next_match([301, 301, 301], 0) == :no_match
}

// Strides that kept count of all these symbols would run out of steps.
test "a huge generation of many rules is quick to search" {
  var rng = random.new(1)
  plain = List.filled_by(1000, _ => List.filled_by(1 + rng.below(4), _ => rng.below(1000)))
  word = rules_of(plain).generation(0, largest)
  expect word.next_match(word.slice(largest - 3, largest), largest - 3) == :at(largest - 3)
  expect word.next_match([0, 0, 0], 0) == :no_match
}
