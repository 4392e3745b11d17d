import random
import ./model { generations, random_rules }
import ../support/samples { fibonacci, letters, rules_of }

test "a small generation reads as it's written" {
  word = fibonacci().generation('A', 5)
  expect Text.from_chars(word.slice(0, 13)) == "ABAABABAABAAB"
  expect Text.from_chars(word.slice(4, 7)) == "BAB"
  expect word.at(0) == 'A' and word.at(12) == 'B'
  expect word.slice(13, 13).is_empty()
}

test "a position outside the word is refused" {
  word = fibonacci().generation('A', 5)
  expect word.at(each(-1, 13, Int.min_value(), Int.max_value())) fails :out_of_range
  (from, to) = each((-1, 2), (3, 2), (0, 14), (14, 14), (Int.min_value(), Int.max_value()))
  expect word.slice(from, to) fails :out_of_range
}

test "a word that has vanished has only the empty slice" {
  word = letters([('A', "BB"), ('B', "")]).generation('A', 2)
  expect word.slice(0, 0).is_empty()
  expect word.at(0) fails :out_of_range
}

test "a slice that no list could hold is refused" {
  expect fibonacci().generation('A', 100).slice(0, Int.max_value()) fails :too_many_symbols
}

// A Thue-Morse symbol is the parity of the ones in its position.
test "a word whose length is too large can still be read" (position: u64) {
  word = rules_of([[0, 1], [1, 0]]).generation(0, 70)
  expect word.at(Int(position >> 1)) == (position >> 1).count_ones() % 2
  expect word.at(Int.max_value()) == 1
}

test "slices match full expansion" (seed: u64) {
  plain = random_rules(seed)
  var rng = random.new(seed)
  start = rng.below(plain.size)
  for generation, expected in generations(plain, start, 12) {
    word = rules_of(plain).generation(start, generation)
    expect word.length() == :exactly(expected.size)
    expect word.slice(0, expected.size) == expected
    from = rng.below(expected.size + 1)
    to = from + rng.below(expected.size - from + 1)
    expect word.slice(from, to) == expected[from..to]
    if from < expected.size { expect word.at(from) == expected[from] }
  }
}
