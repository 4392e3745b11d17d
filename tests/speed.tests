// Calls that have to be quick, grouped by the kind of word. A slow one runs out of steps.

import random
import substitution { Word }
import ./model { generations, plain_matches, random_rules }
import ../support/samples { Plain, bush, countdown, far, letters, rules_of, thue_morse_on }

// These tests are large, so each only draws a few cases.
type Seed = u64 where it < 12

// Symbols that take a long time to vanish.

// Symbol 0 has a child in each generation, which ages until it's `oldest` and then vanishes.
fn aging(oldest: Int) -> Plain {
  var plain: Plain = [[0, 1]]
  for age in 1..oldest { plain.push([age + 1]) }
  plain + [[]]
}

test "a word whose symbols age and vanish is quick to read" {
  word = rules_of(aging(5000)).generation(0, each(5000, 6000))
  expect word.slice(0, 5001) == List.filled_by(5001, age => age)
}

test "a long list that counts down is quick to read" {
  word = rules_of(countdown(365)).generation_from(List.filled(500_000, 365), 360)
  expect word.slice(0, 500_000) == List.filled(500_000, 5)
}

// Each symbol of the countdown may shed one that soon vanishes, on either side.
test "any countdown is quick to read, count and search" (seed: Seed) {
  var rng = random.new(seed), plain = countdown(2000)
  for symbol in 10..=2000 {
    if rng.below(2) == 0 { plain[symbol].insert(rng.below(2), rng.below(4)) }
  }

  generation = 1000 + rng.below(900)
  share = generations(plain, 2000, generation)[generation]
  expected = List.filled(2000, share).flat_map(each => each)
  word = rules_of(plain).generation_from(List.filled(2000, 2000), generation)
  expect word.slice(0, expected.size) == expected

  oldest = 2000 - generation
  positions = plain_matches(expected, [oldest])
  expect word.matches([oldest], 0, expected.size, 2000) == positions
  for before in 0..100 {
    expect word.count(oldest, 0, positions[before] + 1) == before + 1
  }
}

// Every symbol of the list leaves its heir at each split.
test "a long list is quick to read though its countdown splits" (seed: Seed) {
  var rng = random.new(seed), plain = countdown(5000)
  for _ in 0..1 + rng.below(3) {
    symbol = 1000 + rng.below(4000)
    plain[symbol].insert(rng.below(2), symbol - 1 - rng.below(50))
  }

  share = generations(plain, 5000, 4900)[4900]
  word = rules_of(plain).generation_from(List.filled(50_000, 5000), 4900)
  expect word.slice(1, 50_000 * share.size)
    == List.filled_by(50_000 * share.size - 1, at => share[(at + 1) % share.size])
}

// Long rules.

test "the matches in a long tune are quick to list" {
  word = letters([('A', "A" + "BC".repeat(5000)), ('B', "B"), ('C', "C")]).infinite_word('A')
  expect word.matches(['B', 'C'], far, far + 200_001, limit: 100_000)
    == List.filled_by(100_000, at => far + 1 + 2 * at)
}

// Symbol 1 is only in the tune once, so a pattern that has it matches once in each generation.
test "the matches in any long tune are quick to list, however far apart they are" (seed: Seed) {
  var rng = random.new(seed)
  notes = 2 + rng.below(127)
  var tune = List.filled_by(50_000, _ => 2 + rng.below(notes))
  rare = rng.below(tune.size - 1)
  tune[rare] = 1
  pattern = tune[if seed % 2 == 0 { rare } else { rng.below(tune.size - 1) }..].first_items(2)
  inside = plain_matches(tune + tune[..1], pattern)

  var plain = List.filled_by(2 + notes, symbol => [symbol].list())
  plain[0].extend(tune)
  from = if seed % 3 == 0 { 1 } else { far + 1 }
  expect rules_of(plain).infinite_word(0).matches(pattern, from, 2 * far, limit: 30_000)
    == List.filled_by(30_000, at => from + at / inside.size * tune.size + inside[at % inside.size])
}

test "the matches under any long rules are quick to list" (seed: Seed) {
  var rng = random.new(seed)
  symbols = 2 + rng.below(2)
  var plain = List.filled_by(symbols, _ => List.filled_by(50_000, _ => rng.below(symbols)))
  plain[0][0] = 0
  word = rules_of(plain).infinite_word(0)
  pattern = word.slice(far, far + 2)
  expect word.matches(pattern, far, far + 500_000, limit: 500_000)
    == plain_matches(word.slice(far, far + 500_000), pattern).map(at => far + at)
}

// Infinite words, which are searched from as little of their list and as early as they can be.

test "a slow infinite word that starts from a long list is quick to search" {
  rules = letters([('A', "AB"), ('B', "B")])
  word = rules.infinite_word_from(("A" + "B".repeat(2999)).char_list())
  expect word.count_matches(List.filled(3000, 'B'), 0, far) == 999999999999997000
}

test "a fast infinite word that starts from a long list is quick to search" {
  rules = letters([('A', "AAB"), ('B', "B")])
  list = rules.infinite_word('A').slice(0, 10_000)
  word = rules.infinite_word_from(list)
  expect word.count_matches(list[..1000], 0, 1_000_000) == 976
  expect word.count_matches(list[..1000], 0, far) == 976562500000000
}

// Half of the lists begin with constants, so that no single symbol leads to their word.
test "any infinite word is as quick to search from a long list as from a short one" (seed: Seed) {
  var rng = random.new(seed), plain = random_rules(seed)
  plain[0] = [0, plain.size].list() + plain[0]
  plain.push([plain.size])
  rules = rules_of(plain)
  short = rules.infinite_word_from(List.filled(Int(seed % 2) * 20, plain.size - 1) + [0])
  long = rules.infinite_word_from(short.slice(0, 100_000))

  var pattern = short.slice(far, far + 300)
  expect long.count_matches(pattern, 0, far) == short.count_matches(pattern, 0, far)
  expect long.matches(pattern, far, 2 * far, 10) == short.matches(pattern, far, 2 * far, 10)
  pattern[rng.below(300)] = rng.below(plain.size)
  expect long.next_match(pattern, 0, skip: far) == short.next_match(pattern, 0, skip: far)
}

// Symbol 0 heaps up 1s at its end, and has a long run of them inside. Its seams take as many
// generations to repeat as that run has symbols, but the word has every position by generation 64.
test "a fast infinite word is as quick to search as a generation that has every position" (
  seed: Seed,
) {
  var rng = random.new(seed), rule: List<Int> = [0, 2]
  for _ in 0..2 + rng.below(5) { rule.extend([0, 1]) }
  rules = rules_of([rule, [1], List.filled(200, 3), List.filled(200, 1)])
  early = rules.generation(0, 64)
  word = rules.infinite_word_from(early.slice(0, 1 + Int(seed % 2) * 1000))
  pattern = early.slice(far, far + 100_000)
  expect word.count_matches(pattern, 0, far) == early.count_matches(pattern, 0, far)
  expect word.next_match(pattern, far) == :at(far)
}

// Many seams.

test "the Thue-Morse word on 128 symbols is quick to search" {
  word = rules_of(thue_morse_on(128)).infinite_word(0)
  pattern = word.slice(0, 2000)
  match each(0..3) {
    0 => expect word.count_matches(pattern, 0, 1_000_000) == 46
    1 => expect word.count_matches(pattern, 0, far) == 53882598876951
    else => expect word.next_match(pattern, 1) == :at(276480)
  }
}

// A generation's last symbol takes as many generations to come round as there are symbols.
test "a word with many seams that are slow to repeat is quick to search" (seed: Seed) {
  var rng = random.new(seed)
  size = 100 + rng.below(50)
  plain = List.filled_by(size, symbol => {
    [symbol].list() + List.filled_by(30, _ => rng.below(size)) + [(symbol + 1) % size]
  })

  rules = rules_of(plain)
  word = if seed % 2 == 0 { rules.infinite_word(0) } else { rules.generation(0, far) }
  var pattern = word.slice(far, far + 2000)
  expect word.next_match(pattern, far) == :at(far)

  // No rule has so many copies of a symbol in a row.
  pattern[1000..1100].fill(0)
  expect word.next_match(pattern, 0) == :no_match
}

// The bush, and other curves that heap up constants at their ends.

test "a long pattern is quick to find in the bush" {
  word = bush().infinite_word('F')
  pattern = word.slice(0, 20_000)
  expect word.count_matches(pattern, 0, 1_000_000) == 12
  expect word.count_matches(pattern, 0, far) == 11243318256579
  expect word.next_match(pattern, 1) == :at(88940)
}

// Such a run first comes in generation 20,000.
test "a long run of brackets is quick to count and list in the bush" {
  pattern = List.filled(20_000, ']')
  word = bush().infinite_word('F')
  expect word.count_matches(pattern, 0, far) == 0 and word.matches(pattern, 0, far, 10) == []
}

// Only closing brackets heap up at the end of a generation.
test "a long run of any other constant is quickly found not to be in the bush" {
  pattern = List.filled(20_000, each('+', '-', '[')) + [']']
  expect bush().infinite_word('F').next_match(pattern, 0) == :no_match
}

// Symbols 0 and 1 grow fast, and heap up turns at their ends as a curve's do. Of the turns, 2 is a
// constant, 3 and 4 change places, and 5 vanishes.
test "a long pattern is quick to find in any curve" (seed: Seed) {
  var rng = random.new(seed)
  var plain = List.filled_by(2, _ => {
    rule = List.filled_by(4, _ => [2 + rng.below(4), rng.below(2)].list()).flat_map(pair => pair)
    rule + [2 + rng.below(3)]
  })

  plain[0].insert(0, 0)
  rules = rules_of(plain + [[2], [4], [3], []])
  word = if seed % 2 == 0 { rules.infinite_word(0) } else { rules.generation(0, far) }
  var pattern = word.slice(far, far + 50_000)
  expect word.next_match(pattern, far) == :at(far)

  // No rule has so many symbols in a row that grow.
  pattern[1000..1100].fill(0)
  expect word.next_match(pattern, 0) == :no_match
}
