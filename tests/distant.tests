// Generations that are beyond the table, and so are reached by leaps.

import big { Nat }
import random
import ./model { exact_lengths, generations, random_rules }
import ./words { end_of }
import ../support/samples { Plain, fibonacci, letters, rules_of }

test "a word that gains one symbol a generation is read at its far end" {
  n = each(1_000_000_000_000_000_000, Int.max_value() - 1)
  word = letters([('A', "BA"), ('B', "B")]).generation('A', n)
  expect word.length() == :exactly(n + 1)
  expect Text.from_chars(word.slice(n - 3, n + 1)) == "BBBA"
  expect word.count('B', 5, n + 1) == n - 5
}

test "the last generation of a word that grows on both sides has its start in the middle" {
  word = letters([('A', "LAR"), ('L', "L"), ('R', "R")]).generation('A', Int.max_value())
  expect word.length() == :too_large
  expect word.at(Int.max_value() - 1) == 'L' and word.at(Int.max_value()) == 'A'
}

test "a cycle is in the right phase after any number of generations" (generation: u64) {
  n = Int(generation >> 1)
  expect rules_of([[1], [2], [3, 0], []]).generation(0, n).slice(0, 1)
    == [if n > 0 and n % 3 == 0 { 3 } else { n % 3 }]
}

test "a huge generation of a fast word begins as the earlier ones do" {
  word = fibonacci().generation('A', Int.max_value())
  expect word.length() == :too_large
  from = 7_000_000_000_000_000_000
  expect word.slice(from, from + 50) == fibonacci().generation('A', 90).slice(from, from + 50)
  expect word.counts(0, from) == fibonacci().generation('A', 90).counts(0, from)
}

test "a fast word is reached behind a long, slow prefix" {
  word = letters([('A', "BAA"), ('B', "B")]).generation('A', 1 << 60)
  expect Text.from_chars(word.slice((1 << 60) - 2, (1 << 60) + 5)) == "BBAABAA"
  expect word.count('A', 0, (1 << 60) + 5) == 4
}

test "slow words match full expansion" (seed: u64) {
  plain = random_rules(seed)
  for generation, expected in generations(plain, 0, 230) {
    if generation < 100 or (generation + expected.size) % 8 > 0 { continue }
    word = rules_of(plain).generation(0, generation)
    expect word.slice(0, expected.size) == expected
    expect word.count(0, 0, expected.size) == expected.count(symbol => symbol == 0)
  }
}

// Finds a position by going down one generation at a time, with numbers that can't overflow. It
// returns the symbol that's there, and how many of each come before it.
fn plain_search(plain: Plain, lengths: [List<Nat>], position: Int) -> (Int, List<Nat>) {
  var symbol = 0, skip = Nat.from_u64(u64(position)), passed = plain.map(_ => Nat.zero())
  for below in reverse 0..lengths.size - 1 {
    var next = plain.map(_ => Nat.zero())
    for parent, rule in plain {
      for child in rule { next[child] = next[child].add(passed[parent]) }
    }

    for child in plain[symbol] {
      symbol = child
      skip = skip.checked_sub(lengths[below][child]) else break
      next[child] = next[child].add(Nat.from_u64(1))
    }

    passed = next
  }

  (symbol, passed)
}

test "far positions match a search that takes every generation in turn" (seed: u64) {
  plain = random_rules(seed)
  var rng = random.new(seed)
  generation = rng.below(900)
  lengths = exact_lengths(plain, generation)
  length = lengths[generation][0].to_integer().to_int() else Int.max_value()
  if length == 0 { return }

  word = rules_of(plain).generation(0, generation)
  from = rng.below(max(1, length >> each(0, rng.below(63))))
  for offset, symbol in word.slice(from, from + min(6, length - from)) {
    (expected, passed) = plain_search(plain, lengths, from + offset)
    expect symbol == expected
    expect word.counts(0, from + offset).values().map(n => Nat.from_u64(u64(n))) == passed
  }
}

// The proofs cover the calls that return, so this looks for one that panics or takes too long.
test "every question about any generation is answered" (seed: u64, generation: u64, number: u64) {
  plain = random_rules(seed)
  word = rules_of(plain).generation(0, Int(generation >> 1))
  to = min(Int(number >> 1), end_of(word))
  from = max(0, to - 40)

  slice = word.slice(from, to)
  expect word.counts(0, to).values().sum() == to
  expect word.count(0, from, to) == slice.count(symbol => symbol == 0)
  if slice.size >= 3 { expect word.fragments(3).has(slice.last_items(3)) }
}
