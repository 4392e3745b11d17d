// Slow and plain versions of the package's answers, written from the spec. Symbols are positions in
// the list of rules.

import big { Nat }
import random
import ../support/samples { Plain }

// Writes out each generation in full, up to the last one or the first that passes 300 symbols.
pub fn generations(plain: Plain, start: Int, last_generation: Int) -> List<List<Int>> {
  generations_from(plain, [start], last_generation)
}

// Generation 0 is the list itself, and each later one replaces every symbol of the one before.
pub fn generations_from(plain: Plain, start: [Int], last_generation: Int) -> List<List<Int>> {
  var words: List<List<Int>> = [start]
  while words.size <= last_generation and words[words.size - 1].size <= 300 {
    words.push(words[words.size - 1].flat_map(symbol => plain[symbol]))
  }

  words
}

// Every position at which a word reads a pattern.
pub fn plain_matches<S: Equal + Copy>(word: [S], pattern: [S]) -> List<Int> {
  var positions = List<Int>()
  for at in 0..word.size - pattern.size + 1 {
    if word[at..at + pattern.size] == pattern { positions.push(at) }
  }

  positions
}

// A run of up to eight symbols from one of the words. One seed in five changes a symbol to 0, so
// that it may not occur.
pub fn drawn_pattern(words: [List<Int>], seed: u64) -> List<Int> {
  var rng = random.new(~seed)
  word = words[rng.below(words.size)]
  if word.is_empty() { return [0] }
  var pattern = copy word[rng.below(word.size)..].first_items(1 + rng.below(8))
  if rng.below(5) == 0 { pattern[rng.below(pattern.size)] = 0 }
  pattern
}

// The exact length of each symbol's generation n is at [n][symbol].
pub fn exact_lengths(plain: Plain, last_generation: Int) -> List<List<Nat>> {
  var rows: List<List<Nat>> = [plain.map(_ => Nat.from_u64(1))]
  for generation in 0..last_generation {
    row = plain.map(rule => {
      var total = Nat.zero()
      for child in rule { total = total.add(rows[generation][child]) }
      total
    })

    rows.push(row)
  }

  rows
}

// Makes rules for up to six symbols. Most random rules grow exponentially, so two seeds in three
// lean toward rules that grow slowly, whose symbols mostly lead to later ones.
pub fn random_rules(seed: u64) -> Plain {
  var rng = random.new(seed)
  size = 1 + rng.below(6)
  is_slow = rng.below(3) > 0
  List.filled_by(size, symbol => {
    if not is_slow { return List.filled_by(rng.below(4), _ => rng.below(size)) }
    later = size - symbol - 1
    var rule =
      List.filled_by(if later > 0 { rng.below(3) } else { 0 }, _ => symbol + 1 + rng.below(later))
    if rng.below(4) > 0 {
      rule.insert(rng.below(rule.size + 1), max(0, symbol - rng.below(5) / 3))
    }

    rule
  })
}

// A list of up to five symbols, which may be empty or repeat one.
pub fn random_start(plain: Plain, seed: u64) -> List<Int> {
  var rng = random.new(seed +% 1)
  List.filled_by(rng.below(6), _ => rng.below(plain.size))
}

// Drawn rules and a list that often begins its own replacement. Symbol 0 begins its rule, and the
// list is the beginning of one of its generations. Half the seeds put drawn symbols before that.
pub fn likely_infinite(seed: u64) -> (Plain, List<Int>) {
  var plain = random_rules(seed), rng = random.new(~seed)
  plain[0].insert(0, 0)
  words = generations(plain, 0, 6)
  start = words[words.size - 1].first_items(1 + rng.below(8))
  (plain, random_start(plain, seed).first_items(max(0, rng.below(4) - 1)) + start)
}
