// What full expansion gives. The claims in the other modules are written in these terms, and none
// of this is ever compiled.

import ./grammar { Id }

pub spec fn rule_of(rules: [List<Id>], symbol: Id) -> List<Id> {
  if symbol < rules.size { rules[symbol] } else { [] }
}

// A word after each of its symbols has been replaced, `steps` times over.
pub spec fn grown(rules: [List<Id>], word: [Id], steps: Int) -> [Id] {
  decreases steps

  if steps <= 0 { word } else { grown(rules, replaced(rules, word), steps - 1) }
}

pub spec fn replaced(rules: [List<Id>], word: [Id]) -> [Id] {
  word.flat_map(symbol => rule_of(rules, symbol))
}

pub spec fn capped(amount: Int) -> Int { min(amount, u64.max_value()) }

pub proof fn replaced_join(rules: [List<Id>], a: [Id], b: [Id]) {
  claim replaced(rules, a + b) == replaced(rules, a) + replaced(rules, b)

  flat_map_join(a, b, symbol => rule_of(rules, symbol))
}

pub proof fn grown_join(rules: [List<Id>], a: [Id], b: [Id], steps: Int) {
  claim grown(rules, a + b, steps) == grown(rules, a, steps) + grown(rules, b, steps)
  decreases steps

  if steps > 0 {
    replaced_join(rules, a, b)
    grown_join(rules, replaced(rules, a), replaced(rules, b), steps - 1)
  }
}

pub proof fn grown_nothing(rules: [List<Id>], steps: Int) {
  claim grown(rules, [], steps).size == 0
}

pub proof fn grown_twice(rules: [List<Id>], word: [Id], first: Int, second: Int) {
  require first >= 0, second >= 0
  claim grown(rules, grown(rules, word, first), second) == grown(rules, word, first + second)
  decreases first

  if first > 0 { grown_twice(rules, replaced(rules, word), first - 1, second) }
}

// A symbol grows into what its replacement does, one generation later.
pub proof fn grown_symbol(rules: [List<Id>], symbol: Id, steps: Int) {
  require steps >= 0
  claim grown(rules, [symbol], steps + 1) == grown(rules, rule_of(rules, symbol), steps)
}

// What a loop over a word needs at each place: the part that's done grows by one symbol's share,
// and is the beginning of the whole.
pub proof fn grown_through(rules: [List<Id>], word: [Id], place: Int, steps: Int) {
  require 0 <= place < word.size
  claim grown(rules, word[..place + 1], steps)
    == grown(rules, word[..place], steps) + grown(rules, [word[place]], steps)
  claim grown(rules, word, steps)
    == grown(rules, word[..place + 1], steps) + grown(rules, word[place + 1..], steps)

  prove word[..place + 1] == word[..place] + [word[place]]
  prove word == word[..place + 1] + word[place + 1..]

  grown_join(rules, word[..place], [word[place]], steps)
  grown_join(rules, word[..place + 1], word[place + 1..], steps)
}
