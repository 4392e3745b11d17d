// What full expansion gives. The claims in the other modules are written in these terms, and none
// of this is ever compiled.

import ./grammar { Id }

pub spec fn rule_of(rules: [List<Id>], symbol: Id) -> List<Id> {
  if symbol < rules.size { rules[symbol] } else { [] }
}

// A word after each of its symbols has been replaced, `steps` times over.
pub spec fn grown(rules: [List<Id>], word: [Id], steps: Int) -> [Id] {
  decreases steps

  if steps <= 0 { word } else { grown(rules, replaced(rules, word), steps - 1) }
}

pub spec fn replaced(rules: [List<Id>], word: [Id]) -> [Id] {
  word.flat_map(symbol => rule_of(rules, symbol))
}

// A number of generations that has no limit, as an Int in an `every` or an `any` would.
pub spec data Steps { count: Int }

// What's left of a number that stops at the largest u64.
pub spec fn capped(amount: Int) -> Int { min(amount, u64.max_value()) }

pub proof fn grown_join(rules: [List<Id>], a: [Id], b: [Id], steps: Int) {
  claim grown(rules, a + b, steps) == grown(rules, a, steps) + grown(rules, b, steps)
  decreases steps

  if steps > 0 {
    grown_join(rules, replaced(rules, a), replaced(rules, b), steps - 1)
  }
}

pub proof fn grown_nothing(rules: [List<Id>], steps: Int) {
  claim grown(rules, [], steps).size == 0
}

pub proof fn grown_twice(rules: [List<Id>], word: [Id], first: Int, second: Int) {
  require first >= 0, second >= 0
  claim grown(rules, grown(rules, word, first), second) == grown(rules, word, first + second)
  decreases first

  if first > 0 { grown_twice(rules, replaced(rules, word), first - 1, second) }
}

pub spec fn have_rules(rules: [List<Id>], word: [Id]) -> Bool {
  every symbol in word { symbol < rules.size }
}

pub spec fn are_complete(rules: [List<Id>]) -> Bool {
  every rule in rules { have_rules(rules, rule) }
}

pub proof fn grown_known(rules: [List<Id>], word: [Id], steps: Int) {
  require are_complete(rules), have_rules(rules, word)
  claim have_rules(rules, grown(rules, word, steps))
  decreases steps

  if steps > 0 { grown_known(rules, grown(rules, word, 1), steps - 1) }
}

// A symbol grows into what its replacement does, one generation later.
pub proof fn grown_symbol(rules: [List<Id>], symbol: Id, steps: Int) {
  require steps >= 0
  claim grown(rules, [symbol], steps + 1) == grown(rules, rule_of(rules, symbol), steps)
}

// What a loop over a word needs at each place: the part that's done grows by one symbol's share,
// and is the beginning of the whole.
pub proof fn grown_through(rules: [List<Id>], word: [Id], place: Int, steps: Int) {
  require 0 <= place < word.size
  claim grown(rules, word[..place + 1], steps)
    == grown(rules, word[..place], steps) + grown(rules, [word[place]], steps)
  claim grown(rules, word, steps)
    == grown(rules, word[..place + 1], steps) + grown(rules, word[place + 1..], steps)

  grown_join(rules, word[..place], [word[place]], steps)
  grown_join(rules, word[..place + 1], word[place + 1..], steps)
}

pub proof fn grown_has(rules: [List<Id>], word: [Id], symbol: Id, steps: Int) {
  require word.has(symbol)
  claim grown(rules, word, steps).size >= grown(rules, [symbol], steps).size

  if word.find(symbol) is some(place) { grown_through(rules, word, place, steps) }
}

// If a word begins with `left` and a symbol, it grows to begin with what they grow to.
pub proof fn grown_prefix(
  rules: [List<Id>],
  left: [Id],
  symbol: Id,
  word: [Id],
  steps: Int,
  beginning: [Id],
) {
  require (left + [symbol]).is_prefix_of(word),
    beginning.is_prefix_of(grown(rules, [symbol], steps))
  claim (grown(rules, left, steps) + beginning).is_prefix_of(grown(rules, word, steps))

  grown_through(rules, word, left.size, steps)
}

// Whether `part` is what's left of `whole` without its first `skip` symbols, and some of its last.
pub spec fn is_trimmed(part: [Id], whole: [Id], skip: Int) -> Bool {
  0 <= skip and skip + part.size <= whole.size and whole[skip..skip + part.size] == part
}

// The rest is for loops that go through a word's counts and not through the word.

// The word with only the symbols that such a loop has done.
pub spec fn among(word: [Id], done: [Id]) -> [Id] {
  last = word.last() else return []
  among(word[..word.size - 1], done) + if done.has(last) { [last] } else { [] }
}

// How many of the target a word has, or with no target how many symbols.
pub spec fn amount(word: [Id], target: Id?) -> Int {
  if target is some(symbol) { word.count_of(symbol) } else { word.size }
}

pub proof fn among_none(rules: [List<Id>], word: [Id], steps: Int) {
  claim grown(rules, among(word, []), steps).size == 0
}

pub proof fn among_all(word: [Id], done: [Id]) {
  require every symbol in word { done.has(symbol) }
  claim among(word, done) == word
}

// Capping every number on the way gives the same as capping the total.
pub proof fn among_one_more(
  rules: [List<Id>],
  word: [Id],
  done: [Id],
  symbol: Id,
  steps: Int,
  target: Id?,
) {
  require not done.has(symbol)

  spec before = amount(grown(rules, among(word, done), steps), target)
  spec each = amount(grown(rules, [symbol], steps), target)
  claim capped(amount(grown(rules, among(word, done + [symbol]), steps), target))
    == capped(capped(before) + capped(word.count_of(symbol)) * capped(each))

  among_one_more_exactly(rules, word, done, symbol, steps, target)
}

proof fn among_one_more_exactly(
  rules: [List<Id>],
  word: [Id],
  done: [Id],
  symbol: Id,
  steps: Int,
  target: Id?,
) {
  require not done.has(symbol)
  claim amount(grown(rules, among(word, done + [symbol]), steps), target)
    == amount(grown(rules, among(word, done), steps), target)
      + word.count_of(symbol) * amount(grown(rules, [symbol], steps), target)
  decreases word.size

  if word.last() is some(last) {
    rest = word[..word.size - 1]
    among_one_more_exactly(rules, rest, done, symbol, steps, target)
    amount_join(rules, among(rest, done), [last], steps, target)
    amount_join(rules, among(rest, done + [symbol]), [last], steps, target)
  }
}

proof fn amount_join(rules: [List<Id>], a: [Id], b: [Id], steps: Int, target: Id?) {
  claim amount(grown(rules, a + b, steps), target)
    == amount(grown(rules, a, steps), target) + amount(grown(rules, b, steps), target)
}
