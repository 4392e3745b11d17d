import random
import ../tests/model { Plain, random_rules, random_start }

fn descendants(plain: Plain, start: [Int]) -> Set<Int> {
  var found = Set.of(start)
  for _ in plain { found.extend(found.keys().flat_map(symbol => plain[symbol])) }
  found
}

// A word answers every question from its tower, so a rule that isn't there can't slow it down.
test "a word works with just the rules that its start leads to" (seed: u64, late: u64) {
  plain = random_rules(seed)
  var rng = random.new(seed)
  start = each([rng.below(plain.size)].list(), random_start(plain, seed))
  ids = start.map(symbol => Id(symbol))
  rules = NumberedRules.new(Grammar.new(plain.map(rule => rule.map(child => Id(child)))))
  word = match each(0, 1, 2) {
    0 => rules.generation(ids, rng.below(200))
    1 => rules.generation(ids, Int(late >> 1))
    else => rules.infinite_word(ids) catch _ { return }
  }

  expect word.tower.grammar.rules.size == descendants(plain, start).size
}
