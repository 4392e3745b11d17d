import random
import ../tests/model { Plain, random_rules }

fn descendants(plain: Plain, start: Int) -> Set<Int> {
  var found = Set.of([start])
  for _ in plain { found.extend(found.keys().flat_map(symbol => plain[symbol])) }
  found
}

// A word answers every question from its tower, so a rule that isn't there can't slow it down.
test "a word works with just the rules that its start leads to" (seed: u64, late: u64) {
  plain = random_rules(seed)
  var rng = random.new(seed)
  start = rng.below(plain.size)
  rules = NumberedRules.new(Grammar.new(plain.map(rule => rule.map(child => Id(child)))))
  word = match each(0, 1, 2) {
    0 => rules.generation(Id(start), rng.below(200))
    1 => rules.generation(Id(start), Int(late >> 1))
    else => rules.infinite_word(Id(start)) catch _ { return }
  }

  expect word.tower.grammar.rules.size == descendants(plain, start).size
}
