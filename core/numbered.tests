import random
import ./grammar { grammar_of, ids }
import ../support/samples { Plain }
import ../tests/model { random_rules, random_start }

fn descendants(plain: Plain, start: [Int]) -> Set<Int> {
  var found = Set.of(start)
  for _ in plain { found.extend(found.keys().flat_map(symbol => plain[symbol])) }
  found
}

// A word answers every question from its tower, so a rule that isn't there can't slow it down.
test "a word works with just the rules that its start leads to" (seed: u64, late: u64) {
  plain = random_rules(seed)
  var rng = random.new(seed)
  start = each([rng.below(plain.size)].list(), random_start(plain, seed))
  rules = NumberedRules.new(grammar_of(plain))
  word = match each(0, 1, 2) {
    0 => rules.generation(ids(start), rng.below(200))
    1 => rules.generation(ids(start), Int(late >> 1))
    else => rules.infinite_word(ids(start)) catch _ { return }
  }

  expect word.tower.grammar.rules.size == descendants(plain, start).size
}
