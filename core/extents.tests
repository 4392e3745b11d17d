import ./plan { plan_of }
import ../tests/model { drawn_pattern, generations, plain_matches, random_rules }

test "each level has the length and the matches of the full expansion" (seed: u64) {
  plain = random_rules(seed)
  words = generations(plain, 0, 40)
  pattern = drawn_pattern(words, seed)
  plan = plan_of(plain, pattern)
  var level = Level.first(plan)
  for word in words {
    expect level.extents[0].length == word.size
    expect level.extents[0].matches == plain_matches(word, pattern).size
    level = level.next(plan)
  }
}
