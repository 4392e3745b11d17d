import random
import ./growth { classify }
import ./grammar { Grammar }
import ./plan { plan_of }
import ../support/samples { Plain }
import ../tests/model {
  drawn_pattern, generations, generations_from, plain_matches, random_rules, random_start,
}

// A finder whose table has just the given height.
fn finder_of(
  plain: Plain,
  pattern: [Int],
  scope: Scope,
  height: Int,
  start: [Int] = [0],
) -> Finder {
  plan = plan_of(plain, pattern, scope, start)
  var levels: List<Level> = [Level.first(plan)]
  for below in 0..height { levels.push(levels[below].next(plan)) }
  build(plan, levels, scope)
}

test "strides find the matches of the full expansion, from a table of any height" (seed: u64) {
  plain = random_rules(seed)
  start = each([0].list(), random_start(plain, seed))
  words = generations_from(plain, start, 80)
  pattern = drawn_pattern(words, seed)
  for generation, word in words {
    finder = finder_of(plain, pattern, :only(generation), Int(seed % 4) * generation / 3, start)
    expected = plain_matches(word, pattern).map(position => u64(position))
    expect List.filled_by(Int(finder.total()), index => finder.position(u64(index))) == expected
    for first in [0, expected.size / 3] {
      expect finder.positions(u64(first), expected.size - first) == expected[first..]
    }
  }
}

test "strides find the distant matches that single generations do" (seed: u64, number: u64) {
  plain = random_rules(seed)
  pattern = drawn_pattern(generations(plain, 0, 20), seed)
  var rng = random.new(seed)
  generation = rng.below(1000)
  whole = finder_of(plain, pattern, :only(generation), generation)
  stopped = finder_of(plain, pattern, :only(generation), each(0, generation / 7))
  expect stopped.total() == whole.total()
  if whole.total() == 0 { return }
  index = number % whole.total()
  expect stopped.position(index) == whole.position(index)
}

test "an infinite word that soon has countless matches needs no strides" {
  growths = classify(Grammar.new([[0, 1], [0]]))
  finder = Finder.new(plan_of([[0, 1], [0]], [0, 1]), growths, :all)
  expect finder.total() == countless and finder.strides.is_empty()
  expect finder.position(1) == 3 and finder.position(countless - 1) == too_far
}
