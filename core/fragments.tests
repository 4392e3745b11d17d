import ./grammar { grammar_of, ids }
import ./growth { classify }
import ../tests/model { generations_from, likely_infinite, random_rules, random_start }

type Symbol = u32 where it < 4
type Rule = List<Symbol> where 1 <= it.size <= 3
type SmallSize = Int where 1 <= it <= 5

test "skipping periods and doubling give what single steps do" (
  rules: [Rule; 4],
  size: SmallSize,
  steps: u8,
) {
  images = Images.of(rules.map(rule => rule.map(symbol => Id(symbol))), size)
  var expected = Digest.of([0], size)
  for done in 0..steps {
    expected = expected.replaced(images, proof_only(grown(images.rules, [0], done)))
  }

  expect advance(Digest.of([0], size), images, steps, each(0, 3, 100), proof_only([0])) == expected
}

fn plain_fragments(word: [Int], size: Int) -> Set<List<Id>> {
  Set.of(List.filled_by(max(0, word.size - size + 1), at => ids(word[at..at + size])))
}

test "a list's generation has the fragments of its full expansion" (seed: u64, size: SmallSize) {
  plain = random_rules(seed)
  start = random_start(plain, seed)
  grammar = grammar_of(plain)
  for generation, word in generations_from(plain, start, 12) {
    expect of_generation(grammar, ids(start), generation, size) == plain_fragments(word, size)
  }
}

// The first fragment only leads to itself.
test "an infinite word has the fragments that come after a run of constants" {
  found = of_infinite_word(Grammar.new([[0], [1, 2], [2]]), [0, 0, 0, 1], 2)
  expect in_order(found) == [[0, 0], [0, 1], [1, 2], [2, 2]]
}

test "a list's infinite word has the fragments of a late generation" (seed: u64, size: SmallSize) {
  (plain, start) = likely_infinite(seed)
  grammar = grammar_of(plain)
  infinite.check(grammar, classify(grammar), ids(start)) catch _ { return }
  expect of_infinite_word(grammar, ids(start), size)
    == of_generation(grammar, ids(start), 1000, size)
}
