import ./grammar { grammar_of }
import ../tests/model { random_rules }

// Symbols 1 and 2 lead to each other, and to 0.
fn sample() -> Grammar { Grammar.new([[0], [2], [0, 1]]) }

test "symbols that lead to each other are grouped, after those that they lead to" {
  components = Components.of(sample())
  expect components.labels == [0, 1, 1] and components.members == [[0], [1, 2]]
}

test "labels are accepted only if they're the components, in order" {
  labels: List<u32> = [each(0, 1, 2), each(0, 1, 2), each(0, 1, 2)]
  is_right = labels[0] < labels[1] and labels[1] == labels[2]
  expect (Components.checked(sample(), labels, 3) is not none) == is_right
}

test "two symbols aren't a component if only one leads to the other" {
  grammar = each(Grammar.new([[1], []]), Grammar.new([[], [0]]))
  expect Components.checked(grammar, [0, 0], 1) is none
}

test "the library's components pass the check" (seed: u64) {
  plain = random_rules(seed)
  grammar = grammar_of(plain)
  expect Components.of(grammar).members.sum(symbols => symbols.size) == plain.size
}

test "an order doesn't show that a symbol is reached, unless its parent comes first" {
  expect all_come_from(sample(), [0, 1, 1], [0, 1, 2])
  expect not all_come_from(sample(), [0, 1, 1], [0, 2, 1])
}
