import ./grammar { Grammar }
import ./growth { classify }
import ../tests/model { Plain, generations, random_rules }

fn trimmer_of(plain: Plain, size: Size) -> Trimmer {
  grammar = Grammar.new(plain.map(rule => rule.map(child => Id(child))))
  Trimmer.new(grammar.rules, classify(grammar), size)
}

test "an edge begins as each generation does" (seed: u64) {
  plain = random_rules(seed)
  size = each(0, 1, 4)
  trimmer = trimmer_of(plain, size)
  var edge = trimmer.edge_of([0])
  for generation, word in generations(plain, 0, 30) {
    expect edge.first_items(size).map(symbol => Int(symbol)) == word.first_items(size)
    expect trimmer.images(generation)[0].first_items(size) == edge.first_items(size)
    edge = trimmer.next(edge)
  }
}

// Symbols 0 to 69 each double into the next, symbol 70 is erased, and symbol 71 is a constant.
test "an edge stays short behind more vanishing symbols than a number can hold" {
  plain = List.filled_by(71, symbol => List.filled(if symbol < 70 { 2 } else { 0 }, symbol + 1))
  trimmer = trimmer_of(plain + [[71]], 3)
  var edge = trimmer.edge_of([0, 71])
  for _ in 0..70 { edge = trimmer.next(edge) }
  expect edge == [70, 70, 70, 71] and trimmer.next(edge) == [71]
}
