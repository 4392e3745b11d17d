import ./grammar { grammar_of, ids }
import ./growth { classify }
import ./reach { reach_of }
import ../support/samples { Plain, doubling_then_vanishing }
import ../tests/model { generations, random_rules }

fn trimmer_for(plain: Plain, pattern: [Int]) -> Trimmer {
  grammar = grammar_of(plain)
  Trimmer.new(grammar.rules, classify(grammar), ids(pattern))
}

// Its pattern is a run of bricks if there are any, so no wall hides the first `size`.
fn trimmer_of(plain: Plain, size: Size) -> Trimmer {
  brick = trimmer_for(plain, [0]).walls.is_brick.find(true) else 0
  trimmer_for(plain, List.filled(size + 1, brick))
}

test "an edge begins as each generation does" (seed: u64) {
  plain = random_rules(seed)
  size = each(0, 1, 4)
  trimmer = trimmer_of(plain, size)
  var edge = trimmer.edge_of([0])
  for generation, word in generations(plain, 0, 30) {
    expect edge.first_items(size).map(symbol => Int(symbol)) == word.first_items(size)
    expect trimmer.images(generation)[0].first_items(size) == edge.first_items(size)
    edge = trimmer.next(edge)
  }
}

// Symbol 71 is a constant.
test "an edge stays short behind more vanishing symbols than a number can hold" {
  trimmer = trimmer_of(doubling_then_vanishing() + [[71]], 3)
  var edge = trimmer.edge_of([0, 71])
  for _ in 0..70 { edge = trimmer.next(edge) }
  expect edge == [70, 70, 70, 71] and trimmer.next(edge) == [71]
}

test "an edge stops at a wall" {
  trimmer = trimmer_for([[1, 0, 0], [1]], [0, 1, 1, 0, 0, 1, 0, 0])
  expect trimmer.images(2)[0] == [1, 1, 0, 0, 1, 0, 0]
  expect trimmer.images(each(3, 1000))[0] == [1, 1, 1]
}

test "a pattern reaches as far into an edge as into each generation" (seed: u64) {
  plain = random_rules(seed)
  words = generations(plain, 0, 30)
  for drawn in words {
    pattern = [0].list() + drawn.first_items(12)
    trimmer = trimmer_for(plain, pattern)
    var edge = trimmer.edge_of([0])
    for word in words {
      expect reach_of(edge, trimmer.pattern) == reach_of(ids(word), trimmer.pattern)
      edge = trimmer.next(edge)
    }
  }
}
