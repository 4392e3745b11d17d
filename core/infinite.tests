import ./grammar { grammar_of, ids }
import ./growth { classify }
import ../support/samples { Plain }
import ../tests/model { generations_from, likely_infinite }

fn obstacle_of(plain: Plain, start: [Int]) -> Obstacle? {
  grammar = grammar_of(plain)
  check(grammar, classify(grammar), ids(start)) catch found { return found }
  none
}

test "a list may extend itself though none of its symbols does" {
  plain: Plain = [[], [0, 1, 2], [2]]
  expect obstacle_of(plain, [0, 1]) is none
  expect obstacle_of(plain, [each(0, 1)]) == :not_a_prefix
}

test "the empty list stops growing" { expect obstacle_of([[0, 0]], []) == :stops_growing }

test "a list's obstacle is the one that its generations show" (seed: u64) {
  (plain, start) = likely_infinite(seed)
  words = generations_from(plain, start, 20)
  expected: Obstacle? = if not words[1].starts_with(start) {
    :not_a_prefix
  } else if words[words.size - 1] == words[words.size - 2] {
    :stops_growing
  } else {
    none
  }

  expect obstacle_of(plain, start) == expected
}

test "a seed is the shortest beginning of a list that has an infinite word" (seed: u64) {
  (plain, start) = likely_infinite(seed)
  if obstacle_of(plain, start) is not none { return }
  grammar = grammar_of(plain)
  size = seed_size(grammar, classify(grammar), ids(start))
  for shorter in 0..=size {
    expect (obstacle_of(plain, start[..shorter]) is none) == (shorter == size)
  }
}
