import random
import ./grammar { grammar_of, ids }
import ./growth { classify }
import ../support/samples { Plain }
import ../tests/model { generations, plain_matches, random_rules }

fn seam_of(plain: Plain, left: Int, right: Int, pattern: [Int], room: Size = 1000) -> Seam {
  grammar = grammar_of(plain)
  follower = Follower.new(grammar, classify(grammar), ids(pattern), none)
  var pools = follower.pools(room)
  follower.seam([Id(left)], proof_only([Id(left)]), [Id(right)], edit pools)
}

// A Fibonacci generation ends in BA if it's even, and in AB if it's odd.
test "a seam repeats beyond the last generation that an Int can number" {
  seam = seam_of([[0, 1], [0]], 0, 1, [1, 0, 0])
  late = i128(Int.max_value()) * 1000
  expect seam.at(late) == [2] and seam.at(late + 1) == []
}

test "a seam has the matches that cross it in the full expansion, with any room" (seed: u64) {
  plain = random_rules(seed)
  var rng = random.new(seed)
  left = rng.below(plain.size)
  right = rng.below(plain.size)
  lefts = generations(plain, left, 40)
  rights = generations(plain, right, 40)
  words = List.filled_by(min(lefts.size, rights.size), at => lefts[at] + rights[at])

  drawn = rng.below(words.size)
  pattern = lefts[drawn].last_items(each(1, 3)) + rights[drawn].first_items(each(1, 2))
  if pattern.is_empty() { return }

  seam = seam_of(plain, left, right, pattern, room: each(0, 7, 1000))
  for generation, word in words {
    distances = plain_matches(word, pattern).map(position => lefts[generation].size - position)
    expect seam.at(generation) == distances.filter(distance => 0 < distance < pattern.size)
  }
}
