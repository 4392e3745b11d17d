import ../tests/model { plain_matches }

type Bit = u32 where it < 2

test "a reach is the longest end of a pattern that a word begins with" {
  expect reach_of([1, 0, 1, 1], [0, 1, 0, 1]) == 3
  expect reach_of([0, 1, 0, 1], [0, 1, 0, 1]) == 2
  expect reach_of([0, 0], [0, 1]) == 0 and reach_of([0], [0]) == 0 and reach_of([], [0, 1]) == 0
}

test "two reaches give the matches that cross a seam" (first: [Bit; 5], second: [Bit; 5]) {
  left = first[each(0, 3)..].map(bit => Id(bit))
  right = second[..each(2, 5)].map(bit => Id(bit))
  pattern = left.last_items(each(1, 2)) + right.first_items(each(0, 1, 3))
  distances = plain_matches(left + right, pattern).map(position => left.size - position)

  back = reach_of(left.reversed(), pattern.reversed())
  expect crossing_of(back, reach_of(right, pattern), pattern)
    == distances.filter(distance => 0 < distance < pattern.size)
}
