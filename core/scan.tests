import ../tests/model { plain_matches }

test scan {
  [0, 1, 0, 1, 0], [0, 1, 0] => [0, 2]
  [0, 0, 0], [0]             => [0, 1, 2]
  [0, 1], [0, 1]             => [0]
  [0, 1], [0, 1, 0]          => []
  [], [0]                    => []
}

test "a scan finds what comparing at each position does" (bits: u64) {
  word = List.filled_by(64, at => Id((bits >> at) % 2))
  pattern = word[each(0, 30)..][..each(1..7)]
  expect scan(word, pattern) == plain_matches(word, pattern)
}

test "a scan is quick though every position nearly matches" {
  word = List.filled(1_000_000, Id(0)) + [1]
  expect scan(word, word[500_000..]) == [500_000]
}
