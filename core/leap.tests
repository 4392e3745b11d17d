import ./growth { classify }
import ./table { first_row, next_row }

fn row_at(grammar: Grammar, generation: u8) -> Row {
  var row = first_row(grammar)
  for _ in 0..generation { row = next_row(grammar, row) }
  row
}

fn leap_of(grammar: Grammar, height: u8, doublings: Int) -> Leap {
  require doublings <= 62

  floor = row_at(grammar, height)
  var leap = Leap.first(grammar, classify(grammar), floor)
  for _ in 0..doublings { leap = leap.doubled().without_giants(grammar, floor) }
  leap
}

test "a leap counts a symbol's descendants, and those before its heir" {
  grammar = Grammar.new([[1, 0, 2], [1, 2], [2]])
  leap = leap_of(grammar, 0, 10)
  expect leap.span == 1024
  expect leap.tallies[0]?.counts
    == Map.of_pairs([(u32(0), u64(1)), (1, 1024), (2, 1024 * 1025 / 2)])
  expect leap.heirs[0]?.symbol == 0
  expect leap.heirs[0]?.before.counts == Map.of_pairs([(u32(1), u64(1024)), (2, 1024 * 1023 / 2)])
}

test "a symbol that stays too long isn't tallied" {
  grammar = Grammar.new([[1, 0, 0], [1]])
  leap = leap_of(grammar, 64, 3)
  expect leap.tallies[0] is none and leap.tallies[1] is not none
  expect leap.heirs[0]?.before.counts == Map.of_pairs([(u32(1), u64(8))])
}

test "a symbol that's short in the table isn't tallied once a leap makes it too long" {
  grammar = Grammar.new([[1, 0, 0], [1]])
  expect leap_of(grammar, 0, 5).tallies[0] is not none
  leap = leap_of(grammar, 0, each(6, 7))
  expect leap.tallies[0] is none and leap.tallies[1] is not none
  expect leap.heirs[0]?.before.counts == Map.of_pairs([(u32(1), u64(leap.span))])
}

type Small = u32 where it < 4

test "a leap gives the row that the table would" (
  rules: [List<Small>; 4],
  floor: u8,
  doublings: Small,
) {
  grammar = Grammar.new(rules.map(rule => rule.map(child => Id(child))))
  var row = row_at(grammar, floor)
  leap = leap_of(grammar, floor, 2 * doublings)
  leapt = leap.row_after(row)
  for _ in 0..leap.span { row = next_row(grammar, row) }
  expect leapt == row
}
