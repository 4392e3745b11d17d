// Searches with a pattern of a million symbols, and lists a million matches.

import substitution { Rules }

const far = 1_000_000_000_000_000_000

fn confirm(is_right: Bool, what: Str) {
  if not is_right { panic("wrong: {what}") }
}

// The first 2^20 symbols grow from 0 1 1 0 in 18 generations, and occur just where that does.
fn search_for_long_pattern() {
  word = Rules<Int>.new([(0, [0, 1]), (1, [1, 0])]).infinite_word(0)
  expected = word.matches([0, 1, 1, 0], far >> 18, far, 1000).map(position => position << 18)
  found = word.matches(word.slice(0, 1 << 20), far, Int.max_value(), 1000)
  confirm(found.size == 1000 and found == expected, "the matches of a long pattern")
}

// The word begins 0 1 1 2 1 2 2 1, and has a 1 after each triangular number.
fn list_many_matches() {
  word = Rules<Int>.new([(0, [0, 1]), (1, [1, 2]), (2, [2])]).infinite_word(0)
  first = 1_414_213_562
  expected = List.filled_by(1_000_000, at => (first + at) * (first + at + 1) / 2)
  confirm(word.matches([2, 1], far, Int.max_value(), 1_000_000) == expected, "a long list")
}

fn main() {
  search_for_long_pattern()
  list_many_matches()
}
