// Searches with a pattern of a million symbols and in a rule of a million, lists a million matches,
// and fills a search's pools.

import substitution { Rules }
import ../support/checks { confirm }
import ../support/samples { far, rules_of, thue_morse_on }

// The first 2^20 symbols grow from 0 1 1 0 in 18 generations, and occur just where that does.
fn search_for_long_pattern() {
  word = Rules<Int>.new([(0, [0, 1]), (1, [1, 0])]).infinite_word(0)
  expected = word.matches([0, 1, 1, 0], far >> 18, far, 1000).map(position => position << 18)
  found = word.matches(word.slice(0, 1 << 20), far, Int.max_value(), 1000)
  confirm(found.size == 1000 and found == expected, "the matches of a long pattern")
}

// The word begins 0 1 1 2 1 2 2 1, and has a 1 after each triangular number.
fn list_many_matches() {
  word = Rules<Int>.new([(0, [0, 1]), (1, [1, 2]), (2, [2])]).infinite_word(0)
  first = 1_414_213_562
  expected = List.filled_by(1_000_000, at => (first + at) * (first + at + 1) / 2)
  confirm(word.matches([2, 1], far, Int.max_value(), 1_000_000) == expected, "a long list")
}

// The tune has a single 2, so each generation adds one match.
fn list_from_long_tune() {
  size = 1_000_000
  var rule = List.filled(1 + size, 1)
  rule[0] = 0
  rule[size - 7] = 2
  word = Rules<Int>.new([(0, rule), (1, [1]), (2, [2])]).infinite_word(0)
  expected = List.filled_by(1_000_000, at => far + (at + 1) * size - 7)
  confirm(word.matches([2, 1], far, Int.max_value(), 1_000_000) == expected, "a long tune")
}

// The first 128^2 symbols grow from the first 128 in one generation, and occur just where those do.
fn search_with_many_edges() {
  word = rules_of(thue_morse_on(128)).infinite_word(0)
  expected = word.matches(word.slice(0, 128), far / 128, far, 1000).map(position => position * 128)
  found = word.matches(word.slice(0, 128 * 128), far, Int.max_value(), 1000)
  confirm(found.size == 1000 and found == expected, "the matches of a pattern with many edges")
}

fn main() {
  search_for_long_pattern()
  list_many_matches()
  list_from_long_tune()
  search_with_many_edges()
}
