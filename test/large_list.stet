// Starts words from lists of a million symbols, and from one whose generation 1 wouldn't fit in
// memory.

import substitution { Rules }
import ../support/checks { confirm }
import ../support/samples { far }

const million = 1_000_000

// Each 0 grows to a 0 and then 1s, which are `share` symbols in all.
fn ask_of_generation() {
  share = far / million
  rules = Rules<Int>.new([(0, [0, 1]), (1, [1])])
  word = rules.generation_from(List.filled(million, 0), share - 1)
  confirm(word.length() == :exactly(far), "the length")
  confirm(word.slice(far - share - 1, far - share + 2) == [1, 0, 1], "a slice")
  confirm(word.count(0, 1, far) == million - 1, "a count")
  confirm(word.fragments(2) == [[0, 1], [1, 0], [1, 1]], "the fragments")

  expected = List.filled_by(million - 1, at => (at + 1) * share - 1)
  confirm(word.matches([1, 0], 0, far, million) == expected, "the matches across the list")
}

fn ask_of_infinite_word() {
  rules = Rules<Int>.new([(0, [0, 1]), (1, [0])])
  same = rules.infinite_word(0)
  word = rules.infinite_word_from(same.slice(0, million))
  confirm(word.slice(far, far + 100) == same.slice(far, far + 100), "a distant slice")
  confirm(word.counts(0, far) == same.counts(0, far), "the counts")
  confirm(word.fragments(5) == same.fragments(5), "the infinite word's fragments")
  confirm(word.next_match([0, 0], 0, far) == same.next_match([0, 0], 0, far), "a distant match")
}

fn ask_of_long_rule() {
  zeros = List.filled(million, 0)
  word = Rules<Int>.new([(0, zeros)]).infinite_word_from(zeros)
  confirm(word.at(far) == 0 and word.fragments(2) == [[0, 0]], "a long list of a long rule")
}

fn main() {
  ask_of_generation()
  ask_of_infinite_word()
  ask_of_long_rule()
}
