// Rules that a word's start never leads to. The tests of speed would run out of steps if such rules
// made the word slower.

import random
import ../support/samples { Cycles, Plain, far, letters, rules_of }

test "a symbol that's never reached is counted as 0, and is in no match" {
  word = letters([('A', "AB"), ('B', "A"), ('C', "CA")]).infinite_word('A')
  expect word.counts(0, far)
    == Map.of_pairs([('A', 618033988749894848), ('B', 381966011250105152), ('C', 0)])
  expect word.count_matches(['C', 'A'], 0, far) == 0
  expect word.next_match(['C', 'A'], 0) == :no_match
}

test "a slice of a slow word is quick beside a cycle that it never reaches" {
  // The cycle doubles once each time around.
  var plain: Plain = [[0, 1], [1]]
  for symbol in 2..1000 { plain.push([symbol + 1]) }
  plain.push([2, 2])

  expect rules_of(plain).infinite_word(0).slice(far, far + 100_000) == List.filled(100_000, 1)
}

test "a slice of a slow word is quick beside many constants that it never reaches" {
  var plain = List.filled_by(65_536, symbol => [symbol].list())
  plain[0] = [0, 1]

  expect rules_of(plain).infinite_word(0).slice(far, far + 100_000) == List.filled(100_000, 1)
}

test "the fragments of a short word are quick beside rules that it never reaches" {
  cycles = Cycles { first: 1, lengths: [3, 5, 7, 11, 13, 17, 19] }
  var plain = [cycles.generation(0)].list() + cycles.rules()
  used = plain.size
  var rng = random.new(1)
  for _ in 0..300 {
    plain.push(List.filled_by(1 + rng.below(4), _ => used + rng.below(300)))
  }

  expect rules_of(plain).generation(0, far).fragments(7) == [cycles.generation(far - 1)]
}
