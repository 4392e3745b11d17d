// Infinite words that start from a list of symbols.

import random
import substitution { Word }
import ./model { drawn_pattern, generations_from, likely_infinite, plain_matches }
import ./words { chars, end_of }
import ../support/samples { far, fibonacci, largest, letters, rules_of }

test "a beginning of the Fibonacci word leads to all of it" {
  word = fibonacci().infinite_word_from(chars(each("AB", "A", "ABAA")))
  expect word.length() == :infinite
  expect word.slice(far, far + 10) == chars("AABABAABAA")
}

test "a list is refused unless generation 1 begins with all of it" {
  expect fibonacci().infinite_word_from(chars(each("B", "BA", "AA", "ABB"))) fails :not_a_prefix
  expect letters([('A', "A"), ('X', "")]).infinite_word_from(chars("AX")) fails :not_a_prefix
}

test "a list that has a symbol with no rule is refused first" {
  expect fibonacci().infinite_word_from(chars(each("AZ", "BZ"))) fails :unknown_start
}

test "a list is refused if it stops growing, as the empty one does" {
  rules = letters([('A', "AB"), ('B', "CC"), ('C', "")])
  expect rules.infinite_word_from(chars(each("", "AB", "ABCC"))) fails :stops_growing
}

// Under both sets of rules, the word is XXABBB and so on.
test "the symbol that grows may come after ones that stay or vanish" {
  rules = each(
    letters([('X', "X"), ('A', "AB"), ('B', "B")]),
    letters([('X', ""), ('A', "XXAB"), ('B', "B")]),
  )
  word = rules.infinite_word_from(chars("XXA"))
  expect word.slice(0, 5) == chars("XXABB") and word.at(largest) == 'B'
  expect word.counts(0, far).values() == [2, 1, far - 3]
  expect word.fragments(2) == [chars("XX"), chars("XA"), chars("AB"), chars("BB")]
  expect word.next_match(chars("XABB"), 0) == :at(1)
  expect word.next_match(chars("XABB"), 0, skip: 1) == :no_match
  expect word.next_match(chars("BB"), 0, skip: largest) == :too_far
}

test "a list that goes on after its first growing symbol is searched to the last position" {
  word = letters([('A', "AB"), ('B', "A"), ('X', "X")]).infinite_word_from(chars("XXABAAB"))
  expect word.matches(chars("XA"), 0, far, largest) == [1]
  expect word.count_matches(chars("AA"), 0, largest) == 2177342782468422677
  expect word.matches(chars("AA"), 9223372036854775797, largest, largest)
    == [9223372036854775799, 9223372036854775804]
}

test "an infinite word of a list agrees with its generations" (seed: u64, number: u64) {
  (plain, start) = likely_infinite(seed)
  rules = rules_of(plain)
  words = generations_from(plain, start, 20)
  last = words[words.size - 1]
  word = rules.infinite_word_from(start) catch _ {
    expect not words[1].starts_with(start) or last == words[words.size - 2]
    return
  }

  pattern = drawn_pattern(words, seed)
  expect word.slice(0, last.size) == last
  expect word.matches(pattern, 0, last.size, largest) == plain_matches(last, pattern)
  expect (word.next_match(pattern, 0) != :no_match) == word.fragments(pattern.size).has(pattern)

  late = rules.generation_from(start, largest)
  from = Int(number >> 2)
  expect word.slice(from, from + 20) == late.slice(from, from + 20)
  expect word.counts(0, from) == late.counts(0, from)
  expect word.next_match(pattern, from) == late.next_match(pattern, from)
}

fn answers(word: Word<Int>) -> Text {
  to = end_of(word)
  slice = word.slice(max(0, to - 9), to)
  "{(word.length(), slice, word.counts(0, to), word.fragments(2), word.next_match([0, 1], to / 2))}"
}

test "a list of one symbol gives just what that symbol gives" (seed: u64) {
  (plain, _) = likely_infinite(seed)
  rules = rules_of(plain)
  var rng = random.new(seed)
  symbol = each(0, rng.below(plain.size + 1))
  generation = rng.below(100) - 1
  expect (answers(rules.generation_from([symbol], generation)) catch e { "{e}" })
    == (answers(rules.generation(symbol, generation)) catch e { "{e}" })
  expect (answers(rules.infinite_word_from([symbol])) catch e { "{e}" })
    == (answers(rules.infinite_word(symbol)) catch e { "{e}" })
}
