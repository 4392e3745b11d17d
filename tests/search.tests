import random
import substitution { Word }
import ./model {
  drawn_pattern, fibonacci, generations, letters, plain_matches, random_rules, rules_of,
}

const far = 1_000_000_000_000_000_000
const largest = Int.max_value()

fn chars(text: Str) -> List<Char> { text.char_list() }

// It begins ABBCBCCBCCCB.
fn widening(is_infinite: Bool) -> Word<Char> {
  rules = letters([('A', "AB"), ('B', "BC"), ('C', "C")])
  if is_infinite { rules.infinite_word('A') } else { rules.generation('A', far) }
}

fn thue_morse() -> Word<Char> { letters([('A', "AB"), ('B', "BA")]).infinite_word('A') }

fn erasing() -> substitution.Rules<Char> { letters([('A', "AXB"), ('B', "A"), ('X', "")]) }

// It's 2^63 As and then an E.
fn long_run() -> Word<Char> {
  letters([('S', "AE"), ('A', "AA"), ('E', "E")]).generation('S', 64)
}

test "a count has the matches that lie wholly inside its range" {
  word = fibonacci().generation('A', 5)
  expect word.count_matches(chars("ABA"), 0, 13) == 4
  expect word.count_matches(chars("ABA"), 1, 10) == 2
  expect word.count_matches(chars("A"), 13, 13) == 0
}

test "a huge range is counted" {
  expect fibonacci().infinite_word('A').count_matches(chars("ABA"), 0, far) == 381966011250105151
  expect thue_morse().count_matches(thue_morse().slice(0, 1000), 0, far) == 651041666666667
  expect widening(each(true, false)).count_matches(chars("CB"), 0, far) == 1414213560
  expect erasing().infinite_word('A').count_matches(chars("BAA"), 0, far) == 170820393249936909
  expect long_run().count_matches(chars("AA"), 0, largest) == largest - 1
}

test "a pattern that's too long or has a symbol with no rule has no matches" {
  word = fibonacci().generation('A', 5)
  pattern = chars(each("AZ", "Z", "ABAABABAABAABA"))
  expect word.count_matches(pattern, 0, 13) == 0
}

test "a range outside the word is refused" {
  word = fibonacci().generation('A', 5)
  pattern = chars(each("ABA", "AZ"))
  (from, to) = each((5, 4), (0, 14), (-1, 2), (Int.min_value(), largest))
  expect word.count_matches(pattern, from, to) fails :out_of_range
}

test "an empty pattern is refused before anything else" {
  word = fibonacci().generation('A', 5)
  (from, to) = each((0, 13), (5, 4))
  expect word.count_matches([], from, to) fails :empty_pattern
}

test "searches match full expansion" (seed: u64) {
  plain = random_rules(seed)
  var rng = random.new(seed)
  start = rng.below(plain.size)
  words = generations(plain, start, 12)
  pattern = drawn_pattern(words, seed)
  for generation, symbols in words {
    word = rules_of(plain).generation(start, generation)
    from = rng.below(symbols.size + 1)
    to = from + rng.below(symbols.size - from + 1)
    later = plain_matches(symbols, pattern).filter(at => at >= from)
    inside = later.filter(at => at + pattern.size <= to)
    expect word.count_matches(pattern, from, to) == inside.size
  }
}
