import random
import substitution { RangeError, Rules, Word }
import ./model { drawn_pattern, generations, plain_matches, random_rules }
import ./words { chars }
import ../support/samples {
  Cycles, bush, far, fibonacci, largest, letters, rules_of, twelve_primes,
}

// It begins ABBCBCCBCCCB.
fn widening(is_infinite: Bool) -> Word<Char> {
  rules = letters([('A', "AB"), ('B', "BC"), ('C', "C")])
  if is_infinite { rules.infinite_word('A') } else { rules.generation('A', far) }
}

fn thue_morse() -> Word<Char> { letters([('A', "AB"), ('B', "BA")]).infinite_word('A') }

fn erasing() -> Rules<Char> { letters([('A', "AXB"), ('B', "A"), ('X', "")]) }

// It's 2^63 As and then an E.
fn long_run() -> Word<Char> {
  letters([('S', "AE"), ('A', "AA"), ('E', "E")]).generation('S', 64)
}

test "a count has the matches that lie wholly inside its range" {
  word = fibonacci().generation('A', 5)
  expect word.count_matches(chars("ABA"), 0, 13) == 4
  expect word.count_matches(chars("ABA"), 1, 10) == 2
  expect word.count_matches(chars("A"), 13, 13) == 0
}

test "a huge range is counted" {
  expect fibonacci().infinite_word('A').count_matches(chars("ABA"), 0, far) == 381966011250105151
  expect thue_morse().count_matches(thue_morse().slice(0, 1000), 0, far) == 651041666666667
  expect widening(each(true, false)).count_matches(chars("CB"), 0, far) == 1414213560
  expect erasing().infinite_word('A').count_matches(chars("BAA"), 0, far) == 170820393249936909
  expect long_run().count_matches(chars("AA"), 0, largest) == largest - 1
}

test "a list has the matches in rising order, and stops at its limit" {
  word = fibonacci().generation('A', 5)
  expect word.matches(chars("ABA"), 0, 13, 3) == [0, 3, 5]
  expect word.matches(chars("ABA"), 0, 13, 0) == []
  expect thue_morse().matches(thue_morse().slice(0, 1000), 0, far, 3) == [0, 1536, 3072]
  expect erasing().generation('A', 4).matches(chars("BA"), 0, 11, 10) == [2, 6, 9]
}

test "a huge limit costs nothing when the matches are few" {
  expect fibonacci().infinite_word('A').matches(chars("ABA"), far, far + 10, largest)
    == [far + 1, far + 3, far + 6]
  expect widening(each(true, false)).matches(chars("BCCCB"), 0, largest, largest) == [7]
}

test "a list of more than 2^48 matches fails as such a slice does" {
  too_many = (1 << 48) + 1
  expect long_run().matches(chars("A"), 0, too_many, largest) fails RangeError.too_many_symbols
  expect long_run().matches(chars("A"), 0, largest, too_many) fails RangeError.too_many_symbols
}

test "100,000 distant matches are those of a slice" {
  word = fibonacci().infinite_word('A')
  expected = plain_matches(word.slice(far, far + 300_000), chars("ABA")).map(at => far + at)
  expect word.matches(chars("ABA"), far, largest, 100_000) == expected[..100_000]
}

test "a search gives the next match, once some are skipped" {
  word = fibonacci().generation('A', 5)
  expect word.next_match(chars("ABA"), 1) == :at(3)
  expect word.next_match(chars("ABA"), 1, skip: 2) == :at(8)
  expect word.next_match(chars("ABA"), each(9, 13)) == :no_match
}

test "a search of an infinite word tells a match that's too far from none" {
  word = fibonacci().infinite_word('A')
  expect word.next_match(chars("B"), 0, skip: far) == :at(2618033988749894849)
  expect word.next_match(chars("ABA"), each(0, largest), skip: largest) == :too_far
  expect word.next_match(chars("BB"), 0) == :no_match
  expect erasing().infinite_word('A').next_match(chars("AB"), 0) == :no_match
}

test "a search of a slow word finds a distant match, and knows its last one" {
  word = widening(each(true, false))
  expect word.next_match(chars("CB"), far) == :at(1000000000179470703)
  expect word.next_match(chars("BCCCB"), 0) == :at(7)
  expect word.next_match(chars("BCCCB"), 8) == :no_match
}

test "a run of closing brackets in the bush is found, too far or absent" {
  word = bush().infinite_word('F')
  expect word.next_match(List.filled(3, ']'), 0) == :at(863)
  expect word.next_match(List.filled(20, ']'), 0) == :at(1955848981029472526)
  expect word.next_match(List.filled(21, ']'), 0) == :too_far
  expect bush().generation('F', 20).next_match(List.filled(21, ']'), 0) == :no_match
}

test "a late Hilbert curve is read and searched behind the turns that heap up before it" {
  rules = letters([('A', "+BF-AFA-FB+"), ('B', "-AF+BFB+FA-"), ('F', "F"), ('+', "+"), ('-', "-")])
  word = rules.generation('A', far)
  expect word.slice(far - 2, far + 11) == chars("+-AF+BFB+FA-F")
  expect word.next_match(['F'], 0) == :at(far + 1)
}

test "a match may start at the last position, and end beyond it" {
  expect long_run().next_match(chars("AE"), 0) == :at(largest)
  expect long_run().next_match(chars("E"), 0) == :too_far
  expect long_run().next_match(chars("EA"), 0) == :no_match

  // No generation that an Int can number has all of this match.
  slow = letters([('A', "AB"), ('B', "B")])
  expect slow.infinite_word('A').next_match(chars("BBB"), largest) == :at(largest)
  expect slow.generation('A', largest).next_match(chars("BBB"), largest) == :no_match
}

// Generation 64 has 2^64 As, so this asks for the last match of AA.
test "the largest skip from the last position tells whether there's one more match" {
  word = letters([('A', "AA")]).generation('A', 64)
  expect word.next_match(chars("AA"), largest, skip: largest) == :too_far
  expect word.next_match(chars("AAA"), largest, skip: largest) == :no_match
}

// It has a B in every third generation, so these are in none that an Int can number.
test "an infinite word whose matches come slowly never runs out of them" {
  word = letters([('A', "AB"), ('B', "C"), ('C', "D"), ('D', "B")]).infinite_word('A')
  expect word.next_match(chars("B"), each(0, largest), skip: largest) == :too_far
}

// The word has a symbol on each of twelve cycles, and only repeats after 7 trillion generations.
// Before them is a run of 1s that gains one in each generation.
test "a search of a huge generation doesn't wait for the word to repeat" {
  cycles = Cycles { first: 3, lengths: twelve_primes }
  rules = rules_of([[2].list() + cycles.generation(0), [1], [2, 1]].list() + cycles.rules())
  pattern = [1].list() + cycles.generation(far - 1)
  expect rules.generation(0, far).next_match(pattern, 0) == :at(far - 1)
  expect rules.generation(0, far + 1).next_match(pattern, 0) == :no_match
}

test "a pattern that's too long or has a symbol with no rule has no matches" {
  word = fibonacci().generation('A', 5)
  pattern = chars(each("AZ", "Z", "ABAABABAABAABA"))
  expect word.count_matches(pattern, 0, 13) == 0
  expect word.matches(pattern, 0, 13, 5) == []
  expect word.next_match(pattern, 0) == :no_match
}

test "a range outside the word is refused" {
  word = fibonacci().generation('A', 5)
  pattern = chars(each("ABA", "AZ"))
  (from, to) = each((5, 4), (0, 14), (-1, 2), (Int.min_value(), largest))
  expect word.count_matches(pattern, from, to) fails RangeError.out_of_range
  expect word.matches(pattern, from, to, each(0, 3)) fails RangeError.out_of_range
}

test "a start outside the word, a negative skip and a negative limit are refused" {
  word = fibonacci().generation('A', 5)
  pattern = chars(each("ABA", "AZ"))
  expect word.next_match(pattern, each(14, -1)) fails :out_of_range
  expect word.next_match(pattern, 0, skip: -1) fails :out_of_range
  expect word.matches(pattern, 0, 13, -1) fails :out_of_range
}

test "an empty pattern is refused before anything else" {
  word = fibonacci().generation('A', 5)
  (from, to) = each((0, 13), (5, 4))
  expect word.count_matches([], from, to) fails :empty_pattern
  expect word.matches([], from, to, each(3, -1)) fails :empty_pattern
  expect word.next_match([], each(0, 14), each(0, -1)) fails :empty_pattern
}

test "searches match full expansion" (seed: u64) {
  plain = random_rules(seed)
  var rng = random.new(seed)
  start = rng.below(plain.size)
  words = generations(plain, start, 12)
  pattern = drawn_pattern(words, seed)
  for generation, symbols in words {
    word = rules_of(plain).generation(start, generation)
    from = rng.below(symbols.size + 1)
    to = from + rng.below(symbols.size - from + 1)
    later = plain_matches(symbols, pattern).filter(at => at >= from)
    inside = later.filter(at => at + pattern.size <= to)
    expect word.count_matches(pattern, from, to) == inside.size

    number = rng.below(later.size + 2)
    expect word.matches(pattern, from, to, number) == inside.first_items(number)
    expect word.next_match(pattern, from, number)
      == if later.get(number) is some(at) { :at(at) } else { :no_match }
  }
}

// The rules are long enough to have shortcuts, and symbol 3 is rare enough to need them.
test "searches under long rules match full expansion" (seed: u64) {
  var rng = random.new(seed)
  plain = List.filled_by(4, _ => {
    List.filled_by(rng.below(200), _ => if rng.below(60) == 0 { 3 } else { rng.below(3) })
  })

  symbols = plain[0].flat_map(symbol => plain[symbol])
  pattern = each([3].list(), drawn_pattern([symbols], seed))
  from = rng.below(symbols.size + 1)
  expect rules_of(plain).generation(0, 2).matches(pattern, from, symbols.size, largest)
    == plain_matches(symbols, pattern).filter(at => at >= from)
}
