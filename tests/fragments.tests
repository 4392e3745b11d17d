import ./model { fibonacci, generations, letters, random_rules, rules_of }

fn plain_fragments(word: [Int], size: Int) -> List<List<Int>> {
  var found = Set<List<Int>>()
  for at in 0..word.size - size + 1 { found.add(word[at..at + size]) }
  found.into_list().sorted()
}

fn spelled(fragments: [List<Char>]) -> Text {
  fragments.map(chars => Text.from_chars(chars)).join(" ")
}

test "the Fibonacci word has one more fragment than their size" {
  word = fibonacci().infinite_word('A')
  expect spelled(word.fragments(3)) == "AAB ABA BAA BAB"
  size = each(0, 1, 2, 10, 200)
  expect word.fragments(size).size == size + 1
}

test "the Thue-Morse word has its known numbers of fragments" {
  word = rules_of([[0, 1], [1, 0]]).infinite_word(0)
  expect List.filled_by(11, size => word.fragments(size).size)
    == [1, 2, 4, 6, 10, 12, 16, 20, 22, 24, 28]
}

test "fragments are sorted by the order of the rules" {
  expect spelled(letters([('B', "A"), ('A', "AB")]).infinite_word('A').fragments(2)) == "BA AB AA"
}

test "a fragment can span symbols that have vanished" {
  word = letters([('A', "BMMMMC"), ('B', "B"), ('C', "C"), ('M', "")]).generation('A', 2)
  expect spelled(word.fragments(2)) == "BC"
}

// Symbol n + 1 first appears at position 2^n, or later.
test "a fragment is found beyond the last position" {
  plain = List.filled_by(81, symbol => [0, min(symbol + 1, 80)].list())
  word = rules_of(plain).infinite_word(0)
  expect word.count(80, 0, Int.max_value()) == 0
  expect word.fragments(2).has([80, 0])
}

test "odd sizes" {
  word = fibonacci().generation('A', 3)
  expect word.fragments(each(-1, Int.min_value())) fails :out_of_range
  expect spelled(word.fragments(5)) == "ABAAB"
  expect word.fragments(each(6, Int.max_value())).is_empty()
  expect fibonacci().infinite_word('A').fragments(Int.max_value()) fails :too_many_symbols
}

type SmallSize = Int where 0 <= it <= 6

test "a generation's fragments match full expansion" (seed: u64, size: SmallSize) {
  plain = random_rules(seed)
  for generation, expected in generations(plain, 0, 14) {
    expect rules_of(plain).generation(0, generation).fragments(size)
      == plain_fragments(expected, size)
  }
}

test "a slow word's late fragments match full expansion" (seed: u64, size: SmallSize) {
  plain = random_rules(seed)
  words = generations(plain, 0, 250)
  last = words.size - 1
  expect rules_of(plain).generation(0, last).fragments(size) == plain_fragments(words[last], size)
}

// Rules this small have shown all their short fragments long before generation 300.
test "an infinite word has the fragments of its late generations" (seed: u64, size: SmallSize) {
  var plain = random_rules(seed)
  plain[0].insert(0, 0)
  word = rules_of(plain).infinite_word(0) catch :stops_growing { return }
  expect word.fragments(size) == rules_of(plain).generation(0, 300).fragments(size)
}

test "the fragments of a huge generation" {
  expect spelled(fibonacci().generation('A', Int.max_value()).fragments(3)) == "AAB ABA BAA BAB"
  both_sides = letters([('A', "LAR"), ('L', "L"), ('R', "R")]).generation('A', Int.max_value())
  expect spelled(both_sides.fragments(3)) == "ARR LAR LLA LLL RRR"
}

// The word has a symbol on each of twelve cycles, and only repeats after 7 trillion generations.
test "a huge generation doesn't wait for the word to repeat" {
  generation = 1_000_000_000_000_000_000
  var plain: List<List<Int>> = [[]], expected = List<Int>()
  for prime in [2, 3, 5, 7, 11, 13, 17, 19, 23, 29, 31, 37] {
    first = plain.size
    plain[0].push(first)
    for phase in 1..=prime { plain.push([first + phase % prime]) }
    expected.push(first + (generation - 1) % prime)
  }

  word = rules_of(plain).generation(0, generation)
  expect word.slice(0, 12) == expected
  expect word.fragments(3) == plain_fragments(expected, 3)
}
