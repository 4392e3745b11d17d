import ./model { generations, random_rules }
import ../support/samples { Cycles, Plain, far, fibonacci, letters, rules_of, twelve_primes }

fn plain_fragments(word: [Int], size: Int) -> List<List<Int>> {
  var found = Set<List<Int>>()
  for at in 0..word.size - size + 1 { found.add(word[at..at + size]) }
  found.into_list().sorted()
}

fn spelled(fragments: [List<Char>]) -> Text {
  fragments.map(chars => Text.from_chars(chars)).join(" ")
}

test "the Fibonacci word has one more fragment than their size" {
  word = fibonacci().infinite_word('A')
  expect spelled(word.fragments(3)) == "AAB ABA BAA BAB"
  size = each(0, 1, 2, 10, 200)
  expect word.fragments(size).size == size + 1
}

test "the Thue-Morse word has its known numbers of fragments" {
  word = rules_of([[0, 1], [1, 0]]).infinite_word(0)
  expect List.filled_by(11, size => word.fragments(size).size)
    == [1, 2, 4, 6, 10, 12, 16, 20, 22, 24, 28]
}

test "a word that never repeats a run has no such fragment or match" {
  word = letters([('A', "ABC"), ('B', "AC"), ('C', "B")]).infinite_word('A')
  expect Text.from_chars(word.slice(0, 12)) == "ABCACBABCBAC"
  expect spelled(word.fragments(3)) == "ABC ACA ACB BAB BAC BCA BCB CAB CAC CBA"
  expect word.next_match(each("ABA", "ABCABC").char_list(), 0) == :no_match
}

test "fragments are sorted by the order of the rules" {
  expect spelled(letters([('B', "A"), ('A', "AB")]).infinite_word('A').fragments(2)) == "BA AB AA"
}

test "a fragment can span symbols that have vanished" {
  word = letters([('A', "BMMMMC"), ('B', "B"), ('C', "C"), ('M', "")]).generation('A', 2)
  expect spelled(word.fragments(2)) == "BC"
}

// Symbol n + 1 first appears at position 2^n, or later.
test "a fragment is found beyond the last position" {
  plain = List.filled_by(81, symbol => [0, min(symbol + 1, 80)].list())
  word = rules_of(plain).infinite_word(0)
  expect word.count(80, 0, Int.max_value()) == 0
  expect word.fragments(2).has([80, 0])
}

test "odd sizes" {
  word = fibonacci().generation('A', 3)
  expect word.fragments(each(-1, Int.min_value())) fails :out_of_range
  expect spelled(word.fragments(5)) == "ABAAB"
  expect word.fragments(each(6, Int.max_value())).is_empty()
  expect fibonacci().infinite_word('A').fragments(Int.max_value()) fails :too_many_symbols
}

test "a long word is its own only fragment of that size" {
  word = fibonacci().generation('A', 25)
  expect word.fragments(196_418) == [word.slice(0, 196_418)]
}

type SmallSize = Int where 0 <= it <= 6

test "a generation's fragments match full expansion" (seed: u64, size: SmallSize) {
  plain = random_rules(seed)
  for generation, expected in generations(plain, 0, 14) {
    expect rules_of(plain).generation(0, generation).fragments(size)
      == plain_fragments(expected, size)
  }
}

test "a slow word's late fragments match full expansion" (seed: u64, size: SmallSize) {
  plain = random_rules(seed)
  words = generations(plain, 0, 250)
  last = words.size - 1
  expect rules_of(plain).generation(0, last).fragments(size) == plain_fragments(words[last], size)
}

// There are only a few of these. Work that rose with the square of their size would run out of
// steps.
test "the longest fragments of a long word are quick to list" {
  seed = each(0..40)
  rules = rules_of(random_rules(u64(seed)))
  var generation = 1
  while generation < 1_000_000 {
    word = rules.generation(0, generation)
    if word.length() is :exactly(length) and length >= 100_000 {
      size = length - seed % 7
      expect word.fragments(size) == plain_fragments(word.slice(0, length), size)
      return
    }

    generation += 1 + generation / 16
  }
}

// Rules this small have shown all their short fragments long before generation 300.
test "an infinite word has the fragments of its late generations" (seed: u64, size: SmallSize) {
  var plain = random_rules(seed)
  plain[0].insert(0, 0)
  word = rules_of(plain).infinite_word(0) catch :stops_growing { return }
  expect word.fragments(size) == rules_of(plain).generation(0, 300).fragments(size)
}

// A word's fragments, and its first and last `size - 1` symbols.
data Outline { fragments: Set<List<Int>> = Set(), head: List<Int> = [], tail: List<Int> = [] }

fn joined(left: Outline, right: Outline, size: Int) -> Outline {
  var fragments = left.fragments.union(right.fragments)
  fragments.extend(plain_fragments(left.tail + right.head, size))
  head = left.head + right.head
  tail = left.tail + right.tail
  Outline { fragments, head: head.first_items(size - 1), tail: tail.last_items(size - 1) }
}

// The fragments of each generation of symbol 0, up to where they repeat, and the generation that
// they go back to. The package works down from the whole word and leaves out symbols that vanish.
// This joins the children's outlines instead, so the two share no code and no method.
fn fragments_until_they_repeat(plain: Plain, size: Int) -> (List<List<List<Int>>>, Int) {
  var history = List<List<Outline>>()
  var row = List.filled_by(plain.size, symbol => Outline {
    fragments: Set.of(plain_fragments([symbol], size)),
    head: [symbol].first_items(size - 1),
    tail: [symbol].last_items(size - 1),
  })

  loop {
    if history.find(row) is some(again) {
      return (history.map(outlines => outlines[0].fragments.keys().sorted()), again)
    }

    history.push(row)
    row = plain.map(rule => {
      var whole = Outline {}
      for child in rule { whole = joined(whole, row[child], size) }
      whole
    })
  }
}

type PositiveSize = Int where 1 <= it <= 5

test "any generation has exactly the fragments of a plain model" (
  seed: u64,
  size: PositiveSize,
  late: u64,
) {
  plain = random_rules(seed)
  (listed, again) = fragments_until_they_repeat(plain, size)
  generation = each(Int(late >> 1), Int.max_value() - Int(late % 64))
  same = if generation < again {
    generation
  } else {
    again + (generation - again) % (listed.size - again)
  }

  expect rules_of(plain).generation(0, generation).fragments(size) == listed[same]
}

test "an infinite word has exactly the fragments of a plain model" (seed: u64, size: PositiveSize) {
  var plain = random_rules(seed)
  plain[0].insert(0, 0)
  word = rules_of(plain).infinite_word(0) catch :stops_growing { return }
  (listed, _) = fragments_until_they_repeat(plain, size)
  expect word.fragments(size)
    == Set.of(listed.flat_map(fragments => fragments)).into_list().sorted()
}

test "the fragments of a huge generation" {
  expect spelled(fibonacci().generation('A', Int.max_value()).fragments(3)) == "AAB ABA BAA BAB"
  both_sides = letters([('A', "LAR"), ('L', "L"), ('R', "R")]).generation('A', Int.max_value())
  expect spelled(both_sides.fragments(3)) == "ARR LAR LLA LLL RRR"
}

// The word has a symbol on each of twelve cycles, and only repeats after 7 trillion generations.
test "a huge generation doesn't wait for the word to repeat" {
  cycles = Cycles { first: 1, lengths: twelve_primes }
  word = rules_of([cycles.generation(0)].list() + cycles.rules()).generation(0, far)
  expected = cycles.generation(far - 1)
  expect word.slice(0, 12) == expected
  expect word.fragments(3) == plain_fragments(expected, 3)
}
