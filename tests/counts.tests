import random
import ./model { generations, random_rules }
import ../support/samples { doubling_then_vanishing, fibonacci, rules_of }

test "a whole Fibonacci generation has Fibonacci numbers of each symbol" {
  word = fibonacci().generation('A', 90)
  counts = word.counts(0, 7_540_113_804_746_346_429)
  expect counts
    == Map.of_pairs([('A', 4_660_046_610_375_530_309), ('B', 2_880_067_194_370_816_120)])
}

test "a symbol that doesn't occur is counted as 0" {
  word = fibonacci().generation('A', 5)
  expect word.counts(2, 4) == Map.of_pairs([('A', 2), ('B', 0)])
  expect word.count('A', 13, 13) == 0 and word.count('?', 0, 13) == 0
}

test "a range outside the word is refused" {
  word = fibonacci().generation('A', 5)
  (from, to) = each((-1, 2), (3, 2), (0, 14), (Int.min_value(), Int.max_value()))
  expect word.count(each('A', '?'), from, to) fails :out_of_range
  expect word.counts(from, to) fails :out_of_range
}

test "the largest range is counted without overflow" {
  expect rules_of([[0, 0]]).generation(0, 70).count(0, 0, Int.max_value()) == Int.max_value()
}

test "counts are right even if more symbols vanish on the way than a number can hold" {
  counts =
    rules_of(doubling_then_vanishing() + [[0, 72, 0, 72], [72]]).generation(71, 80).counts(0, 2)
  expect counts.get(72) == 2 and counts.values().sum() == 2
}

test "counts match full expansion" (seed: u64) {
  plain = random_rules(seed)
  var rng = random.new(seed)
  start = rng.below(plain.size)
  for generation, expected in generations(plain, start, 12) {
    word = rules_of(plain).generation(start, generation)
    from = rng.below(expected.size + 1)
    to = from + rng.below(expected.size - from + 1)
    for symbol in 0..plain.size {
      expect word.count(symbol, from, to) == expected[from..to].count(it => it == symbol)
      expect word.counts(0, expected.size).get(symbol) == expected.count(it => it == symbol)
    }
  }
}
