import substitution { Length }
import ./model { exact_lengths, random_rules }
import ../support/samples { doubling_then_vanishing, fibonacci, letters, rules_of }

test "the Fibonacci word's lengths are exact until they no longer fit" {
  expect fibonacci().generation('A', 0).length() == :exactly(1)
  expect fibonacci().generation('A', 5).length() == :exactly(13)
  expect fibonacci().generation('A', 90).length() == :exactly(7_540_113_804_746_346_429)
  expect fibonacci().generation('A', each(91, 92, 93, 1000)).length() == :too_large
}

test "the largest Int is a length, and one more isn't" {
  rules = letters([('A', "AB"), ('B', "BB"), ('C', "CDD"), ('D', "DD")])
  expect rules.generation('C', 62).length() == :exactly(Int.max_value())
  expect rules.generation('A', 63).length() == :too_large
  expect rules.generation('B', 64).length() == :too_large
}

test "a length that was too large is exact again once the word shrinks" {
  rules = rules_of(doubling_then_vanishing() + [[0, 72], [72]])
  expect rules.generation(71, 71).length() == :too_large
  expect rules.generation(71, 72).length() == :exactly(1)
}

test "a generation needs a known start, and can't be negative" {
  expect fibonacci().generation('C', 1) fails :unknown_start
  expect fibonacci().generation('A', -1) fails :negative_generation
}

test "lengths match sums that can't overflow" (seed: u64, generation: u8) {
  plain = random_rules(seed)
  last = 3 * Int(generation)
  for symbol, exact in exact_lengths(plain, last)[last] {
    expected: Length = if exact.to_integer().to_int() is some(n) { :exactly(n) } else { :too_large }
    expect rules_of(plain).generation(symbol, last).length() == expected
  }
}
