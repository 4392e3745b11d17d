import big { Nat }
import ./model { generations, random_rules }
import ../support/samples { fibonacci, letters, rules_of }

test "a word is refused unless each generation begins with the one before" {
  expect fibonacci().infinite_word('B') fails :not_a_prefix
  expect letters([('A', "BA"), ('B', "B")]).infinite_word('A') fails :not_a_prefix
  expect letters([('A', "")]).infinite_word('A') fails :not_a_prefix
  expect fibonacci().infinite_word('C') fails :unknown_start
}

test "a word is refused if it stops growing, even after a while" {
  expect letters([('A', "A")]).infinite_word('A') fails :stops_growing
  expect letters([('A', "AB"), ('B', "CC"), ('C', "")]).infinite_word('A') fails :stops_growing
}

// The first n symbols have floor((n + 1) / phi) As, which is (sqrt(5 m^2) - m) / 2 for m = n + 1.
test "the Fibonacci word follows the golden ratio" (number: u64) {
  n = Int(number >> 1)
  m = Nat.from_u64(u64(n) + 1)
  root = m.mul(m).mul(Nat.from_u64(5)).sqrt()
  word = fibonacci().infinite_word('A')
  expect word.length() == :infinite
  expect Nat.from_u64(u64(word.count('A', 0, n))) == root.checked_sub(m)?.shr(1)
}

test "the slowest word has every position" {
  word = letters([('A', "AB"), ('B', "B")]).infinite_word('A')
  expect word.at(0) == 'A' and word.at(Int.max_value()) == 'B'
  expect word.count('B', 0, Int.max_value()) == Int.max_value() - 1
}

// The word is A B BC BCC BCCC and so on, which has a B after each triangular number.
test "a quadratic word marks the triangular numbers" (number: u32) {
  n = max(2, Int(number) + 1)  // The triangle of 2^32 is the last that's a position.
  triangle = Int(i128(n) * (n - 1) / 2)
  word = letters([('A', "AB"), ('B', "BC"), ('C', "C")]).infinite_word('A')
  expect word.at(triangle + 1) == 'B' and word.at(triangle + 2) == 'C'
  expect word.count('B', 0, triangle + 1) == n - 1
}

test "a word is offered exactly when its generations extend each other" (seed: u64) {
  var plain = random_rules(seed)
  if each(true, false) { plain[0].insert(0, 0) }
  words = generations(plain, 0, 150)
  var is_growing = true
  for n in 1..words.size {
    is_growing = is_growing and words[n].starts_with(words[n - 1]) and words[n] != words[n - 1]
  }

  word = rules_of(plain).infinite_word(0) catch _ {
    expect not is_growing
    return
  }

  expect is_growing
  last = words[words.size - 1]
  expect word.slice(0, last.size) == last
  expect word.count(0, 0, last.size) == last.count(symbol => symbol == 0)
  expect word.at(Int.max_value()) < plain.size
}
