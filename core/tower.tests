// A real table only stops early at about a gigabyte, so these give it a lower limit.
// test/tall_table.stet reaches the real one.

import random
import ./grammar { grammar_of, ids }
import ./growth { classify }
import ../support/samples { Plain }
import ../tests/model { generations_from, random_rules, random_start }

fn tower_of(
  plain: Plain,
  generation: Int,
  max_height: Int,
  stops_when_full: Bool = false,
  start: [Int] = [0],
) -> Tower {
  require plain.size > 0, generation >= 0

  grammar = grammar_of(plain)
  build(grammar, classify(grammar), ids(start), generation, max_height, stops_when_full)
}

// The first leap is of one generation too, so this may be one too many.
fn table_height(tower: Tower) -> Int { tower.powers.count(power => power == 0) }

test "a table is tall enough for small rules, and about a gigabyte for large ones" {
  expect max_table_height(each(1, 6, 1000)) > 64 * 1000
  expect max_table_height(10_000) * 10_000 * 8 == 1_073_680_000
  expect max_table_height(1_000_000) == 1000
}

// A Thue-Morse symbol is the parity of the ones in its position.
test "leaps read an exponential word from a table of any height" (number: u64) {
  position = Int(number >> 1)
  max_height = each(0, 1, 7, 40)
  tower = tower_of([[0, 1], [1, 0]], each(64, 65, 1001, Int.max_value()), max_height)
  expect table_height(tower) <= max_height + 1
  expect tower.slice(position, 1) == [Id(position.count_ones() % 2)]
  pairs = u64(position / 2)
  expect tower.prefix_counts(position - position % 2) == [pairs, pairs]
}

test "a table that stops early gives the answers of one that doesn't" (seed: u64, late: u64) {
  plain = random_rules(seed)
  var rng = random.new(seed)
  generation = each(rng.below(200), Int(late >> 1))
  whole = tower_of(plain, generation, Int.max_value())
  stopped = tower_of(plain, generation, each(0, rng.below(64)))
  expect stopped.length() == whole.length()

  length = Int.of(whole.length()) else Int.max_value()
  to = length - rng.below(max(1, length))
  from = max(0, to - 30)
  expect stopped.slice(from, to - from) == whole.slice(from, to - from)
  expect stopped.prefix_counts(to) == whole.prefix_counts(to)
}

// Symbol 0 becomes 0 1, and the others are a cycle of 20 that doubles once each time around.
test "an infinite word that doubles slowly has every position, though its table stops" {
  var plain: Plain = [[0, 1]]
  for symbol in 1..=20 {
    plain.push(if symbol < 20 { [symbol + 1] } else { [1, 1] })
  }

  whole = tower_of(plain, Int.max_value(), Int.max_value(), stops_when_full: true)
  max_height = each(0, 19, 100, 1000)
  stopped = tower_of(plain, Int.max_value(), max_height, stops_when_full: true)
  expect table_height(stopped) <= max_height + 1 < table_height(whole)

  from = each(0, 1_000_000, Int.max_value() - 50)
  expect stopped.slice(from, 51) == whole.slice(from, 51)
  expect stopped.prefix_counts(from) == whole.prefix_counts(from)
}

test "a tower of a list gives its full expansion, from a table of any height" (seed: u64) {
  plain = random_rules(seed)
  start = random_start(plain, seed)
  var rng = random.new(seed)
  for generation, word in generations_from(plain, start, 12) {
    tower = tower_of(plain, generation, rng.below(13), start: start)
    expect tower.length() == word.size

    from = rng.below(word.size + 1)
    size = rng.below(word.size - from + 1)
    expect tower.slice(from, size) == ids(word[from..from + size])
    expect tower.prefix_counts(from)
      == List.filled_by(plain.size, symbol => u64(word[..from].count(other => other == symbol)))
  }
}
