// Asks about rules whose table reaches its real limit, of about a gigabyte, long before their
// exponential symbols are too long to measure. Leaps then have to do the rest.

import substitution { Rules }
import ../support/checks { confirm }
import ../support/samples { far }

const cycle = 10_000
const feeder = 2 * cycle

// These are the Thue-Morse rules, slowed down so that a word only doubles once in `cycle`
// generations. Symbol 2p + b is the bit b in phase p.
// The symbol `feeder` adds one more such word in each generation.
fn slow_thue_morse() -> Rules<Int> {
  Rules.new(List.filled_by(2 * cycle + 1, symbol => {
    if symbol == feeder { return (feeder, [feeder, 0].list()) }
    bit = symbol % 2
    replacement: List<Int> = if symbol < 2 * cycle - 2 { [symbol + 2] } else { [bit, 1 - bit] }
    (symbol, replacement)
  }))
}

fn ask_of_slow_thue_morse() {
  rules = slow_thue_morse()
  confirm(rules.growth(0) == :exponential, "the growth")
  confirm(rules.generation(0, 62 * cycle + 5).length() == :exactly(1 << 62), "an exact length")

  for generation in [63 * cycle + 5, 1_000_000_000_000_001_234] {
    word = rules.generation(0, generation)
    confirm(word.length() == :too_large, "a length that's too large")

    // A Thue-Morse bit is the parity of the ones in its position.
    zero = 2 * (generation % cycle)
    for from in [0, far, Int.max_value() - 21] {
      expected = List.filled_by(20, at => zero + (from + at).count_ones() % 2)
      confirm(word.slice(from, from + 20) == expected, "the slice from {from}")
      counts = word.counts(0, from)
      confirm(
        counts.get(zero) == from / 2 and counts.values().sum() == from,
        "the counts to {from}",
      )
    }
  }
}

// After the feeder come generations 0, 1, 2 and so on of symbol 0.
fn ask_of_infinite_word() {
  word = slow_thue_morse().infinite_word(feeder)
  doublings = 49
  phase = 1234
  from = 1 + cycle * ((1 << doublings) - 1) + phase * (1 << doublings)
  expected = List.filled_by(20, at => 2 * phase + at.count_ones() % 2)
  confirm(word.slice(from, from + 20) == expected, "a slice of an infinite word")
  confirm(word.fragments(1).size == 2 * cycle + 1, "the symbols of an infinite word")
}

// Each symbol becomes the next, and the last becomes 0 1. So 0 leads to every symbol at once, and
// its generation n is generation n - size followed by generation n - size + 1.
fn ask_of_mixing_cycle(size: Int, generation: Int, position: Int) {
  rules = Rules.new(List.filled_by(size, symbol => {
    replacement: List<Int> = if symbol < size - 1 { [symbol + 1] } else { [0, 1] }
    (symbol, replacement)
  }))

  // The late generation begins with this one, which is long enough.
  var early = generation % size + 70 * size
  var lengths = List.filled(size, i128(1))
  for n in size..early { lengths.push(lengths[n - size] + lengths[n - size + 1]) }

  var skip = i128(position)
  while early >= size {
    early -= size
    if skip >= lengths[early] {
      skip -= lengths[early]
      early += 1
    }
  }

  confirm(rules.generation(0, generation).at(position) == early, "a symbol of a mixing cycle")
}

fn main() {
  ask_of_slow_thue_morse()
  ask_of_infinite_word()

  // This is about the smallest such cycle whose table stops.
  ask_of_mixing_cycle(1500, generation: far, position: 987_654_321_987_654_321)
}
