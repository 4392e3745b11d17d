// Asks about rules whose table reaches its real limit, of about a gigabyte, long before their
// exponential symbols are too long to measure. Leaps then have to do the rest.

import substitution { Rules }

const cycle = 10_000

fn confirm(is_right: Bool, what: Str) {
  if not is_right { panic("wrong: {what}") }
}

// These are the Thue-Morse rules, slowed down so that a word only doubles once in `cycle`
// generations. Symbol 2p + b is the bit b in phase p.
fn slow_thue_morse() -> Rules<Int> {
  Rules.new(List.filled_by(2 * cycle, symbol => {
    bit = symbol % 2
    replacement: List<Int> = if symbol < 2 * cycle - 2 { [symbol + 2] } else { [bit, 1 - bit] }
    (symbol, replacement)
  }))
}

fn main() {
  rules = slow_thue_morse()
  confirm(rules.growth(0) == :exponential, "the growth")
  confirm(rules.generation(0, 62 * cycle + 5).length() == :exactly(1 << 62), "an exact length")

  for generation in [63 * cycle + 5, 1_000_000_000_000_001_234] {
    word = rules.generation(0, generation)
    confirm(word.length() == :too_large, "a length that's too large")

    // A Thue-Morse bit is the parity of the ones in its position.
    zero = 2 * (generation % cycle)
    for from in [0, 1_000_000_000_000_000_000, Int.max_value() - 21] {
      expected = List.filled_by(20, at => zero + (from + at).count_ones() % 2)
      confirm(word.slice(from, from + 20) == expected, "the slice from {from}")
      confirm(word.count(zero, 0, from) == from / 2, "the count up to {from}")
    }
  }
}
