// Why a symbol grows no faster than its rate says.

part of rates

// No rule is longer than a List can be. A tighter number would only give a smaller constant factor.
spec fn widest() -> Int { 1 << 48 }

// A limit on a generation's length, apart from a constant factor. A symbol that leads to no cycle
// is gone once it has had time to pass through every earlier component.
spec fn shape(label: Int, cycles: Int, generation: Int) -> Int {
  if cycles <= 0 {
    if generation <= label { 1 } else { 0 }
  } else if cycles == 1 {
    min(generation, label) + 1
  } else {
    (label + 1) * (generation + 1).power(cycles - 1)
  }
}

spec fn ceiling(label: Int, cycles: Int, generation: Int) -> Int {
  opaque
  if label < 0 { 0 } else { widest().power(label) * shape(label, cycles, generation) }
}

proof fn shape_rises(label: Int, cycles: Int, generation: Int, high_label: Int, high_cycles: Int) {
  require 0 <= label <= high_label, cycles <= high_cycles, generation >= 0
  claim 0 <= shape(label, cycles, generation) <= shape(high_label, high_cycles, generation)
}

proof fn products_rise(a: Int, b: Int, high_a: Int, high_b: Int) {
  require 0 <= a <= high_a, 0 <= b <= high_b
  claim 0 <= a * b <= high_a * high_b
}

proof fn ceiling_rises(
  label: Int,
  cycles: Int,
  generation: Int,
  high_label: Int,
  high_cycles: Int,
) {
  require label <= high_label, cycles <= high_cycles, generation >= 0
  claim 0 <= ceiling(label, cycles, generation) <= ceiling(high_label, high_cycles, generation)

  if label >= 0 {
    shape_rises(label, cycles, generation, high_label, high_cycles)
    power_grows_with_exponent(widest(), label, high_label)
  }
}

proof fn shape_step(label: Int, cycles: Int, inner: Int, generation: Int) {
  require label >= 0, 0 <= inner <= 1, inner <= cycles, generation >= 0

  spec outer = if label == 0 { 0 } else { shape(label - 1, cycles - inner, generation) }
  claim inner * shape(label, cycles, generation) + outer <= shape(label, cycles, generation + 1)

  if cycles >= 2 {
    power_grows_with_base(generation + 1, generation + 2, cycles - 2)
  }
}

proof fn ceiling_step(label: Int, cycles: Int, inner: Int, generation: Int) {
  require label >= 0, 0 <= inner <= 1, inner <= cycles, generation >= 0
  claim inner * ceiling(label, cycles, generation)
      + widest() * ceiling(label - 1, cycles - inner, generation)
    <= ceiling(label, cycles, generation + 1)

  outer = if label == 0 { 0 } else { shape(label - 1, cycles - inner, generation) }
  weight = widest().power(label)
  shape_step(label, cycles, inner, generation)
  prove widest() * ceiling(label - 1, cycles - inner, generation) == weight * outer
  prove weight * (inner * shape(label, cycles, generation) + outer)
    <= weight * shape(label, cycles, generation + 1)
}

// A word's length, given a limit for its symbols in one component and another for the rest.
proof fn word_below(
  rules: [List<Id>],
  labels: [u32],
  word: [Id],
  label: Int,
  steps: Int,
  inner: Int,
  outer: Int,
) {
  require outer >= 0,
    every symbol in word {
      symbol < labels.size
        and grown(rules, [symbol], steps).size
          <= if labels[symbol] == label { inner } else { outer }
    }

  claim grown(rules, word, steps).size
    <= inner_count(labels, word, label) * inner + word.size * outer
  decreases word.size

  grown_nothing(rules, steps)
  if word.size > 0 {
    word_below(rules, labels, word[..word.size - 1], label, steps, inner, outer)
    grown_through(rules, word, word.size - 1, steps)
  }
}

proof fn below_ceiling(
  grammar: Grammar,
  components: Components,
  rates: [Rate],
  symbol: Id,
  generation: Int,
) {
  spec rate = rate_at(components, rates, symbol)

  require components.rules == grammar.rules,
    are_rates(components, rates),
    symbol < grammar.rules.size,
    generation >= 0,
    not rate.doubles

  spec label = Int(components.labels[symbol])
  claim grown(grammar.rules, [symbol], generation).size <= ceiling(label, rate.cycles, generation)

  decreases generation

  if generation > 0 {
    rule = grammar.rules[symbol]
    inner = inner_count(components.labels, rule, label)
    own = ceiling(label, rate.cycles, generation - 1)
    outer = ceiling(label - 1, rate.cycles - inner, generation - 1)
    prove rate.allows(components.labels, rates[..label], rule, label)
    prove every child in rule {
      grown(grammar.rules, [child], generation - 1).size
        <= if components.labels[child] == label { own } else { outer }
    } by {
      if components.labels[child] != label {
        ceiling_rises(
          components.labels[child],
          rate_at(components, rates, child).cycles,
          generation - 1,
          label - 1,
          rate.cycles - inner,
        )
      }

      below_ceiling(grammar, components, rates, child, generation - 1)
    }

    word_below(grammar.rules, components.labels, rule, label, generation - 1, own, outer)
    ceiling_step(label, rate.cycles, inner, generation - 1)
  }
}

// The constant factor in the limits below.
pub spec fn ceiling_scale(components: Components, symbol: Id) -> Int {
  label = Int(components.labels.get(symbol) else 0)
  widest().power(label) * (label + 1)
}

// Without a doubling, a symbol with no cycles vanishes, and each cycle after the first adds at most
// 1 to the degree.
pub proof fn at_most_polynomial(
  grammar: Grammar,
  components: Components,
  rates: [Rate],
  symbol: Id,
  generation: Int,
  scale: Int,
) {
  spec rate = rate_at(components, rates, symbol)

  require components.rules == grammar.rules,
    are_rates(components, rates),
    symbol < grammar.rules.size,
    generation >= 0,
    not rate.doubles,
    scale >= ceiling_scale(components, symbol)

  spec length = grown(grammar.rules, [symbol], generation).size
  claim if rate.cycles <= 0 and generation > components.labels[symbol] { length == 0 }
  claim length <= scale * (generation + 1).power(rate.cycles - 1)

  label = Int(components.labels[symbol])
  below_ceiling(grammar, components, rates, symbol, generation)
  power = (generation + 1).power(rate.cycles - 1)
  products_rise(
    widest().power(label),
    shape(label, rate.cycles, generation),
    widest().power(label),
    (label + 1) * power,
  )
}
