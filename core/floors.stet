// Why a symbol grows no slower than its rate says. Within a round, each symbol has a descendant
// that either leads to an earlier component with the same rate, or splits in two.

part of rates

// Enough generations to reach any member of a component, and then its children.
spec fn round(components: Components) -> Int { 2 * components.labels.size + 1 }

// The least length after a number of splits, each of which adds a part with one degree less.
spec fn heap(degree: Int, splits: Int) -> Int {
  claim result >= 1
  decreases splits

  if degree <= 0 or splits <= 0 {
    1
  } else {
    heap(degree, splits - 1) + heap(degree - 1, splits - 1)
  }
}

proof fn heap_rises(degree: Int, splits: Int, more: Int) {
  require more >= 0, splits >= 0
  claim heap(degree, splits + more) >= heap(degree, splits)
  decreases more

  if more > 0 { heap_rises(degree, splits, more - 1) }
}

proof fn heap_gains(degree: Int, splits: Int, more: Int) {
  require degree >= 1, splits >= 0, more >= 0
  claim heap(degree, splits + more) >= more * heap(degree - 1, splits)
  decreases more

  if more > 0 {
    heap_gains(degree, splits, more - 1)
    heap_rises(degree - 1, splits, more - 1)
  }
}

proof fn heap_is_polynomial(degree: Int, base: Int) {
  require degree >= 0, base >= 0
  claim heap(degree, degree * base) >= base.power(degree)
  decreases degree

  if degree > 0 {
    heap_is_polynomial(degree - 1, base)
    heap_gains(degree, (degree - 1) * base, base)
  }
}

// A symbol is at least as long as what the rule of any member of its component has grown to.
proof fn through_member(components: Components, symbol: Id, member: Id, generation: Int) {
  spec rules = components.rules

  require symbol < rules.size,
    member < rules.size,
    components.labels[symbol] == components.labels[member]

  spec delay = delay_of(components, symbol, member)
  claim 1 <= delay <= round(components)
  claim if generation >= delay {
    grown(rules, [symbol], generation).size >= grown(rules, rules[member], generation - delay).size
  }

  claim if 0 <= generation < delay { grown(rules, [symbol], generation).size > 0 }

  if generation >= delay {
    grown_has(rules, grown(rules, [symbol], delay - 1), member, generation - delay + 1)
  } else if generation >= 0 {
    grown_twice(rules, [symbol], generation, delay - 1 - generation)
    grown_nothing(rules, delay - 1 - generation)
  }
}

spec fn delay_of(components: Components, symbol: Id, member: Id) -> Int {
  distance(components.rules, symbol, member, 2 * components.labels.size) + 1
}

// A word's length, given a least length for its symbols in one component, and one other symbol.
proof fn word_above(
  rules: [List<Id>],
  labels: [u32],
  word: [Id],
  label: Int,
  steps: Int,
  least: Int,
  other: Id,
) {
  require least >= 0,
    every symbol in word {
      symbol < labels.size
        and if labels[symbol] == label { grown(rules, [symbol], steps).size >= least } else { true }
    }

  spec extra = if word.has(other) and labels[other] != label {
    grown(rules, [other], steps).size
  } else {
    0
  }

  claim grown(rules, word, steps).size >= inner_count(labels, word, label) * least + extra

  decreases word.size

  if word.size > 0 {
    word_above(rules, labels, word[..word.size - 1], label, steps, least, other)
    grown_through(rules, word, word.size - 1, steps)
  }
}

// Each round makes one split or goes to an earlier component.
spec fn has_time(components: Components, symbol: Id, splits: Int, generation: Int) -> Bool {
  generation >= 0
    and (splits <= 0
      or generation >= (splits + (components.labels.get(symbol) else 0)) * round(components))
}

proof fn still_has_time(
  components: Components,
  symbol: Id,
  child: Id,
  splits: Int,
  generation: Int,
  delay: Int,
) {
  spec labels = components.labels

  require symbol < labels.size,
    child < labels.size,
    labels[child] <= labels[symbol],
    has_time(components, symbol, splits, generation),
    delay <= round(components),
    splits > 0 or generation >= delay

  claim generation >= delay and has_time(components, child, splits - 1, generation - delay)
  claim if labels[child] < labels[symbol] {
    has_time(components, child, splits, generation - delay)
  }
}

proof fn above_heap(
  components: Components,
  rates: [Rate],
  symbol: Id,
  splits: Int,
  generation: Int,
) {
  spec rules = components.rules
  spec rate = rate_at(components, rates, symbol)

  require are_rates(components, rates),
    symbol < rules.size,
    rate.cycles >= 1,
    has_time(components, symbol, splits, generation)

  claim grown(rules, [symbol], generation).size >= heap(rate.cycles - 1, splits)

  decreases generation

  labels = components.labels
  label = Int(labels[symbol])
  earlier = rates[..label]
  if components.members[label].first_where(
    each => has_cycles(labels, earlier, rules[each], label, rate.cycles)
  ) is some(member) {
    through_member(components, symbol, member, generation)
    delay = delay_of(components, symbol, member)
    if splits > 0 or generation >= delay {
      rule = rules[member]
      steps = generation - delay
      least = heap(rate.cycles - 1, splits - 1)
      prove every child in rule {
        if labels[child] == label { grown(rules, [child], steps).size >= least }
      } by {
        above_heap(components, rates, child, splits - 1, steps)
      }

      inner = inner_count(labels, rule, label)
      fed = rate.cycles - min(inner, 1)
      feeder = rule.first_where(
        each => outer_rate(labels, earlier, each, label) is some(outer) and outer.cycles == fed
      ) else symbol
      word_above(rules, labels, rule, label, steps, least, feeder)
      if fed > 0 {
        prove rule.has(feeder)
          and labels[feeder] < label
          and rate_at(components, rates, feeder).cycles == fed
        above_heap(components, rates, feeder, splits - min(inner, 1), steps)
      }
    }
  }
}

proof fn above_power(
  components: Components,
  rates: [Rate],
  symbol: Id,
  splits: Int,
  generation: Int,
) {
  spec rules = components.rules
  spec rate = rate_at(components, rates, symbol)

  require are_rates(components, rates),
    symbol < rules.size,
    rate.doubles,
    has_time(components, symbol, splits, generation)

  claim grown(rules, [symbol], generation).size >= Int(2).power(splits)

  decreases generation

  labels = components.labels
  label = Int(labels[symbol])
  earlier = rates[..label]
  if splits <= 0 {
    above_heap(components, rates, symbol, splits, generation)
  } else if components.members[label].first_where(
    each => is_doubling(labels, earlier, rules[each], label)
  ) is some(member) {
    through_member(components, symbol, member, generation)
    delay = delay_of(components, symbol, member)
    rule = rules[member]
    steps = generation - delay
    if rule.first_where(
      each => outer_rate(labels, earlier, each, label) is some(outer) and outer.doubles
    ) is some(feeder) {
      still_has_time(components, symbol, feeder, splits, generation, delay)
      above_power(components, rates, feeder, splits, steps)
      grown_has(rules, rule, feeder, steps)
    } else {
      half = Int(2).power(splits - 1)
      prove every child in rule {
        if labels[child] == label { grown(rules, [child], steps).size >= half }
      } by {
        above_power(components, rates, child, splits - 1, steps)
      }

      word_above(rules, labels, rule, label, steps, half, symbol)
      products_rise(2, half, inner_count(labels, rule, label), half)
    }
  }
}

// The constant factor in the limits below.
pub spec fn floor_scale(components: Components, rates: [Rate], symbol: Id) -> Int {
  (max(1, rate_at(components, rates, symbol).cycles) + (components.labels.get(symbol) else 0))
    * round(components)
}

// Each cycle after the first adds at least 1 to the degree, and a doubling makes growth
// exponential.
pub proof fn at_least_rate(
  components: Components,
  rates: [Rate],
  symbol: Id,
  generation: Int,
  scale: Int,
) {
  spec rate = rate_at(components, rates, symbol)

  require are_rates(components, rates),
    symbol < components.rules.size,
    generation >= 0,
    rate.cycles >= 1,
    scale >= floor_scale(components, rates, symbol),
    scale >= 1

  spec length = grown(components.rules, [symbol], generation).size
  claim length >= (generation / scale).power(rate.cycles - 1)
  claim if rate.doubles { length >= Int(2).power(generation / scale) }

  base = generation / scale
  degree = rate.cycles - 1
  above_heap(components, rates, symbol, degree * base, generation)
  heap_is_polynomial(degree, base)
  if rate.doubles { above_power(components, rates, symbol, base, generation) }
}
