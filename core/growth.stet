// Works out how each symbol's generations grow, from the shape of the rules alone.

import ./components { Components }
import ./expansion { Steps, grown, grown_through }
import ./grammar { Grammar, Id }
import ./rates {
  Rate, are_rates, at_least_rate, at_most_polynomial, ceiling_scale, floor_scale, rate_at, rates_of,
}

// How the length of a symbol's generation n behaves as n rises.
pub type Growth =
  | vanishes(Int)    // This is the first generation that's empty.
  | bounded          // It's never empty, and never passes some length.
  | polynomial(Int)  // It stays within constant factors of n to this power, which is at least 1.
  | exponential

pub fn Growth.is_unbounded(self) -> Bool { self is :polynomial(_) | :exponential }

// Whether a child that grows like `child` goes on as its parent does. A symbol that vanishes is
// carried on by a child that lasts to the same end, and so is one generation nearer to it.
pub fn Growth.is_carried_on_by(self, child: Growth) -> Bool {
  if self is :vanishes(span) {
    child is :vanishes(left) and i128(left) + 1 == span
  } else {
    child == self
  }
}

// Whether a generation's length is what a class says, where `scale` is the constant factor.
pub spec fn Growth.admits(self, generation: Int, length: Int, scale: Int) -> Bool {
  scale >= 1 and match self {
    :vanishes(first) => (length == 0) == (first <= generation)
    :bounded => 1 <= length <= scale
    :polynomial(degree) => degree >= 1
      and length >= 1
      and (generation / scale).power(degree) <= length <= scale * (generation + 1).power(degree)
    :exponential => length >= Int(2).power(generation / scale)
  }
}

// Whether one constant factor serves for all of a symbol's generations.
pub spec fn Growth.is_true_of(self, rules: [List<Id>], symbol: Id) -> Bool {
  opaque
  any scale: Steps {
    every steps: Steps {
      if steps.count >= 0 {
        @admits(steps.count, grown(rules, [symbol], steps.count).size, scale.count)
      }
    }
  }
}

pub spec fn are_growths(rules: [List<Id>], growths: [Growth]) -> Bool {
  growths.size == rules.size
    and rules.size <= u32.max_value()
    and every symbol, growth in growths { growth.is_true_of(rules, Id(symbol)) }
}

// For each symbol, the first generation that's empty, or none if there's no such generation.
pub fn lifespans(grammar: Grammar) -> List<Int?> {
  claim are_lifespans(grammar.rules, result)

  var spans = List<Int?>.filled(grammar.rules.size, none)
  loop {
    invariant every span in spans {
      if span is some(n) { n <= spans.count(each => each is not none) }
    }

    decreases spans.count(span => span is none)

    spec unknown = spans.count(span => span is none)
    var is_settled = true
    for symbol, rule in grammar.rules {
      invariant every each, span in spans {
        if span is some(n) { vanishes_at(spans, grammar.rules[each], n) }
      }

      invariant every span in spans {
        if span is some(n) { n <= spans.count(each => each is not none) }
      }

      invariant spans.count(span => span is none) + (if is_settled { 0 } else { 1 }) <= unknown

      if spans[symbol] is none and word_lifespan(spans, rule) is some(longest) {
        spans[symbol] = longest + 1
        is_settled = false
      }
    }

    if is_settled { return spans }
  }
}

// The first generation of a word that's empty, or none unless each of its symbols has a span.
fn word_lifespan(spans: [Int?], symbols: [Id]) -> Int? {
  proved require every symbol in symbols { symbol < spans.size }
  claim if result is some(longest) {
    vanishes_at(spans, symbols, longest + 1)
  } else {
    lasts(spans, symbols)
  }

  var longest = 0
  for symbol in symbols { longest = max(longest, try spans[symbol]) }

  longest
}

// A symbol lasts if one of its children does, and otherwise outlives them by a generation.
pub spec fn are_lifespans(rules: [List<Id>], spans: [Int?]) -> Bool {
  spans.size == rules.size and every symbol, span in spans {
    if span is some(n) { vanishes_at(spans, rules[symbol], n) } else { lasts(spans, rules[symbol]) }
  }
}

spec fn lasts(spans: [Int?], rule: [Id]) -> Bool {
  any child in rule { child < spans.size and spans[child] is none }
}

spec fn vanishes_at(spans: [Int?], rule: [Id], generation: Int) -> Bool {
  generation >= 1
    and (every child in rule { is_gone(spans, child, generation - 1) })
    and (generation == 1 or any child in rule {
      child < spans.size and spans[child] is some(n) and n == generation - 1
    })
}

pub spec fn is_gone(spans: [Int?], symbol: Id, generation: Int) -> Bool {
  symbol < spans.size and spans[symbol] is some(span) and span <= generation
}

// A word is empty exactly when all of the symbols that it grew from have reached their lifespans.
pub proof fn empty_when_gone(rules: [List<Id>], spans: [Int?], word: [Id], steps: Int) {
  require are_lifespans(rules, spans), steps >= 0, every symbol in word { symbol < rules.size }
  require every rule in rules {
    every child in rule { child < rules.size }
  }

  claim (grown(rules, word, steps).size == 0)
    == every symbol in word { is_gone(spans, symbol, steps) }
  decreases (steps, word.size)

  if word.size > 0 and steps > 0 {
    last = word.size - 1
    grown_through(rules, word, last, steps)
    empty_when_gone(rules, spans, word[..last], steps)
    empty_when_gone(rules, spans, rules[word[last]], steps - 1)
  }
}

// Symbols that all lead to each other make up a component, and grow alike.
pub fn classify(grammar: Grammar) -> List<Growth> {
  claim are_lifespans(grammar.rules, result.map(lifespan_of))
  claim are_growths(grammar.rules, result)

  components = Components.of(grammar)
  rates = rates_of(grammar, components)
  spans = lifespans(grammar)
  List.filled_by(spans.size, symbol => {
    growth = class_of(spans[symbol], rates[components.labels[symbol]])
    proof class_is_true(grammar, components, rates, spans, Id(symbol), growth)
    growth
  })
}

fn class_of(span: Int?, rate: Rate) -> Growth {
  proved require rate.cycles >= 0

  if span is some(first) {
    :vanishes(first)
  } else if rate.doubles {
    :exponential
  } else if rate.cycles == 1 {
    :bounded
  } else {
    :polynomial(rate.cycles - 1)
  }
}

proof fn class_is_true(
  grammar: Grammar,
  components: Components,
  rates: [Rate],
  spans: [Int?],
  symbol: Id,
  growth: Growth,
) {
  spec rules = grammar.rules
  spec rate = rate_at(components, rates, symbol)

  require components.rules == rules,
    are_rates(components, rates),
    are_lifespans(rules, spans),
    symbol < rules.size
  require match growth {
    :vanishes(first) => spans[symbol] == first
    :bounded => spans[symbol] is none and not rate.doubles and rate.cycles == 1
    :polynomial(degree) =>
      spans[symbol] is none and not rate.doubles and rate.cycles != 1 and degree == rate.cycles - 1
    :exponential => spans[symbol] is none and rate.doubles
  }

  claim growth.is_true_of(rules, symbol)

  scale = Steps {
    count: max(1, max(ceiling_scale(components, symbol), floor_scale(components, rates, symbol))),
  }

  prove if spans[symbol] is none { rate.cycles >= 1 } by {
    late = components.labels[symbol] + 1
    empty_when_gone(rules, spans, [symbol], late)
    if not rate.doubles {
      at_most_polynomial(grammar, components, rates, symbol, late, scale.count)
    }
  }

  prove every steps: Steps {
    if steps.count >= 0 {
      growth.admits(steps.count, grown(rules, [symbol], steps.count).size, scale.count)
    }
  } by {
    if spans[symbol] is none {
      at_least_rate(components, rates, symbol, steps.count, scale.count)
      if not rate.doubles {
        at_most_polynomial(grammar, components, rates, symbol, steps.count, scale.count)
      }
    }
  }
}

pub spec fn lifespan_of(growth: Growth) -> Int? {
  if growth is :vanishes(span) { span } else { none }
}

pub spec fn never_vanishes(rules: [List<Id>], symbol: Id) -> Bool {
  opaque
  every steps: Steps { grown(rules, [symbol], steps.count).size > 0 }
}

// Whether only the symbols that are said to vanish ever do.
pub spec fn show_vanishing(growths: [Growth], rules: [List<Id>]) -> Bool {
  growths.size == rules.size and rules.size <= u32.max_value() and every symbol, growth in growths {
    growth is :vanishes(_) or never_vanishes(rules, Id(symbol))
  }
}
