// Works out how each symbol's generations grow, from the shape of the rules alone.

import ./components { Components }
import ./expansion { grown, grown_through }
import ./grammar { Grammar, Id }
import ./rates { rates_of }

// How the length of a symbol's generation n behaves as n rises.
pub type Growth =
  | vanishes(Int)    // This is the first generation that's empty.
  | bounded          // It's never empty, and never passes some length.
  | polynomial(Int)  // It stays within constant factors of n to this power, which is at least 1.
  | exponential

// For each symbol, the first generation that's empty, or none if there's no such generation.
pub fn lifespans(grammar: Grammar) -> List<Int?> {
  claim are_lifespans(grammar.rules, result)

  var spans = List<Int?>.filled(grammar.rules.size, none)
  loop {
    var is_settled = true
    for symbol, rule in grammar.rules {
      invariant every each, span in spans {
        if span is some(n) { vanishes_at(spans, grammar.rules[each], n) }
      }

      if spans[symbol] is none and longest_lifespan(spans, rule) is some(longest) {
        spans[symbol] = longest + 1
        is_settled = false
      }
    }

    if is_settled { return spans }
  }
}

fn longest_lifespan(spans: [Int?], symbols: [Id]) -> Int? {
  claim if result is some(longest) {
    vanishes_at(spans, symbols, longest + 1)
  } else {
    lasts(spans, symbols)
  }

  var longest = 0
  for symbol in symbols { longest = max(longest, try spans[symbol]) }

  longest
}

// A symbol lasts if one of its children does, and otherwise outlives them by a generation.
pub spec fn are_lifespans(rules: [List<Id>], spans: [Int?]) -> Bool {
  spans.size == rules.size and every symbol, span in spans {
    if span is some(n) { vanishes_at(spans, rules[symbol], n) } else { lasts(spans, rules[symbol]) }
  }
}

spec fn lasts(spans: [Int?], rule: [Id]) -> Bool {
  any child in rule { child < spans.size and spans[child] is none }
}

spec fn vanishes_at(spans: [Int?], rule: [Id], generation: Int) -> Bool {
  generation >= 1
    and (every child in rule { is_gone(spans, child, generation - 1) })
    and (generation == 1 or any child in rule {
      child < spans.size and spans[child] is some(n) and n == generation - 1
    })
}

pub spec fn is_gone(spans: [Int?], symbol: Id, generation: Int) -> Bool {
  symbol < spans.size and spans[symbol] is some(span) and span <= generation
}

// A word is empty exactly when all of the symbols that it grew from have reached their lifespans.
pub proof fn empty_when_gone(rules: [List<Id>], spans: [Int?], word: [Id], steps: Int) {
  require are_lifespans(rules, spans), steps >= 0, every symbol in word { symbol < rules.size }
  require every rule in rules {
    every child in rule { child < rules.size }
  }

  claim (grown(rules, word, steps).size == 0)
    == every symbol in word { is_gone(spans, symbol, steps) }
  decreases (steps, word.size)

  if word.size > 0 and steps > 0 {
    last = word.size - 1
    grown_through(rules, word, last, steps)
    empty_when_gone(rules, spans, word[..last], steps)
    empty_when_gone(rules, spans, rules[word[last]], steps - 1)
  }
}

// Symbols that all lead to each other make up a component, and grow alike.
pub fn classify(grammar: Grammar) -> List<Growth> {
  claim are_lifespans(grammar.rules, result.map(lifespan_of))

  components = Components.of(grammar)
  rates = rates_of(grammar, components)
  spans = lifespans(grammar)
  List.filled_by(spans.size, symbol => {
    if spans[symbol] is some(span) { return Growth.vanishes(span) }
    rate = rates[components.labels[symbol]]
    if rate.doubles {
      :exponential
    } else if rate.cycles == 1 {
      :bounded
    } else {
      :polynomial(rate.cycles - 1)
    }
  })
}

pub spec fn lifespan_of(growth: Growth) -> Int? {
  if growth is :vanishes(span) { span } else { none }
}
