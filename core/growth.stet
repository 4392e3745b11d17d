// Works out how each symbol's generations grow, from the shape of the rules alone.

import graph { Graph }
import ./grammar { Grammar, Id }

// How the length of a symbol's generation n behaves as n rises.
pub type Growth =
  | vanishes(Int)    // This is the first generation that's empty.
  | bounded          // It's never empty, and never passes some length.
  | polynomial(Int)  // It stays within constant factors of n to this power, which is at least 1.
  | exponential

// For each symbol, the first generation that's empty, or none if there's no such generation.
pub fn lifespans(grammar: Grammar) -> List<Int?> {
  var spans = List<Int?>.filled(grammar.rules.size, none)
  loop {
    var is_settled = true
    for symbol, rule in grammar.rules {
      if spans[symbol] is none and longest_lifespan(spans, rule) is some(longest) {
        spans[symbol] = longest + 1
        is_settled = false
      }
    }

    if is_settled { return spans }
  }
}

fn longest_lifespan(spans: [Int?], symbols: [Id]) -> Int? {
  var longest = 0
  for symbol in symbols { longest = max(longest, try spans[symbol]) }
  longest
}

// Symbols that all lead to each other make up a component, and grow alike.
pub fn classify(grammar: Grammar) -> List<Growth> {
  components = graph_of(grammar).strongly_connected_components()

  // A component comes after every other that it leads to.
  var rates = List<Rate>()
  for component in 0..components.count {
    rates.push(rate_of(grammar, components.members(component), components.labels, rates))
  }

  spans = lifespans(grammar)
  List.filled_by(spans.size, symbol => {
    if spans[symbol] is some(span) { return Growth.vanishes(span) }
    rate = rates[components.labels[symbol]]
    if rate.doubles {
      :exponential
    } else if rate.cycles == 1 {
      :bounded
    } else {
      :polynomial(rate.cycles - 1)
    }
  })
}

// `doubles` is whether a component leads to a symbol that comes back as two copies of itself.
// `cycles` is the most cycles on one path from it. Each cycle feeds the next for ever, and so adds
// 1 to the degree.
type Rate { doubles: Bool, cycles: Int }

fn rate_of(grammar: Grammar, members: [Id], labels: [u32], earlier: [Rate]) -> Rate {
  var doubles = false, cycles = 0, inner_edges = 0
  for member in members {
    for child in grammar.rules[member] {
      if labels[child] == labels[member] {
        inner_edges += 1
      } else {
        doubles = doubles or earlier[labels[child]].doubles
        cycles = max(cycles, earlier[labels[child]].cycles)
      }
    }
  }

  // A plain cycle has as many edges as members, and any more make a second way around.
  Rate { doubles: doubles or inner_edges > members.size, cycles: cycles + min(inner_edges, 1) }
}

fn graph_of(grammar: Grammar) -> Graph { Graph.of_u32_lists(grammar.rules) }
