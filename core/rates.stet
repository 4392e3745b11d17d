// Reads how fast each component grows off the shape of its rules.

part ceilings, floors

import ./components { Components, distance }
import ./expansion { grown, grown_has, grown_nothing, grown_through, grown_twice }
import ./grammar { Grammar, Id }

// `doubles` is whether a component leads to a symbol that comes back as two copies of itself.
// `cycles` is the most cycles on one path from it. Each cycle feeds the next for ever, and so adds
// 1 to the degree.
pub data Rate { doubles: Bool, cycles: Int }

// A doubling is on a cycle, and a path has at most one cycle in each component.
spec fn Rate.is_possible(self, components: Int) -> Bool {
  (if @doubles { 1 } else { 0 }) <= @cycles <= components
}

// How many of a word's symbols are in one component.
spec fn inner_count(labels: [u32], word: [Id], label: Int) -> Int {
  word.count(symbol => labels.get(symbol) is some(own) and own == label)
}

// The rate of a symbol that's in an earlier component than `label`.
spec fn outer_rate(labels: [u32], rates: [Rate], symbol: Id, label: Int) -> Rate? {
  own = try labels.get(symbol)
  if own < label { try rates.get(own) } else { none }
}

// Whether nothing in a member's rule would make its component grow faster than this.
spec fn Rate.allows(self, labels: [u32], rates: [Rate], rule: [Id], label: Int) -> Bool {
  inner = inner_count(labels, rule, label)
  @doubles
    or (inner <= 1 and inner <= @cycles and every child in rule {
      if outer_rate(labels, rates, child, label) is some(outer) {
        not outer.doubles and outer.cycles + inner <= @cycles
      }
    })
}

// Whether a member's rule comes back twice, or leads to a component that does.
spec fn is_doubling(labels: [u32], rates: [Rate], rule: [Id], label: Int) -> Bool {
  inner_count(labels, rule, label) >= 2 or any child in rule {
    outer_rate(labels, rates, child, label) is some(outer) and outer.doubles
  }
}

// Whether there's a path with this many cycles that goes through a member's rule.
spec fn has_cycles(labels: [u32], rates: [Rate], rule: [Id], label: Int, cycles: Int) -> Bool {
  fed = cycles - min(inner_count(labels, rule, label), 1)
  fed == 0 or any child in rule {
    outer_rate(labels, rates, child, label) is some(outer) and outer.cycles == fed
  }
}

// Whether this is a component's rate, given those of the components before it.
spec fn Rate.suits(self, components: Components, rates: [Rate], label: Int) -> Bool {
  members = components.members.get(label) else return false
  labels = components.labels
  rules = components.rules
  @is_possible(label + 1)
    and (every member in members { @allows(labels, rates, rules[member], label) })
    and (not @doubles or any member in members { is_doubling(labels, rates, rules[member], label) })
    and (@cycles == 0
      or any member in members { has_cycles(labels, rates, rules[member], label, @cycles) })
}

pub spec fn are_rates(components: Components, rates: [Rate]) -> Bool {
  rates.size == components.members.size
    and every label, rate in rates { rate.suits(components, rates[..label], label) }
}

// The rate of each component.
pub fn rates_of(grammar: Grammar, components: Components) -> List<Rate> {
  proved require components.rules == grammar.rules
  claim are_rates(components, result)

  var rates = List<Rate>()
  for component in 0..components.members.size {
    invariant rates.size == component

    rates.push(next_rate(grammar, components, rates))
  }

  rates
}

// A component grows as fast as its fastest member's rule makes it.
fn next_rate(grammar: Grammar, components: Components, earlier: [Rate]) -> Rate {
  spec labels = components.labels
  spec label = earlier.size
  proved require components.rules == grammar.rules, label < components.members.size
  proved require every rate in earlier { rate.is_possible(label) }
  claim result.suits(components, earlier, label)

  var doubles = false, cycles = 0
  members = components.members[earlier.size]
  for member in members {
    invariant cycles == 0 or any done in members {
      has_cycles(labels, earlier, grammar.rules[done], label, cycles)
    }

    rate = rule_rate(grammar.rules[member], components.labels, earlier)
    doubles = doubles or rate.doubles
    cycles = max(cycles, rate.cycles)
  }

  Rate { doubles, cycles }
}

fn rule_rate(rule: [Id], labels: [u32], earlier: [Rate]) -> Rate {
  spec label = earlier.size
  proved require every child in rule { child < labels.size and labels[child] <= label }
  proved require every rate in earlier { rate.is_possible(label) }
  claim result.is_possible(label + 1) and result.allows(labels, earlier, rule, label)
  claim not result.doubles or is_doubling(labels, earlier, rule, label)
  claim has_cycles(labels, earlier, rule, label, result.cycles)

  var doubles = false, cycles = 0, inner = 0
  for place, child in rule {
    invariant inner == inner_count(labels, rule[..place], label)
      and Rate { doubles, cycles }.is_possible(label)

    if labels[child] == earlier.size {
      inner += 1
    } else {
      doubles = doubles or earlier[labels[child]].doubles
      cycles = max(cycles, earlier[labels[child]].cycles)
    }
  }

  // One child in the same component puts the symbol on a cycle, and two make a second way around.
  Rate { doubles: doubles or inner > 1, cycles: cycles + min(inner, 1) }
}

pub spec fn rate_at(components: Components, rates: [Rate], symbol: Id) -> Rate {
  label = components.labels.get(symbol) else return Rate { doubles: false, cycles: 0 }
  rates.get(label) else Rate { doubles: false, cycles: 0 }
}
