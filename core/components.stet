// Groups the symbols that all lead to each other. The graph library finds the groups, but claims
// nothing about them, so they're checked here before anything relies on them.

import graph { Graph }
import ./expansion { grown, grown_through, grown_twice, have_rules }
import ./grammar { Grammar, Id }

// `labels` has each symbol's component, and `members` has each component's symbols.
pub type Components {
  pub readonly labels: List<u32>,
  pub readonly members: List<List<Id>>,
  pub readonly rules: ProofOnly<List<List<Id>>>,
}
  claim @labels.size == @rules.size and are_grouped(@labels, @members)
  claim never_rise(@rules, @labels) and are_joined(@rules, @labels)

pub spec fn are_grouped(labels: [u32], members: [List<Id>]) -> Bool {
  labels.size <= u32.max_value()
    and (every symbol, label in labels { label < members.size and members[label].has(Id(symbol)) })
    and every label, symbols in members {
      every symbol in symbols { symbol < labels.size and labels[symbol] == label }
    }
}

// A component comes after every other that it leads to.
pub spec fn never_rise(rules: [List<Id>], labels: [u32]) -> Bool {
  labels.size == rules.size and every symbol, rule in rules {
    every child in rule { child < labels.size and labels[child] <= labels[symbol] }
  }
}

pub spec fn are_joined(rules: [List<Id>], labels: [u32]) -> Bool {
  labels.size <= u32.max_value() and every from in 0..labels.size {
    every to in 0..labels.size {
      if labels[from] == labels[to] { leads(rules, Id(from), Id(to), 2 * labels.size) }
    }
  }
}

// Whether one symbol has another among its descendants, within some number of generations.
pub spec fn leads(rules: [List<Id>], from: Id, to: Id, within: Int) -> Bool {
  opaque
  any steps in 0..within + 1 { grown(rules, [from], steps).has(to) }
}

// The first generation in which it does.
pub spec fn distance(rules: [List<Id>], from: Id, to: Id, within: Int) -> Int {
  claim if leads(rules, from, to, within) {
    0 <= result <= within and grown(rules, [from], result).has(to)
  }

  range_list(0, within + 1).first_where(steps => grown(rules, [from], steps).has(to)) else 0
}

pub fn Components.of(grammar: Grammar) -> Components {
  claim result.rules == grammar.rules

  found = Graph.of_u32_lists(grammar.rules).strongly_connected_components()
  Components.checked(grammar, found.labels, found.count)
    else panic("the graph library's components are right")
}

// Returns none unless the labels are those of the components, in order.
fn Components.checked(grammar: Grammar, labels: [u32], count: Size) -> Components? {
  proved require labels.size == grammar.rules.size, every label in labels { label < count }
  claim if result is some(components) { components.rules == grammar.rules }

  for symbol, rule in grammar.rules {
    if rule.any(child => labels[child] > labels[symbol]) { return none }
  }

  // Symbols all lead to each other if each leads to the first of them, and back.
  members = grouped(labels, count)
  firsts = labels.map(label => members[label][0])
  starts = members.filter_map(symbols => symbols.first().map(first => Int(first)))
  inside = Graph.of_u32_lists(grammar.rules)
    .filter_edges((from, edge) => labels.get(from) == labels.get(edge.target))

  // allow(slow-guard): one pass over the starts costs less than the search.
  if not all_come_from(grammar, firsts, inside.reachable(starts)) { return none }
  if not all_lead_to(grammar, firsts, inside.reversed().reachable(starts)) { return none }

  prove every from in 0..labels.size {
    every to in 0..labels.size {
      if labels[from] == labels[to] { leads(grammar.rules, Id(from), Id(to), 2 * labels.size) }
    }
  } by {
    leads_on(grammar.rules, Id(from), firsts[from], Id(to), labels.size, labels.size)
  }

  Components { labels, members, rules: proof_only(grammar.rules) }
}

fn grouped(labels: [u32], count: Size) -> List<List<Id>> {
  proved require labels.size <= u32.max_value(), every label in labels { label < count }
  claim are_grouped(labels, result)

  var members = List.filled(count, List<Id>())
  for symbol, label in labels { members[label].push(Id(symbol)) }

  members
}

// Whether following the rules in this order gets from each symbol's first to that symbol.
fn all_come_from(grammar: Grammar, firsts: [Id], order: [Id]) -> Bool {
  spec rules = grammar.rules
  proved require firsts.size == rules.size, have_rules(rules, order)
  claim if result {
    every symbol, first in firsts { leads(rules, first, Id(symbol), rules.size) }
  }

  if order.size != firsts.size { return false }
  var is_reached = List.filled_by(firsts.size, symbol => firsts[symbol] == symbol)
  for done, parent in order {
    invariant is_reached.size == firsts.size and every symbol, first in firsts {
      if is_reached[symbol] { leads(rules, first, Id(symbol), done) }
    }

    if not is_reached[parent] { return false }
    for child in grammar.rules[parent] {
      proof leads_on(rules, firsts[parent], parent, child, done, 1)
      if firsts[child] == firsts[parent] { is_reached[child] = true }
    }
  }

  is_reached.all(it => it)
}

// Whether each symbol is its own first, or has a child with the same first that's earlier in this
// order.
fn all_lead_to(grammar: Grammar, firsts: [Id], order: [Id]) -> Bool {
  spec rules = grammar.rules
  proved require firsts.size == rules.size, have_rules(rules, order)
  claim if result {
    every symbol, first in firsts { leads(rules, Id(symbol), first, rules.size) }
  }

  if order.size != firsts.size { return false }
  var does_lead = List.filled_by(firsts.size, symbol => firsts[symbol] == symbol)
  for done, parent in order {
    invariant does_lead.size == firsts.size and every symbol, first in firsts {
      if does_lead[symbol] { leads(rules, Id(symbol), first, done) }
    }

    if grammar.rules[parent].first_where(each => does_lead[each] and firsts[each] == firsts[parent])
        is some(child) {
      proof leads_on(rules, parent, child, firsts[parent], 1, done)
      does_lead[parent] = true
    }
  }

  does_lead.all(it => it)
}

proof fn leads_on(rules: [List<Id>], from: Id, middle: Id, to: Id, first: Int, second: Int) {
  require leads(rules, from, middle, first), leads(rules, middle, to, second)
  claim leads(rules, from, to, first + second)

  there = distance(rules, from, middle, first)
  onward = distance(rules, middle, to, second)
  word = grown(rules, [from], there)
  grown_twice(rules, [from], there, onward)
  if word.find(middle) is some(place) { grown_through(rules, word, place, onward) }
}
