// The rules as a search sees them.
//
// A match in what a symbol grows to is either inside one child, or across the seam before the child
// that it ends in. Taking the children and the seams in turn gives the matches in rising order.

part plan_lemmas

import ./expansion { Steps, grown, grown_nothing, grown_through, have_rules }
import ./grammar { Grammar, Id }
import ./growth { Growth, lifespans, show_vanishing }
import ./matching { are_crossing, is_nth, nth_join, total_matches }
import ./pool { pool_room }
import ./scope { Scope }
import ./seam { Follower, Pools, Seam }

// The number of generations that a seam is ahead by.
pub type Lead = i128 where -(1 << 64) <= it <= 1 << 64

// A seam has its index in the plan.
pub type Part = symbol(Id) | seam(Size, Lead)

pub spec fn Part.is_among(self, symbols: Int, seams: Int) -> Bool {
  match self {
    :symbol(symbol) => symbol < symbols
    :seam(seam, _) => seam < seams
  }
}

// Each rule has its children, and between them the seams that are ever crossed. `heirs` has the
// place in each rule of the child that carries on its growth, as in a Leap. `start` has the
// starting symbols, with their seams as in a rule.
pub type Plan {
  pub readonly start: List<Part>,
  pub readonly rules: List<List<Part>>,
  pub readonly heirs: List<Int?>,
  pub readonly seams: List<Seam>,
  pub readonly pattern: List<Id>,
}
  claim 0 < @rules.size <= u32.max_value() and @heirs.size == @rules.size
  claim every part in @start { part.is_among(@rules.size, @seams.size) }
  claim every rule in @rules {
    every part in rule { part.is_among(@rules.size, @seams.size) }
  }
  claim every symbol, heir in @heirs {
    if heir is some(place) { 0 <= place < @rules[symbol].size }
  }

pub spec fn Plan.knows(self, part: Part) -> Bool { part.is_among(@rules.size, @seams.size) }

pub spec fn Plan.rule(self, symbol: Id) -> [Part] {
  if symbol < @rules.size { @rules[symbol] } else { [] }
}

pub spec fn Plan.crossing(self, seam: Size, generation: Int) -> [Size] {
  if seam < @seams.size { @seams[seam].crossing(generation) } else { [] }
}

// One of the two amounts that a word has in a generation.
pub spec data Gauge { generation: Int, is_length: Bool }

pub spec fn Gauge.later(self, steps: Int) -> Gauge {
  Gauge { generation: @generation + steps, is_length: @is_length }
}

// How long some parts grow to be, or how many matches they grow to have.
pub spec fn Plan.amount(self, parts: [Part], gauge: Gauge) -> Int {
  claim result >= 0
  decreases (max(0, gauge.generation), parts.size)

  last = parts.last() else return 0
  @amount(parts[..parts.size - 1], gauge) + match last {
    :symbol(symbol) if gauge.generation > 0 => @amount(@rule(symbol), gauge.later(-1))
    :symbol(symbol) => Int(gauge.is_length or @pattern == [symbol])
    :seam(seam, lead) => if gauge.is_length {
      0
    } else {
      @crossing(seam, gauge.generation + lead).size
    }
  }
}

pub spec fn Plan.length(self, parts: [Part], generation: Int) -> Int {
  @amount(parts, Gauge { generation, is_length: true })
}

pub spec fn Plan.matches(self, parts: [Part], generation: Int) -> Int {
  @amount(parts, Gauge { generation, is_length: false })
}

// Where one of those matches starts. A seam's matches start before it.
pub spec fn Plan.position(self, parts: [Part], generation: Int, index: Int) -> Int {
  claim result >= -Size.largest()
  decreases (max(0, generation), parts.size)

  last = parts.last() else return 0
  rest = parts[..parts.size - 1]
  inner = index - @matches(rest, generation)
  if inner < 0 { return @position(rest, generation, index) }
  @length(rest, generation) + match last {
    :symbol(symbol) => if generation > 0 {
      @position(@rule(symbol), generation - 1, inner)
    } else {
      0
    }
    :seam(seam, lead) => -(@crossing(seam, generation + lead).get(inner) else 0)
  }
}

// Whether some parts grow to have a word's length and its matches.
pub spec fn Plan.describes(self, parts: [Part], generation: Int, word: [Id]) -> Bool {
  opaque
  @length(parts, generation) == word.size
    and @matches(parts, generation) == total_matches(word, @pattern)
    and every index in 0..@matches(parts, generation) {
      is_nth(word, @pattern, index, @position(parts, generation, index))
    }
}

pub spec fn symbols_of(parts: [Part]) -> [Id] {
  parts.filter_map(part => if part is :symbol(symbol) { symbol } else { none })
}

// Whether the plan, without its seams, is these rules and this start.
pub spec fn Plan.has_symbols(self, rules: [List<Id>], start: [Id]) -> Bool {
  symbols_of(@start) == start
    and @rules.size == rules.size
    and every symbol, rule in @rules { symbols_of(rule) == rules[symbol] }
}

// The plan is only right for the generations of `start` that are in the scope.
pub fn Plan.new(
  grammar: Grammar,
  growths: [Growth],
  start: [Id],
  pattern: [Id],
  scope: Scope,
) -> Plan {
  proved require show_vanishing(growths, grammar.rules), grammar.rules.size > 0, pattern.size > 0
  proved require have_rules(grammar.rules, start)
  claim result.pattern == pattern and result.rules.size == grammar.rules.size
  claim result.has_symbols(grammar.rules, start)
  claim every steps: Steps {
    if scope.has(steps.count) {
      result.describes(result.start, steps.count, grown(grammar.rules, start, steps.count))
    }
  }

  // A symbol that's only in the first few generations has seams that are only needed in the last
  // few. Going straight to those saves waiting for a repeat, which can take trillions.
  exits = exits_of(grammar)
  latest = exits.filter_map(exit => exit).max()
  late = if scope is :only(last) and latest is some(exit) { last - min(last, exit) } else { 0 }
  end: i128? = if scope is :only(last) { i128(last) } else { none }
  from_start = Follower.new(grammar, growths, pattern, end)
  from_late = from_start.between(late, end)
  spec followers = exits.map(exit => if exit is none { from_start } else { from_late })

  var rules = List<List<Part>>(), seams = Set<Seam>(), pools = from_start.pools(pool_room)
  for symbol, rule in grammar.rules {
    invariant rules.size == symbol and pools.serve(from_start)
    invariant every done, parts in rules {
      are_parts(parts, grammar.rules[done], followers[done], seams.keys())
    }

    spec earlier = seams.keys()
    follower = if exits[symbol] is none { from_start } else { from_late }
    rules.push(parts_of(rule, follower, edit seams, edit pools))
    prove every done in 0..symbol {
      are_parts(rules[done], grammar.rules[done], followers[done], seams.keys())
    } by {
      still_parts(rules[done], grammar.rules[done], followers[done], earlier, seams.keys())
    }
  }

  heirs = List.filled_by(rules.size, symbol => {
    rules[symbol].find_where(
      part => part is :symbol(child) and growths[symbol].is_carried_on_by(growths[child])
    )
  })

  // The start's seams are only needed in the word's own generation. A single symbol has none, so
  // it's spared the cost of going there.
  first = if scope is :only(last) and start.size > 1 { last } else { 0 }
  at_top = from_start.between(first, end.map(last => last + 1))
  spec rule_seams = seams.keys()
  start_parts = parts_of(start, at_top, edit seams, edit pools)

  // Adding the start's seams has left those of the rules as they were.
  prove every symbol, parts in rules {
    are_parts(parts, grammar.rules[symbol], followers[symbol], seams.keys())
  } by {
    still_parts(parts, grammar.rules[symbol], followers[symbol], rule_seams, seams.keys())
  }

  plan = Plan { start: start_parts, rules, heirs, seams: seams.into_list(), pattern }
  prove every steps: Steps {
    if scope.has(steps.count) {
      plan.describes(plan.start, steps.count, grown(grammar.rules, start, steps.count))
    }
  } by {
    prove every symbol in start {
      plan.describes([:symbol(symbol)], steps.count, grown(grammar.rules, [symbol], steps.count))
    } by {
      plan.describes_symbol(followers, grammar.rules, exits, scope, symbol, steps.count)
    }

    plan.describes_rule(plan.start, start, at_top, steps.count)
  }

  plan
}

// For each symbol, the generation from which the word never has it, if there is one. That's when
// the symbol would vanish if each were replaced by its parents.
fn exits_of(grammar: Grammar) -> List<Int?> {
  claim are_exits(result, grammar.rules)

  var parents = List.filled(grammar.rules.size, List<Id>())
  for symbol, rule in grammar.rules {
    invariant are_parents(parents, grammar.rules, symbol)

    for child in rule { parents[child].push(Id(symbol)) }
  }

  // allow(slow-guard): one more pass over the parents costs less than listing them.
  lifespans(Grammar.new(parents))
}

// Seams that are alike share an index, so that a long rule has few different parts.
fn parts_of(
  rule: [Id],
  follower: Follower,
  edit seams: Set<Seam>,
  edit pools: Pools,
) -> List<Part> {
  proved require have_rules(follower.rules(), rule), pools.serve(follower)
  claim pools.serve(follower)
  claim are_parts(result, rule, follower, seams.keys())
    and keeps_seams((old seams).keys(), seams.keys())

  var parts = List<Part>(), left = List<Id>()
  for place, child in rule {
    invariant pools.serve(follower)
    invariant are_parts(parts, rule[..place], follower, seams.keys())
      and keeps_seams((old seams).keys(), seams.keys())

    spec before = parts
    spec earlier = seams.keys()
    if place > 0 {
      seam = follower.seam(left, proof_only(rule[..place]), [child], edit pools)
      if seam.is_ever_crossed() {
        seams.add(seam)
        index = seams.position(seam) else never
        parts.push(:seam(index, 0))
        proof parts_with_seam(before, rule[..place], child, follower, seams.keys(), index)
      }
    }

    parts.push(:symbol(child))
    proof if place == 0 { first_part(child, follower, seams.keys()) }
    spec edge = left
    left = follower.backward.edge_of([child] + left)
    proof follower.backward.alike_join(left, [child], [child], edge, rule[..place].reversed())
  }

  parts
}
