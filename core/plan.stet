// The rules as a search sees them.
//
// A match in what a symbol grows to is either inside one child, or across the seam before the child
// that it ends in. Taking the children and the seams in turn gives the matches in rising order.

part plan_lemmas

import ./expansion { Steps, grown, grown_nothing, grown_through, have_rules }
import ./followers { Followers }
import ./grammar { Grammar, Id }
import ./growth { Growth, show_vanishing }
import ./matching { are_crossing, is_nth, nth_join, total_matches }
import ./pool { Pools, pool_room }
import ./scope { Scope }
import ./seam { Follower, Seam }

// The number of generations that a seam is ahead by.
pub type Lead = i128 where -(1 << 64) <= it <= 1 << 64

// A seam has its index in the plan.
pub type Part = symbol(Id) | seam(Size, Lead)

pub spec fn Part.is_among(self, symbols: Int, seams: Int) -> Bool {
  match self {
    :symbol(symbol) => symbol < symbols
    :seam(seam, _) => seam < seams
  }
}

// Each rule has its children, and between them the seams that are ever crossed. `heirs` has the
// place in each rule of the child that carries on its growth, as in a Leap. `start` has the
// starting symbols, with their seams as in a rule.
pub type Plan {
  pub readonly start: List<Part>,
  pub readonly rules: List<List<Part>>,
  pub readonly heirs: List<Int?>,
  pub readonly seams: List<Seam>,
  pub readonly pattern: List<Id>,
}
  claim 0 < @rules.size <= u32.max_value() and @heirs.size == @rules.size
  claim every part in @start { part.is_among(@rules.size, @seams.size) }
  claim every rule in @rules {
    every part in rule { part.is_among(@rules.size, @seams.size) }
  }
  claim every symbol, heir in @heirs {
    if heir is some(place) { 0 <= place < @rules[symbol].size }
  }

pub spec fn Plan.knows(self, part: Part) -> Bool { part.is_among(@rules.size, @seams.size) }

pub spec fn Plan.rule(self, symbol: Id) -> [Part] {
  if symbol < @rules.size { @rules[symbol] } else { [] }
}

pub spec fn Plan.crossing(self, seam: Size, generation: Int) -> [Size] {
  if seam < @seams.size { @seams[seam].crossing(generation) } else { [] }
}

// One of the two amounts that a word has in a generation.
pub spec data Gauge { generation: Int, is_length: Bool }

pub spec fn Gauge.later(self, steps: Int) -> Gauge {
  Gauge { generation: @generation + steps, is_length: @is_length }
}

// How long some parts grow to be, or how many matches they grow to have.
pub spec fn Plan.amount(self, parts: [Part], gauge: Gauge) -> Int {
  claim result >= 0
  decreases (max(0, gauge.generation), parts.size)

  last = parts.last() else return 0
  @amount(parts[..parts.size - 1], gauge) + match last {
    :symbol(symbol) if gauge.generation > 0 => @amount(@rule(symbol), gauge.later(-1))
    :symbol(symbol) => Int(gauge.is_length or @pattern == [symbol])
    :seam(seam, lead) => if gauge.is_length {
      0
    } else {
      @crossing(seam, gauge.generation + lead).size
    }
  }
}

pub spec fn Plan.length(self, parts: [Part], generation: Int) -> Int {
  @amount(parts, Gauge { generation, is_length: true })
}

pub spec fn Plan.matches(self, parts: [Part], generation: Int) -> Int {
  @amount(parts, Gauge { generation, is_length: false })
}

// Where one of those matches starts. A seam's matches start before it.
pub spec fn Plan.position(self, parts: [Part], generation: Int, index: Int) -> Int {
  claim result >= -Size.largest()
  decreases (max(0, generation), parts.size)

  last = parts.last() else return 0
  rest = parts[..parts.size - 1]
  inner = index - @matches(rest, generation)
  if inner < 0 { return @position(rest, generation, index) }
  @length(rest, generation) + match last {
    :symbol(symbol) => if generation > 0 {
      @position(@rule(symbol), generation - 1, inner)
    } else {
      0
    }
    :seam(seam, lead) => -(@crossing(seam, generation + lead).get(inner) else 0)
  }
}

// Whether some parts grow to have a word's length and its matches.
pub spec fn Plan.describes(self, parts: [Part], generation: Int, word: [Id]) -> Bool {
  opaque
  @length(parts, generation) == word.size
    and @matches(parts, generation) == total_matches(word, @pattern)
    and every index in 0..@matches(parts, generation) {
      is_nth(word, @pattern, index, @position(parts, generation, index))
    }
}

pub spec fn symbols_of(parts: [Part]) -> [Id] {
  parts.filter_map(part => if part is :symbol(symbol) { symbol } else { none })
}

// Whether the plan, without its seams, is these rules and this start.
pub spec fn Plan.has_symbols(self, rules: [List<Id>], start: [Id]) -> Bool {
  symbols_of(@start) == start
    and @rules.size == rules.size
    and every symbol, rule in @rules { symbols_of(rule) == rules[symbol] }
}

// The plan is only right for the generations of `start` that are in the scope.
pub fn Plan.new(
  grammar: Grammar,
  growths: [Growth],
  start: [Id],
  pattern: [Id],
  scope: Scope,
) -> Plan {
  proved require show_vanishing(growths, grammar.rules), grammar.rules.size > 0, pattern.size > 0
  proved require have_rules(grammar.rules, start)
  claim result.pattern == pattern and result.rules.size == grammar.rules.size
  claim result.has_symbols(grammar.rules, start)
  claim every steps: Steps {
    if scope.has(steps.count) {
      result.describes(result.start, steps.count, grown(grammar.rules, start, steps.count))
    }
  }

  followers = Followers.new(grammar, growths, start, pattern, scope)
  var seams = Set<Seam>(), pools = followers.staying.pools(pool_room)
  rules = cut_rules(grammar, followers, edit seams, edit pools, proof_only(scope))
  spec rule_seams = seams.keys()
  start_parts = parts_of(start, followers.start, edit seams, edit pools)
  proof still_cut_rules(rules, grammar.rules, followers.by_symbol(), rule_seams, seams.keys())

  heirs = heirs_of(rules, growths)
  plan = Plan { start: start_parts, rules, heirs, seams: seams.into_list(), pattern }
  prove every steps: Steps {
    if scope.has(steps.count) {
      plan.describes(plan.start, steps.count, grown(grammar.rules, start, steps.count))
    }
  } by {
    plan.describes_start(followers, grammar.rules, start, scope, steps)
  }

  plan
}

// The parts of every rule.
fn cut_rules(
  grammar: Grammar,
  followers: Followers,
  edit seams: Set<Seam>,
  edit pools: Pools,
  scope: ProofOnly<Scope>,
) -> List<List<Part>> {
  proved require followers.suit(grammar.rules, followers.staying.pattern, scope)
  proved require followers.staying.can_use(pools)
  claim result.size == grammar.rules.size and followers.staying.can_use(pools)
  claim are_cut_rules(result, grammar.rules, followers.by_symbol(), seams.keys())

  var cut = List<List<Part>>()
  for symbol, rule in grammar.rules {
    invariant cut.size == symbol and followers.staying.can_use(pools)

    // The rules that have been cut stay right as later ones add seams.
    invariant are_cut_rules(cut, grammar.rules, followers.by_symbol(), seams.keys())

    spec earlier = seams.keys()
    parts = parts_of(rule, followers.for_rule(symbol), edit seams, edit pools)
    proof still_cut_rules(cut, grammar.rules, followers.by_symbol(), earlier, seams.keys())
    cut.push(parts)
  }

  cut
}

// The place in each rule of the first child that carries on its growth.
fn heirs_of(rules: [List<Part>], growths: [Growth]) -> List<Int?> {
  proved require growths.size == rules.size
  proved require every rule in rules {
    every part in rule {
      if part is :symbol(child) { child < growths.size }
    }
  }

  claim result.size == rules.size and every symbol, heir in result {
    if heir is some(place) { 0 <= place < rules[symbol].size }
  }

  List.filled_by(rules.size, symbol => {
    rules[symbol].find_where(
      part => part is :symbol(child) and growths[symbol].is_carried_on_by(growths[child])
    )
  })
}

// Seams that are alike share an index, so that a long rule has few different parts.
fn parts_of(
  rule: [Id],
  follower: Follower,
  edit seams: Set<Seam>,
  edit pools: Pools,
) -> List<Part> {
  proved require have_rules(follower.rules(), rule), follower.can_use(pools)
  claim follower.can_use(pools)
  claim are_parts(result, rule, follower, seams.keys())
    and keeps_seams((old seams).keys(), seams.keys())

  var parts = List<Part>(), left = List<Id>()
  for place, child in rule {
    invariant follower.can_use(pools)
    invariant are_parts(parts, rule[..place], follower, seams.keys())
      and keeps_seams((old seams).keys(), seams.keys())

    spec before = parts
    if place > 0 {
      seam = follower.seam(left, proof_only(rule[..place]), [child], edit pools)
      if seam.is_ever_crossed() {
        seams.add(seam)
        index = seams.position(seam) else never
        parts.push(:seam(index, 0))
        proof parts_with_seam(before, rule[..place], child, follower, seams.keys(), index)
      }
    }

    parts.push(:symbol(child))
    proof if place == 0 { first_part(child, follower, seams.keys()) }
    spec edge = left
    left = follower.backward.edge_of([child] + left)
    proof follower.backward.alike_join(left, [child], [child], edge, rule[..place].reversed())
  }

  parts
}
