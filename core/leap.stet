// Passes over many generations at once.
//
// Under A -> AB and B -> B, position n first exists in generation n, so no table could reach it. A
// leap says what each symbol becomes after 1, 2, 4 or any other power of two of generations, by
// counts and not by order. Only slow symbols need that, since the others are soon too long to
// measure.

import ./expansion {
  are_complete, capped, grown, grown_has, grown_known, grown_prefix, grown_twice, have_rules,
}
import ./grammar { Grammar, Id }
import ./growth { Growth, lifespans }
import ./table { Row, too_long }
import ./tally { Tally }

// A symbol's heir is the descendant that carries on its growth, and `before` counts the descendants
// to its left. A position is nearly always inside the heir, and then the order of the others
// doesn't matter. Any other choice of heir would give the same answers, but slowly.
pub data Heir { symbol: Id, before: Tally }

// What each symbol becomes after `span` generations. A symbol has no tally if that's too long in
// every row from `floor` on, so a leap can't land below that generation.
pub type Leap {
  pub readonly span: Int,
  pub readonly floor: Int,
  pub readonly tallies: List<Tally?>,
  heirs: List<Heir?>,
  pub readonly rules: ProofOnly<List<List<Id>>>,
}
  claim @span >= 1 and @floor >= 0 and are_complete(@rules)
  claim @tallies.size == @rules.size
    and @heirs.size == @rules.size
    and @rules.size <= u32.max_value()
  claim every symbol, tally in @tallies { is_tally(@rules, Id(symbol), @span, @floor, tally) }
  claim every symbol, heir in @heirs {
    if heir is some(known) { is_heir(@rules, Id(symbol), @span, known) }
  }

pub spec fn is_tally(rules: [List<Id>], symbol: Id, span: Int, floor: Int, tally: Tally?) -> Bool {
  if tally is some(known) {
    known.word == grown(rules, [symbol], span) and have_rules(rules, known.word)
  } else {
    is_too_long_from(rules, symbol, floor + span)
  }
}

pub spec fn is_too_long_from(rules: [List<Id>], symbol: Id, first: Int) -> Bool {
  every generation: Int {
    if generation >= first { grown(rules, [symbol], generation).size >= too_long }
  }
}

pub spec fn is_heir(rules: [List<Id>], symbol: Id, span: Int, heir: Heir) -> Bool {
  (heir.before.word + [heir.symbol]).is_prefix_of(grown(rules, [symbol], span))
    and have_rules(rules, heir.before.word)
    and heir.symbol < rules.size
}

// Whether 2^power generations can be passed over, down to the given one. A single generation needs
// no leap.
pub spec fn can_land(leaps: [Leap], rules: [List<Id>], power: Int, generation: Int) -> Bool {
  power == 0 or (power < leaps.size and are_doublings(leaps, rules, generation))
}

pub spec fn are_doublings(leaps: [Leap], rules: [List<Id>], generation: Int) -> Bool {
  every power, leap in leaps {
    leap.span == 1 << power and leap.rules == rules and leap.floor <= generation
  }
}

// A leap of one generation. `floor` is the table's last row.
pub fn Leap.first(grammar: Grammar, growths: [Growth], floor: Row) -> Leap {
  proved require floor.is_right(grammar.rules), growths.size == grammar.rules.size
  claim result.span == 1 and result.floor == floor.generation and result.rules == grammar.rules

  is_giant = giants(grammar, floor)
  var tallies = List<Tally?>(), heirs = List<Heir?>()
  for symbol, rule in grammar.rules {
    invariant tallies.size == symbol and heirs.size == symbol

    tallies.push(if is_giant[symbol] { none } else { Tally.of(rule) })
    place = rule.find_where(child => growths[symbol].is_carried_on_by(growths[child]))
    heirs.push(place.map(at => Heir { symbol: rule[at], before: Tally.of(rule[..at]) }))
  }

  Leap { span: 1, floor: floor.generation, tallies, heirs, rules: proof_only(grammar.rules) }
}

// A giant is too long in this row and has a giant for a child, so it's too long in every later row.
fn giants(grammar: Grammar, row: Row) -> List<Bool> {
  proved require row.is_right(grammar.rules)
  claim result.size == grammar.rules.size
  claim every symbol, is_giant in result {
    if is_giant { is_too_long_from(grammar.rules, Id(symbol), row.generation) }
  }

  only_long = grammar.erasing(symbol => row.lengths[symbol] < too_long)
  flags = lifespans(only_long).map(span => span is none)
  prove every symbol, is_giant in flags {
    if is_giant { is_too_long_from(grammar.rules, Id(symbol), row.generation) }
  } by {
    if is_giant {
      prove every generation: Int {
        if generation >= row.generation {
          grown(grammar.rules, [Id(symbol)], generation).size >= too_long
        }
      } by {
        giant_stays_too_long(grammar.rules, row, flags, Id(symbol), generation)
      }
    }
  }

  flags
}

spec fn are_giants(rules: [List<Id>], row: Row, flags: [Bool]) -> Bool {
  flags.size == rules.size and row.is_right(rules) and every symbol, is_giant in flags {
    if is_giant {
      row.lengths[symbol] == too_long
        and any child in rules[symbol] { child < flags.size and flags[child] }
    }
  }
}

proof fn giant_stays_too_long(
  rules: [List<Id>],
  row: Row,
  flags: [Bool],
  symbol: Id,
  generation: Int,
) {
  require are_giants(rules, row, flags),
    symbol < flags.size,
    flags[symbol],
    generation >= row.generation
  claim grown(rules, [symbol], generation).size >= too_long
  decreases generation

  if generation > row.generation
      and rules[symbol].first_where(each => each < flags.size and flags[each]) is some(child) {
    giant_stays_too_long(rules, row, flags, child, generation - 1)
    grown_has(rules, rules[symbol], child, generation - 1)
  }
}

// The leap that's twice as long.
pub fn Leap.doubled(self) -> Leap {
  proved require 2 * @span <= Int.max_value()
  claim result.span == 2 * @span and result.floor == @floor and result.rules == @rules

  var tallies = List<Tally?>(), heirs = List<Heir?>()
  for symbol in 0..@tallies.size {
    invariant tallies.size == symbol and heirs.size == symbol

    tallies.push(@doubled_tally(Id(symbol)))
    heirs.push(@doubled_heir(Id(symbol)))
  }

  Leap { span: 2 * @span, floor: @floor, tallies, heirs, rules: @rules }
}

// Drops the tallies of the symbols that this leap takes from `floor` to being too long for good.
// They'd otherwise fill up with every symbol, and doubling would cost the cube of their number.
pub fn Leap.without_giants(take self, grammar: Grammar, floor: Row) -> Leap {
  proved require grammar.rules == @rules, floor.is_right(@rules), floor.generation == @floor
  proved require @floor + @span <= Int.max_value()
  claim result.span == old @span and result.floor == old @floor and result.rules == old @rules

  is_giant = giants(grammar, @row_after(floor))
  for symbol in 0..is_giant.size {
    if is_giant[symbol] { @tallies[symbol] = none }
  }

  self
}

fn Leap.doubled_tally(self, symbol: Id) -> Tally? {
  proved require symbol < @rules.size
  claim is_tally(@rules, symbol, 2 * @span, @floor, result)

  half = try @tallies[symbol]
  whole = @advanced(half)
  proof grown_known(@rules, half.word, @span)
  proof grown_twice(@rules, [symbol], @span, @span)
  prove if whole is none { is_too_long_from(@rules, symbol, @floor + 2 * @span) } by {
    if half.word.first_where(each => each < @tallies.size and @tallies[each] is none)
        is some(child) {
      too_long_by_child(@rules, symbol, @span, child, @floor + @span)
    }
  }

  whole
}

proof fn too_long_by_child(rules: [List<Id>], symbol: Id, span: Int, child: Id, first: Int) {
  require span >= 0,
    first >= 0,
    grown(rules, [symbol], span).has(child),
    is_too_long_from(rules, child, first)
  claim is_too_long_from(rules, symbol, first + span)

  prove every generation: Int {
    if generation >= first + span { grown(rules, [symbol], generation).size >= too_long }
  } by {
    grown_twice(rules, [symbol], span, generation - span)
    grown_has(rules, grown(rules, [symbol], span), child, generation - span)
  }
}

fn Leap.doubled_heir(self, symbol: Id) -> Heir? {
  proved require symbol < @rules.size
  claim if result is some(heir) { is_heir(@rules, symbol, 2 * @span, heir) }

  first = try @heirs[symbol]
  second = try @heirs[first.symbol]
  before = try @advanced(first.before)
  proof grown_known(@rules, first.before.word, @span)
  proof grown_twice(@rules, [symbol], @span, @span)
  proof grown_prefix(
    @rules,
    first.before.word,
    first.symbol,
    grown(@rules, [symbol], @span),
    @span,
    second.before.word + [second.symbol],
  )
  Heir { symbol: second.symbol, before: before.followed_by(second.before) }
}

// What a word's tally becomes after this leap, or none if the word is then too long.
fn Leap.advanced(self, tally: Tally) -> Tally? {
  proved require have_rules(@rules, tally.word)

  tally.replaced(@tallies, @rules, proof_only(@span))
}

// The row that's `span` generations after this one.
pub fn Leap.row_after(self, row: Row) -> Row {
  proved require row.is_right(@rules), @floor <= row.generation <= Int.max_value() - @span
  claim result.is_right(@rules) and result.generation == row.generation + @span

  generation = row.generation + @span
  var lengths = List<u64>()
  lengths.reserve(@tallies.size)
  for symbol, tally in @tallies {
    invariant lengths.size == symbol
    invariant every done in 0..symbol {
      lengths[done] == capped(grown(@rules, [Id(done)], generation).size)
    }

    proof grown_twice(@rules, [Id(symbol)], @span, row.generation)
    lengths.push(if tally is some(known) { known.length(row, @rules) } else { too_long })
  }

  Row { generation, lengths }
}

// Takes `size` places in what a symbol grows to, after the first `skip`. If they're all inside its
// heir, this returns the heir and how far into it they start. `below` is the row where the leap
// lands.
pub fn Leap.within_heir(self, symbol: Id, skip: Int, size: Size, below: Row) -> (read Heir, Int)? {
  proved require below.is_right(@rules), symbol < @rules.size
  claim if result is some((heir, inner_skip)) {
    is_heir(@rules, symbol, @span, heir)
      and inner_skip == skip - grown(@rules, heir.before.word, below.generation).size
      and 0 <= inner_skip
      and inner_skip + size <= grown(@rules, [heir.symbol], below.generation).size
  }

  heir = try @heirs[symbol]
  offset = heir.before.length(below, @rules)
  if offset > skip { return none }
  inner_skip = skip - Int(offset)
  if u64(inner_skip) + u64(size) <= below.lengths[heir.symbol] { (heir, inner_skip) } else { none }
}

// The length of a symbol's heir in the row where the leap lands, or 0 if it has none.
pub fn Leap.heir_length(self, symbol: Id, below: Row) -> u64 {
  proved require below.is_right(@rules), symbol < @rules.size

  if @heirs[symbol] is some(heir) { below.lengths[heir.symbol] } else { 0 }
}
