// Passes over many generations at once.
//
// Under A -> AB and B -> B, position n first exists in generation n, so no table could reach it. A
// leap says what each symbol becomes after 1, 2, 4 or any other power of two of generations, by
// counts and not by order. Only slow symbols need that, since the others are soon too long to
// measure.

import ./grammar { Grammar, Id }
import ./growth { Growth, lifespans }
import ./table { Row, too_long }

// How many of each symbol some word has. A count stops at `too_long`.
pub type Tally = Map<Id, u64>

// A symbol's heir is the descendant that carries on its growth, and `before` counts the descendants
// to its left. A position is nearly always inside the heir, and then the order of the others
// doesn't matter. Any other choice of heir would give the same answers, but slowly.
pub data Heir { symbol: Id, before: Tally }

// What each symbol becomes after `span` generations. A tally is none if that's too long from the
// table's last row on, so a leap can't be used below that row.
pub data Leap { span: Int, tallies: List<Tally?>, heirs: List<Heir?> }

// A leap of one generation. `floor` is the table's last row.
pub fn first_leap(grammar: Grammar, growths: [Growth], floor: Row) -> Leap {
  is_giant = giants(grammar, floor)
  var tallies = List<Tally?>(), heirs = List<Heir?>()
  for symbol, rule in grammar.rules {
    tallies.push(if is_giant[symbol] { none } else { tally_of(rule) })
    place = rule.find_where(child => growths[child] == growths[symbol])
    heirs.push(place.map(at => Heir { symbol: rule[at], before: tally_of(rule[..at]) }))
  }

  Leap { span: 1, tallies, heirs }
}

// A giant is too long in this row and has a giant for a child, so it's too long in every later row.
fn giants(grammar: Grammar, row: Row) -> List<Bool> {
  only_long = grammar.erasing(symbol => row.lengths[symbol] < too_long)
  lifespans(only_long).map(span => span is none)
}

fn tally_of(symbols: [Id]) -> Tally {
  var tally = Tally()
  for symbol in symbols { add_count(edit tally, symbol, 1) }
  tally
}

// The leap that's twice as long.
pub fn Leap.doubled(self) -> Leap {
  Leap {
    span: 2 * @span,
    tallies: @tallies.map(tally => @advanced(try tally)),
    heirs: @heirs.map(heir => @advanced_heir(try heir)),
  }
}

// What a word's tally becomes after this leap, or none if the word is then too long.
pub fn Leap.advanced(self, tally: Tally) -> Tally? {
  var total = Tally()
  for symbol, count in tally {
    for child, each in try @tallies[symbol] {
      add_count(edit total, child, count.saturating_mul(each))
    }
  }

  total
}

fn Leap.advanced_heir(self, heir: Heir) -> Heir? {
  next = try @heirs[heir.symbol]
  var before = try @advanced(heir.before)
  for symbol, count in next.before { add_count(edit before, symbol, count) }
  Heir { symbol: next.symbol, before }
}

fn add_count(edit tally: Tally, symbol: Id, count: u64) {
  edit total = tally.get_or_insert(symbol, 0)
  total = total.saturating_add(count)
}

// The row that's `span` generations after this one.
pub fn Leap.row_after(self, row: Row) -> Row {
  lengths =
    @tallies.map(tally => if tally is some(counts) { length_of(counts, row) } else { too_long })
  Row { generation: row.generation + @span, lengths }
}

// Takes `size` places in what a symbol grows to, after the first `skip`. If they're all inside its
// heir, this returns the heir and how far into it they start. `below` is the row where the leap
// lands.
pub fn Leap.within_heir(self, symbol: Id, skip: Int, size: Size, below: Row) -> (read Heir, Int)? {
  heir = try @heirs[symbol]
  offset = length_of(heir.before, below)
  if offset > skip { return none }
  inner_skip = skip - Int(offset)
  if u64(inner_skip) + u64(size) <= below.lengths[heir.symbol] { (heir, inner_skip) } else { none }
}

// The length that a word with this tally grows to.
fn length_of(tally: Tally, row: Row) -> u64 {
  var length: u64 = 0
  for symbol, count in tally {
    length = length.saturating_add(count.saturating_mul(row.lengths[symbol]))
  }

  length
}
