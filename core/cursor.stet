// Counts the symbols before a position by following it down the rows of lengths.

import ./grammar { Grammar, Id }
import ./leap { Leap, can_land }
import ./table { Row }
import ./tally { Tally }

// A position, seen from some generations before it's grown. It's `skip` places into what `symbol`
// grows to, and `passed` says how many of each symbol come before that one. A count stops at the
// largest u64, which only symbols that are going to vanish can reach.
pub data Cursor { passed: List<u64>, symbol: Id, skip: Int }

// Goes down to a row that's 2^power generations below the one that the cursor is at.
// allow(deep-input): power is less than 63, and is 1 less in each call.
pub fn Cursor.descend(self, grammar: Grammar, leaps: [Leap], power: Size, below: Row) -> Cursor {
  proved require below.is_right(grammar.rules),
    can_land(leaps, grammar.rules, power, below.generation)
  claim terminates
  decreases power

  if power == 0 { return @step_down(grammar, below) }

  if leaps[power].within_heir(@symbol, @skip, 1, below) is some((heir, skip)) {
    var passed = advanced_counts(leaps[power], @passed)
    add_tally(edit passed, heir.before, 1)
    return Cursor { passed, symbol: heir.symbol, skip }
  }

  middle = leaps[power - 1].row_after(below)
  @descend(grammar, leaps, power - 1, middle).descend(grammar, leaps, power - 1, below)
}

// Replaces each symbol once. `below` has the lengths that the new symbols will grow to.
fn Cursor.step_down(self, grammar: Grammar, below: Row) -> Cursor {
  var passed = replaced_counts(grammar, @passed), skip = @skip
  for child in grammar.rules[@symbol] {
    length = below.lengths[child]
    if skip < length { return Cursor { passed, symbol: child, skip } }
    skip -= Int(length)
    passed[child] = passed[child].saturating_add(1)
  }

  panic("a cursor's position is inside its symbol")
}

fn replaced_counts(grammar: Grammar, counts: [u64]) -> List<u64> {
  var replaced = List.filled(counts.size, u64(0))
  for symbol, count in counts {
    for child in grammar.rules[symbol] { replaced[child] = replaced[child].saturating_add(count) }
  }

  replaced
}

fn advanced_counts(leap: Leap, counts: [u64]) -> List<u64> {
  var advanced = List.filled(counts.size, u64(0))
  for symbol, count in counts {
    if count == 0 { continue }
    tally = leap.tallies[symbol] else panic("no position comes after a symbol that's too long")
    add_tally(edit advanced, tally, count)
  }

  advanced
}

fn add_tally(edit counts: [u64], tally: Tally, times: u64) {
  for symbol, count in tally.counts {
    counts[symbol] = counts[symbol].saturating_add(count.saturating_mul(times))
  }
}
