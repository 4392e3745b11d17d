// Counts the symbols before a position by following it down the table, a generation at a time.

import ./grammar { Grammar, Id }
import ./table { Row }

// A position, seen from some generations before it's grown. It's `skip` places into what `symbol`
// grows to, and `passed` says how many of each symbol come before that one. A count stops at the
// largest u64, which only symbols that are going to vanish can reach.
pub data Cursor { passed: List<u64>, symbol: Id, skip: Int }

// Replaces each symbol once. `below` has the lengths that the new symbols will grow to.
pub fn Cursor.step_down(self, grammar: Grammar, below: Row) -> Cursor {
  var passed = replaced_counts(grammar, @passed), skip = @skip
  for child in grammar.rules[@symbol] {
    length = below.lengths[child]
    if skip < length { return Cursor { passed, symbol: child, skip } }
    skip -= Int(length)
    passed[child] = passed[child].saturating_add(1)
  }

  panic("a cursor's position is inside its symbol")
}

fn replaced_counts(grammar: Grammar, counts: [u64]) -> List<u64> {
  var replaced = List.filled(counts.size, u64(0))
  for symbol, count in counts {
    for child in grammar.rules[symbol] { replaced[child] = replaced[child].saturating_add(count) }
  }

  replaced
}
