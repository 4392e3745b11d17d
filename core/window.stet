// Reads a slice by following it down the table, a generation at a time.

import ./grammar { Grammar, Id }
import ./table { Row }

// A slice, seen from some generations before it's grown. Expand `symbols` that many times, leave
// out the first `skip` and keep the next `size`. Each symbol has a share in the slice, so there are
// never more than `size` of them.
pub data Window { symbols: List<Id>, skip: Int, size: Size }

// Replaces each symbol once. `below` has the lengths that the new symbols will grow to.
pub fn Window.step_down(self, grammar: Grammar, below: Row) -> Window {
  var symbols = List<Id>(), skip = @skip, covered: u64 = 0
  for symbol in @symbols {
    for child in grammar.rules[symbol] {
      length = below.lengths[child]
      if symbols.is_empty() and length <= skip {
        skip -= Int(length)
      } else if length > 0 {
        symbols.push(child)
        covered = covered.saturating_add(length)
        if covered >= u64(skip) + u64(@size) { return Window { symbols, skip, size: @size } }
      }
    }
  }

  panic("a window's symbols cover its slice")
}
