// Reads a slice by following it down the rows of lengths.

import ./grammar { Grammar, Id }
import ./leap { Leap, can_land }
import ./table { Row }

// A slice, seen from some generations before it's grown. Expand `symbols` that many times, leave
// out the first `skip` and keep the next `size`. Each symbol has a share in the slice, so there are
// never more than `size` of them.
pub data Window { symbols: List<Id>, skip: Int, size: Size }

// Goes from one row to another that's 2^power generations below it.
// allow(deep-input): power is less than 63, and is 1 less in each call.
pub fn Window.descend(
  self,
  grammar: Grammar,
  leaps: [Leap],
  power: Size,
  above: Row,
  below: Row,
) -> Window {
  proved require below.is_right(grammar.rules),
    can_land(leaps, grammar.rules, power, below.generation)
  claim terminates
  decreases power

  if power == 0 { return @step_down(grammar, below) }

  var landed = Window { symbols: [], skip: 0, size: 0 }
  for place, symbol in @symbols {
    // This is the symbol's share of the slice.
    skip = if place == 0 { @skip } else { 0 }
    size = Size(min(u64(@size - landed.size), above.lengths[symbol] - u64(skip)))

    if leaps[power].within_heir(symbol, skip, size, below) is some((heir, inner_skip)) {
      landed.append([heir.symbol], inner_skip, size)
    } else {
      middle = leaps[power - 1].row_after(below)
      share = Window { symbols: [symbol], skip, size }
        .descend(grammar, leaps, power - 1, above, middle)
        .descend(grammar, leaps, power - 1, middle, below)
      landed.append(share.symbols, share.skip, size)
    }
  }

  landed
}

// Adds the next share of a slice. Only the first share can start partway through a symbol.
fn Window.append(edit self, symbols: [Id], skip: Int, size: Size) {
  @symbols.extend(symbols)
  @skip += skip
  @size += size
}

// Replaces each symbol once. `below` has the lengths that the new symbols will grow to.
fn Window.step_down(self, grammar: Grammar, below: Row) -> Window {
  var symbols = List<Id>(), skip = @skip, covered: u64 = 0
  for symbol in @symbols {
    for child in grammar.rules[symbol] {
      length = below.lengths[child]
      if symbols.is_empty() and length <= skip {
        skip -= Int(length)
      } else if length > 0 {
        symbols.push(child)
        covered = covered.saturating_add(length)
        if covered >= u64(skip) + u64(@size) { return Window { symbols, skip, size: @size } }
      }
    }
  }

  panic("a window's symbols cover its slice")
}
