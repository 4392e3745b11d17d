// Reads a slice by following it down the rows of lengths.

import ./expansion {
  capped, grown, grown_join, grown_nothing, grown_prefix, grown_symbol, grown_through, grown_twice,
  have_rules, is_trimmed,
}
import ./grammar { Grammar, Id }
import ./leap { Leap, can_land }
import ./runs { survives }
import ./table { Row }

// Any number gives the same answers. Taking a symbol through a leap costs about as much as working
// out so many of a row's lengths.
const lengths_per_symbol = 16

// A slice, seen from some generations before it's grown. Expand `symbols` that many times, leave
// out the first `skip` and keep the next `size`. Each symbol has a share in the slice, so there are
// never more than `size` of them.
pub data Window { symbols: List<Id>, skip: Int, size: Size }

pub spec fn Window.is_inside(self, word: [Id]) -> Bool { 0 <= @skip and @skip + @size <= word.size }

// Whether the slice starts inside the first symbol, and no symbol vanishes within `steps`.
pub spec fn Window.is_tight(self, rules: [List<Id>], steps: Int) -> Bool {
  @size > 0
    and @symbols.size > 0
    and @skip < grown(rules, [@symbols[0]], steps).size
    and have_rules(rules, @symbols)
    and survives(rules, @symbols, steps)
}

// A window on `word` shows the same slice as an earlier one did on `earlier_word`.
pub spec fn Window.narrows(self, word: [Id], earlier: Window, earlier_word: [Id]) -> Bool {
  @size == earlier.size
    and @is_inside(word)
    and is_trimmed(word, earlier_word, earlier.skip - @skip)
}

// A window on `word` shows all of `whole` after its first `skip` symbols.
spec fn Window.reaches_end(self, word: [Id], skip: Int, whole: [Id]) -> Bool {
  @skip >= 0
    and @skip + @size == word.size
    and skip + @size == whole.size
    and is_trimmed(word, whole, skip - @skip)
}

// Goes from one row to another that's 2^power generations below it.
// allow(deep-input): power is less than 63, and is 1 less each time that this calls itself.
pub fn Window.descend(
  self,
  grammar: Grammar,
  leaps: [Leap],
  power: Size,
  above: Row,
  below: Row,
) -> Window {
  proved require below.is_right(grammar.rules),
    can_land(leaps, grammar.rules, power, below.generation)
  proved require above.is_right(grammar.rules), above.generation == below.generation + (1 << power)
  spec rules = grammar.rules
  spec whole = grown(rules, @symbols, above.generation)
  proved require @is_inside(whole), @is_tight(rules, above.generation)
  claim result.is_tight(rules, below.generation)
  claim result.narrows(grown(rules, result.symbols, below.generation), self, whole)
  claim terminates
  decreases (power, 1)

  if power == 0 { return @step_down(grammar, below) }

  if @should_halve_together(leaps[power], above, below) {
    return @descend_by_halves(grammar, leaps, power, above, below)
  }

  var landed = Window { symbols: [], skip: 0, size: 0 }
  for place, symbol in @symbols {
    invariant if place == 0 {
      landed.symbols.size == 0 and landed.skip == 0 and landed.size == 0
    }

    invariant if place > 0 {
      landed.reaches_end(
        grown(rules, landed.symbols, below.generation),
        @skip,
        grown(rules, @symbols[..place], above.generation),
      )
    }

    invariant landed.size < @size and (place == 0 or landed.is_tight(rules, below.generation))

    // This is the symbol's share of the slice.
    skip = if place == 0 { @skip } else { 0 }
    size = Size(min(u64(@size - landed.size), above.lengths[symbol] - u64(skip)))

    spec before = landed
    spec var piece: [Id] = []
    proof grown_through(rules, @symbols, place, above.generation)

    if leaps[power].within_heir(symbol, skip, size, below) is some((heir, inner_skip)) {
      landed.append([heir.symbol], inner_skip, size)
      spec piece = [heir.symbol]
      proof grown_twice(rules, [symbol], 1 << power, below.generation)
      proof grown_prefix(
        rules,
        heir.before.word,
        heir.symbol,
        grown(rules, [symbol], 1 << power),
        below.generation,
        grown(rules, piece, below.generation),
      )
    } else {
      alone = Window { symbols: [symbol], skip, size }
      share = alone.descend_by_halves(grammar, leaps, power, above, below)
      landed.append(share.symbols, share.skip, size)
      spec piece = share.symbols
    }

    spec piece_skip = landed.skip - before.skip
    prove 0 <= piece_skip and piece_skip + size <= grown(rules, piece, below.generation).size
    proof grown_join(rules, before.symbols, piece, below.generation)
    prove is_trimmed(
      grown(rules, landed.symbols, below.generation),
      grown(rules, @symbols[..place + 1], above.generation),
      @skip - landed.skip,
    )
    if landed.size == @size { return landed }
  }

  never  // A window's symbols cover its slice.
}

// The same, by way of the row that's halfway between the two.
fn Window.descend_by_halves(
  self,
  grammar: Grammar,
  leaps: [Leap],
  power: Size,
  above: Row,
  below: Row,
) -> Window {
  spec rules = grammar.rules
  spec whole = grown(rules, @symbols, above.generation)
  proved require power > 0, below.is_right(rules), can_land(leaps, rules, power, below.generation)
  proved require above.is_right(rules), above.generation == below.generation + (1 << power)
  proved require @is_inside(whole), @is_tight(rules, above.generation)
  claim result.is_tight(rules, below.generation)
  claim result.narrows(grown(rules, result.symbols, below.generation), self, whole)
  claim terminates
  decreases (power, 0)

  middle = leaps[power - 1].row_after(below)
  halfway = @descend(grammar, leaps, power - 1, above, middle)
  halfway.descend(grammar, leaps, power - 1, middle, below)
}

// Each symbol that's more than its heir needs a row of its own for the middle of a leap. One row
// can serve them all, at the cost of taking the other symbols through both halves too.
fn Window.should_halve_together(self, leap: Leap, above: Row, below: Row) -> Bool {
  proved require above.is_right(leap.rules), below.is_right(leap.rules)
  proved require have_rules(leap.rules, @symbols)

  if below.lengths.size <= lengths_per_symbol { return false }

  // The first and last symbols may only have a part in the slice, so they aren't counted. It takes
  // two of the others to share a row.
  inner_count = @symbols.size - 2
  if inner_count < 2 { return false }

  inner = @symbols[1..1 + inner_count]
  leaving = inner.count(symbol => leap.heir_length(symbol, below) < above.lengths[symbol])
  i128(leaving - 1) * below.lengths.size > i128(inner.size) * lengths_per_symbol
}

// Adds the next share of a slice. Only the first share can start partway through a symbol.
fn Window.append(edit self, symbols: [Id], skip: Int, size: Size) {
  proved require @skip == 0 or skip == 0, @size + size <= Size.largest()

  @symbols.extend(symbols)
  @skip += skip
  @size += size
}

// Replaces each symbol once. `below` has the lengths that the new symbols will grow to.
fn Window.step_down(self, grammar: Grammar, below: Row) -> Window {
  spec rules = grammar.rules
  spec steps = below.generation
  proved require below.is_right(rules), @skip >= 0, @size > 0, have_rules(rules, @symbols)
  proved require @is_inside(grown(rules, @symbols, steps + 1))
  claim result.is_tight(rules, steps)
  claim result.narrows(grown(rules, result.symbols, steps), self, grown(rules, @symbols, steps + 1))

  var symbols = List<Id>(), skip = @skip, covered: u64 = 0
  spec var dropped: [Id] = []
  proof grown_nothing(rules, steps + 1)
  for place, symbol in @symbols {
    invariant skip >= 0
      and dropped.size == @skip - skip
      and covered == capped(grown(rules, symbols, steps).size)
    invariant dropped + grown(rules, symbols, steps) == grown(rules, @symbols[..place], steps + 1)

    proof grown_through(rules, @symbols, place, steps + 1)
    proof grown_symbol(rules, symbol, steps)
    for at, child in grammar.rules[symbol] {
      invariant skip >= 0
        and dropped.size == @skip - skip
        and covered == capped(grown(rules, symbols, steps).size)
      invariant dropped + grown(rules, symbols, steps)
        == grown(rules, @symbols[..place], steps + 1) + grown(rules, rules[symbol][..at], steps)
      invariant covered < skip + @size
      invariant symbols.size == 0 or Window { symbols, skip, size: @size }.is_tight(rules, steps)

      proof grown_through(rules, rules[symbol], at, steps)
      proof grown_join(rules, symbols, [child], steps)
      length = below.lengths[child]
      if symbols.is_empty() and length <= skip {
        skip -= Int(length)
        spec dropped = dropped + grown(rules, [child], steps)
      } else if length > 0 {
        symbols.push(child)
        covered = covered.saturating_add(length)
        if covered >= u64(skip) + u64(@size) { return Window { symbols, skip, size: @size } }
      }
    }
  }

  never  // A window's symbols cover its slice.
}
