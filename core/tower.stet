// One generation of a list of symbols, held as the rows of lengths that lead up to it.

import ./cursor { Cursor, counts_of }
import ./expansion {
  capped, grown, grown_join, grown_nothing, grown_through, have_rules, is_trimmed,
}
import ./grammar { Grammar, Id }
import ./growth { Growth }
import ./leap { Leap, are_doublings, can_land }
import ./runs { grown_survivors }
import ./table { Row, are_offsets, first_row, grown_length, grown_offsets, next_row, too_long }
import ./window { Window }

// Any height gives the same answers. By this one, polynomials of a high degree are too long as
// well, which keeps their symbols out of the leaps.
pub const min_table_height = 100

// A symbol on a cycle of 10,000 that doubles once each time around takes 640,000 rows to be too
// long. So a table that's both tall and about a gigabyte stops there, and leaves the rest to slower
// leaps.
const tall_table_height = 1000
const large_table_lengths = 1 << 27

// The rows start as a table, with one for each generation, and go on by leaps. Row i + 1 is
// 2^powers[i] generations after row i, and leaps[p] spans 2^p generations. `offsets` has where each
// starting symbol's share of the word begins, and then the word's length.
pub type Tower {
  pub readonly grammar: Grammar,
  pub readonly start: List<Id>,
  offsets: List<u64>,
  rows: List<Row>,
  powers: List<Size>,
  leaps: List<Leap>,
}
  claim have_rules(@grammar.rules, @start) and are_stacked(@grammar.rules, @rows, @powers, @leaps)
  claim are_offsets(@offsets, @grammar.rules, @start, @rows[@rows.size - 1].generation)

spec fn are_stacked(rules: [List<Id>], rows: [Row], powers: [Size], leaps: [Leap]) -> Bool {
  rows.size == powers.size + 1
    and rows[0].generation == 0
    and (every row in rows { row.is_right(rules) })
    and every at, power in powers {
      rows[at + 1].generation == rows[at].generation + (1 << power)
        and can_land(leaps, rules, power, rows[at].generation)
    }
}

pub fn Tower.generation(self) -> Int { @rows[@rows.size - 1].generation }

// Any generation of the start, written out in full.
pub spec fn Tower.stage(self, generation: Int) -> [Id] { grown(@grammar.rules, @start, generation) }

pub spec fn Tower.expansion(self) -> [Id] { @stage(@generation()) }

pub fn Tower.new(take grammar: Grammar, growths: [Growth], start: [Id], generation: Int) -> Tower {
  require generation >= 0
  proved require have_rules(grammar.rules, start), growths.size == grammar.rules.size
  claim result.grammar == old grammar
    and result.start == start
    and result.generation() == generation

  max_height = max_table_height(grammar.rules.size)
  build(grammar, growths, start, generation, max_height, stops_when_full: false)
}

// A generation that's long enough to have every position, of a word whose generations keep growing.
// Each one adds at least a symbol, so the last that an Int can number is always long enough.
pub fn Tower.full(take grammar: Grammar, growths: [Growth], start: [Id]) -> Tower {
  proved require have_rules(grammar.rules, start), growths.size == grammar.rules.size
  claim result.grammar == old grammar and result.start == start
  claim result.generation() == Int.max_value() or result.expansion().size > Int.max_value()

  max_height = max_table_height(grammar.rules.size)
  build(grammar, growths, start, Int.max_value(), max_height, stops_when_full: true)
}

pub fn max_table_height(symbols: Size) -> Int {
  if symbols == 0 { return tall_table_height }
  max(tall_table_height, large_table_lengths / symbols)
}

fn build(
  take grammar: Grammar,
  growths: [Growth],
  start: [Id],
  generation: Int,
  max_height: Int,
  stops_when_full: Bool,
) -> Tower {
  proved require have_rules(grammar.rules, start),
    generation >= 0,
    growths.size == grammar.rules.size
  claim result.grammar == old grammar and result.start == start
  claim result.generation() == generation
    or (stops_when_full and result.expansion().size > Int.max_value())

  var rows: List<Row> = [first_row(grammar)], powers = List<Size>(), leaps = List<Leap>()
  while top(rows).generation < min(generation, max_height)
      and not is_table_complete(top(rows), growths) {
    decreases generation - top(rows).generation

    if stops_when_full and is_full(grammar, start, top(rows)) { break }
    rows.push(next_row(grammar, top(rows)))
    powers.push(0)
  }

  // There's a leap for each bit of the generations that are left.
  floor = copy top(rows)
  var left = generation - floor.generation
  while left > 0 and not (stops_when_full and is_full(grammar, start, top(rows))) {
    invariant are_stacked(grammar.rules, rows, powers, leaps)
    invariant left >= 0 and top(rows).generation + left * (1 << leaps.size) == generation
    invariant are_doublings(leaps, grammar.rules, floor.generation)
      and floor.generation <= top(rows).generation
    invariant every leap in leaps { leap.floor == floor.generation }

    power = leaps.size
    leaps.push(
      if power == 0 {
        Leap.first(grammar, growths, floor)
      } else {
        leaps[power - 1].doubled().without_giants(grammar, floor)
      }
    )

    if left % 2 == 1 {
      rows.push(leaps[power].row_after(top(rows)))
      powers.push(power)
    }

    left /= 2
  }

  offsets = grown_offsets(grammar, start, top(rows))
  Tower { grammar, start, offsets, rows, powers, leaps }
}

// Leaps are only quick once every symbol that grows exponentially is too long.
fn is_table_complete(row: Row, growths: [Growth]) -> Bool {
  proved require growths.size == row.lengths.size

  for symbol, growth in growths {
    if growth == :exponential and row.lengths[symbol] < too_long { return false }
  }

  row.generation >= min_table_height
}

fn is_full(grammar: Grammar, start: [Id], row: Row) -> Bool {
  proved require row.is_right(grammar.rules), have_rules(grammar.rules, start)

  grown_length(grammar, start, row) > Int.max_value()
}

fn top(rows: [Row]) -> read Row {
  require rows.size > 0

  rows[rows.size - 1]
}

// This stops at `too_long`.
pub fn Tower.length(self) -> u64 {
  claim result == capped(@expansion().size)

  @offsets[@start.size]
}

// The place of the starting symbol that a position grows from.
fn Tower.place_of(self, position: u64) -> Int {
  proved require position < @length()
  claim 0 <= result < @start.size and @offsets[result] <= position < @offsets[result + 1]

  proof grown_nothing(@grammar.rules, @generation())
  @offsets.partition_point(offset => offset <= position) - 1
}

// A slice, as it's seen from the start.
fn Tower.first_window(self, from: Int, size: Size) -> Window {
  proved require from >= 0, size > 0, from + size <= @length()
  spec rules = @grammar.rules
  claim result.size == size and result.is_tight(rules, @generation())
  claim result.is_inside(grown(rules, result.symbols, @generation()))
  claim is_trimmed(grown(rules, result.symbols, @generation()), @expansion(), from - result.skip)

  first = @place_of(u64(from))
  last = @place_of(u64(from) + u64(size) - 1)
  prove first <= last by {
    if last < first { grown_through(rules, @start[..first], last, @generation()) }
  }

  symbols = @start[first..last + 1].filter(symbol => top(@rows).lengths[symbol] > 0)
  proof grown_survivors(rules, @start[first..last + 1], @generation())
  proof grown_join(rules, @start[..first], @start[first..last + 1], @generation())
  proof grown_through(rules, @start, first, @generation())
  proof grown_through(rules, @start, last, @generation())
  prove symbols
    == @start[first..last + 1].filter(symbol => grown(rules, [symbol], @generation()).size > 0)
  prove symbols.first() == @start[first]
  Window { symbols, skip: from - Int(@offsets[first]), size }
}

// A position, as it's seen from the start.
fn Tower.first_cursor(self, position: Int) -> Cursor {
  proved require 0 <= position < @length()
  claim result.is_at(@grammar.rules, @generation(), @expansion(), position)

  place = @place_of(u64(position))
  proof grown_through(@grammar.rules, @start, place, @generation())
  Cursor {
    passed: counts_of(@start[..place], @grammar.rules.size),
    symbol: @start[place],
    skip: position - Int(@offsets[place]),
    left: proof_only(@start[..place]),
  }
}

pub fn Tower.slice(self, from: Int, size: Size) -> List<Id> {
  require 0 <= from and u64(from) + u64(size) <= @length()
  claim result == @expansion()[from..from + size]
  claim have_rules(@grammar.rules, result)

  if size == 0 { return [] }
  var window = @first_window(from, size)
  for at, power in reverse @powers {
    // The window's symbols always grow to a part of the word, which has the slice at `skip`.
    invariant window.size == size
      and window.is_tight(@grammar.rules, @rows[at].generation)
      and window.is_inside(grown(@grammar.rules, window.symbols, @rows[at].generation))
      and is_trimmed(
        grown(@grammar.rules, window.symbols, @rows[at].generation),
        @expansion(),
        from - window.skip,
      )

    window = window.descend(@grammar, @leaps, power, @rows[at + 1], @rows[at])
  }

  window.symbols[window.skip..window.skip + size]
}

// How many of each symbol there are among the first `size`.
pub fn Tower.prefix_counts(self, size: Int) -> List<u64> {
  require 0 <= size <= @length()
  claim result.size == @grammar.rules.size
  claim every symbol, count in result { count == @expansion()[..size].count_of(Id(symbol)) }

  if size == 0 { return counts_of([], @grammar.rules.size) }

  // This goes to the prefix's last symbol, since there may be none after it.
  var cursor = @first_cursor(size - 1)
  for at, power in reverse @powers {
    invariant cursor.is_at(@grammar.rules, @rows[at].generation, @expansion(), size - 1)

    cursor = cursor.descend(@grammar, @leaps, power, @rows[at])
  }

  prove @expansion()[..size] == cursor.left + [cursor.symbol]
  cursor.passed[cursor.symbol] += 1
  cursor.passed
}
