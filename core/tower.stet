// One generation of one symbol, held as the rows of lengths that lead up to it.

import ./cursor { Cursor }
import ./grammar { Grammar, Id }
import ./growth { Growth }
import ./leap { Leap, first_leap }
import ./table { Row, first_row, next_row, too_long }
import ./window { Window }

// Any height gives the same answers. By this one, polynomials of a high degree are too long as
// well, which keeps their symbols out of the leaps.
const min_table_height = 100

// The rows start as a table, with one for each generation, and go on by leaps. Row i + 1 is
// 2^powers[i] generations after row i, and leaps[p] spans 2^p generations.
pub type Tower {
  pub readonly grammar: Grammar,
  pub readonly start: Id,
  rows: List<Row>,
  powers: List<Size>,
  leaps: List<Leap>,
}

pub fn Tower.new(take grammar: Grammar, growths: [Growth], start: Id, generation: Int) -> Tower {
  require generation >= 0

  build(grammar, growths, start, generation, stops_when_full: false)
}

// A generation that's long enough to have every position, of a word whose generations keep growing.
// Each one adds at least a symbol, so the last that an Int can number is always long enough.
pub fn Tower.full(take grammar: Grammar, growths: [Growth], start: Id) -> Tower {
  build(grammar, growths, start, Int.max_value(), stops_when_full: true)
}

fn build(
  take grammar: Grammar,
  growths: [Growth],
  start: Id,
  generation: Int,
  stops_when_full: Bool,
) -> Tower {
  var tower = Tower { rows: [first_row(grammar)], powers: [], leaps: [], grammar, start }
  while tower.top().generation < generation and not is_table_complete(tower.top(), growths) {
    if stops_when_full and tower.is_full() { return tower }
    tower.add_row(next_row(tower.grammar, tower.top()), 0)
  }

  // There's a leap for each bit of the generations that are left.
  var left = generation - tower.top().generation
  while left > 0 {
    if stops_when_full and tower.is_full() { return tower }
    leap = if tower.leaps.last() is some(half) {
      half.doubled()
    } else {
      first_leap(tower.grammar, growths, tower.top())
    }

    if left % 2 == 1 { tower.add_row(leap.row_after(tower.top()), tower.leaps.size) }
    tower.leaps.push(leap)
    left /= 2
  }

  tower
}

// Leaps are only quick once every symbol that grows exponentially is too long.
fn is_table_complete(top: Row, growths: [Growth]) -> Bool {
  for symbol, growth in growths {
    if growth == :exponential and top.lengths[symbol] < too_long { return false }
  }

  top.generation >= min_table_height
}

fn Tower.is_full(self) -> Bool { @length() > Int.max_value() }

fn Tower.top(self) -> read Row { @rows[@rows.size - 1] }

fn Tower.add_row(edit self, take row: Row, power: Size) {
  @rows.push(row)
  @powers.push(power)
}

// This stops at `too_long`.
pub fn Tower.length(self) -> u64 { @top().lengths[@start] }

pub fn Tower.slice(self, from: Int, size: Size) -> List<Id> {
  require 0 <= from and u64(from) + u64(size) <= @length()

  if size == 0 { return [] }
  var window = Window { symbols: [@start], skip: from, size }
  for at, power in reverse @powers {
    window = window.descend(@grammar, @leaps, power, @rows[at + 1], @rows[at])
  }

  window.symbols
}

// How many of each symbol there are among the first `size`.
pub fn Tower.prefix_counts(self, size: Int) -> List<u64> {
  require 0 <= size <= @length()

  zeros = List.filled(@grammar.rules.size, u64(0))
  if size == 0 { return zeros }

  // This goes to the prefix's last symbol, since there may be none after it.
  var cursor = Cursor { passed: zeros, symbol: @start, skip: size - 1 }
  for at, power in reverse @powers { cursor = cursor.descend(@grammar, @leaps, power, @rows[at]) }
  cursor.passed[cursor.symbol] += 1
  cursor.passed
}
