// One generation of one symbol, held as the rows of lengths that lead up to it.

import ./cursor { Cursor }
import ./grammar { Grammar, Id }
import ./table { Row, first_row, next_row }
import ./window { Window }

pub type Tower { pub readonly grammar: Grammar, pub readonly start: Id, rows: List<Row> }

pub fn Tower.new(take grammar: Grammar, start: Id, generation: Int) -> Tower {
  var rows: List<Row> = [first_row(grammar)]
  for below in 0..generation { rows.push(next_row(grammar, rows[below])) }
  Tower { grammar, start, rows }
}

// This stops at `too_long`.
pub fn Tower.length(self) -> u64 { @rows[@rows.size - 1].lengths[@start] }

pub fn Tower.slice(self, from: Int, size: Size) -> List<Id> {
  require 0 <= from and u64(from) + u64(size) <= @length()

  if size == 0 { return [] }
  var window = Window { symbols: [@start], skip: from, size }
  for below in reverse 0..@rows.size - 1 { window = window.step_down(@grammar, @rows[below]) }
  window.symbols
}

// How many of each symbol there are among the first `size`.
pub fn Tower.prefix_counts(self, size: Int) -> List<u64> {
  require 0 <= size <= @length()

  zeros = List.filled(@grammar.rules.size, u64(0))
  if size == 0 { return zeros }

  // This goes to the prefix's last symbol, since there may be none after it.
  var cursor = Cursor { passed: zeros, symbol: @start, skip: size - 1 }
  for below in reverse 0..@rows.size - 1 { cursor = cursor.step_down(@grammar, @rows[below]) }
  cursor.passed[cursor.symbol] += 1
  cursor.passed
}
