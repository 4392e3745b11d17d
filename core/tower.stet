// One generation of one symbol, held as the rows of lengths that lead up to it.

import ./grammar { Grammar, Id }
import ./table { Row, first_row, next_row }
import ./window { Window }

pub type Tower { pub readonly grammar: Grammar, pub readonly start: Id, rows: List<Row> }

pub fn Tower.new(take grammar: Grammar, start: Id, generation: Int) -> Tower {
  var rows: List<Row> = [first_row(grammar)]
  for below in 0..generation { rows.push(next_row(grammar, rows[below])) }
  Tower { grammar, start, rows }
}

// This stops at `too_long`.
pub fn Tower.length(self) -> u64 { @rows[@rows.size - 1].lengths[@start] }

pub fn Tower.slice(self, from: Int, size: Size) -> List<Id> {
  require 0 <= from and u64(from) + u64(size) <= @length()

  if size == 0 { return [] }
  var window = Window { symbols: [@start], skip: from, size }
  for below in reverse 0..@rows.size - 1 { window = window.step_down(@grammar, @rows[below]) }
  window.symbols
}
