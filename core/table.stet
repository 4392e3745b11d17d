// The table of lengths, which has a row for each generation.

import ./grammar { Grammar }

// A length in a row stops here, and then means "this many or more". That's beyond every position,
// so comparing a position with it still gives the right answer.
pub const too_long: u64 = u64.max_value()

// How long each symbol is after some number of generations.
pub data Row { generation: Int, lengths: List<u64> }

pub fn first_row(grammar: Grammar) -> Row {
  Row { generation: 0, lengths: List.filled(grammar.rules.size, u64(1)) }
}

pub fn next_row(grammar: Grammar, row: Row) -> Row {
  var lengths = List<u64>()
  lengths.reserve(grammar.rules.size)
  for rule in grammar.rules {
    var length: u64 = 0
    for child in rule { length = length.saturating_add(row.lengths[child]) }
    lengths.push(length)
  }

  Row { generation: row.generation + 1, lengths }
}
