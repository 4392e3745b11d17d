// The table of lengths, which has a row for each generation.

import ./expansion { capped, grown, grown_nothing, grown_through, have_rules }
import ./grammar { Grammar, Id }

// A length in a row stops here, and then means "this many or more". That's beyond every position,
// so comparing a position with it still gives the right answer.
pub const too_long: u64 = u64.max_value()

// How long each symbol is after some number of generations.
pub data Row { generation: Int, lengths: List<u64> }

pub spec fn Row.is_right(self, rules: [List<Id>]) -> Bool {
  @generation >= 0
    and @lengths.size == rules.size
    and rules.size <= u32.max_value()
    and every symbol in 0..rules.size {
      @lengths[symbol] == capped(grown(rules, [Id(symbol)], @generation).size)
    }
}

pub fn first_row(grammar: Grammar) -> Row {
  claim result.is_right(grammar.rules) and result.generation == 0

  Row { generation: 0, lengths: List.filled(grammar.rules.size, u64(1)) }
}

pub fn next_row(grammar: Grammar, row: Row) -> Row {
  proved require row.is_right(grammar.rules), row.generation < Int.max_value()
  claim result.is_right(grammar.rules) and result.generation == row.generation + 1

  var lengths = List<u64>()
  lengths.reserve(grammar.rules.size)
  for symbol, rule in grammar.rules {
    invariant lengths.size == symbol
    invariant every done in 0..symbol {
      lengths[done] == capped(grown(grammar.rules, [Id(done)], row.generation + 1).size)
    }

    lengths.push(grown_length(grammar, rule, row))
  }

  Row { generation: row.generation + 1, lengths }
}

pub fn grown_length(grammar: Grammar, word: [Id], row: Row) -> u64 {
  proved require row.is_right(grammar.rules), have_rules(grammar.rules, word)
  claim result == capped(grown(grammar.rules, word, row.generation).size)

  var length: u64 = 0
  proof grown_nothing(grammar.rules, row.generation)
  for place, symbol in word {
    // Capping each sum on the way gives the same as capping the exact total.
    invariant length == capped(grown(grammar.rules, word[..place], row.generation).size)

    proof grown_through(grammar.rules, word, place, row.generation)
    length = length.saturating_add(row.lengths[symbol])
  }

  length
}

pub spec fn are_offsets(offsets: [u64], rules: [List<Id>], word: [Id], generation: Int) -> Bool {
  offsets.size == word.size + 1 and every place, offset in offsets {
    offset == capped(grown(rules, word[..place], generation).size)
  }
}

// Where each of a word's symbols begins once it has grown, and then where the last one ends.
pub fn grown_offsets(grammar: Grammar, word: [Id], row: Row) -> List<u64> {
  proved require row.is_right(grammar.rules), have_rules(grammar.rules, word)
  claim are_offsets(result, grammar.rules, word, row.generation)

  var offsets: List<u64> = [0]
  proof grown_nothing(grammar.rules, row.generation)
  for place, symbol in word {
    // Each offset so far is the length that the symbols before it grow to.
    invariant offsets.size == place + 1
    invariant every done, offset in offsets {
      offset == capped(grown(grammar.rules, word[..done], row.generation).size)
    }

    proof grown_through(grammar.rules, word, place, row.generation)
    offsets.push(offsets[place].saturating_add(row.lengths[symbol]))
  }

  offsets
}
