// Rules and numbers that the tests, the scripts and the benchmarks share. The package's users can't
// import this.

import substitution { Rules, char_rules }

pub const far = 1_000_000_000_000_000_000
pub const largest = Int.max_value()

// Rules whose symbols are their positions in the list.
pub type Plain = List<List<Int>>

pub fn rules_of(plain: [List<Int>]) -> Rules<Int> {
  Rules.new(List.filled_by(plain.size, symbol => (symbol, plain[symbol]))) catch e { panic("{e}") }
}

pub fn letters(rules: [(Char, Str)]) -> Rules<Char> {
  char_rules(rules) catch e { panic("{e}") }
}

pub fn fibonacci() -> Rules<Char> { letters([('A', "AB"), ('B', "A")]) }
