// Rules and numbers that the tests, the scripts and the benchmarks share. The package's users can't
// import this.

import substitution { Rules, char_rules }

pub const far = 1_000_000_000_000_000_000
pub const largest = Int.max_value()

// Rules whose symbols are their positions in the list.
pub type Plain = List<List<Int>>

pub fn rules_of(plain: [List<Int>]) -> Rules<Int> {
  Rules.new(List.filled_by(plain.size, symbol => (symbol, plain[symbol]))) catch e { panic("{e}") }
}

pub fn letters(rules: [(Char, Str)]) -> Rules<Char> {
  char_rules(rules) catch e { panic("{e}") }
}

pub fn fibonacci() -> Rules<Char> { letters([('A', "AB"), ('B', "A")]) }

// Each symbol becomes all of the symbols in turn, starting from itself.
pub fn thue_morse_on(symbols: Int) -> Plain {
  List.filled_by(symbols, symbol => List.filled_by(symbols, at => (symbol + at) % symbols))
}

// Closing brackets heap up at the end of each generation of F.
pub fn bush() -> Rules<Char> {
  letters([('F', "FF+[+F-F-F]-[-F+F+F]"), ('+', "+"), ('-', "-"), ('[', "["), (']', "]")])
}

// Each symbol becomes the one before it, and 0 vanishes.
pub fn countdown(from: Int) -> Plain {
  List.filled_by(from + 1, symbol => if symbol > 0 { [symbol - 1] } else { [] })
}

// Symbols 0 to 69 each double into the next, and symbol 70 vanishes. So symbol 0 grows to more
// symbols than a number can hold, and then to none.
pub fn doubling_then_vanishing() -> Plain {
  List.filled_by(71, symbol => List.filled(if symbol < 70 { 2 } else { 0 }, symbol + 1))
}

// Cycles of these lengths only repeat together after 7 trillion generations.
pub const twelve_primes: List<Int> = [2, 3, 5, 7, 11, 13, 17, 19, 23, 29, 31, 37]

// A cycle of each length, in which every symbol becomes the next. They're numbered from `first` on.
pub data Cycles { first: Int, lengths: List<Int> }

pub fn Cycles.rules(self) -> Plain {
  var plain: Plain = []
  for length in @lengths {
    entry = @first + plain.size
    for phase in 1..=length { plain.push([entry + phase % length]) }
  }

  plain
}

// What the first symbol of each cycle has become in this generation.
pub fn Cycles.generation(self, number: Int) -> List<Int> {
  List.filled_by(@lengths.size, at => @first + @lengths[..at].sum() + number % @lengths[at])
}
