// A wall is a run of bounded symbols that's longer than any in a pattern, so no match has all of
// it. Such symbols only grow into more of their kind, so a wall of those that last is there for
// good.
//
// Brackets and turns heap up at the ends of a curve's generations, and soon make one.

import ./expansion { are_complete, grown, have_rules, replaced }
import ./grammar { Id }
import ./growth { Growth }

// `is_bounded` includes the symbols that vanish. A run of `size` of them is a wall.
pub type Walls { pub readonly is_bounded: List<Bool>, pub readonly size: Size } where size > 0

pub spec fn Walls.are_bounded(self, word: [Id]) -> Bool {
  every symbol in word { @is_bounded.get(symbol) == true }
}

// Whether each bounded symbol's children are bounded too.
pub spec fn Walls.suit(self, rules: [List<Id>]) -> Bool {
  @is_bounded.size == rules.size and every symbol, rule in rules {
    if @is_bounded[symbol] { @are_bounded(rule) }
  }
}

pub spec fn Walls.occur_in(self, word: [Id]) -> Bool {
  opaque
  any at in 0..word.size - @size + 1 { @are_bounded(word[at..at + @size]) }
}

pub fn Walls.new(rules: [List<Id>], growths: [Growth], pattern: [Id]) -> Walls {
  proved require are_complete(rules), growths.size == rules.size
  claim result.suit(rules) and not result.occur_in(pattern)

  // A bounded symbol can't have a child that isn't. Checking that spares proving it.
  is_bounded = List.filled_by(rules.size, symbol => not growths[symbol].is_unbounded())
  for symbol, rule in rules {
    if is_bounded[symbol] and rule.any(child => not is_bounded[child]) {
      return Walls { is_bounded: List.filled(rules.size, false), size: pattern.size + 1 }
    }
  }

  var run: Size = 0, longest: Size = 0
  for place, symbol in pattern {
    invariant run <= longest <= place
    invariant run == place or is_bounded.get(pattern[place - run - 1]) != true
    invariant every at in 0..place - longest {
      any each in at..at + longest + 1 { is_bounded.get(pattern[each]) != true }
    }

    run = if is_bounded.get(symbol) == true { run + 1 } else { 0 }
    longest = max(longest, run)
  }

  Walls { is_bounded, size: longest + 1 }
}

pub proof fn Walls.stay_bounded(self, rules: [List<Id>], word: [Id], steps: Int) {
  require @suit(rules), @are_bounded(word)
  claim @are_bounded(grown(rules, word, steps))
  decreases steps

  if steps > 0 { @stay_bounded(rules, replaced(rules, word), steps - 1) }
}

// A word has the walls of any part of it.
pub proof fn Walls.occur_in_part(self, word: [Id], from: Int, to: Int) {
  require 0 <= from <= to <= word.size
  claim if @occur_in(word[from..to]) { @occur_in(word) }

  part = word[from..to]
  prove every at in 0..part.size - @size + 1 {
    if @are_bounded(part[at..at + @size]) { @occur_in(word) }
  } by {
    @occur_at(word, from + at)
  }
}

pub proof fn Walls.occur_at(self, word: [Id], at: Int) {
  require 0 <= at <= word.size - @size, @are_bounded(word[at..at + @size])
  claim @occur_in(word)
}
