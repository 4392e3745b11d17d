// Brackets and turns heap up at the ends of a curve's generations, so those ends never settle. Such
// symbols, and all that they lead to, are bricks. A wall is a run of bricks that's longer than any
// in a pattern, so no match has all of it. Bricks only grow into bricks, so a wall of those that
// last is there for good.

import ./descendants { descendants_of }
import ./expansion { are_complete, grown, have_rules, replaced }
import ./grammar { Id }
import ./growth { Growth }

// A run of `size` bricks is a wall.
pub type Walls { pub readonly is_brick: List<Bool>, pub readonly size: Size } where size > 0

pub spec fn Walls.are_bricks(self, word: [Id]) -> Bool {
  every symbol in word { @is_brick.get(symbol) == true }
}

// Whether each brick's children are bricks too.
pub spec fn Walls.suit(self, rules: [List<Id>]) -> Bool {
  @is_brick.size == rules.size and every symbol, rule in rules {
    if @is_brick[symbol] { @are_bricks(rule) }
  }
}

pub spec fn Walls.occur_in(self, word: [Id]) -> Bool {
  opaque
  any at in 0..word.size - @size + 1 { @are_bricks(word[at..at + @size]) }
}

pub fn Walls.new(rules: [List<Id>], growths: [Growth], pattern: [Id]) -> Walls {
  proved require are_complete(rules), growths.size == rules.size, rules.size <= u32.max_value()
  claim result.suit(rules) and not result.occur_in(pattern)

  bricks = descendants_of(rules, heaped_symbols(rules, growths))
  is_brick = List.filled_by(rules.size, symbol => bricks.has(Id(symbol)))

  var run: Size = 0, longest: Size = 0
  for place, symbol in pattern {
    invariant run == place or is_brick.get(pattern[place - run - 1]) != true
    invariant every at in 0..place - longest {
      any each in at..at + longest + 1 { is_brick.get(pattern[each]) != true }
    }

    run = if is_brick.get(symbol) == true { run + 1 } else { 0 }
    longest = max(longest, run)
  }

  Walls { is_brick, size: longest + 1 }
}

// The bounded symbols that come before all of a rule's unbounded ones, or after them all. Any other
// choice would give the same answers, but slowly.
fn heaped_symbols(rules: [List<Id>], growths: [Growth]) -> List<Id> {
  proved require are_complete(rules), growths.size == rules.size
  claim have_rules(rules, result)

  var heaped = List<Id>()
  for rule in rules {
    first = rule.find_where(child => growths[child].is_unbounded()) else continue
    last = rule.find_last_where(child => growths[child].is_unbounded()) else continue
    heaped.extend(rule[..first])
    heaped.extend(rule[last + 1..])
  }

  heaped
}

pub proof fn Walls.stay_bricks(self, rules: [List<Id>], word: [Id], steps: Int) {
  require @suit(rules), @are_bricks(word)
  claim @are_bricks(grown(rules, word, steps))
  decreases steps

  if steps > 0 { @stay_bricks(rules, replaced(rules, word), steps - 1) }
}

// A word has the walls of any part of it.
pub proof fn Walls.occur_in_part(self, word: [Id], from: Int, to: Int) {
  require 0 <= from <= to <= word.size
  claim if @occur_in(word[from..to]) { @occur_in(word) }
}
