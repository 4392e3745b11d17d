// Chooses the generations through which each of a plan's seams is followed. Going straight to the
// few in which a seam is needed saves waiting for it to repeat, which can take trillions.

import ./expansion { Steps, have_rules }
import ./grammar { Grammar, Id }
import ./growth { Growth, lifespans, show_vanishing }
import ./scope { Scope }
import ./seam { Follower }

// A symbol's exit is the generation from which the word never has it. `leaving` follows the rules
// of the symbols that have one, `staying` follows the other rules, and `start` follows the start.
pub data Followers { exits: List<Int?>, staying: Follower, leaving: Follower, start: Follower }

// The follower of each symbol's rule.
pub spec fn Followers.by_symbol(self) -> [Follower] {
  @exits.map(exit => if exit is none { @staying } else { @leaving })
}

// Whether each follower covers all of the generations in which its seams are needed.
pub spec fn Followers.suit(self, rules: [List<Id>], pattern: [Id], scope: Scope) -> Bool {
  are_exits(@exits, rules)
    and @staying.rules() == rules
    and @staying.pattern == pattern
    and @leaving.is_like(@staying)
    and @start.is_like(@staying)
    and (every symbol, follower in @by_symbol() { covers_rule(follower, @exits[symbol], scope) })
    and every steps: Steps {
      if scope.has(steps.count) { @start.covers(steps.count) }
    }
}

spec fn covers_rule(follower: Follower, exit: Int?, scope: Scope) -> Bool {
  (if follower.end is some(end) { scope is :only(generation) and generation <= end })
    and (follower.first == 0
      or scope is :only(generation) and exit is some(gone) and follower.first <= generation - gone)
}

pub fn Followers.new(
  grammar: Grammar,
  growths: [Growth],
  start: [Id],
  pattern: [Id],
  scope: Scope,
) -> Followers {
  proved require show_vanishing(growths, grammar.rules), pattern.size > 0
  claim result.suit(grammar.rules, pattern, scope)

  exits = exits_of(grammar)
  :only(generation) = scope else {
    endless = Follower.new(grammar, growths, pattern, end: none)
    return Followers { exits, staying: endless, leaving: endless, start: endless }
  }

  staying = Follower.new(grammar, growths, pattern, end: i128(generation))

  // A symbol that's only in the first few generations has seams that are only needed in the last
  // few, since its children have grown for all of the others.
  last_exit = exits.filter_map(exit => exit).max()
  leaving_from = if last_exit is some(exit) { generation - min(generation, exit) } else { 0 }
  leaving = staying.between(leaving_from, end: i128(generation))

  // The start's seams are only needed in the generation that's searched. A single symbol has none,
  // so it's spared the cost of going there.
  start_from = if start.size > 1 { generation } else { 0 }
  for_start = staying.between(start_from, end: i128(generation) + 1)

  Followers { exits, staying, leaving, start: for_start }
}

pub fn Followers.for_rule(self, symbol: Int) -> read Follower {
  proved require 0 <= symbol < @exits.size

  if @exits[symbol] is none { @staying } else { @leaving }
}

// A symbol's exit is when it would vanish, if each symbol were replaced by its parents.
fn exits_of(grammar: Grammar) -> List<Int?> {
  claim are_exits(result, grammar.rules)

  var parents = List.filled(grammar.rules.size, List<Id>())
  for symbol, rule in grammar.rules {
    invariant are_parents(parents, grammar.rules, symbol)

    for child in rule { parents[child].push(Id(symbol)) }
  }

  // allow(slow-guard): one more pass over the parents costs less than listing them.
  lifespans(Grammar.new(parents))
}

// Whether each of the first `done` symbols is listed as a parent of its children.
spec fn are_parents(parents: [List<Id>], rules: [List<Id>], done: Int) -> Bool {
  parents.size == rules.size
    and (every listed in parents { have_rules(rules, listed) })
    and done <= rules.size <= u32.max_value()
    and every symbol in 0..done {
      every child in rules[symbol] { child < parents.size and parents[child].has(Id(symbol)) }
    }
}

// A symbol leaves the word later than its parents do.
spec fn are_exits(exits: [Int?], rules: [List<Id>]) -> Bool {
  exits.size == rules.size
    and (every exit in exits { (exit else 1) >= 1 })
    and every symbol, rule in rules {
      every child in rule {
        child < exits.size
          and if exits[child] is some(later) { exits[symbol] is some(exit) and exit < later }
      }
    }
}
