// The rules as a search sees them, and a table of how many matches each symbol grows to have.
//
// A match in what a symbol grows to is either inside one child, or across the seam before the child
// that it ends in. Taking the children and the seams in turn gives the matches in rising order.

import ./grammar { Grammar, Id }
import ./growth { Growth, lifespans }
import ./seam { Follower, Seam }

// A seam has its index in the plan, and the number of generations that it's ahead by.
pub type Part = symbol(Id) | seam(Size, i128)

// Each rule has its children, and between them the seams that are ever crossed. `heirs` has the
// place in each rule of the child that carries on its growth, as in a Leap.
pub type Plan {
  pub readonly rules: List<List<Part>>,
  pub readonly heirs: List<Int?>,
  pub readonly seams: List<Seam>,
  pub readonly pattern: List<Id>,
}

// The plan for one generation of symbol 0, or with none for all of them.
pub fn Plan.new(grammar: Grammar, growths: [Growth], pattern: [Id], generation: Int?) -> Plan {
  // A symbol that's only in the first few generations has seams that are only needed in the last
  // few. Going straight to those saves waiting for a repeat, which can take trillions.
  exits = exits_of(grammar)
  latest = exits.filter_map(exit => exit).max()
  late = if generation is some(last) and latest is some(exit) { last - min(last, exit) } else { 0 }
  from_start = Follower.new(grammar, growths, pattern, 0, generation)
  from_late = Follower.new(grammar, growths, pattern, late, generation)

  var rules = List<List<Part>>(), seams = List<Seam>()
  for symbol, rule in grammar.rules {
    follower = if exits[symbol] is none { from_start } else { from_late }
    rules.push(parts_of(rule, follower, edit seams))
  }

  heirs = List.filled_by(rules.size, symbol => {
    rules[symbol].find_where(part => part is :symbol(child) and growths[child] == growths[symbol])
  })

  Plan { rules, heirs, seams, pattern }
}

// For each symbol, the generation from which the word never has it, if there is one. That's when
// the symbol would vanish if each were replaced by its parents.
fn exits_of(grammar: Grammar) -> List<Int?> {
  var parents = List.filled(grammar.rules.size, List<Id>())
  for symbol, rule in grammar.rules {
    for child in rule { parents[child].push(Id(symbol)) }
  }

  lifespans(Grammar.new(parents))
}

fn parts_of(rule: [Id], follower: Follower, edit seams: List<Seam>) -> List<Part> {
  var parts = List<Part>(), left = List<Id>()
  for child in rule {
    if not left.is_empty() {
      seam = follower.seam(left, [child])
      if seam.crossings.any(crossing => not crossing.is_empty()) {
        parts.push(:seam(seams.size, 0))
        seams.push(seam)
      }
    }

    parts.push(:symbol(child))
    left = follower.backward.edge_of([child] + left)
  }

  parts
}

// A number of matches stops here, as a length does, and then means "this many or more". The matches
// before a position and those that a search skips don't add up to so many.
pub const countless: u64 = u64.max_value()

// How long a word is, and how many matches it has.
pub data Extent { length: u64 = 0, matches: u64 = 0 }

pub fn Extent.plus(self, other: Extent, times: u64 = 1) -> Extent {
  Extent {
    length: @length.saturating_add(other.length.saturating_mul(times)),
    matches: @matches.saturating_add(other.matches.saturating_mul(times)),
  }
}

// The extent of each symbol after some number of generations.
pub data Level { generation: i128, extents: List<Extent> }

pub fn Plan.first_level(self) -> Level {
  extents = List.filled_by(@rules.size, symbol => {
    Extent { length: 1, matches: if @pattern == [Id(symbol)] { 1 } else { 0 } }
  })

  Level { generation: 0, extents }
}

pub fn Plan.next_level(self, level: Level) -> Level {
  Level { generation: level.generation + 1, extents: @rules.map(rule => @total(rule, level)) }
}

fn Plan.total(self, parts: [Part], level: Level) -> Extent {
  var total = Extent {}
  for part in parts { total = total.plus(@extent(part, level)) }

  total
}

pub fn Plan.extent(self, part: Part, level: Level) -> Extent {
  match part {
    :symbol(symbol) => level.extents[symbol]
    :seam(seam, lead) => Extent { matches: u64(@seams[seam].at(level.generation + lead).size) }
  }
}
