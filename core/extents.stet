// The table of extents, which has a level for each generation of a plan. It's to a search what the
// table of lengths is to a slice.

import ./expansion { capped }
import ./grammar { Id }
import ./plan { Gauge, Part, Plan }
import ./scope { generation_limit }

// A number of matches stops here, as a length does, and then means "this many or more". The matches
// before a position and those that a search skips don't add up to so many.
pub const countless: u64 = u64.max_value()

// How long a word is, and how many matches it has.
pub data Extent { length: u64 = 0, matches: u64 = 0 }

pub spec fn Extent.read(self, gauge: Gauge) -> Int {
  if gauge.is_length { @length } else { @matches }
}

pub spec fn Extent.is_of(self, parts: [Part], plan: Plan, generation: Int) -> Bool {
  @length == capped(plan.length(parts, generation))
    and @matches == capped(plan.matches(parts, generation))
}

pub fn Extent.plus(self, other: Extent, times: u64 = 1) -> Extent {
  Extent {
    length: @length.saturating_add(other.length.saturating_mul(times)),
    matches: @matches.saturating_add(other.matches.saturating_mul(times)),
  }
}

// The extent of each symbol after some number of generations.
pub data Level { generation: i128, extents: List<Extent> }

pub spec fn Level.is_right(self, plan: Plan) -> Bool {
  0 <= @generation < generation_limit
    and @extents.size == plan.rules.size
    and every symbol, extent in @extents { extent.is_of([:symbol(Id(symbol))], plan, @generation) }
}

pub fn Level.first(plan: Plan) -> Level {
  claim result.is_right(plan) and result.generation == 0

  extents = List.filled_by(plan.rules.size, symbol => {
    Extent { length: 1, matches: if plan.pattern == [Id(symbol)] { 1 } else { 0 } }
  })

  Level { generation: 0, extents }
}

pub fn Level.next(self, plan: Plan) -> Level {
  proved require @is_right(plan), @generation < Int.max_value()
  claim result.is_right(plan) and result.generation == @generation + 1

  extents = List.filled_by(plan.rules.size, symbol => {
    proof plan.symbol_is_its_rule(Id(symbol), @generation, 0)
    @total(plan.rules[symbol], plan)
  })

  Level { generation: @generation + 1, extents }
}

pub fn Level.total(self, parts: [Part], plan: Plan) -> Extent {
  proved require @is_right(plan), every part in parts { plan.knows(part) }
  claim result.is_of(parts, plan, @generation)

  var total = Extent {}
  for part in parts { total = total.plus(@extent(part, plan)) }

  total
}

pub spec fn are_offsets(offsets: [Extent], plan: Plan, generation: Int) -> Bool {
  offsets.size == plan.start.size + 1
    and every place, offset in offsets { offset.is_of(plan.start[..place], plan, generation) }
}

// The extent of what comes before each part of the plan's start, and then of all of it.
pub fn Level.offsets(self, plan: Plan) -> List<Extent> {
  proved require @is_right(plan)
  claim are_offsets(result, plan, @generation)

  var offsets: List<Extent> = [Extent {}]
  for place, part in plan.start { offsets.push(offsets[place].plus(@extent(part, plan))) }

  offsets
}

pub fn Level.extent(self, part: Part, plan: Plan) -> Extent {
  proved require @is_right(plan), plan.knows(part)
  claim result.is_of([part], plan, @generation)

  match part {
    :symbol(symbol) => @extents[symbol]
    :seam(seam, lead) => Extent { matches: u64(plan.seams[seam].at(@generation + lead).size) }
  }
}
