// Finds a word's first match, its second or any other, by following it down levels of extents.

part descent

import ./expansion { capped }
import ./extents { Extent, Level, are_offsets, countless }
import ./grammar { Id }
import ./growth { Growth }
import ./matching { at_most_total, is_nth, matches_before, nth_before, total_matches }
import ./mix { extent_of }
import ./plan { Part, Plan }
import ./scope { Scope, late_generation }
import ./shortcuts { Shortcuts }
import ./stride { Stride, position_in_heir }
import ./table { too_long }
import ./tower { max_table_height, min_table_height }

// This stands for every position that an Int can't name.
pub const too_far: u64 = 1 << 63

// The word is a generation of the plan's start. As in a Tower, the levels start as a table and go
// on by strides. Level i + 1 is 2^powers[i] generations after level i.
pub type Finder {
  pub readonly plan: Plan,
  offsets: List<Extent>,
  shortcuts: List<Shortcuts>,
  levels: List<Level>,
  powers: List<Size>,
  strides: List<Stride>,
}
  claim are_stacked(@plan, @levels, @powers, @strides)
  claim are_offsets(@offsets, @plan, @levels[@levels.size - 1].generation)
  claim @shortcuts.size == @plan.rules.size
    and every symbol, rule in @plan.rules { @shortcuts[symbol].are_for(rule, @plan) }

spec fn are_stacked(plan: Plan, levels: [Level], powers: [Size], strides: [Stride]) -> Bool {
  levels.size == powers.size + 1
    and levels[0].generation == 0
    and (every level in levels { level.is_right(plan) })
    and every at, power in powers {
      levels[at + 1].generation == levels[at].generation + (1 << power)
        and can_land(strides, plan, power, levels[at].generation)
    }
}

spec fn can_land(strides: [Stride], plan: Plan, power: Int, generation: Int) -> Bool {
  power == 0 or (power < strides.size and are_doublings(strides, plan, generation))
}

spec fn are_doublings(strides: [Stride], plan: Plan, generation: Int) -> Bool {
  every power, stride in strides {
    stride.is_right(plan) and stride.span == 1 << power and stride.floor <= generation
  }
}

spec fn is_table(levels: [Level], plan: Plan, scope: Scope) -> Bool {
  0 <= levels.size - 1 <= min(scope.last(), Int.max_value())
    and every at, level in levels { level.is_right(plan) and level.generation == at }
}

// The generation that the finder reaches.
pub spec fn Finder.generation(self) -> Int { @levels[@levels.size - 1].generation }

// What `total` and `position` would be if they didn't stop.
pub spec fn Finder.exact_total(self) -> Int { @plan.matches(@plan.start, @generation()) }

pub spec fn Finder.exact_position(self, index: Int) -> Int {
  @plan.position(@plan.start, @generation(), index)
}

// Whether the finder's matches are those of a pattern in a word, as far as they can be counted.
pub spec fn Finder.searches(self, word: [Id], pattern: [Id]) -> Bool {
  pattern.size > 0
    and capped(@exact_total()) == capped(total_matches(word, pattern))
    and every index in 0..capped(@exact_total()) {
      is_nth(word, pattern, index, @exact_position(index))
    }
}

// A finder of an infinite word may stop early, once it has countless matches.
pub spec fn Finder.covers(self, scope: Scope) -> Bool {
  0 <= @generation() <= scope.last()
    and (@generation() == scope.last() or (scope is :all and @exact_total() >= countless))
}

pub fn Finder.new(take plan: Plan, growths: [Growth], scope: Scope) -> Finder {
  proved require growths.size == plan.rules.size
  claim identical(result.plan, old plan) and result.covers(scope)

  levels = table_of(plan, growths, scope)
  build(plan, levels, scope)
}

// Any height gives the same answers, but strides are only quick once the symbols that grow fast
// have stopped changing. So the table goes on until its later half has shown nothing new.
fn table_of(plan: Plan, growths: [Growth], scope: Scope) -> List<Level> {
  proved require growths.size == plan.rules.size
  claim is_table(result, plan, scope)

  // An extent takes twice the memory of a length.
  max_height = Int(min(scope.last(), max_table_height(plan.rules.size) / 2))
  var levels: List<Level> = [Level.first(plan)], best = 0
  var news_at = plan.seams.map(seam => seam.crossings.size).max() else 0
  for height in 0..max_height {
    invariant levels.size == height + 1 and is_table(levels, plan, scope)

    level = levels[height]
    if is_full(plan, level, scope) { break }
    reached = milestones(level)
    if reached > best or is_still_doubling(level, growths) { news_at = max(news_at, height) }
    best = max(best, reached)
    if height >= min_table_height and height / 2 >= news_at { break }
    levels.push(levels[height].next(plan))
  }

  levels
}

// A symbol passes one when it gets a match, when it has countless ones, and when it's too long.
fn milestones(level: Level) -> Int {
  level.extents.count(extent => extent.matches > 0)
    + level.extents.count(extent => extent.matches == countless)
    + level.extents.count(extent => extent.length == too_long)
}

fn is_still_doubling(level: Level, growths: [Growth]) -> Bool {
  proved require growths.size == level.extents.size

  for symbol, growth in growths {
    if growth == :exponential and level.extents[symbol].length < too_long { return true }
  }

  false
}

// Whether an infinite word already has every match that could be asked for.
fn is_full(plan: Plan, level: Level, scope: Scope) -> Bool {
  proved require level.is_right(plan)

  scope is :all and level.total(plan.start, plan).matches == countless
}

// There's a stride for each bit of the generations that the table leaves.
fn build(take plan: Plan, take table: List<Level>, scope: Scope) -> Finder {
  proved require is_table(table, plan, scope)
  claim identical(result.plan, old plan) and result.covers(scope)

  floor = copy top(table)
  var levels = table, powers = List<Size>.filled(levels.size - 1, 0), strides = List<Stride>()
  last = scope.last()
  var left = last - floor.generation
  while left > 0 and not is_full(plan, top(levels), scope) {
    invariant left >= 0 and top(levels).generation + left * (1 << strides.size) == last
    invariant are_doublings(strides, plan, floor.generation)
      and floor.generation <= top(levels).generation

    power = strides.size
    strides.push(
      if power == 0 { Stride.first(plan, floor) } else { strides[power - 1].doubled(plan) }
    )
    if left % 2 == 1 {
      levels.push(strides[power].level_after(top(levels), plan))
      powers.push(power)
    }

    left /= 2
  }

  offsets = top(levels).offsets(plan)
  shortcuts = plan.rules.map(rule => Shortcuts.new(rule, plan))
  Finder { plan, offsets, shortcuts, levels, powers, strides }
}

fn top(levels: [Level]) -> read Level {
  require levels.size > 0

  levels[levels.size - 1]
}

// How many matches the word has. This stops at `countless`.
pub fn Finder.total(self) -> u64 {
  claim result == capped(@exact_total())

  @offsets[@plan.start.size].matches
}

// Where some matches start, given how many come before the first. These stop at `too_far`.
pub fn Finder.positions(self, first: u64, count: Size) -> List<u64> {
  proved require first + count <= capped(@exact_total()), count <= 1 << 48
  proved require every slot in 0..count { @exact_position(first + slot) >= 0 }
  claim result.size == count
  claim every slot, position in result { position == min(@exact_position(first + slot), too_far) }

  var listing = Listing {
    positions: List.filled(count, too_far),
    wanted: proof_only(
      range_list(0, count).map(slot => { u64(max(0, min(@exact_position(first + slot), too_far))) })
    ),
  }

  spec wanted = listing.wanted
  var places = @enter_start(Batch { start: 0, index: first, count, slot: 0 }, edit listing)
  for at, power in reverse @powers {
    // Each match has either been found, or is in a place that leads to it.
    invariant are_sound(places, @plan, @levels[at].generation, wanted)
    invariant every slot in 0..count { listing.tracks(slot, places) }

    if places.is_empty() { return listing.positions }
    places = @descend(places, power, @levels[at], edit listing)
  }

  // In generation 0, a match is a single symbol.
  for at, place in places {
    invariant every slot in 0..count { listing.tracks(slot, places[at..]) }

    listing.positions[place.batch.slot] = min(place.batch.start, too_far)
  }

  listing.positions
}

pub fn Finder.position(self, index: u64) -> u64 {
  proved require index < capped(@exact_total()), @exact_position(index) >= 0
  claim result == min(@exact_position(index), too_far)

  @positions(index, 1)[0]
}

// How many matches start before a position.
pub fn Finder.count_before(
  self,
  position: Int,
  word: ProofOnly<List<Id>>,
  pattern: ProofOnly<List<Id>>,
) -> Int {
  proved require @searches(word, pattern), position >= 0
  claim result == matches_before(word, pattern, position)

  proof at_most_total(word, pattern, position)
  var low = 0, high = Int(min(u64(position), @total()))
  while low < high {
    invariant 0 <= low <= matches_before(word, pattern, position) <= high <= capped(@exact_total())

    middle = low + (high - low) / 2

    // Positions rise with their indexes, which is what lets the range be halved.
    proof nth_before(word, pattern, middle, @exact_position(middle), position)
    if @position(u64(middle)) < position { low = middle + 1 } else { high = middle }
  }

  low
}
