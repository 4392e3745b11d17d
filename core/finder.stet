// Finds a word's first match, its second or any other, by following it down levels of extents.

import ./grammar { Id }
import ./growth { Growth }
import ./mix { extent_of }
import ./plan { Extent, Level, Plan, countless }
import ./stride { Stride }
import ./table { too_long }
import ./tower { max_table_height, min_table_height }

// This stands for every position that an Int can't name.
pub const too_far: u64 = 1 << 63

// By this generation, an infinite word has either all of its matches or countless ones.
const late_generation: i128 = (1 << 114) - 1

// The word is a generation of symbol 0. As in a Tower, the levels start as a table and go on by
// strides. Level i + 1 is 2^powers[i] generations after level i.
pub type Finder { plan: Plan, levels: List<Level>, powers: List<Size>, strides: List<Stride> }

// An infinite word has no `generation`.
pub fn Finder.new(take plan: Plan, growths: [Growth], generation: Int?) -> Finder {
  levels = table_of(plan, growths, generation)
  build(plan, levels, generation)
}

// Any height gives the same answers, but strides are only quick once the symbols that grow fast
// have stopped changing. So the table goes on until its later half has shown nothing new.
fn table_of(plan: Plan, growths: [Growth], generation: Int?) -> List<Level> {
  // An extent takes twice the memory of a length.
  max_height = min(generation else Int.max_value(), max_table_height(plan.rules.size) / 2)
  var levels: List<Level> = [plan.first_level()], best = 0
  var news_at = plan.seams.map(seam => seam.crossings.size).max() else 0
  for height in 0..max_height {
    level = levels[height]
    if is_full(level, generation) { break }
    reached = milestones(level)
    if reached > best or is_still_doubling(level, growths) { news_at = max(news_at, height) }
    best = max(best, reached)
    if height >= min_table_height and height / 2 >= news_at { break }
    levels.push(plan.next_level(levels[height]))
  }

  levels
}

// A symbol passes one when it gets a match, when it has countless ones, and when it's too long.
fn milestones(level: Level) -> Int {
  level.extents.count(extent => extent.matches > 0)
    + level.extents.count(extent => extent.matches == countless)
    + level.extents.count(extent => extent.length == too_long)
}

fn is_still_doubling(level: Level, growths: [Growth]) -> Bool {
  for symbol, growth in growths {
    if growth == :exponential and level.extents[symbol].length < too_long { return true }
  }

  false
}

// Whether an infinite word already has every match that could be asked for.
fn is_full(level: Level, generation: Int?) -> Bool {
  generation is none and level.extents[0].matches == countless
}

// There's a stride for each bit of the generations that the table leaves.
fn build(take plan: Plan, take table: List<Level>, generation: Int?) -> Finder {
  floor = copy top(table)
  var levels = table, powers = List<Size>.filled(levels.size - 1, 0), strides = List<Stride>()
  var left =
    (if generation is some(last) { i128(last) } else { late_generation }) - floor.generation
  while left > 0 and not is_full(top(levels), generation) {
    power = strides.size
    strides.push(
      if power == 0 { Stride.first(plan, floor) } else { strides[power - 1].doubled(plan) }
    )
    if left % 2 == 1 {
      levels.push(strides[power].level_after(top(levels), plan))
      powers.push(power)
    }

    left /= 2
  }

  Finder { plan, levels, powers, strides }
}

fn top(levels: [Level]) -> read Level {
  require levels.size > 0

  levels[levels.size - 1]
}

// How many matches the word has. This stops at `countless`.
pub fn Finder.total(self) -> u64 { top(@levels).extents[0].matches }

// Where a match starts, given how many come before it. This stops at `too_far`.
pub fn Finder.position(self, index: u64) -> u64 {
  var trail = Trail.inside(Place { symbol: 0, start: 0, index })
  for at, power in reverse @powers {
    :inside(place) = trail else break
    trail = @descend(place, power, @levels[at])
  }

  match trail {
    :inside(place) => min(place.start, too_far)
    :found(position) => position
  }
}

// How many matches start before a position.
pub fn Finder.count_before(self, position: Int) -> Int {
  var low = 0, high = Int(min(u64(position), @total()))
  while low < high {
    middle = low + (high - low) / 2
    if @position(u64(middle)) < position { low = middle + 1 } else { high = middle }
  }

  low
}

// A match, seen from some generations before it's grown. What `symbol` grows to begins at `start`,
// and has `index` matches before this one.
data Place { symbol: Id, start: u64, index: u64 }

type Trail = inside(Place) | found(u64)

// Goes down to a level that's 2^power generations below the one that the place is at.
// allow(deep-input): power is less than 114, and is 1 less in each call.
fn Finder.descend(self, place: Place, power: Size, below: Level) -> Trail {
  if power == 0 { return @step_down(place, below) }

  if @strides[power].heirs[place.symbol] is some(heir) {
    passed = extent_of(heir.before, @plan, below)
    if place.is_within(passed, below.extents[heir.symbol]) {
      return place.enter(heir.symbol, passed)
    }
  }

  middle = @strides[power - 1].level_after(below, @plan)
  match @descend(place, power - 1, middle) {
    :inside(halfway) => @descend(halfway, power - 1, below)
    :found(position) => :found(position)
  }
}

fn Finder.step_down(self, place: Place, below: Level) -> Trail {
  var passed = Extent {}
  for part in @plan.rules[place.symbol] {
    extent = @plan.extent(part, below)
    if place.is_within(passed, extent) {
      match part {
        :symbol(child) => return place.enter(child, passed)
        :seam(seam, lead) => {
          distance =
            @plan.seams[seam].at(below.generation + lead)[Int(place.index - passed.matches)]
          return :found(min(place.start.saturating_add(passed.length) - u64(distance), too_far))
        }
      }
    }

    passed = passed.plus(extent)
  }

  never  // A place's match is inside its symbol.
}

// Whether the match is in a part that has this extent, and comes after `passed`.
fn Place.is_within(self, passed: Extent, extent: Extent) -> Bool {
  passed.matches <= @index and @index - passed.matches < extent.matches
}

// A match behind a symbol that's too long isn't followed, since it may leave the heir in every
// generation.
fn Place.enter(self, symbol: Id, passed: Extent) -> Trail {
  start = @start.saturating_add(passed.length)
  if start == too_long { return :found(too_far) }
  :inside(Place { symbol, start, index: @index - passed.matches })
}
