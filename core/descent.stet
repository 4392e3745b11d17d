// Follows matches down a finder's levels. They go down together, so that a list of them only works
// out each level once, and only goes through a rule once for all the matches that are in it.

part of finder

// Some matches in a row, seen from some generations before they're grown. The word that has them
// begins at `start`, and has `index` matches before them. They're listed from `slot` on.
data Batch { start: u64, index: u64, count: Size, slot: Size }

// A batch in what one symbol grows to.
data Place { symbol: Id, batch: Batch }

// The positions that have been found so far, and what they should all be.
data Listing { positions: List<u64>, wanted: ProofOnly<List<u64>> }

spec fn Batch.has(self, slot: Int) -> Bool { @slot <= slot < @slot + @count }

// Whether the batch's matches, in what some parts grow to, are the ones that are wanted.
spec fn Batch.is_in(self, parts: [Part], plan: Plan, generation: Int, wanted: [u64]) -> Bool {
  @slot + @count <= wanted.size
    and @index + @count <= capped(plan.matches(parts, generation))
    and every slot in @slot..@slot + @count {
      wanted[slot] == min(@start + plan.position(parts, generation, @index + slot - @slot), too_far)
    }
}

spec fn Place.is_sound(self, plan: Plan, generation: Int, wanted: [u64]) -> Bool {
  @symbol < plan.rules.size
    and @batch.count > 0
    and @batch.is_in([:symbol(@symbol)], plan, generation, wanted)
}

spec fn are_sound(places: [Place], plan: Plan, generation: Int, wanted: [u64]) -> Bool {
  every place in places { place.is_sound(plan, generation, wanted) }
}

// Whether a match has been found, or else is in one of the places.
spec fn Listing.tracks(self, slot: Int, places: [Place]) -> Bool {
  @positions.get(slot) == @wanted.get(slot) or any place in places { place.batch.has(slot) }
}

// Whether this has all that an earlier listing had found.
spec fn Listing.follows(self, earlier: Listing) -> Bool {
  @wanted == earlier.wanted
    and @positions.size == earlier.positions.size
    and @positions.size == @wanted.size
    and every slot, position in @positions {
      position == earlier.positions[slot] or position == @wanted[slot]
    }
}

// Shares a batch out among the parts of the start.
fn Finder.enter_start(self, batch: Batch, edit listing: Listing) -> List<Place> {
  spec wanted = (old listing).wanted
  proved require batch.is_in(@plan.start, @plan, @generation(), listing.wanted)
  proved require listing.positions.size == listing.wanted.size
  claim listing.follows(old listing) and are_sound(result, @plan, @generation(), wanted)
  claim every slot in batch.slot..batch.slot + batch.count { listing.tracks(slot, result) }

  var landed = List<Place>(), rest = batch
  while rest.count > 0 {
    invariant listing.follows(old listing) and are_sound(landed, @plan, @generation(), wanted)
    invariant rest.is_in(@plan.start, @plan, @generation(), wanted)
    invariant rest.slot + rest.count == batch.slot + batch.count
    invariant every slot in batch.slot..rest.slot { listing.tracks(slot, landed) }
    decreases rest.count

    at = @offsets.partition_point(offset => offset.matches <= rest.index) - 1

    // The next offset adds just this part's matches, so the batch begins among those.
    proof @plan.through_last(@plan.start[..at + 1], @generation(), rest.index)
    rest = @enter_part(rest, @plan.start, at, @offsets[at], top(@levels), edit landed, edit listing)
  }

  landed
}

// Goes down to a level that's 2^power generations below the one that the places are at.
// allow(deep-input): 2^power is less than `generation_limit`, and is halved in each call.
fn Finder.descend(
  self,
  places: [Place],
  power: Size,
  below: Level,
  edit listing: Listing,
) -> List<Place> {
  spec above = below.generation + (1 << power)
  spec wanted = (old listing).wanted
  proved require below.is_right(@plan), can_land(@strides, @plan, power, below.generation)
  proved require above <= late_generation, are_sound(places, @plan, above, listing.wanted)
  proved require listing.positions.size == listing.wanted.size
  claim listing.follows(old listing) and are_sound(result, @plan, below.generation, wanted)
  claim every slot in 0..wanted.size {
    if (old listing).tracks(slot, places) { listing.tracks(slot, result) }
  }

  claim terminates
  decreases power

  var landed = List<Place>(), leaving = List<Place>()
  for at, place in places {
    invariant every slot in 0..wanted.size {
      if (old listing).tracks(slot, places[..at]) {
        listing.tracks(slot, landed) or listing.tracks(slot, leaving)
      }
    }

    if power == 0 {
      @step_down(place, below, edit landed, edit listing)
    } else if not @enter_heir(place, @strides[power], below, edit landed, edit listing) {
      leaving.push(place)
    }
  }

  if leaving.is_empty() { return landed }
  middle = @strides[power - 1].level_after(below, @plan)
  halfway = @descend(leaving, power - 1, middle, edit listing)
  landed + @descend(halfway, power - 1, below, edit listing)
}

// Whether `landed` and the listing have taken over the matches from one slot to another, and have
// lost none of those that they had.
spec fn Listing.has_gained(
  self,
  landed: [Place],
  earlier: Listing,
  earlier_landed: [Place],
  from: Int,
  to: Int,
) -> Bool {
  @follows(earlier) and every slot in 0..@wanted.size {
    if from <= slot < to or earlier.tracks(slot, earlier_landed) { @tracks(slot, landed) }
  }
}

// Returns false, and does nothing, unless all of the matches are inside the heir.
fn Finder.enter_heir(
  self,
  place: Place,
  stride: Stride,
  below: Level,
  edit landed: List<Place>,
  edit listing: Listing,
) -> Bool {
  spec above = below.generation + stride.span
  spec wanted = (old listing).wanted
  spec end = place.batch.slot + if result { place.batch.count } else { 0 }
  proved require below.is_right(@plan), stride.is_right(@plan), stride.floor <= below.generation
  proved require place.is_sound(@plan, above, listing.wanted)
  proved require are_sound(landed, @plan, below.generation, listing.wanted)
  proved require listing.positions.size == listing.wanted.size
  claim are_sound(landed, @plan, below.generation, wanted)
  claim listing.has_gained(landed, old listing, old landed, place.batch.slot, end)

  batch = place.batch
  heir = stride.heirs[place.symbol] else return false
  passed = extent_of(heir.before, @plan, below)
  if batch.index < passed.matches { return false }
  if batch.index - passed.matches + u64(batch.count) > below.extents[heir.symbol].matches {
    return false
  }

  inner = Place { symbol: heir.symbol, batch: batch.after(passed) }
  prove every slot in batch.slot..batch.slot + batch.count {
    inner.batch.reaches(slot, [:symbol(heir.symbol)], @plan, below.generation, wanted)
  } by {
    index = batch.index + slot - batch.slot
    position_in_heir(@plan, place.symbol, stride.span, stride.floor, heir, below.generation, index)
  }

  inner.land(edit landed, edit listing, proof_only(@plan), proof_only(below.generation))
  true
}

fn Finder.step_down(
  self,
  place: Place,
  below: Level,
  edit landed: List<Place>,
  edit listing: Listing,
) {
  spec steps = below.generation
  spec wanted = (old listing).wanted
  spec end = place.batch.slot + place.batch.count
  proved require below.is_right(@plan), place.is_sound(@plan, steps + 1, listing.wanted)
  proved require are_sound(landed, @plan, steps, listing.wanted)
  proved require listing.positions.size == listing.wanted.size
  claim are_sound(landed, @plan, steps, wanted)
  claim listing.has_gained(landed, old listing, old landed, place.batch.slot, end)

  rule = @plan.rules[place.symbol]
  shortcuts = @shortcuts[place.symbol]
  var rest = place.batch, at: Size = 0, passed = Extent {}
  proof @plan.symbol_is_its_rule(place.symbol, steps, 0)
  loop {
    // The matches that are left are all in the parts from `at` on.
    invariant at <= rule.size and passed.is_of(rule[..at], @plan, steps)
    invariant rest.is_in(rule, @plan, steps, wanted) and passed.matches <= rest.index
    invariant rest.slot + rest.count == end and are_sound(landed, @plan, steps, wanted)
    invariant listing.has_gained(landed, old listing, old landed, place.batch.slot, rest.slot)
    decreases rule.size - at

    (at, passed) = shortcuts.toward(rest.index, at, passed, proof_only(rule), @plan, below)
    extent = below.extent(rule[at], @plan)
    if rest.index - passed.matches < extent.matches {
      rest = @enter_part(rest, rule, at, passed, below, edit landed, edit listing)
      if rest.count == 0 { return }
    }

    passed = passed.plus(extent)
    at += 1
  }
}

// Takes a batch that begins in `parts[at]`, which comes after `passed`, and returns what's left of
// it beyond that part.
fn Finder.enter_part(
  self,
  batch: Batch,
  parts: [Part],
  at: Int,
  passed: Extent,
  level: Level,
  edit landed: List<Place>,
  edit listing: Listing,
) -> Batch {
  spec steps = level.generation
  spec wanted = (old listing).wanted
  proved require level.is_right(@plan), 0 <= at < parts.size, @plan.knows(parts[at])
  proved require batch.is_in(parts, @plan, steps, listing.wanted), batch.count > 0
  proved require passed.is_of(parts[..at], @plan, steps)
  proved require 0 <= batch.index - passed.matches < @plan.matches([parts[at]], steps)
  proved require are_sound(landed, @plan, steps, listing.wanted)
  proved require listing.positions.size == listing.wanted.size
  claim result.is_in(parts, @plan, steps, wanted) and result.count < batch.count
  claim result.slot + result.count == batch.slot + batch.count
  claim result.count == 0 or result.index == passed.matches + @plan.matches([parts[at]], steps)
  claim are_sound(landed, @plan, steps, wanted)
  claim listing.has_gained(landed, old listing, old landed, batch.slot, result.slot)

  var inner = batch.after(passed)
  inner.count = Size(min(u64(batch.count), level.extent(parts[at], @plan).matches - inner.index))
  prove every slot in batch.slot..batch.slot + inner.count {
    inner.reaches(slot, [parts[at]], @plan, steps, wanted)
  } by {
    @plan.position_in_part(parts, at, steps, inner.index + slot - batch.slot)
  }

  match parts[at] {
    :symbol(symbol) => Place { symbol, batch: inner }.land(
      edit landed,
      edit listing,
      proof_only(@plan),
      proof_only(steps),
    )
    :seam(seam, lead) => {
      distances = @plan.seams[seam].at(level.generation + lead)[Int(inner.index)..]
      for done in 0..inner.count {
        listing.positions[batch.slot + done] = min(inner.start - u64(distances[done]), too_far)
      }
    }
  }

  Batch {
    start: batch.start,
    index: batch.index + u64(inner.count),
    count: batch.count - inner.count,
    slot: batch.slot + inner.count,
  }
}

// The same batch, in a word that leaves out what's been passed.
fn Batch.after(self, passed: Extent) -> Batch {
  proved require passed.matches <= @index

  Batch { ..self, start: @start.saturating_add(passed.length), index: @index - passed.matches }
}

spec fn Batch.reaches(
  self,
  slot: Int,
  parts: [Part],
  plan: Plan,
  generation: Int,
  wanted: [u64],
) -> Bool {
  wanted.get(slot) is some(position)
    and position == min(@start + plan.position(parts, generation, @index + slot - @slot), too_far)
}

// Matches behind a symbol that's too long aren't followed, since they may leave the heir in every
// generation.
fn Place.land(
  take self,
  edit landed: List<Place>,
  edit listing: Listing,
  plan: ProofOnly<Plan>,
  steps: ProofOnly<i128>,
) {
  spec wanted = (old listing).wanted
  spec batch = (old self).batch
  proved require @is_sound(plan, steps, listing.wanted),
    are_sound(landed, plan, steps, listing.wanted)
  proved require listing.positions.size == listing.wanted.size
  claim are_sound(landed, plan, steps, wanted)
  claim listing.has_gained(landed, old listing, old landed, batch.slot, batch.slot + batch.count)

  if @batch.start < too_long {
    landed.push(self)
  } else {
    listing.positions[@batch.slot..@batch.slot + @batch.count].fill(too_far)
  }
}
