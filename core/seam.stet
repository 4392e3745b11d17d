// The matches that cross the place where two words meet, in each of their generations.
//
// Those only depend on the few symbols to each side, so they have to repeat in the end.

part seam_lemmas

import ./edge { Trimmer, grown_mirrored, mirrored }
import ./expansion { Steps, are_complete, grown, have_rules }
import ./grammar { Grammar, Id }
import ./growth { Growth, never_vanishes, show_vanishing }
import ./matching { are_crossing }
import ./period { should_save }
import ./pool { Handles, Pool, Pools, Sides }
import ./reach { cross_between, crossing_of, reach, reaches_decide }

// For each generation from `first` on, `crossings` says how far before the seam each match starts.
// Its last `period` items repeat for ever.
pub type Seam {
  pub readonly first: Int,
  pub readonly crossings: List<List<Size>>,
  pub readonly period: Size,
} where first >= 0, 1 <= period <= crossings.size

pub spec fn Seam.crossing(self, generation: Int) -> [Size] {
  decreases generation

  if generation < @first { return [] }
  if generation < @first + @crossings.size {
    @crossings[generation - @first]
  } else {
    @crossing(generation - @period)
  }
}

// The earliest generation that this one is known to repeat.
pub fn Seam.phase(self, generation: i128) -> i128 {
  claim min(generation, @first) <= result < @first + @crossings.size
  claim every steps: Steps {
    if steps.count >= 0 {
      @crossing(result + steps.count) == @crossing(generation + steps.count)
    }
  }

  again = i128(@first) + @crossings.size - @period
  if generation < again + @period { return generation }
  phase = again + (generation - again) % @period
  spec times = (generation - again) / @period
  prove every steps: Steps {
    if steps.count >= 0 {
      @crossing(phase + steps.count) == @crossing(generation + steps.count)
    }
  } by {
    @repeats(phase + steps.count, times)
  }

  phase
}

pub fn Seam.at(self, generation: i128) -> [Size] {
  claim result == @crossing(generation)

  if generation < @first { return [] }
  phase = @phase(generation)
  @crossings[Int(phase - @first)]
}

pub fn Seam.is_ever_crossed(self) -> Bool {
  claim every steps: Steps { result or @crossing(steps.count).size == 0 } by {
    @is_listed(steps.count)
  }

  @crossings.any(crossing => not crossing.is_empty())
}

// Follows seams for one pattern, from generation `first` on. If there's an `end`, they're only
// right for the generations before it. `backward` has the rules reversed, to follow a word's last
// symbols.
pub type Follower {
  pub readonly pattern: List<Id>,
  pub readonly first: Int,
  pub readonly end: i128?,
  pub readonly forward: Trimmer,
  pub readonly backward: Trimmer,
  forward_images: List<List<Id>>,
  backward_images: List<List<Id>>,
}
  claim @forward.pattern == @pattern and @backward.pattern == @pattern.reversed()
  claim @backward.rules == mirrored(@forward.rules)
  claim @forward.are_images(@forward_images, @first)
    and @backward.are_images(@backward_images, @first)

pub spec fn Follower.rules(self) -> [List<Id>] { @forward.rules }

pub spec fn Follower.covers(self, generation: Int) -> Bool {
  @first <= generation and not (@end is some(end) and generation >= end)
}

// Whether these matches cross from one word to the other, once both have grown.
pub spec fn Follower.cross(
  self,
  distances: [Size],
  left: [Id],
  right: [Id],
  generation: Int,
) -> Bool {
  are_crossing(
    distances,
    grown(@rules(), left, generation),
    grown(@rules(), right, generation),
    @pattern,
  )
}

pub spec fn Follower.is_seam(self, seam: Seam, left: [Id], right: [Id]) -> Bool {
  opaque
  every steps: Steps {
    if @covers(steps.count) { @cross(seam.crossing(steps.count), left, right, steps.count) }
  }
}

// A follower from generation 0 on.
pub fn Follower.new(grammar: Grammar, growths: [Growth], pattern: [Id], end: i128?) -> Follower {
  proved require show_vanishing(growths, grammar.rules), pattern.size > 0
  claim result.rules() == grammar.rules and result.pattern == pattern
  claim result.first == 0 and result.end == end

  proof mirror_vanishes_alike(grammar, growths)
  forward = Trimmer.new(grammar.rules, growths, pattern)
  backward = Trimmer.new(grammar.rules.map(rule => rule.reversed()), growths, pattern.reversed())
  forward_images = forward.images(0)
  backward_images = backward.images(0)
  Follower { pattern, first: 0, end, forward, backward, forward_images, backward_images }
}

// Whether two followers only differ in their generations, and so can share their pools.
pub spec fn Follower.is_like(self, other: Follower) -> Bool {
  identical(@forward, other.forward)
    and identical(@backward, other.backward)
    and @pattern == other.pattern
}

// The same follower for other generations.
pub fn Follower.between(self, first: Int, end: i128?) -> Follower {
  proved require first >= 0
  claim result.is_like(self) and result.first == first and result.end == end

  forward_images = @forward.images(first)
  backward_images = @backward.images(first)
  Follower { ..self, first, end, forward_images, backward_images }
}

pub spec fn Follower.can_use(self, pools: Pools) -> Bool {
  identical(pools.left.trimmer, @backward) and identical(pools.right.trimmer, @forward)
}

pub fn Follower.pools(self, room: Size) -> Pools {
  claim @can_use(result)

  Pools { left: Pool.new(@backward, room), right: Pool.new(@forward, room) }
}

spec fn Follower.are_sides(self, sides: Sides, left: [Id], right: [Id], generation: Int) -> Bool {
  generation >= 0
    and @backward.is_edge(sides.left, grown(@backward.rules, left.reversed(), generation))
    and @forward.is_edge(sides.right, grown(@forward.rules, right, generation))
}

// Follows the seam between two words until it repeats or the follower ends. `edge` is the backward
// edge of the left one.
pub fn Follower.seam(
  self,
  edge: [Id],
  left: ProofOnly<List<Id>>,
  right: [Id],
  edit pools: Pools,
) -> Seam {
  proved require @backward.is_edge(edge, left.reversed()), have_rules(@rules(), right)
  proved require @can_use(pools)
  claim @is_seam(result, left, right) and @can_use(pools)

  var trail = pools.start_trail(
    @backward.replaced(edge, @backward_images, proof_only(@first)),
    @forward.replaced(right, @forward_images, proof_only(@first)),
  )

  proof @backward.alike_grown(pools.sides(trail.now).left, edge, left.reversed(), 0, @first)

  var crossings = List<List<Size>>(), saved_at = 0
  loop {
    // The saved sides are an earlier generation's, so the seam has come round once they're met
    // again.
    invariant @can_use(pools) and pools.have(trail.now) and pools.have(trail.saved)
    invariant @are_sides(pools.sides(trail.saved), left, right, @first + saved_at)
    invariant @are_sides(pools.sides(trail.now), left, right, @first + crossings.size)
    invariant every at, crossing in crossings { @cross(crossing, left, right, @first + at) }
    decreases (1 << 48) - crossings.size  // This is the room that's left in a List.

    spec generation = @first + crossings.size
    spec before = pools.sides(trail.now)
    crossing = @crossing(trail.now, edit pools)
    proof @sides_show(before, left, right, generation, 0, crossing)
    crossings.push(crossing)

    // Beyond the follower's end, any period will do.
    period = crossings.size - saved_at
    if @end is some(end) and i128(@first) + crossings.size >= end {
      return Seam { first: @first, crossings, period }
    }

    pools.advance(edit trail)
    spec after = pools.sides(trail.now)
    proof @backward.alike_grown(after.left, before.left, left.reversed(), generation, 1)
    proof @forward.alike_grown(after.right, before.right, right, generation, 1)

    if trail.now == trail.saved {
      seam = Seam { first: @first, crossings, period }
      proof @repeat_is_seam(seam, after, left, right)
      return seam
    }

    if should_save(crossings.size, saved_at) {
      trail.saved = trail.now
      saved_at = crossings.size
    }
  }
}

fn Follower.crossing(self, handles: Handles, edit pools: Pools) -> List<Size> {
  spec sides = (old pools).sides(handles)
  spec back = reach(sides.left, @pattern.reversed())
  proved require @can_use(pools), pools.have(handles)
  claim pools.left.extends(old pools.left) and pools.right.extends(old pools.right)
  claim cross_between(result, back, reach(sides.right, @pattern), @pattern)

  // There are far more left edges than right ones, and most needn't be looked at.
  ahead = pools.right.reach(handles.right)
  if ahead == 0 or pools.left.size_of(handles.left) + ahead < @pattern.size { return [] }

  crossing_of(pools.left.reach(handles.left), ahead, @pattern)
}
