// The matches that cross the place where two words meet, in each of their generations.
//
// Those only depend on the few symbols to each side, so they have to repeat in the end.

part seam_lemmas

import ./edge { Trimmer, grown_mirrored, mirrored }
import ./expansion { Steps, are_complete, grown, have_rules }
import ./grammar { Grammar, Id }
import ./growth { Growth, never_vanishes, show_vanishing }
import ./matching { are_crossing }
import ./pool { Handle, Pool }
import ./reach { cross_between, crossing_of, reach, reaches_decide }

// For each generation from `first` on, `crossings` says how far before the seam each match starts.
// Its last `period` items repeat for ever.
pub type Seam {
  pub readonly first: Int,
  pub readonly crossings: List<List<Size>>,
  pub readonly period: Size,
} where first >= 0, 1 <= period <= crossings.size

pub spec fn Seam.crossing(self, generation: Int) -> [Size] {
  decreases generation

  if generation < @first { return [] }
  if generation < @first + @crossings.size {
    @crossings[generation - @first]
  } else {
    @crossing(generation - @period)
  }
}

// The earliest generation that this one is known to repeat.
pub fn Seam.phase(self, generation: i128) -> i128 {
  claim min(generation, @first) <= result < @first + @crossings.size
  claim every steps: Steps {
    if steps.count >= 0 {
      @crossing(result + steps.count) == @crossing(generation + steps.count)
    }
  }

  again = i128(@first) + @crossings.size - @period
  if generation < again + @period { return generation }
  phase = again + (generation - again) % @period
  spec times = (generation - again) / @period
  prove every steps: Steps {
    if steps.count >= 0 {
      @crossing(phase + steps.count) == @crossing(generation + steps.count)
    }
  } by {
    @repeats(phase + steps.count, times)
  }

  phase
}

pub fn Seam.at(self, generation: i128) -> [Size] {
  claim result == @crossing(generation)

  if generation < @first { return [] }
  phase = @phase(generation)
  @crossings[Int(phase - @first)]
}

pub fn Seam.is_ever_crossed(self) -> Bool {
  claim every steps: Steps { result or @crossing(steps.count).size == 0 } by {
    @is_listed(steps.count)
  }

  @crossings.any(crossing => not crossing.is_empty())
}

// Follows seams for one pattern, from generation `first` on. If there's an `end`, they're only
// right for the generations before it. `backward` has the rules reversed, to follow a word's last
// symbols.
pub type Follower {
  pub readonly pattern: List<Id>,
  pub readonly first: Int,
  pub readonly end: i128?,
  pub readonly forward: Trimmer,
  pub readonly backward: Trimmer,
  forward_images: List<List<Id>>,
  backward_images: List<List<Id>>,
}
  claim @forward.pattern == @pattern and @backward.pattern == @pattern.reversed()
  claim @backward.rules == mirrored(@forward.rules)
  claim @forward.are_images(@forward_images, @first)
    and @backward.are_images(@backward_images, @first)

pub spec fn Follower.rules(self) -> [List<Id>] { @forward.rules }

pub spec fn Follower.covers(self, generation: Int) -> Bool {
  @first <= generation and not (@end is some(end) and generation >= end)
}

// Whether these matches cross from one word to the other, once both have grown.
pub spec fn Follower.cross(
  self,
  distances: [Size],
  left: [Id],
  right: [Id],
  generation: Int,
) -> Bool {
  are_crossing(
    distances,
    grown(@rules(), left, generation),
    grown(@rules(), right, generation),
    @pattern,
  )
}

pub spec fn Follower.is_seam(self, seam: Seam, left: [Id], right: [Id]) -> Bool {
  opaque
  every steps: Steps {
    if @covers(steps.count) { @cross(seam.crossing(steps.count), left, right, steps.count) }
  }
}

// A follower from generation 0 on.
pub fn Follower.new(grammar: Grammar, growths: [Growth], pattern: [Id], end: i128?) -> Follower {
  proved require show_vanishing(growths, grammar.rules), pattern.size > 0
  claim result.rules() == grammar.rules and result.pattern == pattern
  claim result.first == 0 and result.end == end

  proof mirror_vanishes_alike(grammar, growths)
  forward = Trimmer.new(grammar.rules, growths, pattern)
  backward = Trimmer.new(grammar.rules.map(rule => rule.reversed()), growths, pattern.reversed())
  forward_images = forward.images(0)
  backward_images = backward.images(0)
  Follower { pattern, first: 0, end, forward, backward, forward_images, backward_images }
}

// Whether two followers only differ in their generations, and so can share their pools.
pub spec fn Follower.is_like(self, other: Follower) -> Bool {
  identical(@forward, other.forward)
    and identical(@backward, other.backward)
    and @pattern == other.pattern
}

// The same follower for other generations.
pub fn Follower.between(self, first: Int, end: i128?) -> Follower {
  proved require first >= 0
  claim result.is_like(self) and result.first == first and result.end == end

  forward_images = @forward.images(first)
  backward_images = @backward.images(first)
  Follower { ..self, first, end, forward_images, backward_images }
}

// The edges that have been seen on each side of a seam.
pub data Pools { left: Pool, right: Pool }

pub spec fn Pools.serve(self, follower: Follower) -> Bool {
  identical(@left.trimmer, follower.backward) and identical(@right.trimmer, follower.forward)
}

pub fn Follower.pools(self, room: Size) -> Pools {
  claim result.serve(self)

  Pools { left: Pool.new(@backward, room), right: Pool.new(@forward, room) }
}

// The edges of the two words. Each is read away from the seam, so `left` is reversed.
spec data Sides { left: List<Id>, right: List<Id> }

// Where those are in the pools.
data Handles { left: Handle, right: Handle }

spec fn Pools.have(self, handles: Handles) -> Bool {
  @left.has(handles.left) and @right.has(handles.right)
}

spec fn Pools.sides(self, handles: Handles) -> Sides {
  Sides { left: @left.edge(handles.left), right: @right.edge(handles.right) }
}

spec fn Follower.are_sides(self, sides: Sides, left: [Id], right: [Id], generation: Int) -> Bool {
  generation >= 0
    and @backward.is_edge(sides.left, grown(@backward.rules, left.reversed(), generation))
    and @forward.is_edge(sides.right, grown(@forward.rules, right, generation))
}

// The seam between two words. `edge` is the backward edge of the left one.
pub fn Follower.seam(
  self,
  edge: [Id],
  left: ProofOnly<List<Id>>,
  right: [Id],
  edit pools: Pools,
) -> Seam {
  proved require @backward.is_edge(edge, left.reversed()), have_rules(@rules(), right)
  proved require pools.serve(self)
  claim @is_seam(result, left, right) and pools.serve(self)

  var crossings = List<List<Size>>()
  var now = Handles {
    left: pools.left.add(@backward.replaced(edge, @backward_images, proof_only(@first))),
    right: pools.right.add(@forward.replaced(right, @forward_images, proof_only(@first))),
  }

  proof @backward.alike_grown(pools.sides(now).left, edge, left.reversed(), 0, @first)

  // The pools may forget any other edges, so they can't tell when the seam has come round.
  var saved = copy now, saved_at = 0
  loop {
    // `saved` stands for an earlier generation, so once `now` equals it the seam has come round.
    invariant pools.serve(self) and pools.have(now) and pools.have(saved)
    invariant @are_sides(pools.sides(saved), left, right, @first + saved_at)
    invariant @are_sides(pools.sides(now), left, right, @first + crossings.size)
    invariant every at, crossing in crossings { @cross(crossing, left, right, @first + at) }
    decreases (1 << 48) - crossings.size  // This is the room that's left in a List.

    (now.left, saved.left) = pools.left.make_room(now.left, saved.left)
    (now.right, saved.right) = pools.right.make_room(now.right, saved.right)

    spec generation = @first + crossings.size
    spec before = pools.sides(now)
    crossing = @crossing(now, edit pools)
    proof @sides_show(before, left, right, generation, 0, crossing)
    crossings.push(crossing)

    is_last = @end is some(end) and i128(@first) + crossings.size >= end
    if not is_last {
      now = Handles { left: pools.left.next(now.left), right: pools.right.next(now.right) }
      proof @backward.alike_grown(
        pools.sides(now).left,
        before.left,
        left.reversed(),
        generation,
        1,
      )
      proof @forward.alike_grown(pools.sides(now).right, before.right, right, generation, 1)
    }

    period = crossings.size - saved_at
    if is_last or now == saved {
      seam = Seam { first: @first, crossings, period }
      prove every steps: Steps {
        if @covers(steps.count) { @cross(seam.crossing(steps.count), left, right, steps.count) }
      } by {
        if not is_last {
          @stays_right(seam, pools.sides(now), left, right, steps.count)
        }
      }

      return seam
    }

    if period > saved_at {
      saved = copy now
      saved_at = crossings.size
    }
  }
}

fn Follower.crossing(self, handles: Handles, edit pools: Pools) -> List<Size> {
  spec sides = (old pools).sides(handles)
  spec back = reach(sides.left, @pattern.reversed())
  proved require pools.serve(self), pools.have(handles)
  claim pools.left.extends(old pools.left) and pools.right.extends(old pools.right)
  claim cross_between(result, back, reach(sides.right, @pattern), @pattern)

  // There are far more left edges than right ones, and most needn't be looked at.
  ahead = pools.right.reach(handles.right)
  if ahead == 0 or pools.left.size_of(handles.left) + ahead < @pattern.size { return [] }

  crossing_of(pools.left.reach(handles.left), ahead, @pattern)
}
