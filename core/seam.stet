// The matches that cross the place where two words meet, in each of their generations.
//
// Those only depend on the few symbols to each side, so they have to repeat in the end.

part seam_lemmas

import ./edge { Trimmer, grown_mirrored, mirrored, never_vanishes, show_vanishing }
import ./expansion { Steps, are_complete, grown, grown_twice, have_rules }
import ./grammar { Grammar, Id }
import ./growth { Growth }
import ./matching { are_crossing }
import ./reach { cross_between, crossing_of, finishes, reach, reach_of, reaches_decide, same_reach }

// For each generation from `first` on, `crossings` says how far before the seam each match starts.
// Its last `period` items repeat for ever.
pub type Seam {
  pub readonly first: Int,
  pub readonly crossings: List<List<Size>>,
  pub readonly period: Size,
} where first >= 0, 1 <= period <= crossings.size

pub spec fn Seam.crossing(self, generation: Int) -> [Size] {
  decreases generation

  if generation < @first { return [] }
  if generation < @first + @crossings.size {
    @crossings[generation - @first]
  } else {
    @crossing(generation - @period)
  }
}

// The earliest generation that this one is known to repeat.
pub fn Seam.phase(self, generation: i128) -> i128 {
  claim min(generation, @first) <= result < @first + @crossings.size
  claim every steps: Steps {
    if steps.count >= 0 {
      @crossing(result + steps.count) == @crossing(generation + steps.count)
    }
  }

  again = i128(@first) + @crossings.size - @period
  if generation < again + @period { return generation }
  phase = again + (generation - again) % @period
  spec times = (generation - again) / @period
  prove every steps: Steps {
    if steps.count >= 0 {
      @crossing(phase + steps.count) == @crossing(generation + steps.count)
    }
  } by {
    @repeats(phase + steps.count, times)
  }

  phase
}

pub fn Seam.at(self, generation: i128) -> [Size] {
  claim result == @crossing(generation)

  if generation < @first { return [] }
  phase = @phase(generation)
  @crossings[Int(phase - @first)]
}

pub fn Seam.is_ever_crossed(self) -> Bool {
  claim every steps: Steps { result or @crossing(steps.count).size == 0 } by {
    @is_listed(steps.count)
  }

  @crossings.any(crossing => not crossing.is_empty())
}

// Follows seams for one pattern, from generation `first` on. If there's an `end`, they're only
// right for the generations before it. `backward` has the rules reversed, to follow a word's last
// symbols.
pub type Follower {
  pub readonly pattern: List<Id>,
  pub readonly first: Int,
  pub readonly end: i128?,
  forward: Trimmer,
  pub readonly backward: Trimmer,
  forward_images: List<List<Id>>,
  backward_images: List<List<Id>>,
}
  claim @forward.size == @pattern.size - 1 and @backward.size == @pattern.size - 1
  claim @backward.rules == mirrored(@forward.rules)
  claim @forward.are_images(@forward_images, @first)
    and @backward.are_images(@backward_images, @first)

pub spec fn Follower.rules(self) -> [List<Id>] { @forward.rules }

pub spec fn Follower.covers(self, generation: Int) -> Bool {
  @first <= generation and not (@end is some(end) and generation >= end)
}

// Whether these matches cross from one word to the other, once both have grown.
pub spec fn Follower.cross(
  self,
  distances: [Size],
  left: [Id],
  right: [Id],
  generation: Int,
) -> Bool {
  are_crossing(
    distances,
    grown(@rules(), left, generation),
    grown(@rules(), right, generation),
    @pattern,
  )
}

pub spec fn Follower.is_seam(self, seam: Seam, left: [Id], right: [Id]) -> Bool {
  opaque
  every steps: Steps {
    if @covers(steps.count) { @cross(seam.crossing(steps.count), left, right, steps.count) }
  }
}

pub fn Follower.new(
  grammar: Grammar,
  growths: [Growth],
  pattern: [Id],
  first: Int,
  end: i128?,
) -> Follower {
  proved require show_vanishing(growths, grammar.rules), pattern.size > 0, first >= 0
  claim result.rules() == grammar.rules and result.pattern == pattern
  claim result.first == first and result.end == end

  proof mirror_vanishes_alike(grammar, growths)
  forward = Trimmer.new(grammar.rules, growths, pattern.size - 1)
  backward = Trimmer.new(grammar.rules.map(rule => rule.reversed()), growths, pattern.size - 1)
  forward_images = forward.images(first)
  backward_images = backward.images(first)
  Follower { pattern, first, end, forward, backward, forward_images, backward_images }
}

// The edges of the two words. Each is read away from the seam, so `left` is reversed.
data Sides { left: List<Id>, right: List<Id> }

spec fn Follower.are_sides(self, sides: Sides, left: [Id], right: [Id], generation: Int) -> Bool {
  generation >= 0
    and @backward.is_edge(sides.left, grown(@backward.rules, left.reversed(), generation))
    and @forward.is_edge(sides.right, grown(@forward.rules, right, generation))
}

// The seam between two words. `edge` is the backward edge of the left one.
pub fn Follower.seam(self, edge: [Id], left: ProofOnly<List<Id>>, right: [Id]) -> Seam {
  proved require @backward.is_edge(edge, left.reversed()), have_rules(@rules(), right)
  claim @is_seam(result, left, right)

  var crossings = List<List<Size>>()
  var sides = Sides {
    left: @backward.replaced(edge, @backward_images, proof_only(@first)),
    right: @forward.replaced(right, @forward_images, proof_only(@first)),
  }

  proof @backward.alike_grown(sides.left, edge, left.reversed(), 0, @first)

  // Keeping all the earlier sides would take the square of a long pattern's size.
  var saved = sides, saved_at = 0
  loop {
    // `saved` stands for an earlier generation, so once `sides` equals it the seam has come round.
    invariant 0 <= saved_at <= crossings.size and @are_sides(saved, left, right, @first + saved_at)
    decreases (1 << 48) - crossings.size  // This is the room that's left in a List.

    spec generation = @first + crossings.size
    crossings.push(
      @crossing(sides, left, proof_only(right), proof_only(Steps { count: generation }))
    )
    spec before = sides
    sides = Sides { left: @backward.next(sides.left), right: @forward.next(sides.right) }
    proof @backward.alike_grown(sides.left, before.left, left.reversed(), generation, 1)
    proof @forward.alike_grown(sides.right, before.right, right, generation, 1)

    period = crossings.size - saved_at
    if sides == saved or (@end is some(end) and i128(@first) + crossings.size >= end) {
      seam = Seam { first: @first, crossings, period }
      prove every steps: Steps {
        if @covers(steps.count) { @cross(seam.crossing(steps.count), left, right, steps.count) }
      } by {
        if sides == saved { @stays_right(seam, sides, left, right, steps.count) }
      }

      return seam
    }

    if period > saved_at {
      saved = sides
      saved_at = crossings.size
    }
  }
}

fn Follower.crossing(
  self,
  sides: Sides,
  left: ProofOnly<List<Id>>,
  right: ProofOnly<List<Id>>,
  steps: ProofOnly<Steps>,
) -> List<Size> {
  proved require @are_sides(sides, left, right, steps.count)
  claim @cross(result, left, right, steps.count)

  back = reach_of(sides.left, @pattern.reversed())
  crossing = crossing_of(back, reach_of(sides.right, @pattern), @pattern)
  proof @sides_show(sides, left, right, steps.count, 0, crossing)
  crossing
}
