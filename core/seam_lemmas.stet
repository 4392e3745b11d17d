// Why a seam's crossings repeat once its sides do.

part of seam

pub proof fn Seam.repeats(self, generation: Int, times: Int) {
  require generation >= @first + @crossings.size - @period, times >= 0
  claim @crossing(generation + times * @period) == @crossing(generation)
  decreases times

  if times > 0 { @repeats(generation + @period, times - 1) }
}

proof fn Seam.is_listed(self, generation: Int) {
  claim @crossing(generation).size == 0 or any crossing in @crossings { crossing.size > 0 }
  decreases generation

  if generation >= @first + @crossings.size { @is_listed(generation - @period) }
}

proof fn mirror_vanishes_alike(grammar: Grammar, growths: [Growth]) {
  spec mirror = mirrored(grammar.rules)

  require show_vanishing(growths, grammar.rules)

  claim are_complete(mirror) and show_vanishing(growths, mirror)

  prove every symbol: Id {
    if never_vanishes(grammar.rules, symbol) { never_vanishes(mirror, symbol) }
  } by {
    prove every steps: Steps { grown(mirror, [symbol], steps.count).size > 0 } by {
      grown_mirrored(grammar.rules, [symbol], steps.count)
    }
  }
}

// The sides decide the matches that cross the seam, in their own generation and in each later one.
proof fn Follower.sides_show(
  self,
  sides: Sides,
  left: [Id],
  right: [Id],
  generation: Int,
  more: Int,
  distances: [Size],
) {
  require @are_sides(sides, left, right, generation), more >= 0

  spec back = reach(grown(@backward.rules, sides.left, more), @pattern.reversed())
  spec ahead = reach(grown(@rules(), sides.right, more), @pattern)
  claim @cross(distances, left, right, generation + more)
    == cross_between(distances, back, ahead, @pattern)

  // Each side is like its word, and the two reaches decide the matches.
  later = generation + more
  @backward.alike_reach(sides.left, left.reversed(), generation, more)
  @forward.alike_reach(sides.right, right, generation, more)
  grown_mirrored(@rules(), left, later)
  reaches_decide(distances, grown(@rules(), left, later), grown(@rules(), right, later), @pattern)
}

proof fn Follower.stays_right(
  self,
  seam: Seam,
  sides: Sides,
  left: [Id],
  right: [Id],
  generation: Int,
) {
  spec end = seam.first + seam.crossings.size

  require @are_sides(sides, left, right, end), @are_sides(sides, left, right, end - seam.period)
  require every at, crossing in seam.crossings { @cross(crossing, left, right, seam.first + at) }
  require generation >= seam.first

  claim @cross(seam.crossing(generation), left, right, generation)

  decreases generation

  if generation >= end {
    earlier = generation - seam.period
    @stays_right(seam, sides, left, right, earlier)
    @sides_show(sides, left, right, end, generation - end, seam.crossing(earlier))
    @sides_show(sides, left, right, end - seam.period, generation - end, seam.crossing(earlier))
  }
}

// A seam whose sides have come round is right for ever.
proof fn Follower.repeat_is_seam(self, seam: Seam, sides: Sides, left: [Id], right: [Id]) {
  spec end = seam.first + seam.crossings.size

  require @are_sides(sides, left, right, end), @are_sides(sides, left, right, end - seam.period)
  require every at, crossing in seam.crossings { @cross(crossing, left, right, seam.first + at) }
  require seam.first == @first

  claim @is_seam(seam, left, right)

  prove every steps: Steps {
    if @covers(steps.count) { @cross(seam.crossing(steps.count), left, right, steps.count) }
  } by {
    @stays_right(seam, sides, left, right, steps.count)
  }
}
