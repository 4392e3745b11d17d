// The matches that cross the place where two words meet, in each of their generations.
//
// Those only depend on the few symbols to each side, so they have to repeat in the end.

import ./edge { Trimmer }
import ./grammar { Grammar, Id }
import ./growth { Growth }
import ./scan { scan }

// For each generation from `first` on, `crossings` says how far before the seam each match starts.
// Its last `period` items repeat for ever.
pub type Seam { first: Int, pub readonly crossings: List<List<Size>>, period: Size }
  where first >= 0, 1 <= period <= crossings.size

// The earliest generation that this one is known to repeat.
pub fn Seam.phase(self, generation: i128) -> i128 {
  again = i128(@first) + @crossings.size - @period
  if generation < again + @period { generation } else { again + (generation - again) % @period }
}

pub fn Seam.at(self, generation: i128) -> [Size] {
  if generation < @first { return [] }
  @crossings[Int(@phase(generation) - @first)]
}

// Follows seams for one pattern, from generation `first` on. If there's an `end`, they're only
// right for the generations before it. `backward` has the rules reversed, to follow a word's last
// symbols.
pub type Follower {
  pattern: List<Id>,
  first: Int,
  end: Int?,
  forward: Trimmer,
  pub readonly backward: Trimmer,
  forward_images: List<List<Id>>,
  backward_images: List<List<Id>>,
}

pub fn Follower.new(
  grammar: Grammar,
  growths: [Growth],
  pattern: [Id],
  first: Int,
  end: Int?,
) -> Follower {
  forward = Trimmer.new(grammar.rules, growths, pattern.size - 1)
  backward = Trimmer.new(grammar.rules.map(rule => rule.reversed()), growths, pattern.size - 1)
  forward_images = forward.images(first)
  backward_images = backward.images(first)
  Follower { pattern, first, end, forward, backward, forward_images, backward_images }
}

// The edges of the two words. Each is read away from the seam, so `left` is reversed.
data Sides { left: List<Id>, right: List<Id> }

// The seam between two words, of which `left` is reversed.
pub fn Follower.seam(self, left: [Id], right: [Id]) -> Seam {
  var crossings = List<List<Size>>()
  var sides = Sides {
    left: @backward.replaced(left, @backward_images),
    right: @forward.replaced(right, @forward_images),
  }

  // Keeping all the earlier sides would take the square of a long pattern's size.
  var saved = sides, saved_at = 0
  loop {
    crossings.push(@crossing(sides))
    sides = Sides { left: @backward.next(sides.left), right: @forward.next(sides.right) }
    period = crossings.size - saved_at
    if sides == saved or (@end is some(end) and i128(@first) + crossings.size >= end) {
      return Seam { first: @first, crossings, period }
    }

    if period > saved_at {
      saved = sides
      saved_at = crossings.size
    }
  }
}

fn Follower.crossing(self, sides: Sides) -> List<Size> {
  left = sides.left.first_items(@pattern.size - 1)
  joint = left.reversed() + sides.right.first_items(@pattern.size - 1)
  scan(joint, @pattern).map(position => left.size - position)
}
