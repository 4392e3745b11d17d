// The matches that cross the place where two words meet, in each of their generations.
//
// Those only depend on the few symbols to each side, so they have to repeat in the end.

import ./edge { Trimmer }
import ./grammar { Grammar, Id }
import ./growth { Growth }
import ./scan { scan }

// For each generation, `crossings` says how far before the seam each match starts. Its last
// `period` items repeat for ever.
pub type Seam { pub readonly crossings: List<List<Size>>, period: Size }
  where 1 <= period <= crossings.size

// The listed generation that this one repeats.
pub fn Seam.phase(self, generation: i128) -> Int {
  if generation < @crossings.size { return Int(generation) }
  again = @crossings.size - @period
  again + Int((generation - again) % @period)
}

pub fn Seam.at(self, generation: i128) -> [Size] { @crossings[@phase(generation)] }

// Follows seams for one pattern. `backward` has the rules reversed, to follow a word's last
// symbols.
pub type Follower { pattern: List<Id>, forward: Trimmer, pub readonly backward: Trimmer }

pub fn Follower.new(grammar: Grammar, growths: [Growth], pattern: [Id]) -> Follower {
  Follower {
    pattern,
    forward: Trimmer.new(grammar.rules, growths, pattern.size - 1),
    backward: Trimmer.new(grammar.rules.map(rule => rule.reversed()), growths, pattern.size - 1),
  }
}

// The edges of the two words. Each is read away from the seam, so `left` is reversed.
pub data Sides { left: List<Id>, right: List<Id> }

// If there's an `end`, the seam is only right for the generations before it.
pub fn Follower.seam(self, take first: Sides, end: Int?) -> Seam {
  var sides = first, crossings = List<List<Size>>()

  // Keeping all the earlier sides would take the square of a long pattern's size.
  var saved = sides, saved_at = 0
  loop {
    crossings.push(@crossing(sides))
    sides = Sides { left: @backward.next(sides.left), right: @forward.next(sides.right) }
    period = crossings.size - saved_at
    if sides == saved or (end is some(last) and crossings.size >= last) {
      return Seam { crossings, period }
    }

    if period > saved_at {
      saved = sides
      saved_at = crossings.size
    }
  }
}

fn Follower.crossing(self, sides: Sides) -> List<Size> {
  left = sides.left.first_items(@pattern.size - 1)
  joint = left.reversed() + sides.right.first_items(@pattern.size - 1)
  scan(joint, @pattern).map(position => left.size - position)
}
