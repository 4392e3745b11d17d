// How much of a pattern fits on each side of a seam. Those two numbers decide which matches cross
// it, so each side can be looked at apart from the other.

import ./expansion { is_trimmed }
import ./grammar { Id }
import ./matching {
  are_crossing, is_match, is_nth, joint_of, matches_in_part, total_in_part, total_matches,
}
import ./runs { head, tail }
import ./scan { overlaps, scan }

// Whether a word begins with a pattern's last few symbols.
pub spec fn finishes(word: [Id], pattern: [Id], size: Int) -> Bool {
  0 <= size < pattern.size and size <= word.size and word[..size] == pattern[pattern.size - size..]
}

// The most of them that it begins with, short of the whole pattern. For the word on a seam's left,
// reverse both it and the pattern.
pub spec fn reach(word: [Id], pattern: [Id]) -> Int { reach_up_to(word, pattern, pattern.size - 1) }

spec fn reach_up_to(word: [Id], pattern: [Id], most: Int) -> Int {
  claim 0 <= result <= max(0, most) and (result == 0 or finishes(word, pattern, result))
  claim every size in result + 1..most + 1 { not finishes(word, pattern, size) }

  if most <= 0 { return 0 }
  if finishes(word, pattern, most) { most } else { reach_up_to(word, pattern, most - 1) }
}

pub fn reach_of(word: [Id], pattern: [Id]) -> Size {
  proved require pattern.size > 0
  claim result == reach(word, pattern)

  most = min(word.size, pattern.size - 1)
  if most == 0 { return 0 }
  lengths = overlaps(word[..most] + pattern[pattern.size - most..])
  for size in reverse 1..most + 1 {
    prove finishes(word, pattern, size) == (lengths[2 * most - size] == size)
    if lengths[2 * most - size] == size { return size }
  }

  0
}

// Whether these matches cross between any two words that have these reaches.
pub spec fn cross_between(distances: [Size], left: Int, right: Int, pattern: [Id]) -> Bool {
  are_crossing(distances, head(pattern, left), tail(pattern, right), pattern)
}

// How far before a seam each match starts, given the reaches of its two sides.
pub fn crossing_of(left: Size, right: Size, pattern: [Id]) -> List<Size> {
  proved require left < pattern.size, right < pattern.size
  claim cross_between(result, left, right, pattern)

  if left + right < pattern.size { return [] }
  scan(pattern[..left] + pattern[pattern.size - right..], pattern).map(position => left - position)
}

pub proof fn reaches_decide(distances: [Size], left: [Id], right: [Id], pattern: [Id]) {
  require pattern.size > 0

  spec back = reach(left.reversed(), pattern.reversed())
  spec ahead = reach(right, pattern)
  claim are_crossing(distances, left, right, pattern)
    == cross_between(distances, back, ahead, pattern)

  joint = joint_of(left, right, pattern)
  short = joint_of(head(pattern, back), tail(pattern, ahead), pattern)
  from = tail(left, pattern.size - 1).size - back
  prove every at in 0..joint.size {
    if is_match(joint, pattern, at) { from <= at <= from + short.size - pattern.size }
  } by {
    match_is_in_reach(left, right, pattern, at)
  }

  matches_only_inside(short, joint, from, pattern, 0, 0)
  prove every index, distance in distances {
    is_nth(joint, pattern, index, from + back - distance)
      == is_nth(short, pattern, index, back - distance)
  } by {
    matches_only_inside(short, joint, from, pattern, index, back - distance)
  }
}

proof fn finishes_mirrored(word: [Id], pattern: [Id], size: Int) {
  require 0 <= size < pattern.size
  claim finishes(word.reversed(), pattern.reversed(), size)
    == (size <= word.size and tail(word, size) == head(pattern, size))
}

proof fn match_is_in_reach(left: [Id], right: [Id], pattern: [Id], at: Int) {
  require pattern.size > 0, is_match(joint_of(left, right, pattern), pattern, at)

  spec distance = tail(left, pattern.size - 1).size - at
  claim distance <= reach(left.reversed(), pattern.reversed())
  claim pattern.size - distance <= reach(right, pattern)

  finishes_mirrored(left, pattern, distance)
  prove finishes(right, pattern, pattern.size - distance)
}

proof fn matches_only_inside(
  part: [Id],
  whole: [Id],
  from: Int,
  pattern: [Id],
  index: Int,
  at: Int,
) {
  require is_trimmed(part, whole, from), pattern.size > 0
  require every each in 0..whole.size {
    if is_match(whole, pattern, each) { from <= each <= from + part.size - pattern.size }
  }

  claim total_matches(whole, pattern) == total_matches(part, pattern)
  claim is_nth(whole, pattern, index, from + at) == is_nth(part, pattern, index, at)

  total_in_part(part, whole, from, pattern)
  if 0 <= at <= part.size - pattern.size { matches_in_part(part, whole, from, pattern, at) }
}
