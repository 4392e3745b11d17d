// What searching a word in full gives. The claims about matches are written in these terms, and
// none of this is ever compiled.

import ./expansion { is_trimmed }
import ./grammar { Id }
import ./runs { head, tail }

pub spec fn is_match(word: [Id], pattern: [Id], at: Int) -> Bool {
  opaque

  claim if result { 0 <= at <= word.size - pattern.size }

  0 <= at <= word.size - pattern.size and word[at..at + pattern.size] == pattern
}

// The matches that lie wholly inside a range, in rising order.
pub spec fn matches_inside(word: [Id], pattern: [Id], from: Int, to: Int) -> [Int] {
  opaque
  range_list(from, to - pattern.size + 1).filter(at => is_match(word, pattern, at))
}

pub spec fn matches_from(word: [Id], pattern: [Id], from: Int) -> [Int] {
  matches_inside(word, pattern, from, word.size)
}

// How many matches start before a position.
pub spec fn matches_before(word: [Id], pattern: [Id], position: Int) -> Int {
  claim 0 <= result <= max(0, position)

  if position <= 0 { return 0 }
  matches_before(word, pattern, position - 1) + Int(is_match(word, pattern, position - 1))
}

pub spec fn total_matches(word: [Id], pattern: [Id]) -> Int {
  matches_before(word, pattern, word.size)
}

// Whether there's a match at a position, with `index` others before it.
pub spec fn is_nth(word: [Id], pattern: [Id], index: Int, at: Int) -> Bool {
  is_match(word, pattern, at) and matches_before(word, pattern, at) == index
}

// The part of `left + right` that has just the matches that cross from one to the other.
pub spec fn joint_of(left: [Id], right: [Id], pattern: [Id]) -> [Id] {
  tail(left, pattern.size - 1) + head(right, pattern.size - 1)
}

// Whether `distances` says how far before the end of `left` each of those matches starts.
pub spec fn are_crossing(distances: [Size], left: [Id], right: [Id], pattern: [Id]) -> Bool {
  opaque
  joint = joint_of(left, right, pattern)
  distances.size == total_matches(joint, pattern) and every index, distance in distances {
    is_nth(joint, pattern, index, tail(left, pattern.size - 1).size - distance)
  }
}

pub proof fn matches_rise(word: [Id], pattern: [Id], from: Int, to: Int) {
  require from <= to

  spec gained = matches_before(word, pattern, to) - matches_before(word, pattern, from)
  claim 0 <= gained <= to - from
  claim if from < to and is_match(word, pattern, from) { gained > 0 }

  decreases to - from

  if from < to { matches_rise(word, pattern, from, to - 1) }
}

pub proof fn none_near_end(word: [Id], pattern: [Id], position: Int) {
  require pattern.size > 0, position > word.size - pattern.size
  claim matches_before(word, pattern, position) == total_matches(word, pattern)
}

pub proof fn at_most_total(word: [Id], pattern: [Id], position: Int) {
  require pattern.size > 0
  claim matches_before(word, pattern, position) <= total_matches(word, pattern)
}

// A match is before a position exactly when it's among those that are counted there.
pub proof fn nth_before(word: [Id], pattern: [Id], index: Int, at: Int, position: Int) {
  require is_nth(word, pattern, index, at)
  claim (at < position) == (index < matches_before(word, pattern, position))
}

pub proof fn matches_in_part(part: [Id], whole: [Id], from: Int, pattern: [Id], at: Int) {
  require is_trimmed(part, whole, from), 0 <= at <= max(0, part.size - pattern.size + 1)
  claim matches_before(whole, pattern, from + at)
    == matches_before(whole, pattern, from) + matches_before(part, pattern, at)
  claim if is_match(part, pattern, at) { is_match(whole, pattern, from + at) }
  decreases at

  if at > 0 { matches_in_part(part, whole, from, pattern, at - 1) }
}

pub proof fn total_in_part(part: [Id], whole: [Id], from: Int, pattern: [Id]) {
  require is_trimmed(part, whole, from), pattern.size > 0

  spec end = max(0, part.size - pattern.size + 1)
  claim matches_before(whole, pattern, from + end)
    == matches_before(whole, pattern, from) + total_matches(part, pattern)

  matches_in_part(part, whole, from, pattern, end)
  none_near_end(part, pattern, end)
}

// The matches of `left + right` are those of `left`, then those that cross, then those of `right`.
proof fn matches_join(left: [Id], right: [Id], pattern: [Id]) {
  require pattern.size > 0

  spec whole = left + right
  spec joint = joint_of(left, right, pattern)
  spec from = left.size - tail(left, pattern.size - 1).size
  spec crossed = total_matches(left, pattern) + total_matches(joint, pattern)
  claim is_trimmed(joint, whole, from)
  claim matches_before(whole, pattern, from) == total_matches(left, pattern)
  claim matches_before(whole, pattern, left.size) == crossed
  claim total_matches(whole, pattern) == crossed + total_matches(right, pattern)

  total_in_part(left, whole, 0, pattern)
  total_in_part(joint, whole, from, pattern)
  total_in_part(right, whole, left.size, pattern)
}

pub proof fn nth_join(
  left: [Id],
  crossing: [Size],
  right: [Id],
  pattern: [Id],
  index: Int,
  at: Int,
) {
  require pattern.size > 0, are_crossing(crossing, left, right, pattern)

  spec whole = left + right
  spec inner = index - total_matches(left, pattern)
  claim total_matches(whole, pattern)
    == total_matches(left, pattern) + crossing.size + total_matches(right, pattern)
  claim if is_nth(left, pattern, index, at) { is_nth(whole, pattern, index, at) }
  claim if 0 <= inner < crossing.size and at == left.size - crossing[inner] {
    is_nth(whole, pattern, index, at)
  }

  claim if is_nth(right, pattern, inner - crossing.size, at - left.size) {
    is_nth(whole, pattern, index, at)
  }

  matches_join(left, right, pattern)
  joint = joint_of(left, right, pattern)
  from = left.size - tail(left, pattern.size - 1).size
  if is_match(left, pattern, at) { matches_in_part(left, whole, 0, pattern, at) }
  if is_match(joint, pattern, at - from) { matches_in_part(joint, whole, from, pattern, at - from) }
}

// The matches inside a range are those that are counted between its ends.
pub proof fn inside_are_counted(word: [Id], pattern: [Id], from: Int, to: Int) {
  spec listed = matches_inside(word, pattern, from, to)
  spec first = matches_before(word, pattern, from)
  claim listed.size == matches_before(word, pattern, max(from, to - pattern.size + 1)) - first
  claim every index, at in listed { is_nth(word, pattern, first + index, at) }

  decreases to - pattern.size + 1 - from

  last = to - pattern.size
  if last >= from { inside_are_counted(word, pattern, from, to - 1) }
}

pub proof fn nth_is_listed(word: [Id], pattern: [Id], from: Int, to: Int, index: Int, at: Int) {
  spec listed = matches_inside(word, pattern, from, to)
  spec first = matches_before(word, pattern, from)

  require 0 <= index < listed.size, is_nth(word, pattern, first + index, at)

  claim listed[index] == at and at <= to - pattern.size

  inside_are_counted(word, pattern, from, to)
  matches_rise(word, pattern, min(at, listed[index]), max(at, listed[index]))
}

pub proof fn rest_are_counted(word: [Id], pattern: [Id], from: Int) {
  require pattern.size > 0
  claim matches_inside(word, pattern, from, word.size).size
    == total_matches(word, pattern) - matches_before(word, pattern, from)

  inside_are_counted(word, pattern, from, word.size)
  none_near_end(word, pattern, max(from, word.size - pattern.size + 1))
}

pub proof fn same_inside_prefix(prefix: [Id], whole: [Id], pattern: [Id], from: Int, to: Int) {
  require prefix.is_prefix_of(whole), from >= 0, to <= prefix.size
  claim matches_inside(prefix, pattern, from, to) == matches_inside(whole, pattern, from, to)
}

proof fn prefix_gains_no_more(prefix: [Id], whole: [Id], pattern: [Id], from: Int, to: Int) {
  require prefix.is_prefix_of(whole), from <= to
  claim matches_before(prefix, pattern, to) - matches_before(prefix, pattern, from)
    <= matches_before(whole, pattern, to) - matches_before(whole, pattern, from)
  decreases to - from

  if from < to { prefix_gains_no_more(prefix, whole, pattern, from, to - 1) }
}

// A prefix has no more matches than its word does, either before a position or from it on.
pub proof fn prefix_has_no_more(prefix: [Id], whole: [Id], pattern: [Id], from: Int) {
  require prefix.is_prefix_of(whole), pattern.size > 0, from >= 0
  claim matches_before(prefix, pattern, from) <= matches_before(whole, pattern, from)
  claim total_matches(prefix, pattern) - matches_before(prefix, pattern, from)
    <= total_matches(whole, pattern) - matches_before(whole, pattern, from)

  end = max(from, whole.size)
  prefix_gains_no_more(prefix, whole, pattern, 0, from)
  none_near_end(prefix, pattern, end)
}
