// Finds a pattern in a word that's written out.

import ./grammar { Id }
import ./matching { is_nth, matches_before, total_matches }

// The position of each match, in rising order. The time is in step with the two sizes, however much
// the matches overlap.
pub fn scan(word: [Id], pattern: [Id]) -> List<Size> {
  proved require pattern.size > 0
  claim result.size == total_matches(word, pattern)
  claim every index, at in result { is_nth(word, pattern, index, at) }

  var positions = List<Size>()
  if word.size < pattern.size { return positions }

  lengths = overlaps(pattern + word)
  for at in 0..word.size {
    invariant positions.size == matches_before(word, pattern, at)

    if lengths[pattern.size + at] >= pattern.size { positions.push(at) }
  }

  positions
}

// For each position, how far the text from there on agrees with its own beginning. This is the Z
// algorithm: `from..to` is the agreement that reaches furthest, and isn't compared again.
pub fn overlaps(text: [Id]) -> List<Size> {
  proved require text.size > 0
  claim result.size == text.size and every at, length in result { is_overlap(text, at, length) }

  var lengths: List<Size> = [text.size], from = 1, to = 1
  lengths.reserve(text.size)
  for at in 1..text.size {
    invariant lengths.size == at
      and every done, length in lengths { is_overlap(text, done, length) }
    invariant 1 <= from <= at and agrees(text, from, to - from)

    var length = if at < to { min(to - at, lengths[at - from]) } else { 0 }
    while at + length < text.size and text[at + length] == text[length] { length += 1 }

    lengths.push(length)
    if at + length > to {
      from = at
      to = at + length
    }
  }

  lengths
}

pub spec fn agrees(text: [Id], at: Int, length: Int) -> Bool {
  0 <= at and 0 <= length <= text.size - at and text[at..at + length] == text[..length]
}

pub spec fn is_overlap(text: [Id], at: Int, length: Int) -> Bool {
  agrees(text, at, length) and (at + length == text.size or text[at + length] != text[length])
}
