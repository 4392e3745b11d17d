// Finds a pattern in a word that's written out.

import ./grammar { Id }

// The position of each match, in rising order. The time is in step with the two sizes, however much
// the matches overlap.
pub fn scan(word: [Id], pattern: [Id]) -> List<Size> {
  var positions = List<Size>()
  if word.size < pattern.size { return positions }

  lengths = overlaps(pattern + word)
  for at in 0..word.size {
    if lengths[pattern.size + at] >= pattern.size { positions.push(at) }
  }

  positions
}

// For each position, how far the text from there on agrees with its own beginning. This is the Z
// algorithm: `from..to` is the agreement that reaches furthest, and isn't compared again.
fn overlaps(text: [Id]) -> List<Size> {
  var lengths: List<Size> = [text.size], from = 1, to = 1
  lengths.reserve(text.size)
  for at in 1..text.size {
    var length = if at < to { min(to - at, lengths[at - from]) } else { 0 }
    while at + length < text.size and text[at + length] == text[length] { length += 1 }

    lengths.push(length)
    if at + length > to {
      from = at
      to = at + length
    }
  }

  lengths
}
