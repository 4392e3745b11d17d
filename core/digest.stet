// All that has to be known of a word to find its fragments of one size, now and after its symbols
// are replaced.

import ./grammar { Id }

// `head` and `tail` are the first and last `size - 1` symbols, or the whole word if it's shorter.
pub data Digest { size: Size, fragments: Set<List<Id>>, head: List<Id>, tail: List<Id> }
  where size > 0

pub fn Digest.of(word: [Id], size: Size) -> Digest {
  require size > 0

  var fragments = Set<List<Id>>()
  add_fragments(edit fragments, word, size)
  Digest { size, fragments, head: word.first_items(size - 1), tail: word.last_items(size - 1) }
}

// The digest of the word after each symbol is replaced, given the digests of the replacements. None
// of the word's symbols may be replaced by nothing, or a new fragment could span more than an old
// one.
pub fn Digest.replaced(self, images: [Digest]) -> Digest {
  // Each of the word's positions begins a fragment, or else is in the tail.
  var found = Found {}
  for fragment in @fragments { found.add_starting_in(fragment, images, @size) }
  for at in 0..@tail.size { found.add_starting_in(@tail[at..], images, @size) }

  Digest {
    size: @size,
    fragments: take found.fragments,
    head: head_of(@head, images, @size - 1),
    tail: tail_of(@tail, images, @size - 1),
  }
}

// `symbols` and `joints` are the ones whose fragments have been added already.
type Found {
  fragments: Set<List<Id>> = Set(),
  symbols: Set<Id> = Set(),
  joints: Set<List<Id>> = Set(),
}

// Adds the fragments that start in the replacement of a run's first symbol. Each is either inside
// that replacement, or across the joint with those that follow.
fn Found.add_starting_in(edit self, run: [Id], images: [Digest], size: Size) {
  image = images[run[0]]
  if @symbols.add(run[0]) { @fragments.add_all(image.fragments) }
  joint = image.tail + head_of(run[1..], images, size - 1)
  if @joints.add(joint) { add_fragments(edit @fragments, joint, size) }
}

fn add_fragments(edit fragments: Set<List<Id>>, word: [Id], size: Size) {
  for end in size..=word.size { fragments.add(word[end - size..end]) }
}

// The first `size` symbols of a run's replacement.
fn head_of(run: [Id], images: [Digest], size: Size) -> List<Id> {
  var head = List<Id>()
  for symbol in run {
    if head.size == size { break }
    head.extend(images[symbol].head.first_items(size - head.size))
  }

  head
}

// The last `size` symbols of a run's replacement.
fn tail_of(run: [Id], images: [Digest], size: Size) -> List<Id> {
  var backward = List<Id>()
  for symbol in reverse run {
    backward.append(images[symbol].tail.last_items(size - backward.size).reversed())
  }

  backward.reversed()
}
