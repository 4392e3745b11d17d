// All that has to be known of a word to find its fragments of one size, now and after its symbols
// are replaced.

part digest_lemmas

import ./expansion { grown, grown_join, grown_nothing, grown_through, grown_twice, have_rules }
import ./grammar { Id }
import ./runs {
  ends_grown, head, occurs, occurs_at, occurs_grown, occurs_within, parent, place_of, run_across,
  run_at, run_from_parent, survives, survivors_are_no_shorter, tail,
}

// `head` and `tail` are the first and last `size - 1` symbols, or the whole word if it's shorter.
pub data Digest { size: Size, fragments: Set<List<Id>>, head: List<Id>, tail: List<Id> }
  where size > 0

// Whether a set has each of a word's fragments.
pub spec fn has_fragments(fragments: Set<List<Id>>, word: [Id], size: Int) -> Bool {
  every at in 0..word.size - size + 1 { is_listed(fragments, run_at(word, at, size)) }
}

pub spec fn is_listed(fragments: Set<List<Id>>, run: [Id]) -> Bool {
  any fragment in fragments { fragment == run }
}

// Whether a set has nothing but a word's fragments.
pub spec fn are_fragments(fragments: Set<List<Id>>, word: [Id], size: Int) -> Bool {
  every fragment in fragments { fragment.size == size and occurs(fragment, word) }
}

// Whether this has nothing that the word doesn't.
pub spec fn Digest.is_within(self, word: [Id]) -> Bool {
  are_fragments(@fragments, word, @size)
    and @tail.size < @size
    and occurs(@tail, word)
    and @head.size < @size
    and occurs(@head, word)
}

// Whether this has the run that starts at each of a word's positions. A run that's cut short by the
// word's end may be the start of a fragment, since an infinite word's digest has no tail.
pub spec fn Digest.shows_all(self, word: [Id]) -> Bool {
  every at in 0..word.size { @shows(run_at(word, at, @size)) }
}

pub spec fn Digest.shows(self, run: [Id]) -> Bool {
  occurs(run, @tail) or any fragment in @fragments { run.is_prefix_of(fragment) }
}

pub spec fn Digest.stands_for(self, word: [Id]) -> Bool { @is_within(word) and @shows_all(word) }

// Only the digest of a replacement needs its ends to be exact.
spec fn Digest.is_exactly(self, word: [Id], size: Int) -> Bool {
  @size == size
    and are_fragments(@fragments, word, size)
    and has_fragments(@fragments, word, size)
    and @head == head(word, size - 1)
    and @tail == tail(word, size - 1)
}

// The part of a run's replacement whose fragments start in the first symbol's.
pub spec fn opening(rules: [List<Id>], run: [Id], span: Int, size: Int) -> [Id] {
  first = run.first() else return []
  grown(rules, [first], span) + head(grown(rules, run[1..], span), size - 1)
}

// Whether this has all that an earlier digest's runs lead to, after `span` generations.
pub spec fn Digest.continues(self, earlier: Digest, rules: [List<Id>], span: Int) -> Bool {
  @size == earlier.size
    and @tail == tail(grown(rules, earlier.tail, span), @size - 1)
    and (every run in earlier.fragments {
      has_fragments(@fragments, opening(rules, run, span, @size), @size)
    })
    and every at in 0..earlier.tail.size {
      has_fragments(@fragments, opening(rules, earlier.tail[at..], span, @size), @size)
    }
}

// The digest of what each symbol becomes after `span` generations.
pub type Images {
  pub readonly digests: List<Digest>,
  pub readonly size: Size,
  pub readonly rules: ProofOnly<List<List<Id>>>,
  pub readonly span: ProofOnly<Int>,
}
  claim @size > 0 and @span >= 1 and @digests.size == @rules.size and @rules.size <= u32.max_value()
  claim every symbol, digest in @digests {
    digest.is_exactly(grown(@rules, [Id(symbol)], @span), @size)
  }

pub fn Images.of(rules: [List<Id>], size: Size) -> Images {
  proved require size > 0, rules.size <= u32.max_value()
  claim result.size == size and result.rules == rules and result.span == 1

  digests = rules.map(rule => Digest.of(rule, size))
  Images { digests, size, rules: proof_only(rules), span: proof_only(1) }
}

// Whether no symbol in a replacement is itself replaced by nothing.
pub spec fn never_erase(rules: [List<Id>]) -> Bool {
  every rule in rules { have_children(rules, rule) }
}

pub spec fn have_children(rules: [List<Id>], word: [Id]) -> Bool {
  every symbol in word { symbol < rules.size and rules[symbol].size > 0 }
}

// The images after twice as many generations.
pub fn Images.doubled(self) -> Images {
  proved require never_erase(@rules), 2 * @span <= Int.max_value()
  claim result.size == @size and result.rules == @rules and result.span == 2 * @span

  var digests = List<Digest>()
  for symbol, digest in @digests {
    spec word = grown(@rules, [Id(symbol)], @span)
    proof exact_stands_for(digest, word)
    proof descendants_survive(@rules, Id(symbol), @span)
    later = digest.replaced(self, proof_only(word))
    proof grown_twice(@rules, [Id(symbol)], @span, @span)
    proof ends_grown(@rules, word, @span, @size - 1)
    proof shown_are_listed(later, grown(@rules, word, @span))
    digests.push(later)
  }

  Images { digests, size: @size, rules: @rules, span: proof_only(2 * @span) }
}

pub fn Digest.of(word: [Id], size: Size) -> Digest {
  require size > 0
  claim result.is_exactly(word, size)

  var fragments = Set<List<Id>>()
  add_fragments(edit fragments, word, size, proof_only(word))
  Digest { size, fragments, head: word.first_items(size - 1), tail: word.last_items(size - 1) }
}

// The digest of the word after each symbol is replaced. None of the word's symbols may be replaced
// by nothing, or a new fragment could span more than an old one.
pub fn Digest.replaced(self, images: Images, word: ProofOnly<List<Id>>) -> Digest {
  spec rules = images.rules
  spec span = images.span
  spec later = grown(rules, word, span)
  proved require images.size == @size, @is_within(word), survives(rules, word, span)
  claim result.is_within(later) and result.continues(self, rules, span)
  claim if @shows_all(word) { result.shows_all(later) }
  claim result.head == head(grown(rules, @head, span), @size - 1)

  // Each of the word's positions begins a fragment, or else is in the tail.
  var found = Found {}
  for fragment in @fragments {
    invariant found.is_sound(images, later)
    invariant every run in @fragments {
      _rest.has(run) or has_fragments(found.fragments, opening(rules, run, span, @size), @size)
    }

    proof part_has_rules(rules, fragment, word, span)
    proof occurs_grown(rules, fragment, word, span)
    found.add_starting_in(fragment, images, proof_only(later))
  }

  proof part_has_rules(rules, @tail, word, span)
  starts = long_starts(@tail, images)
  for at in 0..starts {
    invariant found.is_sound(images, later)
    invariant every run in @fragments {
      has_fragments(found.fragments, opening(rules, run, span, @size), @size)
    }

    invariant every done in 0..at {
      has_fragments(found.fragments, opening(rules, @tail[done..], span, @size), @size)
    }

    proof occurs_at(@tail, at, @tail.size)
    proof occurs_within(@tail[at..], @tail, word)
    proof occurs_grown(rules, @tail[at..], word, span)
    found.add_starting_in(@tail[at..], images, proof_only(later))
  }

  prove every at in 0..@tail.size {
    has_fragments(found.fragments, opening(rules, @tail[at..], span, @size), @size)
  } by {
    if at >= starts {
      short_has_none(found.fragments, rules, @tail[at..], span, @size)
    }
  }

  proof part_has_rules(rules, @head, word, span)
  digest = Digest {
    size: @size,
    fragments: take found.fragments,
    head: head_of(@head, images),
    tail: tail_of(@tail, images),
  }

  proof occurs_grown(rules, @head, word, span)
  proof occurs_grown(rules, @tail, word, span)
  proof ends_occur(grown(rules, @head, span), @size - 1, later)
  proof ends_occur(grown(rules, @tail, span), @size - 1, later)
  proof fragments_survive(self, rules, word, span)
  proof if @shows_all(word) { still_shows_all(digest, self, rules, word, span) }
  digest
}

// `symbols` and `joints` are the ones whose fragments have been added already.
type Found {
  fragments: Set<List<Id>> = Set(),
  symbols: Set<Id> = Set(),
  joints: Set<List<Id>> = Set(),
}

spec fn Found.is_sound(self, images: Images, later: [Id]) -> Bool {
  are_fragments(@fragments, later, images.size)
    and (every symbol in @symbols {
      has_fragments(@fragments, grown(images.rules, [symbol], images.span), images.size)
    })
    and every joint in @joints { has_fragments(@fragments, joint, images.size) }
}

// Adds the fragments that start in the replacement of a run's first symbol. Each is either inside
// that replacement, or across the joint with those that follow.
fn Found.add_starting_in(edit self, run: [Id], images: Images, later: ProofOnly<List<Id>>) {
  spec rules = images.rules
  spec span = images.span
  proved require run.size > 0,
    have_rules(rules, run),
    @is_sound(images, later),
    occurs(grown(rules, run, span), later)
  claim @is_sound(images, later) and @fragments.has_all(old @fragments)
  claim has_fragments(@fragments, opening(rules, run, span, images.size), images.size)

  image = images.digests[run[0]]
  spec own = grown(rules, [run[0]], span)
  spec after = grown(rules, run[1..], span)
  proof grown_join(rules, [run[0]], run[1..], span)
  proof joint_occurs(own, after, images.size, later)
  proof fragments_within(image.fragments, own, later, images.size)

  if @symbols.add(run[0]) { @fragments.add_all(image.fragments) }
  joint = image.tail + head_of(run[1..], images)
  if @joints.add(joint) { add_fragments(edit @fragments, joint, images.size, later) }
  proof inside_or_across(@fragments, own, head(after, images.size - 1), images.size)
}

fn add_fragments(
  edit fragments: Set<List<Id>>,
  word: [Id],
  size: Size,
  whole: ProofOnly<List<Id>>,
) {
  proved require size > 0, occurs(word, whole), are_fragments(fragments, whole, size)
  claim are_fragments(fragments, whole, size) and fragments.has_all(old fragments)
  claim has_fragments(fragments, word, size)

  for at in 0..word.size - size + 1 {
    invariant every done in 0..at { is_listed(fragments, run_at(word, done, size)) }

    proof occurs_within(word[at..at + size], word, whole)
    fragments.add(word[at..at + size])
  }
}

// How many of a run's places may have enough after them to make a fragment once they're replaced.
// Looking at each of the others would cost the square of the size, and find nothing.
fn long_starts(run: [Id], images: Images) -> Size {
  proved require have_rules(images.rules, run)
  claim result <= run.size
  claim every at in result..run.size {
    grown(images.rules, run[at..], images.span).size < images.size
  }

  var length = 0
  proof grown_nothing(images.rules, images.span)
  for place, symbol in reverse run {
    invariant length == grown(images.rules, run[place..], images.span).size and length < images.size

    proof grown_join(images.rules, [symbol], run[place + 1..], images.span)

    // A head only shows a replacement's length up to `size - 1`.
    length += images.digests[symbol].head.size
    if length >= images.size - 1 { return place + 1 }
  }

  0
}

// The head of a run's replacement.
fn head_of(run: [Id], images: Images) -> List<Id> {
  proved require have_rules(images.rules, run)
  claim result == head(grown(images.rules, run, images.span), images.size - 1)

  size = images.size - 1
  var symbols = List<Id>()
  proof grown_nothing(images.rules, images.span)
  for place, symbol in run {
    proof grown_through(images.rules, run, place, images.span)
    if symbols.size == size { break }
    symbols.extend(images.digests[symbol].head.first_items(size - symbols.size))
  }

  symbols
}

// The tail of a run's replacement.
fn tail_of(run: [Id], images: Images) -> List<Id> {
  proved require have_rules(images.rules, run)
  claim result == tail(grown(images.rules, run, images.span), images.size - 1)

  size = images.size - 1
  var backward = List<Id>()
  proof grown_nothing(images.rules, images.span)
  for place, symbol in reverse run {
    invariant backward.reversed() == tail(grown(images.rules, run[place..], images.span), size)

    proof grown_join(images.rules, [symbol], run[place + 1..], images.span)
    prove [symbol] + run[place + 1..] == run[place..]
    backward.append(images.digests[symbol].tail.last_items(size - backward.size).reversed())
  }

  backward.reversed()
}
