// Lists the fragments of one size that occur in a word.
//
// A digest can't follow a symbol that's replaced by nothing. So each step leaves out the symbols
// that will have vanished by the last step, and then every symbol that it keeps has a child that's
// kept.

import ./digest { Digest, Images }
import ./expansion { grown }
import ./grammar { Grammar, Id }
import ./growth { lifespans }

// The generation mustn't be empty.
pub fn of_generation(grammar: Grammar, start: Id, generation: Int, size: Size) -> Set<List<Id>> {
  spans = lifespans(grammar)
  last_steps = min(generation, longest_lifespan(spans))
  images = Images.of(surviving_rules(grammar, spans, last_steps), size)

  // The head isn't needed, and would only make the digest slower to repeat.
  first = Digest { ..Digest.of([start], size), head: [] }

  // Doubling costs at least a step for each symbol, and most words repeat within a few times that.
  patience = 64 + 4 * grammar.rules.size
  steps = generation - last_steps
  digest = advance(first, images, steps, patience, proof_only([start]))
  finish(digest, grammar, spans, last_steps, proof_only(grown(grammar.rules, [start], steps)))
}

// Replaces a word's symbols `steps` times. Its digest has to repeat in the end, and whole periods
// can then be skipped. But a few short cycles can make a period of billions, so each time that
// `patience` steps have gone by, the images are doubled, and take two steps at once.
fn advance(
  take start: Digest,
  take first_images: Images,
  steps: Int,
  patience: Int,
  origin: ProofOnly<List<Id>>,
) -> Digest {
  var word = start, images = first_images, left = steps
  loop {
    var saved = word, saved_at = 0
    for taken in 1..=patience {
      if left == 0 { return word }
      word =
        word.replaced(images, proof_only(grown(images.rules, origin, steps - left * images.span)))
      left -= 1
      if word == saved { left %= taken - saved_at }
      if taken > 2 * saved_at {
        saved = word
        saved_at = taken
      }
    }

    if left % 2 == 1 {
      word =
        word.replaced(images, proof_only(grown(images.rules, origin, steps - left * images.span)))
    }

    left /= 2
    if left == 0 { return word }
    images = images.doubled()
  }
}

// `start` has to have an infinite word. Each of that word's fragments starts in the replacement of
// an earlier one, so they can all be reached from the first.
pub fn of_infinite_word(grammar: Grammar, start: Id, size: Size) -> Set<List<Id>> {
  spans = lifespans(grammar)
  last_steps = longest_lifespan(spans)
  rules = surviving_rules(grammar, spans, last_steps)
  images = Images.of(rules, size)

  var found = Set<List<Id>>(), newest = Set.of([beginning(rules, start, size)])
  spec var source = grown(rules, [start], size)
  while not newest.is_empty() {
    found.add_all(newest)
    newest =
      without_ends(newest, size).replaced(images, proof_only(source)).fragments.difference(found)
    spec source = grown(rules, source, 1)
  }

  finish(without_ends(found, size), grammar, spans, last_steps, proof_only(source))
}

// An infinite word is its own replacement, so it can be read as it's written.
fn beginning(rules: [List<Id>], start: Id, size: Size) -> List<Id> {
  var word = copy rules[start], next = 1
  while word.size < size {
    word.extend(rules[word[next]])
    next += 1
  }

  word.truncate(size)
  word
}

// An infinite word has no tail, and a head is only needed of a replacement.
fn without_ends(take fragments: Set<List<Id>>, size: Size) -> Digest {
  Digest { size, fragments, head: [], tail: [] }
}

// Takes the last steps, in which symbols that would vanish later begin to be kept.
fn finish(
  take start: Digest,
  grammar: Grammar,
  spans: [Int?],
  steps: Int,
  origin: ProofOnly<List<Id>>,
) -> Set<List<Id>> {
  var word = start
  for left in reverse 0..steps {
    images = Images.of(surviving_rules(grammar, spans, left), word.size)
    word = word.replaced(images, proof_only(grown(grammar.rules, origin, steps - left - 1)))
  }

  take word.fragments
}

// The rules without the symbols that vanish within `steps` generations.
fn surviving_rules(grammar: Grammar, spans: [Int?], steps: Int) -> List<List<Id>> {
  grammar.rules.map(
    rule => rule.filter(child => not (spans[child] is some(span) and span <= steps))
  )
}

// Every symbol that ever vanishes has done so after this many generations.
fn longest_lifespan(spans: [Int?]) -> Int { spans.filter_map(span => span).max() else 0 }
