// Lists the fragments of one size that occur in a word.
//
// A digest can't follow a symbol that's replaced by nothing. So each step leaves out the symbols
// that will have vanished by the last step, and then every symbol that it keeps has a child that's
// kept.

part fragments_lemmas, infinite_fragments_lemmas

import ./digest {
  Digest, Images, are_fragments, exact_stands_for, fragments_within, has_fragments, have_children,
  is_listed, lines_continue, never_erase, opening, shown_are_listed, still_shows_all,
}
import ./expansion { Steps, grown, grown_join, grown_known, grown_through, grown_twice, have_rules }
import ./grammar { Grammar, Id }
import ./growth { are_lifespans, empty_when_gone, is_gone, lifespans }
import ./infinite {
  adds_its_rest, begins_with_itself, earlier_is_prefix, extends_while_rest_lasts, keeps_extending,
  rest_of,
}
import ./period { should_save }
import ./runs {
  covers, covers_grown, covers_part, occurs, occurs_at, occurs_within, run_at, survives,
}

pub fn of_generation(grammar: Grammar, start: [Id], generation: Int, size: Size) -> Set<List<Id>> {
  spec word = grown(grammar.rules, start, generation)
  proved require have_rules(grammar.rules, start), generation >= 0, size > 0
  claim are_fragments(result, word, size) and has_fragments(result, word, size)

  spans = lifespans(grammar)
  last_steps = min(generation, longest_finite_lifespan(spans))
  steps = generation - last_steps
  images = Images.of(surviving_rules(grammar, spans, last_steps), size)
  lasting = survivors(start, spans, last_steps)

  // The head isn't needed, and would only make the digest slower to repeat.
  exact = Digest.of(lasting, size)
  proof exact_stands_for(exact, lasting)
  proof stands_without_head(exact, lasting)
  first = Digest { ..exact, head: [] }
  proof if steps > 0 {
    kept_for_ever(grammar, spans, images.rules, start, last_steps, steps)
  }

  // Doubling costs at least a step for each symbol, and most words repeat within a few times that.
  patience = 64 + 4 * grammar.rules.size
  digest = advance(first, images, steps, patience, proof_only(lasting))

  proof grown_known(grammar.rules, start, steps)
  proof grown_twice(grammar.rules, start, steps, last_steps)
  finish(digest, grammar, spans, last_steps, proof_only(grown(grammar.rules, start, steps)))
}

// Replaces a word's symbols `steps` times. Its digest has to repeat in the end, and whole periods
// can then be skipped. But a few short cycles can make a period of billions, so each time that
// `patience` steps have gone by, the images are doubled, and take two steps at once.
fn advance(
  take start: Digest,
  take first_images: Images,
  steps: Int,
  patience: Int,
  origin: ProofOnly<List<Id>>,
) -> Digest {
  spec rules = (old first_images).rules
  spec size = (old start).size
  proved require first_images.span == 1, first_images.size == size, start.stands_for(origin)
  proved require steps == 0 or (steps > 0 and never_erase(rules) and have_children(rules, origin))
  claim result.size == size and result.stands_for(grown(rules, origin, steps))

  if steps == 0 { return start }
  var digest = start, images = first_images, left = steps
  spec var done = 0
  loop {
    invariant images.rules == rules and images.size == size and digest.size == size
    invariant left >= 0 and done >= 0 and done + left * images.span == steps
    invariant digest.stands_for(grown(rules, origin, done))
    decreases left

    var saved = digest, saved_at = 0
    spec var saved_done = done
    spec left_before = left
    for taken in 1..=patience {
      invariant digest.size == size and digest.stands_for(grown(rules, origin, done))
      invariant 0 <= left <= left_before and done + left * images.span == steps
      invariant 0 <= saved_at < taken
        and saved_done >= 0
        and done == saved_done + (taken - 1 - saved_at) * images.span

      // Skipping periods moves `saved` on too, since it stands for each generation that repeats it.
      invariant saved.stands_for(grown(rules, origin, saved_done))

      if left == 0 { return digest }
      proof next_survives(rules, origin, done, images.span)
      digest = digest.replaced(images, proof_only(grown(rules, origin, done)))
      left -= 1
      spec done = done + images.span
      if digest == saved {
        spec period = done - saved_done
        spec skipped = left / (taken - saved_at) * period
        proof repeats(digest, saved, rules, origin, saved_done, period, left / (taken - saved_at))
        left %= taken - saved_at
        spec done = done + skipped
        spec saved_done = saved_done + skipped
      }

      if should_save(taken, saved_at) {
        saved = digest
        saved_at = taken
        spec saved_done = done
      }
    }

    prove left * images.span == left % 2 * images.span + left / 2 * (2 * images.span) by {
      halved(left, images.span)
    }

    if left % 2 == 1 {
      proof next_survives(rules, origin, done, images.span)
      digest = digest.replaced(images, proof_only(grown(rules, origin, done)))
      spec done = done + images.span
    }

    left /= 2
    if left == 0 { return digest }
    prove done + left * (2 * images.span) == steps
    images = images.doubled()
  }
}

// Each of an infinite word's fragments starts in the replacement of an earlier one, so they can all
// be reached from those that begin inside the start.
pub fn of_infinite_word(grammar: Grammar, start: [Id], size: Size) -> Set<List<Id>> {
  proved require have_rules(grammar.rules, start), keeps_extending(grammar.rules, start), size > 0
  claim any late: Steps {
    late.count >= 0 and are_fragments(result, grown(grammar.rules, start, late.count), size)
  }

  claim every steps: Steps {
    has_fragments(result, grown(grammar.rules, start, steps.count), size)
  }

  spans = lifespans(grammar)
  last_steps = longest_finite_lifespan(spans)
  rules = surviving_rules(grammar, spans, last_steps)
  lasting = survivors(start, spans, last_steps)
  proof kept_still_extends(grammar, spans, rules, start, last_steps)
  images = Images.of(rules, size)

  first = beginning(rules, lasting, lasting.size + size - 1)
  var found = Set<List<Id>>(), newest = Digest.of(first, size).fragments
  spec var depth: Int = first.size
  proof occurs_at(grown(rules, lasting, depth), 0, depth)
  while not newest.is_empty() {
    invariant depth >= 0 and are_fragments(found, grown(rules, lasting, depth), size)
    invariant are_fragments(newest, grown(rules, lasting, depth), size)
    invariant is_followed(found, newest, first, size)
    invariant every run in found {
      is_followed(found, newest, opening(rules, run, 1, size), size)
    }

    invariant every run in newest { not found.has(run) }
    decreases u32.max_value() - found.size  // This is the room that's left in a Set.

    spec word = grown(rules, lasting, depth)
    proof next_survives(rules, lasting, depth, 1)
    proof earlier_is_prefix(rules, lasting, depth, depth + 1)
    spec earlier = found
    spec latest = newest
    found.add_all(newest)
    proof fragments_within(found, word, grown(rules, lasting, depth + 1), size)
    next = without_ends(newest, size).replaced(images, proof_only(word))
    newest = next.fragments.difference(found)
    prove every run in found {
      is_followed(found, newest, opening(rules, run, 1, size), size)
    } by {
      still_followed(
        earlier,
        latest,
        next.fragments,
        found,
        newest,
        opening(rules, run, 1, size),
        size,
      )
    }

    spec depth = depth + 1
  }

  digest = without_ends(found, size)
  spec origin = grown(grammar.rules, start, depth)
  proof shows_beginning(digest, lasting, first)
  proof closed_shows_all(digest, rules, lasting, depth, depth)
  proof kept_for_ever(grammar, spans, rules, start, last_steps, depth)
  proof grown_known(grammar.rules, start, depth)
  spec closed = digest
  fragments = finish(digest, grammar, spans, last_steps, proof_only(origin))

  proof grown_twice(grammar.rules, start, depth, last_steps)
  spec late = Steps { count: depth + last_steps }
  prove every steps: Steps {
    has_fragments(fragments, grown(grammar.rules, start, steps.count), size)
  } by {
    closed_covers(closed, grammar, spans, rules, start, last_steps, depth, max(0, steps.count))
    covered_are_listed(
      fragments,
      grown(grammar.rules, start, late.count),
      grown(grammar.rules, start, steps.count),
      size,
    )
  }

  fragments
}

// An infinite word is its own replacement, so it can be read as it's written.
fn beginning(rules: [List<Id>], start: [Id], size: Int) -> List<Id> {
  proved require extends_itself(rules, start), size > 0
  spec whole = grown(rules, start, size)
  claim result.size == size and start.is_prefix_of(whole) and result.is_prefix_of(whole)

  proof outgrows_start(rules, start, size)
  var word = List<Id>(), next = 0
  while word.size < size {
    // The word is always the replacement of the first `next` symbols.
    invariant 0 <= next <= min(word.size, size) and word == grown(rules, whole[..next], 1)
    decreases size - word.size

    proof reads_on(rules, start, size, next)
    word.extend(rules[if next < start.size { start[next] } else { word[next] }])
    next += 1
  }

  proof reads_on(rules, start, size, next)
  word.truncate(size)
  word
}

pub fn in_order(take fragments: Set<List<Id>>) -> List<List<Id>> {
  claim every fragment in result { (old fragments).has(fragment) }
  claim every fragment in old fragments { result.has(fragment) }
  claim every later in 0..result.size {
    every earlier in 0..later { result[earlier] < result[later] }
  }

  unsorted = fragments.into_list()
  prove every a in unsorted {
    every b in unsorted {
      every c in unsorted {
        not (a < b and b < a) and (a < b or b < a or a == b) and (not a < c or a < b or b < c)
      }
    }
  } by {
    are_ordered(a, b, c)
  }

  unsorted.sorted()
}

// An infinite word has no tail, and a head is only needed of a replacement.
fn without_ends(take fragments: Set<List<Id>>, size: Size) -> Digest {
  require size > 0

  Digest { size, fragments, head: [], tail: [] }
}

// Takes the last steps, in which symbols that would vanish later begin to be kept.
fn finish(
  take start: Digest,
  grammar: Grammar,
  spans: [Int?],
  steps: Int,
  origin: ProofOnly<List<Id>>,
) -> Set<List<Id>> {
  spec rules = grammar.rules
  spec size = (old start).size
  spec word = grown(rules, origin, steps)
  proved require are_lifespans(rules, spans), steps >= 0, have_rules(grammar.rules, origin)
  proved require start.stands_for(kept(spans, origin, steps))
  claim are_fragments(result, word, size) and has_fragments(result, word, size)

  var digest = start
  for left in reverse 0..steps {
    invariant digest.size == size
      and digest.stands_for(kept(spans, grown(rules, origin, steps - left), left))

    images = Images.of(surviving_rules(grammar, spans, left), digest.size)
    spec earlier = grown(rules, origin, steps - left - 1)
    proof grown_known(grammar.rules, origin, steps - left - 1)
    proof kept_replaced(grammar, spans, images.rules, earlier, left)
    proof grown_twice(rules, origin, steps - left - 1, 1)
    digest = digest.replaced(images, proof_only(kept(spans, earlier, left + 1)))
  }

  proof shown_are_listed(digest, word)
  take digest.fragments
}

// The rules without the symbols that vanish within `steps` generations.
fn surviving_rules(grammar: Grammar, spans: [Int?], steps: Int) -> List<List<Id>> {
  proved require spans.size == grammar.rules.size
  claim are_kept(result, grammar, spans, steps)

  grammar.rules.map(rule => survivors(rule, spans, steps))
}

fn survivors(word: [Id], spans: [Int?], steps: Int) -> List<Id> {
  proved require every symbol in word { symbol < spans.size }
  claim result == kept(spans, word, steps)

  word.filter(symbol => not (spans[symbol] is some(span) and span <= steps))
}

// Every symbol that ever vanishes has done so after this many generations.
fn longest_finite_lifespan(spans: [Int?]) -> Int {
  claim outlasts(spans, result) and (result == 0 or spans.has(result))

  spans.filter_map(span => span).max() else 0
}
