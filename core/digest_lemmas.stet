// Why a digest is all that has to be known of a word.

part of digest

proof fn ends_occur(part: [Id], size: Int, word: [Id]) {
  require occurs(part, word), size >= 0
  claim occurs(head(part, size), word) and occurs(tail(part, size), word)

  occurs_within(head(part, size), part, word)
}

proof fn part_has_rules(rules: [List<Id>], part: [Id], word: [Id], span: Int) {
  require occurs(part, word), survives(rules, word, span), span >= 1
  claim have_rules(rules, part)

  prove every symbol in word { symbol < rules.size } by { grown_nothing(rules, span - 1) }
}

proof fn joint_occurs(own: [Id], after: [Id], size: Int, word: [Id]) {
  require occurs(own + after, word), size > 0

  spec joint = tail(own, size - 1) + head(after, size - 1)
  claim occurs(own, word) and occurs(joint, word)

  occurs_within(own, own + after, word)
  from = own.size - min(size - 1, own.size)
  occurs_at(own + after, from, from + joint.size)
}

pub proof fn fragments_within(fragments: Set<List<Id>>, part: [Id], word: [Id], size: Int) {
  require are_fragments(fragments, part, size), occurs(part, word)
  claim are_fragments(fragments, word, size)

  prove every fragment in fragments { occurs(fragment, word) } by {
    occurs_within(fragment, part, word)
  }
}

proof fn inside_or_across(fragments: Set<List<Id>>, own: [Id], after: [Id], size: Int) {
  spec joint = tail(own, size - 1) + after

  require size > 0, has_fragments(fragments, own, size), has_fragments(fragments, joint, size)

  claim has_fragments(fragments, own + after, size)

  from = own.size - min(size - 1, own.size)
  prove every at in 0..own.size + after.size - size + 1 {
    is_listed(fragments, run_at(own + after, at, size))
  } by {
    if at >= from {
      prove run_at(own + after, at, size) == run_at(joint, at - from, size)
    }
  }
}

proof fn short_has_none(
  fragments: Set<List<Id>>,
  rules: [List<Id>],
  run: [Id],
  span: Int,
  size: Int,
) {
  require run.size > 0, grown(rules, run, span).size < size
  claim has_fragments(fragments, opening(rules, run, span, size), size)

  grown_join(rules, [run[0]], run[1..], span)
}

pub proof fn exact_stands_for(digest: Digest, word: [Id]) {
  require digest.is_exactly(word, digest.size)
  claim digest.stands_for(word)
}

pub proof fn shown_are_listed(digest: Digest, word: [Id]) {
  require digest.stands_for(word)
  claim has_fragments(digest.fragments, word, digest.size)
}

spec fn Digest.fragments_survive(self, rules: [List<Id>], span: Int) -> Bool {
  every fragment in @fragments { fragment.size == @size and survives(rules, fragment, span) }
}

pub proof fn fragments_survive(digest: Digest, rules: [List<Id>], word: [Id], span: Int) {
  require digest.is_within(word), survives(rules, word, span)
  claim digest.fragments_survive(rules, span)
}

// This is why replacing a digest's runs finds every run of the next word.
pub proof fn still_shows_all(
  digest: Digest,
  earlier: Digest,
  rules: [List<Id>],
  word: [Id],
  span: Int,
) {
  require digest.continues(earlier, rules, span),
    earlier.shows_all(word),
    earlier.fragments_survive(rules, span),
    survives(rules, word, span)

  spec later = grown(rules, word, span)
  claim digest.shows_all(later)

  size = digest.size
  prove every position in 0..later.size { digest.shows(run_at(later, position, size)) } by {
    run_from_parent(rules, word, span, position, size)
    at = parent(rules, word, span, position)
    offset = position - grown(rules, head(word, at), span).size
    shows_child(digest, earlier, rules, run_at(word, at, size), span, offset)
  }
}

proof fn shows_child(
  digest: Digest,
  earlier: Digest,
  rules: [List<Id>],
  run: [Id],
  span: Int,
  offset: Int,
) {
  require digest.continues(earlier, rules, span),
    earlier.shows(run),
    earlier.fragments_survive(rules, span),
    run.size > 0,
    0 <= offset < grown(rules, [run[0]], span).size

  spec size = digest.size
  spec child = run_at(grown(rules, run, span), offset, size)
  claim digest.shows(child)

  if occurs(run, earlier.tail) {
    at = place_of(run, earlier.tail)
    longer = earlier.tail[at..]
    child_of_longer(digest.fragments, rules, run, longer, span, offset, size)
    if offset + size > grown(rules, longer, span).size {
      grown_join(rules, earlier.tail[..at], longer, span)
      short_run_is_in_tail(
        grown(rules, earlier.tail[..at], span),
        grown(rules, longer, span),
        offset,
        size,
        child,
      )
    }
  } else {
    prove every longer in earlier.fragments {
      if run.is_prefix_of(longer) { digest.shows(child) }
    } by {
      child_of_longer(digest.fragments, rules, run, longer, span, offset, size)
      grown_join(rules, [longer[0]], longer[1..], span)
      survivors_are_no_shorter(rules, longer[1..], span)
    }
  }
}

proof fn child_of_longer(
  fragments: Set<List<Id>>,
  rules: [List<Id>],
  run: [Id],
  longer: [Id],
  span: Int,
  offset: Int,
  size: Int,
) {
  require size > 0,
    run.size > 0,
    run.is_prefix_of(longer),
    0 <= offset < grown(rules, [run[0]], span).size,
    has_fragments(fragments, opening(rules, longer, span, size), size)

  spec whole = grown(rules, longer, span)
  claim offset < whole.size
    and run_at(grown(rules, run, span), offset, size).is_prefix_of(run_at(whole, offset, size))
  claim if offset + size <= whole.size { is_listed(fragments, run_at(whole, offset, size)) }

  grown_join(rules, run, longer[run.size..], span)
  grown_join(rules, [run[0]], longer[1..], span)
  run_across([], grown(rules, [run[0]], span), grown(rules, longer[1..], span), offset, size)
}

proof fn short_run_is_in_tail(before: [Id], rest: [Id], offset: Int, size: Int, part: [Id]) {
  require 0 <= offset < rest.size < offset + size, part.is_prefix_of(run_at(rest, offset, size))

  spec end = tail(before + rest, size - 1)
  claim occurs(part, end)

  from = end.size - (rest.size - offset)
  occurs_at(end, from, from + part.size)
}

// Under rules that never erase, a symbol that has children has descendants for ever.
pub proof fn lines_continue(rules: [List<Id>], word: [Id], steps: Int) {
  require never_erase(rules), have_children(rules, word), steps >= 0
  claim have_children(rules, grown(rules, word, steps))
    and grown(rules, word, steps).size >= word.size
  decreases (steps, word.size)

  if word.size > 0 and steps > 0 {
    last = word.size - 1
    grown_through(rules, word, last, steps)
    lines_continue(rules, word[..last], steps)
    lines_continue(rules, rules[word[last]], steps - 1)
  }
}

proof fn descendants_survive(rules: [List<Id>], symbol: Id, steps: Int) {
  require never_erase(rules), symbol < rules.size, steps >= 1
  claim survives(rules, grown(rules, [symbol], steps), steps)

  lines_continue(rules, rules[symbol], steps - 1)
}
