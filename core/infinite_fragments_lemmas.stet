// Why a search from an infinite word's first fragments finds those of every generation.

part of fragments

spec fn extends_itself(rules: [List<Id>], start: [Id]) -> Bool {
  never_erase(rules)
    and have_children(rules, start)
    and begins_with_itself(rules, start)
    and rest_of(rules, start).size > 0
}

// Whether each of a word's fragments has been found, or is about to be.
spec fn is_followed(found: Set<List<Id>>, newest: Set<List<Id>>, word: [Id], size: Int) -> Bool {
  every at in 0..word.size - size + 1 {
    is_listed(found, run_at(word, at, size)) or is_listed(newest, run_at(word, at, size))
  }
}

// Whether a search from the start has ended, with fragments that generation `depth` has.
spec fn is_closed(digest: Digest, rules: [List<Id>], start: [Id], depth: Int) -> Bool {
  extends_itself(rules, start)
    and depth >= 0
    and digest.head.size == 0
    and digest.tail.size == 0
    and are_fragments(digest.fragments, grown(rules, start, depth), digest.size)
    and digest.shows_all(start)
    and every run in digest.fragments {
      has_fragments(digest.fragments, opening(rules, run, 1, digest.size), digest.size)
    }
}

proof fn kept_still_extends(
  grammar: Grammar,
  spans: [Int?],
  rules: [List<Id>],
  start: [Id],
  longest: Int,
) {
  require are_lifespans(grammar.rules, spans),
    are_kept(rules, grammar, spans, longest),
    outlasts(spans, longest),
    0 <= longest <= Int.max_value(),
    have_rules(grammar.rules, start),
    keeps_extending(grammar.rules, start)
  claim extends_itself(rules, kept(spans, start, longest))
  claim begins_with_itself(grammar.rules, start)

  extends_while_rest_lasts(grammar, spans, start)
  kept_for_ever(grammar, spans, rules, start, longest, 1)

  // Generation 1 is the start and then the rest, which has a symbol that's kept.
  prove grown(grammar.rules, start, 1) == start + rest_of(grammar.rules, start)
}

proof fn outgrows_start(rules: [List<Id>], start: [Id], generation: Int) {
  require extends_itself(rules, start), generation >= 0
  claim start.size > 0 and start.is_prefix_of(grown(rules, start, generation))
  claim grown(rules, start, generation).size > generation
  decreases generation

  if generation > 0 {
    outgrows_start(rules, start, generation - 1)
    adds_its_rest(rules, start, generation - 1)
    lines_continue(rules, start, 1)
    lines_continue(rules, rest_of(rules, start), generation - 1)
  }
}

// Past the start, the writing stays ahead of the reading.
proof fn reads_on(rules: [List<Id>], start: [Id], size: Int, next: Int) {
  spec whole = grown(rules, start, size)

  require extends_itself(rules, start), start.is_prefix_of(whole), 0 <= next <= size < whole.size

  spec word = grown(rules, whole[..next], 1)
  claim whole[next] < rules.size and rules[whole[next]].size > 0
  claim word + rules[whole[next]] == grown(rules, whole[..next + 1], 1)
  claim next < start.size or next < word.size
  claim every at in 0..min(word.size, whole.size) { word[at] == whole[at] }

  lines_continue(rules, start, size)
  grown_twice(rules, start, size, 1)
  adds_its_rest(rules, start, size)
  if next >= start.size { lines_continue(rules, whole[start.size..next], 1) }
}

proof fn shows_beginning(digest: Digest, start: [Id], first: [Id]) {
  require start.is_prefix_of(first), first.size == start.size + digest.size - 1
  require has_fragments(digest.fragments, first, digest.size)
  claim digest.shows_all(start)
}

proof fn still_followed(
  earlier: Set<List<Id>>,
  latest: Set<List<Id>>,
  next: Set<List<Id>>,
  found: Set<List<Id>>,
  newest: Set<List<Id>>,
  word: [Id],
  size: Int,
) {
  require found.has_all(earlier),
    found.has_all(latest),
    every run in next { found.has(run) or newest.has(run) }
  require is_followed(earlier, latest, word, size) or has_fragments(next, word, size)
  claim is_followed(found, newest, word, size)
}

proof fn closed_shows_all(
  digest: Digest,
  rules: [List<Id>],
  start: [Id],
  depth: Int,
  generation: Int,
) {
  require is_closed(digest, rules, start, depth), generation >= 0
  claim digest.is_within(grown(rules, start, depth))
    and digest.shows_all(grown(rules, start, generation))
  decreases generation

  if generation > 0 {
    closed_shows_all(digest, rules, start, depth, generation - 1)
    next_survives(rules, start, generation - 1, 1)
    still_shows_all(digest, digest, rules, grown(rules, start, generation - 1), 1)
  }
}

// No generation has a run that the one where the search ended lacks.
proof fn closed_covers(
  digest: Digest,
  grammar: Grammar,
  spans: [Int?],
  rules: [List<Id>],
  start: [Id],
  longest: Int,
  depth: Int,
  generation: Int,
) {
  require are_lifespans(grammar.rules, spans),
    are_kept(rules, grammar, spans, longest),
    outlasts(spans, longest),
    longest >= 0,
    is_closed(digest, rules, kept(spans, start, longest), depth),
    generation >= 0,
    have_rules(grammar.rules, start),
    begins_with_itself(grammar.rules, start)

  spec late = grown(grammar.rules, start, depth + longest)
  spec word = grown(grammar.rules, start, generation)
  claim covers(late, word, digest.size)

  lasting = kept(spans, start, longest)
  closed_shows_all(digest, rules, lasting, depth, generation)
  shown_is_covered(digest, grown(rules, lasting, depth), grown(rules, lasting, generation))
  kept_catches_up(grammar, spans, rules, start, longest, depth)
  kept_catches_up(grammar, spans, rules, start, longest, generation)
  covers_grown(
    grammar.rules,
    grown(rules, lasting, depth),
    grown(rules, lasting, generation),
    longest,
    digest.size,
  )

  later = grown(grammar.rules, start, generation + longest)
  earlier_is_prefix(grammar.rules, start, generation, generation + longest)
  prove every at in 0..word.size { occurs(run_at(word, at, digest.size), late) } by {
    covers_part(late, later, digest.size, run_at(word, at, digest.size))
  }
}

// The symbols that were left out make no difference once they would have vanished.
proof fn kept_catches_up(
  grammar: Grammar,
  spans: [Int?],
  rules: [List<Id>],
  start: [Id],
  longest: Int,
  generation: Int,
) {
  require are_lifespans(grammar.rules, spans),
    are_kept(rules, grammar, spans, longest),
    outlasts(spans, longest),
    longest >= 0,
    have_rules(grammar.rules, start),
    generation >= 0

  spec word = grown(rules, kept(spans, start, longest), generation)
  claim survives(grammar.rules, word, longest)
  claim grown(grammar.rules, word, longest) == grown(grammar.rules, start, generation + longest)

  kept_for_ever(grammar, spans, rules, start, longest, generation)
  grown_known(grammar.rules, start, generation)
  kept_grows_alike(grammar, spans, grown(grammar.rules, start, generation), longest)
  grown_twice(grammar.rules, start, generation, longest)
}

proof fn kept_grows_alike(grammar: Grammar, spans: [Int?], word: [Id], steps: Int) {
  require are_lifespans(grammar.rules, spans), have_rules(grammar.rules, word), steps >= 0
  claim grown(grammar.rules, kept(spans, word, steps), steps) == grown(grammar.rules, word, steps)
  claim survives(grammar.rules, kept(spans, word, steps), steps)
  decreases word.size

  if word.last() is some(last) {
    rest = word[..word.size - 1]
    kept_grows_alike(grammar, spans, rest, steps)
    empty_when_gone(grammar.rules, spans, [last], steps)
    grown_join(grammar.rules, kept(spans, rest, steps), kept(spans, [last], steps), steps)
    grown_through(grammar.rules, word, word.size - 1, steps)
  }
}

proof fn covered_are_listed(fragments: Set<List<Id>>, word: [Id], other: [Id], size: Int) {
  require size > 0, has_fragments(fragments, word, size), covers(word, other, size)
  claim has_fragments(fragments, other, size)
}
