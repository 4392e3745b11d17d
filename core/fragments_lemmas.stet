// Why periods can be skipped, and why symbols that will vanish can be left out.

part of fragments

// A word without the symbols that vanish within `steps` generations.
spec fn kept(spans: [Int?], word: [Id], steps: Int) -> [Id] {
  word.filter(symbol => not is_gone(spans, symbol, steps))
}

spec fn are_kept(rules: [List<Id>], grammar: Grammar, spans: [Int?], steps: Int) -> Bool {
  rules.size == grammar.rules.size
    and every symbol, rule in rules { rule == kept(spans, grammar.rules[symbol], steps) }
}

spec fn outlasts(spans: [Int?], steps: Int) -> Bool {
  every span in spans {
    if span is some(n) { n <= steps }
  }
}

proof fn kept_symbol(grammar: Grammar, spans: [Int?], symbol: Id, steps: Int) {
  require are_lifespans(grammar.rules, spans), symbol < grammar.rules.size, steps >= 0
  claim is_gone(spans, symbol, steps + 1) == (kept(spans, grammar.rules[symbol], steps).size == 0)
}

// Leaving symbols out before a step gives the same as leaving them out after it.
proof fn kept_replaced(grammar: Grammar, spans: [Int?], rules: [List<Id>], word: [Id], steps: Int) {
  require are_lifespans(grammar.rules, spans),
    are_kept(rules, grammar, spans, steps),
    have_rules(grammar.rules, word),
    steps >= 0

  spec before = kept(spans, word, steps + 1)
  claim grown(rules, before, 1) == kept(spans, grown(grammar.rules, word, 1), steps)
  claim have_children(rules, before) and survives(rules, before, 1)

  decreases word.size

  if word.last() is some(last) {
    rest = word[..word.size - 1]
    kept_replaced(grammar, spans, rules, rest, steps)
    kept_symbol(grammar, spans, last, steps)
    prove before == kept(spans, rest, steps + 1) + kept(spans, [last], steps + 1)
    grown_join(rules, kept(spans, rest, steps + 1), kept(spans, [last], steps + 1), 1)
    prove grown(grammar.rules, word, 1) == grown(grammar.rules, rest, 1) + grammar.rules[last]
  }
}

// Once every symbol that vanishes is left out, the same rules serve for any number of steps.
proof fn kept_for_ever(
  grammar: Grammar,
  spans: [Int?],
  rules: [List<Id>],
  word: [Id],
  longest: Int,
  steps: Int,
) {
  require are_lifespans(grammar.rules, spans),
    are_kept(rules, grammar, spans, longest),
    have_rules(grammar.rules, word),
    outlasts(spans, longest),
    longest >= 0,
    steps >= 0
  claim grown(rules, kept(spans, word, longest), steps)
    == kept(spans, grown(grammar.rules, word, steps), longest)
  claim never_erase(rules) and have_children(rules, kept(spans, word, longest))
  decreases steps

  kept_replaced(grammar, spans, rules, word, longest)
  kept_no_more(spans, word, longest)

  if steps > 0 {
    kept_for_ever(grammar, spans, rules, grown(grammar.rules, word, 1), longest, steps - 1)
  }
}

proof fn kept_no_more(spans: [Int?], word: [Id], longest: Int) {
  require outlasts(spans, longest)
  claim kept(spans, word, longest + 1) == kept(spans, word, longest)
}

proof fn next_survives(rules: [List<Id>], origin: [Id], done: Int, span: Int) {
  require never_erase(rules), have_children(rules, origin), done >= 0, span >= 0
  claim survives(rules, grown(rules, origin, done), span)
  claim grown(rules, grown(rules, origin, done), span) == grown(rules, origin, done + span)

  lines_continue(rules, origin, done)
  grown_twice(rules, origin, done, span)
}

proof fn shown_is_covered(digest: Digest, word: [Id], other: [Id]) {
  require digest.is_within(word), digest.shows_all(other)
  claim covers(word, other, digest.size)

  prove every at in 0..other.size { occurs(run_at(other, at, digest.size), word) } by {
    run = run_at(other, at, digest.size)
    if occurs(run, digest.tail) { occurs_within(run, digest.tail, word) }
  }
}

// A digest can't tell apart two words that have the same short runs.
proof fn stands_for_alike(digest: Digest, word: [Id], other: [Id]) {
  spec size = digest.size

  require digest.stands_for(word), covers(word, other, size), covers(other, word, size)

  claim digest.stands_for(other)

  prove every at in 0..other.size { digest.shows(run_at(other, at, size)) }
}

// A digest that has come back once comes back after each period.
proof fn repeats(
  digest: Digest,
  saved: Digest,
  rules: [List<Id>],
  origin: [Id],
  first: Int,
  period: Int,
  times: Int,
) {
  require never_erase(rules),
    have_children(rules, origin),
    first >= 0,
    period >= 0,
    times >= 0,
    digest == saved,
    saved.stands_for(grown(rules, origin, first)),
    digest.stands_for(grown(rules, origin, first + period))
  claim saved.stands_for(grown(rules, origin, first + times * period))
  claim digest.stands_for(grown(rules, origin, first + period + times * period))
  decreases times

  if times > 0 {
    repeats(digest, saved, rules, origin, first, period, times - 1)
    at = first + (times - 1) * period
    earlier = grown(rules, origin, at)
    later = grown(rules, origin, at + period)
    equal_stands_for(saved, digest, earlier)
    shown_is_covered(digest, later, earlier)
    next_survives(rules, origin, at, period)
    next_survives(rules, origin, at + period, period)
    covers_grown(rules, earlier, later, period, digest.size)
    stands_for_alike(digest, later, grown(rules, later, period))
  }
}

proof fn equal_stands_for(digest: Digest, other: Digest, word: [Id]) {
  require digest == other or other == digest, digest.stands_for(word)
  claim other.stands_for(word)
}

proof fn stands_without_head(digest: Digest, word: [Id]) {
  require digest.stands_for(word)
  claim Digest { ..digest, head: [] }.stands_for(word)
}

proof fn halved(left: Int, span: Int) {
  require left >= 0
  claim left * span == left % 2 * span + left / 2 * (2 * span)
}

proof fn are_ordered(a: List<Id>, b: List<Id>, c: List<Id>) {
  claim not (a < b and b < a)
  claim a < b or b < a or a == b
  claim not a < c or a < b or b < c
}
