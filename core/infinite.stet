// Decides whether a list's generations are the beginnings of one infinite word.

import ./expansion { grown, grown_known, have_rules }
import ./grammar { Grammar, Id }
import ./growth { Growth, are_lifespans, empty_when_gone, is_gone, lifespan_of }

// Why they aren't.
pub type Obstacle = not_a_prefix | stops_growing

// Whether the generation after this one begins with it, and is longer.
pub spec fn is_extended(rules: [List<Id>], start: [Id], generation: Int) -> Bool {
  earlier = grown(rules, start, generation)
  later = grown(rules, start, generation + 1)
  earlier.is_prefix_of(later) and earlier.size < later.size
}

pub spec fn keeps_extending(rules: [List<Id>], start: [Id]) -> Bool {
  every generation: Int {
    if generation >= 0 { is_extended(rules, start, generation) }
  }
}

// Whether generation 1 begins with the start.
pub spec fn begins_with_itself(rules: [List<Id>], start: [Id]) -> Bool {
  start.is_prefix_of(grown(rules, start, 1))
}

// What generation 1 has after that.
pub spec fn rest_of(rules: [List<Id>], start: [Id]) -> [Id] {
  next = grown(rules, start, 1)
  next[min(start.size, next.size)..]
}

// If the start becomes itself and then a rest, each generation adds the next generation of that
// rest. Generation 1 is read without being written out, since it may be far longer than the start.
pub fn check(grammar: Grammar, growths: [Growth], start: [Id]) fails Obstacle {
  spec rules = grammar.rules
  spec spans = growths.map(lifespan_of)
  proved require are_lifespans(rules, spans), have_rules(rules, start)
  claim succeeds == keeps_extending(rules, start)
  claim (fails Obstacle.not_a_prefix) == not begins_with_itself(rules, start)

  proof extends_while_rest_lasts(grammar, spans, start)
  spec next = grown(rules, start, 1)
  var matched = 0
  for place, symbol in start {
    invariant is_undecided(start, spans, next, grown(rules, start[..place], 1).size, matched)

    spec before = grown(rules, start[..place], 1).size
    for at, child in grammar.rules[symbol] {
      invariant is_undecided(start, spans, next, before + at, matched)

      prove before + at < next.size and next[before + at] == child
      if matched < start.size {
        if child != start[matched] { fail :not_a_prefix }
        matched += 1
      } else if growths[child] is not :vanishes(_) {
        prove rest_of(rules, start)[before + at - start.size] == child
        return
      }
    }
  }

  if matched < start.size { fail :not_a_prefix }
  fail :stops_growing
}

// Whether the first `done` symbols of generation 1 are those of the start, and then ones that
// vanish.
spec fn is_undecided(start: [Id], spans: [Int?], next: [Id], done: Int, matched: Int) -> Bool {
  0 <= done <= next.size
    and matched == min(done, start.size)
    and (every at in 0..matched { next[at] == start[at] })
    and every at in matched..done { next[at] < spans.size and spans[next[at]] is not none }
}

pub proof fn adds_its_rest(rules: [List<Id>], start: [Id], generation: Int) {
  require begins_with_itself(rules, start), generation >= 0
  claim grown(rules, start, generation + 1)
    == grown(rules, start, generation) + grown(rules, rest_of(rules, start), generation)

  prove grown(rules, start, 1) == start + rest_of(rules, start)
}

proof fn extends_until_gone(grammar: Grammar, spans: [Int?], start: [Id], generation: Int) {
  spec rules = grammar.rules

  require are_lifespans(rules, spans),
    have_rules(rules, start),
    begins_with_itself(rules, start),
    generation >= 0

  claim is_extended(rules, start, generation)
    == not every child in rest_of(rules, start) { is_gone(spans, child, generation) }

  grown_known(rules, start, 1)
  adds_its_rest(rules, start, generation)
  empty_when_gone(rules, spans, rest_of(rules, start), generation)
}

spec fn last_to_vanish(spans: [Int?], word: [Id]) -> Int {
  claim result == 0 or result > 0 and any span in spans { span == result }
  claim every symbol in word {
    if symbol < spans.size and spans[symbol] is some(span) { span <= result }
  }

  last = word.last() else return 0
  earlier = last_to_vanish(spans, word[..word.size - 1])
  if last < spans.size and spans[last] is some(span) { max(earlier, span) } else { earlier }
}

// Each generation adds at least one symbol.
pub proof fn longer_than_generation(rules: [List<Id>], start: [Id], generation: Int) {
  require keeps_extending(rules, start), 0 <= generation <= Int.max_value()
  claim grown(rules, start, generation).size > generation
  decreases generation

  if generation > 0 { longer_than_generation(rules, start, generation - 1) }
}

proof fn stops_at(rules: [List<Id>], start: [Id], generation: Int) {
  require 0 <= generation <= Int.max_value(), not is_extended(rules, start, generation)
  claim not keeps_extending(rules, start)
}

// A start keeps extending exactly when it begins its own replacement, before a symbol that lasts.
pub proof fn extends_while_rest_lasts(grammar: Grammar, spans: [Int?], start: [Id]) {
  spec rules = grammar.rules
  spec rest = rest_of(rules, start)

  require have_rules(rules, start), are_lifespans(rules, spans)
  require every span in spans { (span else 0) <= Int.max_value() }

  spec lasts = any child in rest { child < spans.size and spans[child] is none }
  claim keeps_extending(rules, start) == (begins_with_itself(rules, start) and lasts)

  grown_known(rules, start, 1)
  if not begins_with_itself(rules, start) {
    stops_at(rules, start, 0)
  } else if lasts {
    prove every generation: Int {
      if generation >= 0 { is_extended(rules, start, generation) }
    } by {
      extends_until_gone(grammar, spans, start, generation)
    }
  } else {
    // It stops once all of the rest has vanished. A user's release needs this spelled out.
    last = last_to_vanish(spans, rest)
    prove every child in rest { is_gone(spans, child, last) }
    extends_until_gone(grammar, spans, start, last)
    stops_at(rules, start, last)
  }
}
