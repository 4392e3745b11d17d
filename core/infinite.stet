// Decides whether a list's generations are the beginnings of one infinite word.

import ./expansion { grown, grown_known, grown_twice, have_rules }
import ./grammar { Grammar, Id }
import ./growth { Growth, are_lifespans, empty_when_gone, is_gone, lifespan_of }

// Why they aren't.
pub type Obstacle = not_a_prefix | stops_growing

// Whether the generation after this one begins with it, and is longer.
pub spec fn is_extended(rules: [List<Id>], start: [Id], generation: Int) -> Bool {
  earlier = grown(rules, start, generation)
  later = grown(rules, start, generation + 1)
  earlier.is_prefix_of(later) and earlier.size < later.size
}

pub spec fn keeps_extending(rules: [List<Id>], start: [Id]) -> Bool {
  every generation: Int {
    if generation >= 0 { is_extended(rules, start, generation) }
  }
}

// Whether generation 1 begins with the start.
pub spec fn begins_with_itself(rules: [List<Id>], start: [Id]) -> Bool {
  start.is_prefix_of(grown(rules, start, 1))
}

// What generation 1 has after that.
pub spec fn rest_of(rules: [List<Id>], start: [Id]) -> [Id] {
  next = grown(rules, start, 1)
  next[min(start.size, next.size)..]
}

// If the start becomes itself and then a rest, each generation adds the next generation of that
// rest. Generation 1 is read without being written out, since it may be far longer than the start.
pub fn check(grammar: Grammar, growths: [Growth], start: [Id]) fails Obstacle {
  spec rules = grammar.rules
  spec spans = growths.map(lifespan_of)
  proved require are_lifespans(rules, spans), have_rules(rules, start)
  claim succeeds == keeps_extending(rules, start)
  claim (fails Obstacle.not_a_prefix) == not begins_with_itself(rules, start)

  proof extends_while_rest_lasts(grammar, spans, start)
  spec next = grown(rules, start, 1)
  var matched = 0
  for place, symbol in start {
    invariant is_undecided(start, spans, next, grown(rules, start[..place], 1).size, matched)

    spec before = grown(rules, start[..place], 1).size
    for at, child in grammar.rules[symbol] {
      invariant is_undecided(start, spans, next, before + at, matched)

      prove before + at < next.size and next[before + at] == child
      if matched < start.size {
        if child != start[matched] { fail :not_a_prefix }
        matched += 1
      } else if growths[child] is not :vanishes(_) {
        prove rest_of(rules, start)[before + at - start.size] == child
        return
      }
    }
  }

  if matched < start.size { fail :not_a_prefix }
  fail :stops_growing
}

// Whether a list's seed is a beginning of it that has an infinite word too, which is then the same.
pub spec fn is_seed(rules: [List<Id>], seed: [Id], start: [Id]) -> Bool {
  seed.is_prefix_of(start) and keeps_extending(rules, seed) and keeps_extending(rules, start)
}

// The size of a list's shortest seed, which ends at the first symbol that grows without bound. The
// whole list is a seed too, so checking that guess spares proving it.
pub fn seed_size(grammar: Grammar, growths: [Growth], start: [Id]) -> Size {
  spec rules = grammar.rules
  proved require are_lifespans(rules, growths.map(lifespan_of)), have_rules(rules, start)
  proved require keeps_extending(rules, start)
  claim result <= start.size and is_seed(rules, start[..result], start)

  last = start.find_where(symbol => growths[symbol].is_unbounded()) else return start.size
  check(grammar, growths, start[..last + 1]) catch _ { return start.size }
  last + 1
}

// Whether the first `done` symbols of generation 1 are those of the start, and then ones that
// vanish.
spec fn is_undecided(start: [Id], spans: [Int?], next: [Id], done: Int, matched: Int) -> Bool {
  0 <= done <= next.size
    and matched == min(done, start.size)
    and (every at in 0..matched { next[at] == start[at] })
    and every at in matched..done { next[at] < spans.size and spans[next[at]] is not none }
}

pub proof fn adds_its_rest(rules: [List<Id>], start: [Id], generation: Int) {
  require begins_with_itself(rules, start), generation >= 0
  claim grown(rules, start, generation + 1)
    == grown(rules, start, generation) + grown(rules, rest_of(rules, start), generation)

  prove grown(rules, start, 1) == start + rest_of(rules, start)
}

proof fn extends_until_gone(grammar: Grammar, spans: [Int?], start: [Id], generation: Int) {
  spec rules = grammar.rules

  require are_lifespans(rules, spans),
    have_rules(rules, start),
    begins_with_itself(rules, start),
    generation >= 0

  claim is_extended(rules, start, generation)
    == not every child in rest_of(rules, start) { is_gone(spans, child, generation) }

  grown_known(rules, start, 1)
  adds_its_rest(rules, start, generation)
  empty_when_gone(rules, spans, rest_of(rules, start), generation)
}

spec fn last_to_vanish(spans: [Int?], word: [Id]) -> Int {
  claim result == 0 or result > 0 and any span in spans { span == result }
  claim every symbol in word {
    if symbol < spans.size and spans[symbol] is some(span) { span <= result }
  }

  last = word.last() else return 0
  earlier = last_to_vanish(spans, word[..word.size - 1])
  if last < spans.size and spans[last] is some(span) { max(earlier, span) } else { earlier }
}

// Each generation adds at least one symbol.
pub proof fn longer_than_generation(rules: [List<Id>], start: [Id], generation: Int) {
  require keeps_extending(rules, start), 0 <= generation <= Int.max_value()
  claim grown(rules, start, generation).size > generation
  decreases generation

  if generation > 0 { longer_than_generation(rules, start, generation - 1) }
}

pub proof fn earlier_is_prefix(rules: [List<Id>], start: [Id], earlier: Int, later: Int) {
  require begins_with_itself(rules, start), 0 <= earlier <= later
  claim grown(rules, start, earlier).is_prefix_of(grown(rules, start, later))
  decreases later

  if earlier < later {
    earlier_is_prefix(rules, start, earlier, later - 1)
    adds_its_rest(rules, start, later - 1)
  }
}

// A seed's generations lag behind the list's, but by no more than the size of the list.
pub proof fn seed_keeps_up(rules: [List<Id>], seed: [Id], start: [Id], generation: Int) {
  require is_seed(rules, seed, start), generation >= 0, start.size <= Int.max_value()
  claim grown(rules, seed, generation).is_prefix_of(grown(rules, start, generation))
  claim grown(rules, start, generation).is_prefix_of(grown(rules, seed, start.size + generation))

  // These are both beginnings of one generation of the list, and the seed's is the longer.
  caught_up = grown(rules, seed, start.size)
  prefix_grows(rules, seed, start, start.size)
  earlier_is_prefix(rules, start, 0, start.size)
  longer_than_generation(rules, seed, start.size)
  prefix_grows(rules, start, caught_up, generation)
  grown_twice(rules, seed, start.size, generation)
}

proof fn prefix_grows(rules: [List<Id>], prefix: [Id], word: [Id], steps: Int) {
  require prefix.is_prefix_of(word)
  claim grown(rules, prefix, steps).is_prefix_of(grown(rules, word, steps))
}

proof fn stops_at(rules: [List<Id>], start: [Id], generation: Int) {
  require 0 <= generation <= Int.max_value(), not is_extended(rules, start, generation)
  claim not keeps_extending(rules, start)
}

// A start keeps extending exactly when it begins its own replacement, before a symbol that lasts.
pub proof fn extends_while_rest_lasts(grammar: Grammar, spans: [Int?], start: [Id]) {
  spec rules = grammar.rules
  spec rest = rest_of(rules, start)

  require have_rules(rules, start), are_lifespans(rules, spans)
  require every span in spans { (span else 0) <= Int.max_value() }

  spec lasts = any child in rest { child < spans.size and spans[child] is none }
  claim keeps_extending(rules, start) == (begins_with_itself(rules, start) and lasts)

  grown_known(rules, start, 1)
  if not begins_with_itself(rules, start) {
    stops_at(rules, start, 0)
  } else if lasts {
    prove every generation: Int {
      if generation >= 0 { is_extended(rules, start, generation) }
    } by {
      extends_until_gone(grammar, spans, start, generation)
    }
  } else {
    // It stops once all of the rest has vanished. A user's release needs this spelled out, so put
    // back any of these steps that `stet prove --prune` removes.
    last = last_to_vanish(spans, rest)
    prove every child in rest { is_gone(spans, child, last) }
    extends_until_gone(grammar, spans, start, last)
    stops_at(rules, start, last)
  }
}
