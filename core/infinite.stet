// Decides whether a list's generations are the beginnings of one infinite word.

import ./expansion { grown, grown_join, have_rules }
import ./grammar { Grammar, Id }
import ./growth { Growth, are_lifespans, empty_when_gone, is_gone, lifespan_of }

// Why they aren't.
pub type Obstacle = not_a_prefix | stops_growing

// Whether the generation after this one begins with it, and is longer.
pub spec fn is_extended(rules: [List<Id>], start: [Id], generation: Int) -> Bool {
  earlier = grown(rules, start, generation)
  later = grown(rules, start, generation + 1)
  earlier.is_prefix_of(later) and earlier.size < later.size
}

pub spec fn keeps_extending(rules: [List<Id>], start: [Id]) -> Bool {
  every generation: Int {
    if generation >= 0 { is_extended(rules, start, generation) }
  }
}

// Whether generation 1 begins with the start.
pub spec fn begins_with_itself(rules: [List<Id>], start: [Id]) -> Bool {
  start.is_prefix_of(grown(rules, start, 1))
}

// What generation 1 has after that.
pub spec fn rest_of(rules: [List<Id>], start: [Id]) -> [Id] {
  next = grown(rules, start, 1)
  next[min(start.size, next.size)..]
}

// If the start becomes itself and then a rest, each generation adds the next generation of that
// rest. Generation 1 is read without being written out, since it may be far longer than the start.
pub fn check(grammar: Grammar, growths: [Growth], start: [Id]) fails Obstacle {
  spec rules = grammar.rules
  spec spans = growths.map(lifespan_of)
  proved require are_lifespans(rules, spans), have_rules(rules, start)
  claim succeeds == keeps_extending(rules, start)
  claim (fails Obstacle.not_a_prefix) == not begins_with_itself(rules, start)

  var matched = 0
  for symbol in start {
    for child in grammar.rules[symbol] {
      if matched < start.size {
        if child != start[matched] { fail :not_a_prefix }
        matched += 1
      } else if growths[child] is not :vanishes(_) {
        return
      }
    }
  }

  if matched < start.size { fail :not_a_prefix }
  fail :stops_growing
}

proof fn extends_until_gone(grammar: Grammar, spans: [Int?], start: [Id], generation: Int) {
  spec rules = grammar.rules

  require are_lifespans(rules, spans),
    have_rules(rules, start),
    begins_with_itself(rules, start),
    generation >= 0

  claim is_extended(rules, start, generation)
    == not every child in rest_of(rules, start) { is_gone(spans, child, generation) }

  grown_join(rules, start, rest_of(rules, start), generation)
  empty_when_gone(rules, spans, rest_of(rules, start), generation)
}

spec fn last_to_vanish(spans: [Int?], word: [Id]) -> Int {
  claim result == 0 or result > 0 and any span in spans { span == result }
  claim every symbol in word {
    if symbol < spans.size and spans[symbol] is some(span) { span <= result }
  }

  last = word.last() else return 0
  earlier = last_to_vanish(spans, word[..word.size - 1])
  if last < spans.size and spans[last] is some(span) { max(earlier, span) } else { earlier }
}

// Each generation adds at least one symbol.
pub proof fn longer_than_generation(rules: [List<Id>], start: [Id], generation: Int) {
  require keeps_extending(rules, start), 0 <= generation <= Int.max_value()
  claim grown(rules, start, generation).size > generation
  decreases generation

  if generation > 0 { longer_than_generation(rules, start, generation - 1) }
}

// Only a start that begins its own replacement, before a symbol that lasts, keeps extending.
pub proof fn has_lasting_rest(grammar: Grammar, spans: [Int?], start: [Id], longest: Int) {
  spec rules = grammar.rules

  require have_rules(rules, start), are_lifespans(rules, spans), keeps_extending(rules, start)
  require 0 <= longest <= Int.max_value(),
    every span in spans {
      if span is some(n) { n <= longest }
    }

  claim begins_with_itself(rules, start)
  claim any child in rest_of(rules, start) { child < spans.size and spans[child] is none }

  // Generation 1 extends the start, and the word still grows once all that can vanish has done so.
  prove is_extended(rules, start, 0) and is_extended(rules, start, longest)
  extends_until_gone(grammar, spans, start, longest)
}
