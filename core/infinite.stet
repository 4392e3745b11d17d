// Decides whether a symbol's generations are the beginnings of one infinite word.

import ./expansion { grown, grown_join }
import ./grammar { Grammar, Id }
import ./growth { Growth, are_lifespans, empty_when_gone, is_gone, lifespan_of }

// Why they aren't.
pub type Obstacle = not_a_prefix | stops_growing

// Whether the generation after this one begins with it, and is longer.
pub spec fn is_extended(rules: [List<Id>], start: Id, generation: Int) -> Bool {
  earlier = grown(rules, [start], generation)
  later = grown(rules, [start], generation + 1)
  earlier.is_prefix_of(later) and earlier.size < later.size
}

pub spec fn keeps_extending(rules: [List<Id>], start: Id) -> Bool {
  every generation: Int {
    if generation >= 0 { is_extended(rules, start, generation) }
  }
}

// If A becomes A + rest, then each generation adds the next generation of `rest`.
pub fn check(grammar: Grammar, growths: [Growth], start: Id) fails Obstacle {
  spec spans = growths.map(lifespan_of)
  proved require are_lifespans(grammar.rules, spans), start < grammar.rules.size
  claim succeeds == keeps_extending(grammar.rules, start)

  rule = grammar.rules[start]
  if rule.first() != start { fail :not_a_prefix }

  rest = rule[1..]
  if rest.all(child => growths[child] is :vanishes(_)) {
    proof extends_until_gone(grammar, spans, start, last_to_vanish(spans, rest))
    fail :stops_growing
  }
}

proof fn extends_until_gone(grammar: Grammar, spans: [Int?], start: Id, generation: Int) {
  spec rules = grammar.rules

  require are_lifespans(rules, spans),
    start < rules.size,
    rules[start].first() == start,
    generation >= 0

  claim is_extended(rules, start, generation)
    == not every child in rules[start][1..] { is_gone(spans, child, generation) }

  grown_join(rules, [start], rules[start][1..], generation)
  empty_when_gone(rules, spans, rules[start][1..], generation)
}

spec fn last_to_vanish(spans: [Int?], word: [Id]) -> Int {
  claim result == 0 or result > 0 and any span in spans { span == result }
  claim every symbol in word {
    if symbol < spans.size and spans[symbol] is some(span) { span <= result }
  }

  last = word.last() else return 0
  earlier = last_to_vanish(spans, word[..word.size - 1])
  if last < spans.size and spans[last] is some(span) { max(earlier, span) } else { earlier }
}

// Each generation adds at least one symbol.
pub proof fn longer_than_generation(rules: [List<Id>], start: Id, generation: Int) {
  require keeps_extending(rules, start), 0 <= generation <= Int.max_value()
  claim grown(rules, [start], generation).size > generation
  decreases generation

  if generation > 0 { longer_than_generation(rules, start, generation - 1) }
}

// Only a rule that begins with its own symbol, and has another that lasts, keeps extending.
pub proof fn begins_with_itself(grammar: Grammar, spans: [Int?], start: Id, longest: Int) {
  spec rules = grammar.rules

  require start < rules.size, are_lifespans(rules, spans), keeps_extending(rules, start)
  require 0 <= longest <= Int.max_value(),
    every span in spans {
      if span is some(n) { n <= longest }
    }

  claim rules[start].size > 0 and rules[start][0] == start
  claim any child in rules[start][1..] { child < spans.size and spans[child] is none }

  // Generation 1 is the rule itself, and the word still grows once all that can vanish has done so.
  prove is_extended(rules, start, 0) and is_extended(rules, start, longest)
  extends_until_gone(grammar, spans, start, longest)
}
