// Splits an infinite word's matches in two. Those inside the starting symbols gain the matches of
// the same parts in each generation, and those across the start's seams repeat.

part of lull

spec fn as_parts(word: [Id]) -> [Part] { word.map(symbol => Part.symbol(symbol)) }

spec fn seams_of(parts: [Part]) -> [Part] { parts.filter(part => part is :seam(_, _)) }

spec fn replaced_parts(plan: Plan, word: [Id]) -> [Part] {
  word.flat_map(symbol => plan.rule(symbol))
}

spec fn begins_with_start(plan: Plan) -> Bool {
  opaque
  start = symbols_of(plan.start)
  start.is_prefix_of(symbols_of(replaced_parts(plan, start)))
}

// What the starting symbols' rules have, besides those symbols themselves.
spec fn added_parts(plan: Plan) -> [Part] {
  opaque
  start = symbols_of(plan.start)
  parts = replaced_parts(plan, start)
  next = symbols_of(parts)
  as_parts(next[min(start.size, next.size)..]) + seams_of(parts)
}

proof fn replaced_has_symbols(plan: Plan, rules: [List<Id>], start: [Id], word: [Id]) {
  require plan.has_symbols(rules, start)
  claim symbols_of(replaced_parts(plan, word)) == replaced(rules, word)
  decreases word.size

  if word.size > 0 {
    replaced_has_symbols(plan, rules, start, word[..word.size - 1])
  }
}

proof fn matches_add_up(plan: Plan, left: [Part], right: [Part], generation: Int) {
  claim plan.matches(left + right, generation)
    == plan.matches(left, generation) + plan.matches(right, generation)
  decreases right.size

  if right.size > 0 {
    matches_add_up(plan, left, right[..right.size - 1], generation)
  }
}

proof fn symbols_and_seams(plan: Plan, parts: [Part], generation: Int) {
  claim plan.matches(parts, generation)
    == plan.matches(as_parts(symbols_of(parts)), generation)
      + plan.matches(seams_of(parts), generation)
  decreases parts.size

  if parts.last() is some(last) {
    rest = parts[..parts.size - 1]
    symbols_and_seams(plan, rest, generation)
  }
}

proof fn word_is_its_rules(plan: Plan, word: [Id], generation: Int) {
  require generation >= 0
  claim plan.matches(as_parts(word), generation + 1)
    == plan.matches(replaced_parts(plan, word), generation)
  decreases word.size

  if word.last() is some(last) {
    rest = word[..word.size - 1]
    word_is_its_rules(plan, rest, generation)
    matches_add_up(plan, replaced_parts(plan, rest), plan.rule(last), generation)
  }
}

proof fn adds_parts(plan: Plan, generation: Int) {
  require begins_with_start(plan), generation >= 0
  claim found_by(plan, generation + 1)
    == found_by(plan, generation) + plan.matches(added_parts(plan), generation)

  start = symbols_of(plan.start)
  parts = replaced_parts(plan, start)
  rest = as_parts(symbols_of(parts)[start.size..])
  word_is_its_rules(plan, start, generation)
  symbols_and_seams(plan, parts, generation)
  matches_add_up(plan, as_parts(start), rest, generation)
  matches_add_up(plan, rest, seams_of(parts), generation)
}

spec fn common_period(plan: Plan, parts: [Part]) -> Int {
  claim result >= 1

  last = parts.last() else return 1
  earlier = common_period(plan, parts[..parts.size - 1])
  if last is :seam(seam, _) and seam < plan.seams.size {
    earlier * plan.seams[seam].period
  } else {
    earlier
  }
}

proof fn seams_repeat(plan: Plan, seams: [Part], generation: Int, times: Int) {
  require every part in seams { part is :seam(_, _) and plan.knows(part) }
  require generation >= repeating, times >= 0
  claim plan.matches(seams, generation + times * common_period(plan, seams))
    == plan.matches(seams, generation)
  decreases seams.size

  if seams.last() is some(:seam(seam, lead)) {
    rest = seams[..seams.size - 1]
    seams_repeat(plan, rest, generation, times * plan.seams[seam].period)
    plan.seams[seam].repeats(generation + lead, times * common_period(plan, rest))
  }
}
