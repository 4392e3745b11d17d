// Why a finder of a word's seed answers for the whole word, even an infinite one.

part of search

// A finite word only has its own generation, and any of an infinite word's can be searched.
spec fn can_search(word: NumberedWord, scope: Scope) -> Bool {
  word.is_infinite or (scope is :only(generation) and generation == word.depth())
}

spec fn has_every_position(word: NumberedWord, generation: Int) -> Bool {
  if word.is_infinite {
    word.seed_stage(generation).size > Int.max_value()
  } else {
    generation == word.depth()
  }
}

// Whether no generation has more matches than the seed's late one, as far as they're counted.
spec fn is_late_enough(word: NumberedWord, pattern: [Id]) -> Bool {
  opaque
  every steps: Steps {
    capped(total_matches(word.stage(steps.count), pattern))
      <= total_matches(word.seed_stage(late_generation), pattern)
  }
}

spec fn is_planned_by(word: NumberedWord, plan: Plan, pattern: [Id], scope: Scope) -> Bool {
  rules = word.tower.grammar.rules
  pattern.size > 0
    and plan.has_symbols(rules, word.seed)
    and word.numbering.knows(plan.pattern)
    and word.numbering.restored(plan.pattern) == pattern
    and every steps: Steps {
      if scope.has(steps.count) {
        plan.describes(plan.start, steps.count, grown(rules, word.seed, steps.count))
      }
    }
}

proof fn stage_is_prefix(word: NumberedWord, earlier: Int, later: Int) {
  require word.is_infinite, 0 <= earlier <= later
  claim word.stage(earlier).is_prefix_of(word.stage(later))
  claim word.seed_stage(earlier).is_prefix_of(word.seed_stage(later))

  infinite.earlier_is_prefix(word.tower.grammar.rules, word.tower.start, earlier, later)
  infinite.earlier_is_prefix(word.tower.grammar.rules, word.seed, earlier, later)
}

proof fn seed_keeps_up(word: NumberedWord, generation: Int) {
  require word.is_infinite, generation >= 0
  claim word.seed_stage(generation).is_prefix_of(word.stage(generation))
  claim word.stage(generation).is_prefix_of(word.seed_stage(word.tower.start.size + generation))

  infinite.seed_keeps_up(word.tower.grammar.rules, word.seed, word.tower.start, generation)
}

proof fn seed_begins_late_stage(word: NumberedWord, generation: Int) {
  require word.is_infinite, 0 <= generation <= late_generation
  claim word.seed_stage(generation).is_prefix_of(word.stage(late_generation))

  seed_keeps_up(word, generation)
  stage_is_prefix(word, generation, late_generation)
}

proof fn seed_has_range(
  word: NumberedWord,
  generation: Generation,
  pattern: [Id],
  from: Int,
  to: Int,
) {
  require has_every_position(word, generation), pattern.size > 0
  require from >= 0, to <= word.expansion().size, to <= Int.max_value()

  spec symbols = word.seed_stage(generation)
  spec all = matches_inside(symbols, pattern, from, to)
  spec through = matches_before(symbols, pattern, max(from, to - pattern.size + 1))
  claim all == matches_inside(word.expansion(), pattern, from, to)
  claim all.size == through - matches_before(symbols, pattern, from)
  claim through <= total_matches(symbols, pattern)

  if word.is_infinite {
    stage_is_prefix(word, word.depth(), late_generation)
    seed_begins_late_stage(word, generation)

    // Both words are beginnings of the late generation, and have all of the range.
    same_inside_prefix(word.expansion(), word.stage(late_generation), pattern, from, to)
    same_inside_prefix(symbols, word.stage(late_generation), pattern, from, to)
  }

  inside_are_counted(symbols, pattern, from, to)
}

// The matches in a generation of the seed are the first of an infinite word's.
proof fn match_stays(
  word: NumberedWord,
  generation: Int,
  found: u64,
  pattern: [Id],
  from: Int,
  skip: Int,
) {
  spec early = word.seed_stage(generation)
  spec late = word.stage(late_generation)

  require word.is_infinite, 0 <= generation <= late_generation, pattern.size > 0, from >= 0
  require is_next_match(found, early, pattern, from, skip)

  claim is_next_match(found, late, pattern, from, skip)

  seed_begins_late_stage(word, generation)
  same_inside_prefix(early, late, pattern, from, early.size)
  inside_are_counted(late, pattern, from, early.size)
  rest_are_counted(early, pattern, from)
  prefix_has_no_more(early, late, pattern, from)
  nth_is_listed(late, pattern, from, late.size, skip, matches_from(early, pattern, from)[skip])
}

proof fn never_has_stranger(word: NumberedWord, pattern: [Id], generation: Int) {
  require any symbol in pattern { not word.numbering.originals.has(symbol) }
  claim total_matches(word.seed_stage(generation), pattern) == 0 and is_late_enough(word, pattern)

  stage_lacks_stranger(word, pattern, generation)
  grown_known(word.tower.grammar.rules, word.seed, generation)
}

proof fn stage_lacks_stranger(word: NumberedWord, pattern: [Id], generation: Int) {
  require any symbol in pattern { not word.numbering.originals.has(symbol) }
  claim total_matches(word.stage(generation), pattern) == 0

  grown_known(word.tower.grammar.rules, word.tower.start, generation)
  stranger_never_matches(
    word.numbering,
    word.tower.stage(generation),
    pattern,
    word.stage(generation).size,
  )
}

proof fn seed_is_planned(
  word: NumberedWord,
  plan: Plan,
  pattern: [Id],
  scope: Scope,
  steps: Steps,
  index: Int,
) {
  require is_planned_by(word, plan, pattern, scope), scope.has(steps.count)

  spec total = total_matches(word.seed_stage(steps.count), pattern)
  spec position = plan.position(plan.start, steps.count, index)
  claim plan.matches(plan.start, steps.count) == total
  claim if 0 <= index < total {
    is_nth(word.seed_stage(steps.count), pattern, index, position)
  }

  rules = word.tower.grammar.rules
  grown_known(rules, word.seed, steps.count)
  restored_matches(word.numbering, grown(rules, word.seed, steps.count), plan.pattern, position)
}

proof fn finder_searches_seed(word: NumberedWord, finder: Finder, pattern: [Id], scope: Scope) {
  spec plan = finder.plan
  spec symbols = word.seed_stage(scope.last())

  require can_search(word, scope), is_planned_by(word, plan, pattern, scope), finder.covers(scope)

  claim finder.searches(symbols, pattern)
  claim if scope is :all { is_late_enough(word, pattern) }

  reached = Steps { count: finder.generation() }
  beginning = word.seed_stage(reached.count)
  seed_is_planned(word, plan, pattern, scope, reached, 0)
  if scope is :all {
    // A finder that stopped early has countless matches, and so has the late generation.
    stage_is_prefix(word, reached.count, late_generation)
    prefix_has_no_more(beginning, symbols, pattern, 0)
    prove every steps: Steps {
      capped(total_matches(word.stage(steps.count), pattern)) <= total_matches(symbols, pattern)
    } by {
      stage_has_no_more_than_late(word, plan, pattern, max(0, steps.count))
    }
  }

  prove every index in 0..capped(finder.exact_total()) {
    is_nth(symbols, pattern, index, finder.exact_position(index))
  } by {
    seed_is_planned(word, plan, pattern, scope, reached, index)
    matches_in_part(beginning, symbols, 0, pattern, finder.exact_position(index))
  }
}

// Any generation begins a later one of the seed, which has no more matches than the late one.
proof fn stage_has_no_more_than_late(
  word: NumberedWord,
  plan: Plan,
  pattern: [Id],
  generation: Int,
) {
  require word.is_infinite, is_planned_by(word, plan, pattern, :all), generation >= 0
  claim capped(total_matches(word.stage(generation), pattern))
    <= total_matches(word.seed_stage(late_generation), pattern)

  caught_up = word.tower.start.size + generation
  later = later_in_phase(plan, caught_up)
  seed_keeps_up(word, generation)
  stage_is_prefix(word, caught_up, later)
  prefix_has_no_more(word.stage(generation), word.seed_stage(later), pattern, 0)
  seed_is_planned(word, plan, pattern, :all, Steps { count: late_generation }, 0)
  seed_is_planned(word, plan, pattern, :all, Steps { count: later }, 0)
  prove infinite.is_extended(word.tower.grammar.rules, word.seed, 0)
  late_has_them_all(plan, word.tower.grammar.rules, word.seed, caught_up)
}

proof fn no_more_in_any_stage(
  word: NumberedWord,
  pattern: [Id],
  from: Int,
  skip: Int,
  steps: Steps,
) {
  spec late = word.seed_stage(late_generation)

  require word.is_infinite, is_late_enough(word, pattern), pattern.size > 0
  require 0 <= from <= Int.max_value(),
    matches_from(late, pattern, from).size <= skip <= Int.max_value()

  claim matches_from(word.stage(steps.count), pattern, from).size <= skip

  // This generation and the seed's late one both begin a later one, which has no further matches.
  later = Steps { count: max(steps.count, late_generation) }
  seed_begins_late_stage(word, late_generation)
  stage_is_prefix(word, late_generation, later.count)
  stage_is_prefix(word, max(0, steps.count), later.count)
  prefix_has_no_more(late, word.stage(later.count), pattern, from)
  prefix_has_no_more(word.stage(steps.count), word.stage(later.count), pattern, from)
  rest_are_counted(late, pattern, from)
}
