// Why a finder answers for a whole word, even an infinite one.

part of numbered

// Whether no generation has more matches than the one that's searched, as far as they're counted.
spec fn NumberedWord.is_searched_far_enough(self, pattern: [Id]) -> Bool {
  opaque
  every steps: Steps {
    capped(total_matches(@stage(steps.count), pattern)) <= total_matches(@searched(), pattern)
  }
}

// A generation of the seed, in the original numbers.
spec fn NumberedWord.sprout(self, generation: Int) -> [Id] {
  @numbering.restored(grown(@tower.grammar.rules, @seed, generation))
}

// A word's own generation can be searched, and so can any of an infinite word's seed.
spec fn NumberedWord.can_search(self, generation: Int?) -> Bool {
  (generation else 0) >= 0 and (@generation is none or generation == @generation)
}

// What such a search looks through.
spec fn NumberedWord.scope(self, generation: Int?) -> [Id] {
  if generation is some(number) { @sprout(number) } else { @searched() }
}

spec fn NumberedWord.is_covered_by(self, generation: Int) -> Bool {
  0 <= generation <= Int.max_value()
    and if @generation is some(own) {
      generation == own
    } else {
      @sprout(generation).size > Int.max_value()
    }
}

spec fn NumberedWord.is_planned_by(self, plan: Plan, pattern: [Id], generation: Int?) -> Bool {
  pattern.size > 0
    and plan.has_symbols(@tower.grammar.rules, @seed)
    and @numbering.knows(plan.pattern)
    and @numbering.restored(plan.pattern) == pattern
    and every steps: Steps {
      if steps.count >= 0 and (generation else steps.count) == steps.count {
        plan.describes(plan.start, steps.count, grown(@tower.grammar.rules, @seed, steps.count))
      }
    }
}

proof fn NumberedWord.stage_is_prefix(self, earlier: Int, later: Int) {
  require @generation is none, 0 <= earlier <= later
  claim @stage(earlier).is_prefix_of(@stage(later))
  claim @sprout(earlier).is_prefix_of(@sprout(later))

  infinite.earlier_is_prefix(@tower.grammar.rules, @tower.start, earlier, later)
  infinite.earlier_is_prefix(@tower.grammar.rules, @seed, earlier, later)
}

proof fn NumberedWord.sprout_keeps_up(self, generation: Int) {
  require @generation is none, generation >= 0
  claim @sprout(generation).is_prefix_of(@stage(generation))
  claim @stage(generation).is_prefix_of(@sprout(@tower.start.size + generation))

  infinite.seed_keeps_up(@tower.grammar.rules, @seed, @tower.start, generation)
}

proof fn NumberedWord.sprout_is_searched(self, generation: Int) {
  require @generation is none, 0 <= generation <= late_generation
  claim @sprout(generation).is_prefix_of(@searched())

  @sprout_keeps_up(generation)
  @stage_is_prefix(generation, late_generation)
}

proof fn NumberedWord.range_is_covered(self, generation: Int, pattern: [Id], from: Int, to: Int) {
  require @is_covered_by(generation), pattern.size > 0
  require from >= 0, to <= @expansion().size, to <= Int.max_value()

  spec word = @sprout(generation)
  spec all = matches_inside(word, pattern, from, to)
  spec through = matches_before(word, pattern, max(from, to - pattern.size + 1))
  claim all == matches_inside(@expansion(), pattern, from, to)
  claim all.size == through - matches_before(word, pattern, from)
  claim through <= total_matches(word, pattern)

  if @generation is none {
    @stage_is_prefix(@depth(), late_generation)
    @sprout_is_searched(generation)

    // Both words are beginnings of the late generation, and have all of the range.
    same_inside_prefix(@expansion(), @searched(), pattern, from, to)
    same_inside_prefix(word, @searched(), pattern, from, to)
  }

  inside_are_counted(word, pattern, from, to)
}

// The matches of an early generation are the first of an infinite word's.
proof fn NumberedWord.is_found_early(self, generation: Int, pattern: [Id], from: Int, skip: Int) {
  spec word = @sprout(generation)
  spec early = matches_inside(word, pattern, from, word.size)

  require @generation is none, 0 <= generation <= late_generation, pattern.size > 0
  require from >= 0, 0 <= skip < early.size

  spec all = @matches_from(pattern, from, late_generation)
  claim skip < all.size and all[skip] == early[skip]

  @sprout_is_searched(generation)
  same_inside_prefix(word, @searched(), pattern, from, word.size)
  inside_are_counted(@searched(), pattern, from, word.size)
  rest_are_counted(word, pattern, from)
  prefix_has_no_more(word, @searched(), pattern, from)
  nth_is_listed(@searched(), pattern, from, @searched().size, skip, early[skip])
}

proof fn NumberedWord.never_has_stranger(self, pattern: [Id], generation: Int?) {
  require any symbol in pattern { not @numbering.originals.has(symbol) }
  claim total_matches(@scope(generation), pattern) == 0 and @is_searched_far_enough(pattern)

  @stage_lacks_stranger(pattern, @search_depth())
  grown_known(@tower.grammar.rules, @seed, generation else 0)
}

proof fn NumberedWord.stage_lacks_stranger(self, pattern: [Id], generation: Int) {
  require any symbol in pattern { not @numbering.originals.has(symbol) }
  claim total_matches(@stage(generation), pattern) == 0

  grown_known(@tower.grammar.rules, @tower.start, generation)
  stranger_never_matches(@numbering, @own_stage(generation), pattern, @stage(generation).size)
}

proof fn NumberedWord.sprout_is_planned(
  self,
  plan: Plan,
  pattern: [Id],
  generation: Int?,
  steps: Steps,
  index: Int,
) {
  require @is_planned_by(plan, pattern, generation),
    steps.count >= 0,
    (generation else steps.count) == steps.count

  spec total = total_matches(@sprout(steps.count), pattern)
  spec position = plan.position(plan.start, steps.count, index)
  claim plan.matches(plan.start, steps.count) == total
  claim if 0 <= index < total { is_nth(@sprout(steps.count), pattern, index, position) }

  word = grown(@tower.grammar.rules, @seed, steps.count)
  grown_known(@tower.grammar.rules, @seed, steps.count)
  restored_matches(@numbering, word, plan.pattern, position)
}

proof fn NumberedWord.is_searched_by(self, finder: Finder, pattern: [Id], generation: Int?) {
  spec plan = finder.plan

  require @can_search(generation), @is_planned_by(plan, pattern, generation)
  require 0 <= finder.generation() <= late_generation
  require if generation is some(last) {
    finder.generation() == last
  } else {
    finder.generation() == late_generation or finder.exact_total() >= u64.max_value()
  }

  claim finder.searches(@scope(generation), pattern)
  claim if generation is none { @is_searched_far_enough(pattern) }

  reached = Steps { count: finder.generation() }
  word = @sprout(reached.count)
  @sprout_is_planned(plan, pattern, generation, reached, 0)
  if generation is none {
    @sprout_is_searched(reached.count)
    prefix_has_no_more(word, @searched(), pattern, 0)
    @late_is_far_enough(plan, pattern, late_generation)
    prove every steps: Steps {
      capped(total_matches(@stage(steps.count), pattern)) <= total_matches(@searched(), pattern)
    } by {
      @late_is_far_enough(plan, pattern, max(0, steps.count))
    }
  }

  prove every index in 0..capped(finder.exact_total()) {
    is_nth(@scope(generation), pattern, index, finder.exact_position(index))
  } by {
    @sprout_is_planned(plan, pattern, generation, reached, index)
    matches_in_part(word, @scope(generation), 0, pattern, finder.exact_position(index))
  }
}

// Any generation begins a later one of the seed, which has no more matches than the late one.
proof fn NumberedWord.late_is_far_enough(self, plan: Plan, pattern: [Id], generation: Int) {
  require @generation is none, @is_planned_by(plan, pattern, none), generation >= 0
  claim capped(total_matches(@stage(generation), pattern))
    <= total_matches(@sprout(late_generation), pattern)

  caught_up = @tower.start.size + generation
  later = later_in_phase(plan, caught_up)
  @sprout_keeps_up(generation)
  @stage_is_prefix(caught_up, later)
  prefix_has_no_more(@stage(generation), @sprout(later), pattern, 0)
  @sprout_is_planned(plan, pattern, none, Steps { count: late_generation }, 0)
  @sprout_is_planned(plan, pattern, none, Steps { count: later }, 0)
  prove infinite.is_extended(@tower.grammar.rules, @seed, 0)
  late_has_them_all(plan, @tower.grammar.rules, @seed, caught_up)
}

proof fn NumberedWord.no_more_in_any_stage(
  self,
  pattern: [Id],
  from: Int,
  skip: Int,
  steps: Steps,
) {
  require @generation is none, @is_searched_far_enough(pattern), pattern.size > 0
  require 0 <= from <= Int.max_value(),
    @matches_from(pattern, from, late_generation).size <= skip <= Int.max_value()
  claim @matches_from(pattern, from, steps.count).size <= skip

  earlier = max(0, min(steps.count, late_generation))
  later = max(steps.count, late_generation)
  unfold @is_searched_far_enough(pattern)
  @stage_is_prefix(earlier, later)
  prefix_has_no_more(@stage(earlier), @stage(later), pattern, from)
  rest_are_counted(@stage(earlier), pattern, from)
}
