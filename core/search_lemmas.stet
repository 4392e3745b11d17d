// Why one finder answers for a whole word, even an infinite one.

part of numbered

// Whether no generation has more matches than the one that's searched, as far as they're counted.
spec fn NumberedWord.is_searched_far_enough(self, pattern: [Id]) -> Bool {
  opaque
  every steps: Steps {
    capped(total_matches(@stage(steps.count), pattern)) <= total_matches(@searched(), pattern)
  }
}

spec fn NumberedWord.is_planned_by(self, plan: Plan, pattern: [Id]) -> Bool {
  pattern.size > 0
    and plan.has_symbols(@tower.grammar.rules, @tower.start)
    and @numbering.knows(plan.pattern)
    and @numbering.restored(plan.pattern) == pattern
    and every steps: Steps {
      if steps.count >= 0 and (@generation else steps.count) == steps.count {
        plan.describes(plan.start, steps.count, @own_stage(steps.count))
      }
    }
}

proof fn NumberedWord.starts_with_itself(self) {
  require @generation is none
  claim begins_with_itself(@tower.grammar.rules, @tower.start)
}

proof fn NumberedWord.stage_is_prefix(self, earlier: Int, later: Int) {
  require @generation is none, 0 <= earlier <= later
  claim @stage(earlier).is_prefix_of(@stage(later))

  fragments.earlier_occurs(@tower.grammar.rules, @tower.start, earlier, later)
}

proof fn NumberedWord.range_is_searched(self, pattern: [Id], from: Int, to: Int) {
  require pattern.size > 0, from >= 0, to <= @expansion().size

  spec all = matches_inside(@searched(), pattern, from, to)
  spec through = matches_before(@searched(), pattern, max(from, to - pattern.size + 1))
  claim all == matches_inside(@expansion(), pattern, from, to)
  claim all.size == through - matches_before(@searched(), pattern, from)
  claim through <= total_matches(@searched(), pattern)

  if @generation is none { @stage_is_prefix(@depth(), late_generation) }
  same_inside_prefix(@expansion(), @searched(), pattern, from, to)
  inside_are_counted(@searched(), pattern, from, to)
}

proof fn NumberedWord.never_has_stranger(self, pattern: [Id]) {
  require any symbol in pattern { not @numbering.originals.has(symbol) }
  claim total_matches(@searched(), pattern) == 0 and @is_searched_far_enough(pattern)

  @stage_lacks_stranger(pattern, @search_depth())
}

proof fn NumberedWord.stage_lacks_stranger(self, pattern: [Id], generation: Int) {
  require any symbol in pattern { not @numbering.originals.has(symbol) }
  claim total_matches(@stage(generation), pattern) == 0

  grown_known(@tower.grammar.rules, @tower.start, generation)
  stranger_never_matches(@numbering, @own_stage(generation), pattern, @stage(generation).size)
}

proof fn NumberedWord.stage_is_planned(self, plan: Plan, pattern: [Id], steps: Steps, index: Int) {
  require @is_planned_by(plan, pattern),
    steps.count >= 0,
    (@generation else steps.count) == steps.count

  spec total = total_matches(@stage(steps.count), pattern)
  spec position = plan.position(plan.start, steps.count, index)
  claim plan.matches(plan.start, steps.count) == total
  claim if 0 <= index < total { is_nth(@stage(steps.count), pattern, index, position) }

  word = @own_stage(steps.count)
  grown_known(@tower.grammar.rules, @tower.start, steps.count)
  restored_matches(@numbering, word, plan.pattern, position)
}

proof fn NumberedWord.is_searched_by(self, finder: Finder, pattern: [Id]) {
  spec plan = finder.plan

  require @is_planned_by(plan, pattern), 0 <= finder.generation() <= late_generation
  require finder.generation() == @search_depth()
    or (@generation is none and finder.exact_total() >= u64.max_value())

  claim finder.searches(@searched(), pattern)
  claim if @generation is none { @is_searched_far_enough(pattern) }

  reached = Steps { count: finder.generation() }
  word = @stage(reached.count)
  @stage_is_planned(plan, pattern, reached, 0)
  if @generation is none {
    @stage_is_prefix(reached.count, late_generation)
    @late_is_far_enough(plan, pattern)
  }

  prove every index in 0..capped(finder.exact_total()) {
    is_nth(@searched(), pattern, index, finder.exact_position(index))
  } by {
    @stage_is_planned(plan, pattern, reached, index)
    matches_in_part(word, @searched(), 0, pattern, finder.exact_position(index))
  }
}

proof fn NumberedWord.late_is_far_enough(self, plan: Plan, pattern: [Id]) {
  require @generation is none, @is_planned_by(plan, pattern)
  claim @is_searched_far_enough(pattern)

  @starts_with_itself()
  @stage_is_planned(plan, pattern, Steps { count: late_generation }, 0)
  prove every steps: Steps {
    capped(total_matches(@stage(steps.count), pattern)) <= total_matches(@searched(), pattern)
  } by {
    // This generation begins a later one, which has no more matches than the one that's searched.
    generation = max(0, steps.count)
    later = later_in_phase(plan, generation)
    @stage_is_prefix(generation, later)
    prefix_has_no_more(@stage(generation), @stage(later), pattern, 0)
    @stage_is_planned(plan, pattern, Steps { count: later }, 0)
    late_has_them_all(plan, @tower.grammar.rules, @tower.start, generation)
  }
}

proof fn NumberedWord.no_more_in_any_stage(
  self,
  pattern: [Id],
  from: Int,
  skip: Int,
  steps: Steps,
) {
  require @generation is none, @is_searched_far_enough(pattern), pattern.size > 0
  require 0 <= from <= Int.max_value(),
    @matches_from(pattern, from, late_generation).size <= skip <= Int.max_value()
  claim @matches_from(pattern, from, steps.count).size <= skip

  earlier = max(0, min(steps.count, late_generation))
  later = max(steps.count, late_generation)
  unfold @is_searched_far_enough(pattern)
  @stage_is_prefix(earlier, later)
  prefix_has_no_more(@stage(earlier), @stage(later), pattern, from)
  rest_are_counted(@stage(earlier), pattern, from)
}
