// Why an infinite word that goes long enough without a new match never has another. None of this is
// ever compiled.

part lull_lemmas

import ./expansion { capped, replaced }
import ./grammar { Id }
import ./infinite { begins_with_itself }
import ./plan { Gauge, Part, Plan, symbols_of }
import ./scope { late_generation }

// Every seam repeats from this generation on, whatever its lead.
const repeating: i128 = 1 << 66

// This is more than any seam's period, and more than the number of symbols.
const lull: i128 = 1 << 48

// Whether a part has no matches in any of a range of generations.
spec fn is_quiet(plan: Plan, part: Part, from: Int, to: Int) -> Bool {
  opaque
  every generation in from..to { plan.matches([part], generation) == 0 }
}

// Whether each symbol that's quiet until `to` is quiet for one more generation.
spec fn is_calm(plan: Plan, from: Int, to: Int) -> Bool {
  opaque
  every symbol: Id {
    if symbol < plan.rules.size and is_quiet(plan, :symbol(symbol), from, to) {
      plan.matches([:symbol(symbol)], to) == 0
    }
  }
}

// How many of the first few symbols are quiet.
spec fn count_quiet(plan: Plan, symbols: Int, from: Int, to: Int) -> Int {
  claim 0 <= result <= max(0, symbols)

  if not (0 < symbols <= plan.rules.size) { return 0 }
  count_quiet(plan, symbols - 1, from, to) + Int(is_quiet(plan, :symbol(Id(symbols - 1)), from, to))
}

proof fn quiet_at(plan: Plan, part: Part, from: Int, to: Int, generation: Int) {
  require is_quiet(plan, part, from, to), from <= generation < to
  claim plan.matches([part], generation) == 0
}

proof fn stays_quiet(plan: Plan, part: Part, from: Int, to: Int) {
  require from >= repeating, to >= from + lull, is_calm(plan, from, to)
  require plan.knows(part), is_quiet(plan, part, from, to)
  claim plan.matches([part], to) == 0

  if part is :seam(seam, lead) {
    earlier = to - plan.seams[seam].period
    quiet_at(plan, part, from, to, earlier)
  }
}

proof fn parts_are_quiet(plan: Plan, symbol: Id, part: Part, from: Int, to: Int) {
  require from >= 0, is_quiet(plan, :symbol(symbol), from, to + 1), plan.rule(symbol).has(part)
  claim is_quiet(plan, part, from, to)

  prove every generation in from..to { plan.matches([part], generation) == 0 } by {
    quiet_at(plan, :symbol(symbol), from, to + 1, generation + 1)
  }
}

proof fn stays_calm(plan: Plan, from: Int, to: Int) {
  require from >= repeating, to >= from + lull, is_calm(plan, from, to)
  claim is_calm(plan, from, to + 1)

  prove every symbol: Id {
    if symbol < plan.rules.size and is_quiet(plan, :symbol(symbol), from, to + 1) {
      plan.matches([:symbol(symbol)], to + 1) == 0
    }
  } by {
    prove every part in plan.rule(symbol) { plan.matches([part], to) == 0 } by {
      parts_are_quiet(plan, symbol, part, from, to)
      stays_quiet(plan, part, from, to)
    }

    plan.amount_by_parts(plan.rule(symbol), Gauge { generation: to, is_length: false })
  }
}

proof fn fewer_are_quiet(plan: Plan, symbols: Int, symbol: Id, from: Int, to: Int) {
  require from <= to, symbols <= plan.rules.size

  spec wakes = symbol < symbols
    and is_quiet(plan, :symbol(symbol), from, to)
    and plan.matches([:symbol(symbol)], to) > 0
  claim count_quiet(plan, symbols, from, to + 1) + Int(wakes)
    <= count_quiet(plan, symbols, from, to)

  decreases symbols

  if symbols > 0 { fewer_are_quiet(plan, symbols - 1, symbol, from, to) }
}

// Until the symbols are calm, each generation leaves fewer of them quiet.
proof fn soon_calm(plan: Plan, from: Int, to: Int) {
  require from >= repeating, to >= from + lull
  claim is_calm(plan, from, to)
    or count_quiet(plan, plan.rules.size, from, to + 1) < plan.rules.size - (to - from - lull)
  decreases to

  if to > from + lull {
    soon_calm(plan, from, to - 1)
    if is_calm(plan, from, to - 1) { stays_calm(plan, from, to - 1) }
  }

  if count_quiet(plan, plan.rules.size, from, to + 1)
      >= count_quiet(plan, plan.rules.size, from, to) {
    prove every symbol: Id {
      if symbol < plan.rules.size and is_quiet(plan, :symbol(symbol), from, to) {
        plan.matches([:symbol(symbol)], to) == 0
      }
    } by {
      fewer_are_quiet(plan, plan.rules.size, symbol, from, to)
    }
  }
}

proof fn quiet_for_ever(plan: Plan, part: Part, from: Int, to: Int) {
  require from >= repeating,
    plan.knows(part),
    is_quiet(plan, part, from, from + 2 * lull),
    to >= from + 2 * lull
  claim is_quiet(plan, part, from, to)
  decreases to

  if to > from + 2 * lull {
    quiet_for_ever(plan, part, from, to - 1)
    soon_calm(plan, from, to - 1)
    stays_quiet(plan, part, from, to - 1)
  }
}

// The matches that are inside what one starting symbol grows to. The others cross the start's
// seams.
spec fn found_by(plan: Plan, generation: Int) -> Int {
  plan.matches(as_parts(symbols_of(plan.start)), generation)
}

// Each generation adds the matches of the rest of the start's replacement.
proof fn gains_the_rest(plan: Plan, generation: Int) {
  require begins_with_start(plan), generation >= 0

  spec gained = found_by(plan, generation + 1) - found_by(plan, generation)
  claim gained >= 0
  claim (gained == 0) == every part in added_parts(plan) { plan.matches([part], generation) == 0 }

  adds_parts(plan, generation)
  plan.amount_by_parts(added_parts(plan), Gauge { generation, is_length: false })
}

proof fn never_loses(plan: Plan, from: Int, to: Int) {
  require begins_with_start(plan), 0 <= from <= to
  claim found_by(plan, from) <= found_by(plan, to)
  decreases to

  if from < to {
    never_loses(plan, from, to - 1)
    gains_the_rest(plan, to - 1)
  }
}

proof fn none_after_lull(plan: Plan, from: Int, to: Int) {
  spec end = from + 2 * lull

  require begins_with_start(plan), from >= repeating, to >= end
  require found_by(plan, end) == found_by(plan, from)

  claim found_by(plan, to) == found_by(plan, from)

  decreases to

  if to > end {
    none_after_lull(plan, from, to - 1)
    prove every part in added_parts(plan) { plan.matches([part], to - 1) == 0 } by {
      quiet_in_lull(plan, part, from, end)
      quiet_for_ever(plan, part, from, to)
    }

    gains_the_rest(plan, to - 1)
  }
}

proof fn quiet_in_lull(plan: Plan, part: Part, from: Int, to: Int) {
  require begins_with_start(plan), added_parts(plan).has(part), from >= 0
  require found_by(plan, to) == found_by(plan, from)
  claim is_quiet(plan, part, from, to)

  prove every generation in from..to { plan.matches([part], generation) == 0 } by {
    never_loses(plan, from, generation)
    never_loses(plan, generation + 1, to)
    gains_the_rest(plan, generation)
  }
}

// Each stretch of two lulls brings a match, until they've all been found.
proof fn one_a_stretch(plan: Plan, stretches: Int, later: Int) {
  spec end = repeating + stretches * 2 * lull

  require begins_with_start(plan), stretches >= 0, later >= end

  claim found_by(plan, end) >= min(stretches, found_by(plan, later))

  decreases stretches

  if stretches > 0 {
    from = end - 2 * lull
    one_a_stretch(plan, stretches - 1, later)
    never_loses(plan, from, end)
    if found_by(plan, end) == found_by(plan, from) { none_after_lull(plan, from, later) }
  }
}

// A generation that's no earlier than this one or the late one, and whose seams are as they are in
// the late one.
pub spec fn later_in_phase(plan: Plan, generation: Int) -> Int {
  claim result >= max(generation, late_generation)

  late_generation + max(0, generation) * common_period(plan, seams_of(plan.start))
}

// This is why `generation_limit` is 2^114. The seams all repeat from generation 2^66. After that,
// each stretch of 2^49 generations brings a match unless there are no more, and 2^64 matches are
// countless. So generation 2^66 + 2^113 is late enough, and 2^114 is the next power of two.
pub proof fn late_has_them_all(plan: Plan, rules: [List<Id>], start: [Id], generation: Int) {
  require plan.has_symbols(rules, start), begins_with_itself(rules, start), generation >= 0

  spec later = later_in_phase(plan, generation)
  claim capped(plan.matches(plan.start, later)) <= plan.matches(plan.start, late_generation)

  replaced_has_symbols(plan, rules, start, start)
  one_a_stretch(plan, 1 << 64, later)
  never_loses(plan, repeating + (1 << 64) * 2 * lull, late_generation)

  // The start's seams have as many matches in the one generation as in the other.
  symbols_and_seams(plan, plan.start, later)
  symbols_and_seams(plan, plan.start, late_generation)
  seams_repeat(plan, seams_of(plan.start), late_generation, generation)
}
