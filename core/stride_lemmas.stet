// Why a symbol can stay as it is, and why a match can be followed straight into an heir.

part of stride

spec fn upholds(amount: u64, rule: [Part], amounts: [u64], flags: [Bool]) -> Bool {
  if amount == 0 {
    return every part in rule { is_held_at(part, amount, amounts, flags) }
  }

  amount == u64.max_value() and any part in rule { is_held_at(part, amount, amounts, flags) }
}

spec fn is_held_at(part: Part, amount: u64, amounts: [u64], flags: [Bool]) -> Bool {
  part is :symbol(child) and flags.get(child) == true and amounts.get(child) == amount
}

spec fn are_steady(plan: Plan, amounts: [u64], flags: [Bool]) -> Bool {
  amounts.size == plan.rules.size and flags.size == amounts.size and every symbol, flag in flags {
    if flag { upholds(amounts[symbol], plan.rules[symbol], amounts, flags) }
  }
}

proof fn stays_steady(
  plan: Plan,
  amounts: [u64],
  flags: [Bool],
  floor: Gauge,
  symbol: Id,
  steps: Int,
) {
  require are_steady(plan, amounts, flags), symbol < flags.size, flags[symbol]
  require every each, amount in amounts {
    amount == capped(plan.amount([:symbol(Id(each))], floor))
  }

  require floor.generation >= 0, steps >= 0
  claim capped(plan.amount([:symbol(symbol)], floor.later(steps))) == amounts[symbol]
  decreases steps

  if steps > 0 {
    rule = plan.rules[symbol]
    below = floor.later(steps - 1)
    prove every part in rule {
      if is_held_at(part, amounts[symbol], amounts, flags) {
        capped(plan.amount([part], below)) == amounts[symbol]
      }
    } by {
      if part is :symbol(child) { stays_steady(plan, amounts, flags, floor, child, steps - 1) }
    }

    plan.amount_by_parts(rule, below)
  }
}

proof fn steady_is_its_mix(
  plan: Plan,
  floor: Level,
  keeps_length: [Bool],
  keeps_matches: [Bool],
  symbol: Id,
  mix: [Share],
) {
  spec lengths = floor.extents.map(extent => extent.length)
  spec matches = floor.extents.map(extent => extent.matches)

  require floor.is_right(plan),
    are_steady(plan, lengths, keeps_length),
    are_steady(plan, matches, keeps_matches)
  require symbol < plan.rules.size, keeps_length[symbol], keeps_matches[symbol], is_known(mix, plan)
  require every gauge: Gauge {
    capped(amount_of(mix, plan, gauge)) == capped(plan.amount([:symbol(symbol)], gauge))
  }

  claim is_mix(plan, symbol, 1, floor.generation, mix)

  prove every gauge: Gauge {
    if gauge.generation >= floor.generation {
      capped(amount_of(mix, plan, gauge)) == capped(plan.amount([:symbol(symbol)], gauge.later(1)))
    }
  } by {
    steps = gauge.generation - floor.generation
    if gauge.is_length {
      stays_steady(plan, lengths, keeps_length, gauge.later(-steps), symbol, steps)
      stays_steady(plan, lengths, keeps_length, gauge.later(-steps), symbol, steps + 1)
    } else {
      stays_steady(plan, matches, keeps_matches, gauge.later(-steps), symbol, steps)
      stays_steady(plan, matches, keeps_matches, gauge.later(-steps), symbol, steps + 1)
    }
  }
}

proof fn Stride.mix_at(self, plan: Plan, symbol: Id, gauge: Gauge) {
  require @is_right(plan), symbol < plan.rules.size, gauge.generation >= @floor
  claim is_known(@mixes[symbol], plan)
  claim capped(amount_of(@mixes[symbol], plan, gauge))
    == capped(plan.amount([:symbol(symbol)], gauge.later(@span)))
}

proof fn heir_twice(plan: Plan, symbol: Id, middle: Id, first: Int, second: Int, gauge: Gauge) {
  require first >= 0, second >= 0, heir_after(plan, symbol, first) == middle
  claim heir_after(plan, symbol, first + second) == heir_after(plan, middle, second)
  claim before_heir(plan, symbol, first + second, gauge)
    == before_heir(plan, symbol, first, gauge.later(second))
      + before_heir(plan, middle, second, gauge)
  decreases first

  if first > 0 and next_heir(plan, symbol) is some((_, child)) {
    heir_twice(plan, child, middle, first - 1, second, gauge)
  }
}

// The heir's matches are among the symbol's, after those of all that's to its left.
proof fn position_in_line(
  plan: Plan,
  symbol: Id,
  heir: Id,
  span: Int,
  generation: Int,
  index: Int,
) {
  require span >= 0, generation >= 0, heir_after(plan, symbol, span) == heir
  require 0 <= index < plan.matches([:symbol(heir)], generation)

  spec outer = before_heir(plan, symbol, span, Gauge { generation, is_length: false }) + index
  claim outer < plan.matches([:symbol(symbol)], generation + span)
  claim plan.position([:symbol(symbol)], generation + span, outer)
    == before_heir(plan, symbol, span, Gauge { generation, is_length: true })
      + plan.position([:symbol(heir)], generation, index)

  decreases span

  if span > 0 and next_heir(plan, symbol) is some((place, child)) {
    below = generation + span - 1
    inner = before_heir(plan, child, span - 1, Gauge { generation, is_length: false }) + index
    position_in_line(plan, child, heir, span - 1, generation, index)
    plan.position_in_part(plan.rules[symbol], place, below, inner)
  }
}

pub proof fn position_in_heir(
  plan: Plan,
  symbol: Id,
  span: Int,
  floor: Int,
  heir: Heir,
  generation: Int,
  index: Int,
) {
  spec length = capped(amount_of(heir.before, plan, Gauge { generation, is_length: true }))
  spec inner = index - capped(amount_of(heir.before, plan, Gauge { generation, is_length: false }))

  require is_heir(plan, symbol, span, floor, heir), span >= 0, 0 <= floor <= generation
  require index < u64.max_value(), 0 <= inner < plan.matches([:symbol(heir.symbol)], generation)

  spec offset = plan.position([:symbol(symbol)], generation + span, index)
    - plan.position([:symbol(heir.symbol)], generation, inner)
  claim capped(offset) == length

  position_in_line(plan, symbol, heir.symbol, span, generation, inner)
}
