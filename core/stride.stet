// Passes over many generations of a plan at once.
//
// A stride is to a plan what a Leap is to the rules. A Leap can't serve, since it forgets the
// symbols that are too long, and those may still have few matches. Nor can it pass generation
// 2^63 - 1, as a search of an infinite word has to.

part stride_lemmas

import ./expansion { capped }
import ./extents { Level }
import ./grammar { Id }
import ./mix {
  Mix, Mixer, Share, amount_of, capped_product, extent_of, is_known, mix_of, mix_through,
}
import ./plan { Gauge, Lead, Part, Plan }
import ./scope { generation_limit }

// The descendant that carries on a symbol's growth, and the parts to its left.
pub data Heir { symbol: Id, before: Mix }

// What each symbol becomes after `span` generations. It can't land below generation `floor`.
pub type Stride {
  pub readonly span: i128,
  pub readonly floor: i128,
  mixes: List<Mix>,
  pub readonly heirs: List<Heir?>,
}

pub spec fn Stride.is_right(self, plan: Plan) -> Bool {
  1 <= @span < generation_limit
    and 0 <= @floor <= Int.max_value()
    and @mixes.size == plan.rules.size
    and @heirs.size == plan.rules.size
    and (every symbol, mix in @mixes { is_mix(plan, Id(symbol), @span, @floor, mix) })
    and every symbol, heir in @heirs {
      if heir is some(known) { is_heir(plan, Id(symbol), @span, @floor, known) }
    }
}

spec fn is_mix(plan: Plan, symbol: Id, span: Int, floor: Int, mix: [Share]) -> Bool {
  opaque
  is_known(mix, plan) and every gauge: Gauge {
    if gauge.generation >= floor {
      capped(amount_of(mix, plan, gauge))
        == capped(plan.amount([:symbol(symbol)], gauge.later(span)))
    }
  }
}

pub spec fn is_heir(plan: Plan, symbol: Id, span: Int, floor: Int, heir: Heir) -> Bool {
  opaque
  heir_after(plan, symbol, span) == heir.symbol
    and heir.symbol < plan.rules.size
    and is_known(heir.before, plan)
    and every gauge: Gauge {
      if gauge.generation >= floor {
        capped(amount_of(heir.before, plan, gauge))
          == capped(before_heir(plan, symbol, span, gauge))
      }
    }
}

// The heir's place in a symbol's rule, and the child that's there.
spec fn next_heir(plan: Plan, symbol: Id) -> (Int, Id)? {
  if symbol < plan.rules.size
      and plan.heirs[symbol] is some(place)
      and plan.rules[symbol][place] is :symbol(child) {
    (place, child)
  } else {
    none
  }
}

spec fn heir_after(plan: Plan, symbol: Id, span: Int) -> Id? {
  decreases span

  if span <= 0 { return symbol }
  (_, child) = try next_heir(plan, symbol)
  heir_after(plan, child, span - 1)
}

// The amount of all that's to the left of that heir.
spec fn before_heir(plan: Plan, symbol: Id, span: Int, gauge: Gauge) -> Int {
  claim result >= 0
  decreases span

  if span <= 0 { return 0 }
  (place, child) = next_heir(plan, symbol) else return 0
  plan.amount(plan.rules[symbol][..place], gauge.later(span - 1))
    + before_heir(plan, child, span - 1, gauge)
}

// A stride of one generation. A symbol whose extent has stopped changing just stays as it is. Its
// mix would otherwise fill up with every symbol, and doubling would cost the cube of their number.
pub fn Stride.first(plan: Plan, floor: Level) -> Stride {
  proved require floor.is_right(plan), floor.generation <= Int.max_value()
  claim result.is_right(plan) and result.span == 1 and result.floor == floor.generation

  keeps_length = steady(plan, floor.extents.map(extent => extent.length))
  keeps_matches = steady(plan, floor.extents.map(extent => extent.matches))
  var mixes = List<Mix>(), heirs = List<Heir?>()
  for symbol, rule in plan.rules {
    invariant mixes.size == symbol and heirs.size == symbol
    invariant every done, mix in mixes { is_mix(plan, Id(done), 1, floor.generation, mix) }

    if keeps_length[symbol] and keeps_matches[symbol] {
      mixes.push(mix_of([:symbol(Id(symbol))], proof_only(plan)))
      proof steady_is_its_mix(plan, floor, keeps_length, keeps_matches, Id(symbol), mixes[symbol])
    } else {
      mixes.push(mix_of(rule, proof_only(plan)))
    }

    heirs.push(first_heir(plan, Id(symbol), proof_only(floor.generation)))
  }

  Stride { span: 1, floor: floor.generation, mixes, heirs }
}

fn first_heir(plan: Plan, symbol: Id, floor: ProofOnly<i128>) -> Heir? {
  proved require symbol < plan.rules.size
  claim if result is some(heir) { is_heir(plan, symbol, 1, floor, heir) }

  place = try plan.heirs[symbol]
  :symbol(heir) = plan.rules[symbol][place] else return none
  Heir { symbol: heir, before: mix_of(plan.rules[symbol][..place], proof_only(plan)) }
}

// Which of a level's lengths, or its numbers of matches, are the same in every later level.
fn steady(plan: Plan, amounts: [u64]) -> List<Bool> {
  proved require amounts.size == plan.rules.size
  claim are_steady(plan, amounts, result)

  var flags = List.filled(amounts.size, true)
  loop {
    invariant flags.size == amounts.size
    decreases flags.count(flag => flag)

    spec before = flags.count(flag => flag)
    var is_settled = true
    for symbol in reverse 0..flags.size {
      invariant flags.size == amounts.size
      invariant flags.count(flag => flag) + Int(not is_settled) <= before
      invariant if is_settled {
        every done in symbol..flags.size {
          if flags[done] { upholds(amounts[done], plan.rules[done], amounts, flags) }
        }
      }

      if flags[symbol] and not is_upheld(amounts[symbol], plan.rules[symbol], amounts, flags) {
        flags[symbol] = false
        is_settled = false
      }
    }

    if is_settled { return flags }
  }
}

// An amount stays at 0 if every part's does, and stays at the largest u64 if any part's does.
fn is_upheld(amount: u64, rule: [Part], amounts: [u64], flags: [Bool]) -> Bool {
  proved require flags.size == amounts.size,
    every part in rule {
      if part is :symbol(child) { child < flags.size }
    }

  claim result == upholds(amount, rule, amounts, flags)

  if amount == 0 {
    return rule.all(part => stays_at(part, amount, amounts, flags))
  }

  amount == u64.max_value() and rule.any(part => stays_at(part, amount, amounts, flags))
}

fn stays_at(part: Part, amount: u64, amounts: [u64], flags: [Bool]) -> Bool {
  proved require flags.size == amounts.size, if part is :symbol(child) { child < flags.size }

  part is :symbol(child) and flags[child] and amounts[child] == amount
}

// The stride that's twice as long.
pub fn Stride.doubled(self, plan: Plan) -> Stride {
  proved require @is_right(plan), 2 * @span < generation_limit
  claim result.is_right(plan) and result.span == 2 * @span and result.floor == @floor

  mixes = List.filled_by(@mixes.size, symbol => @doubled_mix(Id(symbol), plan))
  heirs = List.filled_by(@heirs.size, symbol => @doubled_heir(Id(symbol), plan))
  Stride { span: 2 * @span, floor: @floor, mixes, heirs }
}

fn Stride.doubled_mix(self, symbol: Id, plan: Plan) -> Mix {
  proved require @is_right(plan), symbol < plan.rules.size
  claim is_mix(plan, symbol, 2 * @span, @floor, result)

  prove is_mix(plan, symbol, @span, @floor, @mixes[symbol])
  mixer = @advanced(@mixes[symbol], plan)

  mixer.shares
}

fn Stride.doubled_heir(self, symbol: Id, plan: Plan) -> Heir? {
  proved require @is_right(plan), symbol < plan.rules.size
  claim if result is some(heir) { is_heir(plan, symbol, 2 * @span, @floor, heir) }

  first = try @heirs[symbol]
  proof unfold is_heir(plan, symbol, @span, @floor, first)
  second = try @heirs[first.symbol]
  proof unfold is_heir(plan, first.symbol, @span, @floor, second)
  var before = @advanced(first.before, plan)
  before.add_all(second.before, 1, proof_only(plan))

  prove every gauge: Gauge {
    if gauge.generation >= @floor {
      capped(amount_of(before.shares, plan, gauge))
        == capped(before_heir(plan, symbol, 2 * @span, gauge))
    }
  } by {
    heir_twice(plan, symbol, first.symbol, @span, @span, gauge)
  }

  Heir { symbol: second.symbol, before: before.shares }
}

// What a mix becomes after this stride.
fn Stride.advanced(self, mix: [Share], plan: Plan) -> Mixer {
  proved require @is_right(plan), is_known(mix, plan)
  claim @leads_to(mix, result.shares, plan)

  var mixer = Mixer.new()
  for place, share in mix {
    match share.part {
      :symbol(symbol) => mixer.add_all(@mixes[symbol], share.times, proof_only(plan))
      :seam(seam, lead) =>
        mixer.add(@advanced_seam(seam, lead, plan), share.times, proof_only(plan))
    }

    prove every gauge: Gauge {
      if gauge.generation >= @floor {
        capped(amount_of(mixer.shares, plan, gauge))
          == capped(amount_of(mix[..place + 1], plan, gauge.later(@span)))
      }
    } by {
      mix_through(mix, place, plan, gauge.later(@span))
      if share.part is :symbol(symbol) {
        @mix_at(plan, symbol, gauge)
        capped_product(share.times, amount_of(@mixes[symbol], plan, gauge))
      }
    }
  }

  mixer
}

spec fn Stride.leads_to(self, mix: [Share], later: [Share], plan: Plan) -> Bool {
  is_known(later, plan) and every gauge: Gauge {
    if gauge.generation >= @floor {
      capped(amount_of(later, plan, gauge)) == capped(amount_of(mix, plan, gauge.later(@span)))
    }
  }
}

// Seams that are in the same phase from `floor` on get the same lead, so that they share a part.
fn Stride.advanced_seam(self, seam: Size, lead: Lead, plan: Plan) -> Part {
  proved require @is_right(plan), seam < plan.seams.size
  claim plan.knows(result)
  claim every gauge: Gauge {
    if gauge.generation >= @floor {
      plan.amount([result], gauge) == plan.amount([:seam(seam, lead)], gauge.later(@span))
    }
  }

  phase = plan.seams[seam].phase(@floor + lead + @span)

  :seam(seam, phase - @floor)
}

// The level that's `span` generations after this one.
pub fn Stride.level_after(self, level: Level, plan: Plan) -> Level {
  proved require @is_right(plan),
    level.is_right(plan),
    @floor <= level.generation < generation_limit - @span
  claim result.is_right(plan) and result.generation == level.generation + @span

  extents = List.filled_by(@mixes.size, symbol => {
    proof @mix_at(plan, Id(symbol), Gauge { generation: level.generation, is_length: true })
    proof @mix_at(plan, Id(symbol), Gauge { generation: level.generation, is_length: false })
    extent_of(@mixes[symbol], plan, level)
  })

  Level { generation: level.generation + @span, extents }
}
