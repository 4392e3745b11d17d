// Passes over many generations of a plan at once.
//
// A stride is to a plan what a Leap is to the rules. A Leap can't serve, since it forgets the
// symbols that are too long, and those may still have few matches. Nor can it pass generation
// 2^63 - 1, as a search of an infinite word has to.

import ./grammar { Id }
import ./mix { Mix, Mixer, Share, extent_of, mix_of }
import ./plan { Level, Part, Plan }

// The descendant that carries on a symbol's growth, and the parts to its left.
pub data Heir { symbol: Id, before: Mix }

// What each symbol becomes after `span` generations. It can't land below generation `floor`.
pub type Stride {
  pub readonly span: i128,
  pub readonly floor: i128,
  mixes: List<Mix>,
  pub readonly heirs: List<Heir?>,
}

// A stride of one generation. A symbol whose extent has stopped changing just stays as it is. Its
// mix would otherwise fill up with every symbol, and doubling would cost the cube of their number.
pub fn Stride.first(plan: Plan, floor: Level) -> Stride {
  keeps_length = steady(plan, floor.extents.map(extent => extent.length))
  keeps_matches = steady(plan, floor.extents.map(extent => extent.matches))
  var mixes = List<Mix>(), heirs = List<Heir?>()
  for symbol, rule in plan.rules {
    stays = keeps_length[symbol] and keeps_matches[symbol]
    mixes.push(if stays { mix_of([:symbol(Id(symbol))]) } else { mix_of(rule) })
    heirs.push(first_heir(plan, Id(symbol)))
  }

  Stride { span: 1, floor: floor.generation, mixes, heirs }
}

fn first_heir(plan: Plan, symbol: Id) -> Heir? {
  place = try plan.heirs[symbol]
  :symbol(heir) = plan.rules[symbol][place] else return none
  Heir { symbol: heir, before: mix_of(plan.rules[symbol][..place]) }
}

// Which of a level's lengths, or its numbers of matches, are the same in every later level.
fn steady(plan: Plan, amounts: [u64]) -> List<Bool> {
  var flags = List.filled(amounts.size, true)
  loop {
    var is_settled = true
    for symbol in reverse 0..flags.size {
      if flags[symbol] and not is_upheld(amounts[symbol], plan.rules[symbol], amounts, flags) {
        flags[symbol] = false
        is_settled = false
      }
    }

    if is_settled { return flags }
  }
}

// An amount stays at 0 if every part's does, and stays at the largest u64 if any part's does.
fn is_upheld(amount: u64, rule: [Part], amounts: [u64], flags: [Bool]) -> Bool {
  if amount == 0 {
    return rule.all(part => stays_at(part, amount, amounts, flags))
  }

  amount == u64.max_value() and rule.any(part => stays_at(part, amount, amounts, flags))
}

fn stays_at(part: Part, amount: u64, amounts: [u64], flags: [Bool]) -> Bool {
  part is :symbol(child) and flags[child] and amounts[child] == amount
}

// The stride that's twice as long.
pub fn Stride.doubled(self, plan: Plan) -> Stride {
  var mixes = List<Mix>(), heirs = List<Heir?>()
  for symbol, mix in @mixes {
    mixes.push(@advanced(mix, plan).shares)
    heirs.push(@doubled_heir(Id(symbol), plan))
  }

  Stride { span: 2 * @span, floor: @floor, mixes, heirs }
}

fn Stride.doubled_heir(self, symbol: Id, plan: Plan) -> Heir? {
  first = try @heirs[symbol]
  second = try @heirs[first.symbol]
  var before = @advanced(first.before, plan)
  before.add_all(second.before, 1)
  Heir { symbol: second.symbol, before: before.shares }
}

// What a mix becomes after this stride. Seams that are in the same phase share a part.
fn Stride.advanced(self, mix: [Share], plan: Plan) -> Mixer {
  var mixer = Mixer.new()
  for share in mix {
    match share.part {
      :symbol(symbol) => mixer.add_all(@mixes[symbol], share.times)
      :seam(seam, lead) => {
        phase = plan.seams[seam].phase(@floor + lead + @span)
        mixer.add(:seam(seam, phase - @floor), share.times)
      }
    }
  }

  mixer
}

// The level that's `span` generations after this one.
pub fn Stride.level_after(self, level: Level, plan: Plan) -> Level {
  extents = @mixes.map(mix => extent_of(mix, plan, level))
  Level { generation: level.generation + @span, extents }
}
