// How many of each part a word has. That's enough to know its extent in any later generation.

import ./expansion { capped }
import ./extents { Extent, Level }
import ./plan { Gauge, Part, Plan }

// `times` stops at the largest u64, as an extent does.
pub data Share { part: Part, times: u64 }

pub type Mix = List<Share>

pub spec fn amount_of(mix: [Share], plan: Plan, gauge: Gauge) -> Int {
  claim result >= 0

  last = mix.last() else return 0
  amount_of(mix[..mix.size - 1], plan, gauge) + last.times * plan.amount([last.part], gauge)
}

pub spec fn is_known(mix: [Share], plan: Plan) -> Bool {
  every share in mix { plan.knows(share.part) }
}

pub fn extent_of(mix: [Share], plan: Plan, level: Level) -> Extent {
  spec length = Gauge { generation: level.generation, is_length: true }
  spec matches = Gauge { generation: level.generation, is_length: false }
  proved require level.is_right(plan), is_known(mix, plan)
  claim result.length == capped(amount_of(mix, plan, length))
  claim result.matches == capped(amount_of(mix, plan, matches))

  var total = Extent {}
  for place, share in mix {
    invariant total.length == capped(amount_of(mix[..place], plan, length))
    invariant total.matches == capped(amount_of(mix[..place], plan, matches))

    proof mix_through(mix, place, plan, length)
    proof mix_through(mix, place, plan, matches)
    total = total.plus(level.extent(share.part, plan), share.times)
  }

  total
}

// Makes a mix that has one share for each part.
pub type Mixer { pub readonly shares: Mix, places: Map<Part, Size> }
  claim every part, place in @places { place < @shares.size and @shares[place].part == part }

pub fn Mixer.new() -> Mixer {
  claim result.shares.size == 0

  Mixer { shares: [], places: Map() }
}

pub fn Mixer.add(edit self, part: Part, times: u64, plan: ProofOnly<Plan>) {
  proved require is_known(@shares, plan), plan.knows(part)
  claim is_known(@shares, plan)
  claim every gauge: Gauge {
    capped(amount_of(@shares, plan, gauge))
      == capped(amount_of(old @shares, plan, gauge) + times * plan.amount([part], gauge))
  }

  spec before = @shares
  if @places.get(part) is some(place) {
    @shares[place].times = @shares[place].times.saturating_add(times)
    prove every gauge: Gauge {
      capped(amount_of(@shares, plan, gauge))
        == capped(amount_of(before, plan, gauge) + times * plan.amount([part], gauge))
    } by {
      share_raised(before, @shares, place, times, plan, gauge)
    }
  } else {
    @places[part] = @shares.size
    @shares.push(Share { part, times })
  }
}

pub fn Mixer.add_all(edit self, mix: [Share], times: u64, plan: ProofOnly<Plan>) {
  proved require is_known(@shares, plan), is_known(mix, plan)
  claim is_known(@shares, plan)
  claim every gauge: Gauge {
    capped(amount_of(@shares, plan, gauge))
      == capped(amount_of(old @shares, plan, gauge) + times * amount_of(mix, plan, gauge))
  }

  spec before = @shares
  for place, share in mix {
    @add(share.part, share.times.saturating_mul(times), plan)
    prove every gauge: Gauge {
      capped(amount_of(@shares, plan, gauge))
        == capped(amount_of(before, plan, gauge) + times * amount_of(mix[..place + 1], plan, gauge))
    } by {
      scaled_through(mix, place, times, plan, gauge)
    }
  }
}

pub fn mix_of(parts: [Part], plan: ProofOnly<Plan>) -> Mix {
  proved require every part in parts { plan.knows(part) }
  claim is_known(result, plan)
  claim every gauge: Gauge {
    capped(amount_of(result, plan, gauge)) == capped(plan.amount(parts, gauge))
  }

  var mixer = Mixer.new()
  for part in parts { mixer.add(part, 1, plan) }

  mixer.shares
}

// Capping a factor gives the same as capping the product.
pub proof fn capped_product(times: Int, each: Int) {
  require times >= 0, each >= 0
  claim capped(times * capped(each)) == capped(times * each)
  claim times * capped(each) >= 0 and times * each >= 0
}

pub proof fn mix_through(mix: [Share], place: Int, plan: Plan, gauge: Gauge) {
  require 0 <= place < mix.size

  spec before = amount_of(mix[..place], plan, gauge)
  spec each = plan.amount([mix[place].part], gauge)
  claim amount_of(mix[..place + 1], plan, gauge) == before + mix[place].times * each
  claim capped(amount_of(mix[..place + 1], plan, gauge))
    == capped(capped(before) + capped(mix[place].times * capped(each)))
}

proof fn scaled_through(mix: [Share], place: Int, times: u64, plan: Plan, gauge: Gauge) {
  require 0 <= place < mix.size

  spec before = times * amount_of(mix[..place], plan, gauge)
  spec each = plan.amount([mix[place].part], gauge)
  spec added = capped(mix[place].times * times) * each
  claim before >= 0 and added >= 0
  claim capped(times * amount_of(mix[..place + 1], plan, gauge)) == capped(before + added)
}

proof fn share_raised(
  mix: [Share],
  raised: [Share],
  place: Int,
  times: u64,
  plan: Plan,
  gauge: Gauge,
) {
  require 0 <= place < mix.size, raised.size == mix.size
  require every at, share in mix { at == place or raised[at] == share }
  require raised[place].part == mix[place].part,
    raised[place].times == capped(mix[place].times + times)

  spec each = plan.amount([mix[place].part], gauge)
  claim capped(amount_of(raised, plan, gauge)) == capped(amount_of(mix, plan, gauge) + times * each)

  decreases mix.size

  last = mix.size - 1
  if place < last {
    share_raised(mix[..last], raised[..last], place, times, plan, gauge)
  }
}
