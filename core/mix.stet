// How many of each part a word has. That's enough to know its extent in any later generation.

import ./plan { Extent, Level, Part, Plan }

// `times` stops at the largest u64, as an extent does.
pub data Share { part: Part, times: u64 }

pub type Mix = List<Share>

pub fn extent_of(mix: [Share], plan: Plan, level: Level) -> Extent {
  var total = Extent {}
  for share in mix {
    total = total.plus(plan.extent(share.part, level), share.times)
  }

  total
}

// Makes a mix that has one share for each part.
pub type Mixer { pub readonly shares: Mix, places: Map<Part, Size> }

pub fn Mixer.new() -> Mixer { Mixer { shares: [], places: Map() } }

pub fn Mixer.add(edit self, part: Part, times: u64) {
  if @places.get(part) is some(place) {
    @shares[place].times = @shares[place].times.saturating_add(times)
  } else {
    @places[part] = @shares.size
    @shares.push(Share { part, times })
  }
}

pub fn Mixer.add_all(edit self, mix: [Share], times: u64) {
  for share in mix { @add(share.part, share.times.saturating_mul(times)) }
}

pub fn mix_of(parts: [Part]) -> Mix {
  var mixer = Mixer.new()
  for part in parts { mixer.add(part, 1) }

  mixer.shares
}
