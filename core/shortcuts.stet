// Finds where a long rule has a match, without going through all of the parts before it.

import ./expansion { capped }
import ./extents { Extent, Level }
import ./mix { Mix, Mixer, Share, amount_of, extent_of, is_known, mix_of }
import ./plan { Gauge, Part, Plan }

// Any spacing gives the same answers. So few parts are as quick to go through as to pass over.
const min_spacing = 32

// `mixes[i]` has the first `(i + 1) * spacing` parts of a rule, and so serves at every level.
pub type Shortcuts { spacing: Size, mixes: List<Mix> } where spacing > 0

pub spec fn Shortcuts.are_for(self, rule: [Part], plan: Plan) -> Bool {
  @mixes.size * @spacing <= rule.size
    and every at, mix in @mixes { is_mix_of(mix, rule[..(at + 1) * @spacing], plan) }
}

spec fn is_mix_of(mix: [Share], parts: [Part], plan: Plan) -> Bool {
  is_known(mix, plan) and every gauge: Gauge {
    capped(amount_of(mix, plan, gauge)) == capped(plan.amount(parts, gauge))
  }
}

// They're at least as far apart as the rule has different parts, so that together they take no more
// memory than it does.
pub fn Shortcuts.new(rule: [Part], plan: Plan) -> Shortcuts {
  proved require every part in rule { plan.knows(part) }
  claim result.are_for(rule, plan)

  if rule.size <= min_spacing { return Shortcuts { spacing: min_spacing, mixes: [] } }
  spacing = max(min_spacing, mix_of(rule, proof_only(plan)).size)
  var mixes = List<Mix>(), mixer = Mixer.new()
  for at, part in rule {
    invariant is_mix_of(mixer.shares, rule[..at], plan)
    invariant mixes.size * spacing <= at < (mixes.size + 1) * spacing
    invariant every done, mix in mixes { is_mix_of(mix, rule[..(done + 1) * spacing], plan) }

    mixer.add(part, 1, proof_only(plan))
    if at + 1 == (mixes.size + 1) * spacing { mixes.push(mixer.shares) }
  }

  Shortcuts { spacing, mixes }
}

// Takes a place in the rule, and the extent of what's before it. If a shortcut starts there, this
// moves them on as far as it can without passing the match that has this index.
pub fn Shortcuts.toward(
  self,
  index: u64,
  at: Size,
  passed: Extent,
  rule: ProofOnly<List<Part>>,
  plan: Plan,
  level: Level,
) -> (Size, Extent) {
  proved require @are_for(rule, plan), level.is_right(plan)
  proved require at <= rule.size <= Size.largest(), passed.is_of(rule[..at], plan, level.generation)
  proved require passed.matches <= index
  claim at <= result.0 <= rule.size and result.1.matches <= index
  claim result.1.is_of(rule[..result.0], plan, level.generation)

  if @mixes.is_empty() or at % @spacing != 0 { return (at, passed) }
  var low = at / @spacing, high = @mixes.size, reached = (at, passed)
  while low < high {
    invariant 0 <= low and high <= @mixes.size and at < (low + 1) * @spacing

    middle = low + (high - low) / 2
    extent = extent_of(@mixes[middle], plan, level)
    if extent.matches <= index {
      low = middle + 1
      reached = (low * @spacing, extent)
    } else {
      high = middle
    }
  }

  reached
}
