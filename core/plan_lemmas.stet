// Why a plan gives the matches of the full expansion.

part of plan

pub proof fn Plan.amount_by_parts(self, parts: [Part], gauge: Gauge) {
  claim every part in parts { @amount([part], gauge) <= @amount(parts, gauge) }
  claim @amount(parts, gauge) == 0 or any part in parts { @amount([part], gauge) > 0 }
  decreases parts.size

  if parts.size > 0 { @amount_by_parts(parts[..parts.size - 1], gauge) }
}

pub proof fn Plan.position_in_part(self, parts: [Part], place: Int, generation: Int, index: Int) {
  require 0 <= place < parts.size, 0 <= index < @matches([parts[place]], generation)
  claim @position(parts, generation, @matches(parts[..place], generation) + index)
    == @length(parts[..place], generation) + @position([parts[place]], generation, index)
  decreases parts.size

  rest = parts[..parts.size - 1]
  if place < rest.size { @position_in_part(rest, place, generation, index) }
}

pub proof fn Plan.symbol_is_its_rule(self, symbol: Id, generation: Int, index: Int) {
  require generation >= 0, index >= 0
  claim @length([:symbol(symbol)], generation + 1) == @length(@rule(symbol), generation)
  claim @matches([:symbol(symbol)], generation + 1) == @matches(@rule(symbol), generation)
  claim @position([:symbol(symbol)], generation + 1, index)
    == @position(@rule(symbol), generation, index)
}

// The parts without the seam that they end in, if there is one.
spec fn before_seam(parts: [Part]) -> [Part] {
  if parts.last() is some(:seam(_, _)) { parts[..parts.size - 1] } else { parts }
}

// That seam's matches.
spec fn last_crossing(parts: [Part], seams: [Seam], generation: Int) -> [Size] {
  if parts.last() is some(:seam(seam, lead)) and seam < seams.size {
    seams[seam].crossing(generation + lead)
  } else {
    []
  }
}

// Whether the parts are a rule's children, with each seam that's crossed in this generation.
spec fn is_cut(
  parts: [Part],
  rule: [Id],
  follower: Follower,
  seams: [Seam],
  generation: Int,
) -> Bool {
  decreases rule.size

  child = rule.last() else return parts.size == 0
  if parts.last() != :symbol(child) { return false }
  rest = parts[..parts.size - 1]
  left = rule[..rule.size - 1]
  follower.cross(last_crossing(rest, seams, generation), left, [child], generation)
    and is_cut(before_seam(rest), left, follower, seams, generation)
}

spec fn is_always_cut(parts: [Part], rule: [Id], follower: Follower, seams: [Seam]) -> Bool {
  opaque
  every steps: Steps {
    if follower.covers(steps.count) { is_cut(parts, rule, follower, seams, steps.count) }
  }
}

spec fn are_parts(parts: [Part], rule: [Id], follower: Follower, seams: [Seam]) -> Bool {
  (every part in parts { part.is_among(follower.rules().size, seams.size) })
    and symbols_of(parts) == rule
    and (rule.size > 0 or parts.size == 0)
    and is_always_cut(parts, rule, follower, seams)
}

spec fn keeps_seams(earlier: [Seam], later: [Seam]) -> Bool {
  earlier.size <= later.size and every at, seam in earlier { identical(seam, later[at]) }
}

proof fn still_parts(
  parts: [Part],
  rule: [Id],
  follower: Follower,
  earlier: [Seam],
  later: [Seam],
) {
  require are_parts(parts, rule, follower, earlier), keeps_seams(earlier, later)
  claim are_parts(parts, rule, follower, later)
}

// Whether `cut` has the parts of the first few rules.
spec fn are_cut_rules(
  cut: [List<Part>],
  rules: [List<Id>],
  followers: [Follower],
  seams: [Seam],
) -> Bool {
  cut.size <= min(rules.size, followers.size)
    and every symbol, parts in cut { are_parts(parts, rules[symbol], followers[symbol], seams) }
}

// Adding seams leaves the rules that were already cut as they were.
proof fn still_cut_rules(
  cut: [List<Part>],
  rules: [List<Id>],
  followers: [Follower],
  earlier: [Seam],
  later: [Seam],
) {
  require are_cut_rules(cut, rules, followers, earlier), keeps_seams(earlier, later)
  claim are_cut_rules(cut, rules, followers, later)

  prove every symbol, parts in cut {
    are_parts(parts, rules[symbol], followers[symbol], later)
  } by {
    still_parts(parts, rules[symbol], followers[symbol], earlier, later)
  }
}

proof fn first_part(child: Id, follower: Follower, seams: [Seam]) {
  require child < follower.rules().size
  claim are_parts([:symbol(child)], [child], follower, seams)

  prove every steps: Steps {
    is_cut([:symbol(child)], [child], follower, seams, steps.count)
  } by {
    grown_nothing(follower.rules(), steps.count)
  }
}

proof fn parts_with_seam(
  parts: [Part],
  left: [Id],
  child: Id,
  follower: Follower,
  seams: [Seam],
  seam: Size,
) {
  require are_parts(parts, left, follower, seams), left.size > 0, child < follower.rules().size
  require seam < seams.size, follower.is_seam(seams[seam], left, [child])

  spec longer = parts + [Part.seam(seam, 0)]
  claim are_parts(longer + [Part.symbol(child)], left + [child], follower, seams)
}

pub proof fn Plan.through_last(self, parts: [Part], generation: Int, index: Int) {
  require parts.size > 0

  spec rest = parts[..parts.size - 1]
  spec last = parts[parts.size - 1]
  spec inner = index - @matches(rest, generation)
  claim @length(parts, generation) == @length(rest, generation) + @length([last], generation)
  claim @matches(parts, generation) == @matches(rest, generation) + @matches([last], generation)
  claim @position(parts, generation, index)
    == if inner < 0 {
      @position(rest, generation, index)
    } else {
      @length(rest, generation) + @position([last], generation, inner)
    }
}

proof fn Plan.describes_join(self, parts: [Part], generation: Int, left: [Id], right: [Id]) {
  require parts.size > 0, @pattern.size > 0

  spec rest = parts[..parts.size - 1]
  spec last = parts[parts.size - 1]
  spec crossing = last_crossing(rest, @seams, generation)

  require @describes(before_seam(rest), generation, left), @describes([last], generation, right)
  require are_crossing(crossing, left, right, @pattern)

  claim @describes(parts, generation, left + right)

  prove @length(parts, generation) == left.size + right.size
      and @matches(parts, generation) == total_matches(left + right, @pattern) by {
    nth_join(left, crossing, right, @pattern, 0, 0)
  }

  prove every index in 0..@matches(parts, generation) {
    is_nth(left + right, @pattern, index, @position(parts, generation, index))
  } by {
    @through_last(parts, generation, index)
    nth_join(left, crossing, right, @pattern, index, @position(parts, generation, index))
  }
}

// Whether the word that's searched may have a symbol that's `generation` away from the end.
spec fn is_needed(exit: Int?, scope: Scope, generation: Int) -> Bool {
  generation >= 0
    and if scope is :only(end) {
      generation <= end and if exit is some(gone) { end - generation < gone }
    }
}

spec fn Plan.is_made_by(self, followers: Followers, rules: [List<Id>], scope: Scope) -> Bool {
  @rules.size == rules.size
    and followers.suit(rules, @pattern, scope)
    and are_cut_rules(@rules, rules, followers.by_symbol(), @seams)
}

proof fn Plan.describes_rule(self, parts: [Part], rule: [Id], follower: Follower, generation: Int) {
  spec rules = follower.rules()

  require is_cut(parts, rule, follower, @seams, generation), follower.pattern == @pattern
  require every child in rule {
    @describes([:symbol(child)], generation, grown(rules, [child], generation))
  }

  claim @describes(parts, generation, grown(rules, rule, generation))

  decreases rule.size

  if rule.last() is some(child) {
    left = rule[..rule.size - 1]
    @describes_rule(before_seam(parts[..parts.size - 1]), left, follower, generation)
    @describes_join(
      parts,
      generation,
      grown(rules, left, generation),
      grown(rules, [child], generation),
    )
    grown_through(rules, rule, left.size, generation)
  } else {
    grown_nothing(rules, generation)
  }
}

proof fn Plan.describes_symbol(
  self,
  followers: Followers,
  rules: [List<Id>],
  scope: Scope,
  symbol: Id,
  generation: Int,
) {
  require @is_made_by(followers, rules, scope),
    symbol < rules.size,
    is_needed(followers.exits[symbol], scope, generation)
  claim @describes([:symbol(symbol)], generation, grown(rules, [symbol], generation))
  decreases generation

  if generation > 0 {
    below = Steps { count: generation - 1 }
    prove every child in rules[symbol] {
      @describes([:symbol(child)], below.count, grown(rules, [child], below.count))
    } by {
      @describes_symbol(followers, rules, scope, child, below.count)
    }

    @describes_rule(@rules[symbol], rules[symbol], followers.by_symbol()[symbol], below.count)
  }
}

proof fn Plan.describes_start(
  self,
  followers: Followers,
  rules: [List<Id>],
  start: [Id],
  scope: Scope,
  steps: Steps,
) {
  require @is_made_by(followers, rules, scope), are_parts(@start, start, followers.start, @seams)
  require have_rules(rules, start), scope.has(steps.count)
  claim @describes(@start, steps.count, grown(rules, start, steps.count))

  prove every symbol in start {
    @describes([:symbol(symbol)], steps.count, grown(rules, [symbol], steps.count))
  } by {
    @describes_symbol(followers, rules, scope, symbol, steps.count)
  }

  @describes_rule(@start, start, followers.start, steps.count)
}
