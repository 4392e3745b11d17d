// Searches a word for a pattern. Every search chooses a scope, plans the word's seed for that
// scope, builds a finder from the plan, and asks the finder for positions.
//
// Generic code calls this module, as it does numbered. So don't give its `pub` functions a
// `proved require`.

part search_lemmas

import ./excerpt { restored_matches, stranger_never_matches }
import ./expansion { Steps, capped, grown, grown_known }
import ./finder { Finder, too_far }
import ./grammar { Id }
import ./infinite
import ./lull { late_has_them_all, later_in_phase }
import ./matching {
  inside_are_counted, is_nth, matches_before, matches_from, matches_in_part, matches_inside,
  nth_is_listed, prefix_has_no_more, rest_are_counted, same_inside_prefix, total_matches,
}
import ./numbered { NumberedWord, max_list_size }
import ./plan { Plan }
import ./scope { Generation, Scope, late_generation }
import ./tower { Tower }

// Any number gives the same answers. By this generation a word's seams have long been repeating, so
// a search that stopped there first would just do its work twice.
const max_first_try = 100_000

// How many matches lie wholly inside a range.
pub fn count_matches(word: NumberedWord, pattern: [Id], from: Int, to: Int) -> Int {
  require pattern.size > 0, 0 <= from <= to <= word.length()
  claim result == matches_inside(word.expansion(), pattern, from, to).size

  inside = find_inside(word, pattern, from, to) else return 0
  inside.count
}

// The first `limit` of those matches, or none if that's more than a List can hold.
pub fn matches(word: NumberedWord, pattern: [Id], from: Int, to: Int, limit: Int) -> List<Int>? {
  require pattern.size > 0, 0 <= from <= to <= word.length(), limit >= 0

  spec all = matches_inside(word.expansion(), pattern, from, to)
  claim (result is none) == (min(limit, all.size) > max_list_size)
  claim if result is some(listed) { listed == all[..min(limit, all.size)] }

  if limit == 0 { return [] }

  inside = find_inside(word, pattern, from, to) else return []
  size = min(limit, inside.count)
  if size > max_list_size { return none }
  inside.finder.positions(u64(inside.first), size).map(position => Int(position))
}

// Whether this is a word's first match from a position on, once `skip` are skipped. Its position
// stops at `too_far`.
pub spec fn is_next_match(found: u64?, word: [Id], pattern: [Id], from: Int, skip: Int) -> Bool {
  all = matches_from(word, pattern, from)
  if found is some(position) {
    0 <= skip < all.size and position == min(all[skip], too_far)
  } else {
    skip >= all.size
  }
}

// An infinite word has a match if its late generation does, and none if no generation does.
pub spec fn has_next_match(
  word: NumberedWord,
  found: u64?,
  pattern: [Id],
  from: Int,
  skip: Int,
) -> Bool {
  if not word.is_infinite {
    is_next_match(found, word.expansion(), pattern, from, skip)
  } else if found is none {
    every steps: Steps {
      is_next_match(found, word.stage(steps.count), pattern, from, skip)
    }
  } else {
    is_next_match(found, word.stage(late_generation), pattern, from, skip)
  }
}

pub fn next_match(word: NumberedWord, pattern: [Id], from: Int, skip: Int) -> u64? {
  require pattern.size > 0, 0 <= from <= word.length(), skip >= 0
  claim has_next_match(word, result, pattern, from, skip)

  if not word.is_infinite {
    return next_match_in(word, :only(word.tower.generation()), pattern, from, skip)
  }

  // An infinite word's seams may go on changing long after it has every position.
  if word.tower.generation() < max_first_try {
    early = generation_with_every_position(word)
    if next_match_in(word, :only(early), pattern, from, skip) is some(found) {
      proof match_stays(word, early, found, pattern, from, skip)
      return found
    }
  }

  found = next_match_in(word, :all, pattern, from, skip) else {
    prove every steps: Steps {
      is_next_match(none, word.stage(steps.count), pattern, from, skip)
    } by {
      no_more_in_any_stage(word, pattern, from, skip, steps)
    }

    return none
  }

  proof match_stays(word, late_generation, found, pattern, from, skip)
  found
}

// The matches inside a range are `count` of a finder's, from the one with index `first` on.
data Inside { finder: Finder, first: Int, count: Int }

spec fn Inside.has_just(self, positions: [Int]) -> Bool {
  @count == positions.size
    and 0 <= @first <= capped(@finder.exact_total()) - @count
    and every at in 0..@count {
      positions[at] == @finder.exact_position(@first + at) and 0 <= positions[at] <= Int.max_value()
    }
}

// Returns none if it's plain that the range has no matches.
fn find_inside(word: NumberedWord, pattern: [Id], from: Int, to: Int) -> Inside? {
  proved require pattern.size > 0, 0 <= from <= to <= word.length()

  spec all = matches_inside(word.expansion(), pattern, from, to)
  claim if result is some(inside) { inside.has_just(all) } else { all.size == 0 }

  if pattern.size > to - from { return none }

  generation = generation_with_every_position(word)
  spec symbols = word.seed_stage(generation)
  proof seed_has_range(word, generation, pattern, from, to)
  finder = try finder_for(word, :only(generation), pattern)
  first = finder.count_before(from, proof_only(symbols), proof_only(pattern))
  end = finder.count_before(to - pattern.size + 1, proof_only(symbols), proof_only(pattern))
  prove every at in 0..end - first {
    all[at] == finder.exact_position(first + at) and 0 <= all[at] <= to - pattern.size
  } by {
    nth_is_listed(symbols, pattern, from, to, at, finder.exact_position(first + at))
  }

  Inside { finder, first, count: end - first }
}

fn next_match_in(word: NumberedWord, scope: Scope, pattern: [Id], from: Int, skip: Int) -> u64? {
  proved require can_search(word, scope), pattern.size > 0, from >= 0, skip >= 0

  spec symbols = word.seed_stage(scope.last())
  claim is_next_match(result, symbols, pattern, from, skip)
  claim if scope is :all { is_late_enough(word, pattern) }

  proof rest_are_counted(symbols, pattern, from)
  finder = try finder_for(word, scope, pattern)
  index = u64(finder.count_before(from, proof_only(symbols), proof_only(pattern))) + u64(skip)
  if index >= finder.total() { return none }
  proof nth_is_listed(symbols, pattern, from, symbols.size, skip, finder.exact_position(index))
  finder.position(index)
}

// A generation of the seed that has all of the word's positions.
fn generation_with_every_position(word: NumberedWord) -> Generation {
  claim has_every_position(word, result)

  // A seed that's as long as the start is all of it, so the word's tower has the answer. A shorter
  // one lags behind the start, and needs a tower of its own.
  if word.seed.size == word.tower.start.size { return word.tower.generation() }
  proof infinite.longer_than_generation(word.tower.grammar.rules, word.seed, Int.max_value())
  Tower.full(word.tower.grammar, word.growths, word.seed).generation()
}

// Returns none for a pattern that's too long, or has a symbol that the word lacks.
fn finder_for(word: NumberedWord, scope: Scope, pattern: [Id]) -> Finder? {
  proved require pattern.size > 0, can_search(word, scope)

  spec symbols = word.seed_stage(scope.last())
  claim if result is some(finder) {
    finder.searches(symbols, pattern)
  } else {
    total_matches(symbols, pattern) == 0
  }

  claim if scope is :all { is_late_enough(word, pattern) }

  if pattern.size > word.length() { return none }

  own = word.numbering.adopt(pattern) else {
    proof never_has_stranger(word, pattern, scope.last())
    return none
  }

  plan = Plan.new(word.tower.grammar, word.growths, word.seed, own, scope)
  finder = Finder.new(plan, word.growths, scope)
  proof finder_searches_seed(word, finder, pattern, scope)
  finder
}
