// Rules and words whose symbols have been numbered.
//
// These types' claims are the facts that the other modules require, so generic code can call this
// one with nothing to prove. Don't give its functions a `proved require`.

part search_lemmas

import ./digest { are_fragments, has_fragments }
import ./excerpt {
  Excerpt, Numbering, fragments_are_known, restored_fragments, restored_grown, restored_matches,
  still_extends, stranger_never_matches,
}
import ./expansion { Steps, capped, grown, grown_known, have_rules }
import ./finder { Finder, too_far }
import ./fragments
import ./grammar { Grammar, Id }
import ./growth { Growth, are_growths, are_lifespans, classify, lifespan_of, show_vanishing }
import ./infinite { Obstacle, begins_with_itself, is_seed, keeps_extending }
import ./lull { late_has_them_all, later_in_phase }
import ./matching {
  inside_are_counted, is_nth, matches_before, matches_in_part, matches_inside, nth_is_listed,
  prefix_has_no_more, rest_are_counted, same_inside_prefix, total_matches,
}
import ./plan { Plan }
import ./scope { Scope, late_generation }
import ./tower { Tower }

// This is the language's limit. Memory will run out well before it.
pub const max_list_size = 1 << 48

// Any number gives the same answers. By this generation a word's seams have long been repeating, so
// a search that stopped there first would just do its work twice.
const max_first_try = 100_000

pub type NumberedRules { pub readonly grammar: Grammar, pub readonly growths: List<Growth> }
  claim are_lifespans(@grammar.rules, @growths.map(lifespan_of))
  claim are_growths(@grammar.rules, @growths)

// The tower only has the rules that the start leads to, and `numbering` leads back from their
// numbers. An infinite word has no `generation`.
//
// A search follows every seam of its start for as long as it changes. So it only starts from
// `seed`, which is as much of the tower's start as leads to the word.
pub type NumberedWord {
  tower: Tower,
  seed: List<Id>,
  growths: List<Growth>,
  pub readonly numbering: Numbering,
  pub readonly generation: Int?,
}
  claim @numbering.originals.size == @tower.grammar.rules.size
  claim have_rules(@tower.grammar.rules, @tower.expansion())
  claim show_vanishing(@growths, @tower.grammar.rules)
  claim if @generation is some(n) {
    n >= 0 and n == @tower.generation() and @seed == @tower.start
  } else {
    is_seed(@tower.grammar.rules, @seed, @tower.start) and @tower.expansion().size > Int.max_value()
  }

pub fn NumberedRules.new(take grammar: Grammar) -> NumberedRules {
  claim result.grammar == old grammar

  NumberedRules { growths: classify(grammar), grammar }
}

pub fn NumberedRules.generation(self, start: [Id], generation: Int) -> NumberedWord {
  require start.all(symbol => symbol < @grammar.rules.size), generation >= 0
  claim result.grows_from(@grammar.rules, start)
  claim result.generation == generation and result.depth() == generation

  Excerpt { start: own, grammar, growths, numbering } = Excerpt.of(@grammar, @growths, start)
  proof grown_known(grammar.rules, own, generation)
  word = NumberedWord {
    tower: Tower.new(grammar, growths, own, generation),
    seed: own,
    growths,
    numbering,
    generation,
  }

  proof word.is_restored(@grammar.rules, start)
  word
}

pub fn NumberedRules.infinite_word(self, start: [Id]) -> NumberedWord fails Obstacle {
  require start.all(symbol => symbol < @grammar.rules.size)
  claim succeeds == keeps_extending(@grammar.rules, start)
  claim (fails Obstacle.not_a_prefix) == not begins_with_itself(@grammar.rules, start)
  claim if succeeds {
    result.grows_from(@grammar.rules, start) and result.generation is none
  }

  infinite.check(@grammar, @growths, start)
  Excerpt { start: own, grammar, growths, numbering } = Excerpt.of(@grammar, @growths, start)
  size = infinite.seed_size(@grammar, @growths, start)

  // Both the list and its seed still have an infinite word in the excerpt.
  proof still_extends(numbering, grammar.rules, @grammar.rules, own)
  proof still_extends(numbering, grammar.rules, @grammar.rules, own[..size])
  tower = Tower.full(grammar, growths, own)
  proof grown_known(tower.grammar.rules, own, tower.generation())
  proof infinite.longer_than_generation(tower.grammar.rules, own, Int.max_value())
  word = NumberedWord { tower, seed: own[..size], growths, numbering, generation: none }
  proof word.is_restored(@grammar.rules, start)
  word
}

// This stops at the largest u64.
pub fn NumberedWord.length(self) -> u64 {
  claim result == capped(@expansion().size)

  @tower.length()
}

pub fn NumberedWord.slice(self, from: Int, size: Size) -> List<Id> {
  require 0 <= from and u64(from) + u64(size) <= @length()
  claim result == @expansion()[from..from + size]

  @numbering.restore(@tower.slice(from, size))
}

// How many of each symbol there are among the first `size`.
pub fn NumberedWord.prefix_counts(self, size: Int) -> List<u64> {
  require 0 <= size <= @length()
  claim result.size == @numbering.total
  claim every symbol, count in result { count == @expansion()[..size].count_of(Id(symbol)) }

  @numbering.restore_counts(@tower.prefix_counts(size), proof_only(@tower.expansion()[..size]))
}

pub fn NumberedWord.fragments(self, size: Size) -> Set<List<Id>> {
  require 0 < size <= @length()
  claim @has_just(result, size)

  found = match @generation {
    some(generation) => fragments.of_generation(@tower.grammar, @tower.start, generation, size)
    none => fragments.of_infinite_word(@tower.grammar, @tower.start, size)
  }

  proof fragments_are_known(@numbering, found, @tower.expansion(), size)
  prove every steps: Steps {
    if are_fragments(found, @own_stage(steps.count), size) {
      every fragment in found { @numbering.knows(fragment) }
    }
  } by {
    grown_known(@tower.grammar.rules, @tower.start, steps.count)
  }

  restored = @numbering.restore_fragments(found)
  prove every steps: Steps {
    (if are_fragments(found, @own_stage(steps.count), size) {
      are_fragments(restored, @stage(steps.count), size)
    })
      and (if has_fragments(found, @own_stage(steps.count), size) {
        has_fragments(restored, @stage(steps.count), size)
      })
  } by {
    restored_fragments(@numbering, found, restored, @own_stage(steps.count), size)
  }

  restored
}

// How many matches lie wholly inside a range.
pub fn NumberedWord.count_matches(self, pattern: [Id], from: Int, to: Int) -> Int {
  require pattern.size > 0, 0 <= from <= to <= @length()
  claim result == matches_inside(@expansion(), pattern, from, to).size

  if pattern.size > to - from { return 0 }

  enough = @covering_generation()
  spec word = @sprout(enough)
  proof @range_is_covered(enough, pattern, from, to)
  finder = @finder(pattern, enough) else return 0
  finder.count_before(to - pattern.size + 1, proof_only(word), proof_only(pattern))
    - finder.count_before(from, proof_only(word), proof_only(pattern))
}

// The first `limit` of those matches, or none if that's more than a List can hold.
pub fn NumberedWord.matches(self, pattern: [Id], from: Int, to: Int, limit: Int) -> List<Int>? {
  require pattern.size > 0, 0 <= from <= to <= @length(), limit >= 0

  spec all = matches_inside(@expansion(), pattern, from, to)
  claim (result is none) == (min(limit, all.size) > max_list_size)
  claim if result is some(listed) { listed == all[..min(limit, all.size)] }

  if pattern.size > to - from or limit == 0 { return [] }

  enough = @covering_generation()
  spec word = @sprout(enough)
  proof @range_is_covered(enough, pattern, from, to)
  finder = @finder(pattern, enough) else return []
  first = finder.count_before(from, proof_only(word), proof_only(pattern))
  end = finder.count_before(to - pattern.size + 1, proof_only(word), proof_only(pattern))
  size = min(limit, end - first)
  if size > max_list_size { return none }
  prove every at in 0..size {
    all[at] == finder.exact_position(first + at) and 0 <= all[at] <= to - pattern.size
  } by {
    nth_is_listed(word, pattern, from, to, at, finder.exact_position(first + at))
  }

  finder.positions(u64(first), size).map(position => Int(position))
}

// The first match from a position on, once `skip` are skipped. Its position stops at `too_far`.
pub fn NumberedWord.next_match(self, pattern: [Id], from: Int, skip: Int) -> u64? {
  require pattern.size > 0, 0 <= from <= @length(), skip >= 0

  spec all = @matches_from(pattern, from, @search_depth())
  claim if result is some(found) {
    skip < all.size and found == min(all[skip], too_far)
  } else {
    skip >= all.size
  }

  claim every steps: Steps {
    if result is none and @generation is none {
      skip >= @matches_from(pattern, from, steps.count).size
    }
  } by {
    @no_more_in_any_stage(pattern, from, skip, steps)
  }

  // An infinite word's seams may go on changing long after it has every position.
  if @generation is none and @tower.generation() < max_first_try {
    enough = @covering_generation()
    if @next_match_in(enough, pattern, from, skip) is some(found) {
      proof @is_found_early(enough, pattern, from, skip)
      return found
    }
  }

  @next_match_in(@generation, pattern, from, skip)
}

fn NumberedWord.next_match_in(self, generation: Int?, pattern: [Id], from: Int, skip: Int) -> u64? {
  proved require @can_search(generation), pattern.size > 0, from >= 0, skip >= 0

  spec word = @scope(generation)
  spec all = matches_inside(word, pattern, from, word.size)
  claim if result is some(found) {
    skip < all.size and found == min(all[skip], too_far)
  } else {
    skip >= all.size
  }

  claim if generation is none { @is_searched_far_enough(pattern) }

  proof rest_are_counted(word, pattern, from)
  finder = try @finder(pattern, generation)
  index = u64(finder.count_before(from, proof_only(word), proof_only(pattern))) + u64(skip)
  if index >= finder.total() { return none }
  proof nth_is_listed(word, pattern, from, word.size, skip, finder.exact_position(index))
  finder.position(index)
}

// A generation of the seed that has all of the word's positions.
fn NumberedWord.covering_generation(self) -> Int {
  claim @is_covered_by(result)

  if @seed.size == @tower.start.size { return @tower.generation() }
  proof infinite.longer_than_generation(@tower.grammar.rules, @seed, Int.max_value())
  Tower.full(@tower.grammar, @growths, @seed).generation()
}

// Searches one generation of the seed, or with none all of an infinite word. Returns none for a
// pattern that's too long or has a symbol that the word lacks.
fn NumberedWord.finder(self, pattern: [Id], generation: Int?) -> Finder? {
  proved require pattern.size > 0, @can_search(generation)
  claim if result is some(finder) {
    finder.searches(@scope(generation), pattern)
  } else {
    total_matches(@scope(generation), pattern) == 0
  }

  claim if generation is none { @is_searched_far_enough(pattern) }

  if pattern.size > @length() { return none }

  own = @numbering.adopt(pattern) else {
    proof @never_has_stranger(pattern, generation)
    return none
  }

  scope: Scope = if generation is some(number) { :only(number) } else { :all }
  plan = Plan.new(@tower.grammar, @growths, @seed, own, scope)
  finder = Finder.new(plan, @growths, scope)
  proof @is_searched_by(finder, pattern, generation)
  finder
}

// Any generation of the word's start, by full expansion.
pub spec fn NumberedWord.stage(self, generation: Int) -> [Id] {
  @numbering.restored(@own_stage(generation))
}

// The same, in the tower's numbers.
spec fn NumberedWord.own_stage(self, generation: Int) -> [Id] {
  grown(@tower.grammar.rules, @tower.start, generation)
}

// The generation that the tower reaches.
pub spec fn NumberedWord.depth(self) -> Int { @tower.generation() }

pub spec fn NumberedWord.expansion(self) -> [Id] { @stage(@depth()) }

// The generation that has all of the matches that a search can ask for.
pub spec fn NumberedWord.search_depth(self) -> Int {
  if @generation is none { late_generation } else { @depth() }
}

pub spec fn NumberedWord.searched(self) -> [Id] { @stage(@search_depth()) }

// The matches from a position on, in any generation of the word's start.
pub spec fn NumberedWord.matches_from(self, pattern: [Id], from: Int, generation: Int) -> [Int] {
  matches_inside(@stage(generation), pattern, from, @stage(generation).size)
}

// Whether the word's generations are those of `start` under all of the rules.
pub spec fn NumberedWord.grows_from(self, rules: [List<Id>], start: [Id]) -> Bool {
  @numbering.total == rules.size
    and @expansion() == grown(rules, start, @depth())
    and every steps: Steps { @stage(steps.count) == grown(rules, start, steps.count) }
}

// Whether a set has the word's fragments and no others.
pub spec fn NumberedWord.has_just(self, set: Set<List<Id>>, size: Int) -> Bool {
  if @generation is none {
    (any late: Steps { are_fragments(set, @stage(late.count), size) })
      and every steps: Steps { has_fragments(set, @stage(steps.count), size) }
  } else {
    are_fragments(set, @expansion(), size) and has_fragments(set, @expansion(), size)
  }
}

pub proof fn NumberedWord.stage_is_known(self, generation: Int) {
  claim every symbol in @stage(generation) { symbol < @numbering.total }
}

proof fn NumberedWord.is_restored(self, rules: [List<Id>], start: [Id]) {
  require @numbering.relates(@tower.grammar.rules, rules),
    @numbering.restored(@tower.start) == start
  claim @grows_from(rules, start)

  restored_grown(@numbering, @tower.grammar.rules, rules, @tower.start, @depth())
}
