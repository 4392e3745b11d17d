// Rules and words whose symbols have been numbered. Searching them is in search.stet.
//
// These types' claims are the facts that the other modules require, so generic code can call this
// one with nothing to prove. Don't give its functions a `proved require`.

import ./digest { are_fragments, has_fragments }
import ./excerpt {
  Excerpt, Numbering, fragments_are_known, restored_fragments, restored_grown, still_extends,
}
import ./expansion { Steps, capped, grown, grown_known, have_rules }
import ./fragments
import ./grammar { Grammar, Id }
import ./growth { Growth, are_growths, are_lifespans, classify, lifespan_of, show_vanishing }
import ./infinite { Obstacle, begins_with_itself, is_seed, keeps_extending }
import ./tower { Tower }

// This is the language's limit. Memory will run out well before it.
pub const max_list_size = 1 << 48

pub type NumberedRules { pub readonly grammar: Grammar, pub readonly growths: List<Growth> }
  claim are_lifespans(@grammar.rules, @growths.map(lifespan_of))
  claim are_growths(@grammar.rules, @growths)

// The tower only has the rules that the start leads to, and `numbering` leads back from their
// numbers. An infinite word's tower is a generation that has every position.
//
// A search follows every seam of its start for as long as it changes. So it only starts from
// `seed`, which is as much of the tower's start as leads to the word.
pub type NumberedWord {
  pub readonly tower: Tower,
  pub readonly seed: List<Id>,
  pub readonly growths: List<Growth>,
  pub readonly numbering: Numbering,
  pub readonly is_infinite: Bool,
}
  claim @numbering.originals.size == @tower.grammar.rules.size
  claim have_rules(@tower.grammar.rules, @tower.expansion())
  claim show_vanishing(@growths, @tower.grammar.rules)
  claim if @is_infinite {
    is_seed(@tower.grammar.rules, @seed, @tower.start) and @tower.expansion().size > Int.max_value()
  } else {
    @seed == @tower.start
  }

pub fn NumberedRules.new(take grammar: Grammar) -> NumberedRules {
  claim result.grammar == old grammar

  NumberedRules { growths: classify(grammar), grammar }
}

pub fn NumberedRules.generation(self, start: [Id], generation: Int) -> NumberedWord {
  require start.all(symbol => symbol < @grammar.rules.size), generation >= 0
  claim result.grows_from(@grammar.rules, start)
  claim not result.is_infinite and result.depth() == generation

  Excerpt { start: own, grammar, growths, numbering } = Excerpt.of(@grammar, @growths, start)
  proof grown_known(grammar.rules, own, generation)
  word = NumberedWord {
    tower: Tower.new(grammar, growths, own, generation),
    seed: own,
    growths,
    numbering,
    is_infinite: false,
  }

  proof word.is_restored(@grammar.rules, start)
  word
}

pub fn NumberedRules.infinite_word(self, start: [Id]) -> NumberedWord fails Obstacle {
  require start.all(symbol => symbol < @grammar.rules.size)
  claim succeeds == keeps_extending(@grammar.rules, start)
  claim (fails Obstacle.not_a_prefix) == not begins_with_itself(@grammar.rules, start)
  claim if succeeds {
    result.grows_from(@grammar.rules, start) and result.is_infinite
  }

  infinite.check(@grammar, @growths, start)
  Excerpt { start: own, grammar, growths, numbering } = Excerpt.of(@grammar, @growths, start)
  size = infinite.seed_size(@grammar, @growths, start)

  // Both the list and its seed still have an infinite word in the excerpt.
  proof still_extends(numbering, grammar.rules, @grammar.rules, own)
  proof still_extends(numbering, grammar.rules, @grammar.rules, own[..size])
  tower = Tower.full(grammar, growths, own)
  proof grown_known(tower.grammar.rules, own, tower.generation())
  proof infinite.longer_than_generation(tower.grammar.rules, own, Int.max_value())
  word = NumberedWord { tower, seed: own[..size], growths, numbering, is_infinite: true }
  proof word.is_restored(@grammar.rules, start)
  word
}

// This stops at the largest u64.
pub fn NumberedWord.length(self) -> u64 {
  claim result == capped(@expansion().size)

  @tower.length()
}

pub fn NumberedWord.slice(self, from: Int, size: Size) -> List<Id> {
  require 0 <= from and u64(from) + u64(size) <= @length()
  claim result == @expansion()[from..from + size]

  @numbering.restore(@tower.slice(from, size))
}

// How many of each symbol there are among the first `size`.
pub fn NumberedWord.prefix_counts(self, size: Int) -> List<u64> {
  require 0 <= size <= @length()
  claim result.size == @numbering.total
  claim every symbol, count in result { count == @expansion()[..size].count_of(Id(symbol)) }

  @numbering.restore_counts(@tower.prefix_counts(size), proof_only(@tower.expansion()[..size]))
}

pub fn NumberedWord.fragments(self, size: Size) -> Set<List<Id>> {
  require 0 < size <= @length()
  claim @has_just(result, size)

  found = if @is_infinite {
    fragments.of_infinite_word(@tower.grammar, @tower.start, size)
  } else {
    fragments.of_generation(@tower.grammar, @tower.start, @tower.generation(), size)
  }

  proof fragments_are_known(@numbering, found, @tower.expansion(), size)
  prove every steps: Steps {
    if are_fragments(found, @tower.stage(steps.count), size) {
      every fragment in found { @numbering.knows(fragment) }
    }
  } by {
    grown_known(@tower.grammar.rules, @tower.start, steps.count)
  }

  restored = @numbering.restore_fragments(found)
  prove every steps: Steps {
    (if are_fragments(found, @tower.stage(steps.count), size) {
      are_fragments(restored, @stage(steps.count), size)
    })
      and (if has_fragments(found, @tower.stage(steps.count), size) {
        has_fragments(restored, @stage(steps.count), size)
      })
  } by {
    restored_fragments(@numbering, found, restored, @tower.stage(steps.count), size)
  }

  restored
}

// Any generation of the word's start, by full expansion.
pub spec fn NumberedWord.stage(self, generation: Int) -> [Id] {
  @numbering.restored(@tower.stage(generation))
}

// The same for its seed.
pub spec fn NumberedWord.seed_stage(self, generation: Int) -> [Id] {
  @numbering.restored(grown(@tower.grammar.rules, @seed, generation))
}

// The generation that the tower reaches.
pub spec fn NumberedWord.depth(self) -> Int { @tower.generation() }

pub spec fn NumberedWord.expansion(self) -> [Id] { @stage(@depth()) }

// Whether the word's generations are those of `start` under all of the rules.
pub spec fn NumberedWord.grows_from(self, rules: [List<Id>], start: [Id]) -> Bool {
  @numbering.total == rules.size
    and @expansion() == grown(rules, start, @depth())
    and every steps: Steps { @stage(steps.count) == grown(rules, start, steps.count) }
}

// Whether a set has the word's fragments and no others.
pub spec fn NumberedWord.has_just(self, set: Set<List<Id>>, size: Int) -> Bool {
  if @is_infinite {
    (any late: Steps { are_fragments(set, @stage(late.count), size) })
      and every steps: Steps { has_fragments(set, @stage(steps.count), size) }
  } else {
    are_fragments(set, @expansion(), size) and has_fragments(set, @expansion(), size)
  }
}

pub proof fn NumberedWord.stage_is_known(self, generation: Int) {
  claim every symbol in @stage(generation) { symbol < @numbering.total }
}

proof fn NumberedWord.is_restored(self, rules: [List<Id>], start: [Id]) {
  require @numbering.relates(@tower.grammar.rules, rules),
    @numbering.restored(@tower.start) == start
  claim @grows_from(rules, start)

  restored_grown(@numbering, @tower.grammar.rules, rules, @tower.start, @depth())
}
