// Rules and words whose symbols have been numbered.
//
// These types' claims are the facts that the other modules require, so generic code can call this
// one with nothing to prove. Don't give its functions a `proved require`.

import ./digest { are_fragments, has_fragments }
import ./expansion { Steps, grown, grown_known, have_rules }
import ./fragments
import ./grammar { Grammar, Id }
import ./growth { Growth, are_growths, are_lifespans, classify, lifespan_of }
import ./infinite { Obstacle, keeps_extending }
import ./tower { Tower }

pub type NumberedRules { pub readonly grammar: Grammar, pub readonly growths: List<Growth> }
  claim are_lifespans(@grammar.rules, @growths.map(lifespan_of))
  claim are_growths(@grammar.rules, @growths)

// An infinite word has no `generation`.
pub type NumberedWord { pub readonly tower: Tower, pub readonly generation: Int? }
  claim have_rules(@tower.grammar.rules, @tower.expansion())
  claim if @generation is some(n) {
    n >= 0 and n == @tower.generation()
  } else {
    keeps_extending(@tower.grammar.rules, @tower.start)
      and @tower.expansion().size > Int.max_value()
  }

pub fn NumberedRules.new(take grammar: Grammar) -> NumberedRules {
  claim result.grammar == old grammar

  NumberedRules { growths: classify(grammar), grammar }
}

pub fn NumberedRules.generation(self, start: Id, generation: Int) -> NumberedWord {
  require start < @grammar.rules.size, generation >= 0
  claim result.tower.grammar == @grammar and result.tower.start == start
  claim result.generation == generation

  proof grown_known(@grammar.rules, [start], generation)
  NumberedWord { tower: Tower.new(@grammar, @growths, start, generation), generation }
}

pub fn NumberedRules.infinite_word(self, start: Id) -> NumberedWord fails Obstacle {
  require start < @grammar.rules.size
  claim succeeds == keeps_extending(@grammar.rules, start)
  claim (fails Obstacle.not_a_prefix) == (@grammar.rules[start].first() != start)
  claim if succeeds {
    result.tower.grammar == @grammar and result.tower.start == start
  }

  claim if succeeds { result.generation is none }

  infinite.check(@grammar, @growths, start)
  tower = Tower.full(@grammar, @growths, start)
  proof grown_known(@grammar.rules, [start], tower.generation())
  proof infinite.longer_than_generation(@grammar.rules, start, Int.max_value())
  NumberedWord { tower, generation: none }
}

pub fn NumberedWord.fragments(self, size: Size) -> Set<List<Id>> {
  require 0 < size <= @tower.length()
  claim @has_just(result, size)

  match @generation {
    some(generation) => fragments.of_generation(@tower.grammar, @tower.start, generation, size)
    none => fragments.of_infinite_word(@tower.grammar, @tower.start, size)
  }
}

// Any generation of the word's starting symbol, by full expansion.
pub spec fn NumberedWord.stage(self, generation: Int) -> [Id] {
  grown(@tower.grammar.rules, [@tower.start], generation)
}

// Whether a set has the word's fragments and no others.
pub spec fn NumberedWord.has_just(self, set: Set<List<Id>>, size: Int) -> Bool {
  if @generation is none {
    (any late: Steps { are_fragments(set, @stage(late.count), size) })
      and every steps: Steps { has_fragments(set, @stage(steps.count), size) }
  } else {
    are_fragments(set, @tower.expansion(), size) and has_fragments(set, @tower.expansion(), size)
  }
}
