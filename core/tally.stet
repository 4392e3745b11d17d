// How many of each symbol a word has. That's enough to know how long it will grow.

import ./expansion { among, among_all, among_none, among_one_more, capped, grown, have_rules }
import ./grammar { Id }
import ./table { Row }

// A count stops at the largest u64, as a length does.
pub type Tally { pub readonly counts: Map<Id, u64>, pub readonly word: ProofOnly<List<Id>> }
  claim every _, count in @counts { count > 0 }
  claim every symbol: Id {
    (@counts.get(symbol) else 0) == capped(@word.count_of(symbol))
  }

pub fn Tally.of(word: [Id]) -> Tally {
  claim result.word == word

  var counts = Map<Id, u64>()
  for place, symbol in word {
    invariant every each: Id {
      (counts.get(each) else 0) == capped(word[..place].count_of(each))
    }

    add_count(edit counts, symbol, 1)
  }

  Tally { counts, word: proof_only(word) }
}

pub fn Tally.followed_by(self, other: Tally) -> Tally {
  claim result.word == @word + other.word

  var counts = @counts
  add_times(edit counts, other, 1)
  Tally { counts, word: proof_only(@word + other.word) }
}

// The length that the word grows to.
pub fn Tally.length(self, row: Row, rules: ProofOnly<List<List<Id>>>) -> u64 {
  proved require row.is_right(rules), have_rules(rules, @word)
  claim result == capped(grown(rules, @word, row.generation).size)

  var length: u64 = 0
  spec var done: [Id] = []
  proof among_none(rules, @word, row.generation)
  for symbol, count in @counts {
    invariant every each: Id {
      done.has(each) == (@counts.has(each) and not _rest.has(each))
    }

    invariant length == capped(grown(rules, among(@word, done), row.generation).size)

    prove @word.has(symbol)
    proof among_one_more(rules, @word, done, symbol, row.generation, none)
    length = length.saturating_add(count.saturating_mul(row.lengths[symbol]))
    spec done = done + [symbol]
  }

  proof among_all(@word, done)
  length
}

// The tally after each symbol is replaced by its image, or none if one of them has no image.
pub fn Tally.replaced(
  self,
  images: [Tally?],
  rules: ProofOnly<List<List<Id>>>,
  steps: ProofOnly<Int>,
) -> Tally? {
  proved require images.size == rules.size, rules.size <= u32.max_value(), have_rules(rules, @word)
  proved require every symbol, image in images {
    if image is some(known) { known.word == grown(rules, [Id(symbol)], steps) }
  }

  claim if result is some(tally) { tally.word == grown(rules, @word, steps) }
  claim if result is none {
    any symbol in @word { symbol < images.size and images[symbol] is none }
  }

  var counts = Map<Id, u64>()
  spec var done: [Id] = []
  proof among_none(rules, @word, steps)
  for symbol, count in @counts {
    invariant every each: Id {
      done.has(each) == (@counts.has(each) and not _rest.has(each))
    }

    invariant every _, total in counts { total > 0 }
    invariant every each: Id {
      (counts.get(each) else 0) == capped(grown(rules, among(@word, done), steps).count_of(each))
    }

    prove @word.has(symbol)
    image = try images[symbol]
    add_times(edit counts, image, count)
    prove every each: Id {
      (counts.get(each) else 0)
        == capped(grown(rules, among(@word, done + [symbol]), steps).count_of(each))
    } by {
      among_one_more(rules, @word, done, symbol, steps, each)
    }

    spec done = done + [symbol]
  }

  proof among_all(@word, done)
  Tally { counts, word: proof_only(grown(rules, @word, steps)) }
}

fn add_times(edit counts: Map<Id, u64>, tally: Tally, times: u64) {
  proved require times > 0, every _, count in counts { count > 0 }
  claim every _, count in counts { count > 0 }
  claim every each: Id {
    (counts.get(each) else 0)
      == capped(((old counts).get(each) else 0) + times * (tally.counts.get(each) else 0))
  }

  for symbol, count in tally.counts {
    invariant every _, total in counts { total > 0 }
    invariant every each: Id {
      (counts.get(each) else 0)
        == if _rest.has(each) {
          Int((old counts).get(each) else 0)
        } else {
          capped(((old counts).get(each) else 0) + times * (tally.counts.get(each) else 0))
        }
    }

    add_count(edit counts, symbol, times.saturating_mul(count))
  }
}

fn add_count(edit counts: Map<Id, u64>, symbol: Id, count: u64) {
  edit total = counts.get_or_insert(symbol, 0)
  total = total.saturating_add(count)
}
