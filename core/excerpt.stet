// Picks out the rules that a start leads to, so that the others cost its words nothing. They're
// numbered afresh, and a word's answers are then restored to the original numbers.

part excerpt_lemmas

import ./descendants { descendants_of }
import ./digest { are_fragments, has_fragments }
import ./expansion { Steps, are_complete, grown, grown_known, have_rules, replaced }
import ./grammar { Grammar, Id }
import ./growth {
  Growth, are_lifespans, empty_when_gone, lifespan_of, never_vanishes, show_vanishing,
}
import ./infinite { is_extended, keeps_extending }
import ./matching { matches_before }
import ./runs { occurs }

// `originals` has the number that each of an excerpt's symbols has among all `total` of them.
pub type Numbering { pub readonly originals: List<Id>, pub readonly total: Size }
  claim @originals.size <= u32.max_value() and @total <= u32.max_value()
  claim every original in @originals { original < @total }
  claim every later in 0..@originals.size {
    every earlier in 0..later { @originals[earlier] != @originals[later] }
  }

pub spec fn Numbering.knows(self, word: [Id]) -> Bool {
  every symbol in word { symbol < @originals.size }
}

// A word in the original numbers.
pub spec fn Numbering.restored(self, word: [Id]) -> [Id] {
  word.map(symbol => @originals.get(symbol) else 0)
}

// Whether each of an excerpt's rules is the original one, in other numbers.
pub spec fn Numbering.relates(self, part: [List<Id>], whole: [List<Id>]) -> Bool {
  part.size == @originals.size
    and whole.size == @total
    and are_complete(part)
    and every symbol, rule in part { @restored(rule) == whole[@originals[symbol]] }
}

// A start, with the rules and growths of the symbols that it leads to, all in their new numbers.
pub data Excerpt { start: List<Id>, grammar: Grammar, growths: List<Growth>, numbering: Numbering }

pub fn Excerpt.of(grammar: Grammar, growths: [Growth], start: [Id]) -> Excerpt {
  proved require are_lifespans(grammar.rules, growths.map(lifespan_of))
  proved require have_rules(grammar.rules, start)
  claim result.numbering.relates(result.grammar.rules, grammar.rules)
  claim result.numbering.knows(result.start) and result.numbering.restored(result.start) == start
  claim show_vanishing(result.growths, result.grammar.rules)

  found = descendants_of(grammar.rules, start)
  numbering = Numbering { originals: found.keys(), total: grammar.rules.size }
  var rules = List<List<Id>>()
  for symbol in numbering.originals { rules.push(numbered(grammar.rules[symbol], found)) }

  proof still_show_vanishing(numbering, rules, grammar, growths)
  Excerpt {
    start: numbered(start, found),
    // allow(slow-guard): one more pass over the rules costs less than numbering them.
    grammar: Grammar.new(rules),
    growths: numbering.originals.map(symbol => growths[symbol]),
    numbering,
  }
}

// Gives each symbol its position in `found`.
fn numbered(word: [Id], found: Set<Id>) -> List<Id> {
  proved require every symbol in word { found.has(symbol) }
  claim is_numbered(result, found, word)

  word.map(symbol => Id(found.position(symbol) else never))
}

spec fn is_numbered(rule: [Id], found: Set<Id>, original: [Id]) -> Bool {
  rule.size == original.size
    and every at, child in rule { child < found.size and found.key_at(child) == original[at] }
}

pub fn Numbering.restore(self, word: [Id]) -> List<Id> {
  proved require @knows(word)
  claim result == @restored(word) and every symbol in result { symbol < @total }

  word.map(symbol => @originals[symbol])
}

// A word in the excerpt's numbers, or none if the excerpt lacks one of its symbols.
pub fn Numbering.adopt(self, word: [Id]) -> List<Id>? {
  claim if result is some(own) {
    @knows(own) and @restored(own) == word
  } else {
    any symbol in word { not @originals.has(symbol) }
  }

  var numbers = Map<Id, Id>()
  for symbol, original in @originals {
    invariant every known, own in numbers { own < symbol and @originals[own] == known }
    invariant every done in @originals[..symbol] { numbers.has(done) }

    numbers[original] = Id(symbol)
  }

  var adopted = List<Id>()
  for symbol in word { adopted.push(try numbers.get(symbol)) }

  adopted
}

// Takes the counts of a word's symbols. Those that the excerpt doesn't have are counted as 0.
pub fn Numbering.restore_counts(self, counts: [u64], word: ProofOnly<List<Id>>) -> List<u64> {
  proved require counts.size == @originals.size, @knows(word)
  proved require every symbol, count in counts { count == word.count_of(Id(symbol)) }
  claim result.size == @total
  claim every symbol, count in result { count == @restored(word).count_of(Id(symbol)) }

  var restored = List.filled(@total, u64(0))
  for symbol, count in counts {
    invariant every done in 0..symbol { restored[@originals[done]] == counts[done] }
    invariant every each, total in restored { total == 0 or @originals.has(Id(each)) }

    restored[@originals[symbol]] = count
  }

  prove every symbol, count in restored { count == @restored(word).count_of(Id(symbol)) } by {
    restored_count(self, word, Id(symbol))
  }

  restored
}

pub fn Numbering.restore_fragments(self, fragments: Set<List<Id>>) -> Set<List<Id>> {
  proved require every fragment in fragments { @knows(fragment) }
  claim @restores(fragments, result)

  var restored = Set<List<Id>>()
  for fragment in fragments { restored.put(@restore(fragment)) }

  restored
}

pub spec fn Numbering.restores(self, fragments: Set<List<Id>>, restored: Set<List<Id>>) -> Bool {
  (every fragment in fragments {
    any other in restored { other == @restored(fragment) }
  })
    and every other in restored {
      any fragment in fragments { other == @restored(fragment) }
    }
}
