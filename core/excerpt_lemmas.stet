// Why an excerpt's words, once they're restored, are those of the original rules.

part of excerpt

proof fn restored_replaced(numbering: Numbering, part: [List<Id>], whole: [List<Id>], word: [Id]) {
  require numbering.relates(part, whole), numbering.knows(word)
  claim numbering.restored(replaced(part, word)) == replaced(whole, numbering.restored(word))
  decreases word.size

  if word.last() is some(last) {
    rest = word[..word.size - 1]
    restored_replaced(numbering, part, whole, rest)
  }
}

pub proof fn restored_grown(
  numbering: Numbering,
  part: [List<Id>],
  whole: [List<Id>],
  word: [Id],
  steps: Int,
) {
  require numbering.relates(part, whole), numbering.knows(word)
  claim numbering.restored(grown(part, word, steps))
    == grown(whole, numbering.restored(word), steps)
  decreases steps

  if steps > 0 {
    restored_replaced(numbering, part, whole, word)
    restored_grown(numbering, part, whole, replaced(part, word), steps - 1)
  }
}

pub proof fn still_extends(numbering: Numbering, part: [List<Id>], whole: [List<Id>], own: [Id]) {
  spec start = numbering.restored(own)

  require numbering.relates(part, whole), numbering.knows(own), keeps_extending(whole, start)

  claim keeps_extending(part, own)

  prove every generation: Int {
    if generation >= 0 { is_extended(part, own, generation) }
  } by {
    // Both generations restore to the original's, and no two symbols restore to the same one.
    prove is_extended(whole, start, generation)
    restored_grown(numbering, part, whole, own, generation)
    restored_grown(numbering, part, whole, own, generation + 1)
    grown_known(part, own, generation)
  }
}

proof fn restored_count(numbering: Numbering, word: [Id], original: Id) {
  require numbering.knows(word)
  claim numbering.restored(word).count_of(original)
    == if numbering.originals.find(original) is some(symbol) {
      word.count_of(Id(symbol))
    } else {
      0
    }
}

pub proof fn fragments_are_known(
  numbering: Numbering,
  fragments: Set<List<Id>>,
  word: [Id],
  size: Int,
) {
  require numbering.knows(word)
  claim if are_fragments(fragments, word, size) {
    every fragment in fragments { numbering.knows(fragment) }
  }
}

pub proof fn restored_fragments(
  numbering: Numbering,
  fragments: Set<List<Id>>,
  restored: Set<List<Id>>,
  word: [Id],
  size: Int,
) {
  require size > 0, numbering.restores(fragments, restored)

  spec whole = numbering.restored(word)
  claim if are_fragments(fragments, word, size) { are_fragments(restored, whole, size) }
  claim if has_fragments(fragments, word, size) { has_fragments(restored, whole, size) }

  if are_fragments(fragments, word, size) {
    prove every fragment in fragments { occurs(numbering.restored(fragment), whole) }
  }
}

proof fn still_show_vanishing(
  numbering: Numbering,
  part: [List<Id>],
  whole: Grammar,
  growths: [Growth],
) {
  spec spans = growths.map(lifespan_of)

  require numbering.relates(part, whole.rules), are_lifespans(whole.rules, spans)

  claim show_vanishing(numbering.originals.map(symbol => growths[symbol]), part)

  prove every symbol, original in numbering.originals {
    if spans[original] is none { never_vanishes(part, Id(symbol)) }
  } by {
    prove every steps: Steps { grown(part, [Id(symbol)], steps.count).size > 0 } by {
      restored_grown(numbering, part, whole.rules, [Id(symbol)], steps.count)
      empty_when_gone(whole.rules, spans, [original], max(0, steps.count))
    }
  }
}

pub proof fn restored_matches(numbering: Numbering, word: [Id], pattern: [Id], position: Int) {
  require numbering.knows(word), numbering.knows(pattern)
  claim matches_before(numbering.restored(word), numbering.restored(pattern), position)
    == matches_before(word, pattern, position)
  decreases position

  if position > 0 { restored_matches(numbering, word, pattern, position - 1) }
}

pub proof fn stranger_never_matches(
  numbering: Numbering,
  word: [Id],
  pattern: [Id],
  position: Int,
) {
  require numbering.knows(word), any symbol in pattern { not numbering.originals.has(symbol) }
  claim matches_before(numbering.restored(word), pattern, position) == 0
  decreases position

  if position > 0 {
    at = position - 1
    stranger_never_matches(numbering, word, pattern, at)
  }
}
