// Why an excerpt's words, once they're restored, are those of the original rules.

part of excerpt

proof fn restored_replaced(numbering: Numbering, part: [List<Id>], whole: [List<Id>], word: [Id]) {
  require numbering.relates(part, whole), numbering.knows(word)
  claim numbering.restored(replaced(part, word)) == replaced(whole, numbering.restored(word))
  decreases word.size

  if word.last() is some(last) {
    rest = word[..word.size - 1]
    restored_replaced(numbering, part, whole, rest)
    prove numbering.restored(word) == numbering.restored(rest) + [numbering.originals[last]]
    prove replaced(part, word) == replaced(part, rest) + part[last]
  }
}

proof fn restored_grown(
  numbering: Numbering,
  part: [List<Id>],
  whole: [List<Id>],
  word: [Id],
  steps: Int,
) {
  require numbering.relates(part, whole), numbering.knows(word)
  claim numbering.restored(grown(part, word, steps))
    == grown(whole, numbering.restored(word), steps)
  decreases steps

  if steps > 0 {
    restored_replaced(numbering, part, whole, word)
    grown_known(part, word, 1)
    restored_grown(numbering, part, whole, replaced(part, word), steps - 1)
  }
}

pub proof fn restored_generation(
  numbering: Numbering,
  part: [List<Id>],
  whole: [List<Id>],
  start: Id,
  steps: Int,
) {
  require numbering.relates(part, whole), numbering.originals.first() == start
  claim numbering.restored(grown(part, [0], steps)) == grown(whole, [start], steps)

  restored_grown(numbering, part, whole, [0], steps)
  prove numbering.restored([0]) == [start]
}

proof fn restored_prefix(numbering: Numbering, a: [Id], b: [Id]) {
  require numbering.knows(a),
    numbering.knows(b),
    numbering.restored(a).is_prefix_of(numbering.restored(b))
  claim a.is_prefix_of(b)

  prove every at in 0..a.size { a[at] == b[at] } by {
    prove numbering.restored(a)[at] == numbering.restored(b)[at]
  }
}

pub proof fn still_extends(numbering: Numbering, part: [List<Id>], whole: [List<Id>], start: Id) {
  require numbering.relates(part, whole),
    numbering.originals.first() == start,
    keeps_extending(whole, start)
  claim keeps_extending(part, 0)

  prove every generation: Int {
    if generation >= 0 { is_extended(part, 0, generation) }
  } by {
    prove is_extended(whole, start, generation)
    restored_generation(numbering, part, whole, start, generation)
    restored_generation(numbering, part, whole, start, generation + 1)
    grown_known(part, [0], generation)
    grown_known(part, [0], generation + 1)
    restored_prefix(numbering, grown(part, [0], generation), grown(part, [0], generation + 1))
  }
}

proof fn restored_count(numbering: Numbering, word: [Id], original: Id) {
  require numbering.knows(word)
  claim numbering.restored(word).count_of(original)
    == if numbering.originals.find(original) is some(symbol) {
      word.count_of(Id(symbol))
    } else {
      0
    }
}

pub proof fn fragments_are_known(
  numbering: Numbering,
  fragments: Set<List<Id>>,
  word: [Id],
  size: Int,
) {
  require numbering.knows(word)
  claim if are_fragments(fragments, word, size) {
    every fragment in fragments { numbering.knows(fragment) }
  }
}

proof fn restored_occurs(numbering: Numbering, part: [Id], word: [Id]) {
  require occurs(part, word)
  claim occurs(numbering.restored(part), numbering.restored(word))

  at = place_of(part, word)
  prove numbering.restored(word)[at..at + part.size] == numbering.restored(part)
  occurs_at(numbering.restored(word), at, at + part.size)
}

pub proof fn restored_fragments(
  numbering: Numbering,
  fragments: Set<List<Id>>,
  restored: Set<List<Id>>,
  word: [Id],
  size: Int,
) {
  require size > 0, numbering.restores(fragments, restored)

  spec whole = numbering.restored(word)
  claim if are_fragments(fragments, word, size) { are_fragments(restored, whole, size) }
  claim if has_fragments(fragments, word, size) { has_fragments(restored, whole, size) }

  if are_fragments(fragments, word, size) {
    prove every fragment in fragments { occurs(numbering.restored(fragment), whole) } by {
      restored_occurs(numbering, fragment, word)
    }
  }

  prove every at in 0..word.size - size + 1 {
    run_at(whole, at, size) == numbering.restored(run_at(word, at, size))
  }
}
