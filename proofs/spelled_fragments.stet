// Carries the proofs about fragments over to the caller's own symbols.

part of substitution

spec fn are_spelled<S: Key + Copy + Owned>(
  alphabet: Set<S>,
  set: Set<List<Id>>,
  sorted: [List<Id>],
  listed: [List<S>],
) -> Bool {
  (every ids in sorted { set.has(ids) })
    and (every ids in set { sorted.has(ids) })
    and listed.size == sorted.size
    and every at, ids in sorted { listed[at] == spelled(alphabet, ids) }
}

proof fn has_empty_fragment<S: Key + Copy + Owned>(word: Word<S>) { claim word.has_fragment([]) }

proof fn spelled_fragments<S: Key + Copy + Owned>(
  word: Word<S>,
  set: Set<List<Id>>,
  sorted: [List<Id>],
  listed: [List<S>],
  size: Int,
) {
  require size > 0,
    word.numbered.has_just(set, size),
    are_spelled(word.alphabet, set, sorted, listed)
  claim every fragment: List<S> {
    listed.has(fragment) == (fragment.size == size and word.has_fragment(fragment))
  }

  prove every fragment: List<S> {
    listed.has(fragment) == (fragment.size == size and word.has_fragment(fragment))
  } by {
    if word.is_infinite() {
      prove every steps: Steps {
        (if listed.has(fragment) and are_fragments(set, word.numbered.stage(steps.count), size) {
          fragment.size == size and is_inside(fragment, word.stage(steps.count))
        })
          and (if fragment.size == size and is_inside(fragment, word.stage(steps.count)) {
            listed.has(fragment)
          })
      } by {
        word.numbered.stage_is_known(steps.count)
        spelled_fragment(
          word.alphabet,
          set,
          sorted,
          listed,
          word.numbered.stage(steps.count),
          fragment,
          size,
        )
      }
    } else {
      spelled_fragment(
        word.alphabet,
        set,
        sorted,
        listed,
        word.numbered.expansion(),
        fragment,
        size,
      )
    }
  }
}

proof fn spelled_fragment<S: Key + Copy + Owned>(
  alphabet: Set<S>,
  set: Set<List<Id>>,
  sorted: [List<Id>],
  listed: [List<S>],
  ids: [Id],
  fragment: List<S>,
  size: Int,
) {
  require size > 0, are_known(alphabet, ids), are_spelled(alphabet, set, sorted, listed)

  spec does_occur = fragment.size == size and is_inside(fragment, spelled(alphabet, ids))
  claim if are_fragments(set, ids, size) and listed.has(fragment) { does_occur }
  claim if has_fragments(set, ids, size) and does_occur { listed.has(fragment) }

  if are_fragments(set, ids, size) and listed.find(fragment) is some(index) {
    at = place_of(sorted[index], ids)
    spelled_range(alphabet, ids, at, at + size)
  }

  prove every at in 0..ids.size - size + 1 {
    if has_fragments(set, ids, size) and spelled(alphabet, ids)[at..at + size] == fragment {
      listed.has(fragment)
    }
  }
}

proof fn spelled_order<S: Key + Copy + Owned>(word: Word<S>, first: List<Id>, second: List<Id>) {
  require are_known(word.alphabet, first),
    are_known(word.alphabet, second),
    first.size == second.size,
    first < second
  claim word.comes_before(spelled(word.alphabet, first), spelled(word.alphabet, second))

  // There's a first place where they differ.
  prove any at in 0..first.size { first[..at] == second[..at] and first[at] < second[at] }
  prove every at in 0..first.size {
    if first[..at] == second[..at] and first[at] < second[at] {
      word.comes_before(spelled(word.alphabet, first), spelled(word.alphabet, second))
    }
  } by {
    spelled_range(word.alphabet, first, 0, at)
    spelled_range(word.alphabet, second, 0, at)
    prove word.symbols().find(word.alphabet.key_at(second[at])) == Int(second[at])
  }
}

proof fn listed_are_known<S: Key + Copy + Owned>(word: Word<S>, set: Set<List<Id>>, size: Int) {
  require word.numbered.has_just(set, size)
  claim every ids in set { are_known(word.alphabet, ids) }

  prove every ids in set { are_known(word.alphabet, ids) } by {
    prove every steps: Steps {
      if occurs(ids, word.numbered.stage(steps.count)) { are_known(word.alphabet, ids) }
    }
  }
}
