// Carries the proofs about matches over to the caller's own symbols.

part of substitution

spec fn is_numbered<S: Key + Copy + Owned>(alphabet: Set<S>, pattern: [S], ids: [Id]) -> Bool {
  ids.size == pattern.size
    and every at, id in ids { id == (alphabet.position(pattern[at]) else alphabet.size) }
}

proof fn spelled_match<S: Key + Copy + Owned>(
  alphabet: Set<S>,
  word: [Id],
  pattern: [S],
  ids: [Id],
  at: Int,
) {
  require are_known(alphabet, word), is_numbered(alphabet, pattern, ids)
  claim reads(spelled(alphabet, word), pattern, at) == is_match(word, ids, at)
}

proof fn spelled_matches<S: Key + Copy + Owned>(
  word: Word<S>,
  pattern: [S],
  ids: [Id],
  generation: Int,
  from: Int,
  to: Int,
) {
  require is_numbered(word.alphabet, pattern, ids)

  spec stage = word.numbered.stage(generation)
  claim word.stage(generation).size == stage.size
  claim matches_in(word.stage(generation), pattern, from, to)
    == matches_inside(stage, ids, from, to)

  word.numbered.stage_is_known(generation)
  prove every at in range_list(from, to - ids.size + 1) {
    reads(word.stage(generation), pattern, at) == is_match(stage, ids, at)
  } by {
    spelled_match(word.alphabet, stage, pattern, ids, at)
  }
}

proof fn spelled_next_match<S: Key + Copy + Owned>(
  word: Word<S>,
  next: NextMatch,
  found: u64?,
  pattern: [S],
  ids: [Id],
  from: Int,
  skip: Int,
) {
  require is_numbered(word.alphabet, pattern, ids),
    search.has_next_match(word.numbered, found, ids, from, skip)
  require match next {
    :at(position) => found is some(start) and start == position
    :too_far => found is some(start) and start > Int.max_value()
    :no_match => found is none
  }

  claim word.has_next_match(next, pattern, from, skip)

  generation: Int = if word.is_infinite() { late_generation } else { word.depth() }
  spelled_matches(word, pattern, ids, generation, from, word.stage(generation).size)
  if word.is_infinite() and next is :no_match {
    prove every steps: Steps {
      next.is_true_of(word.stage(steps.count), pattern, from, skip)
    } by {
      spelled_matches(word, pattern, ids, steps.count, from, word.stage(steps.count).size)
    }
  }
}

proof fn inside_has_match<S: Key + Copy + Owned>(word: [S], pattern: [S]) {
  claim is_inside(pattern, word) == (matches_in(word, pattern, 0, word.size).size > 0)
}

proof fn first_match_is_fragment<S: Key + Copy + Owned>(
  word: Word<S>,
  next: NextMatch,
  pattern: [S],
) {
  require word.has_next_match(next, pattern, 0, 0)
  claim (next is :no_match) == not word.has_fragment(pattern)

  inside_has_match(word.expansion(), pattern)
}
