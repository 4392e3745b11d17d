// Carries the proofs about numbered symbols over to the caller's own.

part of substitution

spec fn are_known<S: Key + Copy + Owned>(alphabet: Set<S>, ids: [Id]) -> Bool {
  every id in ids { id < alphabet.size }
}

spec fn spelled<S: Key + Copy + Owned>(alphabet: Set<S>, ids: [Id]) -> [S] {
  claim if are_known(alphabet, ids) {
    result.size == ids.size and every at, id in ids { result[at] == alphabet.key_at(id) }
  }

  last = ids.last() else return []
  spelled(alphabet, ids[..ids.size - 1])
    + if last < alphabet.size { [alphabet.key_at(last)] } else { [] }
}

proof fn spelled_join<S: Key + Copy + Owned>(alphabet: Set<S>, a: [Id], b: [Id]) {
  claim spelled(alphabet, a + b) == spelled(alphabet, a) + spelled(alphabet, b)
}

proof fn spelled_range<S: Key + Copy + Owned>(alphabet: Set<S>, ids: [Id], from: Int, to: Int) {
  require are_known(alphabet, ids), 0 <= from <= to <= ids.size
  claim are_known(alphabet, ids[from..to])
  claim spelled(alphabet, ids)[from..to] == spelled(alphabet, ids[from..to])
}

proof fn spelled_count<S: Key + Copy + Owned>(alphabet: Set<S>, ids: [Id], symbol: S) {
  require alphabet.size <= u32.max_value()
  claim spelled(alphabet, ids).count_of(symbol)
    == if alphabet.position(symbol) is some(id) { ids.count_of(Id(id)) } else { 0 }
}

proof fn spelled_replaced<S: Key + Copy + Owned>(rules: Rules<S>, ids: [Id]) {
  claim rules.replaced(spelled(rules.alphabet, ids))
    == spelled(rules.alphabet, replaced(rules.numbered.grammar.rules, ids))
  decreases ids.size

  if ids.last() is some(last) {
    rest = ids[..ids.size - 1]
    spelled_replaced(rules, rest)
    spelled_join(
      rules.alphabet,
      replaced(rules.numbered.grammar.rules, rest),
      rule_of(rules.numbered.grammar.rules, last),
    )
  }
}

proof fn spelled_grown<S: Key + Copy + Owned>(rules: Rules<S>, start: [Id], generation: Int) {
  require are_known(rules.alphabet, start), generation >= 0

  spec ids = grown(rules.numbered.grammar.rules, start, generation)
  claim rules.expanded_from(spelled(rules.alphabet, start), generation)
    == spelled(rules.alphabet, ids)
  claim are_known(rules.alphabet, ids)

  decreases generation

  if generation > 0 {
    earlier = grown(rules.numbered.grammar.rules, start, generation - 1)
    spelled_grown(rules, start, generation - 1)
    grown_twice(rules.numbered.grammar.rules, start, generation - 1, 1)
    spelled_replaced(rules, earlier)
  }
}

// A list of one symbol has that symbol's generations.
proof fn expands_alone<S: Key + Copy + Owned>(rules: Rules<S>, symbol: S, generation: Int) {
  claim rules.expanded_from([symbol], generation) == rules.expanded(symbol, generation)
  decreases generation

  if generation > 0 { expands_alone(rules, symbol, generation - 1) }
}

// So it has an infinite word exactly when that symbol does.
proof fn extends_alone<S: Key + Copy + Owned>(rules: Rules<S>, symbol: S) {
  claim rules.keeps_extending_from([symbol]) == rules.keeps_extending(symbol)

  prove every generation: Int {
    rules.is_extended_from([symbol], generation) == rules.is_extended(symbol, generation)
  } by {
    expands_alone(rules, symbol, generation)
    expands_alone(rules, symbol, generation + 1)
  }
}

proof fn spelled_generation<S: Key + Copy + Owned>(rules: Rules<S>, id: Id, generation: Int) {
  require id < rules.alphabet.size, generation >= 0

  spec ids = grown(rules.numbered.grammar.rules, [id], generation)
  claim rules.expanded(rules.alphabet.key_at(id), generation) == spelled(rules.alphabet, ids)
  claim are_known(rules.alphabet, ids)

  spelled_grown(rules, [id], generation)
  expands_alone(rules, rules.alphabet.key_at(id), generation)
}

proof fn replaced_known<S: Key + Copy + Owned>(rules: Rules<S>, ids: [Id]) {
  claim are_known(rules.alphabet, replaced(rules.numbered.grammar.rules, ids))
}

proof fn spelled_extension<S: Key + Copy + Owned>(rules: Rules<S>, start: [Id], generation: Int) {
  require are_known(rules.alphabet, start), generation >= 0
  claim rules.is_extended_from(spelled(rules.alphabet, start), generation)
    == infinite.is_extended(rules.numbered.grammar.rules, start, generation)

  spelled_grown(rules, start, generation)
  spelled_grown(rules, start, generation + 1)
  spelled_prefix(
    rules.alphabet,
    grown(rules.numbered.grammar.rules, start, generation),
    grown(rules.numbered.grammar.rules, start, generation + 1),
  )
}

proof fn spelled_prefix<S: Key + Copy + Owned>(alphabet: Set<S>, a: [Id], b: [Id]) {
  require are_known(alphabet, a), are_known(alphabet, b)
  claim spelled(alphabet, a).is_prefix_of(spelled(alphabet, b)) == a.is_prefix_of(b)

  if a.size <= b.size {
    prove every at in 0..a.size {
      if spelled(alphabet, a)[at] == spelled(alphabet, b)[at] { a[at] == b[at] }
    } by {
      // A symbol has only one number. Saying so saves a long search.
      spelled_once(alphabet, a[at], b[at])
    }
  }
}

proof fn spelled_once<S: Key + Copy + Owned>(alphabet: Set<S>, a: Id, b: Id) {
  require a < alphabet.size, b < alphabet.size
  claim if alphabet.key_at(a) == alphabet.key_at(b) { a == b }
}

proof fn spelled_verdict<S: Key + Copy + Owned>(rules: Rules<S>, ids: [Id]) {
  require are_known(rules.alphabet, ids)

  spec start = spelled(rules.alphabet, ids)
  spec numbered = rules.numbered.grammar.rules
  claim rules.keeps_extending_from(start) == infinite.keeps_extending(numbered, ids)
  claim start.is_prefix_of(rules.replaced(start)) == infinite.begins_with_itself(numbered, ids)

  prove every generation: Int {
    if generation >= 0 {
      rules.is_extended_from(start, generation) == infinite.is_extended(numbered, ids, generation)
    }
  } by {
    spelled_extension(rules, ids, generation)
  }

  // Generation 1 begins with the start in both spellings, or in neither.
  spelled_replaced(rules, ids)
  replaced_known(rules, ids)
  spelled_prefix(rules.alphabet, ids, replaced(numbered, ids))
}

proof fn spelled_lifespan<S: Key + Copy + Owned>(rules: Rules<S>, id: Id) {
  require id < rules.alphabet.size

  spec spans = rules.numbered.growths.map(lifespan_of)
  spec symbol = rules.alphabet.key_at(id)
  claim every generation: Int {
    if generation >= 0 {
      (rules.expanded(symbol, generation).size == 0) == is_gone(spans, id, generation)
    }
  } by {
    spelled_generation(rules, id, generation)
  }
}

proof fn spelled_growth<S: Key + Copy + Owned>(rules: Rules<S>, id: Id) {
  require id < rules.alphabet.size

  spec symbol = rules.alphabet.key_at(id)
  claim rules.grows_as(symbol, rules.numbered.growths[id])

  prove every steps: Steps {
    if steps.count >= 0 {
      rules.expanded(symbol, steps.count).size
        == grown(rules.numbered.grammar.rules, [id], steps.count).size
    }
  } by {
    spelled_generation(rules, id, steps.count)
  }
}
