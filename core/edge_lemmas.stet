// Why an edge decides how each of a word's generations begins.

part of edge

// Either half of a word can be exchanged for one that's alike.
pub proof fn Trimmer.alike_join(
  self,
  edge: [Id],
  front: [Id],
  other_front: [Id],
  back: [Id],
  other_back: [Id],
) {
  require @are_alike(edge, front + back),
    @are_alike(front, other_front),
    @are_alike(back, other_back)
  claim @are_alike(edge, other_front + other_back)

  prove every steps: Steps {
    head(grown(@rules, edge, steps.count), @size)
      == head(grown(@rules, other_front + other_back, steps.count), @size)
  } by {
    @alike_at(edge, front + back, steps)
    @alike_at(front, other_front, steps)
    @alike_at(back, other_back, steps)
    @head_join(front, back, steps.count)
    @head_join(other_front, other_back, steps.count)
  }
}

proof fn Trimmer.head_join(self, front: [Id], back: [Id], steps: Int) {
  claim head(grown(@rules, front + back, steps), @size) == head(
    head(grown(@rules, front, steps), @size) + head(grown(@rules, back, steps), @size),
    @size,
  )
}

pub proof fn Trimmer.alike_at(self, word: [Id], other: [Id], steps: Steps) {
  require @are_alike(word, other)
  claim head(grown(@rules, word, steps.count), @size)
    == head(grown(@rules, other, steps.count), @size)
}

// An edge can be grown in place of its word.
pub proof fn Trimmer.alike_grown(
  self,
  later: [Id],
  edge: [Id],
  word: [Id],
  first: Int,
  second: Int,
) {
  require first >= 0,
    second >= 0,
    @are_alike(edge, grown(@rules, word, first)),
    @are_alike(later, grown(@rules, edge, second))

  spec whole = grown(@rules, word, first + second)
  claim @are_alike(later, whole)

  prove every steps: Steps {
    head(grown(@rules, later, steps.count), @size) == head(grown(@rules, whole, steps.count), @size)
  } by {
    more = max(0, steps.count)
    grown_twice(@rules, edge, second, more)
  }
}

proof fn Trimmer.hidden_by_lasting(self, word: [Id], rest: [Id]) {
  require @count_lasting(word) >= @size
  claim @are_alike(word, word + rest)

  prove every steps: Steps {
    head(grown(@rules, word, steps.count), @size)
      == head(grown(@rules, word + rest, steps.count), @size)
  } by {
    @no_shorter(word, 0, steps)
    grown_join(@rules, word, rest, steps.count)
  }
}

proof fn Trimmer.hidden_by_copies(self, word: [Id], symbol: Id) {
  require word.count_of(symbol) >= @size
  claim @are_alike(word, word + [symbol])

  prove every steps: Steps {
    head(grown(@rules, word, steps.count), @size)
      == head(grown(@rules, word + [symbol], steps.count), @size)
  } by {
    @no_shorter(word, symbol, steps)
    grown_join(@rules, word, [symbol], steps.count)
  }
}

// Each symbol that hasn't vanished leaves at least one.
proof fn Trimmer.no_shorter(self, word: [Id], symbol: Id, steps: Steps) {
  spec length = grown(@rules, word, steps.count).size
  claim length >= @count_lasting(word)
  claim if grown(@rules, [symbol], steps.count).size > 0 { length >= word.count_of(symbol) }

  decreases word.size

  if word.last() is some(last) {
    @no_shorter(word[..word.size - 1], symbol, steps)
    grown_through(@rules, word, word.size - 1, steps.count)
  }
}

// The rules under which a reversed word grows as the word does.
pub spec fn mirrored(rules: [List<Id>]) -> [List<Id>] { rules.map(rule => rule.reversed()) }

pub proof fn grown_mirrored(rules: [List<Id>], word: [Id], steps: Int) {
  claim grown(mirrored(rules), word.reversed(), steps) == grown(rules, word, steps).reversed()
  decreases steps

  if steps > 0 {
    replaced_mirrored(rules, word)
    grown_mirrored(rules, expansion.replaced(rules, word), steps - 1)
  }
}

proof fn replaced_mirrored(rules: [List<Id>], word: [Id]) {
  claim expansion.replaced(mirrored(rules), word.reversed())
    == expansion.replaced(rules, word).reversed()
  decreases word.size

  if word.last() is some(last) {
    rest = word[..word.size - 1]
    replaced_mirrored(rules, rest)
    prove word.reversed() == [last] + rest.reversed()
  }
}
