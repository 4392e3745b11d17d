// Why an edge decides the view of each of a word's generations.

part of edge

// Either half of a word can be exchanged for one that's alike.
pub proof fn Trimmer.alike_join(
  self,
  edge: [Id],
  front: [Id],
  other_front: [Id],
  back: [Id],
  other_back: [Id],
) {
  require @are_alike(edge, front + back),
    @are_alike(front, other_front),
    @are_alike(back, other_back)
  claim @are_alike(edge, other_front + other_back)

  prove every steps: Steps {
    @view(grown(@rules, edge, steps.count))
      == @view(grown(@rules, other_front + other_back, steps.count))
  } by {
    @view_join(front, back, steps.count)
    @view_join(other_front, other_back, steps.count)
  }
}

proof fn Trimmer.view_join(self, front: [Id], back: [Id], steps: Int) {
  spec first = grown(@rules, front, steps)
  spec second = grown(@rules, back, steps)
  claim @view(grown(@rules, front + back, steps)) == @view(@view(first) + @view(second))

  grown_join(@rules, front, back, steps)
  if @view(first) != first {
    @view_of_prefix(@view(first), first + second)
  } else if @view(second) != second {
    joined = first + @view(second)
    @walls.occur_in_part(joined, first.size, joined.size)
    @view_of_prefix(joined, first + second)
  }
}

proof fn Trimmer.view_of_prefix(self, screen: [Id], word: [Id]) {
  require @is_screen(screen), screen.is_prefix_of(word)
  claim @view(word) == @view(screen)
  decreases word.size

  if screen.size < word.size {
    rest = word[..word.size - 1]
    @view_of_prefix(screen, rest)
  }
}

// The pattern reaches as far into an edge as into its word, in every generation.
pub proof fn Trimmer.alike_reach(self, edge: [Id], word: [Id], generation: Int, more: Int) {
  require @are_alike(edge, grown(@rules, word, generation)), generation >= 0, more >= 0

  spec part = grown(@rules, edge, more)
  spec whole = grown(@rules, word, generation + more)
  claim reach(part, @pattern) == reach(whole, @pattern)

  grown_twice(@rules, word, generation, more)
  prove every size in 0..@pattern.size {
    finishes(part, @pattern, size) == finishes(whole, @pattern, size)
  } by {
    @finishes_in_view(part, size)
  }
}

// An end of the pattern has no wall, so it can't go beyond a view.
proof fn Trimmer.finishes_in_view(self, word: [Id], size: Int) {
  claim finishes(word, @pattern, size) == finishes(@view(word), @pattern, size)

  view = @view(word)
  if finishes(word, @pattern, size) and view.size < size {
    from = @pattern.size - size
    @walls.occur_in_part(@pattern, from, from + view.size)
  }
}

// An edge can be grown in place of its word.
pub proof fn Trimmer.alike_grown(
  self,
  later: [Id],
  edge: [Id],
  word: [Id],
  first: Int,
  second: Int,
) {
  require first >= 0,
    second >= 0,
    @are_alike(edge, grown(@rules, word, first)),
    @are_alike(later, grown(@rules, edge, second))

  spec whole = grown(@rules, word, first + second)
  claim @are_alike(later, whole)

  prove every steps: Steps {
    @view(grown(@rules, later, steps.count)) == @view(grown(@rules, whole, steps.count))
  } by {
    more = max(0, steps.count)
    grown_twice(@rules, edge, second, more)
  }
}

proof fn Trimmer.hidden_by_lasting_or_wall(self, word: [Id], rest: [Id]) {
  require @count_lasting(word) >= @size or @last_run(word) >= @walls.size
  claim @are_alike(word, word + rest)

  prove every steps: Steps {
    @view(grown(@rules, word, steps.count)) == @view(grown(@rules, word + rest, steps.count))
  } by {
    screen = grown(@rules, word, steps.count)
    @no_shorter(word, 0, steps)
    @run_stays(word, steps)
    grown_join(@rules, word, rest, steps.count)
    @view_of_prefix(screen, grown(@rules, word + rest, steps.count))
  }
}

proof fn Trimmer.hidden_by_copies(self, word: [Id], symbol: Id) {
  require word.count_of(symbol) >= @size
  claim @are_alike(word, word + [symbol])

  prove every steps: Steps {
    @view(grown(@rules, word, steps.count)) == @view(grown(@rules, word + [symbol], steps.count))
  } by {
    @no_shorter(word, symbol, steps)
    grown_join(@rules, word, [symbol], steps.count)
    if grown(@rules, [symbol], steps.count).size > 0 {
      @view_of_prefix(grown(@rules, word, steps.count), grown(@rules, word + [symbol], steps.count))
    }
  }
}

// Every generation ends in at least as many bricks as the word's last run has that last.
proof fn Trimmer.run_stays(self, word: [Id], steps: Steps) {
  spec later = grown(@rules, word, steps.count)
  claim later.size >= @last_run(word) and @walls.are_bricks(later[later.size - @last_run(word)..])

  decreases word.size

  if word.last() is some(last) and @walls.is_brick.get(last) == true {
    @run_stays(word[..word.size - 1], steps)
    @walls.stay_bricks(@rules, [last], steps.count)
    grown_through(@rules, word, word.size - 1, steps.count)
  }
}

// Each symbol that hasn't vanished leaves at least one.
proof fn Trimmer.no_shorter(self, word: [Id], symbol: Id, steps: Steps) {
  spec length = grown(@rules, word, steps.count).size
  claim length >= @count_lasting(word)
  claim if grown(@rules, [symbol], steps.count).size > 0 { length >= word.count_of(symbol) }

  decreases word.size

  if word.last() is some(last) {
    @no_shorter(word[..word.size - 1], symbol, steps)
    grown_through(@rules, word, word.size - 1, steps.count)
  }
}

// The rules under which a reversed word grows as the word does.
pub spec fn mirrored(rules: [List<Id>]) -> [List<Id>] { rules.map(rule => rule.reversed()) }

pub proof fn grown_mirrored(rules: [List<Id>], word: [Id], steps: Int) {
  claim grown(mirrored(rules), word.reversed(), steps) == grown(rules, word, steps).reversed()
  decreases steps

  if steps > 0 {
    replaced_mirrored(rules, word)
    grown_mirrored(rules, expansion.replaced(rules, word), steps - 1)
  }
}

proof fn replaced_mirrored(rules: [List<Id>], word: [Id]) {
  claim expansion.replaced(mirrored(rules), word.reversed())
    == expansion.replaced(rules, word).reversed()
  decreases word.size

  if word.last() is some(last) {
    rest = word[..word.size - 1]
    replaced_mirrored(rules, rest)
    prove word.reversed() == [last] + rest.reversed()
  }
}
