// Counts the symbols before a position by following it down the rows of lengths.

import ./expansion {
  among, among_all, among_none, among_one_more, capped, grown, grown_has, grown_join, grown_nothing,
  grown_prefix, grown_symbol, grown_through, grown_twice,
}
import ./grammar { Grammar, Id }
import ./leap { Leap, can_land }
import ./table { Row }
import ./tally { Tally }

// A position, seen from some generations before it's grown. It's `skip` places into what `symbol`
// grows to, and `passed` counts the symbols of `left`, which is all that comes before that one. A
// count stops at the largest u64, which only symbols that are going to vanish can reach.
pub data Cursor { passed: List<u64>, symbol: Id, skip: Int, left: ProofOnly<List<Id>> }

pub spec fn are_counts(counts: [u64], word: [Id]) -> Bool {
  counts.size <= u32.max_value()
    and every symbol: Id { (counts.get(symbol) else 0) == capped(word.count_of(symbol)) }
}

// Whether this is at `position` in `word`, which is `steps` generations away.
pub spec fn Cursor.is_at(self, rules: [List<Id>], steps: Int, word: [Id], position: Int) -> Bool {
  @passed.size == rules.size
    and @symbol < rules.size
    and are_counts(@passed, @left)
    and (grown(rules, @left, steps) + grown(rules, [@symbol], steps)).is_prefix_of(word)
    and position == grown(rules, @left, steps).size + @skip
    and 0 <= @skip < grown(rules, [@symbol], steps).size
}

// Going down by `span` generations, to `steps` from the end, has kept the position.
pub spec fn Cursor.follows(
  self,
  earlier: Cursor,
  rules: [List<Id>],
  steps: Int,
  span: Int,
) -> Bool {
  left = grown(rules, earlier.left, steps + span)
  @is_at(
    rules,
    steps,
    left + grown(rules, [earlier.symbol], steps + span),
    left.size + earlier.skip,
  )
}

// Goes down to a row that's 2^power generations below the one that the cursor is at.
// allow(deep-input): power is less than 63, and is 1 less in each call.
pub fn Cursor.descend(self, grammar: Grammar, leaps: [Leap], power: Size, below: Row) -> Cursor {
  spec rules = grammar.rules
  spec steps = below.generation
  proved require below.is_right(rules), can_land(leaps, rules, power, steps)
  proved require @passed.size == rules.size, are_counts(@passed, @left), @skip >= 0
  spec above = steps + (1 << power)
  proved require @symbol < rules.size, above <= Int.max_value()
  proved require @skip < grown(rules, [@symbol], above).size,
    grown(rules, @left, above).size + @skip <= Int.max_value()
  claim result.follows(self, rules, steps, 1 << power)
  claim terminates
  decreases power

  if power == 0 { return @step_down(grammar, below) }

  leap = leaps[power]
  if leap.within_heir(@symbol, @skip, 1, below) is some((heir, skip)) {
    var passed = advanced_counts(leap, @passed, @left, proof_only(steps + leap.span))
    add_tally(edit passed, heir.before, 1)

    spec advanced = grown(rules, @left, leap.span)
    proof grown_twice(rules, @left, leap.span, steps)
    proof grown_join(rules, advanced, heir.before.word, steps)
    proof grown_prefix(
      rules,
      heir.before.word,
      heir.symbol,
      grown(rules, [@symbol], leap.span),
      steps,
      grown(rules, [heir.symbol], steps),
    )
    return Cursor {
      passed,
      symbol: heir.symbol,
      skip,
      left: proof_only(advanced + heir.before.word),
    }
  }

  middle = leaps[power - 1].row_after(below)
  @descend(grammar, leaps, power - 1, middle).descend(grammar, leaps, power - 1, below)
}

// Replaces each symbol once. `below` has the lengths that the new symbols will grow to.
fn Cursor.step_down(self, grammar: Grammar, below: Row) -> Cursor {
  spec rules = grammar.rules
  spec steps = below.generation
  proved require below.is_right(rules),
    @passed.size == rules.size,
    are_counts(@passed, @left),
    @skip >= 0,
    @symbol < rules.size,
    @skip < grown(rules, [@symbol], steps + 1).size
  claim result.follows(self, rules, steps, 1)

  var passed = replaced_counts(grammar, @passed, @left), skip = @skip
  rule = grammar.rules[@symbol]
  spec advanced = grown(rules, @left, 1)
  proof grown_twice(rules, @left, 1, steps)
  proof grown_nothing(rules, steps)
  for at, child in rule {
    invariant passed.size == rules.size and are_counts(passed, advanced + rule[..at])
    invariant skip >= 0 and skip == @skip - grown(rules, rule[..at], steps).size

    proof grown_through(rules, rule, at, steps)
    proof grown_join(rules, advanced, rule[..at], steps)
    length = below.lengths[child]
    if skip < length {
      return Cursor { passed, symbol: child, skip, left: proof_only(advanced + rule[..at]) }
    }

    skip -= Int(length)
    passed[child] = passed[child].saturating_add(1)
  }

  never  // A cursor's position is inside its symbol.
}

// The counts of a word, in an alphabet of so many symbols.
pub fn counts_of(word: [Id], symbols: Size) -> List<u64> {
  proved require symbols <= u32.max_value(), every symbol in word { symbol < symbols }
  claim result.size == symbols and are_counts(result, word)

  var counts = List.filled(symbols, u64(0))
  add_word(edit counts, word, 1)
  counts
}

fn replaced_counts(grammar: Grammar, counts: [u64], word: ProofOnly<List<Id>>) -> List<u64> {
  spec rules = grammar.rules
  proved require are_counts(counts, word), counts.size == rules.size
  claim result.size == counts.size and are_counts(result, grown(rules, word, 1))

  var replaced = List.filled(counts.size, u64(0))
  spec var done: [Id] = []
  proof among_none(rules, word, 1)
  for symbol, count in counts {
    invariant every each: Id { done.has(each) == (each < symbol) }
    invariant replaced.size == counts.size
      and are_counts(replaced, grown(rules, among(word, done), 1))

    add_word(edit replaced, grammar.rules[symbol], count)
    proof grown_symbol(rules, Id(symbol), 0)
    prove every each: Id {
      (replaced.get(each) else 0)
        == capped(grown(rules, among(word, done + [Id(symbol)]), 1).count_of(each))
    } by {
      among_one_more(rules, word, done, Id(symbol), 1, each)
    }

    spec done = done + [Id(symbol)]
  }

  proof among_all(word, done)
  replaced
}

fn advanced_counts(
  leap: Leap,
  counts: [u64],
  word: ProofOnly<List<Id>>,
  generation: ProofOnly<Int>,
) -> List<u64> {
  spec rules = leap.rules
  proved require generation >= leap.floor + leap.span,
    grown(rules, word, generation).size <= Int.max_value()
  proved require are_counts(counts, word), counts.size == rules.size
  claim result.size == counts.size and are_counts(result, grown(rules, word, leap.span))

  var advanced = List.filled(counts.size, u64(0))
  spec var done: [Id] = []
  proof among_none(rules, word, leap.span)
  for symbol, count in counts {
    invariant every each: Id { done.has(each) == (each < symbol) }
    invariant advanced.size == counts.size
      and are_counts(advanced, grown(rules, among(word, done), leap.span))

    if count > 0 {
      // No position comes after a symbol that's too long.
      proof grown_has(rules, word, Id(symbol), generation)
      tally = leap.tallies[symbol] else never
      add_tally(edit advanced, tally, count)
    }

    prove every each: Id {
      (advanced.get(each) else 0)
        == capped(grown(rules, among(word, done + [Id(symbol)]), leap.span).count_of(each))
    } by {
      among_one_more(rules, word, done, Id(symbol), leap.span, each)
    }

    spec done = done + [Id(symbol)]
  }

  proof among_all(word, done)
  advanced
}

fn add_word(edit counts: [u64], word: [Id], times: u64) {
  proved require every symbol in word { symbol < counts.size }
  claim every each: Id {
    (counts.get(each) else 0)
      == capped(((old counts).get(each) else 0) + times * capped(word.count_of(each)))
  }

  for symbol in word { counts[symbol] = counts[symbol].saturating_add(times) }
}

fn add_tally(edit counts: [u64], tally: Tally, times: u64) {
  proved require every symbol in tally.word { symbol < counts.size }
  claim every each: Id {
    (counts.get(each) else 0)
      == capped(((old counts).get(each) else 0) + times * capped(tally.word.count_of(each)))
  }

  for symbol, count in tally.counts {
    invariant every each: Id {
      (counts.get(each) else 0)
        == if _rest.has(each) {
          Int((old counts).get(each) else 0)
        } else {
          capped(((old counts).get(each) else 0) + times * (tally.counts.get(each) else 0))
        }
    }

    counts[symbol] = counts[symbol].saturating_add(times.saturating_mul(count))
  }
}
