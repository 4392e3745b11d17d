// Answers questions about enormous sequences that are grown by replacing symbols, without writing
// them out.
//
// A user's release would have to prove a claim on a generic type, or a `proved require` that
// generic code calls, for their own type of symbol. So this module has neither, and core/numbered
// holds those facts.

pub module

part proofs/spelling, proofs/spelled_fragments, proofs/spelled_matches

import ./core/digest { are_fragments, has_fragments }
import ./core/expansion { grown, grown_twice, replaced, rule_of }
import ./core/fragments
import ./core/grammar { Grammar, Id }
import ./core/growth { is_gone, lifespan_of }
import ./core/infinite
import ./core/matching { is_match, matches_inside }
import ./core/numbered { NumberedRules, NumberedWord, max_list_size }
import ./core/runs { occurs, place_of }
import ./core/scope { late_generation }
import ./core/search

// How the length of a symbol's generations grows: `:vanishes(generation)`, `:bounded`,
// `:polynomial(degree)` or `:exponential`.
pub type Growth = growth.Growth

// A replacement for each symbol. A symbol can be of any type that can be a Map's key.
pub type Rules<S: Key + Copy + Owned> { alphabet: Set<S>, numbered: NumberedRules }
  where alphabet.size == numbered.grammar.rules.size

// `:duplicate_rule` has the index of the later rule. `:missing_rule` has the index of a rule, and
// then the index in its replacement of a symbol that has no rule. This doesn't hold the symbol
// itself, since a caller with two types of symbol couldn't then pass on both failures.
pub type RuleError = duplicate_rule(Int) | missing_rule(Int, Int)

RuleError is Shown {
  fn text(self) -> Text {
    match self {
      :duplicate_rule(rule) => "rules[{rule}] is a second rule for its symbol"
      :missing_rule(rule, at) =>
        "the symbol at index {at} of the replacement in rules[{rule}] has no rule"
    }
  }
}

// A sequence of symbols that's never written out.
pub type Word<S: Key + Copy + Owned> { alphabet: Set<S>, numbered: NumberedWord }
  where alphabet.size == numbered.numbering.total

// `:too_large` is a length that's finite, but more than an Int holds.
pub type Length = exactly(Int) | too_large | infinite

// `:too_far` means that there's such a match, but it starts beyond the largest Int. `:no_match`
// means that there's none in the whole word.
pub type NextMatch = at(Int) | too_far | no_match

pub type WordError = unknown_start | negative_generation | not_a_prefix | stops_growing

WordError is Shown {
  fn text(self) -> Text {
    match self {
      :unknown_start => "a starting symbol has no rule"
      :negative_generation => "a generation can't be negative"
      :not_a_prefix => "the start's replacement doesn't begin with the start"
      :stops_growing => "the generations stop growing"
    }
  }
}

// `:too_many_symbols` means that an answer has more items than any List can hold.
pub type RangeError = out_of_range | too_many_symbols

RangeError is Shown {
  fn text(self) -> Text {
    match self {
      :out_of_range => "the position or range isn't inside the word"
      :too_many_symbols => "the answer has more symbols than a list can hold"
    }
  }
}

// This isn't a case of RangeError, since that would break a caller's `match` on one.
pub type PatternError = | empty_pattern

PatternError is Shown {
  fn text(self) -> Text { "a pattern needs at least one symbol" }
}

// Takes each symbol with its replacement, which may be empty. Every symbol that's used needs
// exactly one rule, even if it's replaced by itself, so that a typo can't silently give another
// sequence.
pub fn Rules.new(rules: [(S, List<S>)]) -> Rules<S> fails RuleError {
  claim succeeds == (has_no_duplicates(rules) and is_complete(rules))
  claim if succeeds { result.are_given_by(rules) }
  claim if fails RuleError(error) { error.is_true_of(rules) }
  claim terminates

  var alphabet = Set<S>()
  for at, (symbol, _) in rules {
    invariant alphabet.size == at and every id in 0..at { alphabet.key_at(id) == rules[id].0 }

    if not alphabet.add(symbol) { fail :duplicate_rule(at) }
  }

  grammar = Grammar.new(List.filled_by(rules.size, at => numbered_rule(alphabet, rules[at].1, at)))

  // Each rule's symbol has that rule's number.
  prove every at, rule in rules {
    alphabet.position(rule.0) == at and spelled(alphabet, grammar.rules[at]) == rule.1
  }

  Rules { alphabet, numbered: NumberedRules.new(grammar) }
}

// Makes rules whose symbols are characters, as in `char_rules([('A', "AB"), ('B', "A")])`.
pub fn char_rules(rules: [(Char, Str)]) -> Rules<Char> fails RuleError {
  spec given = rules.map(((symbol, replacement)) => (symbol, replacement.chars.remaining()))
  claim succeeds == (has_no_duplicates(given) and is_complete(given))
  claim if succeeds { result.are_given_by(given) }
  claim if fails RuleError(error) { error.is_true_of(given) }
  claim terminates

  Rules.new(rules.map(((symbol, replacement)) => (symbol, replacement.char_list())))
}

// The symbols, in the order that their rules were given.
pub fn Rules.symbols(self) -> List<S> {
  claim every symbol: S { result.has(symbol) == @has(symbol) }
  claim terminates

  @alphabet.keys()
}

// Returns none for a symbol that has no rule.
pub fn Rules.growth(self, symbol: S) -> Growth? {
  claim (result is not none) == @has(symbol)
  claim if result is some(class) {
    every generation: Int {
      if generation >= 0 {
        (@expanded(symbol, generation).size == 0)
          == (class is :vanishes(first) and first <= generation)
      }
    }
  }

  claim if result is some(class) { @grows_as(symbol, class) }
  claim terminates

  id = try @alphabet.position(symbol)
  proof spelled_lifespan(self, Id(id))
  proof spelled_growth(self, Id(id))
  @numbered.growths[id]
}

// What `start` becomes when every symbol is replaced, `generation` times over.
pub fn Rules.generation(self, start: S, generation: Int) -> Word<S> fails WordError {
  claim succeeds == (@has(start) and generation >= 0)
  claim if not @has(start) { fails WordError.unknown_start }
  claim if @has(start) and generation < 0 { fails WordError.negative_generation }
  claim if succeeds { result.symbols() == @symbols() }
  claim if succeeds {
    not result.is_infinite() and result.expansion() == @expanded(start, generation)
  }

  claim terminates

  proof expands_alone(self, start, generation)
  @generation_from([start], generation)
}

// The same for a list of symbols, which is generation 0. It may be empty, or repeat a symbol.
pub fn Rules.generation_from(self, start: [S], generation: Int) -> Word<S> fails WordError {
  claim succeeds == (@has_all(start) and generation >= 0)
  claim if not @has_all(start) { fails WordError.unknown_start }
  claim if @has_all(start) and generation < 0 { fails WordError.negative_generation }
  claim if succeeds { result.symbols() == @symbols() }
  claim if succeeds {
    not result.is_infinite() and result.expansion() == @expanded_from(start, generation)
  }

  claim terminates

  ids = @numbered_start(start)
  if generation < 0 { fail :negative_generation }
  proof spelled_grown(self, ids, generation)
  Word { alphabet: @alphabet, numbered: @numbered.generation(ids, generation) }
}

// The word that every generation of `start` is the beginning of. There's only such a word if each
// generation begins with the one before, and is longer.
pub fn Rules.infinite_word(self, start: S) -> Word<S> fails WordError {
  claim succeeds == (@has(start) and @keeps_extending(start))
  claim if not @has(start) { fails WordError.unknown_start }
  claim if @has(start) and fails {
    if @replacement(start).first() == start {
      fails WordError.stops_growing
    } else {
      fails WordError.not_a_prefix
    }
  }

  claim if succeeds { result.symbols() == @symbols() }
  claim if succeeds {
    result.is_infinite() and result.expansion().size > Int.max_value()
  }

  claim if succeeds { result.expansion() == @expanded(start, result.depth()) }
  claim if succeeds {
    every steps: Steps { result.stage(steps.count) == @expanded(start, steps.count) }
  }

  claim terminates

  proof extends_alone(self, start)
  prove every steps: Steps {
    @expanded_from([start], steps.count) == @expanded(start, steps.count)
  } by {
    expands_alone(self, start, steps.count)
  }

  @infinite_word_from([start])
}

// The same for a list of symbols. It's judged as a whole, so generation 1 has to begin with all of
// it. The empty list stops growing.
pub fn Rules.infinite_word_from(self, start: [S]) -> Word<S> fails WordError {
  claim succeeds == (@has_all(start) and @keeps_extending_from(start))
  claim if not @has_all(start) { fails WordError.unknown_start }
  claim if @has_all(start) and fails {
    if start.is_prefix_of(@replaced(start)) {
      fails WordError.stops_growing
    } else {
      fails WordError.not_a_prefix
    }
  }

  claim if succeeds { result.symbols() == @symbols() }
  claim if succeeds {
    result.is_infinite() and result.expansion().size > Int.max_value()
  }

  claim if succeeds { result.expansion() == @expanded_from(start, result.depth()) }
  claim if succeeds {
    every steps: Steps {
      result.stage(steps.count) == @expanded_from(start, steps.count)
    }
  }

  claim terminates

  ids = @numbered_start(start)
  proof spelled_verdict(self, ids)
  word = @numbered.infinite_word(ids) catch obstacle {
    match obstacle {
      :not_a_prefix => fail :not_a_prefix
      :stops_growing => fail :stops_growing
    }
  }

  prove every steps: Steps {
    @expanded_from(start, steps.count)
      == spelled(@alphabet, grown(@numbered.grammar.rules, ids, steps.count))
  } by {
    spelled_grown(self, ids, max(0, steps.count))
  }

  Word { alphabet: @alphabet, numbered: word }
}

pub fn Word.length(self) -> Length {
  claim match result {
    :exactly(length) => not @is_infinite() and length == @expansion().size
    :too_large => not @is_infinite() and @expansion().size > Int.max_value()
    :infinite => @is_infinite()
  }

  claim terminates

  if @numbered.is_infinite { return :infinite }
  if Int.of(@numbered.length()) is some(length) { :exactly(length) } else { :too_large }
}

// The symbol at a position, counting from 0.
pub fn Word.at(self, position: Int) -> S fails RangeError {
  claim if 0 <= position < @expansion().size { succeeds } else { fails RangeError.out_of_range }
  claim if succeeds { result == @expansion()[position] }
  claim terminates

  if not (0 <= position < @numbered.length()) { fail :out_of_range }
  @alphabet.key_at(@numbered.slice(position, 1)[0])
}

// The symbols from position `from` up to, but not including, position `to`.
pub fn Word.slice(self, from: Int, to: Int) -> List<S> fails RangeError {
  claim succeeds == (0 <= from <= to <= @expansion().size and to - from <= 1 << 48)
  claim (fails RangeError.out_of_range) == not (0 <= from <= to <= @expansion().size)
  claim if succeeds { result == @expansion()[from..to] }
  claim terminates

  if not @has_range(from, to) { fail :out_of_range }
  if to - from > max_list_size { fail :too_many_symbols }
  @numbered.slice(from, to - from).map(id => @alphabet.key_at(id))
}

// How often a symbol occurs in `slice(from, to)`, which may be of any size.
pub fn Word.count(self, symbol: S, from: Int, to: Int) -> Int fails RangeError {
  claim if 0 <= from <= to <= @expansion().size { succeeds } else { fails RangeError.out_of_range }
  claim if succeeds { result == @expansion()[from..to].count_of(symbol) }
  claim if succeeds { 0 <= result <= to - from }
  claim terminates

  counts = @counts_by_id(from, to)
  proof spelled_range(@alphabet, @numbered.expansion(), from, to)
  proof spelled_count(@alphabet, @numbered.expansion()[from..to], symbol)
  if @alphabet.position(symbol) is some(id) { counts[id] } else { 0 }
}

// The count of every symbol that has a rule, even if it's 0. This costs no more than one `count`.
pub fn Word.counts(self, from: Int, to: Int) -> Map<S, Int> fails RangeError {
  claim if 0 <= from <= to <= @expansion().size { succeeds } else { fails RangeError.out_of_range }
  claim if succeeds {
    every symbol: S {
      (result.get(symbol) else 0) == @expansion()[from..to].count_of(symbol)
    }
  }

  claim if succeeds { result.keys() == @symbols() }
  claim terminates

  by_id = @counts_by_id(from, to)
  var counts = Map<S, Int>()
  for id, count in by_id {
    invariant counts.keys() == @symbols()[..id]
    invariant every symbol: S {
      (counts.get(symbol) else 0)
        == if @alphabet.position(symbol) is some(done) and done < id { by_id[done] } else { 0 }
    }

    counts[@alphabet.key_at(id)] = count
  }

  proof spelled_range(@alphabet, @numbered.expansion(), from, to)
  prove every symbol: S {
    (counts.get(symbol) else 0) == @expansion()[from..to].count_of(symbol)
  } by {
    spelled_count(@alphabet, @numbered.expansion()[from..to], symbol)
  }

  counts
}

// Every run of `size` symbols that occurs anywhere in the word, even beyond the last position that
// an Int can name. They're sorted as in a dictionary whose alphabet is `Rules.symbols`.
pub fn Word.fragments(self, size: Int) -> List<List<S>> fails RangeError {
  claim succeeds == (0 <= size and (size <= 1 << 48 or size > @expansion().size))
  claim (fails RangeError.out_of_range) == (size < 0)
  claim if succeeds {
    every fragment: List<S> {
      result.has(fragment) == (fragment.size == size and @has_fragment(fragment))
    }
  }

  claim if succeeds {
    every later in 0..result.size {
      every earlier in 0..later { @comes_before(result[earlier], result[later]) }
    }
  }

  claim terminates

  if size < 0 { fail :out_of_range }
  if size == 0 {
    proof has_empty_fragment(self)
    return [[]]
  }

  if size > @numbered.length() { return [] }
  if size > max_list_size { fail :too_many_symbols }

  found = @numbered.fragments(size)
  spec set = found
  sorted = fragments.in_order(found)
  proof listed_are_known(self, set, size)
  listed: List<List<S>> = sorted.map(ids => ids.map(id => @alphabet.key_at(id)))
  proof spelled_fragments(self, set, sorted, listed, size)
  prove every later in 0..sorted.size {
    every earlier in 0..later { @comes_before(listed[earlier], listed[later]) }
  } by {
    spelled_order(self, sorted[earlier], sorted[later])
  }

  listed
}

// How many matches of a pattern lie wholly inside `slice(from, to)`, which may be of any size. A
// match is a position at which the word reads the pattern, and matches may overlap.
pub fn Word.count_matches(self, pattern: [S], from: Int, to: Int) -> Int
    fails PatternError | RangeError {
  claim succeeds == (pattern.size > 0 and 0 <= from <= to <= @expansion().size)
  claim if fails {
    if pattern.size == 0 { fails PatternError.empty_pattern } else { fails RangeError.out_of_range }
  }

  claim if succeeds { result == matches_in(@expansion(), pattern, from, to).size }
  claim terminates

  if pattern.is_empty() { fail PatternError.empty_pattern }
  if not @has_range(from, to) { fail RangeError.out_of_range }
  ids = @numbered_pattern(pattern)
  proof spelled_matches(self, pattern, ids, @depth(), from, to)
  search.count_matches(@numbered, ids, from, to)
}

// The positions of those same matches in rising order, stopping at `limit` of them.
pub fn Word.matches(self, pattern: [S], from: Int, to: Int, limit: Int) -> List<Int>
    fails PatternError | RangeError {
  spec all = matches_in(@expansion(), pattern, from, to)
  claim if pattern.size == 0 {
    fails PatternError.empty_pattern
  } else if not (0 <= from <= to <= @expansion().size and limit >= 0) {
    fails RangeError.out_of_range
  } else if min(limit, all.size) > 1 << 48 {
    fails RangeError.too_many_symbols
  } else {
    succeeds and result == all[..min(limit, all.size)]
  }

  claim terminates

  if pattern.is_empty() { fail PatternError.empty_pattern }
  if not @has_range(from, to) or limit < 0 { fail RangeError.out_of_range }
  ids = @numbered_pattern(pattern)
  proof spelled_matches(self, pattern, ids, @depth(), from, to)
  search.matches(@numbered, ids, from, to, limit) else fail RangeError.too_many_symbols
}

// The next match that starts at `from` or after it, once `skip` of those are skipped. It may end
// beyond the last position that an Int can name.
pub fn Word.next_match(self, pattern: [S], from: Int, skip: Int = 0) -> NextMatch
    fails PatternError | RangeError {
  claim succeeds == (pattern.size > 0 and 0 <= from <= @expansion().size and skip >= 0)
  claim if fails {
    if pattern.size == 0 { fails PatternError.empty_pattern } else { fails RangeError.out_of_range }
  }

  claim if succeeds { @has_next_match(result, pattern, from, skip) }
  claim if succeeds and from == 0 and skip == 0 {
    (result is :no_match) == not @has_fragment(pattern)
  }

  claim terminates

  if pattern.is_empty() { fail PatternError.empty_pattern }
  if not @has_range(from, from) or skip < 0 { fail RangeError.out_of_range }
  ids = @numbered_pattern(pattern)
  found = search.next_match(@numbered, ids, from, skip)
  next: NextMatch = match found {
    some(start) => if Int.of(start) is some(position) { :at(position) } else { :too_far }
    none => :no_match
  }

  proof spelled_next_match(self, next, found, pattern, ids, from, skip)
  proof if from == 0 and skip == 0 { first_match_is_fragment(self, next, pattern) }
  next
}

fn Rules.numbered_start(self, start: [S]) -> List<Id> fails WordError {
  claim if @has_all(start) { succeeds } else { fails WordError.unknown_start }
  claim if succeeds {
    are_known(@alphabet, result) and spelled(@alphabet, result) == start
  }

  start.map(symbol => Id(@alphabet.position(symbol) else fail WordError.unknown_start))
}

// A symbol with no rule gets a number that no word has.
fn Word.numbered_pattern(self, pattern: [S]) -> List<Id> {
  claim is_numbered(@alphabet, pattern, result)

  pattern.map(symbol => Id(@alphabet.position(symbol) else @alphabet.size))
}

fn Word.counts_by_id(self, from: Int, to: Int) -> List<Int> fails RangeError {
  claim if 0 <= from <= to <= @expansion().size { succeeds } else { fails RangeError.out_of_range }
  claim if succeeds {
    result.size == @alphabet.size
      and every id, count in result { count == @numbered.expansion()[from..to].count_of(Id(id)) }
  }

  if not @has_range(from, to) { fail :out_of_range }
  before = @numbered.prefix_counts(from)
  through = @numbered.prefix_counts(to)
  List.filled_by(through.size, id => Int(through[id] - before[id]))
}

fn Word.has_range(self, from: Int, to: Int) -> Bool { 0 <= from <= to <= @numbered.length() }

fn numbered_rule<S: Key + Copy + Owned>(alphabet: Set<S>, replacement: [S], rule: Int) -> List<Id>
    fails RuleError {
  claim succeeds == every symbol in replacement { alphabet.has(symbol) }
  claim if fails RuleError(error) {
    error is :missing_rule(named, at)
      and named == rule
      and 0 <= at < replacement.size
      and not alphabet.has(replacement[at])
  }

  claim if succeeds {
    are_known(alphabet, result) and spelled(alphabet, result) == replacement
  }

  List.filled_by(replacement.size, at => {
    Id(alphabet.position(replacement[at]) else fail RuleError.missing_rule(rule, at))
  })
}

// The claims above are written in terms of these definitions, which are never compiled.

pub spec fn has_no_duplicates<S: Key + Copy + Owned>(rules: [(S, List<S>)]) -> Bool {
  every later in 0..rules.size {
    every earlier in 0..later { rules[earlier].0 != rules[later].0 }
  }
}

// Whether each symbol in a replacement has a rule.
pub spec fn is_complete<S: Key + Copy + Owned>(rules: [(S, List<S>)]) -> Bool {
  every (_, replacement) in rules {
    every symbol in replacement {
      any rule in rules { rule.0 == symbol }
    }
  }
}

// Whether the indexes in a refusal point to the fault that it names.
pub spec fn RuleError.is_true_of<S: Key + Copy + Owned>(self, rules: [(S, List<S>)]) -> Bool {
  match self {
    :duplicate_rule(later) => 0 <= later < rules.size
      and any earlier in 0..later { rules[earlier].0 == rules[later].0 }
    :missing_rule(rule, at) => 0 <= rule < rules.size
      and 0 <= at < rules[rule].1.size
      and every other in rules { other.0 != rules[rule].1[at] }
  }
}

// Whether these are the given rules and no others, in the same order.
pub spec fn Rules.are_given_by(self, rules: [(S, List<S>)]) -> Bool {
  @symbols() == rules.map(rule => rule.0)
    and (every symbol: S {
      @has(symbol) == any rule in rules { rule.0 == symbol }
    })
    and every (symbol, replacement) in rules { @replacement(symbol) == replacement }
}

pub spec fn Rules.has(self, symbol: S) -> Bool { @alphabet.has(symbol) }

pub spec fn Rules.has_all(self, word: [S]) -> Bool {
  every symbol in word { @has(symbol) }
}

pub spec fn Rules.replacement(self, symbol: S) -> [S] {
  if @alphabet.position(symbol) is some(id) {
    spelled(@alphabet, @numbered.grammar.rules[id])
  } else {
    []
  }
}

pub spec fn Rules.replaced(self, word: [S]) -> [S] { word.flat_map(symbol => @replacement(symbol)) }

// A generation, by full expansion.
pub spec fn Rules.expanded(self, start: S, generation: Int) -> [S] {
  if generation <= 0 { [start] } else { @replaced(@expanded(start, generation - 1)) }
}

pub spec fn Rules.expanded_from(self, start: [S], generation: Int) -> [S] {
  if generation <= 0 { start } else { @replaced(@expanded_from(start, generation - 1)) }
}

// Whether one constant factor keeps every generation's length to what a class says. No two classes
// can both be true of a symbol.
pub spec fn Rules.grows_as(self, symbol: S, class: Growth) -> Bool {
  any scale: Steps {
    every steps: Steps {
      if steps.count >= 0 {
        class.admits(steps.count, @expanded(symbol, steps.count).size, scale.count)
      }
    }
  }
}

// Whether each generation begins with the one before, and is longer.
pub spec fn Rules.keeps_extending(self, start: S) -> Bool {
  every generation: Int {
    if generation >= 0 { @is_extended(start, generation) }
  }
}

pub spec fn Rules.is_extended(self, start: S, generation: Int) -> Bool {
  earlier = @expanded(start, generation)
  later = @expanded(start, generation + 1)
  earlier.is_prefix_of(later) and earlier.size < later.size
}

pub spec fn Rules.keeps_extending_from(self, start: [S]) -> Bool {
  every generation: Int {
    if generation >= 0 { @is_extended_from(start, generation) }
  }
}

pub spec fn Rules.is_extended_from(self, start: [S], generation: Int) -> Bool {
  earlier = @expanded_from(start, generation)
  later = @expanded_from(start, generation + 1)
  earlier.is_prefix_of(later) and earlier.size < later.size
}

// The symbols that have rules, in the order of those rules.
pub spec fn Word.symbols(self) -> [S] { @alphabet.keys() }

pub spec fn Word.is_infinite(self) -> Bool { @numbered.is_infinite }

// The word written out. For an infinite one, it's a generation that has every position.
pub spec fn Word.expansion(self) -> [S] { spelled(@alphabet, @numbered.expansion()) }

// The number of that generation.
pub spec fn Word.depth(self) -> Int { @numbered.depth() }

// A number of generations that has no limit.
pub type Steps = expansion.Steps

// Any generation of the word's start, by full expansion.
pub spec fn Word.stage(self, generation: Int) -> [S] {
  spelled(@alphabet, @numbered.stage(generation))
}

// An infinite word has whatever some generation has, however late.
pub spec fn Word.has_fragment(self, fragment: [S]) -> Bool {
  if @is_infinite() {
    any steps: Steps { is_inside(fragment, @stage(steps.count)) }
  } else {
    is_inside(fragment, @expansion())
  }
}

// The order of a dictionary, for two fragments of one size. None comes before itself.
pub spec fn Word.comes_before(self, first: [S], second: [S]) -> Bool {
  first.size == second.size and any at in 0..first.size {
    first[..at] == second[..at]
      and @symbols().find(first[at]) is some(low)
      and @symbols().find(second[at]) is some(high)
      and low < high
  }
}

pub spec fn is_inside<S: Key + Copy + Owned>(part: [S], word: [S]) -> Bool {
  any at in 0..word.size - part.size + 1 { word[at..at + part.size] == part }
}

// The matches that lie wholly inside a range, found by comparing at each position in turn.
pub spec fn matches_in<S: Key + Copy + Owned>(
  word: [S],
  pattern: [S],
  from: Int,
  to: Int,
) -> [Int] {
  opaque
  range_list(from, to - pattern.size + 1).filter(at => reads(word, pattern, at))
}

pub spec fn reads<S: Key + Copy + Owned>(word: [S], pattern: [S], at: Int) -> Bool {
  0 <= at <= word.size - pattern.size and word[at..at + pattern.size] == pattern
}

// Whether this is what a search of a written-out word would give.
pub spec fn NextMatch.is_true_of<S: Key + Copy + Owned>(
  self,
  word: [S],
  pattern: [S],
  from: Int,
  skip: Int,
) -> Bool {
  found = matches_in(word, pattern, from, word.size)
  match self {
    :at(position) => 0 <= skip < found.size and found[skip] == position
    :too_far => 0 <= skip < found.size and found[skip] > Int.max_value()
    :no_match => skip >= found.size
  }
}

// An infinite word has a match if some generation does, however late, and none if none does.
pub spec fn Word.has_next_match(self, next: NextMatch, pattern: [S], from: Int, skip: Int) -> Bool {
  if not @is_infinite() {
    next.is_true_of(@expansion(), pattern, from, skip)
  } else if next is :no_match {
    every steps: Steps { next.is_true_of(@stage(steps.count), pattern, from, skip) }
  } else {
    any steps: Steps { next.is_true_of(@stage(steps.count), pattern, from, skip) }
  }
}
