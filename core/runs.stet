// How the short runs of a word decide those of its later generations. The claims about fragments
// are written in these terms, and none of this is ever compiled.

import ./expansion { grown, grown_join, grown_nothing, grown_through }
import ./grammar { Id }

pub spec fn occurs(part: [Id], word: [Id]) -> Bool {
  opaque
  any at in 0..word.size - part.size + 1 { word[at..at + part.size] == part }
}

// The `size` symbols from a position on, or as many as there are.
pub spec fn run_at(word: [Id], at: Int, size: Int) -> [Id] {
  if 0 <= at <= word.size and size >= 0 { word[at..min(at + size, word.size)] } else { [] }
}

pub spec fn head(word: [Id], size: Int) -> [Id] { word[..max(0, min(size, word.size))] }

pub spec fn tail(word: [Id], size: Int) -> [Id] { word[word.size - max(0, min(size, word.size))..] }

// Whether none of a word's symbols has vanished after this many steps.
pub spec fn survives(rules: [List<Id>], word: [Id], steps: Int) -> Bool {
  every symbol in word { grown(rules, [symbol], steps).size > 0 }
}

// Whether `word` has each run of up to `size` symbols that `other` has.
pub spec fn covers(word: [Id], other: [Id], size: Int) -> Bool {
  every at in 0..other.size { occurs(run_at(other, at, size), word) }
}

// The first place where a part occurs.
pub spec fn place_of(part: [Id], word: [Id]) -> Int {
  claim if occurs(part, word) {
    0 <= result <= word.size - part.size and word[result..result + part.size] == part
  }

  range_list(0, word.size - part.size + 1).first_where(at => run_at(word, at, part.size) == part)
    else 0
}

// A word grows alike without the symbols that vanish.
pub proof fn grown_survivors(rules: [List<Id>], word: [Id], steps: Int) {
  spec survivors = word.filter(symbol => grown(rules, [symbol], steps).size > 0)
  claim grown(rules, survivors, steps) == grown(rules, word, steps)

  decreases word.size

  if word.last() is some(last) {
    rest = word[..word.size - 1]
    grown_survivors(rules, rest, steps)
    grown_through(rules, word, rest.size, steps)
    grown_join(rules, rest.filter(symbol => grown(rules, [symbol], steps).size > 0), [last], steps)
  }
}

pub proof fn occurs_at(word: [Id], from: Int, to: Int) {
  require 0 <= from <= to <= word.size
  claim occurs(word[from..to], word)
}

pub proof fn occurs_within(part: [Id], middle: [Id], word: [Id]) {
  require occurs(part, middle), occurs(middle, word)
  claim occurs(part, word)

  from = place_of(middle, word) + place_of(part, middle)
  occurs_at(word, from, from + part.size)
}

pub proof fn occurs_grown(rules: [List<Id>], part: [Id], word: [Id], steps: Int) {
  require occurs(part, word)
  claim occurs(grown(rules, part, steps), grown(rules, word, steps))

  at = place_of(part, word)
  grown_join(rules, word[..at] + part, word[at + part.size..], steps)
  from = grown(rules, word[..at], steps).size
  occurs_at(grown(rules, word, steps), from, from + grown(rules, part, steps).size)
}

pub proof fn survivors_are_no_shorter(rules: [List<Id>], word: [Id], steps: Int) {
  require survives(rules, word, steps)
  claim grown(rules, word, steps).size >= word.size
  decreases word.size

  if word.size > 0 {
    survivors_are_no_shorter(rules, word[..word.size - 1], steps)
    grown_through(rules, word, word.size - 1, steps)
  }
}

// A word's ends decide the ends of what it grows to.
pub proof fn ends_grown(rules: [List<Id>], word: [Id], steps: Int, size: Int) {
  require survives(rules, word, steps), size >= 0
  claim head(grown(rules, head(word, size), steps), size) == head(grown(rules, word, steps), size)
  claim tail(grown(rules, tail(word, size), steps), size) == tail(grown(rules, word, steps), size)

  if size < word.size {
    cut = word.size - size
    survivors_are_no_shorter(rules, word[..size], steps)
    survivors_are_no_shorter(rules, word[cut..], steps)
    grown_join(rules, word[..size], word[size..], steps)
    grown_join(rules, word[..cut], word[cut..], steps)
  }
}

// The place in a word of the symbol that a later position grows from.
pub spec fn parent(rules: [List<Id>], word: [Id], steps: Int, position: Int) -> Int {
  claim if word.size > 0 { 0 <= result < word.size }

  if word.size <= 1 { return 0 }
  rest = word[..word.size - 1]
  if grown(rules, rest, steps).size <= position {
    rest.size
  } else {
    parent(rules, rest, steps, position)
  }
}

proof fn parent_holds(rules: [List<Id>], word: [Id], steps: Int, position: Int) {
  require 0 <= position < grown(rules, word, steps).size

  spec at = parent(rules, word, steps, position)
  claim word.size > 0
    and grown(rules, word[..at], steps).size <= position < grown(rules, word[..at + 1], steps).size

  decreases word.size

  grown_nothing(rules, steps)
  if word.size > 1 and position < grown(rules, word[..word.size - 1], steps).size {
    parent_holds(rules, word[..word.size - 1], steps, position)
  }
}

// Each run of a later generation grows from the run that starts at its parent.
pub proof fn run_from_parent(rules: [List<Id>], word: [Id], steps: Int, position: Int, size: Int) {
  require survives(rules, word, steps), 0 <= position < grown(rules, word, steps).size, size > 0

  spec at = parent(rules, word, steps, position)
  spec offset = position - grown(rules, head(word, at), steps).size
  claim word.size > 0 and 0 <= offset < grown(rules, [word[at]], steps).size
  claim offset < grown(rules, run_at(word, at, size), steps).size
  claim run_at(grown(rules, word, steps), position, size)
    == run_at(grown(rules, run_at(word, at, size), steps), offset, size)

  parent_holds(rules, word, steps, position)
  grown_through(rules, word, at, steps)
  after = word[at + 1..]
  ends_grown(rules, after, steps, size - 1)
  grown_join(rules, [word[at]], head(after, size - 1), steps)
}

// A run that starts in `own` doesn't depend on what's before it, or on more than a head of what's
// after.
pub proof fn run_across(before: [Id], own: [Id], after: [Id], offset: Int, size: Int) {
  require 0 <= offset < own.size, size > 0
  claim run_at(before + own + after, before.size + offset, size)
    == run_at(own + head(after, size - 1), offset, size)
}

pub proof fn covers_part(word: [Id], other: [Id], size: Int, part: [Id]) {
  require covers(word, other, size), occurs(part, other), part.size <= size
  claim occurs(part, word)
}

pub proof fn covers_grown(rules: [List<Id>], word: [Id], other: [Id], steps: Int, size: Int) {
  require covers(word, other, size), survives(rules, other, steps), size > 0

  spec later = grown(rules, other, steps)
  claim covers(grown(rules, word, steps), later, size)

  prove every position in 0..later.size {
    occurs(run_at(later, position, size), grown(rules, word, steps))
  } by {
    run_from_parent(rules, other, steps, position, size)
    at = parent(rules, other, steps, position)
    occurs_grown(rules, run_at(other, at, size), word, steps)
  }
}
