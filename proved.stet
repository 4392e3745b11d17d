// A generic function is proved for the types that the package gives it, so this file gives each one
// the commonest kinds of symbol. The package's users can't import it.

// Every index, sum and precondition in the package has to be proved safe. In substitution.stet,
// this line would also ask that of each user's release, which can't prove it.
must only panic explicitly

import ./substitution { Rules }

pub fn ask_of_chars(rules: [(Char, List<Char>)], start: Char, list: [Char], n: Int) {
  ask(rules, start, list, n)
}

pub fn ask_of_ints(rules: [(Int, List<Int>)], start: Int, list: [Int], n: Int) {
  ask(rules, start, list, n)
}

pub fn ask_of_texts(rules: [(Text, List<Text>)], start: Text, list: [Text], n: Int) {
  ask(rules, start, list, n)
}

fn ask<S: Key + Copy + Owned>(given: [(S, List<S>)], start: S, list: [S], n: Int) {
  rules = Rules.new(given)
  _ = rules.symbols()
  _ = rules.growth(start)
  _ = rules.generation_from(list, n)
  _ = rules.infinite_word_from(list)
  word = if n < 0 { rules.infinite_word(start) } else { rules.generation(start, n) }
  _ = word.length()
  _ = word.at(n)
  _ = word.slice(0, n)
  _ = word.count(start, 0, n)
  _ = word.counts(0, n)
  _ = word.fragments(n)
  _ = word.count_matches([start], 0, n)
  _ = word.matches([start], 0, n, n)
  _ = word.next_match([start], n, n)
}
