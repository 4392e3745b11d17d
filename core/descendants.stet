// Finds the symbols that a word leads to.

import ./expansion { are_complete, have_rules }
import ./grammar { Id }

// Every symbol that's in the word or in one of its generations, in the order that they're met.
pub fn descendants_of(rules: [List<Id>], word: [Id]) -> Set<Id> {
  proved require are_complete(rules), have_rules(rules, word)
  claim every symbol in word { result.has(symbol) }
  claim every symbol in result {
    symbol < rules.size and every child in rules[symbol] { result.has(child) }
  }

  var found = Set<Id>(), done = 0
  add_each(edit found, word)
  while done < found.size {
    invariant 0 <= done <= found.size and every symbol in word { found.has(symbol) }
    invariant every symbol in found { symbol < rules.size }
    invariant every at in 0..done {
      every child in rules[found.key_at(at)] { found.has(child) }
    }

    decreases u32.max_value() - done  // This is the most that a Set can hold.

    add_each(edit found, rules[found.key_at(done)])
    done += 1
  }

  found
}

fn add_each(edit found: Set<Id>, word: [Id]) {
  claim found.size >= (old found).size
    and every at in 0..(old found).size { found.key_at(at) == (old found).key_at(at) }
  claim every symbol: Id {
    found.has(symbol) == ((old found).has(symbol) or word.has(symbol))
  }

  for symbol in word { found.add(symbol) }
}
