// Turns the model's rules and words into the numbered ones that the tests in this folder need.

import ../support/samples { Plain }

pub fn ids(word: [Int]) -> List<Id> { word.map(symbol => Id(symbol)) }

pub fn grammar_of(plain: Plain) -> Grammar { Grammar.new(plain.map(ids)) }
