// Helpers for writing a pattern and for measuring a word.

import substitution { Word }

pub fn chars(text: Str) -> List<Char> { text.char_list() }

// The end of the largest range that a word can be asked about.
pub fn end_of(word: Word<Int>) -> Int {
  if word.length() is :exactly(length) { length } else { Int.max_value() }
}
