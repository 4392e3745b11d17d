// Calls that have to be quick. A slow one runs out of steps.

import ./model { Plain, rules_of }

// Symbol 0 has a child in each generation, which ages until it's `oldest` and then vanishes.
fn aging(oldest: Int) -> Plain {
  var plain: Plain = [[0, 1]]
  for age in 1..oldest { plain.push([age + 1]) }
  plain + [[]]
}

// Each symbol becomes the one before it, and 0 vanishes.
fn countdown(from: Int) -> Plain {
  List.filled_by(from + 1, symbol => if symbol > 0 { [symbol - 1] } else { [] })
}

test "a word whose symbols age and vanish is quick to read" {
  word = rules_of(aging(5000)).generation(0, each(5000, 6000))
  expect word.slice(0, 5001) == List.filled_by(5001, age => age)
}

test "a long list that counts down is quick to read" {
  word = rules_of(countdown(365)).generation_from(List.filled(500_000, 365), 360)
  expect word.slice(0, 500_000) == List.filled(500_000, 5)
}
