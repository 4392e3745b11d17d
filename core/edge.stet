// Follows the first few symbols of a word through its generations.
//
// A word's edge is as much of it as decides those symbols, now and in every later generation.
// That's more than its head, since symbols that vanish make room for those behind them.

import ./grammar { Id }
import ./growth { Growth }

// Makes the edges that decide `size` symbols.
pub type Trimmer { rules: List<List<Id>>, lasts: List<Bool>, size: Size }

pub fn Trimmer.new(take rules: List<List<Id>>, growths: [Growth], size: Size) -> Trimmer {
  Trimmer { rules, lasts: growths.map(growth => growth is not :vanishes(_)), size }
}

pub fn Trimmer.edge_of(self, word: [Id]) -> List<Id> {
  var edge = Edge {}
  edge.extend(word, self)
  edge.symbols
}

// The edge of the next generation.
pub fn Trimmer.next(self, earlier: [Id]) -> List<Id> { @replaced(earlier, @rules) }

// The edge after each symbol is replaced by its image.
pub fn Trimmer.replaced(self, earlier: [Id], images: [List<Id>]) -> List<Id> {
  var edge = Edge {}
  edge.symbols.reserve(earlier.size)
  for symbol in earlier { edge.extend(images[symbol], self) }

  edge.symbols
}

// The edge of what each symbol becomes after any number of generations.
pub fn Trimmer.images(self, steps: Int) -> List<List<Id>> {
  var images = List.filled_by(@rules.size, symbol => [Id(symbol)].list())
  var doubled = @rules, left = steps
  while left > 0 {
    if left % 2 == 1 { images = @composed(images, doubled) }
    doubled = @composed(doubled, doubled)
    left /= 2
  }

  images
}

fn Trimmer.composed(self, first: [List<Id>], second: [List<Id>]) -> List<List<Id>> {
  first.map(image => @replaced(image, second))
}

// `lasting` counts the symbols that never vanish, and `copies` counts each of the others.
type Edge { symbols: List<Id> = [], lasting: Size = 0, copies: Map<Id, Int> = Map() }

// Nothing shows behind `size` symbols that last. Nor does a symbol behind `size` copies of itself,
// since it vanishes when they do.
fn Edge.extend(edit self, word: [Id], trimmer: Trimmer) {
  for symbol in word {
    if @lasting >= trimmer.size { return }
    if trimmer.lasts[symbol] {
      @symbols.push(symbol)
      @lasting += 1
    } else if (@copies.get(symbol) else 0) < trimmer.size {
      @symbols.push(symbol)
      @copies.increment(symbol)
    }
  }
}
