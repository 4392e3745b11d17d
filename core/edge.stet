// Follows the beginning of a word through its generations, as far in as a match can reach from
// outside. That part is the word's view.
//
// A word's edge is as much of it as decides its view, now and in every later generation. That can
// be more than the view, since symbols that vanish make room for those behind them.

part edge_lemmas

import ./expansion {
  Steps, are_complete, grown, grown_join, grown_nothing, grown_through, grown_twice, have_rules,
}
import ./grammar { Id }
import ./growth { Growth, never_vanishes, show_vanishing }
import ./reach { finishes, reach }
import ./wall { Walls }

// Makes the edges for one pattern. A match reaches at most `size` symbols into a word.
pub type Trimmer {
  pub readonly rules: List<List<Id>>,
  pub readonly pattern: List<Id>,
  size: Size,
  lasts: List<Bool>,
  walls: Walls,
}
  claim are_complete(@rules) and @lasts.size == @rules.size and @rules.size <= u32.max_value()
  claim every symbol, lasts in @lasts {
    if lasts { never_vanishes(@rules, Id(symbol)) }
  }
  claim @size == @pattern.size - 1 and @walls.suit(@rules) and not @walls.occur_in(@pattern)

// Whether a word hides whatever comes after it from a match that begins before it.
spec fn Trimmer.is_screen(self, word: [Id]) -> Bool { word.size >= @size or @walls.occur_in(word) }

// A word's shortest beginning that's a screen, or else all of it.
spec fn Trimmer.view(self, word: [Id]) -> [Id] {
  claim result.is_prefix_of(word) and (result == word or @is_screen(result))
  decreases word.size

  if word.size > 0 and @is_screen(word[..word.size - 1]) {
    @view(word[..word.size - 1])
  } else {
    word
  }
}

// Whether two words have the same view in every generation.
pub spec fn Trimmer.are_alike(self, word: [Id], other: [Id]) -> Bool {
  opaque

  claim if word == other { result }

  every steps: Steps {
    @view(grown(@rules, word, steps.count)) == @view(grown(@rules, other, steps.count))
  }
}

pub spec fn Trimmer.is_edge(self, edge: [Id], word: [Id]) -> Bool {
  have_rules(@rules, edge) and @are_alike(edge, word)
}

pub spec fn Trimmer.are_images(self, images: [List<Id>], steps: Int) -> Bool {
  steps >= 0
    and images.size == @rules.size
    and every symbol, image in images { @is_edge(image, grown(@rules, [Id(symbol)], steps)) }
}

pub fn Trimmer.new(
  take rules: List<List<Id>>,
  growths: [Growth],
  take pattern: List<Id>,
) -> Trimmer {
  proved require are_complete(rules), show_vanishing(growths, rules), pattern.size > 0
  claim result.rules == old rules and result.pattern == old pattern

  lasts = growths.map(growth => growth is not :vanishes(_))
  Trimmer {
    size: pattern.size - 1,
    lasts,
    walls: Walls.new(rules, growths, pattern),
    rules,
    pattern,
  }
}

pub fn Trimmer.edge_of(self, word: [Id]) -> List<Id> {
  proved require have_rules(@rules, word)
  claim @is_edge(result, word)

  var edge = Edge {}
  edge.extend(word, self)
  edge.symbols
}

// The edge of the next generation.
pub fn Trimmer.next(self, earlier: [Id]) -> List<Id> {
  proved require have_rules(@rules, earlier)
  claim @is_edge(result, grown(@rules, earlier, 1))

  @replaced(earlier, @rules, proof_only(1))
}

// The edge after each symbol is replaced by its image.
pub fn Trimmer.replaced(
  self,
  earlier: [Id],
  images: [List<Id>],
  steps: ProofOnly<Int>,
) -> List<Id> {
  proved require have_rules(@rules, earlier), @are_images(images, steps)
  claim @is_edge(result, grown(@rules, earlier, steps))

  var edge = Edge {}
  edge.symbols.reserve(earlier.size)
  proof grown_nothing(@rules, steps)
  for place, symbol in earlier {
    spec before = edge.symbols
    edge.extend(images[symbol], self)
    proof grown_through(@rules, earlier, place, steps)
    proof @alike_join(
      edge.symbols,
      before,
      grown(@rules, earlier[..place], steps),
      images[symbol],
      grown(@rules, [symbol], steps),
    )
  }

  edge.symbols
}

// The edge of what each symbol becomes after any number of generations.
pub fn Trimmer.images(self, steps: Int) -> List<List<Id>> {
  proved require steps >= 0
  claim @are_images(result, steps)

  var images = List.filled_by(@rules.size, symbol => [Id(symbol)].list())
  var doubled = @rules, left = steps
  spec var done = 0
  spec var span = 1
  while left > 0 {
    invariant @are_images(images, done) and @are_images(doubled, span)
    invariant left >= 0 and done + left * span == steps

    if left % 2 == 1 {
      images = @composed(images, proof_only(done), doubled, proof_only(span))
      spec done = done + span
    }

    doubled = @composed(doubled, proof_only(span), doubled, proof_only(span))
    spec span = 2 * span
    left /= 2
  }

  images
}

fn Trimmer.composed(
  self,
  first: [List<Id>],
  first_steps: ProofOnly<Int>,
  second: [List<Id>],
  second_steps: ProofOnly<Int>,
) -> List<List<Id>> {
  proved require @are_images(first, first_steps), @are_images(second, second_steps)
  claim @are_images(result, first_steps + second_steps)

  List.filled_by(first.size, symbol => {
    image = @replaced(first[symbol], second, second_steps)
    proof @alike_grown(image, first[symbol], [Id(symbol)], first_steps, second_steps)
    image
  })
}

// `lasting` counts the symbols that never vanish, and `copies` counts each of the others. `run`
// counts the lasting ones since the last that isn't a brick.
type Edge { symbols: List<Id> = [], lasting: Size = 0, run: Size = 0, copies: Map<Id, Int> = Map() }

spec fn Edge.is_counted(self, trimmer: Trimmer) -> Bool {
  @lasting == trimmer.count_lasting(@symbols)
    and @run <= trimmer.last_run(@symbols)
    and every symbol: Id { (@copies.get(symbol) else 0) <= @symbols.count_of(symbol) }
}

spec fn Trimmer.last_run(self, word: [Id]) -> Int {
  claim 0 <= result <= word.size

  last = word.last() else return 0
  if @walls.is_brick.get(last) != true { return 0 }
  @last_run(word[..word.size - 1]) + Int(@lasts.get(last) == true)
}

spec fn Trimmer.count_lasting(self, word: [Id]) -> Int {
  word.count(symbol => symbol < @lasts.size and @lasts[symbol])
}

// Nothing shows behind `size` symbols that last, or behind a wall of them. Nor does a symbol behind
// `size` copies of itself, since it vanishes when they do.
fn Edge.extend(edit self, word: [Id], trimmer: Trimmer) {
  proved require @is_counted(trimmer),
    have_rules(trimmer.rules, @symbols),
    have_rules(trimmer.rules, word)
  claim @is_counted(trimmer) and trimmer.is_edge(@symbols, old @symbols + word)

  spec first = @symbols
  for place, symbol in word {
    invariant @is_counted(trimmer) and trimmer.is_edge(@symbols, first + word[..place])

    spec before = @symbols
    if @lasting >= trimmer.size or @run >= trimmer.walls.size {
      proof trimmer.hidden_by_lasting_or_wall(before, word[place..])
      proof trimmer.alike_join(before, before, first + word[..place], word[place..], word[place..])
      prove first + word[..place] + word[place..] == first + word
      return
    }

    is_brick = trimmer.walls.is_brick[symbol]
    if not is_brick { @run = 0 }
    if trimmer.lasts[symbol] {
      @symbols.push(symbol)
      @lasting += 1
      if is_brick { @run += 1 }
    } else if (@copies.get(symbol) else 0) < trimmer.size {
      @symbols.push(symbol)
      @copies.increment(symbol)
    }

    proof if before.count_of(symbol) >= trimmer.size { trimmer.hidden_by_copies(before, symbol) }
    proof trimmer.alike_join(@symbols, before, first + word[..place], [symbol], [symbol])
    prove first + word[..place] + [symbol] == first + word[..place + 1]
  }
}
