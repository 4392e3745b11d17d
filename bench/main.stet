// Times the package on large questions.

import random
import ../support/samples { far, rules_of }
import ../support/timing { timed }

// Symbol 0 has to have an infinite word.
fn measure(name: Str, replacements: [List<Int>], fragment_size: Int) {
  Console.print(name)
  rules = rules_of(replacements)
  timed("make the infinite word", () => rules.infinite_word(0).at(0))
  word = rules.infinite_word(0)
  positions = List.filled_by(1000, n => far / 1000 * n + n)
  timed("read 1,000 positions", () => positions.map(position => word.at(position)).size)
  timed("count 1,000 ranges", () => positions.map(from => word.counts(from, far)).size)
  timed("read a slice of 1,000,000", () => word.slice(far, far + 1_000_000).size)
  timed("list fragments of size {fragment_size}", () => word.fragments(fragment_size).size)
  timed("make generation 10^18", () => rules.generation(0, far).at(0))
  late = rules.generation(0, far)
  timed("list its fragments of size {fragment_size}", () => late.fragments(fragment_size).size)
}

fn main() {
  measure("Fibonacci", [[0, 1], [0]], 1000)
  measure("Linear", [[0, 1], [1]], 1000)
  measure("Quadratic", [[0, 1], [1, 2], [2]], 100)
  measure("Degree 199", List.filled_by(200, n => if n < 199 { [n, n + 1] } else { [n] }), 3)

  var cycle = List.filled_by(1000, n => [1 + n % 999].list())
  cycle[0] = [0, 1]
  measure("Linear, on a cycle of 999 symbols", cycle, 10)

  var rng = random.new(1)
  var mixed = List.filled_by(1000, _ => List.filled_by(1 + rng.below(4), _ => rng.below(1000)))
  mixed[0].insert(0, 0)
  measure("1,000 random rules", mixed, 4)
}
