// Times searches, from the usual ones to the slow cases that README.md lists.

import random
import substitution { Word }
import ../support/samples { Cycles, Plain, far, rules_of, thue_morse_on }
import ../support/timing { timed }

// Symbol 0 has to have an infinite word. The pattern is what that reads at `from`.
fn measure(name: Str, replacements: [List<Int>], size: Int, from: Int = far, limit: Int = 100_000) {
  Console.print("{name}, with a pattern of {size}")
  rules = rules_of(replacements)
  word = rules.infinite_word(0)
  pattern = word.slice(from, from + size)
  timed("count a range", () => "{word.count_matches(pattern, far / 3, far)}")
  timed("find the next match", () => "{word.next_match(pattern, far, skip: 1000)}")
  timed("list {limit} matches", () => "{word.matches(pattern, far, 2 * far, limit).size}")
  late = rules.generation(0, far)
  timed("search generation 10^18", () => "{late.next_match(pattern, far / 2)}")
}

// Symbol 0 adds one symbol of each cycle in every generation.
fn fed_cycles(lengths: [Int]) -> Plain {
  cycles = Cycles { first: 1, lengths }
  [[0].list() + cycles.generation(0)].list() + cycles.rules()
}

// Each symbol's children are in the next of so many groups.
fn random_rules(size: Int, groups: Int) -> List<List<Int>> {
  var rng = random.new(1)
  List.filled_by(size + 1, symbol => {
    if symbol == 0 { return [0, 1] }
    List.filled_by(1 + rng.below(4), _ => 1 + rng.below(size / groups) * groups + symbol % groups)
  })
}

fn main() {
  measure("Fibonacci", [[0, 1], [0]], 3)
  for size in [1000, 1_000_000] { measure("Thue-Morse", [[0, 1], [1, 0]], size) }
  measure("A -> AA", [[0, 0]], 1_000_000)
  for size in [3, 1000, 10_000] { measure("Linear", [[0, 1], [1]], size) }
  measure("Quadratic", [[0, 1], [1, 2], [2]], 2, from: 3)
  measure("Quadratic", [[0, 1], [1, 2], [2]], 1000)
  measure("Degree 199", List.filled_by(200, n => if n < 199 { [n, n + 1] } else { [n] }), 3)
  measure("Linear, on a cycle of 999 symbols", fed_cycles([999]), 3, limit: 1000)
  for size in [4, 100] { measure("1,000 random rules", random_rules(1000, 1), size) }
  measure("200 random rules in two groups", random_rules(200, 2), 4)
  measure("Five cycles side by side", fed_cycles([3, 5, 7, 11, 13]), 5, limit: 100)

  tune = List.filled_by(10_000, at => 1 + at % 2)
  measure("A tune of 10,000", [[0].list() + tune, [1], [2]], 2)

  // This is F -> FF+[+F-F-F]-[-F+F+F].
  bush: List<Int> = [0, 0, 1, 3, 1, 0, 2, 0, 2, 0, 4, 2, 3, 2, 0, 1, 0, 1, 0, 4]
  measure("The bush", [bush, [1], [2], [3], [4]], 20_000)

  measure("Thue-Morse on 128 symbols", thue_morse_on(128), 2000)
}
