// Times words that start from a long list.

import substitution { Rules, Word }
import ../support/samples { far }
import ../support/timing { timed }

fn measure<E>(name: Str, pattern_sizes: [Int], make: fn() -> Word<Int> fails E) {
  Console.print(name)
  timed("make the word", () => make().at(0))
  word = make()
  end = if word.length() is :exactly(length) { length } else { far }
  positions = List.filled_by(1000, n => end / 1000 * n)
  timed("read 1,000 positions", () => positions.map(position => word.at(position)).size)
  timed("count 1,000 ranges", () => positions.map(from => word.counts(from, end)).size)
  timed("list fragments of size 10", () => word.fragments(10).size)
  timed("list 100,000 matches", () => {
    word.matches(word.slice(end - 3, end), end / 2, end, 100_000).size
  })

  for size in pattern_sizes {
    pattern = word.slice(end - size, end)
    timed("count a pattern of {size}", () => word.count_matches(pattern, 0, end))
  }
}

// Symbol 0 has to have an infinite word.
fn measure_rules(name: Str, rules: Rules<Int>, size: Int, generation: Int) {
  pattern_sizes = [3, 10_000_000 / size]
  zeros = List.filled(size, 0)
  measure("{name}, generation {generation} of a list of {size}", pattern_sizes, () => {
    rules.generation_from(zeros, generation)
  })

  beginning = rules.infinite_word(0).slice(0, size)
  measure("{name}, the infinite word of a list of {size}", pattern_sizes, () => {
    rules.infinite_word_from(beginning)
  })
}

fn main() {
  for size in [10_000, 1_000_000] {
    measure_rules("Fibonacci", Rules<Int>.new([(0, [0, 1]), (1, [0])]), size, 59)
    measure_rules("Linear", Rules<Int>.new([(0, [0, 1]), (1, [1])]), size, far / size)
  }
}
