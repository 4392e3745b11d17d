// A tour of the package, for a test author, a composer and a puzzle setter.

import substitution { Rules, char_rules }

const far = 1_000_000_000_000_000_000

fn show_fibonacci() {
  rules = char_rules([('A', "AB"), ('B', "A")])
  word = rules.infinite_word('A')
  Console.print("The Fibonacci word begins {Text.from_chars(word.slice(0, 21))}.")
  Console.print("From position 10^18 it reads {Text.from_chars(word.slice(far, far + 21))}.")
  Console.print("Before that it has {word.count('B', 0, far).with_commas()} Bs.")
  fragments = word.fragments(4).map(fragment => Text.from_chars(fragment))
  Console.print("Its only fragments of four are {fragments.join(", ")}.")

  for generation in [90, 91] {
    length = match rules.generation('A', generation).length() {
      :exactly(size) => "{size.with_commas()} symbols long"
      :too_large => "too long for an Int to measure"
      :infinite => "infinite"
    }

    Console.print("Generation {generation} is {length}.")
  }
}

fn show_melody() {
  rules = Rules<Text>.new([("do", ["do", "mi"]), ("mi", ["do", "sol"]), ("sol", ["do"])])
  melody = rules.infinite_word("do")
  Console.print("A distant bar of a melody goes {melody.slice(far, far + 8).join(" ")}.")
  for note, count in melody.counts(far, far + 1000) {
    Console.print("The 1,000 notes from there have {note} {count} times.")
  }
}

// The gaps between the bars grow by one dot each time.
fn show_puzzle() {
  rules = char_rules([('>', ">|"), ('|', "|."), ('.', ".")])
  word = rules.infinite_word('>')
  Console.print("A slow word begins {Text.from_chars(word.slice(0, 22))}")
  Console.print("Its first 10^18 symbols have {word.count('|', 0, far).with_commas()} bars.")
  for symbol in rules.symbols() {
    if rules.growth(symbol) is some(growth) { Console.print("The growth of {symbol} is {growth}.") }
  }

  _ = rules.infinite_word('.') catch e { Console.print("A dot has no infinite word: {e}.") }
}

fn main() {
  show_fibonacci()
  show_melody()
  show_puzzle()
}
