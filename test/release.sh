#!/bin/sh
# Does what a user does: adds the package to a new project, releases a program and runs it. The
# package's own proofs can't stand in for this, since a user's release does some of them again.
set -eu

package=$PWD
projects=$(mktemp -d)
trap 'rm -rf "$projects"' EXIT

# Shows a command's output, and stops the script, only if the command fails.
quietly() {
  "$@" > "$projects/log" 2>&1 || {
    echo "$name: \`$*\` exited with $?"
    cat "$projects/log"
    exit 1
  }
}

# Releases the program that's on standard input, in a project of its own.
release() {
  name=$1
  cd "$projects"
  quietly stet new "$name" tool empty
  cd "$name"
  cat > src/main.stet
  quietly stet add "$package" local/substitution
  quietly stet release
}

# The program that was last released has to print just these lines.
prints() {
  quietly out/main
  printf '%s\n' "$@" | diff - "$projects/log" || {
    echo "$name: wrong answers"
    exit 1
  }
}

# Prints README.md's example with this number.
example() {
  awk -v wanted="$1" '/^```$/ && inside { exit } inside; /^```stet$/ { inside = ++seen == wanted }' \
    "$package/README.md"
}

release readme <<END
$(example 1)
END
prints AABABAABAA 381966011250105152 'AA AB BA' 'exactly(144)'

release search <<END
$(example 2)
END
prints 381966011250105151 '[0, 3, 5]' 'The trillionth B is at 2618033988748.' no_match

release snowflake <<END
$(example 3)
END
prints F-F++F-F++F-F++F-F++F-F++F-F 'exactly(7696581394432)' '3298534883328 sides'

# A new case in any of these types would stop this program from compiling.
release failures <<'END'
import local/substitution { char_rules }

fn main() {
  rules = char_rules([('A', "AB"), ('B', "A")])
  word = rules.infinite_word('A') catch error {
    match error {
      :unknown_start | :negative_generation | :not_a_prefix | :stops_growing => return
    }
  }

  _ = word.slice(5, 4) catch error {
    match error {
      :out_of_range => Console.print("out of range")
      :too_many_symbols => Console.print("too many")
    }
  }
}
END
prints 'out of range'

release records <<'END'
import local/substitution { Rules }

data Note { pitch: Int, beats: Int }

fn main() {
  a = Note { pitch: 60, beats: 1 }
  b = Note { pitch: 62, beats: 2 }
  rules = Rules<Note>.new([(a, [a, b]), (b, [a])])
  word = rules.infinite_word(a)
  far = 1_000_000_000_000_000_000
  Console.print("{word.slice(far, far + 3).map(note => (note.pitch, note.beats))}")
  Console.print("{word.count(b, 0, far)}")
  if rules.growth(a) is some(growth) { Console.print("{growth}") }
}
END
prints '[(60, 1), (60, 1), (62, 2)]' 381966011250105152 exponential

release choices <<'END'
import local/substitution { Rules }

type Move = left | right | forward

fn main() {
  rules = Rules<Move>.new([(:left, [:left, :right]), (:right, [:forward]), (:forward, [:left])])
  word = rules.infinite_word(:left)
  for move, count in word.counts(0, 10) { Console.print("{count} {move}") }
  Console.print("{word.fragments(2)}")
}
END
prints '5 left' '3 right' '2 forward' \
  '[[left, left], [left, right], [right, left], [right, forward], [forward, left]]'

release bytes <<'END'
import local/substitution { Rules }

fn main() {
  word = Rules<u8>.new([(0, [0, 1]), (1, [1, 0])]).infinite_word(0)
  far = 1_000_000_000_000_000_000
  Console.print("{word.slice(far, far + 8).map(byte => Int(byte))}")
  Console.print("{word.fragments(3).size}")
}
END
prints '[0, 1, 1, 0, 1, 0, 0, 1]' 6

release numbers <<'END'
import local/substitution { Rules }

fn main() {
  rules = Rules<Int>.new([(0, [0, 1]), (1, [1, 0])])
  for generation in [62, 63] { Console.print("{rules.generation(0, generation).length()}") }
}
END
prints 'exactly(4611686018427387904)' too_large

release texts <<'END'
import local/substitution { Rules }

fn main() {
  word = Rules<Text>.new([("do", ["do", "re"]), ("re", ["do"])]).generation("do", 4)
  Console.print("{word.length()}")
  Console.print(word.slice(0, 8).join(" "))
  Console.print(word.at(8) catch :out_of_range { "out of range" })
}
END
prints 'exactly(8)' 'do re do do re do re do' 'out of range'

release refusal <<'END'
import local/substitution { char_rules }

fn main() {
  _ = char_rules([('A', "AB")]) catch error { Console.print("{error}") }
}
END
prints 'the symbol at index 1 of the replacement in rules[0] has no rule'

# Every call, on each kind of type that can be a Map's key.
release symbols <<'END'
import local/substitution { Rules }

data Record { number: Int, name: Text }
type Private { number: Int }
type Choice = first | second
type Tree = leaf(Int) | node(List<Tree>)
type Digit = Int where 0 <= it <= 9
type Name = distinct Text

Private is Equal

fn confirm(is_right: Bool, what: Str) {
  if not is_right { panic("wrong: {what}") }
}

// Asks about the Fibonacci word, written in a and b.
fn ask<S: Key + Copy + Owned>(a: S, b: S) {
  rules = Rules<S>.new([(a, [a, b]), (b, [a])])
  confirm(rules.symbols() == [a, b], "symbols")
  confirm(rules.growth(a) == :exponential, "growth")
  confirm(rules.generation(a, 10).length() == :exactly(144), "length")

  words = [
    rules.generation(a, 10),
    rules.infinite_word(a),
    rules.generation_from([a, b], 9),
    rules.infinite_word_from([a, b]),
  ]

  for word in words {
    confirm(word.at(4) == b, "at")
    confirm(word.slice(1, 5) == [b, a, a, b], "slice")
    confirm(word.count(b, 0, 13) == 5, "count")
    confirm(word.counts(0, 13).get(a) == 8, "counts")
    confirm(word.fragments(2) == [[a, a], [a, b], [b, a]], "fragments")
    confirm(word.count_matches([a, b, a], 0, 13) == 4, "count_matches")
    confirm(word.matches([a, b, a], 0, 13, 3) == [0, 3, 5], "matches")
    confirm(word.next_match([a, b, a], 1, skip: 2) == :at(8), "next_match")
  }
}

fn main() {
  ask<Char>('a', 'b')
  ask<Int>(0, 1)
  ask<u8>(0, 1)
  ask<i128>(0, 1)
  ask<Digit>(0, 1)
  ask<Duration>(1s, 2s)
  ask<Bool>(true, false)
  ask<Text>("a", "b")
  ask<Name>("a", "b")
  ask<Int?>(none, 1)
  ask<(Int, Text)>((0, "a"), (0, "b"))
  ask<[u8; 2]>([0, 1], [1, 0])
  ask<List<Int>>([], [0])
  ask(Box.of(0), Box.of(1))
  ask(Frozen.of(0), Frozen.of(1))
  ask(Record { number: 0, name: "a" }, Record { number: 0, name: "b" })
  ask(Private { number: 0 }, Private { number: 1 })
  ask<Choice>(:first, :second)
  ask<Tree>(:leaf(0), :node([:leaf(0)]))
  Console.print("all right")
}
END
prints 'all right'

# No list of types has every user's. So their release may only have to prove claims in core/, which
# never sees their type. The first search fails if stet changes how it lists those claims.
quietly stet prove -v
cp "$projects/log" claims
quietly grep '^deps/local.substitution/core/.*: proved' claims
if grep '^deps/' claims | grep -v '^deps/local.substitution/core/'; then
  echo "a user's release has to prove those claims for their own type of symbol"
  exit 1
fi

# The prover finds it hard to reason about a Set of these.
release one_case <<'END'
import local/substitution { Rules }

type Sound = pitch(Int)

fn main() {
  low = Sound.pitch(60)
  high = Sound.pitch(62)
  rules = Rules<Sound>.new([(low, [low, high]), (high, [low])])
  word = rules.infinite_word(low)
  Console.print("{word.slice(0, 3)}")
  Console.print("{word.count_matches([high], 0, 5)} {word.matches([high], 0, 5, 9)}")
  Console.print("{word.next_match([low, low], 0)}")
  Console.print("{rules.generation_from([high, high], 3).length()}")
  Console.print("{rules.infinite_word_from([low, high]).length()}")
}
END
prints '[pitch(60), pitch(62), pitch(60)]' '2 [1, 4]' 'at(2)' 'exactly(6)' infinite
