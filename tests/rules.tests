import substitution { PatternError, RangeError, RuleError, Rules, WordError, char_rules }

test "symbols keep the order of their rules" {
  expect char_rules([('é', "éB"), ('B', "")]).symbols() == ['é', 'B']
  expect Rules<Text>.new([("mi", ["do", "mi"]), ("do", ["mi"])]).symbols() == ["mi", "do"]
  expect Rules<Int>.new([]).symbols().is_empty()
}

test "a symbol needs exactly one rule" {
  expect char_rules([('A', "AB")]) fails :missing_rule(0, 1)
  expect char_rules([('A', "A"), ('A', "A")]) fails :duplicate_rule(1)
}

test "a refusal says where the symbol is" {
  message = "{char_rules([('A', "AB")]).symbols()}" catch e { "{e}" }
  expect message == "the symbol at index 1 of the replacement in rules[0] has no rule"
}

data Note { pitch: Text, beats: Int }

test "a symbol can be a record" {
  long = Note { pitch: "C", beats: 2 }
  short = Note { pitch: "C", beats: 1 }
  word = Rules<Note>.new([(long, [long, short]), (short, [long])]).infinite_word(long)
  expect word.slice(0, 4) == [long, short, long, long]
  expect word.count(short, 0, 13) == 5
  expect word.fragments(2) == [[long, long], [long, short], [short, long]]
}

test "each failure says what went wrong" {
  expect "{RuleError.duplicate_rule(2)}" == "rules[2] is a second rule for its symbol"
  expect "{PatternError.empty_pattern}" == "a pattern needs at least one symbol"
  expect WordError.all.map(error => "{error}") == [
    "a starting symbol has no rule",
    "a generation can't be negative",
    "the start's replacement doesn't begin with the start",
    "the generations stop growing",
  ]

  expect RangeError.all.map(error => "{error}") == [
    "the position or range isn't inside the word",
    "the answer has more symbols than a list can hold",
  ]
}
