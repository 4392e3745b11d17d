import big { Nat }
import substitution { Growth, char_rules }
import ./model { exact_lengths, random_rules }
import ../support/samples { Plain, rules_of }

test "each kind of growth is told apart" {
  rules = char_rules([
    ('E', "EF"),
    ('F', "E"),
    ('Q', "QL"),
    ('L', "BL"),
    ('B', "MBM"),
    ('M', "NN"),
    ('N', ""),
  ])

  expect rules.growth('E') == :exponential and rules.growth('F') == :exponential
  expect rules.growth('Q') == :polynomial(2) and rules.growth('L') == :polynomial(1)
  expect rules.growth('B') == :bounded
  expect rules.growth('M') == :vanishes(2) and rules.growth('N') == :vanishes(1)
  expect rules.growth('?') is none
}

test "two cycles side by side don't add up to a higher degree" {
  expect char_rules([('A', "BC"), ('B', "B"), ('C', "C")]).growth('A') == :bounded
}

test "a symbol that comes back twice is exponential, however long that takes" {
  expect char_rules([('A', "B"), ('B', "C"), ('C', "AA")]).growth('B') == :exponential
}

// Reads a symbol's growth off its lengths. Between generations 600 and 1200, a polynomial of degree
// d grows about 2^d times, and an exponential of six symbols at least 2^100 times.
fn measured_growth(lengths: [List<Nat>], symbol: Int) -> Growth {
  if lengths.find_where(row => row[symbol].is_zero()) is some(generation) {
    return :vanishes(generation)
  }

  early = lengths[600][symbol]
  late = lengths[1200][symbol]
  if late.bit_length() - early.bit_length() > 50 { return :exponential }
  ratio = (late.to_integer().divide_to_float(early.to_integer()) else panic("it isn't empty"))
  degree = ratio.log2().round().to_int() else panic("the ratio is small")
  if degree == 0 { :bounded } else { :polynomial(degree) }
}

test "the class matches the lengths that are measured" {
  var seen = List<Growth>()
  for seed in 0..400 {
    plain = random_rules(u64(seed))
    rules = rules_of(plain)
    lengths = exact_lengths(plain, 1200)
    for symbol in 0..plain.size {
      measured = measured_growth(lengths, symbol)
      expect rules.growth(symbol) == measured
      seen.push_unique(measured)
    }
  }

  // The random rules, which other tests use too, cover every class.
  expect seen.has(:vanishes(3)) and seen.has(:bounded) and seen.has(:exponential)
  expect seen.has(:polynomial(1)) and seen.has(:polynomial(3))
}

// The cycles have 1, 2, 3 and more symbols, and the last symbol of each feeds the next cycle.
test "each cycle on a long path adds 1 to the degree, unless one of them doubles" {
  cycles = 40
  doubling = each(none, some(0), some(17), some(cycles - 1))
  var plain: Plain = [], firsts = List<Int>()
  for cycle in 0..cycles {
    first = plain.size
    firsts.push(first)
    for phase in 1..=cycle { plain.push([first + phase]) }
    var last: List<Int> = [first]
    if cycle == doubling { last.push(first + cycle / 2) }
    if cycle < cycles - 1 { last.insert(cycle % 2, first + cycle + 1) }
    plain.push(last)
  }

  rules = rules_of(plain)
  for cycle, first in firsts {
    degree = cycles - 1 - cycle
    expected: Growth = if doubling is some(at) and cycle <= at {
      :exponential
    } else if degree == 0 {
      :bounded
    } else {
      :polynomial(degree)
    }

    for symbol in first..=first + cycle { expect rules.growth(symbol) == expected }
  }
}

test "one extra child makes a cycle of 50,000 symbols exponential" {
  size = 50_000
  var plain = List.filled_by(size, symbol => [(symbol + 1) % size].list())
  expect rules_of(plain).growth(0) == :bounded
  plain[size / 2].push(7)
  expect rules_of(plain).growth(0) == :exponential
}
