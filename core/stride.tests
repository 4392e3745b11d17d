import ./plan { plan_of }
import ../tests/model { drawn_pattern, generations, random_rules }

fn levels_of(plan: Plan, last: Int) -> List<Level> {
  var levels: List<Level> = [Level.first(plan)]
  for generation in 0..last { levels.push(levels[generation].next(plan)) }
  levels
}

test "a stride reaches the level that single generations do" (seed: u64) {
  plain = random_rules(seed)
  plan = plan_of(plain, drawn_pattern(generations(plain, 0, 20), seed))
  levels = levels_of(plan, 300)
  floor = each(0, 3, 150)
  var stride = Stride.first(plan, levels[floor])
  for power in 0..8 {
    for from in floor..floor + 5 {
      expect stride.level_after(levels[from], plan) == levels[from + (1 << power)]
    }

    stride = stride.doubled(plan)
  }
}

// The Fibonacci word has countless matches of 0 1, and none of 1 1.
test "a symbol whose extent has stopped changing stays as it is" {
  plan = plan_of([[0, 1], [0]], [each(0, 1), 1])
  stride = Stride.first(plan, levels_of(plan, 100)[100]).doubled(plan)
  expect stride.mixes[0] == [Share { part: :symbol(0), times: 1 }]
}
