import ./grammar { grammar_of, ids }
import ./growth { classify }
import ../support/samples { Plain }

pub fn plan_of(plain: Plain, pattern: [Int], scope: Scope = :all, start: [Int] = [0]) -> Plan {
  grammar = grammar_of(plain)
  Plan.new(grammar, classify(grammar), ids(start), ids(pattern), scope)
}

test "a plan leaves out the seams that no match crosses" {
  plan = plan_of([[0, 1], [1, 2], [2]], [2, 1])
  expect plan.rules[0] == [:symbol(0), :seam(0, 0), :symbol(1)]
  expect plan.rules[1] == [:symbol(1), :symbol(2)]
}

test "seams that are alike share a part" {
  plan = plan_of([[0, 1, 2, 1, 2], [1], [2]], [1, 2])
  expect plan.seams.size == 1 and plan.rules[0].count(part => part == :seam(0, 0)) == 2
}

test "the seams of a start are only followed in the generation that's asked for" {
  generation = each(0, 1, Int.max_value())
  plan = plan_of([[0], [1]], [0, 1], :only(generation), [0, 1, 1])
  expect plan.start == [:symbol(0), :seam(0, 0), :symbol(1), :symbol(1)]
  expect plan.seams[0].first == generation and plan.seams[0].crossings == [[1]]
}
