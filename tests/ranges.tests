// A number that's out of range panics, and one at either end of its range doesn't.
import sim
import tasks
import walks { CheapestFirst, Step }
import ./any_walk { Strategy, Walk }

// How many nodes of the chain 0, 1, 2 a walk yields, or none if it panics.
fn count_within(strategy: Strategy, limit: Int) -> Int? {
  sim.allow_panics(1)
  tasks.isolated(() => {
    var walk = Walk.new(strategy, [0], limit), count = 0
    while walk.next(n => if n < 2 { [n + 1] } else { [] }) is not none { count += 1 }
    count
  }) catch stop {
    expect stop.reason is :panic
    return none
  }
}

test "a limit is from 0 to 2^56" {
  strategy = each(Strategy.breadth_first, :depth_first, :iterative_deepening)
  expect count_within(strategy, 0) == 1 and count_within(strategy, 1 << 56) == 3
  expect count_within(strategy, -1) is none and count_within(strategy, (1 << 56) + 1) is none
}

fn is_accepted(cost: Int = 0, budget: Int = 0, estimate: Int = 0, new_budget: Int = 0) -> Bool {
  sim.allow_panics(1)
  tasks.isolated(() => {
    var walk = CheapestFirst<Int, Bool>.new([0], budget)
    while walk.next(_ => [Step { target: 1, cost, move: true }], _ => estimate) is not none {}
    _ = walk.set_budget(new_budget)
  }) catch stop {
    expect stop.reason is :panic
    return false
  }

  true
}

test "a cost is from 0 to 4,294,967,295" {
  expect is_accepted(cost: 0) and is_accepted(cost: 4_294_967_295)
  expect not is_accepted(cost: -1) and not is_accepted(cost: 4_294_967_296)
}

test "a budget is from 0 to 2^56" {
  expect is_accepted(budget: 0) and is_accepted(budget: 1 << 56)
  expect not is_accepted(budget: -1) and not is_accepted(budget: (1 << 56) + 1)
}

test "a new budget has the same range as the first" {
  expect is_accepted(new_budget: 0) and is_accepted(new_budget: 1 << 56)
  expect not is_accepted(new_budget: -1) and not is_accepted(new_budget: (1 << 56) + 1)
}

test "an estimate has the same range as a cost" {
  expect is_accepted(estimate: 0) and is_accepted(estimate: 4_294_967_295)
  expect not is_accepted(estimate: -1) and not is_accepted(estimate: 4_294_967_296)
}
