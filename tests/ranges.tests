// A number that's out of range panics, and one at either end of its range doesn't.
import sim
import tasks
import ./any_walk { Strategy, Walk }

// How many nodes of the chain 0, 1, 2 a walk yields, or none if it panics.
fn count_within(strategy: Strategy, limit: Int) -> Int? {
  sim.allow_panics(1)
  tasks.isolated(() => {
    var walk = Walk.new(strategy, [0], limit), count = 0
    while walk.next(n => if n < 2 { [n + 1] } else { [] }) is not none { count += 1 }
    count
  }) catch stop {
    expect stop.reason is :panic
    return none
  }
}

test "a limit is from 0 to 2^56" {
  strategy = each(Strategy.breadth_first, :depth_first, :iterative_deepening)
  expect count_within(strategy, 0) == 1 and count_within(strategy, 1 << 56) == 3
  expect count_within(strategy, -1) is none and count_within(strategy, (1 << 56) + 1) is none
}
