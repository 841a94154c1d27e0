// `prune` panics unless the walk's last step yielded a node, since it would prune the wrong one.
import sim
import tasks
import walks { DepthFirst }
import ./any_walk { Strategy, Unavailable, Walk }

// Prunes a copy of the walk.
fn prune_panics(walk: Walk<Int>) -> Bool {
  sim.allow_panics(1)
  tasks.isolated(() => {
    var pruned = copy walk
    pruned.prune()
  }) catch stop {
    return stop.reason is :panic
  }

  false
}

test "prune panics before the first node, and after the last" {
  var walk = Walk.new(each(Strategy.all), [0])
  expect prune_panics(walk)
  expect walk.next(_ => []) is not none and not prune_panics(walk)
  expect walk.next(_ => []) is none and prune_panics(walk)
}

test "prune panics after a call that failed, until a node is yielded" {
  var walk = Walk.new(each(Strategy.all), [0])
  expect walk.next(_ => [1])?.node == 0
  expect walk.next(_ => fail Unavailable {}) fails Unavailable { .. }
  expect prune_panics(walk)
  expect walk.next(_ => [1])?.node == 1 and not prune_panics(walk)
}

test "prune panics after every event but a visit" {
  var walk = DepthFirst.new([0]), panics = List<Bool>()
  while walk.next_event(_ => [1]) is not none { panics.push(prune_panics(:depth_first(walk))) }

  // The events are visit 0, a tree edge, visit 1, a back edge, finish 1 and finish 0.
  expect panics == [false, true, false, true, true, true]
}

test "pruning a node twice is the same as pruning it once" {
  var walk = Walk.new(each(Strategy.all), [0, 5])
  expect walk.next(n => [n + 1])?.node == 0
  walk.prune()
  walk.prune()
  expect walk.next(n => [n + 1])?.node == 5 and walk.next(n => [n + 1])?.node == 6
}
