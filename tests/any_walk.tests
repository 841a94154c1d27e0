// One interface to the four walks, for the tests of what they have in common.
import walks { BreadthFirst, CheapestFirst, DepthFirst, IterativeDeepening, Step, Visit }

pub type Strategy = breadth_first | depth_first | iterative_deepening | cheapest_first

pub type Walk<N: Key + Copy + Owned> =
  | breadth_first(BreadthFirst<N>)
  | depth_first(DepthFirst<N>)
  | iterative_deepening(IterativeDeepening<N>)
  // Each edge costs 1, so its budget acts as a limit.
  | cheapest_first(CheapestFirst<N, Bool>)

pub fn Walk.new(strategy: Strategy, starts: [N], limit: Size? = none) -> Walk<N> {
  match strategy {
    :breadth_first => :breadth_first(BreadthFirst.new(starts, limit))
    :depth_first => :depth_first(DepthFirst.new(starts, limit))
    :iterative_deepening => :iterative_deepening(IterativeDeepening.new(starts, limit))
    :cheapest_first => :cheapest_first(CheapestFirst.new(starts, budget: limit))
  }
}

pub fn Walk.next<N: Key + Copy + Owned, E>(
  edit self,
  successors: fn(N) -> List<N> fails E,
) -> Visit<N>? fails E {
  match edit self {
    :breadth_first(walk) => walk.next(successors)
    :depth_first(walk) => walk.next(successors)
    :iterative_deepening(walk) => walk.next(successors)
    :cheapest_first(walk) => {
      arrival = try walk.next(node => {
        successors(node).map(target => Step { target, cost: 1, move: true })
      })

      Visit { node: arrival.node, depth: arrival.depth }
    }
  }
}

pub fn Walk.can_prune(self) -> Bool {
  match self {
    :breadth_first(walk) => walk.can_prune()
    :depth_first(walk) => walk.can_prune()
    :iterative_deepening(walk) => walk.can_prune()
    :cheapest_first(walk) => walk.can_prune()
  }
}

pub fn Walk.prune(edit self) {
  match edit self {
    :breadth_first(walk) => walk.prune()
    :depth_first(walk) => walk.prune()
    :iterative_deepening(walk) => walk.prune()
    :cheapest_first(walk) => walk.prune()
  }
}

pub fn Walk.path_to(self, node: N) -> List<N>? {
  match self {
    :breadth_first(walk) => walk.path_to(node)
    :depth_first(walk) => walk.path_to(node)
    :iterative_deepening(walk) => walk.path_to(node)
    :cheapest_first(walk) => walk.path_to(node)
  }
}

// 1 leads to none, which leads back to 1.
pub fn through_none(node: Int?) -> List<Int?> {
  if node is none { [1] } else { [none] }
}

test "a node can be an optional that's none" {
  var walk = Walk<Int?>.new(each(Strategy.all), [1])
  expect walk.next(through_none) == Visit<Int?> { node: 1, depth: 0 }
  expect walk.next(through_none) == Visit<Int?> { node: none, depth: 1 }
  expect walk.next(through_none) is none
  expect (try walk.path_to(none)) == [1, none]
}
