// One interface to the four walks, and the tests of what they have in common.
import walks { BreadthFirst, CheapestFirst, DepthFirst, IterativeDeepening, Step, Visit }
import ./model { Graph, Search }

// What a test's successor function fails with. It may say which node it was asked about.
pub data Unavailable { node: Int? = none }

pub type Strategy = breadth_first | depth_first | iterative_deepening | cheapest_first

pub type Walk<N: Key + Copy + Owned> =
  | breadth_first(BreadthFirst<N>)
  | depth_first(DepthFirst<N>)
  | iterative_deepening(IterativeDeepening<N>)
  // Each edge costs 1, so its budget acts as a limit.
  | cheapest_first(CheapestFirst<N, Bool>)

pub fn Walk.new(strategy: Strategy, starts: [N], limit: Size? = none) -> Walk<N> {
  match strategy {
    :breadth_first => :breadth_first(BreadthFirst.new(starts, limit))
    :depth_first => :depth_first(DepthFirst.new(starts, limit))
    :iterative_deepening => :iterative_deepening(IterativeDeepening.new(starts, limit))
    :cheapest_first => :cheapest_first(CheapestFirst.new(starts, budget: limit))
  }
}

pub fn Walk.next<N: Key + Copy + Owned, E>(
  edit self,
  successors: fn(N) -> List<N> fails E,
) -> Visit<N>? fails E {
  match edit self {
    :breadth_first(walk) => walk.next(successors)
    :depth_first(walk) => walk.next(successors)
    :iterative_deepening(walk) => walk.next(successors)
    :cheapest_first(walk) => {
      arrival = try walk.next(node => {
        successors(node).map(target => Step { target, cost: 1, move: true })
      })

      Visit { node: arrival.node, depth: arrival.depth }
    }
  }
}

pub fn Walk.can_prune(self) -> Bool {
  match self {
    :breadth_first(walk) => walk.can_prune()
    :depth_first(walk) => walk.can_prune()
    :iterative_deepening(walk) => walk.can_prune()
    :cheapest_first(walk) => walk.can_prune()
  }
}

pub fn Walk.prune(edit self) {
  match edit self {
    :breadth_first(walk) => walk.prune()
    :depth_first(walk) => walk.prune()
    :iterative_deepening(walk) => walk.prune()
    :cheapest_first(walk) => walk.prune()
  }
}

pub fn Walk.path_to(self, node: N) -> List<N>? {
  match self {
    :breadth_first(walk) => walk.path_to(node)
    :depth_first(walk) => walk.path_to(node)
    :iterative_deepening(walk) => walk.path_to(node)
    :cheapest_first(walk) => walk.path_to(node)
  }
}

// A walk that's over, what it yielded, and the nodes that it asked about, in order.
pub data Log { walk: Walk<Int>, visits: List<Visit<Int>>, asked: List<Int> }

pub fn walk_to_end(strategy: Strategy, search: Search) -> Log {
  var walk = Walk.new(strategy, search.starts(), search.depth_limit())
  var visits = List<Visit<Int>>(), asked = List<Int>()
  while walk.next(node => {
    asked.push(node)
    search.graph.successors(node)
  }) is some(visit) {
    visits.push(visit)
    if search.prunes(visit.node) { walk.prune() }
  }

  Log { walk, visits, asked }
}

pub fn Log.nodes(self) -> List<Int> { @visits.map(visit => visit.node) }

pub fn Log.depths(self) -> List<(Int, Int)> { @visits.map(visit => (visit.node, Int(visit.depth))) }

// The nodes that the walk should have asked about, in the order that it yielded them.
pub fn Log.expanded(self, search: Search) -> List<Int> {
  @visits.filter(visit => search.expands(visit.node, visit.depth)).map(visit => visit.node)
}

pub fn Log.has_real_paths(self, search: Search) -> Bool {
  @visits.all(visit => {
    @walk.path_to(visit.node) is some(path)
      and search.graph.is_path(path, search.starts(), visit.node, visit.depth)
  })
}

test "starts come in the order that they were listed, and so do their successors" {
  strategy = each(Strategy.all)
  search = Search { graph: Graph { edges: [(0, 3), (1, 4), (2, 5), (0, 5)] }, roots: [2, 0, 2, 1] }
  expect walk_to_end(strategy, search).nodes()
    == if strategy is :depth_first { [2, 5, 0, 3, 1, 4] } else { [2, 0, 1, 5, 3, 4] }
}

test "a walk carries on from where its successor function failed" {
  var walk = Walk<Text>.new(each(Strategy.all), ["a"])
  expect walk.next(_ => fail Unavailable {})?.node == "a" and walk.can_prune()
  expect walk.next(_ => fail Unavailable {}) fails Unavailable { .. }
  expect not walk.can_prune()
  expect walk.next(node => ["{node}b"])?.node == "ab"
}

// Iterative deepening needs a head start to get this deep, so its test is in src/.
test "a path of 200,000 edges doesn't overflow the stack" {
  var walk = Walk.new(each(Strategy.breadth_first, :depth_first, :cheapest_first), [0])
  while walk.next(n => if n < 200_000 { [n + 1] } else { [] }) is not none {}
  expect walk.path_to(200_000) == List.filled_by(200_001, n => n)
}

// 1 leads to none, which leads back to 1.
pub fn through_none(node: Int?) -> List<Int?> {
  if node is none { [1] } else { [none] }
}

test "a node can be an optional that's none" {
  var walk = Walk<Int?>.new(each(Strategy.all), [1])
  expect walk.next(through_none) == Visit<Int?> { node: 1, depth: 0 }
  expect walk.next(through_none) == Visit<Int?> { node: none, depth: 1 }
  expect walk.next(through_none) is none
  expect (try walk.path_to(none)) == [1, none]
}
