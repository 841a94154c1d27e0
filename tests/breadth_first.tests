import walks { BreadthFirst, Visit }
import ./model { Graph, Node, Search }

data Unavailable {}

fn visits(graph: Graph, starts: [Int]) -> List<Visit<Int>> {
  var walk = BreadthFirst.new(starts), found = List<Visit<Int>>()
  while walk.next(node => graph.successors(node)) is some(visit) { found.push(visit) }
  found
}

test "nodes come level by level, in the order that they were listed" {
  graph = Graph { edges: [(0, 2), (0, 1), (1, 3), (2, 4), (2, 0), (4, 3), (5, 0)] }
  found = visits(graph, [0]).map(visit => (visit.node, visit.depth))
  expect found == [(0, 0), (2, 1), (1, 1), (4, 2), (3, 2)]
}

test "starts come in the order that they were listed, and so do their successors" {
  graph = Graph { edges: [(0, 3), (1, 4), (2, 5), (0, 5)] }
  expect visits(graph, [2, 0, 2, 1]).map(visit => visit.node) == [2, 0, 1, 5, 3, 4]
}

test "its order and its paths are those of a search with a queue" (search: Search) {
  var walk = BreadthFirst.new(search.starts(), search.depth_limit()), paths = List<List<Int>>()
  while walk.next(node => search.graph.successors(node)) is some(visit) {
    paths.push(try walk.path_to(visit.node))
    if search.prunes(visit.node) { walk.prune() }
  }

  expect paths == search.queued_paths()
}

test "each reachable node is yielded once, nearest first" (graph: Graph, roots: List<Node>) {
  starts = roots.map(root => Int(root))
  found = visits(graph, starts)
  distances = graph.distances(starts)
  expect found.size == distances.size
  expect Map.of(found, visit => (visit.node, Int(visit.depth))) == distances
  expect found.map(visit => visit.depth).is_sorted()
}

test "an endless graph is only asked about as far as it's walked" {
  var walk = BreadthFirst.new([1]), asked = List<Int>(), found = List<Int>()
  for _ in 0..5 {
    visit = try walk.next(node => {
      asked.push(node)
      [2 * node, 2 * node + 1]
    })

    found.push(visit.node)
  }

  expect found == [1, 2, 3, 4, 5] and asked == [1, 2]
}

test "a walk carries on from where its successor function failed" {
  var walk = BreadthFirst<Text>.new(["a"])
  expect walk.next(_ => fail Unavailable {})?.node == "a"
  expect walk.next(_ => fail Unavailable {}) fails Unavailable {}
  expect walk.next(node => ["{node}b"])?.node == "ab"
}

test "the nodes that have been yielded have paths, and no others" (graph: Graph, start: Node) {
  var walk = BreadthFirst<Int>.new([start]), depths = Map<Int, Int>()
  expect walk.path_to(start) is none
  while walk.next(node => graph.successors(node)) is some(visit) {
    depths[visit.node] = visit.depth
    for node in 0..8 {
      if depths.get(node) is some(depth) {
        expect graph.is_path(try walk.path_to(node), [start], node, depth)
      } else {
        expect walk.path_to(node) is none
      }
    }
  }
}

test "a path of 200,000 edges doesn't overflow the stack" {
  var walk = BreadthFirst.new([0])
  while walk.next(n => if n < 200_000 { [n + 1] } else { [] }) is not none {}
  expect walk.path_to(200_000) == List.filled_by(200_001, n => n)
}

test "limits and pruning cut off just what lies behind them" (search: Search) {
  var walk = BreadthFirst.new(search.starts(), search.depth_limit())
  var found = List<Visit<Int>>(), asked = List<Int>()
  while walk.next(node => {
    asked.push(node)
    search.graph.successors(node)
  }) is some(visit) {
    found.push(visit)
    if search.prunes(visit.node) { walk.prune() }
  }

  expect found.size == search.distances().size
  expect Map.of(found, visit => (visit.node, Int(visit.depth))) == search.distances()

  expanded = found.filter(visit => search.expands(visit.node, visit.depth))
  expect asked == expanded.map(visit => visit.node)
}

test "a limit of 0 yields the starts, and asks nothing" {
  var walk = BreadthFirst.new([7], limit: 0)
  expect walk.next(_ => fail Unavailable {}) == Visit { node: 7, depth: 0 }
  expect walk.next(_ => fail Unavailable {}) is none
}

test "only a node that has just been yielded can be pruned" {
  var walk = BreadthFirst.new([0])
  expect not walk.can_prune()
  expect walk.next(_ => []) is not none and walk.can_prune()
  expect walk.next(_ => fail Unavailable {}) fails Unavailable {}
  expect not walk.can_prune()
  expect walk.next(_ => []) is none and not walk.can_prune()
}
