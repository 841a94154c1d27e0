import walks { BreadthFirst, Visit }
import ./any_walk { Unavailable, walk_to_end }
import ./model { Graph, Node, Search }

test "nodes come level by level, in the order that they were listed" {
  graph = Graph { edges: [(0, 2), (0, 1), (1, 3), (2, 4), (2, 0), (4, 3), (5, 0)] }
  found = walk_to_end(:breadth_first, Search { graph, roots: [0] }).depths()
  expect found == [(0, 0), (2, 1), (1, 1), (4, 2), (3, 2)]
}

test "its order and its paths are those of a search with a queue" (search: Search) {
  var walk = BreadthFirst.new(search.starts(), search.depth_limit()), paths = List<List<Int>>()
  while walk.next(node => search.graph.successors(node)) is some(visit) {
    paths.push(try walk.path_to(visit.node))
    if search.prunes(visit.node) { walk.prune() }
  }

  expect paths == search.queued_paths()
}

test "each reachable node is yielded once, nearest first" (graph: Graph, roots: List<Node>) {
  starts = roots.map(root => Int(root))
  found = walk_to_end(:breadth_first, Search { graph, roots }).visits
  distances = graph.distances(starts)
  expect found.size == distances.size
  expect Map.of(found, visit => (visit.node, Int(visit.depth))) == distances
  expect found.map(visit => visit.depth).is_sorted()
}

test "the nodes that have been yielded have paths, and no others" (graph: Graph, start: Node) {
  var walk = BreadthFirst<Int>.new([start]), depths = Map<Int, Int>()
  expect walk.path_to(start) is none
  while walk.next(node => graph.successors(node)) is some(visit) {
    depths[visit.node] = visit.depth
    for node in 0..8 {
      if depths.get(node) is some(depth) {
        expect graph.is_path(try walk.path_to(node), [start], node, depth)
      } else {
        expect walk.path_to(node) is none
      }
    }
  }
}

test "limits and pruning cut off just what lies behind them" (search: Search) {
  log = walk_to_end(:breadth_first, search)
  expect log.visits.size == search.distances().size
  expect Map.of_pairs(log.depths()) == search.distances()
  expect log.asked == log.expanded(search)
}

test "a limit of 0 yields the starts, and asks nothing" {
  var walk = BreadthFirst.new([7], limit: 0)
  expect walk.next(_ => fail Unavailable {}) == Visit { node: 7, depth: 0 }
  expect walk.next(_ => fail Unavailable {}) is none
}

test "only a node that has just been yielded can be pruned" {
  var walk = BreadthFirst.new([0])
  expect not walk.can_prune()
  expect walk.next(_ => []) is not none and walk.can_prune()
  expect walk.next(_ => fail Unavailable {}) fails Unavailable { .. }
  expect not walk.can_prune()
  expect walk.next(_ => []) is none and not walk.can_prune()
}
