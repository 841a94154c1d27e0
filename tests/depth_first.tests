import walks { DepthFirst, Visit }
import ./model { Graph, Node, Search }

data Unavailable {}

// What the textbook's recursive search does.
data Recursion { visits: List<Visit<Int>> = [], asked: List<Int> = [] }

fn Recursion.of(search: Search) -> Recursion {
  var recursion = Recursion {}
  for start in search.starts() {
    if not recursion.has_seen(start) { recursion.explore(search, start, 0) }
  }

  recursion
}

fn Recursion.has_seen(self, node: Int) -> Bool { @visits.any(visit => visit.node == node) }

fn Recursion.explore(edit self, search: Search, node: Int, depth: Size) {
  @visits.push(Visit { node, depth })
  if search.expands(node, depth) {
    @asked.push(node)
    for target in search.graph.successors(node) {
      if not @has_seen(target) { @explore(search, target, depth + 1) }
    }
  }
}

fn nodes(graph: Graph, start: Int, limit: Size? = none) -> List<Int> {
  var walk = DepthFirst.new([start], limit), found = List<Int>()
  while walk.next(node => graph.successors(node)) is some(visit) { found.push(visit.node) }
  found
}

test "each reachable node is yielded once" (graph: Graph, start: Node) {
  expect nodes(graph, start).sorted() == graph.distances([start]).keys().sorted()
}

test "it yields and asks as a recursive search does" (search: Search) {
  var walk = DepthFirst.new(search.starts(), search.depth_limit())
  var found = List<Visit<Int>>(), asked = List<Int>()
  while walk.next(node => {
    asked.push(node)
    search.graph.successors(node)
  }) is some(visit) {
    found.push(visit)
    if search.prunes(visit.node) { walk.prune() }
  }

  expected = Recursion.of(search)
  expect found == expected.visits and asked == expected.asked
  for visit in found {
    path = try walk.path_to(visit.node)
    expect search.graph.is_path(path, search.starts(), visit.node, visit.depth)
  }
}

test "a limit counts along the route taken, so it can miss a node that has a shorter one" {
  // Node 3 is two edges from the start, but only by way of 2, which is first reached at the limit.
  graph = Graph { edges: [(0, 1), (0, 2), (1, 2), (2, 3)] }
  expect nodes(graph, 0, limit: 2) == [0, 1, 2]
  expect nodes(graph, 0, limit: 3) == [0, 1, 2, 3]
}

test "a walk carries on from where its successor function failed" {
  var walk = DepthFirst<Text>.new(["a"])
  expect walk.next(_ => fail Unavailable {})?.node == "a" and walk.can_prune()
  expect walk.next(_ => fail Unavailable {}) fails Unavailable {}
  expect not walk.can_prune()
  expect walk.next(node => ["{node}b"])?.node == "ab"
}

test "a route of 200,000 edges doesn't overflow the stack" {
  var walk = DepthFirst.new([0])
  while walk.next(n => if n < 200_000 { [n + 1] } else { [] }) is not none {}
  expect walk.path_to(200_000) == List.filled_by(200_001, n => n)
}
