// A walk asks for successors only when it needs them.
import ./any_walk { Strategy, Walk }
import ./model { Search }

// A depth-first walk backs up between nodes, so depth_first.tests checks its questions instead.
test "a nearest-first walk asks nothing past the parent of the node it yields" (search: Search) {
  for strategy in [Strategy.breadth_first, :iterative_deepening] {
    var walk = Walk.new(strategy, search.starts(), search.depth_limit()), last_asked: Int? = none
    while walk.next(node => {
      last_asked = node
      search.graph.successors(node)
    }) is some(visit) {
      expect last_asked == (try walk.path_to(visit.node)).get(visit.depth - 1)
      if search.prunes(visit.node) { walk.prune() }
    }

    // A walk that's over stays over, and asks nothing more.
    expect walk.next(_ => panic("it asked")) is none
  }
}

// The first few nodes of an endless binary tree, and those that the walk asked about to find them.
fn first_nodes(strategy: Strategy, count: Size) -> (List<Int>, List<Int>) {
  var walk = Walk.new(strategy, [1]), found = List<Int>(), asked = List<Int>()
  while found.size < count
      and walk.next(node => {
        asked.push(node)
        [2 * node, 2 * node + 1]
      }) is some(visit) {
    found.push(visit.node)
  }

  (found, asked)
}

test "an endless graph is only asked about as far as it's walked" {
  expect first_nodes(:breadth_first, 5) == ([1, 2, 3, 4, 5], [1, 2])
  expect first_nodes(:depth_first, 3) == ([1, 2, 4], [1, 2])

  // Each round asks again.
  expect first_nodes(:iterative_deepening, 5) == ([1, 2, 3, 4, 5], [1, 1, 2])
}
