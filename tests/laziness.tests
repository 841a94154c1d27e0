import ./any_walk { Strategy, Walk }
import ./model { Search }

// A depth-first walk backs up between nodes, so depth_first.tests checks its questions instead.
test "a nearest-first walk asks nothing past the parent of the node it yields" (search: Search) {
  for strategy in [Strategy.breadth_first, :iterative_deepening] {
    var walk = Walk.new(strategy, search.starts(), search.depth_limit()), last_asked: Int? = none
    while walk.next(node => {
      last_asked = node
      search.graph.successors(node)
    }) is some(visit) {
      expect last_asked == (try walk.path_to(visit.node)).get(visit.depth - 1)
      if search.prunes(visit.node) { walk.prune() }
    }

    // A walk that's over stays over, and asks nothing more.
    expect walk.next(_ => panic("it asked")) is none
  }
}
