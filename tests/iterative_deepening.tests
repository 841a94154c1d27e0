import random
import walks { BreadthFirst, IterativeDeepening }
import ./any_walk { walk_to_end }
import ./model { Graph, Node, Search }

test "it yields the nodes within the limit once each, by shortest paths" (search: Search) {
  log = walk_to_end(:iterative_deepening, search)
  expect log.visits.size == search.distances().size
  expect Map.of_pairs(log.depths()) == search.distances()
  expect log.has_real_paths(search)
  expect Set.of(log.asked) == Set.of(log.expanded(search))
}

test "it yields in the same order as a breadth-first walk, by the same paths" (search: Search) {
  var walk = IterativeDeepening.new(search.starts(), search.depth_limit())
  var twin = BreadthFirst.new(search.starts(), search.depth_limit())
  for _ in 0..10 {
    yielded = walk.next(node => search.graph.successors(node))
    expect yielded == twin.next(node => search.graph.successors(node))
    visit = yielded else continue
    expect walk.path_to(visit.node) == twin.path_to(visit.node)
    if search.prunes(visit.node) {
      walk.prune()
      twin.prune()
    }
  }
}

test "successors may come in a new order each time" (graph: Graph, start: Node, seed: u64) {
  var walk = IterativeDeepening<Int>.new([start]), rng = random.new(seed), found = Map<Int, Int>()
  while walk.next(node => shuffled(graph.successors(node), edit rng)) is some(visit) {
    expect found.put(visit.node, visit.depth) is none
  }

  expect found == graph.distances([start])
}

fn shuffled(take nodes: List<Int>, edit rng: random.Rng) -> List<Int> {
  rng.shuffle(edit nodes)
  nodes
}

test "it ends, with no node twice, even if the graph keeps changing" (seed: u64) {
  var walk = IterativeDeepening.new([0]), rng = random.new(seed), found = Set<Int>()
  while walk.next(_ => [rng.below(20), rng.below(20)]) is some(visit) {
    expect not found.has(visit.node) and (try walk.path_to(visit.node)).size == visit.depth + 1
    found.add(visit.node)
  }
}

test "a round asks about a node once, though there are 2^60 routes to it" {
  // Each level has two nodes, and each of those lists both of the next level's twice.
  var walk = IterativeDeepening.new([(0, 0)], limit: 60), calls = 0
  while walk.next(((level, _)) => {
    calls += 1
    two_ways(level + 1)
  }) is not none {}

  expect calls == 60 * 60
}

fn two_ways(level: Int) -> List<(Int, Int)> { [(level, 0), (level, 1), (level, 0), (level, 1)] }

test "a huge limit doesn't keep a finished walk going" {
  var walk = IterativeDeepening.new([0], limit: 1 << 50)
  expect walk.next(_ => [0])?.node == 0 and walk.next(_ => [0]) is none
}
