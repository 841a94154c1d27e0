// Time and memory on large graphs. test/large.stet has the largest.
import tasks
import walks { CheapestFirst, Step }

// An endless chain, each of whose nodes also lists 400 dear ones.
fn chain_with_detours(node: Int) -> List<Step<Int, Bool>> {
  List.filled_by(401, edge => {
    (target, cost) = if edge == 0 { (node + 1, 1) } else { (-(401 * node + edge), 200_000) }
    Step { target, cost, move: true }
  })
}

test "40 million routes that are over the highest budget take no memory" {
  count = tasks.isolated(limits: tasks.Limits { memory: 50 << 20 }, () => {
    var walk = CheapestFirst<Int, Bool>.new([0], budget: 100_000, is_highest: true), yielded = 0
    while walk.next(chain_with_detours) is some(arrival) {
      expect arrival.node == yielded
      yielded += 1
    }

    yielded
  })

  expect count == 100_001
}

test "200,000 short routes through a large frozen node can all be listed" {
  var walk = CheapestFirst<Frozen<List<Int>>, Bool>.new([Frozen.of([0])])
  var routes = 0, nodes = 0, cost: i128 = 0
  while walk.next(node => {
    targets: List<List<Int>> = match node[0] {
      0 => [List.filled(200_000, 1)]
      1 => List.filled_by(200_000, leaf => [leaf + 2])
      else => []
    }

    targets.map(target => Step { target: Frozen.of(target), cost: 1, move: true })
  }) is some(arrival) {
    route = try walk.route_to(arrival.node)
    routes += 1
    nodes += route.nodes.size
    cost += route.cost
  }

  expect routes == 200_002 and nodes == 600_003 and cost == 400_001
}
