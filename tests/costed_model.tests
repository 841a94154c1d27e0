// Small graphs whose edges have costs, and slow, plain answers about them that are written from the
// cheapest-first walk's rules. Nothing here calls the package.
import ./model { Node }

// With so few prices, generated graphs are full of ties and free edges.
pub type Price = Int where 0 <= it < 4

// An edge's move is its position in the list of roads, so no two edges have the same one.
pub data Road { source: Node, target: Node, cost: Price }

pub type Budget = Int where 0 <= it < 8

pub type Guess = Int where 0 <= it < 8

// A graph, and all that a user chooses about a walk of it.
pub data Journey {
  roads: List<Road>,
  roots: List<Node>,
  pruned: List<Node>,
  budget: Budget?,
  guesses: List<Guess>,
}

pub fn Journey.starts(self) -> List<Int> { @roots.map(root => Int(root)) }

pub fn Journey.prunes(self, node: Int) -> Bool { @pruned.any(each => each == node) }

pub fn Journey.estimate(self, node: Int) -> Guess { @guesses.get(node) else 0 }

// The same journey, with its estimates lowered until they're fair.
pub fn Journey.made_fair(self) -> Journey {
  var guesses = List.filled_by(8, node => @estimate(node))
  for _ in 0..8 {
    for road in @roads {
      guesses[road.source] = min(Int(guesses[road.source]), road.cost + guesses[road.target])
    }
  }

  Journey { ..self, guesses }
}

fn Journey.affords(self, cost: Int) -> Bool { cost <= (@budget else cost) }

pub data Trail { nodes: List<Int>, moves: List<Int>, cost: Int }

pub fn Trail.end(self) -> Int { @nodes[@nodes.size - 1] }

// The routes of the nodes that a walk should yield, in order.
pub fn Journey.trails(self) -> List<Trail> {
  // The waiting nodes' routes are listed in the order that they were found.
  var waiting = List<Trail>(), yielded = List<Trail>()
  var found = @starts().map(start => Trail { nodes: [start], moves: [], cost: 0 })
  loop {
    for trail in found {
      if yielded.any(earlier => earlier.end() == trail.end()) { continue }
      if waiting.any(kept => kept.end() == trail.end() and kept.cost <= trail.cost) { continue }
      waiting.retain(kept => kept.end() != trail.end())
      waiting.push(trail)
    }

    ranked = waiting.filter(trail => @affords(trail.cost)).sorted_by(trail => {
      (trail.cost + @estimate(trail.end()), @estimate(trail.end()))
    })

    best = ranked.first() else return yielded
    waiting.retain(trail => trail.end() != best.end())
    yielded.push(best)
    found = if @prunes(best.end()) { [] } else { @extensions(best) }
  }
}

fn Journey.extensions(self, trail: Trail) -> List<Trail> {
  var longer = List<Trail>()
  for move, road in @roads {
    if road.source != trail.end() { continue }
    longer.push(Trail {
      nodes: trail.nodes + [Int(road.target)],
      moves: trail.moves + [move],
      cost: trail.cost + road.cost,
    })
  }

  longer
}

// The least cost of each node within the budget, by routes that don't go on from a pruned node.
// It's found by relaxing every edge until nothing can change.
pub fn Journey.least_costs(self) -> Map<Int, Int> {
  var costs = Map.of(@starts(), start => (start, 0))
  for _ in 0..8 {
    for road in @roads {
      if @prunes(road.source) { continue }
      cost = (costs.get(road.source) else continue) + road.cost
      if costs.get(road.target) is some(known) and known <= cost { continue }
      costs[road.target] = cost
    }
  }

  costs.filter((_, cost) => @affords(cost))
}
