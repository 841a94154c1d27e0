// Small graphs whose edges have costs, and slow, plain answers about them that are written from the
// cheapest-first walk's rules. Nothing here calls the package.
import ../model { Node }

// With so few prices, generated graphs are full of ties and free edges.
pub type Price = Int where 0 <= it < 4

// An edge's move is its position in the list of roads, so no two edges have the same one.
pub data Road { source: Node, target: Node, cost: Price }

pub type Budget = Int where 0 <= it < 8

pub type Guess = Int where 0 <= it < 8

// A graph, and all that a user chooses about a walk of it.
pub data Journey {
  roads: List<Road>,
  roots: List<Node>,
  pruned: List<Node>,
  budget: Budget?,
  is_highest: Bool = false,
  guesses: List<Guess>,
  // The new budgets to try before each advance. The walk goes on until they've all been tried.
  changes: List<List<Budget?>> = [],
}

pub fn Journey.starts(self) -> List<Int> { @roots.map(root => Int(root)) }

pub fn Journey.prunes(self, node: Int) -> Bool { @pruned.any(each => each == node) }

pub fn Journey.estimate(self, node: Int) -> Guess { @guesses.get(node) else 0 }

// Whether this budget is over a first one that's also the highest.
pub fn Journey.rules_out(self, budget: Budget?) -> Bool {
  first = @budget else return false
  @is_highest and (budget is none or budget is some(most) and most > first)
}

// The same journey, with its estimates lowered until they're fair.
pub fn Journey.made_fair(self) -> Journey {
  var guesses = List.filled_by(8, node => @estimate(node))
  for _ in 0..8 {
    for road in @roads {
      guesses[road.source] = min(Int(guesses[road.source]), road.cost + guesses[road.target])
    }
  }

  Journey { ..self, guesses }
}

pub fn affords(budget: Budget?, cost: Int) -> Bool { cost <= (budget else cost) }

pub data Trail { nodes: List<Int>, moves: List<Int>, cost: Int }

pub fn Trail.end(self) -> Int { @nodes[@nodes.size - 1] }

// All that a user learns from a walk.
pub data Story {
  // The route of the node that each advance yielded, if any.
  advances: List<Trail?> = [],
  // Whether each new budget was accepted, and the one that's in force at the end.
  verdicts: List<Bool> = [],
  budget: Budget?,
  // The advance at which each node's estimate was asked for.
  estimated: Map<Int, Int> = Map(),
}

pub fn Story.trails(self) -> List<Trail> { @advances.filter_map(trail => trail) }

// What a walk should do.
pub fn Journey.story(self) -> Story {
  var story = Story { budget: @budget }

  // The waiting nodes' routes are listed in the order that they were found.
  var waiting = List<Trail>()
  var found = @starts().map(start => Trail { nodes: [start], moves: [], cost: 0 })
  loop {
    (advance, yielded) = (story.advances.size, story.trails())
    for budget in @changes.get(advance) else [] {
      is_accepted = not @rules_out(budget) and yielded.all(trail => affords(budget, trail.cost))
      story.verdicts.push(is_accepted)
      if is_accepted { story.budget = budget }
    }

    for trail in found {
      if yielded.any(earlier => earlier.end() == trail.end()) { continue }
      if waiting.any(kept => kept.end() == trail.end() and kept.cost <= trail.cost) { continue }
      waiting.retain(kept => kept.end() != trail.end())
      waiting.push(trail)
    }

    ranked = waiting.filter(trail => affords(story.budget, trail.cost)).sorted_by(trail => {
      (trail.cost + @estimate(trail.end()), @estimate(trail.end()))
    })

    for trail in ranked { _ = story.estimated.get_or_insert(trail.end(), advance) }
    story.advances.push(ranked.first())
    found = []
    if ranked.first() is some(best) {
      waiting.retain(trail => trail.end() != best.end())
      if not @prunes(best.end()) { found = @extensions(best) }
    } else if advance + 1 >= @changes.size {
      return story
    }
  }
}

fn Journey.extensions(self, trail: Trail) -> List<Trail> {
  var longer = List<Trail>()
  for move, road in @roads {
    if road.source != trail.end() { continue }
    longer.push(Trail {
      nodes: trail.nodes + [Int(road.target)],
      moves: trail.moves + [move],
      cost: trail.cost + road.cost,
    })
  }

  longer
}

// The least cost of each node within a budget, by routes that don't go on from a pruned node.
// It's found by relaxing every edge until nothing can change.
pub fn Journey.least_costs(self, budget: Budget?) -> Map<Int, Int> {
  var costs = Map.of(@starts(), start => (start, 0))
  for _ in 0..8 {
    for road in @roads {
      if @prunes(road.source) { continue }
      cost = (costs.get(road.source) else continue) + road.cost
      if costs.get(road.target) is some(known) and known <= cost { continue }
      costs[road.target] = cost
    }
  }

  costs.filter((_, cost) => affords(budget, cost))
}
