// Cheapest-first walks of generated graphs, against the plain answers in costed_model.tests.
import random
import walks { CheapestFirst, Step }
import ./costed_model { Budget, Journey, Road, Trail }
import ./model { Search }

data Unavailable {}

type Walk = CheapestFirst<Int, Int>

fn steps(journey: Journey, node: Int) -> List<Step<Int, Int>> {
  var leaving = List<Step<Int, Int>>()
  for move, road in journey.roads {
    if road.source == node {
      leaving.push(Step { target: road.target, cost: road.cost, move })
    }
  }

  leaving
}

fn trail_to(walk: Walk, node: Int) -> Trail? {
  expect walk.path_to(node) == walk.route_to(node)?.nodes
  route = try walk.route_to(node)
  Trail { nodes: route.nodes, moves: route.moves, cost: Int(route.cost) }
}

// Walks to the end, and checks at each advance what was asked, and which nodes have which routes.
// The first questions fail wherever `outages` is true, and each is retried.
fn trails(journey: Journey, outages: [Bool] = []) -> List<Trail> {
  var walk = Walk.new(journey.starts(), journey.budget.map(budget => Size(budget)))
  var found = List<Trail>()
  var due: Int? = none, questions = 0, estimated = Set<Int>()
  loop {
    for node in 0..8 {
      expect trail_to(walk, node) == found.first_where(trail => trail.end() == node)
    }

    yielded = walk.next(
      node => {
        expect node == due
        questions += 1
        if outages.get(questions - 1) == true { fail Unavailable {} }
        due = none
        steps(journey, node)
      },
      estimate: node => {
        expect not estimated.has(node)
        estimated.add(node)
        journey.estimate(node)
      },
    ) catch _ {
      expect not walk.can_prune()
      continue
    }

    expect due is none and walk.can_prune() == (yielded is not none)
    arrival = yielded else break
    trail = trail_to(walk, arrival.node) else panic("a node has no route")
    expect arrival.cost == trail.cost and arrival.depth == trail.moves.size
    found.push(trail)
    if journey.prunes(arrival.node) { walk.prune() } else { due = arrival.node }
  }

  expect walk.next(_ => panic("it asked")) is none
  found
}

// Generated lists are mostly short, so this draws graphs where routes often meet and compete.
fn busy_journey(seed: Int) -> Journey {
  var rng = random.new(seed)
  Journey {
    roads: List.filled_by(rng.below(32), _ => {
      Road { source: rng.below(8), target: rng.below(8), cost: rng.below(4) }
    }),
    roots: List.filled_by(1 + rng.below(3), _ => rng.below(8)),
    pruned: List.filled_by(rng.below(3), _ => rng.below(8)),
    budget: Budget.of(rng.below(16)),
    guesses: List.filled_by(8, _ => rng.below(8)),
  }
}

fn check(journey: Journey, outages: [Bool]) {
  expect trails(journey, outages) == journey.trails()
  for fair in [journey.made_fair(), Journey { ..journey, guesses: [] }] {
    found = trails(fair, outages)
    expect found == fair.trails()
    expect Map.of(found, trail => (trail.end(), trail.cost)) == fair.least_costs()
  }
}

test "its order and routes are the model's, whatever fails" (
  journey: Journey,
  outages: List<Bool>,
) {
  check(journey, outages)
}

test "and so they are on busy graphs" (seed: Int, outages: List<Bool>) {
  check(busy_journey(seed), outages)
}

test "with every cost 1, its nodes and paths are those of breadth-first" (search: Search) {
  roads = search.graph.edges.map(((source, target)) => Road { source, target, cost: 1 })
  journey = Journey { roads, roots: search.roots, pruned: search.pruned, budget: none, guesses: [] }
  expect trails(journey).map(trail => trail.nodes)
    == Search { ..search, limit: none }.queued_paths()
}
