// Cheapest-first walks of generated graphs, against the plain answers in costed_model.tests.
import random
import walks { Arrival, CheapestFirst, Step }
import ../any_walk { Unavailable }
import ./costed_model { Budget, Journey, Road, Story, Trail, affords }
import ../model { Search }

type Walk = CheapestFirst<Int, Int>

fn steps(journey: Journey, node: Int) -> List<Step<Int, Int>> {
  var leaving = List<Step<Int, Int>>()
  for move, road in journey.roads {
    if road.source == node {
      leaving.push(Step { target: road.target, cost: road.cost, move })
    }
  }

  leaving
}

fn trail_to(walk: Walk, node: Int) -> Trail? {
  expect walk.path_to(node) == walk.route_to(node)?.nodes
  route = try walk.route_to(node)
  Trail { nodes: route.nodes, moves: route.moves, cost: Int(route.cost) }
}

fn checked_trail(walk: Walk, arrival: Arrival<Int>, budget: Budget?) -> Trail {
  trail = trail_to(walk, arrival.node) else panic("a node has no route")
  expect arrival.cost == trail.cost and arrival.depth == trail.moves.size
  expect affords(budget, trail.cost)
  trail
}

// A walk of a journey, and what it has told its user so far.
type Traveler {
  journey: Journey,
  walk: Walk,
  story: Story,
  // The first questions fail wherever this is true.
  outages: List<Bool>,
  questions: Int = 0,
  // The node that the next advance has to ask about.
  due: Int? = none,
}

// Tries the new budgets that come before the next advance, and returns whether each was accepted.
fn Traveler.change_budget(edit self) -> List<Bool> {
  var verdicts = List<Bool>()
  for budget in @journey.changes.get(@story.advances.size) else [] {
    could_prune = @walk.can_prune()
    is_accepted = @walk.set_budget(budget.map(most => Size(most)))
    expect @walk.can_prune() == could_prune
    if is_accepted { @story.budget = budget }
    verdicts.push(is_accepted)
  }

  verdicts
}

// Just the nodes that have been yielded have routes, and those haven't changed.
fn Traveler.check_routes(self) {
  found = @story.trails()
  for node in 0..8 {
    expect trail_to(@walk, node) == found.first_where(trail => trail.end() == node)
  }
}

// Calls `next` once, and checks what it asks.
fn Traveler.try_next(edit self) -> Arrival<Int>? {
  @walk.next(
    node => {
      expect node == @due
      @questions += 1
      if @outages.get(@questions - 1) == true { fail Unavailable {} }
      @due = none
      steps(@journey, node)
    },
    estimate: node => {
      expect not @story.estimated.has(node)
      @story.estimated[node] = @story.advances.size
      @journey.estimate(node)
    },
  )
}

// Calls `next` until it doesn't fail, and adds what it yields to the story.
fn Traveler.advance(edit self) -> Arrival<Int>? {
  loop {
    @check_routes()
    yielded = @try_next() catch _ {
      expect not @walk.can_prune()

      // Trying the same budgets again ends with the same one in force.
      _ = @change_budget()
      continue
    }

    expect @due is none and @walk.can_prune() == (yielded is not none)
    @story.advances.push(yielded.map(arrival => checked_trail(@walk, arrival, @story.budget)))
    return yielded
  }
}

fn Traveler.prune_or_go_on(edit self, node: Int) {
  if @journey.prunes(node) { @walk.prune() } else { @due = node }
}

// Walks until it's over and every change of budget has been tried.
fn story_of(journey: Journey, outages: [Bool] = []) -> Story {
  walk = Walk.new(journey.starts(), journey.budget.map(most => Size(most)), journey.is_highest)
  var traveler = Traveler { journey, walk, story: Story { budget: journey.budget }, outages }
  traveler.story.verdicts = traveler.change_budget()
  loop {
    yielded = traveler.advance()
    if yielded is none and traveler.story.advances.size >= journey.changes.size { break }
    verdicts = traveler.change_budget()
    traveler.story.verdicts += verdicts
    if yielded is some(arrival) { traveler.prune_or_go_on(arrival.node) }
  }

  expect traveler.walk.next(_ => panic("it asked")) is none
  traveler.story
}

// Generated lists are mostly short, so this draws graphs where routes often meet and compete.
fn busy_journey(seed: Int) -> Journey {
  var rng = random.new(seed)
  Journey {
    roads: List.filled_by(rng.below(32), _ => {
      Road { source: rng.below(8), target: rng.below(8), cost: rng.below(4) }
    }),
    roots: List.filled_by(1 + rng.below(3), _ => rng.below(8)),
    pruned: List.filled_by(rng.below(3), _ => rng.below(8)),
    budget: Budget.of(rng.below(16)),
    guesses: List.filled_by(8, _ => rng.below(8)),
    changes: List.filled_by(rng.below(12), _ => {
      List.filled_by(rng.below(3), _ => Budget.of(rng.below(1 + rng.below(12))))
    }),
    is_highest: rng.below(2) == 0,
  }
}

fn check(journey: Journey, outages: [Bool]) {
  for changes in [[], journey.changes] {
    given = Journey { ..journey, changes }
    expect story_of(given, outages) == given.story()
    for fair in [given.made_fair(), Journey { ..given, guesses: [] }] {
      story = story_of(fair, outages)
      expect story == fair.story()
      costs = Map.of(story.trails(), trail => (trail.end(), trail.cost))
      expect costs == fair.least_costs(story.budget)
    }
  }
}

test "its order and routes are the model's, whatever fails and whatever budgets are set" (
  journey: Journey,
  outages: List<Bool>,
) {
  check(journey, outages)
}

test "and so they are on busy graphs" (seed: Int, outages: List<Bool>) {
  check(busy_journey(seed), outages)
}

test "with a highest budget, it answers and asks as an ordinary walk does" (
  seed: Int,
  budget: Budget,
  outages: List<Bool>,
) {
  capped = Journey { ..busy_journey(seed), budget, is_highest: true }
  changes = capped.changes.map(budgets => budgets.filter(wanted => not capped.rules_out(wanted)))
  story = story_of(capped, outages)
  ordinary = story_of(Journey { ..capped, changes, is_highest: false }, outages)
  expect story.advances == ordinary.advances and story.budget == ordinary.budget

  // Unlike the Maps, these lists show the order of the questions within an advance.
  expect story.estimated.entry_list() == ordinary.estimated.entry_list()
}

test "with every cost 1, its nodes and paths are those of breadth-first" (search: Search) {
  roads = search.graph.edges.map(((source, target)) => Road { source, target, cost: 1 })
  journey = Journey { roads, roots: search.roots, pruned: search.pruned, budget: none, guesses: [] }
  expect story_of(journey).trails().map(trail => trail.nodes)
    == Search { ..search, limit: none }.queued_paths()
}
