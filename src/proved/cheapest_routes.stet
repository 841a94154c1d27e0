// What a route finder relies on: a cheapest-first walk's routes, and what they cost.
part of proved

// Any finite graph with costs and moves, and all that a user chooses about a walk of it.
pub data Atlas {
  graph: Map<Int, List<Step<Int, Int>>>,
  starts: List<Int>,
  budget: Size?,
  is_highest: Bool,
  // The new budgets to try before each step.
  changes: List<List<Size?>>,
  pruned: Set<Int>,
  estimates: Map<Int, Cost>,
}

// A route, with the total that has been paid on reaching each of its nodes.
pub data Trail { nodes: List<Int>, moves: List<Int>, totals: List<i128> }

pub data Tour {
  arrivals: List<Arrival<Int>>,
  // Whether the last step yielded nothing, and the budget that was in force for it.
  is_over: Bool,
  budget: Size?,
  route: Route<Int, Int>?,
  // The running totals that show the route to be real.
  totals: ProofOnly<List<i128>>,
}

// Whether the moves belong to edges that lead from a start through the nodes, without going on from
// a pruned one, and whose costs add up to the totals.
spec fn is_route(atlas: Atlas, stops: [Int], moves: [Int], totals: [i128]) -> Bool {
  stops.size == moves.size + 1
    and totals.size == stops.size
    and atlas.starts.has(stops[0])
    and totals[0] == 0
    and every at, move in moves {
      not atlas.pruned.has(stops[at]) and any step in edges_from(atlas, stops[at]) {
        step.target == stops[at + 1]
          and step.move == move
          and totals[at] + step.cost == totals[at + 1]
      }
    }
}

spec fn is_trail(atlas: Atlas, trail: Trail) -> Bool {
  is_route(atlas, trail.nodes, trail.moves, trail.totals)
}

spec fn is_within_budget(budget: Size?, cost: Int) -> Bool {
  budget is none or budget is some(most) and cost <= most
}

// Whether the estimate never drops along an edge by more than that edge costs.
spec fn is_fair(atlas: Atlas) -> Bool {
  every source: Int {
    every step in edges_from(atlas, source) {
      estimate_of(atlas, source) - estimate_of(atlas, step.target) <= step.cost
    }
  }
}

// Each start, and the target of each edge. A node may be listed more than once.
spec fn places(atlas: Atlas) -> [Int] {
  atlas.starts + atlas.graph.values().flat_map(steps => steps.map(step => step.target))
}

// Takes some steps of a walk, and then asks for the route to the goal. The rival is any other route
// there, and only the claims use it.
pub fn tour(atlas: Atlas, steps: Size, goal: Int, rival: Trail) -> Tour {
  spec is_rival = is_trail(atlas, rival) and rival.nodes.last() == goal
  spec rival_cost = rival.totals.last() else 0

  // No node is yielded twice, or over the budget, whichever step is the last.
  claim every later in 0..result.arrivals.size {
    every earlier in 0..later { result.arrivals[earlier].node != result.arrivals[later].node }
  }

  claim every arrival in result.arrivals { is_within_budget(result.budget, arrival.cost) }
  claim if atlas.changes.is_empty() { result.budget == atlas.budget }

  // If the first budget is the highest, no change lets in a node that's over it.
  claim if atlas.is_highest {
    every arrival in result.arrivals { is_within_budget(atlas.budget, arrival.cost) }
  }

  // Just the nodes that were yielded have routes. However far the walk has moved on, those are
  // real, and have the depth and the cost that the node came with.
  claim (result.route is not none) == any arrival in result.arrivals { arrival.node == goal }
  claim if result.route is some(route) {
    is_route(atlas, route.nodes, route.moves, result.totals)
      and route.nodes.last() == goal
      and result.totals.last() == route.cost
      and every arrival in result.arrivals {
        if arrival.node == goal {
          arrival.depth == route.moves.size and arrival.cost == route.cost
        }
      }
  }

  // With a fair estimate, no route is cheaper, even if the walk was stopped early.
  claim if is_rival and is_fair(atlas) and result.route is some(route) { route.cost <= rival_cost }

  // A walk that's over has missed nothing within its last budget, unless it has one and an
  // unfair estimate.
  claim if result.is_over
      and is_rival
      and is_within_budget(result.budget, rival_cost)
      and (is_fair(atlas) or result.budget is none) {
    result.route is not none
  }

  // The walk comes to an end, given more steps than there are starts and edges after its last
  // change of budget.
  claim never panics
  claim terminates
  claim result.is_over or steps - atlas.changes.size <= result.arrivals.size <= steps
  claim if steps > places(atlas).size + atlas.changes.size { result.is_over }

  var walk = CheapestFirst<Int, Int>.new(atlas.starts, atlas.budget, atlas.is_highest)
  var budget = atlas.budget, arrivals = List<Arrival<Int>>(), is_over = false
  for step in 0..steps {
    invariant is_walk_of(walk, atlas) and walk.budget == budget
    invariant has_pruned(walk, atlas)
    invariant if atlas.changes.is_empty() { budget == atlas.budget }
    invariant arrivals.size <= step and arrivals.size == walk.routes.size()
    invariant is_over or arrivals.size >= step - atlas.changes.size
    invariant every id, arrival in arrivals { walk.routes.arrival(id) == arrival }
    invariant if is_rival and is_fair(atlas) { keeps_up_with(walk, rival, except: none) }
    invariant if is_over { walk.is_over() }

    if atlas.changes.get(step) is some(budgets) {
      try_budgets(edit walk, edit budget, budgets, atlas)
    }

    if advance(edit walk, atlas) is some(arrival) {
      proof if is_rival and is_fair(atlas) { newest_keeps_up(walk, atlas, rival, arrival.node) }
      if atlas.pruned.has(arrival.node) { walk.prune() }
      arrivals.push(arrival)
      is_over = false
    } else {
      is_over = true
    }
  }

  proof if is_over
      and is_rival
      and is_within_budget(budget, rival_cost)
      and (is_fair(atlas) or budget is none) {
    trails_are_found(walk, atlas, rival, rival.moves.size)
  }

  proof tour_is_no_longer(walk, atlas, arrivals)
  route = walk.route_to(goal)
  proof if walk.frontier.id_of(goal) is some(id) { lineage_is_a_route(walk, atlas, id) }

  Tour {
    arrivals,
    is_over,
    budget,
    route,
    totals: proof_only(if route is some(found) { totals_of(walk, found.nodes) } else { [] }),
  }
}

pub type TourCall = next | prune | set_budget(Size?) | path_to(Int) | route_to(Int)

// Makes any call on a walk that's in any state. The atlas needn't be the one that earlier calls
// had, and asking about a node that isn't in its graph fails.
pub fn make_tour_call(edit walk: CheapestFirst<Int, Int>, call: TourCall, atlas: Atlas) {
  claim never panics
  claim terminates

  match call {
    :next => _ = walk.next(
      node => atlas.graph.get(node) else fail Unavailable {},
      node => estimate_of(atlas, node),
    )
    :prune => if walk.can_prune() { walk.prune() }
    :set_budget(budget) => _ = walk.set_budget(budget)
    :path_to(node) => _ = walk.path_to(node)
    :route_to(node) => _ = walk.route_to(node)
  }
}

fn edges_from(atlas: Atlas, node: Int) -> List<Step<Int, Int>> {
  if atlas.graph.get(node) is some(steps) { steps } else { [] }
}

fn estimate_of(atlas: Atlas, node: Int) -> Cost { atlas.estimates.get(node) else 0 }

// Tries each new budget in turn, and keeps track of the last one that was accepted.
fn try_budgets(
  edit walk: CheapestFirst<Int, Int>,
  edit budget: Size?,
  budgets: [Size?],
  atlas: Atlas,
) {
  proved require is_walk_of(walk, atlas), walk.budget == budget

  claim never panics
  claim is_walk_of(walk, atlas) and walk.budget == budget
  claim identical(walk.routes, (old walk).routes) and identical(walk.frontier, (old walk).frontier)
  claim every node: Int { walk.is_at(node) == (old walk).is_at(node) }

  for wanted in budgets {
    if walk.set_budget(wanted) { budget = wanted }
  }
}

fn advance(edit walk: CheapestFirst<Int, Int>, atlas: Atlas) -> Arrival<Int>? {
  proved require is_walk_of(walk, atlas), has_pruned(walk, atlas)

  claim never panics
  claim is_walk_of(walk, atlas) and walk.keeps(old walk) and walk.has_recorded(old walk, result)
  claim if (old walk).is_over() { result is none }
  claim if result is some(arrival) {
    walk.is_at(arrival.node) and walk.can_prune()
  } else {
    walk.is_over()
  }

  walk.next(node => edges_from(atlas, node), node => estimate_of(atlas, node))
}

// Whether all that the walk has been told came from this atlas.
spec fn is_walk_of(walk: CheapestFirst<Int, Int>, atlas: Atlas) -> Bool {
  walk.agrees_with(node => edges_from(atlas, node))
    and walk.frontier.highest_budget == (if atlas.is_highest { atlas.budget } else { none })
    and walk.frontier.agrees_with(node => estimate_of(atlas, node))
    and (every node: Int { walk.is_start(node) == atlas.starts.has(node) })
    and every node: Int {
      if walk.has_left(node) { walk.has_asked(node) == not atlas.pruned.has(node) }
    }
}

// Whether the newest node has been pruned, if the atlas says that it should be.
spec fn has_pruned(walk: CheapestFirst<Int, Int>, atlas: Atlas) -> Bool {
  every node: Int { not (walk.is_at(node) and atlas.pruned.has(node)) }
}

spec fn totals_of(walk: CheapestFirst<Int, Int>, stops: [Int]) -> [i128] {
  stops.map(stop => walk.cost_of(stop))
}

// Whether no node that was yielded, other than the exception, cost more than it does by this trail.
spec fn keeps_up_with(walk: CheapestFirst<Int, Int>, trail: Trail, except: Int?) -> Bool {
  every at in 0..min(trail.nodes.size, trail.totals.size) {
    if walk.has_yielded(trail.nodes[at]) and trail.nodes[at] != except {
      walk.cost_of(trail.nodes[at]) <= trail.totals[at]
    }
  }
}

// The heart of the argument. The first node of a trail that the walk hasn't left is waiting at no
// more than the trail's cost, and from there a fair estimate keeps cost plus estimate from falling.
// So the newest node, which beat all that were waiting, beats each later node of the trail too.
proof fn newest_is_ahead(
  walk: CheapestFirst<Int, Int>,
  atlas: Atlas,
  trail: Trail,
  newest: Int,
  at: Int,
) {
  require is_walk_of(walk, atlas),
    is_fair(atlas),
    is_trail(atlas, trail),
    0 <= at < trail.nodes.size
  require walk.is_at(newest), keeps_up_with(walk, trail, except: newest)
  require trail.totals[at] <= walk.cost_of(newest)
  decreases at

  claim walk.has_left(trail.nodes[at])
    or walk.cost_of(newest) + estimate_of(atlas, newest)
      <= trail.totals[at] + estimate_of(atlas, trail.nodes[at])

  if at > 0 { newest_is_ahead(walk, atlas, trail, newest, at - 1) }
}

proof fn newest_keeps_up(walk: CheapestFirst<Int, Int>, atlas: Atlas, trail: Trail, newest: Int) {
  require is_walk_of(walk, atlas), is_fair(atlas), is_trail(atlas, trail)
  require walk.is_at(newest), keeps_up_with(walk, trail, except: newest)

  claim keeps_up_with(walk, trail, except: none)

  prove every at in 0..trail.nodes.size {
    if trail.nodes[at] == newest and trail.totals[at] <= walk.cost_of(newest) {
      walk.cost_of(newest) <= trail.totals[at]
    }
  } by {
    newest_is_ahead(walk, atlas, trail, newest, at)
  }
}

proof fn trails_are_found(walk: CheapestFirst<Int, Int>, atlas: Atlas, trail: Trail, at: Int) {
  require is_walk_of(walk, atlas), is_trail(atlas, trail), 0 <= at < trail.nodes.size
  require walk.is_over(), is_within_budget(walk.budget, trail.totals[at])
  require walk.budget is none or keeps_up_with(walk, trail, except: none)
  decreases at

  claim walk.has_yielded(trail.nodes[at])

  if at > 0 { trails_are_found(walk, atlas, trail, at - 1) }
}

proof fn lineage_is_a_route(walk: CheapestFirst<Int, Int>, atlas: Atlas, id: Id) {
  require is_walk_of(walk, atlas), id < walk.routes.size()
  decreases id

  spec stops = walk.routes.lineage(id)

  claim is_route(atlas, stops, walk.routes.moves_to(id), totals_of(walk, stops))

  if walk.routes.way(id).link is some(link) { lineage_is_a_route(walk, atlas, link.parent) }
}

proof fn tour_is_no_longer(walk: CheapestFirst<Int, Int>, atlas: Atlas, arrivals: [Arrival<Int>]) {
  require is_walk_of(walk, atlas), arrivals.size == walk.routes.size()
  require every id, arrival in arrivals { walk.routes.arrival(id) == arrival }

  claim arrivals.size <= places(atlas).size

  prove every id, arrival in arrivals { places(atlas).has(arrival.node) } by {
    if walk.routes.way(id).link is some(link) {
      target_is_a_place(atlas, walk.routes.node(link.parent), arrival.node)
    }
  }

  pigeonhole(arrivals, arrival => arrival.node, places(atlas))
}

proof fn target_is_a_place(atlas: Atlas, source: Int, target: Int) {
  require any step in edges_from(atlas, source) { step.target == target }

  claim places(atlas).has(target)
}
