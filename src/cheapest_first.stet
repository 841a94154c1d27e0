import ./budget { is_no_higher, is_within }
import ./cost { Cost, Total }
import ./frontier { Frontier }
import ./routes { Arrival, Link, Route, Routes, Way }
import ./ticket { Rank }
import ./tree { Id }

// An edge, as a successor function lists it.
pub data Step<N, M> { target: N, cost: Cost, move: M }

// A walk that yields the cheapest nodes first. It asks for a node's successors at most once.
pub type CheapestFirst<N: Key + Copy + Owned, M: Owned> {
  // A node's way is in the frontier while it waits, and in the routes once it's yielded.
  internal readonly frontier: Frontier<N, M>,
  internal readonly routes: Routes<N, M>,
  // The starts, until the first advance offers them to the frontier.
  starts: List<N>,
  // The node whose successors the next advance asks for. That's the newest one, until the walk has
  // gone on from it or it's pruned.
  due: Id?,
  // Whether the last advance yielded a node.
  is_paused: Bool,
  internal readonly budget: Size?,
  // The greatest cost that has been yielded. With an estimate, that needn't be the newest node's.
  dearest: Total,
  // Only proofs see these two: every start, and the edges of each node that the walk has gone on
  // from.
  all_starts: ProofOnly<List<N>>,
  answers: ProofOnly<SpecMap<Id, List<Step<N, M>>>>,
}
  claim @starts.is_empty() or @routes.size() == 0

  // The frontier finds each yielded node among the routes, and no other.
  claim every id in 0..@routes.size() { @frontier.id_of(@routes.node(id)) == id }
  claim every node: N {
    if @frontier.id_of(node) is some(id) { id < @routes.size() and @routes.node(id) == node }
  }

  // Nothing has been made up.
  claim every start in @starts { @is_start(start) }
  claim @has_real_ways()
  claim every id in 0..@routes.size() { @is_real(@routes.node(id), @routes.way(id), id) }

  // The budget allows all that has been yielded, and is no higher than the highest.
  claim is_within(@dearest, @budget) and is_no_higher(@budget, @frontier.highest_budget)
  claim every id in 0..@routes.size() { @routes.cost(id) <= @dearest }
  claim @dearest == 0 or any id in 0..@routes.size() { @routes.cost(id) == @dearest }

  // Nothing has been dropped.
  claim every node: N {
    if @is_start(node) { @starts.has(node) or @has_no_use_for(node, 0) }
  }

  claim every id, answer in @answers {
    id < @routes.size()
      and every step in answer { @has_no_use_for(step.target, @routes.cost(id) + step.cost) }
  }

  // The node that's due beat all that were waiting.
  claim if @due is some(id) {
    id == @routes.size() - 1
      and not @answers.has(id)
      and @frontier.waits_behind(@routes.node(id), @routes.cost(id), @dearest)
  }

// Begins a walk. The starts cost 0. With a budget, the walk yields only the nodes that cost at most
// that much.
//
// `is_highest` says that no later budget will be higher than this one, so the walk keeps nothing
// for a route that's over it. With no budget, it makes no difference.
pub fn CheapestFirst.new(
  starts: [N],
  budget: Size? = none,
  is_highest: Bool = false,
) -> CheapestFirst<N, M> {
  CheapestFirst {
    frontier: Frontier.new(highest_budget: if is_highest { budget } else { none }),
    routes: Routes.new(),
    starts,
    due: none,
    is_paused: false,
    budget,
    dearest: 0,
    all_starts: proof_only(starts),
    answers: proof_only(SpecMap<Id, List<Step<N, M>>>()),
  }
}

// Yields the next node, or none if the walk is over. If `successors` fails then so does this, and
// the next call asks about the same node again.
//
// `estimate` guesses what's left to pay from a node, and is asked at most once about each. If it
// ever drops along an edge by more than that edge costs, routes may not be cheapest, and a budget
// may miss nodes.
pub fn CheapestFirst.next<N: Key + Copy + Owned, M: Owned, E>(
  edit self,
  successors: fn(N) -> List<Step<N, M>> fails E,
  estimate: fn(N) -> Cost = no_estimate,
) -> Arrival<N>? fails E {
  claim terminates
  claim @can_prune() == (succeeds and result is not none)
  claim @keeps(old self)
  claim @has_recorded(old self, if succeeds { result } else { none })
  claim every node: N {
    @has_asked(node) == ((old self).has_asked(node) or succeeds and (old self).is_at(node))
  }

  claim if succeeds {
    if result is some(arrival) { @is_at(arrival.node) } else { @is_over() }
  }

  claim if succeeds and result is some(arrival) {
    is_within(arrival.cost, @budget) and @is_ahead(arrival)
  }

  claim if succeeds and (old self).is_over() { result is none }
  claim if (old self).agrees_with(successors) { @agrees_with(successors) }
  claim if (old @frontier).agrees_with(estimate) { @frontier.agrees_with(estimate) }

  @is_paused = false
  @offer_starts(estimate)
  if @due is some(id) { @offer_steps(id, successors(@routes.node(id)), estimate) }
  @admit(estimate)
  @yield_cheapest()
}

// This is `pub` only because a default has to be as public as the function that has it. walks.stet
// doesn't offer it.
pub fn no_estimate<N>(_node: N) -> Cost { 0 }

fn CheapestFirst.offer_starts(edit self, estimate: fn(N) -> Cost) {
  claim @starts.is_empty() and @frontier.improves_on(old @frontier)
  claim if (old @starts).is_empty() { identical(@frontier, old @frontier) }
  claim if (old @frontier).agrees_with(estimate) { @frontier.agrees_with(estimate) }

  for position, start in @starts {
    invariant @frontier.improves_on(old @frontier) and @has_real_ways()
    invariant position > 0 or identical(@frontier, old @frontier)
    invariant every earlier in 0..position { @has_no_use_for(@starts[earlier], 0) }
    invariant if (old @frontier).agrees_with(estimate) { @frontier.agrees_with(estimate) }

    way = Way<M> { cost: 0, link: none }
    @frontier.offer(start, way, Rank { round: 0, position }, @budget, estimate)
  }

  @starts = []
}

// Goes on from the node that's due, whose edges these are.
fn CheapestFirst.offer_steps(
  edit self,
  parent: Id,
  take steps: List<Step<N, M>>,
  estimate: fn(N) -> Cost,
) {
  require @due == parent

  claim @due is none
  claim identical(@answers, (old @answers).with_entry(parent, old steps))
  claim identical(@routes, old @routes)
  claim @frontier.improves_on(old @frontier)
  claim if (old @frontier).agrees_with(estimate) { @frontier.agrees_with(estimate) }

  paid = @routes.cost(parent)
  @due = none
  @answers = proof_only(@answers.with_entry(parent, steps))
  for position, step in take steps {
    invariant @frontier.improves_on(old @frontier) and @has_real_ways()
    invariant every earlier in (old steps)[..position] {
      @has_no_use_for(earlier.target, paid + earlier.cost)
    }

    invariant if (old @frontier).agrees_with(estimate) { @frontier.agrees_with(estimate) }

    way = Way { cost: paid + step.cost, link: Link { parent, move: step.move } }
    @frontier.offer(step.target, way, Rank { round: @routes.size(), position }, @budget, estimate)
  }
}

// Lets in the nodes that were listed over an earlier budget, and are within this one.
//
// It only wraps the frontier's, for the proofs: a method begins with the walk's claims, which bound
// each cost. Without it, neither the package nor an importer proves that cost plus estimate can't
// overflow.
fn CheapestFirst.admit(edit self, estimate: fn(N) -> Cost) {
  require @due is none

  claim @keeps(old self) and @frontier.has_admitted(@budget)
  claim if (old @frontier).has_none_within(@budget) { @frontier.has_none_within(@budget) }
  claim if (old @frontier).agrees_with(estimate) { @frontier.agrees_with(estimate) }

  @frontier.admit(@budget, estimate)
}

fn CheapestFirst.yield_cheapest(edit self) -> Arrival<N>? {
  require @due is none, @starts.is_empty(), @frontier.has_admitted(@budget)

  claim @keeps(old self) and @has_recorded(old self, result)
  claim @is_paused == (result is not none or old @is_paused)
  claim if result is some(arrival) {
    @is_at(arrival.node) and @is_ahead(arrival)
  } else {
    @is_over()
  }

  claim if (old @frontier).has_none_within(@budget) { result is none }
  claim every node: N {
    @frontier.estimate_of(node) == (old @frontier).estimate_of(node)
  }

  id = @routes.size()
  (node, way) = try @frontier.take_first(@budget, id)
  @due = id
  @is_paused = true
  @dearest = max(@dearest, way.cost)
  @routes.add(node, way)
}

// Gives the walk a new budget, or takes it away, and returns true. If a node has been yielded at a
// cost that's over it, this changes nothing and returns false. So it does if the first budget is
// the highest, and this one is higher, or is none.
//
// It isn't an advance. A higher budget brings back what a lower one left out, even if the walk was
// over.
pub fn CheapestFirst.set_budget(edit self, budget: Size?) -> Bool {
  // This spells out what `is_no_higher` tests, on purpose. If it called that, a slip there would
  // change both the code and its claim, and they'd still agree.
  claim if @frontier.highest_budget is some(highest)
      and not (budget is some(most) and most <= highest) {
    not result
  } else {
    result == every id in 0..@routes.size() { is_within(@routes.cost(id), budget) }
  }

  claim identical(self, if result { CheapestFirst { ..old self, budget } } else { old self })

  if not is_within(@dearest, budget) or not is_no_higher(budget, @frontier.highest_budget) {
    return false
  }

  @budget = budget
  true
}

// Whether the last call of `next` yielded a node, which is when `prune` may be called.
pub fn CheapestFirst.can_prune(self) -> Bool { @is_paused }

// Keeps the walk from ever asking for the successors of the node that it has just yielded. It may
// still reach them by other routes.
pub fn CheapestFirst.prune(edit self) {
  require @can_prune()

  claim identical(self, CheapestFirst { ..old self, due: none })

  @due = none
}

// Returns the nodes from a start to this one, including both, or none if it hasn't been yielded.
pub fn CheapestFirst.path_to(self, node: N) -> List<N>? {
  claim terminates
  claim (result is not none) == @has_yielded(node)
  claim if @frontier.id_of(node) is some(id) {
    result is some(path) and path == @routes.lineage(id)
  }

  @routes.path_to(try @frontier.find(node))
}

// Returns the route from a start to this node, or none if it hasn't been yielded.
pub fn CheapestFirst.route_to<N: Key + Copy + Owned, M: Copy + Owned>(
  self,
  node: N,
) -> Route<N, M>? {
  claim (result is not none) == @has_yielded(node)
  claim if result is some(route) and @frontier.id_of(node) is some(id) {
    route.nodes == @path_to(node)
      and route.cost == @routes.cost(id)
      and identical(route.moves, @routes.moves_to(id))
  }

  @routes.route_to(try @frontier.find(node))
}

// The claims are written in terms of these definitions, which are never compiled.

internal spec fn CheapestFirst.is_start(self, node: N) -> Bool { @all_starts.has(node) }

internal spec fn CheapestFirst.has_yielded(self, node: N) -> Bool {
  @frontier.id_of(node) is not none
}

// Whether the walk has been given this node's successors.
internal spec fn CheapestFirst.has_asked(self, node: N) -> Bool {
  @frontier.id_of(node) is some(id) and @answers.has(id)
}

// Whether this is the node that's due.
internal spec fn CheapestFirst.is_at(self, node: N) -> Bool {
  @due is some(id) and @frontier.id_of(node) == id
}

// Whether the walk has gone on from this node, or never will because it was pruned.
internal spec fn CheapestFirst.has_left(self, node: N) -> Bool {
  @has_yielded(node) and not @is_at(node)
}

internal spec fn CheapestFirst.is_over(self) -> Bool {
  @starts.is_empty() and @due is none and @frontier.has_none_within(@budget)
}

// The cost that a node was yielded at.
internal spec fn CheapestFirst.cost_of(self, node: N) -> Total {
  @routes.cost_if_known(@frontier.id_of(node))
}

// Whether no waiting node that's within the budget has a lower cost plus estimate than this one.
spec fn CheapestFirst.is_ahead(self, arrival: Arrival<N>) -> Bool {
  @frontier.waits_behind(arrival.node, arrival.cost, @budget else i128.max_value())
}

// Whether a way is a start's, or ends with an edge that was listed. Its cost is bounded by the
// number of nodes that it can have gone on from, so no total can overflow.
spec fn CheapestFirst.is_real(self, node: N, way: Way<M>, earlier: Int) -> Bool {
  if not 0 <= way.cost <= earlier * 4_294_967_295 { return false }
  link = way.link else return way.cost == 0 and @is_start(node)
  link.parent < @routes.size()
    and @answers.get(link.parent) is some(answer)
    and any step in answer {
      step.target == node
        and identical(step.move, link.move)
        and way.cost == @routes.cost(link.parent) + step.cost
    }
}

spec fn CheapestFirst.has_real_ways(self) -> Bool {
  every node: N {
    if @frontier.way_of(node) is some(way) { @is_real(node, way, @routes.size()) }
  }
}

// Whether the walk has no use for a way of this cost: it has already gone on from the node, no
// budget could let the way in, or the one that's kept is as cheap.
spec fn CheapestFirst.has_no_use_for(self, node: N, cost: Int) -> Bool {
  @has_left(node)
    or (@frontier.highest_budget is some(most) and cost > most)
    or (@is_at(node) and @cost_of(node) <= cost)
    or (@frontier.way_of(node) is some(way) and way.cost <= cost)
}

// Whether all that the earlier walk had yielded is still here, unchanged.
internal spec fn CheapestFirst.keeps(self, earlier: CheapestFirst<N, M>) -> Bool {
  @budget == earlier.budget
    and @frontier.highest_budget == earlier.frontier.highest_budget
    and @all_starts == earlier.all_starts
    and @routes.keeps(earlier.routes)
    and every node: N {
      if earlier.has_yielded(node) {
        @frontier.id_of(node) == earlier.frontier.id_of(node)
          and @frontier.estimate_of(node) == earlier.frontier.estimate_of(node)
      }
    }
}

// Whether an advance recorded the node that it yielded, which is new, and no other.
internal spec fn CheapestFirst.has_recorded(
  self,
  earlier: CheapestFirst<N, M>,
  yielded: Arrival<N>?,
) -> Bool {
  id = earlier.routes.size()
  if yielded is some(arrival) {
    not earlier.has_yielded(arrival.node)
      and @routes.size() == id + 1
      and @routes.arrival(id) == arrival
  } else {
    @routes.size() == id
  }
}

// Whether the answers are those that this function gives.
internal spec fn CheapestFirst.agrees_with<N: Key + Copy + Owned, M: Owned, E>(
  self,
  successors: fn(N) -> List<Step<N, M>> fails E,
) -> Bool {
  every node: N {
    if @frontier.id_of(node) is some(id)
        and @answers.get(id) is some(answer)
        and successors(node) returns steps {
      identical(steps, answer)
    }
  }
}
