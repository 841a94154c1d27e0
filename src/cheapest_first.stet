import ./frontier { Frontier, Link, Way }
import ./ticket { Cost, Rank, Total, is_no_higher, is_within }
import ./tree { Tree, Visit }

// An edge, as a successor function lists it.
pub data Step<N, M> { target: N, cost: Cost, move: M }

// A node that the walk has yielded, with the number of edges on its route, and their total cost.
pub data Arrival<N> { node: N, depth: Size, cost: Total }

// The nodes from a start to a goal, including both, the moves between them, and their total cost.
pub data Route<N, M> { nodes: List<N>, moves: List<M>, cost: Total }

// A walk that yields the cheapest nodes first. It asks for a node's successors at most once.
pub type CheapestFirst<N: Key + Copy + Owned, M: Owned> {
  tree: Tree<N>,
  frontier: Frontier<N, M>,
  // The starts, until the first advance offers them to the frontier.
  starts: List<N>,
  // How many of the tree's nodes the walk has gone on from. That's all, or all but the newest.
  expanded: Size,
  budget: Size?,
  // The greatest cost that has been yielded. With an estimate, that needn't be the newest node's.
  dearest: Total,
  // The edges of each node that the walk has gone on from, by its Id. Only proofs see these.
  answers: ProofOnly<List<List<Step<N, M>>>>,
}
  claim @tree.limit is none and @answers.size == @expanded
  claim @expanded <= @tree.size() <= @expanded + 1
  claim if @tree.can_prune { @expanded < @tree.size() }
  claim @starts.is_empty() or @tree.size() == 0
  claim every start in @starts { @tree.leads(none, start) }

  // The tree has just the nodes that are settled, and gives them the parents that their ways do.
  claim every node: N {
    @tree.has(node) == (@frontier.entry(node) is some(entry) and entry.is_settled)
  }

  claim every id in 0..@tree.size() {
    @frontier.entry(@tree.node(id)) is some(entry) and entry.way.link?.parent == @tree.parent(id)
  }

  // The two agree on each node's Id.
  claim @frontier.settled_count() == @tree.size()
  claim every id in 0..@tree.size() { @frontier.has_id(@tree.node(id), id) }

  // Nothing has been made up.
  claim @has_real_ways()

  // The budget allows all that has been yielded, and nothing that's over the ceiling.
  claim is_within(@dearest, @budget) and is_no_higher(@budget, @frontier.ceiling)
  claim every id in 0..@tree.size() { @cost_of(@tree.node(id)) <= @dearest }
  claim @dearest == 0 or any id in 0..@tree.size() { @cost_of(@tree.node(id)) == @dearest }

  // Nothing has been dropped.
  claim every node: N {
    if @tree.leads(none, node) { @starts.has(node) or @covers(node, 0) }
  }

  claim every id, answer in @answers {
    every step in answer { @covers(step.target, @cost_of(@tree.node(id)) + step.cost) }
  }

  claim if @expanded < @tree.size() { @frontier.waits_behind(@tree.node(@expanded), @dearest) }

// Begins a walk. The starts cost 0. With a budget, the walk yields only the nodes that cost at most
// that much.
//
// `is_highest` says that no later budget will be higher than this one, so the walk keeps nothing
// for a route that's over it. With no budget, it makes no difference.
pub fn CheapestFirst.new(
  starts: [N],
  budget: Size? = none,
  is_highest: Bool = false,
) -> CheapestFirst<N, M> {
  CheapestFirst {
    tree: Tree.new(starts, none),
    frontier: Frontier.new(ceiling: if is_highest { budget } else { none }),
    starts,
    expanded: 0,
    budget,
    dearest: 0,
    answers: proof_only([]),
  }
}

// Yields the next node, or none if the walk is over. If `successors` fails then so does this, and
// the next call asks about the same node again.
//
// `estimate` guesses what's left to pay from a node, and is asked at most once about each. If it
// ever drops along an edge by more than that edge costs, routes may not be cheapest, and a budget
// may miss nodes.
pub fn CheapestFirst.next<N: Key + Copy + Owned, M: Owned, E>(
  edit self,
  successors: fn(N) -> List<Step<N, M>> fails E,
  estimate: fn(N) -> Cost = no_estimate,
) -> Arrival<N>? fails E {
  claim terminates
  claim @can_prune() == (succeeds and result is not none)
  claim @keeps(old self)
  claim if succeeds and result is some(arrival) {
    @tree.has_added(old @tree, Visit { node: arrival.node, depth: arrival.depth })
      and arrival.cost == @cost_of(arrival.node)
  } else {
    @tree.size() == (old @tree).size()
  }

  claim if succeeds {
    if result is some(arrival) { @is_at(arrival.node) } else { @is_over() }
  }

  claim if succeeds and result is some(arrival) {
    is_within(arrival.cost, @budget) and @is_ahead(arrival.node)
  }

  claim if succeeds and (old self).is_over() { result is none }
  claim if (old self).agrees_with(successors) { @agrees_with(successors) }
  claim if (old @frontier).agrees_with(estimate) { @frontier.agrees_with(estimate) }

  @tree.resume()
  @offer_starts(estimate)
  if @expanded < @tree.size() {
    steps = if @tree.may_expand(@expanded) { successors(@tree.node(@expanded)) } else { [] }
    @offer_steps(steps, estimate)
  }

  @admit(estimate)
  @yield_cheapest()
}

pub fn no_estimate<N>(_node: N) -> Cost { 0 }

fn CheapestFirst.offer_starts(edit self, estimate: fn(N) -> Cost) {
  claim @starts.is_empty() and @frontier.improves_on(old @frontier)
  claim if (old @starts).is_empty() { identical(@frontier, old @frontier) }
  claim if (old @frontier).agrees_with(estimate) { @frontier.agrees_with(estimate) }

  for position, start in @starts {
    invariant @frontier.improves_on(old @frontier) and @has_real_ways()
    invariant position > 0 or identical(@frontier, old @frontier)
    invariant every earlier in 0..position { @covers(@starts[earlier], 0) }
    invariant if (old @frontier).agrees_with(estimate) { @frontier.agrees_with(estimate) }

    way = Way<M> { cost: 0, link: none }
    @frontier.offer(start, way, Rank { round: 0, position }, @budget, estimate)
  }

  @starts = []
}

// Goes on from the newest node, whose edges these are.
fn CheapestFirst.offer_steps(edit self, take steps: List<Step<N, M>>, estimate: fn(N) -> Cost) {
  require @expanded < @tree.size(), not @tree.can_prune

  claim @expanded == old @expanded + 1 and identical(@answers, old @answers + [old steps])
  claim @frontier.improves_on(old @frontier)
  claim if (old @frontier).agrees_with(estimate) { @frontier.agrees_with(estimate) }

  parent = @expanded
  paid = @frontier.way_to(parent).cost
  @expanded += 1
  @answers = proof_only(@answers + [steps])
  for position, step in take steps {
    invariant @frontier.improves_on(old @frontier) and @has_real_ways()
    invariant every earlier in (old steps)[..position] {
      @covers(earlier.target, paid + earlier.cost)
    }

    invariant if (old @frontier).agrees_with(estimate) { @frontier.agrees_with(estimate) }

    way = Way { cost: paid + step.cost, link: Link { parent, move: step.move } }
    @frontier.offer(step.target, way, Rank { round: @expanded, position }, @budget, estimate)
  }
}

// Lets in the nodes that were listed over an earlier budget, and are within this one.
fn CheapestFirst.admit(edit self, estimate: fn(N) -> Cost) {
  require @expanded == @tree.size()

  claim @keeps(old self) and @frontier.has_admitted(@budget)
  claim if (old @frontier).has_none_within(@budget) { @frontier.has_none_within(@budget) }
  claim if (old @frontier).agrees_with(estimate) { @frontier.agrees_with(estimate) }

  @frontier.admit(@budget, estimate)
}

fn CheapestFirst.yield_cheapest(edit self) -> Arrival<N>? {
  require @expanded == @tree.size(), @starts.is_empty(), @frontier.has_admitted(@budget)

  claim @keeps(old self) and @can_prune() == (result is not none)
  claim if result is some(arrival) {
    @tree.has_added(old @tree, Visit { node: arrival.node, depth: arrival.depth })
      and arrival.cost == @cost_of(arrival.node)
      and @is_ahead(arrival.node)
  } else {
    @tree.size() == (old @tree).size() and @frontier.has_none_within(@budget)
  }

  claim if (old @frontier).has_none_within(@budget) { result is none }
  claim every node: N {
    @frontier.entry(node)?.estimate == (old @frontier).entry(node)?.estimate
  }

  node = try @frontier.settle_next(@budget)
  way = @frontier.way_to(@tree.size())
  (cost, parent) = (way.cost, way.link?.parent)
  visit = @tree.add(node, parent)
  @dearest = max(@dearest, cost)
  Arrival { node: visit.node, depth: visit.depth, cost }
}

// Gives the walk a new budget, or takes it away, and returns true. If a node has been yielded at a
// cost that's over it, this changes nothing and returns false. So it does if the first budget is
// the highest, and this one is higher, or is none.
//
// It isn't an advance. A higher budget brings back what a lower one left out, even if the walk was
// over.
pub fn CheapestFirst.set_budget(edit self, budget: Size?) -> Bool {
  claim if @frontier.ceiling is some(highest) and not (budget is some(most) and most <= highest) {
    not result
  } else {
    result == every id in 0..@tree.size() { is_within(@cost_of(@tree.node(id)), budget) }
  }

  claim identical(self, if result { CheapestFirst { ..old self, budget } } else { old self })

  if not is_within(@dearest, budget) or not is_no_higher(budget, @frontier.ceiling) { return false }
  @budget = budget
  true
}

// Whether the last call of `next` yielded a node, which is when `prune` may be called.
pub fn CheapestFirst.can_prune(self) -> Bool { @tree.can_prune }

// Keeps the walk from ever asking for the successors of the node that it has just yielded. It may
// still reach them by other routes.
pub fn CheapestFirst.prune(edit self) {
  require @can_prune()

  claim @tree.size() == (old @tree).size() and every id in 0..@tree.size() {
    @tree.node(id) == (old @tree).node(id)
      and @tree.depth(id) == (old @tree).depth(id)
      and @tree.is_pruned(id) == (id == @expanded or (old @tree).is_pruned(id))
  }

  @tree.prune_newest()
}

// Returns the nodes from a start to this one, including both, or none if it hasn't been yielded.
pub fn CheapestFirst.path_to(self, node: N) -> List<N>? { @tree.path_to(node) }

// Returns the route from a start to this node, or none if it hasn't been yielded.
pub fn CheapestFirst.route_to<N: Key + Copy + Owned, M: Copy + Owned>(
  self,
  node: N,
) -> Route<N, M>? {
  claim (result is not none) == @tree.has(node)
  claim if result is some(route) {
    route.nodes == @path_to(node)
      and route.cost == @cost_of(node)
      and route.moves.size == route.nodes.size - 1
      and every at, move in route.moves { identical(@link_to(route.nodes[at + 1])?.move, move) }
  }

  goal = try @tree.find(node)
  var moves = List<M>(), id = goal
  while @frontier.way_to(id).link is some(link) {
    decreases id
    invariant id < @tree.size() and @tree.depth(id) + moves.size == @tree.depth(goal)
    invariant @tree.lineage(id).is_prefix_of(@tree.lineage(goal))
    invariant every back, move in moves {
      identical(@link_to(@tree.lineage(goal)[@tree.depth(goal) - back])?.move, move)
    }

    moves.push(link.move)
    id = link.parent
  }

  moves.reverse()
  Route { nodes: @tree.path_below(0, goal), moves, cost: @frontier.way_to(goal).cost }
}

// The claims are written in terms of these definitions, which are never compiled.

// All that the walk remembers, for tour.stet.
internal spec fn CheapestFirst.memory(self) -> Tree<N> { @tree }

internal spec fn CheapestFirst.ways(self) -> Frontier<N, M> { @frontier }

internal spec fn CheapestFirst.spending_limit(self) -> Size? { @budget }

// Whether the walk has gone on from this node, or passed over it because it was pruned.
internal spec fn CheapestFirst.has_left(self, node: N) -> Bool {
  @tree.find(node) is some(id) and id < @expanded
}

// Whether the walk is paused at this node, which is its newest.
internal spec fn CheapestFirst.is_at(self, node: N) -> Bool { @tree.find(node) == @expanded }

internal spec fn CheapestFirst.is_over(self) -> Bool {
  @starts.is_empty() and @expanded == @tree.size() and @frontier.has_none_within(@budget)
}

// The cost of the way that's kept for a node.
internal spec fn CheapestFirst.cost_of(self, node: N) -> Total {
  if @frontier.entry(node) is some(entry) { entry.way.cost } else { 0 }
}

internal spec fn CheapestFirst.link_to(self, node: N) -> Link<M>? {
  @frontier.entry(node)?.way.link
}

// Whether no waiting node that's within the budget has a lower cost plus estimate than this one.
spec fn CheapestFirst.is_ahead(self, node: N) -> Bool {
  @frontier.waits_behind(node, @budget else i128.max_value())
}

// Whether a way is a start's, or ends with an edge that was listed. Its cost is bounded by the
// edges that it can have, so no total can overflow.
spec fn CheapestFirst.is_real(self, node: N, way: Way<M>) -> Bool {
  if not 0 <= way.cost <= @expanded * 4_294_967_295 { return false }
  link = way.link else return way.cost == 0 and @tree.leads(none, node)
  link.parent < min(@answers.size, @tree.size()) and any step in @answers[link.parent] {
    step.target == node
      and identical(step.move, link.move)
      and way.cost == @cost_of(@tree.node(link.parent)) + step.cost
  }
}

spec fn CheapestFirst.has_real_ways(self) -> Bool {
  every node: N {
    if @frontier.entry(node) is some(entry) { @is_real(node, entry.way) }
  }
}

// Whether the walk has no use for a way of this cost: it has already gone on from the node, no
// budget could let the way in, or the one that's kept is as cheap.
spec fn CheapestFirst.covers(self, node: N, cost: Int) -> Bool {
  @has_left(node)
    or (@frontier.ceiling is some(most) and cost > most)
    or (@frontier.entry(node) is some(entry) and entry.way.cost <= cost)
}

// Whether all that the earlier walk had yielded is still here, unchanged.
spec fn CheapestFirst.keeps(self, earlier: CheapestFirst<N, M>) -> Bool {
  @budget == earlier.budget
    and @frontier.ceiling == earlier.frontier.ceiling
    and @tree.keeps(earlier.tree)
    and every node: N {
      if earlier.tree.has(node) {
        identical(@frontier.entry(node), earlier.frontier.entry(node))
      }
    }
}

// Whether the answers are those that this function gives. A pruned node counts as having no edges.
internal spec fn CheapestFirst.agrees_with<N: Key + Copy + Owned, M: Owned, E>(
  self,
  successors: fn(N) -> List<Step<N, M>> fails E,
) -> Bool {
  every id, answer in @answers {
    if id >= @tree.size() or @tree.is_pruned(id) {
      answer.is_empty()
    } else {
      if successors(@tree.node(id)) returns steps { identical(steps, answer) }
    }
  }
}
