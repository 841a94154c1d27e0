import ./frontier { Cost, Frontier, Link, Rank, Total, Way }
import ./tree { Tree }

// An edge, as a successor function lists it.
pub data Step<N, M> { target: N, cost: Cost, move: M }

// A node that the walk has yielded, with the number of edges on its route, and their total cost.
pub data Arrival<N> { node: N, depth: Size, cost: Total }

// The nodes from a start to a goal, including both, the moves between them, and their total cost.
pub data Route<N, M> { nodes: List<N>, moves: List<M>, cost: Total }

// A walk that yields the cheapest nodes first. It asks for a node's successors at most once.
pub type CheapestFirst<N: Key + Copy + Owned, M: Owned> {
  tree: Tree<N>,
  frontier: Frontier<N, M>,
  // The starts, until the first advance offers them to the frontier.
  starts: List<N>,
  // How many of the tree's nodes the walk has gone on from. That's all, or all but the newest.
  expanded: Size,
  budget: Size?,
}

// Begins a walk. The starts cost 0. With a budget, the walk yields only the nodes that cost at most
// that much.
pub fn CheapestFirst.new(starts: [N], budget: Size? = none) -> CheapestFirst<N, M> {
  CheapestFirst {
    tree: Tree.new(starts, none),
    frontier: Frontier.new(),
    starts,
    expanded: 0,
    budget,
  }
}

// Yields the next node, or none if the walk is over. If `successors` fails then so does this, and
// the next call asks about the same node again.
//
// `estimate` guesses what's left to pay from a node, and is asked at most once about each. If it
// ever drops along an edge by more than that edge costs, routes may not be cheapest, and a budget
// may miss nodes.
pub fn CheapestFirst.next<N: Key + Copy + Owned, M: Owned, E>(
  edit self,
  successors: fn(N) -> List<Step<N, M>> fails E,
  estimate: fn(N) -> Cost = no_estimate,
) -> Arrival<N>? fails E {
  @tree.resume()
  @offer_starts(estimate)
  if @expanded < @tree.size() {
    steps = if @tree.may_expand(@expanded) { successors(@tree.node(@expanded)) } else { [] }
    @offer_steps(steps, estimate)
  }

  node = try @frontier.settle_next()
  way = @frontier.way_to(node)
  visit = @tree.add(node, way.link?.parent)
  Arrival { node: visit.node, depth: visit.depth, cost: way.cost }
}

pub fn no_estimate<N>(_node: N) -> Cost { 0 }

fn CheapestFirst.offer_starts(edit self, estimate: fn(N) -> Cost) {
  for position, start in @starts {
    @frontier.offer(start, Way { cost: 0, link: none }, Rank { round: 0, position }, estimate)
  }

  @starts = []
}

// Goes on from the newest node, whose edges these are.
fn CheapestFirst.offer_steps(edit self, take steps: List<Step<N, M>>, estimate: fn(N) -> Cost) {
  parent = @expanded
  paid = @frontier.way_to(@tree.node(parent)).cost
  @expanded += 1
  for position, step in take steps {
    cost = paid + step.cost
    if @budget is some(budget) and cost > budget { continue }
    way = Way { cost, link: Link { parent, move: step.move } }
    @frontier.offer(step.target, way, Rank { round: @expanded, position }, estimate)
  }
}

// Whether the last call of `next` yielded a node, which is when `prune` may be called.
pub fn CheapestFirst.can_prune(self) -> Bool { @tree.can_prune }

// Keeps the walk from ever asking for the successors of the node that it has just yielded. It may
// still reach them by other routes.
pub fn CheapestFirst.prune(edit self) {
  require @can_prune()

  @tree.prune_newest()
}

// Returns the nodes from a start to this one, including both, or none if it hasn't been yielded.
pub fn CheapestFirst.path_to(self, node: N) -> List<N>? { @tree.path_to(node) }

// Returns the route from a start to this node, or none if it hasn't been yielded.
pub fn CheapestFirst.route_to<N: Key + Copy + Owned, M: Copy + Owned>(
  self,
  node: N,
) -> Route<N, M>? {
  nodes = try @path_to(node)
  moves = nodes.filter_map(stop => @frontier.way_to(stop).link?.move)
  Route { nodes, moves, cost: @frontier.way_to(node).cost }
}
