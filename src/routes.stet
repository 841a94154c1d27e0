// The nodes that a cheapest-first walk has yielded, and the route to each. It's to that walk what a
// Tree is to the others.

import ./cost { Total }
import ./tree { Id }

// A node that the walk has yielded, with the number of edges on its route, and their total cost.
pub data Arrival<N> { node: N, depth: Size, cost: Total }

// The nodes from a start to a goal, including both, the moves between them, and their total cost.
pub data Route<N, M> { nodes: List<N>, moves: List<M>, cost: Total }

// The last edge of a route: the yielded node that it leaves, and its move.
pub data Link<M> { parent: Id, move: M }

// A way to reach a node. A start has no link.
pub data Way<M> { cost: Total, link: Link<M>? }

// What a path needs to know of a node. The frontier has the node too, as a key, and this copy is
// here for speed: a long path took twice as long to read from among the frontier's entries.
type Stop<N> { node: N, parent: Id?, depth: Size }

// What only a route needs, which is kept apart so that a path doesn't have to read past it.
type Fare<M> { cost: Total, move: M? }

// Both lists are by Id.
pub type Routes<N: Copy + Owned, M: Owned> { stops: List<Stop<N>>, fares: List<Fare<M>> }
  claim @stops.size == @fares.size

  // A node is no deeper than the number of nodes before it, so no depth can overflow.
  claim every id, stop in @stops { stop.depth <= id }

  // A node is one move deeper than its parent, which came earlier.
  claim every id, stop in @stops {
    if stop.parent is some(parent) {
      parent < id and stop.depth == @stops[parent].depth + 1 and @fares[id].move is not none
    } else {
      stop.depth == 0
    }
  }

pub fn Routes.new() -> Routes<N, M> {
  claim result.size() == 0

  Routes { stops: [], fares: [] }
}

pub fn Routes.size(self) -> Size { @stops.size }

pub fn Routes.node(self, id: Id) -> read N { @stops[id].node }

pub fn Routes.cost(self, id: Id) -> Total { @fares[id].cost }

// Records a node that's about to be yielded, and the way that it was reached.
pub fn Routes.add(edit self, take node: N, take way: Way<M>) -> Arrival<N> {
  spec id = old @size()

  claim @keeps(old self) and @size() == id + 1
  claim @arrival(id) == result and result.node == old node and identical(@way(id), old way)

  cost = way.cost
  var stop = Stop { node, parent: none, depth: 0 }, fare = Fare<M> { cost, move: none }
  if take way.link is some(link) {
    stop.parent = link.parent
    stop.depth = @stops[link.parent].depth + 1
    fare.move = some(link.move)
  }

  arrival = Arrival { node, depth: stop.depth, cost }
  @stops.push(stop)
  @fares.push(fare)
  arrival
}

pub fn Routes.path_to(self, goal: Id) -> List<N> {
  claim result == @lineage(goal)

  length = @stops[goal].depth
  var nodes = List<N>(), id = goal
  nodes.reserve(length + 1)
  nodes.push(@node(goal))
  for depth in reverse 0..length {
    invariant id < @size() and @stops[id].depth == depth
    invariant nodes.size > 0 and nodes[nodes.size - 1] == @node(id)
    invariant @lineage(goal) == @lineage(id) + nodes[..nodes.size - 1].reversed()

    parent = @stops[id].parent else break
    nodes.push(@node(parent))
    id = parent
  }

  nodes.reverse()
  nodes
}

pub fn Routes.route_to<N: Copy + Owned, M: Copy + Owned>(self, goal: Id) -> Route<N, M> {
  claim result.nodes == @lineage(goal) and result.cost == @cost(goal)
  claim identical(result.moves, @moves_to(goal))

  length = @stops[goal].depth
  var nodes = List<N>(), moves = List<M>(), id = goal
  nodes.reserve(length + 1)
  moves.reserve(length)
  nodes.push(@node(goal))
  for depth in reverse 0..length {
    invariant id < @size() and @stops[id].depth == depth
    invariant nodes.size > 0 and nodes[nodes.size - 1] == @node(id)
    invariant @lineage(goal) == @lineage(id) + nodes[..nodes.size - 1].reversed()
    invariant identical(@moves_to(goal), @moves_to(id) + moves.reversed())

    (some(parent), some(move)) = (@stops[id].parent, @fares[id].move) else break
    nodes.push(@node(parent))
    moves.push(move)
    id = parent
  }

  nodes.reverse()
  moves.reverse()
  Route { nodes, moves, cost: @cost(goal) }
}

// The claims are written in terms of these definitions, which are never compiled.

pub spec fn Routes.arrival(self, id: Id) -> Arrival<N> {
  Arrival { node: @node(id), depth: @stops[id].depth, cost: @cost(id) }
}

// Unlike `cost`, this can't panic, so a function that's claimed never to panic can work out a
// `proof_only` value from it.
pub spec fn Routes.cost_if_known(self, id: Id?) -> Total {
  if id is some(known) and @fares.get(known) is some(fare) { fare.cost } else { 0 }
}

// The way that a node was added with.
pub spec fn Routes.way(self, id: Id) -> Way<M> {
  if @stops[id].parent is some(parent) and @fares[id].move is some(move) {
    Way { cost: @cost(id), link: Link { parent, move } }
  } else {
    Way { cost: @cost(id), link: none }
  }
}

// A node's ancestors, from its start down, and then the node itself.
pub spec fn Routes.lineage(self, id: Int) -> [N] {
  decreases id
  claim if 0 <= id < @size() {
    result.size == @stops[id].depth + 1 and result[result.size - 1] == @node(id)
  }

  if not 0 <= id < @size() { return [] }
  if @stops[id].parent is some(parent) { @lineage(parent) + [@node(id)] } else { [@node(id)] }
}

// The moves between the nodes of a lineage.
pub spec fn Routes.moves_to(self, id: Int) -> [M] {
  decreases id
  claim if 0 <= id < @size() { result.size == @stops[id].depth }

  if not 0 <= id < @size() { return [] }
  if @way(id).link is some(link) { @moves_to(link.parent) + [link.move] } else { [] }
}

// Whether all that was recorded earlier is still here, unchanged.
pub spec fn Routes.keeps(self, earlier: Routes<N, M>) -> Bool {
  earlier.size() <= @size() and every id in 0..earlier.size() {
    identical(@stops[id], earlier.stops[id]) and identical(@fares[id], earlier.fares[id])
  }
}
