// What every walk remembers: the nodes that it has yielded, and how it got to each.

// A node that a walk has yielded. Its depth is the number of edges on the walk's path to it.
pub data Visit<N> { node: N, depth: Size }

// A node's position in the order that the nodes were yielded.
pub type Id = Size

// How a node was first reached. A start has no parent.
type Origin { parent: Id?, depth: Size, is_pruned: Bool = false }

pub type Tree<N: Key + Copy + Owned> {
  // A Map keeps its entries in the order that they were added, so a node's Id is its position here,
  // and each node is stored only once.
  origins: Map<N, Origin>,
  limit: Size?,
  // Whether the walk is paused at the newest node, and so hasn't asked for its successors.
  pub readonly can_prune: Bool,
}

pub fn Tree.new(limit: Size?) -> Tree<N> { Tree { origins: Map(), limit, can_prune: false } }

pub fn Tree.size(self) -> Size { @origins.size }

pub fn Tree.has(self, node: N) -> Bool { @origins.has(node) }

pub fn Tree.find(self, node: N) -> Id? { try @origins.position(node) }

pub fn Tree.node(self, id: Id) -> read N { @origins.key_at(id) }

pub fn Tree.parent(self, id: Id) -> Id? { @origins.value_at(id).parent }

pub fn Tree.depth(self, id: Id) -> Size { @origins.value_at(id).depth }

// Records a node that's about to be yielded.
pub fn Tree.add(edit self, take node: N, parent: Id?) -> Visit<N> {
  depth = if parent is some(id) { @depth(id) + 1 } else { 0 }
  @origins[node] = Origin { parent, depth }
  @can_prune = true
  Visit { node, depth }
}

// A walk calls this as it moves on, after which it's too late to prune the newest node.
pub fn Tree.resume(edit self) { @can_prune = false }

pub fn Tree.prune_newest(edit self) {
  require @can_prune

  @origins.value_at(@size() - 1).is_pruned = true
}

// Whether a walk may ask for this node's successors.
pub fn Tree.may_expand(self, id: Id) -> Bool {
  origin = @origins.value_at(id)
  if @limit is some(limit) and origin.depth >= limit { return false }
  not origin.is_pruned
}

// Returns the successors that a walk should follow from this node, last first, so that `pop` hands
// them out in the caller's order.
pub fn Tree.expand<N: Key + Copy + Owned, E>(
  self,
  id: Id,
  successors: fn(N) -> List<N> fails E,
) -> List<N> fails E {
  if not @may_expand(id) { return [] }
  var nodes = successors(@node(id))
  nodes.reverse()
  nodes
}

// Returns the nodes from a start to this one, including both, or none if it hasn't been yielded.
pub fn Tree.path_to(self, node: N) -> List<N>? {
  var path: List<N> = [node], id = try @origins.position(node)
  while @parent(id) is some(parent) {
    path.push(@node(parent))
    id = parent
  }

  path.reverse()
  path
}
