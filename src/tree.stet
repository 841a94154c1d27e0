// What every walk remembers: the nodes that it has yielded, and how it got to each.

// A node that a walk has yielded. Its depth is the number of edges on the walk's path to it.
pub data Visit<N> { node: N, depth: Size }

// A node's position in the order that the nodes were yielded.
pub type Id = Size

// How a node was first reached. A start has no parent.
type Origin { parent: Id?, depth: Size }

// A Map keeps its entries in the order that they were added, so a node's Id is its position there,
// and each node is stored only once.
pub type Tree<N: Key + Copy + Owned> { origins: Map<N, Origin> }

pub fn Tree.new() -> Tree<N> { Tree { origins: Map() } }

pub fn Tree.size(self) -> Size { @origins.size }

pub fn Tree.has(self, node: N) -> Bool { @origins.has(node) }

pub fn Tree.node(self, id: Id) -> read N { @origins.key_at(id) }

pub fn Tree.depth(self, id: Id) -> Size { @origins.value_at(id).depth }

// Records a node that's about to be yielded.
pub fn Tree.add(edit self, take node: N, parent: Id?) -> Visit<N> {
  depth = if parent is some(id) { @depth(id) + 1 } else { 0 }
  @origins[node] = Origin { parent, depth }
  Visit { node, depth }
}

// Returns the nodes from a start to this one, including both, or none if it hasn't been yielded.
pub fn Tree.path_to(self, node: N) -> List<N>? {
  var path: List<N> = [node], id = try @origins.position(node)
  while @origins.value_at(id).parent is some(parent) {
    path.push(@node(parent))
    id = parent
  }

  path.reverse()
  path
}

// Returns the nodes in the opposite order, so that `pop` hands them out in the caller's.
pub fn to_stack<N: Owned>(take nodes: List<N>) -> List<N> {
  nodes.reverse()
  nodes
}
