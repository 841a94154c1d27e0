// What every walk remembers: the nodes that it has yielded, and how it got to each.

// A node that a walk has yielded. Its depth is the number of edges on the walk's path to it.
pub data Visit<N> { node: N, depth: Size }

// A node's position in the order that the nodes were yielded.
pub type Id = Size

// How a node was first reached. A start has no parent.
type Origin { parent: Id?, depth: Size, is_pruned: Bool = false }

pub type Tree<N: Key + Copy + Owned> {
  // A Map keeps its entries in the order that they were added, so a node's Id is its position here,
  // and each node is stored only once.
  origins: Map<N, Origin>,
  limit: Size?,
  // Whether the walk is paused at the newest node, and so hasn't asked for its successors.
  pub readonly can_prune: Bool,
}
  claim if @can_prune { @origins.size > 0 }

  // A node is one deeper than its parent, which came earlier, wasn't pruned and was within the
  // limit.
  claim every id in 0..@origins.size {
    origin = @origins.value_at(id)
    if origin.parent is some(parent) {
      parent < id
        and origin.depth == @origins.value_at(parent).depth + 1
        and is_open(@origins.value_at(parent), @limit)
    } else {
      origin.depth == 0
    }
  }

fn is_open(origin: Origin, limit: Size?) -> Bool {
  if limit is some(deepest) and origin.depth >= deepest { return false }
  not origin.is_pruned
}

pub fn Tree.new(limit: Size?) -> Tree<N> { Tree { origins: Map(), limit, can_prune: false } }

pub fn Tree.size(self) -> Size { @origins.size }

pub fn Tree.has(self, node: N) -> Bool { @origins.has(node) }

pub fn Tree.find(self, node: N) -> Id? { try @origins.position(node) }

pub fn Tree.node(self, id: Id) -> read N { @origins.key_at(id) }

pub fn Tree.parent(self, id: Id) -> Id? { @origins.value_at(id).parent }

pub fn Tree.depth(self, id: Id) -> Size { @origins.value_at(id).depth }

// Records a node that's about to be yielded.
pub fn Tree.add(edit self, take node: N, parent: Id?) -> Visit<N> {
  proved require not @has(node)
  proved require if parent is some(id) { id < @size() and @may_expand(id) }

  claim result.node == old node and @has_added(old self, result)
  claim @parent(@size() - 1) == parent and @can_prune

  depth = if parent is some(id) { @depth(id) + 1 } else { 0 }
  @origins[node] = Origin { parent, depth }
  @can_prune = true
  Visit { node, depth }
}

// A walk calls this as it moves on, after which it's too late to prune the newest node.
pub fn Tree.resume(edit self) { @can_prune = false }

pub fn Tree.prune_newest(edit self) {
  require @can_prune

  @origins.value_at(@size() - 1).is_pruned = true
}

// Whether a walk may ask for this node's successors.
pub fn Tree.may_expand(self, id: Id) -> Bool { is_open(@origins.value_at(id), @limit) }

// Returns the successors that a walk should follow from this node, last first, so that `pop` hands
// them out in the caller's order.
pub fn Tree.expand<N: Key + Copy + Owned, E>(
  self,
  id: Id,
  successors: fn(N) -> List<N> fails E,
) -> List<N> fails E {
  if not @may_expand(id) { return [] }
  var nodes = successors(@node(id))
  nodes.reverse()
  nodes
}

// Returns the nodes from a start to this one, including both, or none if it hasn't been yielded.
pub fn Tree.path_to(self, node: N) -> List<N>? {
  claim (result is not none) == @has(node)
  claim if result is some(path) { @find(node) is some(id) and path == @lineage(id) }
  claim terminates

  var path: List<N> = [node], id = try @find(node)
  spec last = id
  while @parent(id) is some(parent) {
    invariant id < @size() and path.size > 0 and path[path.size - 1] == @node(id)
    invariant @lineage(last) == @lineage(id) + path[..path.size - 1].reversed()
    decreases id

    path.push(@node(parent))
    id = parent
  }

  path.reverse()
  path
}

// The claims are written in terms of these definitions, which are never compiled.

// A node's ancestors, from its start down, and then the node itself.
pub spec fn Tree.lineage(self, id: Int) -> [N] {
  decreases id
  claim if 0 <= id < @size() {
    result.size == @depth(id) + 1 and result[@depth(id)] == @node(id)
  }

  if not 0 <= id < @size() { return [] }
  if @parent(id) is some(parent) { @lineage(parent) + [@node(id)] } else { [@node(id)] }
}

// Whether all that the earlier tree recorded is still here, unchanged.
pub spec fn Tree.keeps(self, earlier: Tree<N>) -> Bool {
  @limit == earlier.limit and earlier.origins.entry_list().is_prefix_of(@origins.entry_list())
}

// Whether this is the earlier tree with one more node, which is new.
pub spec fn Tree.has_added(self, earlier: Tree<N>, visit: Visit<N>) -> Bool {
  id = earlier.size()
  not earlier.has(visit.node)
    and @keeps(earlier)
    and @size() == id + 1
    and @node(id) == visit.node
    and @depth(id) == visit.depth
    and not @origins.value_at(id).is_pruned
}

// Whether a step of a walk recorded the node that it yielded, and nothing else.
pub spec fn Tree.has_recorded(self, earlier: Tree<N>, yielded: Visit<N>?) -> Bool {
  if yielded is some(visit) {
    @has_added(earlier, visit)
  } else {
    @keeps(earlier) and @size() == earlier.size()
  }
}
