// What a walk remembers, unless it's cheapest first: the nodes that it has yielded, and how it got
// to each.
//
// The definitions that its claims are written in terms of are in its parts, and are never compiled.
part tree/shared_specs, tree/nearest_first_specs, tree/depth_first_specs

// A node that a walk has yielded. Its depth is the number of edges on the walk's path to it.
pub data Visit<N> { node: N, depth: Size }

// A node's position in the order that the nodes were yielded.
pub type Id = Size

// How a node was first reached. A start has no parent.
type Origin { parent: Id?, depth: Size, is_pruned: Bool = false }

pub type Tree<N: Key + Copy + Owned> {
  // A Map keeps its entries in the order that they were added, so a node's Id is its position here,
  // and each node is stored only once.
  origins: Map<N, Origin>,
  pub readonly limit: Size?,
  // Only proofs see these two, and a build leaves them out.
  starts: ProofOnly<List<N>>,
  answers: ProofOnly<Answers<N>>,
  // Whether the walk is paused at the newest node, and so hasn't asked for its successors.
  pub readonly can_prune: Bool,
} where not can_prune or origins.size > 0
  // A node is no deeper than the number of nodes before it, so no depth can overflow.
  claim every id in 0..@origins.size { @origins.value_at(id).depth <= id }

  // A node is one deeper than its parent, which came earlier.
  claim every id in 0..@origins.size {
    origin = @origins.value_at(id)
    if origin.parent is some(parent) {
      parent < id and origin.depth == @origins.value_at(parent).depth + 1
    } else {
      origin.depth == 0
    }
  }

pub fn Tree.new(starts: [N], limit: Size?) -> Tree<N> {
  claim result.size() == 0 and result.is_steady()
  claim every node: N { result.leads(none, node) == starts.has(node) }

  Tree {
    origins: Map(),
    limit,
    starts: proof_only(starts),
    answers: proof_only(Answers { first: SpecMap<N, List<N>>(), are_steady: true }),
    can_prune: false,
  }
}

pub fn Tree.size(self) -> Size { @origins.size }

pub fn Tree.has(self, node: N) -> Bool { @origins.has(node) }

pub fn Tree.find(self, node: N) -> Id? { try @origins.position(node) }

pub fn Tree.node(self, id: Id) -> read N { @origins.key_at(id) }

pub fn Tree.parent(self, id: Id) -> Id? { @origins.value_at(id).parent }

pub fn Tree.depth(self, id: Id) -> Size { @origins.value_at(id).depth }

// Records a node that's new, and about to be yielded.
pub fn Tree.add(edit self, take node: N, parent: Id?) -> Visit<N> {
  claim @has_same_answers(old self) and @can_prune
  claim if not (old self).has(old node) {
    result.node == old node and @has_added(old self, result) and @parent(@size() - 1) == parent
  }

  claim if (old self).is_sound() and (old self).leads(parent, old node) { @is_sound() }

  depth = if parent is some(id) { @depth(id) + 1 } else { 0 }
  _ = @origins.position_or_insert(node, Origin { parent, depth })
  @can_prune = true
  Visit { node, depth }
}

// A walk calls this as it moves on, after which it's too late to prune the newest node.
pub fn Tree.resume(edit self) {
  claim not @can_prune

  @can_prune = false
}

pub fn Tree.prune_newest(edit self) {
  require @can_prune

  claim @is_pruned(@size() - 1)
  claim if (old self).is_sound() { @is_sound() }

  @origins.value_at(@size() - 1).is_pruned = true
}

// Whether a walk may ask for this node's successors.
pub fn Tree.may_expand(self, id: Id) -> Bool {
  origin = @origins.value_at(id)
  if @limit is some(limit) and origin.depth >= limit { return false }
  not origin.is_pruned
}

// Returns the successors that a walk should follow from this node, last first, so that `pop` hands
// them out in the caller's order.
pub fn Tree.expand<N: Key + Copy + Owned, E>(
  edit self,
  id: Id,
  successors: fn(N) -> List<N> fails E,
) -> List<N> fails E {
  claim if succeeds and @is_steady() {
    @has_asked(id) and every node: N { result.has(node) == @leads(id, node) }
  }

  claim if (old self).agrees_with(successors) { @agrees_with(successors) }
  claim if (old self).is_sound() { @is_sound() }

  if not @may_expand(id) { return [] }
  var nodes = successors(@node(id))
  @answers = proof_only(@answers.with_answer(@node(id), nodes))
  nodes.reverse()
  nodes
}

// Returns the nodes from a start to this one, including both, or none if it hasn't been yielded.
pub fn Tree.path_to(self, node: N) -> List<N>? {
  claim (result is not none) == @has(node)
  claim if result is some(path) { @find(node) is some(id) and path == @lineage(id) }
  claim terminates

  @path_below(0, try @find(node))
}

// Returns the path to a node, without the ancestors that are above the top depth. It takes time in
// proportion to what it returns, however deep that lies.
pub fn Tree.path_below(self, top: Size, last: Id) -> List<N> {
  claim if top <= @depth(last) { result == @lineage(last)[top..] }

  var path: List<N> = [@node(last)], id = last
  for depth in reverse top..@depth(last) {
    invariant id < @size() and (top > @depth(last) or @depth(id) == depth)
    invariant path.size > 0 and path[path.size - 1] == @node(id)
    invariant @lineage(last) == @lineage(id) + path[..path.size - 1].reversed()

    parent = @parent(id) else break
    path.push(@node(parent))
    id = parent
  }

  path.reverse()
  path
}
