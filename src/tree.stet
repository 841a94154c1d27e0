// What a walk remembers, unless it's cheapest first: the nodes that it has yielded, and how it got
// to each.

// A node that a walk has yielded. Its depth is the number of edges on the walk's path to it.
pub data Visit<N> { node: N, depth: Size }

// A node's position in the order that the nodes were yielded.
pub type Id = Size

// How a node was first reached. A start has no parent.
type Origin { parent: Id?, depth: Size, is_pruned: Bool = false }

pub type Tree<N: Key + Copy + Owned> {
  // A Map keeps its entries in the order that they were added, so a node's Id is its position here,
  // and each node is stored only once.
  origins: Map<N, Origin>,
  pub readonly limit: Size?,
  // Only proofs see these two, and a build leaves them out.
  starts: ProofOnly<List<N>>,
  answers: ProofOnly<Answers<N>>,
  // Whether the walk is paused at the newest node, and so hasn't asked for its successors.
  pub readonly can_prune: Bool,
} where not can_prune or origins.size > 0
  // A node is no deeper than the number of nodes before it, so no depth can overflow.
  claim every id in 0..@origins.size { @origins.value_at(id).depth <= id }

  // A node is one deeper than its parent, which came earlier.
  claim every id in 0..@origins.size {
    origin = @origins.value_at(id)
    if origin.parent is some(parent) {
      parent < id and origin.depth == @origins.value_at(parent).depth + 1
    } else {
      origin.depth == 0
    }
  }

pub fn Tree.new(starts: [N], limit: Size?) -> Tree<N> {
  claim result.size() == 0 and result.is_steady()
  claim every node: N { result.leads(none, node) == starts.has(node) }

  Tree {
    origins: Map(),
    limit,
    starts: proof_only(starts),
    answers: proof_only(Answers { first: SpecMap<N, List<N>>(), are_steady: true }),
    can_prune: false,
  }
}

pub fn Tree.size(self) -> Size { @origins.size }

pub fn Tree.has(self, node: N) -> Bool { @origins.has(node) }

pub fn Tree.find(self, node: N) -> Id? { try @origins.position(node) }

pub fn Tree.node(self, id: Id) -> read N { @origins.key_at(id) }

pub fn Tree.parent(self, id: Id) -> Id? { @origins.value_at(id).parent }

pub fn Tree.depth(self, id: Id) -> Size { @origins.value_at(id).depth }

// Records a node that's new, and about to be yielded.
pub fn Tree.add(edit self, take node: N, parent: Id?) -> Visit<N> {
  claim @has_same_answers(old self) and @can_prune
  claim if not (old self).has(old node) {
    result.node == old node and @has_added(old self, result) and @parent(@size() - 1) == parent
  }

  claim if (old self).is_sound() and (old self).leads(parent, old node) { @is_sound() }

  depth = if parent is some(id) { @depth(id) + 1 } else { 0 }
  _ = @origins.position_or_insert(node, Origin { parent, depth })
  @can_prune = true
  Visit { node, depth }
}

// A walk calls this as it moves on, after which it's too late to prune the newest node.
pub fn Tree.resume(edit self) {
  claim not @can_prune

  @can_prune = false
}

pub fn Tree.prune_newest(edit self) {
  require @can_prune

  claim @is_pruned(@size() - 1)
  claim if (old self).is_sound() { @is_sound() }

  @origins.value_at(@size() - 1).is_pruned = true
}

// Whether a walk may ask for this node's successors.
pub fn Tree.may_expand(self, id: Id) -> Bool {
  origin = @origins.value_at(id)
  if @limit is some(limit) and origin.depth >= limit { return false }
  not origin.is_pruned
}

// Returns the successors that a walk should follow from this node, last first, so that `pop` hands
// them out in the caller's order.
pub fn Tree.expand<N: Key + Copy + Owned, E>(
  edit self,
  id: Id,
  successors: fn(N) -> List<N> fails E,
) -> List<N> fails E {
  claim if succeeds and @is_steady() {
    @has_asked(id) and every node: N { result.has(node) == @leads(id, node) }
  }

  claim if (old self).agrees_with(successors) { @agrees_with(successors) }
  claim if (old self).is_sound() { @is_sound() }

  if not @may_expand(id) { return [] }
  var nodes = successors(@node(id))
  @answers = proof_only(@answers.with_answer(@node(id), nodes))
  nodes.reverse()
  nodes
}

// Returns the nodes from a start to this one, including both, or none if it hasn't been yielded.
pub fn Tree.path_to(self, node: N) -> List<N>? {
  claim (result is not none) == @has(node)
  claim if result is some(path) { @find(node) is some(id) and path == @lineage(id) }
  claim terminates

  @path_below(0, try @find(node))
}

// Returns the path to a node, without the ancestors that are above the top depth. It takes time in
// proportion to what it returns, however deep that lies.
pub fn Tree.path_below(self, top: Size, last: Id) -> List<N> {
  claim if top <= @depth(last) { result == @lineage(last)[top..] }

  var path: List<N> = [@node(last)], id = last
  for depth in reverse top..@depth(last) {
    invariant id < @size() and (top > @depth(last) or @depth(id) == depth)
    invariant path.size > 0 and path[path.size - 1] == @node(id)
    invariant @lineage(last) == @lineage(id) + path[..path.size - 1].reversed()

    parent = @parent(id) else break
    path.push(@node(parent))
    id = parent
  }

  path.reverse()
  path
}

// The claims are written in terms of these definitions, which are never compiled.
//
// No code that ships should have a `proved require`, even a private helper, since each program that
// imported the package would have to prove it again for its own types. A `must` line about panics
// would do the same, so proved.stet claims `never panics` instead.

// A node's ancestors, from its start down, and then the node itself.
pub spec fn Tree.lineage(self, id: Int) -> [N] {
  decreases id
  claim if 0 <= id < @size() {
    result.size == @depth(id) + 1 and result[@depth(id)] == @node(id)
  }

  if not 0 <= id < @size() { return [] }
  if @parent(id) is some(parent) { @lineage(parent) + [@node(id)] } else { [@node(id)] }
}

// The nodes, in the order that they were yielded.
pub spec fn Tree.nodes(self) -> [N] { @origins.keys() }

// Whether all that the earlier tree recorded is still here, unchanged.
pub spec fn Tree.keeps(self, earlier: Tree<N>) -> Bool {
  @limit == earlier.limit
    and @starts == earlier.starts
    and earlier.origins.entry_list().is_prefix_of(@origins.entry_list())
}

// Whether this is the earlier tree with one more node, which is new.
pub spec fn Tree.has_added(self, earlier: Tree<N>, visit: Visit<N>) -> Bool {
  id = earlier.size()
  not earlier.has(visit.node)
    and @keeps(earlier)
    and @size() == id + 1
    and @node(id) == visit.node
    and @depth(id) == visit.depth
    and not @origins.value_at(id).is_pruned
}

// Whether a step of a walk recorded the node that it yielded, and nothing else.
pub spec fn Tree.has_recorded(self, earlier: Tree<N>, yielded: Visit<N>?) -> Bool {
  if yielded is some(visit) {
    @has_added(earlier, visit)
  } else {
    @keeps(earlier) and @size() == earlier.size()
  }
}

// What the successor function has said so far, which is all that a proof knows of the graph. Its
// answers are steady if it has never changed its mind about a node.
spec data Answers<N: Key + Copy + Owned> { first: SpecMap<N, List<N>>, are_steady: Bool }

spec fn Answers.with_answer(self, node: N, nodes: List<N>) -> Answers<N> {
  if @first.get(node) is some(earlier) {
    Answers { first: @first, are_steady: @are_steady and earlier == nodes }
  } else {
    Answers { first: @first.with_entry(node, nodes), are_steady: @are_steady }
  }
}

pub spec fn Tree.is_pruned(self, id: Id) -> Bool {
  id < @size() and @origins.value_at(id).is_pruned
}

pub spec fn Tree.is_steady(self) -> Bool { @answers.are_steady }

pub spec fn Tree.has_same_answers(self, other: Tree<N>) -> Bool {
  identical(@answers, other.answers)
}

// Whether the answers are those that this function gives.
pub spec fn Tree.agrees_with<N: Key + Copy + Owned, E>(
  self,
  successors: fn(N) -> List<N> fails E,
) -> Bool {
  @is_steady() and every node, answer in @answers.first {
    if successors(node) returns nodes { nodes == answer }
  }
}

// Whether the walk has this node's successors, or shouldn't ask for them.
pub spec fn Tree.has_asked(self, id: Id) -> Bool {
  id < @size() and (@answers.first.has(@node(id)) or not @may_expand(id))
}

// Whether the walk has been told to go on from this parent to this node. With no parent, that's
// whether the node is a start.
pub spec fn Tree.leads(self, parent: Id?, node: N) -> Bool {
  id = parent else return @starts.has(node)
  id < @size()
    and @may_expand(id)
    and @answers.first.get(@node(id)) is some(nodes)
    and nodes.has(node)
}

// Whether each node is a start, or was given as a successor of its parent, which isn't pruned or at
// the limit. That's only known while the answers are steady.
pub spec fn Tree.is_sound(self) -> Bool {
  not @is_steady() or every id in 0..@size() { @leads(@parent(id), @node(id)) }
}

// The depth of a parent's children.
pub spec fn Tree.depth_below(self, parent: Id?) -> Int {
  if parent is some(id) and id < @size() { @depth(id) + 1 } else { 0 }
}

pub spec fn Tree.has_within(self, node: N, depth: Int) -> Bool {
  @find(node) is some(id) and @depth(id) <= depth
}

// Whether each of a parent's targets is pending, or has been yielded no more than a level below it.
pub spec fn Tree.covers(self, parent: Id?, pending: [N]) -> Bool {
  if parent is some(id) and not @has_asked(id) { return false }
  every node: N {
    if @leads(parent, node) { pending.has(node) or @has_within(node, @depth_below(parent)) }
  }
}

// Whether the walk has followed every edge that could lead to a node at this depth or less.
pub spec fn Tree.is_complete_to(self, depth: Int) -> Bool {
  (depth < 0 or @covers(none, [])) and every id in 0..@size() {
    if @depth(id) < depth { @covers(id, []) }
  }
}

pub spec fn Tree.is_complete(self) -> Bool {
  @covers(none, []) and every id in 0..@size() { @covers(id, []) }
}

// Whether each node that a parent leads to is pending, or has been yielded at any depth.
pub spec fn Tree.reaches(self, parent: Id?, pending: [N]) -> Bool {
  if parent is some(id) and not @has_asked(id) { return false }
  every node: N {
    if @leads(parent, node) { pending.has(node) or @has(node) }
  }
}

// Whether no edge that the walk should follow leads out of the tree.
pub spec fn Tree.is_closed(self) -> Bool {
  @reaches(none, []) and every id in 0..@size() { @reaches(id, []) }
}

// Whether the first node is on the path to the second. That includes the second itself.
pub spec fn Tree.is_ancestor(self, ancestor: Int, id: Int) -> Bool {
  decreases id
  claim if result { ancestor <= id }

  id == ancestor
    or (0 <= id < @size() and @parent(id) is some(parent) and @is_ancestor(ancestor, parent))
}

// A lineage has each ancestor just once, at that one's depth, and no other node.
pub proof fn lineage_lists_ancestors<N: Key + Copy + Owned>(tree: Tree<N>, other: Id, id: Id) {
  require other < tree.size(), id < tree.size()
  decreases id

  claim if tree.is_ancestor(other, id) { tree.depth(other) <= tree.depth(id) }
  claim every depth, node in tree.lineage(id) {
    (node == tree.node(other)) == (tree.is_ancestor(other, id) and depth == tree.depth(other))
  }

  if tree.parent(id) is some(parent) { lineage_lists_ancestors(tree, other, parent) }
}
