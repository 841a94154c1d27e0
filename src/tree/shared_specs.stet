// The terms that the proofs of all three walks use: what a tree holds, and what it has been told of
// the graph.
part of tree

// A node's ancestors, from its start down, and then the node itself.
pub spec fn Tree.lineage(self, id: Int) -> [N] {
  decreases id
  claim if 0 <= id < @size() {
    result.size == @depth(id) + 1 and result[@depth(id)] == @node(id)
  }

  if not 0 <= id < @size() { return [] }
  if @parent(id) is some(parent) { @lineage(parent) + [@node(id)] } else { [@node(id)] }
}

// The nodes, in the order that they were yielded.
pub spec fn Tree.nodes(self) -> [N] { @origins.keys() }

// Whether all that the earlier tree recorded is still here, unchanged.
pub spec fn Tree.keeps(self, earlier: Tree<N>) -> Bool {
  @limit == earlier.limit
    and @starts == earlier.starts
    and earlier.origins.entry_list().is_prefix_of(@origins.entry_list())
}

// Whether this is the earlier tree with one more node, which is new.
pub spec fn Tree.has_added(self, earlier: Tree<N>, visit: Visit<N>) -> Bool {
  id = earlier.size()
  not earlier.has(visit.node)
    and @keeps(earlier)
    and @size() == id + 1
    and @node(id) == visit.node
    and @depth(id) == visit.depth
    and not @origins.value_at(id).is_pruned
}

// Whether a step of a walk recorded the node that it yielded, and nothing else.
pub spec fn Tree.has_recorded(self, earlier: Tree<N>, yielded: Visit<N>?) -> Bool {
  if yielded is some(visit) {
    @has_added(earlier, visit)
  } else {
    @keeps(earlier) and @size() == earlier.size()
  }
}

// What the successor function has said so far, which is all that a proof knows of the graph. Its
// answers are steady if it has never changed its mind about a node.
spec data Answers<N: Key + Copy + Owned> { first: SpecMap<N, List<N>>, are_steady: Bool }

spec fn Answers.with_answer(self, node: N, nodes: List<N>) -> Answers<N> {
  if @first.get(node) is some(earlier) {
    Answers { first: @first, are_steady: @are_steady and earlier == nodes }
  } else {
    Answers { first: @first.with_entry(node, nodes), are_steady: @are_steady }
  }
}

pub spec fn Tree.is_pruned(self, id: Id) -> Bool {
  id < @size() and @origins.value_at(id).is_pruned
}

pub spec fn Tree.is_steady(self) -> Bool { @answers.are_steady }

pub spec fn Tree.has_same_answers(self, other: Tree<N>) -> Bool {
  identical(@answers, other.answers)
}

// Whether the answers are those that this function gives.
pub spec fn Tree.agrees_with<N: Key + Copy + Owned, E>(
  self,
  successors: fn(N) -> List<N> fails E,
) -> Bool {
  @is_steady() and every node, answer in @answers.first {
    if successors(node) returns nodes { nodes == answer }
  }
}

// Whether the walk has this node's successors, or shouldn't ask for them.
pub spec fn Tree.has_asked(self, id: Id) -> Bool {
  id < @size() and (@answers.first.has(@node(id)) or not @may_expand(id))
}

// Whether the walk has been told to go on from this parent to this node. With no parent, that's
// whether the node is a start.
pub spec fn Tree.leads(self, parent: Id?, node: N) -> Bool {
  id = parent else return @starts.has(node)
  id < @size()
    and @may_expand(id)
    and @answers.first.get(@node(id)) is some(nodes)
    and nodes.has(node)
}

// Whether each node is a start, or was given as a successor of its parent, which isn't pruned or at
// the limit. That's only known while the answers are steady.
pub spec fn Tree.is_sound(self) -> Bool {
  not @is_steady() or every id in 0..@size() { @leads(@parent(id), @node(id)) }
}
