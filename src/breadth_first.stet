import ./tree { Id, Tree, Visit }

// A walk that yields the nearest nodes first. It asks for a node's successors at most once.
pub type BreadthFirst<N: Key + Copy + Owned> {
  tree: Tree<N>,
  // The nodes are expanded in the order that they were yielded, so the tree is also the queue. This
  // is the node that was expanded last, or none while the starts are being yielded.
  parent: Id?,
  // Its successors that haven't been looked at yet, last first.
  pending: List<N>,
}
  claim @tree.is_sound()
  claim if @parent is some(id) {
    id < @tree.size()
      and (@pending.is_empty() or @tree.may_expand(id))
      and (id < @tree.size() - 1 or not @tree.can_prune)
  }

  // The depths only rise, and none is more than a level below the node that's being expanded.
  claim every id in 0..@tree.size() {
    @tree.depth(id) <= @tree.depth_below(@parent)
      and every earlier in 0..id { @tree.depth(earlier) <= @tree.depth(id) }
  }

  // Nothing has been made up or dropped: each start, and each edge of a node that has been
  // expanded, has been followed or is still waiting.
  claim if @tree.is_steady() {
    every node in @pending { @tree.leads(@parent, node) }
  }
  claim if @tree.is_steady() { @tree.covers(@parent, @pending) }
  claim if @tree.is_steady() and @parent is some(last) {
    @tree.covers(none, []) and every id in 0..last { @tree.covers(id, []) }
  }

// Begins a walk. The starts are at depth 0, and are yielded first. With a limit, the walk yields
// only the nodes that are at most that many edges from a start.
pub fn BreadthFirst.new(starts: [N], limit: Size? = none) -> BreadthFirst<N> {
  BreadthFirst { tree: Tree.new(starts, limit), parent: none, pending: starts.reversed() }
}

// Yields the next node, or none if the walk is over. If `successors` fails then so does this, and
// the next call asks about the same node again.
pub fn BreadthFirst.next<N: Key + Copy + Owned, E>(
  edit self,
  successors: fn(N) -> List<N> fails E,
) -> Visit<N>? fails E {
  claim terminates
  claim @can_prune() == (succeeds and result is not none)
  claim @tree.has_recorded(old @tree, if succeeds { result } else { none })
  claim if (old @tree).agrees_with(successors) { @tree.agrees_with(successors) }
  claim if succeeds and @tree.is_steady() {
    if result is some(visit) { @tree.is_complete_to(visit.depth - 1) } else { @tree.is_complete() }
  }

  @tree.resume()
  loop {
    decreases (@tree.size() - (@parent else -1), @pending.size)

    // An importer's proof that this never panics needs this stated.
    invariant if @parent is some(id) { id < @tree.size() }
    invariant if (old @tree).agrees_with(successors) { @tree.agrees_with(successors) }

    if @pending.pop() is some(node) {
      if not @tree.has(node) { return @tree.add(node, @parent) }
    } else {
      id = if @parent is some(last) { last + 1 } else { 0 }
      if id >= @tree.size() { return none }
      @pending = @tree.expand(id, successors)
      @parent = id
    }
  }
}

// Whether the last call of `next` yielded a node, which is when `prune` may be called.
pub fn BreadthFirst.can_prune(self) -> Bool { @tree.can_prune }

// Keeps the walk from ever asking for the successors of the node that it has just yielded. It may
// still reach them by other routes.
pub fn BreadthFirst.prune(edit self) {
  require @can_prune()

  @tree.prune_newest()
}

// Returns the nodes from a start to this one, including both, or none if it hasn't been yielded.
pub fn BreadthFirst.path_to(self, node: N) -> List<N>? { @tree.path_to(node) }

// The nodes that the walk has yielded, and what it has been told of the graph, for the proofs.
internal spec fn BreadthFirst.memory(self) -> Tree<N> { @tree }
