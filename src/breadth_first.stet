import ./tree { Id, Tree, Visit, to_stack }

// A walk that yields the nearest nodes first. It asks for a node's successors at most once.
pub type BreadthFirst<N: Key + Copy + Owned> {
  tree: Tree<N>,
  // The nodes are expanded in the order that they were yielded, so the tree is also the queue. This
  // is the node that was expanded last, or none while the starts are being yielded.
  parent: Id?,
  // Its successors that haven't been looked at yet.
  pending: List<N>,
}

// Begins a walk. The starts are at depth 0, and are yielded first.
pub fn BreadthFirst.new(starts: [N]) -> BreadthFirst<N> {
  BreadthFirst { tree: Tree.new(), parent: none, pending: starts.reversed() }
}

// Yields the next node, or none if the walk is over. If `successors` fails then so does this, and
// the next call asks about the same node again.
pub fn BreadthFirst.next<N: Key + Copy + Owned, E>(
  edit self,
  successors: fn(N) -> List<N> fails E,
) -> Visit<N>? fails E {
  loop {
    if @pending.pop() is some(node) {
      if not @tree.has(node) { return @tree.add(node, @parent) }
    } else {
      id = if @parent is some(last) { last + 1 } else { 0 }
      if id == @tree.size() { return none }
      @pending = to_stack(successors(@tree.node(id)))
      @parent = id
    }
  }
}

// Returns the nodes from a start to this one, including both, or none if it hasn't been yielded.
pub fn BreadthFirst.path_to(self, node: N) -> List<N>? { @tree.path_to(node) }
