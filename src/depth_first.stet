import ./tree { Id, Tree, Visit }

// A node on the route that the walk is exploring.
type Frame<N> {
  id: Id,
  // Its successors that haven't been looked at yet, last first. It's none until the walk moves on
  // from the node, so that there's a chance to prune it.
  pending: List<N>? = none,
}

// A walk that follows each route as far as it goes before it backs up, as a recursive search would.
// It asks for a node's successors at most once.
pub type DepthFirst<N: Key + Copy + Owned> {
  tree: Tree<N>,
  // The starts that haven't been looked at yet, last first.
  starts: List<N>,
  // This takes the place of the call stack. A frame's index is its node's depth.
  route: List<Frame<N>>,
}

// Begins a walk, which explores from each start in turn, and skips one that it has already reached.
// A limit counts edges along the route that the walk took, so it can miss a node that has a shorter
// route.
pub fn DepthFirst.new(starts: [N], limit: Size? = none) -> DepthFirst<N> {
  DepthFirst { tree: Tree.new(limit), starts: starts.reversed(), route: [] }
}

// Yields the next node, or none if the walk is over. If `successors` fails then so does this, and
// the next call asks about the same node again.
pub fn DepthFirst.next<N: Key + Copy + Owned, E>(
  edit self,
  successors: fn(N) -> List<N> fails E,
) -> Visit<N>? fails E {
  @tree.resume()
  while edit @route.last() is some(frame) {
    if frame.pending is none { frame.pending = @tree.expand(frame.id, successors) }
    if edit frame.pending is some(pending) and pending.pop() is some(target) {
      if not @tree.has(target) { return @enter(target) }
    } else {
      _ = @route.pop()
    }
  }

  while @starts.pop() is some(start) {
    if not @tree.has(start) { return @enter(start) }
  }

  none
}

// Whether the walk's last step yielded a node, which is when `prune` may be called.
pub fn DepthFirst.can_prune(self) -> Bool { @tree.can_prune }

// Keeps the walk from ever asking for the successors of the node that it has just yielded. It may
// still reach them by other routes.
pub fn DepthFirst.prune(edit self) {
  require @can_prune()

  @tree.prune_newest()
}

// Returns the route that the walk took from a start to this node, including both, or none if the
// node hasn't been yielded.
pub fn DepthFirst.path_to(self, node: N) -> List<N>? { @tree.path_to(node) }

// Extends the route to a node that's new.
fn DepthFirst.enter(edit self, take node: N) -> Visit<N> {
  parent = @route.last()?.id
  @route.push(Frame { id: @tree.size() })
  @tree.add(node, parent)
}
