import ./tree { Id, Tree, Visit }

// A node that a walk is in the middle of exploring. A stack of these, from a start down, takes the
// place of the call stack.
pub type Frame<N: Key + Copy + Owned> {
  pub readonly id: Id,
  // Its successors that haven't been looked at yet, last first. It's none until the walk moves on
  // from the node, so that there's a chance to prune it.
  pub readonly pending: List<N>?,
}

pub fn Frame.new(id: Id) -> Frame<N> { Frame { id, pending: none } }

// Hands out the successors that the walk should follow, one at a time.
pub fn Frame.next_successor<N: Key + Copy + Owned, E>(
  edit self,
  edit tree: Tree<N>,
  successors: fn(N) -> List<N> fails E,
) -> N? fails E {
  claim if succeeds and result is not none { @work_left() < (old self).work_left() }

  if @pending is none { @pending = tree.expand(@id, successors) }
  edit pending = try @pending
  pending.pop()
}

// Yields a node that's new, and pushes its frame.
pub fn enter<N: Key + Copy + Owned>(
  edit stack: List<Frame<N>>,
  edit tree: Tree<N>,
  take node: N,
) -> Visit<N> {
  parent = stack.last()?.id
  stack.push(Frame.new(tree.size()))
  tree.add(node, parent)
}

// A number that falls each time that the top of the stack hands out a successor. Only the proofs
// that a step ends use it. If it were a `spec fn`, an importer's check couldn't follow them.
pub fn work_left<N: Key + Copy + Owned>(stack: [Frame<N>]) -> Int {
  if stack.size > 0 { stack[stack.size - 1].work_left() } else { 0 }
}

// Until a node has been asked about, it counts as having more successors than a list can hold.
fn Frame.work_left(self) -> Int {
  if @pending is some(pending) { pending.size } else { 1 << 60 }
}

// Whether the frames lead down the tree from a start, and hold no successors of a node that's
// pruned, or still could be, or is at the limit.
pub spec fn is_stack<N: Key + Copy + Owned>(stack: [Frame<N>], tree: Tree<N>) -> Bool {
  every depth, frame in stack {
    frame.id < tree.size()
      and tree.depth(frame.id) == depth
      and (depth == 0 or tree.parent(frame.id) == stack[depth - 1].id)
      and if frame.pending is some(pending) {
        (pending.is_empty() or tree.may_expand(frame.id))
          and (not tree.is_steady() or every node in pending { tree.leads(frame.id, node) })
          and (frame.id < tree.size() - 1 or not tree.can_prune)
      } else {
        true
      }
  }
}

pub spec fn is_on_stack<N: Key + Copy + Owned>(stack: [Frame<N>], tree: Tree<N>, id: Id) -> Bool {
  id < tree.size() and tree.depth(id) < stack.size and stack[tree.depth(id)].id == id
}
