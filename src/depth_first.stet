import ./frame { Frame, enter, is_on_stack, is_stack, work_left }
import ./tree { Id, Tree, Visit, lineage_lists_ancestors }

// Where an edge's target stood when the walk followed that edge.
pub type EdgeKind =
  | tree     // It was new, and is yielded next.
  | back     // It was on the path to the source, or was the source, so the edge closes a cycle.
  | forward  // It was finished, and had been reached through the source.
  | cross    // It was finished, and had been reached before the source.

pub data Edge<N> { source: N, target: N, kind: EdgeKind }

// A node's `visit` and `finish` enclose its edges, and all that the walk first reached by them.
pub type Event<N> = visit(Visit<N>) | edge(Edge<N>) | finish(N)

// An event that gives a node on the stack by its Id. A large node may have many edges, and `next`
// passes over them without paying for a copy of it at each.
type EventById<N> = visit(Visit<N>) | edge(Id, N, EdgeKind) | finish(Id)

// A walk that follows each route as far as it goes before it backs up, as a recursive search would.
// It asks for a node's successors at most once.
pub type DepthFirst<N: Key + Copy + Owned> {
  tree: Tree<N>,
  // The starts that haven't been looked at yet, last first.
  starts: List<N>,
  // A frame's index is its node's depth.
  stack: List<Frame<N>>,
  // The target of the tree edge that has just been reported.
  discovered: N?,
}
  claim @tree.is_sound() and is_stack(@stack, @tree)
  claim if @discovered is some(node) {
    not @tree.has(node)
      and not @tree.can_prune
      and @stack.last() is some(frame)
      and @tree.may_expand(frame.id)
  }
  claim if @tree.is_steady() and @discovered is some(node) { @tree.leads(@stack.last()?.id, node) }
  claim every start in @starts { @tree.leads(none, start) }
  claim is_nested(@stack, @tree)

  // Nothing has been dropped: each start and each edge has been followed, or is still waiting.
  claim @tree.reaches(none, @starts)
  claim if @tree.is_steady() {
    every id in 0..@tree.size() { is_on_stack(@stack, @tree, id) or @tree.reaches(id, []) }
  }
  claim if @tree.is_steady() {
    every frame in @stack {
      if frame.pending is some(pending) {
        @tree.has_asked(frame.id) and every node: N {
          if @tree.leads(frame.id, node) {
            pending.has(node) or @tree.has(node) or @discovered == node
          }
        }
      }
    }
  }

// Begins a walk, which explores from each start in turn, and skips one that it has already reached.
// A limit counts edges along the route that the walk took, so it can miss a node that has a shorter
// route.
pub fn DepthFirst.new(starts: [N], limit: Size? = none) -> DepthFirst<N> {
  DepthFirst {
    tree: Tree.new(starts, limit),
    starts: starts.reversed(),
    stack: [],
    discovered: none,
  }
}

// Yields the next node, or none if the walk is over. If `successors` fails then so does this, and
// the next call asks about the same node again.
pub fn DepthFirst.next<N: Key + Copy + Owned, E>(
  edit self,
  successors: fn(N) -> List<N> fails E,
) -> Visit<N>? fails E {
  claim terminates
  claim @can_prune() == (succeeds and result is not none)
  claim @tree.has_recorded(old @tree, if succeeds { result } else { none })
  claim if (old @tree).agrees_with(successors) { @tree.agrees_with(successors) }
  claim if succeeds and result is none and @tree.is_steady() { @tree.is_closed() }

  while @step(successors) is some(event) {
    decreases (@stack.size, work_left(@stack))
    invariant @tree.has_recorded(old @tree, none)
    invariant if (old @tree).agrees_with(successors) { @tree.agrees_with(successors) }

    if event is :visit(visit) { return visit }
  }

  none
}

// Like `next`, but also stops at each edge, and at each node that the walk backs out of. The two
// can be mixed. The edges of a node that's pruned or at the limit are never seen. Each edge holds a
// copy of its source, so put a large node in a `Frozen` if many edges leave it.
pub fn DepthFirst.next_event<N: Key + Copy + Owned, E>(
  edit self,
  successors: fn(N) -> List<N> fails E,
) -> Event<N>? fails E {
  claim @can_prune() == (succeeds and result is some(:visit(_)))
  claim if succeeds and result is some(:visit(visit)) {
    @tree.has_recorded(old @tree, visit)
  } else {
    @tree.has_recorded(old @tree, none)
  }

  claim if (old @tree).agrees_with(successors) { @tree.agrees_with(successors) }

  // An edge is one that the successor function gave, and has its true kind.
  claim if succeeds and result is some(:edge(edge)) {
    @tree.find(edge.source) is some(id)
      and edge.kind == kind_of(@tree, id, edge.target)
      and (not @tree.is_steady() or @tree.leads(id, edge.target))
  }

  match try @step(successors) {
    :visit(visit) => :visit(visit)
    :edge(source, target, kind) => :edge(Edge { source: @tree.node(source), target, kind })
    :finish(id) => :finish(@tree.node(id))
  }
}

// Moves on by one event, for both `next` and `next_event`.
fn DepthFirst.step<N: Key + Copy + Owned, E>(
  edit self,
  successors: fn(N) -> List<N> fails E,
) -> EventById<N>? fails E {
  claim @can_prune() == (succeeds and result is some(:visit(_)))
  claim if succeeds and result is some(:visit(visit)) {
    @tree.has_recorded(old @tree, visit)
  } else {
    @tree.has_recorded(old @tree, none)
  }

  claim if (old @tree).agrees_with(successors) { @tree.agrees_with(successors) }
  claim if succeeds and result is none and @tree.is_steady() { @tree.is_closed() }

  // A node is open from its visit to its finish, and the newest open one is the first to finish.
  claim every id in 0..@tree.size() {
    if succeeds and result is some(:finish(finished)) {
      @is_open(id) == ((old self).is_open(id) and id != finished)
    } else {
      @is_open(id) == ((old self).is_open(id) or id == old @tree.size())
    }
  }

  claim if succeeds and result is some(:finish(id)) {
    (old self).is_open(id) and every later in id..@tree.size() { not @is_open(later) }
  }

  // An edge is a back edge if its target is open.
  claim if succeeds and result is some(:edge(source, target, kind)) {
    @is_open(source) and if @tree.find(target) is some(id) and @is_open(id) { kind is :back }
  }

  // An edge stops waiting only by being reported, and none is left waiting at the end.
  claim if succeeds and @tree.is_steady() {
    every id in 0..@tree.size() {
      every node: N {
        if (id == old @tree.size() or (old self).has_yet_to_follow(id, node))
            and not @has_yet_to_follow(id, node) {
          @tree.has_asked(id)
            and (not @tree.leads(id, node)
              or result is some(:edge(source, target, _)) and source == id and target == node)
        }
      }
    }
  }

  claim if succeeds and result is none { @stack.is_empty() }

  // A step that yields no node makes progress, so `next` can't go on forever.
  claim if succeeds and result is some(:finish(_)) { @stack.size < old @stack.size }
  claim if succeeds and result is some(:edge(_, _, _)) {
    @stack.size == old @stack.size and work_left(@stack) < work_left(old @stack)
  }

  claim if succeeds and result is some(:edge(source, target, kind)) {
    kind == kind_of(@tree, source, target)
      and (not @tree.is_steady() or @tree.leads(source, target))
  }

  @tree.resume()
  if @discovered.take() is some(node) { return :visit(enter(edit @stack, edit @tree, node)) }
  edit frame = @stack.last() else return :visit(try @enter_next_start())
  source = frame.id
  if frame.next_successor(edit @tree, successors) is some(target) {
    kind = classify(@stack, @tree, source, target)
    if kind is :tree { @discovered = target }
    return :edge(source, target, kind)
  }

  _ = @stack.pop()
  :finish(source)
}

// Whether the walk's last step yielded a node, which is when `prune` may be called.
pub fn DepthFirst.can_prune(self) -> Bool { @tree.can_prune }

// Keeps the walk from ever asking for the successors of the node that it has just yielded. It may
// still reach them by other routes.
pub fn DepthFirst.prune(edit self) {
  require @can_prune()

  @tree.prune_newest()
}

// Returns the path that the walk took from a start to this node, including both, or none if the
// node hasn't been yielded.
pub fn DepthFirst.path_to(self, node: N) -> List<N>? { @tree.path_to(node) }

// Returns the cycle that one of this walk's back edges closes, from its target to its source, so
// that each node leads to the next and the last to the first. It's none for any other kind of edge.
pub fn DepthFirst.cycle_of(self, edge: Edge<N>) -> List<N>? {
  claim if edge.kind is not :back { result is none }
  claim if edge.kind is :back
      and @tree.find(edge.source) is some(source)
      and @tree.find(edge.target) is some(target)
      and @tree.is_ancestor(target, source) {
    result is some(cycle) and cycle == @tree.lineage(source)[@tree.depth(target)..]
  }

  if edge.kind is not :back { return none }
  source = try @tree.find(edge.source)
  target = try @tree.find(edge.target)
  proof lineage_lists_ancestors(@tree, target, source)

  // The target is on the path to the source, unless the edge didn't come from this walk.
  cycle = @tree.path_below(@tree.depth(target), source)
  if cycle.first() == edge.target { cycle } else { none }
}

// Classifies an edge from the node on top of the stack.
fn classify<N: Key + Copy + Owned>(
  stack: [Frame<N>],
  tree: Tree<N>,
  source: Id,
  target: N,
) -> EdgeKind {
  spec is_source = is_stack(stack, tree) and is_nested(stack, tree) and stack.last()?.id == source

  claim if is_source { result == kind_of(tree, source, target) }
  claim if tree.find(target) is some(id) and is_on_stack(stack, tree, id) { result is :back }

  id = tree.find(target) else return :tree
  proof if is_source { ancestors_are_the_stack(stack, tree, stack.size - 1, id) }
  proof if is_source and id >= source { later_nodes_descend(tree, source, id) }
  if stack.get(tree.depth(id))?.id == id { :back } else if id > source { :forward } else { :cross }
}

fn DepthFirst.enter_next_start(edit self) -> Visit<N>? {
  require @stack.is_empty()

  claim @tree.has_recorded(old @tree, result) and @tree.has_same_answers(old @tree)
  claim if result is none { @starts.is_empty() and @stack.is_empty() }
  claim if result is not none {
    @stack.size == 1 and @stack[0].id == old @tree.size() and @stack[0].pending is none
  }

  claim @tree.can_prune == (result is not none or old @tree.can_prune)

  while @starts.pop() is some(start) {
    if not @tree.has(start) { return enter(edit @stack, edit @tree, start) }
  }

  none
}

// The nodes that the walk has yielded, and what it has been told of the graph, for the proofs.
internal spec fn DepthFirst.memory(self) -> Tree<N> { @tree }

internal spec fn DepthFirst.frames(self) -> [Frame<N>] { @stack }

// Whether a node has been yielded, and isn't finished.
internal spec fn DepthFirst.is_open(self, id: Id) -> Bool { is_on_stack(@stack, @tree, id) }

// Whether the walk has yet to follow this edge, supposing that the graph has it.
internal spec fn DepthFirst.has_yet_to_follow(self, source: Id, target: N) -> Bool {
  @is_open(source)
    and if @stack[@tree.depth(source)].pending is some(pending) {
      pending.has(target)
    } else {
      true
    }
}

// An edge's kind, by its definition in terms of ancestors.
spec fn kind_of<N: Key + Copy + Owned>(tree: Tree<N>, source: Id, target: N) -> EdgeKind {
  id = tree.find(target) else return :tree
  if tree.is_ancestor(id, source) { return :back }
  if tree.is_ancestor(source, id) { :forward } else { :cross }
}

// Whether each node that came after one on the stack was reached from that one, or from a later
// one.
spec fn is_nested<N: Key + Copy + Owned>(stack: [Frame<N>], tree: Tree<N>) -> Bool {
  every depth, frame in stack {
    (every above in 0..depth { stack[above].id < frame.id }) and encloses(tree, frame.id)
  }
}

spec fn encloses<N: Key + Copy + Owned>(tree: Tree<N>, ancestor: Id) -> Bool {
  every id in ancestor + 1..tree.size() { tree.parent(id) is some(parent) and parent >= ancestor }
}

proof fn later_nodes_descend<N: Key + Copy + Owned>(tree: Tree<N>, ancestor: Id, id: Id) {
  require encloses(tree, ancestor), ancestor <= id < tree.size()
  decreases id

  claim tree.is_ancestor(ancestor, id)

  if id > ancestor and tree.parent(id) is some(parent) {
    later_nodes_descend(tree, ancestor, parent)
  }
}

proof fn ancestors_are_the_stack<N: Key + Copy + Owned>(
  stack: [Frame<N>],
  tree: Tree<N>,
  depth: Int,
  id: Id,
) {
  require is_stack(stack, tree), 0 <= depth < stack.size, id < tree.size()
  decreases depth

  claim tree.is_ancestor(id, stack[depth].id)
    == (tree.depth(id) <= depth and stack[tree.depth(id)].id == id)

  if depth > 0 { ancestors_are_the_stack(stack, tree, depth - 1, id) }
}
