import ./frame { Frame, enter, is_route }
import ./tree { Tree, Visit }

// A walk that goes depth first in rounds, each one edge deeper than the last, and yields the nodes
// that are new. So it yields the nearest first. Each round asks again for the successors of the
// nodes above its deepest level.
pub type IterativeDeepening<N: Key + Copy + Owned> {
  tree: Tree<N>,
  starts: List<N>,
  // Rounds are numbered from 0, and each goes as deep as its number.
  round: Size,
  // The last round in which each node was entered, by Id.
  last_rounds: List<Size>,
  // How many of the starts this round has looked at.
  starts_tried: Size,
  // A frame's index is its node's depth.
  route: List<Frame<N>>,
  // Whether this round has stopped at a node that a deeper one would expand.
  needs_another_round: Bool,
}
  claim is_route(@route, @tree)
  claim @last_rounds.size == @tree.size() and @starts_tried <= @starts.size
  claim every node: N { @tree.leads(none, node) == @starts.has(node) }

// Begins a walk. The starts are at depth 0, and are yielded first. With a limit, the walk yields
// only the nodes that are at most that many edges from a start.
pub fn IterativeDeepening.new(starts: [N], limit: Size? = none) -> IterativeDeepening<N> {
  IterativeDeepening {
    tree: Tree.new(starts, limit),
    starts,
    round: 0,
    last_rounds: [],
    starts_tried: 0,
    route: [],
    needs_another_round: false,
  }
}

// Yields the next node, or none if the walk is over. If `successors` fails then so does this, and
// the next call asks about the same node again. It should give a node the same successors each
// time, in any order, or else the walk may miss some.
pub fn IterativeDeepening.next<N: Key + Copy + Owned, E>(
  edit self,
  successors: fn(N) -> List<N> fails E,
) -> Visit<N>? fails E {
  claim @tree.has_recorded(old @tree, if succeeds { result } else { none })

  @tree.resume()
  loop {
    if @route.is_empty() and @starts_tried == @starts.size {
      if not @needs_another_round { return none }
      @begin_round()
    } else if @next_target(successors) is some(target) and @follow(target) is some(visit) {
      return visit
    }
  }
}

// Whether the last call of `next` yielded a node, which is when `prune` may be called.
pub fn IterativeDeepening.can_prune(self) -> Bool { @tree.can_prune }

// Keeps the walk from ever asking for the successors of the node that it has just yielded, in this
// round or a later one. It may still reach them by other routes.
pub fn IterativeDeepening.prune(edit self) {
  require @can_prune()

  @tree.prune_newest()
}

// Returns the nodes from a start to this one, including both, or none if it hasn't been yielded.
pub fn IterativeDeepening.path_to(self, node: N) -> List<N>? { @tree.path_to(node) }

fn IterativeDeepening.begin_round(edit self) {
  @round += 1
  @starts_tried = 0
  @needs_another_round = false
}

// Returns the next start, or the next successor of the node at the end of the route. If that node
// has no more in this round, it backs out of the node and returns none.
fn IterativeDeepening.next_target<N: Key + Copy + Owned, E>(
  edit self,
  successors: fn(N) -> List<N> fails E,
) -> N? fails E {
  proved require not @tree.can_prune and (@route.size > 0 or @starts_tried < @starts.size)

  if @route.is_empty() {
    @starts_tried += 1
    return @starts[@starts_tried - 1]
  }

  depth = @route.size - 1
  edit frame = @route[depth]
  if depth < @round {
    if frame.next_successor(edit @tree, successors) is some(target) { return target }
  } else if @tree.may_expand(frame.id) {
    @needs_another_round = true
  }

  _ = @route.pop()
  none
}

// Extends the route to the target if that's worth doing, and returns a Visit if it's new.
fn IterativeDeepening.follow(edit self, take target: N) -> Visit<N>? {
  proved require if @route.last() is some(frame) { @tree.may_expand(frame.id) }
  proved require if @tree.is_steady() { @tree.leads(@route.last()?.id, target) }

  parent = @route.last()?.id
  if @tree.find(target) is some(id) {
    // Entering a node only from its parent, and only once, keeps a round linear in the graph's size
    // however many routes there are.
    if @tree.parent(id) == parent and @last_rounds[id] < @round {
      @last_rounds[id] = @round
      @route.push(Frame.new(id))
    }

    return none
  }

  @last_rounds.push(@round)
  enter(edit @route, edit @tree, target)
}
