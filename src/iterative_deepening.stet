import ./frame { Frame, enter, is_on_stack, is_stack, work_left }
import ./tree { Id, Tree, Visit }

// A walk that goes depth first in rounds, each one edge deeper than the last, and yields the nodes
// that are new. So it yields the nearest first. Each round asks again for the successors of the
// nodes above its deepest level.
pub type IterativeDeepening<N: Key + Copy + Owned> {
  tree: Tree<N>,
  starts: List<N>,
  // Rounds are numbered from 0, and each goes as deep as its number.
  round: Size,
  // The last round in which each node was entered, by Id.
  last_rounds: List<Size>,
  // How many of the starts this round has looked at.
  starts_tried: Size,
  // A frame's index is its node's depth.
  stack: List<Frame<N>>,
  // Whether this round has stopped at a node that a deeper one would expand.
  needs_another_round: Bool,
  // The start or the successor that has been picked to be followed next.
  target: N?,
}
  claim @tree.is_sound() and is_stack(@stack, @tree)
  claim @last_rounds.size == @tree.size() and @starts_tried <= @starts.size
  claim every node: N { @tree.leads(none, node) == @starts.has(node) }
  claim every id in 0..@tree.size() { @last_rounds[id] <= @round and @tree.depth(id) <= @round }
  claim if @needs_another_round { @round < @tree.size() }
  claim every depth, frame in @stack {
    @last_rounds[frame.id] == @round and (depth < @round or frame.pending is none)
  }
  claim if @target is some(node) {
    @stack.size <= @round
      and not @tree.can_prune
      and (not @tree.is_steady() or @tree.leads(@stack.last()?.id, node))
  }
  claim if @target is not none and @stack.last() is some(frame) { @tree.may_expand(frame.id) }

  // The earlier rounds found all that's above this one's deepest level.
  claim if @tree.is_steady() { @tree.is_complete_to(@round - 1) }

  // This round has dropped nothing: each start that it has tried, and each edge of a node that it
  // has entered, has been followed or is still waiting.
  claim if @tree.is_steady() {
    every start in @starts[..@starts_tried] {
      is_followed(@tree, @last_rounds, @round, none, start)
        or (@stack.is_empty() and @target == start)
    }
  }
  claim if @tree.is_steady() {
    every depth, frame in @stack {
      if frame.pending is some(pending) {
        @tree.has_asked(frame.id) and every node: N {
          if @tree.leads(frame.id, node) {
            pending.has(node)
              or is_followed(@tree, @last_rounds, @round, frame.id, node)
              or (depth == @stack.size - 1 and @target == node)
          }
        }
      }
    }
  }
  claim if @tree.is_steady() {
    every id in 0..@tree.size() {
      if @last_rounds[id] == @round
          and @tree.may_expand(id)
          and not is_on_stack(@stack, @tree, id) {
        if @tree.depth(id) == @round {
          @needs_another_round
        } else {
          @tree.has_asked(id) and every node: N {
            if @tree.leads(id, node) { is_followed(@tree, @last_rounds, @round, id, node) }
          }
        }
      }
    }
  }

// Begins a walk. The starts are at depth 0, and are yielded first. With a limit, the walk yields
// only the nodes that are at most that many edges from a start.
pub fn IterativeDeepening.new(starts: [N], limit: Size? = none) -> IterativeDeepening<N> {
  IterativeDeepening {
    tree: Tree.new(starts, limit),
    starts,
    round: 0,
    last_rounds: [],
    starts_tried: 0,
    stack: [],
    needs_another_round: false,
    target: none,
  }
}

// Yields the next node, or none if the walk is over. If `successors` fails then so does this, and
// the next call asks about the same node again. It should give a node the same successors each
// time, in any order, or else the walk may miss some.
pub fn IterativeDeepening.next<N: Key + Copy + Owned, E>(
  edit self,
  successors: fn(N) -> List<N> fails E,
) -> Visit<N>? fails E {
  claim terminates
  claim @can_prune() == (succeeds and result is not none)
  claim @tree.has_recorded(old @tree, if succeeds { result } else { none })
  claim if (old @tree).agrees_with(successors) { @tree.agrees_with(successors) }
  claim if succeeds and @tree.is_steady() {
    if result is some(visit) { @tree.is_complete_to(visit.depth - 1) } else { @tree.is_complete() }
  }

  @tree.resume()
  loop {
    // This holds even if the successors keep changing. A round can't be deeper than the tree, and
    // enters each node at most once.
    decreases (
      @tree.size() - @round,
      @unentered(),
      @starts.size - @starts_tried,
      @stack.size,
      work_left(@stack),
      if @target is none { 0 } else { 1 },
    )

    if @target is not none {
      if @follow_target() is some(visit) { return visit }
    } else if @stack.size > 0 or @starts_tried < @starts.size {
      @pick_target(successors)
    } else {
      proof if @tree.is_steady() { round_is_complete(self) }
      if not @needs_another_round { return none }
      @begin_round()
    }
  }
}

// Whether the last call of `next` yielded a node, which is when `prune` may be called.
pub fn IterativeDeepening.can_prune(self) -> Bool { @tree.can_prune }

// Keeps the walk from ever asking for the successors of the node that it has just yielded, in this
// round or a later one. It may still reach them by other routes.
pub fn IterativeDeepening.prune(edit self) {
  require @can_prune()

  @tree.prune_newest()
}

// Returns the nodes from a start to this one, including both, or none if it hasn't been yielded.
pub fn IterativeDeepening.path_to(self, node: N) -> List<N>? { @tree.path_to(node) }

// The nodes that the walk has yielded, and what it has been told of the graph, for the proofs.
internal spec fn IterativeDeepening.memory(self) -> Tree<N> { @tree }

fn IterativeDeepening.begin_round(edit self) {
  require @stack.is_empty(), @starts_tried >= @starts.size, @target is none, @needs_another_round

  proof if @tree.is_steady() { round_is_complete(self) }
  @round += 1
  @starts_tried = 0
  @needs_another_round = false
}

// Picks the next start, or the next successor of the node on top of the stack. If that node has
// no more in this round, it backs out of the node instead.
fn IterativeDeepening.pick_target<N: Key + Copy + Owned, E>(
  edit self,
  successors: fn(N) -> List<N> fails E,
) fails E {
  require @target is none and not @tree.can_prune
  require @stack.size > 0 or @starts_tried < @starts.size

  claim not @tree.can_prune
  claim @tree.has_recorded(old @tree, none)
  claim if (old @tree).agrees_with(successors) { @tree.agrees_with(successors) }

  // It makes progress, so `next` can't go on forever.
  claim @round == old @round and @last_rounds == old @last_rounds and @starts == old @starts
  claim if succeeds and (old @stack).is_empty() { @starts_tried > old @starts_tried }
  claim if succeeds and not (old @stack).is_empty() {
    @starts_tried == old @starts_tried
      and (@stack.size < old @stack.size
        or (@stack.size == old @stack.size and work_left(@stack) < work_left(old @stack)))
  }

  if @stack.is_empty() {
    @target = @starts[@starts_tried]
    @starts_tried += 1
    return
  }

  depth = @stack.size - 1
  edit frame = @stack[depth]
  if depth < @round {
    @target = frame.next_successor(edit @tree, successors)
  } else if @tree.may_expand(frame.id) {
    @needs_another_round = true
  }

  if @target is none { _ = @stack.pop() }
}

// Enters the target if that's worth doing, and returns a Visit if it's new.
fn IterativeDeepening.follow_target(edit self) -> Visit<N>? {
  claim never panics
  claim if result is none { @tree.can_prune == old @tree.can_prune }
  claim if result is not none { @tree.can_prune }
  claim @tree.has_recorded(old @tree, result) and @tree.has_same_answers(old @tree)

  // If it yields nothing, it has entered a node again or just dropped the target.
  claim @target is none and @round == old @round
  claim @starts == old @starts and @starts_tried == old @starts_tried
  claim if result is none {
    @unentered() < (old self).unentered()
      or (@unentered() == (old self).unentered() and identical(@stack, old @stack))
  }

  target = try @target.take()
  parent = @stack.last()?.id
  if @tree.find(target) is some(id) {
    // Entering a node only from its parent, and only once, keeps a round linear in the graph's size
    // however many routes there are.
    if @tree.parent(id) == parent and @last_rounds[id] < @round {
      @last_rounds[id] = @round
      @stack.push(Frame.new(id))
    }

    return none
  }

  @last_rounds.push(@round)
  enter(edit @stack, edit @tree, target)
}

// Whether a node is no more than a level below this parent, and has been entered in this round if
// it's that parent's child.
spec fn is_followed<N: Key + Copy + Owned>(
  tree: Tree<N>,
  last_rounds: [Size],
  round: Size,
  parent: Id?,
  node: N,
) -> Bool {
  tree.find(node) is some(id)
    and tree.depth(id) <= tree.depth_below(parent)
    and (tree.parent(id) != parent or last_rounds.get(id) == round)
}

// How many of the nodes this round has yet to enter.
spec fn IterativeDeepening.unentered(self) -> Int { @last_rounds.count(last => last < @round) }

spec fn IterativeDeepening.has_ended_round(self) -> Bool {
  @tree.is_steady() and @stack.is_empty() and @starts_tried == @starts.size and @target is none
}

proof fn round_is_complete<N: Key + Copy + Owned>(walk: IterativeDeepening<N>) {
  require walk.has_ended_round()

  claim walk.tree.is_complete_to(walk.round)
  claim walk.needs_another_round or walk.tree.is_complete()

  prove every id in 0..walk.tree.size() { walk.last_rounds[id] == walk.round } by {
    round_enters(walk, id)
  }
}

proof fn round_enters<N: Key + Copy + Owned>(walk: IterativeDeepening<N>, id: Id) {
  require walk.has_ended_round(), id < walk.tree.size()
  decreases id

  claim walk.last_rounds[id] == walk.round

  if walk.tree.parent(id) is some(parent) { round_enters(walk, parent) }
}
