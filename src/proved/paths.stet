// What a puzzle solver relies on: the nodes that the three walks without costs yield, and their
// paths.
part of proved

pub type Strategy = breadth_first | depth_first | iterative_deepening

pub data Outcome { visits: List<Visit<Int>>, is_over: Bool, path: List<Int>? }

// Whether the node is a start, or a successor of a yielded one that isn't pruned or at the limit.
spec fn is_next_to(search: Search, visits: [Visit<Int>], node: Int) -> Bool {
  search.starts.has(node) or any visit in visits {
    expands(search, visit.node, visit.depth) and has_edge(search, visit.node, node)
  }
}

// Takes some steps of a walk, and then asks for the path to the goal. The rival is any other path
// there, and only the claims use it.
pub fn explore(
  strategy: Strategy,
  search: Search,
  steps: Size,
  goal: Int,
  rival: [Int],
) -> Outcome {
  spec is_rival = is_path(search, rival) and rival.last() == goal

  // No node is yielded twice.
  claim every later in 0..result.visits.size {
    every earlier in 0..later { result.visits[earlier].node != result.visits[later].node }
  }

  // Just the nodes that were yielded have paths, which are real, and as long as their depths.
  claim (result.path is not none) == any visit in result.visits { visit.node == goal }
  claim if result.path is some(path) {
    is_path(search, path) and path.last() == goal and every visit in result.visits {
      if visit.node == goal { visit.depth == path.size - 1 }
    }
  }

  // Unless the walk is depth first, no path is shorter, even if the walk was stopped early.
  claim if strategy != :depth_first and is_rival and result.path is some(path) {
    path.size <= rival.size
  }

  // A walk that's over has missed nothing, unless it's depth first and has a limit.
  claim if result.is_over and is_rival and (strategy != :depth_first or search.limit is none) {
    result.path is not none
  }

  // Even that one has yielded the starts, and gone on from each node that it was free to.
  claim if result.is_over and is_next_to(search, result.visits, goal) { result.path is not none }

  // The walk comes to an end, given more steps than there are starts and edges.
  claim never panics
  claim terminates
  claim result.is_over or result.visits.size == steps
  claim if steps > nodes(search).size { result.is_over }

  var walk = Walk.new(strategy, search), visits = List<Visit<Int>>(), is_over = false
  while visits.size < steps and not is_over {
    decreases (steps - visits.size, if is_over { 0 } else { 1 })
    invariant walk.strategy() == strategy and is_about(walk.memory(), search)
    invariant visits.size <= steps and visits.size == walk.memory().size()
    invariant every id, visit in visits {
      walk.memory().node(id) == visit.node and walk.memory().depth(id) == visit.depth
    }

    invariant if strategy != :depth_first and is_rival {
      every visit in visits {
        if visit.node == goal { visit.depth < rival.size }
      }
    }

    invariant if is_over and is_rival and (strategy != :depth_first or search.limit is none) {
      walk.memory().has(goal)
    }

    invariant if is_over { walk.memory().is_closed() }

    if walk.step(search) is some(visit) {
      proof if strategy != :depth_first and is_rival and rival.size <= visit.depth {
        short_paths_are_found(walk.memory(), search, rival, rival.size - 1)
      }

      visits.push(visit)
    } else {
      proof if strategy != :depth_first and is_rival {
        short_paths_are_found(walk.memory(), search, rival, rival.size - 1)
      }

      proof if strategy == :depth_first and is_rival and search.limit is none {
        all_paths_are_found(walk.memory(), search, rival, rival.size - 1)
      }

      is_over = true
    }
  }

  proof if walk.memory().find(goal) is some(id) { lineage_is_a_path(walk.memory(), search, id) }
  proof tree_is_no_larger(walk.memory(), search)
  Outcome { visits, is_over, path: walk.path_to(goal) }
}

pub type Call = next | next_event | prune | path_to(Int) | cycle_of(Edge<Int>)

// Makes any call on a walk that's in any state. The graph needn't be the one that earlier calls
// had, and asking about a node that isn't in it fails.
pub fn make_call(edit walk: Walk, call: Call, graph: Map<Int, List<Int>>) {
  claim never panics
  claim terminates

  match edit walk {
    :breadth_first(inner) => match call {
      :next => _ = inner.next(node => look_up(graph, node))
      :prune => if inner.can_prune() { inner.prune() }
      :path_to(node) => _ = inner.path_to(node)
      :next_event | :cycle_of(_) => {}
    }
    :depth_first(inner) => match call {
      :next => _ = inner.next(node => look_up(graph, node))
      :next_event => _ = inner.next_event(node => look_up(graph, node))
      :prune => if inner.can_prune() { inner.prune() }
      :path_to(node) => _ = inner.path_to(node)
      :cycle_of(edge) => _ = inner.cycle_of(edge)
    }
    :iterative_deepening(inner) => match call {
      :next => _ = inner.next(node => look_up(graph, node))
      :prune => if inner.can_prune() { inner.prune() }
      :path_to(node) => _ = inner.path_to(node)
      :next_event | :cycle_of(_) => {}
    }
  }
}

fn look_up(graph: Map<Int, List<Int>>, node: Int) -> List<Int> {
  graph.get(node) else fail Unavailable {}
}

pub type Walk =
  | breadth_first(BreadthFirst<Int>)
  | depth_first(DepthFirst<Int>)
  | iterative_deepening(IterativeDeepening<Int>)

fn Walk.new(strategy: Strategy, search: Search) -> Walk {
  claim result.strategy() == strategy and is_about(result.memory(), search)
  claim result.memory().size() == 0

  match strategy {
    :breadth_first => :breadth_first(BreadthFirst.new(search.starts, search.limit))
    :depth_first => :depth_first(DepthFirst.new(search.starts, search.limit))
    :iterative_deepening =>
      :iterative_deepening(IterativeDeepening.new(search.starts, search.limit))
  }
}

// Yields the next node, and prunes it if the search says to.
fn Walk.step(edit self, search: Search) -> Visit<Int>? {
  proved require is_about(@memory(), search)

  spec before = (old self).memory()

  claim never panics
  claim @strategy() == (old self).strategy() and is_about(@memory(), search)
  claim every id in 0..before.size() {
    id < @memory().size()
      and @memory().node(id) == before.node(id)
      and @memory().depth(id) == before.depth(id)
  }

  claim if result is some(visit) {
    @memory().size() == before.size() + 1
      and @memory().find(visit.node) == before.size()
      and @memory().depth(before.size()) == visit.depth
      and (@strategy() == :depth_first or @memory().is_complete_to(visit.depth - 1))
  } else {
    @memory().size() == before.size()
      and if @strategy() == :depth_first { @memory().is_closed() } else { @memory().is_complete() }
  }

  match edit self {
    :breadth_first(walk) => {
      visit = try walk.next(node => successors(search, node))
      if search.pruned.has(visit.node) { walk.prune() }
      visit
    }
    :depth_first(walk) => {
      visit = try walk.next(node => successors(search, node))
      if search.pruned.has(visit.node) { walk.prune() }
      visit
    }
    :iterative_deepening(walk) => {
      visit = try walk.next(node => successors(search, node))
      if search.pruned.has(visit.node) { walk.prune() }
      visit
    }
  }
}

fn Walk.path_to(self, node: Int) -> List<Int>? {
  match self {
    :breadth_first(walk) => walk.path_to(node)
    :depth_first(walk) => walk.path_to(node)
    :iterative_deepening(walk) => walk.path_to(node)
  }
}

spec fn Walk.strategy(self) -> Strategy {
  match self {
    :breadth_first(_) => :breadth_first
    :depth_first(_) => :depth_first
    :iterative_deepening(_) => :iterative_deepening
  }
}

spec fn Walk.memory(self) -> Tree<Int> {
  match self {
    :breadth_first(walk) => walk.memory()
    :depth_first(walk) => walk.memory()
    :iterative_deepening(walk) => walk.memory()
  }
}

proof fn short_paths_are_found(tree: Tree<Int>, search: Search, path: [Int], step: Int) {
  require is_about(tree, search), is_path(search, path), 0 <= step < path.size
  require tree.is_complete_to(step)
  decreases step

  claim tree.has_within(path[step], step)

  if step > 0 {
    short_paths_are_found(tree, search, path, step - 1)
    if tree.find(path[step - 1]) is some(id) { leads_along_edges(tree, search, id, path[step]) }
  }
}

proof fn all_paths_are_found(tree: Tree<Int>, search: Search, path: [Int], step: Int) {
  require is_about(tree, search), is_path(search, path), 0 <= step < path.size
  require tree.is_closed(), search.limit is none
  decreases step

  claim tree.has(path[step])

  if step > 0 {
    all_paths_are_found(tree, search, path, step - 1)
    if tree.find(path[step - 1]) is some(id) { leads_along_edges(tree, search, id, path[step]) }
  }
}
