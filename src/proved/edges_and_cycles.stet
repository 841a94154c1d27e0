// What a build tool relies on: a depth-first walk's edges, and the cycles that they close.
part of proved

pub data Report { visits: List<Visit<Int>>, edges: List<Edge<Int>>, finished: List<Int> }

// Takes the events of a walk until there are no more. Only the claims use the lasso, which is any
// path that comes back to one of its own nodes.
pub fn report(search: Search, lasso: [Int]) -> Report {
  claim terminates

  // It reports just the edges of the nodes that it yields, unless they're pruned or at the limit.
  claim every source: Int, target: Int {
    is_reported(result.edges, source, target)
      == (has_edge(search, source, target) and any visit in result.visits {
        visit.node == source and expands(search, source, visit.depth)
      })
  }

  // Each node finishes once, and after all that it leads to, other than by a back edge.
  claim result.finished.all_distinct(node => node)
  claim every node: Int {
    result.finished.has(node) == any visit in result.visits { visit.node == node }
  }

  claim every edge in result.edges {
    edge.kind is :back or comes_before(result.finished, edge.target, edge.source)
  }

  // With no limit, a cycle that can be reached always gives a back edge.
  claim if search.limit is none
      and is_path(search, lasso)
      and not lasso.all_distinct(node => node) {
    any edge in result.edges { edge.kind is :back }
  }

  var survey = Survey.new(search)
  while survey.step() {
    invariant identical(survey.search, search) and survey.is_faithful()
    decreases (
      nodes(search).size - survey.walk.memory().size(),
      survey.walk.frames().size,
      work_left(survey.walk.frames()),
    )

    proof tree_is_no_larger(survey.walk.memory(), search)
  }

  proof if search.limit is none
      and is_path(search, lasso)
      and every edge in survey.edges { edge.kind is not :back } {
    paths_finish_backwards(survey, lasso, lasso.size - 1)
  }

  Report { visits: survey.visits, edges: survey.edges, finished: survey.finished }
}

spec fn comes_before(order: [Int], first: Int, second: Int) -> Bool {
  order.find(first) is some(early) and order.find(second) is some(late) and early < late
}

spec fn is_reported(edges: [Edge<Int>], source: Int, target: Int) -> Bool {
  any edge in edges { edge.source == source and edge.target == target }
}

pub data Kept { edge: Edge<Int>, cycle: List<Int>? }

// Takes some events of a walk, and only then asks for the cycle of an edge that it reported.
pub fn cycle_after(search: Search, steps: Size, position: Size) -> Kept? {
  // The edge is in the graph, and has a cycle exactly if it's a back edge.
  claim if result is some(kept) {
    has_edge(search, kept.edge.source, kept.edge.target)
      and (kept.cycle is not none) == (kept.edge.kind is :back)
  }

  // The cycle is real, and is the one that the edge closes.
  claim if result is some(kept) and kept.cycle is some(cycle) {
    is_cycle(search, cycle) and cycle[0] == kept.edge.target and cycle.last() == kept.edge.source
  }

  var survey = Survey.new(search)
  for _ in 0..steps {
    invariant identical(survey.search, search) and survey.is_faithful()

    _ = survey.step()
  }

  edge = try survey.edges.get(position)
  spec tree = survey.walk.memory()
  proof if edge.kind is :back
      and tree.find(edge.source) is some(source)
      and tree.find(edge.target) is some(target) {
    back_edge_closes_a_cycle(tree, search, source, target)
  }

  Kept { edge, cycle: survey.walk.cycle_of(edge) }
}

// Whether each node leads to the next and the last to the first, and none is there twice.
spec fn is_cycle(search: Search, cycle: [Int]) -> Bool {
  cycle.size > 0
    and has_edge(search, cycle[cycle.size - 1], cycle[0])
    and (every step in 1..cycle.size { has_edge(search, cycle[step - 1], cycle[step]) })
    and cycle.all_distinct(node => node)
}

// A walk that's advanced by `next_event`, and what it has reported.
type Survey {
  search: Search,
  walk: DepthFirst<Int>,
  visits: List<Visit<Int>> = [],
  edges: List<Edge<Int>> = [],
  finished: List<Int> = [],
}

// Whether the lists say all that the walk has done so far.
spec fn Survey.is_faithful(self) -> Bool {
  is_about(@walk.memory(), @search) and @has_visits() and @has_edges() and @has_finishes()
}

spec fn Survey.has_visits(self) -> Bool {
  @visits.size == @walk.memory().size() and every id, visit in @visits {
    @walk.memory().node(id) == visit.node and @walk.memory().depth(id) == visit.depth
  }
}

// Whether each edge that the walk should follow is listed or still waiting, and no other is listed.
spec fn Survey.has_edges(self) -> Bool {
  (every edge in @edges {
    should_follow(@walk.memory(), @search, edge.source, edge.target)
      and (edge.kind is not :back or leads_to_ancestor(@walk.memory(), edge))
  })
    and every source: Int, target: Int {
      if should_follow(@walk.memory(), @search, source, target) {
        is_reported(@edges, source, target) or has_yet_to_follow(@walk, source, target)
      }
    }
}

// Whether the finished nodes are listed, and the target of any edge but a back edge is on its way
// to finishing before the source.
spec fn Survey.has_finishes(self) -> Bool {
  @finished.all_distinct(node => node)
    and (every node: Int { @finished.has(node) == is_finished(@walk, node) })
    and every edge in @edges {
      if edge.kind is :back {
        true
      } else if @finished.has(edge.source) {
        comes_before(@finished, edge.target, edge.source)
      } else {
        is_finished(@walk, edge.target) or is_newer(@walk.memory(), edge.target, edge.source)
      }
    }
}

fn Survey.new(search: Search) -> Survey {
  claim identical(result.search, search) and result.is_faithful()

  Survey { search, walk: DepthFirst.new(search.starts, search.limit) }
}

// Records the next event, or returns false if the walk is over.
fn Survey.step(edit self) -> Bool {
  proved require @is_faithful()

  claim identical(@search, old @search) and @is_faithful()
  claim if result { has_advanced(@walk, old @walk) } else { has_ended(@walk) }

  spec before = @walk.memory()
  event = step_by_event(edit @walk, @search)
  prove every edge in @edges {
    if edge.kind is :back { leads_to_ancestor(@walk.memory(), edge) }
  } by {
    if before.find(edge.source) is some(source) and before.find(edge.target) is some(target) {
      ancestors_are_kept(before, @walk.memory(), target, source)
    }
  }

  if event is some(:visit(visit)) { @visits.push(visit) }
  if event is some(:edge(edge)) { @edges.push(edge) }
  if event is some(:finish(node)) { @finished.push(node) }
  event is not none
}

// Takes the next event, and prunes a node that it yields if the search says to.
fn step_by_event(edit walk: DepthFirst<Int>, search: Search) -> Event<Int>? {
  proved require is_about(walk.memory(), search)

  spec before = (old walk).memory()

  claim is_about(walk.memory(), search) and extends(walk.memory(), before)
  claim if result is none { has_ended(walk) } else { has_advanced(walk, old walk) }
  claim if result is some(:visit(visit)) {
    walk.memory().size() == before.size() + 1
      and walk.memory().node(before.size()) == visit.node
      and walk.memory().depth(before.size()) == visit.depth
  } else {
    walk.memory().size() == before.size()
  }

  claim if result is some(:edge(edge)) {
    should_follow(walk.memory(), search, edge.source, edge.target)
      and (edge.kind is not :back or leads_to_ancestor(walk.memory(), edge))
  }

  // An edge stops waiting only by being reported.
  claim every source: Int, target: Int {
    if should_follow(walk.memory(), search, source, target)
        and (not before.has(source) or has_yet_to_follow(old walk, source, target)) {
      has_yet_to_follow(walk, source, target)
        or result is some(:edge(edge)) and edge.source == source and edge.target == target
    }
  }

  claim every node: Int {
    is_finished(walk, node)
      == (is_finished(old walk, node) or result is some(:finish(last)) and last == node)
  }

  // A node finishes after all the newer ones, and once all of its targets have been yielded.
  claim if result is some(:finish(node)) {
    not is_finished(old walk, node)
      and (every other: Int {
        if before.has(other) and is_newer(before, other, node) { is_finished(old walk, other) }
      })
      and every target: Int {
        if should_follow(before, search, node, target) { before.has(target) }
      }
  }

  claim if result is some(:edge(edge)) {
    not is_finished(walk, edge.source)
      and (edge.kind is :back or is_finished(walk, edge.target) or not before.has(edge.target))
  }

  event = walk.next_event(node => successors(search, node))
  proof if event is some(:edge(edge)) and walk.memory().find(edge.source) is some(id) {
    leads_along_edges(walk.memory(), search, id, edge.target)
  }

  if event is some(:visit(visit)) and search.pruned.has(visit.node) { walk.prune() }
  event
}

spec fn should_follow(tree: Tree<Int>, search: Search, source: Int, target: Int) -> Bool {
  has_edge(search, source, target)
    and tree.find(source) is some(id)
    and expands(search, source, tree.depth(id))
}

spec fn has_yet_to_follow(walk: DepthFirst<Int>, source: Int, target: Int) -> Bool {
  walk.memory().find(source) is some(id) and walk.has_yet_to_follow(id, target)
}

spec fn is_finished(walk: DepthFirst<Int>, node: Int) -> Bool {
  walk.memory().find(node) is some(id) and not walk.is_open(id)
}

// Whether the node was yielded after the other one, or hasn't been yet.
spec fn is_newer(tree: Tree<Int>, node: Int, other: Int) -> Bool {
  tree.find(other) is some(earlier) and if tree.find(node) is some(id) { earlier < id }
}

spec fn has_ended(walk: DepthFirst<Int>) -> Bool {
  walk.frames().is_empty() and walk.memory().is_closed()
}

// Whether the walk has yielded a node, backed out of one or followed an edge.
spec fn has_advanced(walk: DepthFirst<Int>, earlier: DepthFirst<Int>) -> Bool {
  if walk.memory().size() != earlier.memory().size() {
    walk.memory().size() > earlier.memory().size()
  } else if walk.frames().size != earlier.frames().size {
    walk.frames().size < earlier.frames().size
  } else {
    work_left(walk.frames()) < work_left(earlier.frames())
  }
}

spec fn leads_to_ancestor(tree: Tree<Int>, edge: Edge<Int>) -> Bool {
  tree.find(edge.source) is some(source)
    and tree.find(edge.target) is some(target)
    and tree.is_ancestor(target, source)
}

// Whether the earlier tree's nodes are all still in their places.
spec fn extends(tree: Tree<Int>, earlier: Tree<Int>) -> Bool {
  earlier.size() <= tree.size() and every id in 0..earlier.size() {
    tree.node(id) == earlier.node(id)
      and tree.parent(id) == earlier.parent(id)
      and tree.depth(id) == earlier.depth(id)
  }
}

proof fn ancestors_are_kept(earlier: Tree<Int>, tree: Tree<Int>, ancestor: Id, id: Id) {
  require extends(tree, earlier), id < earlier.size()
  decreases id

  claim tree.is_ancestor(ancestor, id) == earlier.is_ancestor(ancestor, id)

  if tree.parent(id) is some(parent) { ancestors_are_kept(earlier, tree, ancestor, parent) }
}

proof fn back_edge_closes_a_cycle(tree: Tree<Int>, search: Search, source: Id, target: Id) {
  require is_about(tree, search), source < tree.size(), tree.is_ancestor(target, source)
  require has_edge(search, tree.node(source), tree.node(target))

  claim tree.depth(target) <= tree.depth(source)
  claim tree.lineage(source)[tree.depth(target)] == tree.node(target)
  claim is_cycle(search, tree.lineage(source)[tree.depth(target)..])

  lineage_lists_ancestors(tree, target, source)
  lineage_is_a_path(tree, search, source)
  lineage_has_no_repeats(tree, source)
}

proof fn lineage_has_no_repeats(tree: Tree<Int>, id: Id) {
  require id < tree.size()
  decreases id

  claim tree.lineage(id).all_distinct(node => node)

  if tree.parent(id) is some(parent) {
    lineage_has_no_repeats(tree, parent)
    lineage_lists_ancestors(tree, id, parent)
  }
}

// With no back edge, each node on a path finishes before the earlier ones, so none is there twice.
proof fn paths_finish_backwards(survey: Survey, path: [Int], step: Int) {
  require survey.is_faithful(), has_ended(survey.walk)
  require every edge in survey.edges { edge.kind is not :back }
  require survey.search.limit is none, is_path(survey.search, path), 0 <= step < path.size
  decreases step

  claim every later in 0..=step {
    survey.finished.has(path[later])
      and every earlier in 0..later { comes_before(survey.finished, path[later], path[earlier]) }
  }

  if step > 0 {
    paths_finish_backwards(survey, path, step - 1)
    prove should_follow(survey.walk.memory(), survey.search, path[step - 1], path[step])
    prove comes_before(survey.finished, path[step], path[step - 1])
  }
}
