import walks { DepthFirst, Edge, EdgeKind, Event, Visit }
import ./any_walk { Unavailable, through_none, walk_to_end }
import ./model { Graph, Node, Search }

// What the textbook's recursive search does.
data Recursion {
  visits: List<Visit<Int>> = [],
  asked: List<Int> = [],
  events: List<Event<Int>> = [],
  // The path to each node that has been seen, including that node.
  paths: Map<Int, List<Int>> = Map(),
}

fn Recursion.of(search: Search) -> Recursion {
  var recursion = Recursion {}
  for start in search.starts() {
    if not recursion.paths.has(start) { recursion.explore(search, start, []) }
  }

  recursion
}

fn Recursion.explore(edit self, search: Search, node: Int, ancestors: [Int]) {
  path = ancestors + [node]
  @paths[node] = path
  visit = Visit { node, depth: ancestors.size }
  @visits.push(visit)
  @events.push(:visit(visit))
  if search.expands(node, visit.depth) {
    @asked.push(node)
    for target in search.graph.successors(node) {
      kind = @kind(node, target)
      @events.push(:edge(Edge { source: node, target, kind }))
      if kind is :tree { @explore(search, target, path) }
    }
  }

  @events.push(:finish(node))
}

// An edge's kind, by its definition in terms of ancestors.
fn Recursion.kind(self, source: Int, target: Int) -> EdgeKind {
  if not @paths.has(target) { return :tree }
  if @paths[source].has(target) { return :back }
  if @paths[target].has(source) { :forward } else { :cross }
}

fn edges(graph: Graph, start: Int) -> List<Edge<Int>> {
  var walk = DepthFirst.new([start]), found = List<Edge<Int>>()
  while walk.next_event(node => graph.successors(node)) is some(event) {
    if event is :edge(edge) { found.push(edge) }
  }

  found
}

test "each reachable node is yielded once" (graph: Graph, start: Node) {
  found = walk_to_end(:depth_first, Search { graph, roots: [start] }).nodes()
  expect found.sorted() == graph.distances([start]).keys().sorted()
}

test "it yields and asks as a recursive search does" (search: Search) {
  log = walk_to_end(:depth_first, search)
  expected = Recursion.of(search)
  expect log.visits == expected.visits and log.asked == expected.asked
  expect log.has_real_paths(search)
}

test "a limit counts along the route taken, so it can miss a node that has a shorter one" {
  // Node 3 is two edges from the start, but only by way of 2, which is first reached at the limit.
  graph = Graph { edges: [(0, 1), (0, 2), (1, 2), (2, 3)] }
  expect walk_to_end(:depth_first, Search { graph, roots: [0], limit: 2 }).nodes() == [0, 1, 2]
  expect walk_to_end(:depth_first, Search { graph, roots: [0], limit: 3 }).nodes() == [0, 1, 2, 3]
}

test "a start that has already been reached keeps its depth, and doesn't get the whole limit" {
  graph = Graph { edges: [(0, 1), (1, 2)] }
  expect walk_to_end(:depth_first, Search { graph, roots: [0, 1], limit: 1 }).depths()
    == [(0, 0), (1, 1)]
  expect walk_to_end(:depth_first, Search { graph, roots: [1, 0], limit: 1 }).depths()
    == [(1, 0), (2, 1), (0, 0)]
}

test "edges are classified as tree, back, forward or cross" {
  graph = Graph { edges: [(0, 1), (1, 2), (2, 0), (0, 2), (0, 3), (3, 1)] }
  expect edges(graph, 0).map(edge => edge.kind) == [:tree, :tree, :back, :forward, :tree, :cross]
}

test "a loop is a back edge, and a tree edge that's repeated is a forward one" {
  graph = Graph { edges: [(0, 0), (0, 1), (0, 1)] }
  expect edges(graph, 0).map(edge => edge.kind) == [:back, :tree, :forward]
}

test "its events are those of a recursive search" (search: Search) {
  var walk = DepthFirst.new(search.starts(), search.depth_limit()), events = List<Event<Int>>()
  while walk.next_event(node => search.graph.successors(node)) is some(event) {
    events.push(event)
    expect walk.can_prune() == (event is :visit(_))
    if event is :visit(visit) and search.prunes(visit.node) { walk.prune() }
  }

  expect events == Recursion.of(search).events
}

test "next yields the target of a tree edge that next_event has just reported" {
  var walk = DepthFirst.new([0])
  expect walk.next(n => [n + 1])?.node == 0
  expect walk.next_event(n => [n + 1]) == :edge(Edge { source: 0, target: 1, kind: :tree })
  expect walk.path_to(1) is none
  expect walk.next(n => [n + 1]) == Visit { node: 1, depth: 1 }
}

// One call of `next` or `next_event`, and whether the successor function fails if that call asks
// it.
data Call { wants_events: Bool, is_unavailable: Bool }

fn Call.make(self, edit walk: DepthFirst<Int>, graph: Graph, edit asked: List<Int>) -> Event<Int>? {
  if @wants_events {
    return walk.next_event(node => @answer(graph, node, edit asked))
  }

  :visit(try walk.next(node => @answer(graph, node, edit asked)))
}

fn Call.answer(self, graph: Graph, node: Int, edit asked: List<Int>) -> List<Int> {
  asked.push(node)
  if @is_unavailable { fail Unavailable {} }
  graph.successors(node)
}

test "any mix of next, next_event and failures keeps its place" (search: Search, mix: List<Call>) {
  var walk = DepthFirst.new(search.starts(), search.depth_limit())
  events = Recursion.of(search).events

  // How many of the events are past, and the node that the next call has to ask about.
  var past = 0, due = List<Int>()

  // The mix is repeated, with a plain call each time, so that it goes on beyond the walk's end.
  for _ in 0..=events.size {
    for call in mix + [Call { wants_events: true, is_unavailable: false }] {
      var asked = List<Int>()
      if call.is_unavailable and not due.is_empty() {
        expect call.make(edit walk, search.graph, edit asked) fails Unavailable { .. }
        expect asked == due and not walk.can_prune()
        continue
      }

      event = call.make(edit walk, search.graph, edit asked)
      while not call.wants_events and events.get(past) is some(:edge(_) | :finish(_)) { past += 1 }
      expect event == events.get(past) and asked == due
      expect walk.can_prune() == (event is some(:visit(_)))
      past += 1
      due.clear()
      some(:visit(visit)) = event else continue
      if search.prunes(visit.node) { walk.prune() }
      if search.expands(visit.node, visit.depth) { due.push(visit.node) }
    }
  }
}

test "there's a back edge exactly if a cycle can be reached" (graph: Graph, start: Node) {
  has_cycle = graph.distances([start]).any((node, _) => graph.is_on_cycle(node))
  expect edges(graph, start).any(edge => edge.kind is :back) == has_cycle
}

test "each back edge has a real cycle, and no other edge has one" (graph: Graph, start: Node) {
  var walk = DepthFirst<Int>.new([start])
  while walk.next_event(node => graph.successors(node)) is some(event) {
    :edge(edge) = event else continue
    expect (walk.cycle_of(edge) is not none) == (edge.kind is :back)
    cycle = walk.cycle_of(edge) else continue
    expect graph.is_path(cycle + [edge.target], [edge.target], edge.target, cycle.size)
    expect cycle.last() == edge.source and Set.of(cycle).size == cycle.size
  }
}

test "an edge that's kept has the same cycle however far the walk moves on" (search: Search) {
  var walk = DepthFirst.new(search.starts(), search.depth_limit()), kept = List<Edge<Int>>()
  paths = Recursion.of(search).paths
  while walk.next_event(node => search.graph.successors(node)) is some(event) {
    if event is :edge(edge) { kept.push(edge) }
    if event is :visit(visit) and search.prunes(visit.node) { walk.prune() }
    for edge in kept {
      if edge.kind is :back {
        expect walk.cycle_of(edge) == paths[edge.source][paths[edge.target].size - 1..]
      } else {
        expect walk.cycle_of(edge) is none
      }
    }
  }
}

test "cycles can be listed after the walk is over" {
  graph = Graph { edges: [(0, 1), (1, 2), (2, 3), (3, 1), (0, 4), (4, 4), (4, 2), (4, 5), (5, 0)] }
  var walk = DepthFirst.new([0]), kept = List<Edge<Int>>()
  while walk.next_event(node => graph.successors(node)) is some(event) {
    if event is :edge(edge) { kept.push(edge) }
  }

  expect kept.filter_map(edge => walk.cycle_of(edge)) == [[1, 2, 3], [4], [0, 4, 5]]
}

test "a made-up back edge has no cycle unless its target is on the path to its source" {
  var walk = DepthFirst.new([0])
  while walk.next(n => if n < 2 { [2 * n + 1, 2 * n + 2] } else { [] }) is not none {}
  (source, target) = each((1, 2), (3, 2), (0, 3), (2, 3), (9, 0), (3, 9))
  expect walk.cycle_of(Edge { source, target, kind: :back }) is none
}

test "a cycle can go through a node that's none" {
  var walk = DepthFirst<Int?>.new([1]), found = List<Edge<Int?>>()
  while walk.next_event(through_none) is some(event) {
    if event is :edge(edge) { found.push(edge) }
  }

  expect found.map(edge => edge.kind) == [:tree, :back]
  expect (try walk.cycle_of(found[1])) == [1, none]
}

data Target { needs: List<Text> }

test "build targets that share their needs can be walked by name" {
  names = List.filled_by(45, number => "t{number}")
  var targets = Map<Text, Target>()
  for number, name in names {
    targets[name] = Target { needs: names[..number].last_items(2) }
  }

  var walk = DepthFirst<Text>.new(["t44"]), kinds = List<EdgeKind>(), finished = List<Text>()
  while walk.next_event(name => targets[name].needs) is some(event) {
    if event is :edge(edge) { kinds.push(edge.kind) }
    if event is :finish(name) { finished.push(name) }
  }

  expect kinds.size == 87 and not kinds.has(:back) and finished == names
}

test "200,000 short cycles along one route can all be listed" {
  var walk = DepthFirst.new([0]), cycles = 0
  while walk.next_event(n => if n < 200_000 { [n + 1, max(n - 1, 0)] } else { [] }) is some(event) {
    if event is :edge(edge) and walk.cycle_of(edge) is some(cycle) {
      expect cycle.size <= 2
      cycles += 1
    }
  }

  expect cycles == 200_000
}

// A node that holds its own successors, as a syntax tree's does.
type Document = word(Text) | section(List<Document>)

fn Document.parts(self) -> List<Document> {
  if self is :section(parts) { parts } else { [] }
}

test "a document of 100,000 words can be walked" {
  document = Document.section(List.filled_by(100_000, n => Document.word("word {n}")))
  var walk = DepthFirst.new([document]), visits = 0
  while walk.next(node => node.parts()) is not none { visits += 1 }
  expect visits == 100_001
}
