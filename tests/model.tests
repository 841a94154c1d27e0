// Small graphs, and slow, plain answers about them that are written from SPEC.md. Nothing here
// calls the package.

// With so few nodes, generated graphs are full of cycles, shortcuts and repeated edges.
pub type Node = Int where 0 <= it < 8

pub data Graph { edges: List<(Node, Node)> }

pub fn Graph.successors(self, node: Int) -> List<Int> {
  var targets = List<Int>()
  for (source, target) in @edges {
    if source == node { targets.push(target) }
  }

  targets
}

// The least number of edges from a start to each node that can be reached, found by relaxing every
// edge until nothing can change.
pub fn Graph.distances(self, starts: [Int]) -> Map<Int, Int> {
  var distances = Map.of(starts, start => (start, 0))
  for _ in @edges {
    for (source, target) in @edges {
      distance = (distances.get(source) else continue) + 1
      if distances.get(target) is some(known) and known <= distance { continue }
      distances[target] = distance
    }
  }

  distances
}

// Whether the path leads from a start to the node, along exactly `depth` of the graph's edges.
pub fn Graph.is_path(self, path: [Int], starts: [Int], node: Int, depth: Int) -> Bool {
  if path.size != depth + 1 or not starts.has(path[0]) or path[depth] != node { return false }
  for step in 0..depth {
    if not @successors(path[step]).has(path[step + 1]) { return false }
  }

  true
}

pub fn Graph.is_on_cycle(self, node: Int) -> Bool { @distances(@successors(node)).has(node) }

pub type Limit = Int where 0 <= it < 5

// A graph, and all that a user chooses about a walk of it.
pub data Search { graph: Graph, roots: List<Node>, limit: Limit? = none, pruned: List<Node> = [] }

pub fn Search.starts(self) -> List<Int> { @roots.map(root => Int(root)) }

pub fn Search.depth_limit(self) -> Size? { @limit.map(limit => Size(limit)) }

pub fn Search.prunes(self, node: Int) -> Bool { @pruned.any(each => each == node) }

// Whether a node that's yielded at this depth should have its successors followed.
pub fn Search.expands(self, node: Int, depth: Int) -> Bool {
  not @prunes(node) and (@limit is none or (@limit is some(limit) and depth < limit))
}

// The distances of the nodes within the limit, by routes that don't go through a pruned node.
pub fn Search.distances(self) -> Map<Int, Int> {
  open = Graph { edges: @graph.edges.filter(((source, _)) => not @prunes(source)) }
  open.distances(@starts()).filter((_, distance) => distance <= (@limit else distance))
}

// What the textbook's search with a queue does: the path to each node, in the order that it finds
// them.
pub fn Search.queued_paths(self) -> List<List<Int>> {
  var queue = Deque<List<Int>>(), found = List<List<Int>>()
  for start in @starts() { queue.push_back([start]) }
  while queue.pop_front() is some(path) {
    node = path[path.size - 1]
    if found.any(earlier => earlier.last() == node) { continue }
    found.push(path)
    if not @expands(node, path.size - 1) { continue }
    for target in @graph.successors(node) { queue.push_back(path + [target]) }
  }

  found
}
