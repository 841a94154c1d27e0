// A graph whose edges have no costs, and the lemmas that tie a walk's Tree to it.
part of proved

// Any finite graph, and all that a user chooses about a walk of it.
pub data Search { graph: Map<Int, List<Int>>, starts: List<Int>, limit: Size?, pruned: Set<Int> }

// Whether the nodes lead from a start along the graph's edges, within the limit, and without going
// through a pruned node.
spec fn is_path(search: Search, path: [Int]) -> Bool {
  path.size > 0
    and search.starts.has(path[0])
    and (search.limit is none or search.limit is some(limit) and path.size - 1 <= limit)
    and every step in 1..path.size {
      not search.pruned.has(path[step - 1]) and has_edge(search, path[step - 1], path[step])
    }
}

spec fn has_edge(search: Search, source: Int, target: Int) -> Bool {
  search.graph.get(source) is some(targets) and targets.has(target)
}

// Whether a walk should go on from a node that it yielded at this depth.
spec fn expands(search: Search, node: Int, depth: Int) -> Bool {
  not search.pruned.has(node)
    and (search.limit is none or search.limit is some(limit) and depth < limit)
}

// Each start, and the target of each edge. A node may be listed more than once.
spec fn nodes(search: Search) -> [Int] {
  search.starts + search.graph.values().flat_map(targets => targets)
}

fn successors(search: Search, node: Int) -> List<Int> {
  if search.graph.get(node) is some(targets) { targets } else { [] }
}

// Whether all that the tree has been told came from this search.
spec fn is_about(tree: Tree<Int>, search: Search) -> Bool {
  tree.is_sound()
    and tree.limit == search.limit
    and tree.agrees_with(node => successors(search, node))
    and (every node: Int { tree.leads(none, node) == search.starts.has(node) })
    and every id in 0..tree.size() { tree.is_pruned(id) == search.pruned.has(tree.node(id)) }
}

proof fn leads_along_edges(tree: Tree<Int>, search: Search, id: Id, node: Int) {
  require is_about(tree, search), id < tree.size(), tree.has_asked(id), tree.may_expand(id)

  claim tree.leads(id, node) == has_edge(search, tree.node(id), node)
}

proof fn lineage_is_a_path(tree: Tree<Int>, search: Search, id: Id) {
  require is_about(tree, search), id < tree.size()
  decreases id

  claim is_path(search, tree.lineage(id))

  if tree.parent(id) is some(parent) { lineage_is_a_path(tree, search, parent) }
}

proof fn tree_is_no_larger(tree: Tree<Int>, search: Search) {
  require is_about(tree, search)

  claim tree.size() <= nodes(search).size

  prove every id in 0..tree.size() { nodes(search).has(tree.node(id)) } by {
    node_is_listed(tree, search, id)
  }

  pigeonhole(tree.nodes(), node => node, nodes(search))
}

proof fn node_is_listed(tree: Tree<Int>, search: Search, id: Id) {
  require is_about(tree, search), id < tree.size()

  claim nodes(search).has(tree.node(id))

  if tree.parent(id) is some(parent) { leads_along_edges(tree, search, parent, tree.node(id)) }
}
