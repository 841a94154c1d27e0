// The terms in which a depth-first walk is proved to miss nothing, and to classify its edges truly.
part of tree

// Whether each node that a parent leads to is pending, or has been yielded at any depth.
pub spec fn Tree.reaches(self, parent: Id?, pending: [N]) -> Bool {
  if parent is some(id) and not @has_asked(id) { return false }
  every node: N {
    if @leads(parent, node) { pending.has(node) or @has(node) }
  }
}

// Whether no edge that the walk should follow leads out of the tree.
pub spec fn Tree.is_closed(self) -> Bool {
  @reaches(none, []) and every id in 0..@size() { @reaches(id, []) }
}

// Whether the first node is on the path to the second. That includes the second itself.
pub spec fn Tree.is_ancestor(self, ancestor: Int, id: Int) -> Bool {
  decreases id
  claim if result { ancestor <= id }

  id == ancestor
    or (0 <= id < @size() and @parent(id) is some(parent) and @is_ancestor(ancestor, parent))
}

// A lineage has each ancestor just once, at that one's depth, and no other node.
pub proof fn lineage_lists_ancestors<N: Key + Copy + Owned>(tree: Tree<N>, other: Id, id: Id) {
  require other < tree.size(), id < tree.size()
  decreases id

  claim if tree.is_ancestor(other, id) { tree.depth(other) <= tree.depth(id) }
  claim every depth, node in tree.lineage(id) {
    (node == tree.node(other)) == (tree.is_ancestor(other, id) and depth == tree.depth(other))
  }

  if tree.parent(id) is some(parent) { lineage_lists_ancestors(tree, other, parent) }
}
