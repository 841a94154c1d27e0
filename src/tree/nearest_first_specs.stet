// The terms in which breadth-first and iterative-deepening walks are proved to miss nothing, level
// by level.
part of tree

// The depth of a parent's children.
pub spec fn Tree.depth_below(self, parent: Id?) -> Int {
  if parent is some(id) and id < @size() { @depth(id) + 1 } else { 0 }
}

pub spec fn Tree.has_within(self, node: N, depth: Int) -> Bool {
  @find(node) is some(id) and @depth(id) <= depth
}

// Whether each of a parent's targets is pending, or has been yielded no more than a level below it.
pub spec fn Tree.covers(self, parent: Id?, pending: [N]) -> Bool {
  if parent is some(id) and not @has_asked(id) { return false }
  every node: N {
    if @leads(parent, node) { pending.has(node) or @has_within(node, @depth_below(parent)) }
  }
}

// Whether the walk has followed every edge that could lead to a node at this depth or less.
pub spec fn Tree.is_complete_to(self, depth: Int) -> Bool {
  (depth < 0 or @covers(none, [])) and every id in 0..@size() {
    if @depth(id) < depth { @covers(id, []) }
  }
}

pub spec fn Tree.is_complete(self) -> Bool {
  @covers(none, []) and every id in 0..@size() { @covers(id, []) }
}
