# Notes

## Open questions
- **Does "an ordered node type" have to include floats and borrows?** A walk takes any type that can be
  a Map's key and owns its data. That includes variants and records, which needn't be ordered, but not
  a float or a Str, and generic callers have to ask for `Key` and not `Ordered`. A NaN isn't equal to
  itself, so a walk could never tell that it had seen one. Use a Text, or a float's `bits()`, which
  make 0.0 and -0.0 two nodes. A sorted map would allow floats, but be slower and rule out variants.
- **Should iterative deepening say so when a node's successors change between rounds?** It doesn't. If
  0 leads to 1 in one round and nowhere in the next, the walk ends as usual without what lies beyond 1.
  To notice, it would have to keep each node's successors.
- **Should a depth-first walk with a limit give each start the whole limit?** It doesn't. With starts 0
  and 1, a limit of 1 and the chain 0, 1, 2, it reaches 1 from 0, at the limit, and never yields 2. The
  spec lets it miss a node that has a shorter route, but doesn't speak of several starts.

## Rules that must always hold
1. No node is yielded twice.
2. With no limit and no pruning, every node that I can reach is yielded, and no other.
3. The path that I get for a yielded node leads there from a start, along edges of my graph.
4. Without pruning, breadth-first and iterative-deepening walks give me shortest paths, and exactly
   the nodes within my limit.
5. I'm never asked for the successors of a node that I pruned, or that's at my limit, or before the
   walk needs them.
6. A depth-first walk gives each edge its true kind, so it reports a back edge only if there's a
   cycle, and an unrestricted one always does if it can reach a cycle.
7. No graph is so deep that it overflows my call stack. One node that's itself a recursive value,
   nested millions deep, can.
8. A walk of a finite graph comes to an end, and no call panics unless I prune at the wrong time.
9. If my successor function fails and I retry, the walk does just what it would have done.
10. A path or a cycle costs me time in proportion to its length, and `next` doesn't copy a node for
    each of its edges.

## Other rules
- Starts and successors are followed in the order that they're listed. One that's repeated is yielded
  once.
- A depth-first walk explores from each start in turn. A start that it has already reached keeps the
  depth and the path that it got then.
- A depth-first walk reports a repeated edge each time, so the repeat of a tree edge is a forward one.
- A node counts as yielded from its `:visit` event, so it has no path yet at its tree edge.
- A node that's pruned or at the limit still gets its `:finish` event.
- It's too late to prune once the walk has been advanced, even if that call failed.
- A limit is from 0 to 2^56, and any other panics. For no limit, leave it out.
- `cycle_of` trusts that a back edge came from its walk, and doesn't check that the graph has it.
- Pruning a node twice is the same as pruning it once.
- Iterative deepening yields in the same order as breadth-first. If a node's successors change between
  rounds, it still yields no node twice, but it may miss nodes, and its paths may not be shortest.
