# Notes

## Open questions
- **Does "an ordered node type" have to include floats?** A walk takes any type that can be a Map's
  key. That's every ordered type that has no float in it, and variants and records too. A NaN isn't
  equal to itself, so a walk could never tell that it had seen one. Use a float's `bits()` instead.

## Rules that must always hold
1. No node is yielded twice.
2. With no limit and no pruning, every node that I can reach is yielded, and no other.
3. The path that I get for a yielded node leads there from a start, along edges of my graph.
4. Without pruning, breadth-first and iterative-deepening walks give me shortest paths, and exactly
   the nodes within my limit.
5. I'm never asked for the successors of a node that I pruned, or that's at my limit, or before the
   walk needs them.
6. A depth-first walk gives each edge its true kind, so it reports a back edge only if there's a
   cycle, and an unrestricted one always does if it can reach a cycle.
7. No graph is so deep that it overflows my call stack.
8. A walk of a finite graph comes to an end, and no call panics unless I prune at the wrong time.
9. If my successor function fails and I retry, the walk does just what it would have done.

## Other rules
- Starts and successors are followed in the order that they're listed. One that's repeated is yielded
  once.
- A depth-first walk explores from each start in turn. A start that it has already reached keeps the
  depth and the path that it got then.
- A depth-first walk reports a repeated edge each time, so the repeat of a tree edge is a forward one.
- A node counts as yielded from its `:visit` event, so it has no path yet at its tree edge.
- A node that's pruned or at the limit still gets its `:finish` event.
- It's too late to prune once the walk has been advanced, even if that call failed.
- Pruning a node twice is the same as pruning it once.
- Iterative deepening yields in the same order as breadth-first. If a node's successors change between
  rounds, it still yields no node twice, but it may miss nodes, and its paths may not be shortest.
