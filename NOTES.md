# Notes

## Open questions
None.

## Rules that must always hold
1. No node is yielded twice.
2. I get the right nodes, by the best routes. With no limit, no budget and no pruning, that's every node
   that I can reach, and no other. Without pruning, breadth-first and iterative-deepening walks give me
   exactly the nodes within my limit, by shortest paths. A cheapest-first walk yields no node at a cost
   that's over the budget in force at the time. With a fair estimate or none, it gives each node the least
   cost of any route that doesn't go on from a pruned node, and when it's over, it has yielded exactly the
   nodes that have such a route within the budget that's then in force, whatever the budgets before it.
3. The path or the route that I get for a yielded node leads there from a start, along edges of my graph.
   Whatever the estimate, a route's moves belong to those edges and add up to its cost, and what I get
   for a node never changes.
4. I'm never asked for the successors of a node that I pruned, or that's at my limit, or before the walk
   needs them. A cheapest-first walk asks for the others at the advance after the one that yielded the
   node, and again only if that call failed. It asks for a node's estimate at most once.
5. A depth-first walk gives each edge its true kind, so it reports a back edge only if there's a
   cycle, and an unrestricted one always does if it can reach a cycle.
6. A walk of a finite graph comes to an end, and no graph is so deep that it overflows my call stack. No
   call panics unless I prune at the wrong time, give a number that's out of range, or give a node that's
   nested too deeply, which in some builds is a few thousand levels. That's because a node is its whole
   value: each time that I list it or ask about it, it may cost stack for its nesting, and time for all
   that it holds, with a shared part counted each time that it appears.
7. If my successor function fails and I retry, the walk does just what it would have done.
8. A path, a route or a cycle takes time in proportion to its length, however large the frozen nodes
   between its ends are. `next` doesn't copy a node for each edge out of it.
9. A cheapest-first walk of a million small nodes and four million edges takes seconds, whatever the
   graph's shape, and even if I change its budget after every node.
10. Changing the budget isn't an advance: it asks me nothing, and I can still prune or retry if I could
    before. It's refused, and nothing changes, exactly if the new budget is below the cost of a node that
    has been yielded, or if I gave a first budget as the highest, and the new one is higher or is none. A
    walk with a highest budget keeps nothing for a route that's over it, and answers and asks just as an
    ordinary one does with the same accepted budgets.

## Other rules
- Starts and successors are followed in the order that they're listed.
- A depth-first walk explores from each start in turn.
- The repeat of a tree edge is reported as a forward edge.
- A node counts as yielded from its `:visit` event, so it has no path yet at its tree edge.
- A node that's pruned or at the limit still gets its `:finish` event.
- Pruning a node twice is the same as pruning it once.
- Iterative deepening yields in the same order as breadth-first.
- A cost or an estimate that's out of range panics in the function that gave it.
- A start's estimate is asked for at the first advance. That of a node that a higher budget lets in is
  asked for at the next advance that doesn't fail.
- A node's first estimate stands, even if a later advance is given another estimate, or none.
- In a tie, a route that was over the budget for a while still counts as found when it was listed.
