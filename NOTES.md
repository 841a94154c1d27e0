# Notes

## Open questions
None.

## Rules that must always hold
1. No node is yielded twice.
2. With no limit, no budget and no pruning, every node that I can reach is yielded, and no other.
3. The path that I get for a yielded node leads there from a start, along edges of my graph.
4. Without pruning, breadth-first and iterative-deepening walks give me shortest paths, and exactly
   the nodes within my limit.
5. I'm never asked for the successors of a node that I pruned, or that's at my limit, or before the
   walk needs them.
6. A depth-first walk gives each edge its true kind, so it reports a back edge only if there's a
   cycle, and an unrestricted one always does if it can reach a cycle.
7. No graph is so deep that it overflows my call stack. But a node is its whole value. Each time that I
   list it or ask about it, it may cost time for all that it holds, with a shared part counted each time
   that it appears, and stack for how deeply it's nested. In some builds, a few thousand is too deep.
8. A walk of a finite graph comes to an end, and no call panics unless I prune at the wrong time, give
   a number that's out of range, or give a node that's nested too deeply.
9. If my successor function fails and I retry, the walk does just what it would have done.
10. A path, a route or a cycle takes time in proportion to its length, however large the frozen nodes
    between its ends are. `next` doesn't copy a node for each edge out of it.
11. With a fair estimate or none, a cheapest-first walk gives each node the least cost of any route
    that doesn't go on from a pruned node. When it's over, it has yielded exactly the nodes that have
    such a route within the budget that's then in force, whatever the budgets before it.
12. Whatever the estimate, a route's moves belong to edges of my graph that lead from a start through
    its nodes and add up to its cost. What I get for a node never changes.
13. A cheapest-first walk asks for a node's successors at the advance after the one that yielded it,
    and once, unless I pruned it or the call failed. It asks for a node's estimate at most once.
14. A cheapest-first walk of a million small nodes and four million edges takes seconds, whatever the
    graph's shape, and even if I change its budget after every node.
15. No node is yielded at a cost that's over the budget in force at the time.
16. A new budget is refused exactly if it's below the cost of a node that has been yielded, or if I
    gave a first budget as the highest, and the new one is higher or is none. Then nothing changes.
17. Changing the budget isn't an advance. It asks me nothing, and I can still prune or retry if I could
    before.
18. A walk whose first budget is its highest answers and asks just as an ordinary one does with the
    same accepted budgets, and keeps nothing for a route that's over its first budget.

## Other rules
- Starts and successors are followed in the order that they're listed. One that's repeated is yielded
  once.
- A depth-first walk explores from each start in turn.
- A depth-first walk reports a repeated edge each time, so the repeat of a tree edge is a forward one.
- A node counts as yielded from its `:visit` event, so it has no path yet at its tree edge.
- A node that's pruned or at the limit still gets its `:finish` event.
- It's too late to prune once the walk has been advanced, even if that call failed.
- A limit or a budget is from 0 to 2^56, and any other panics. For none, leave it out.
- A cost or an estimate that's out of range panics in the function that gave it.
- Pruning a node twice is the same as pruning it once.
- Iterative deepening yields in the same order as breadth-first.
- A node's estimate is asked for when it's first listed within the budget, which for a start is at the
  first advance. If a higher budget lets it in, that's at the next advance that doesn't fail. That answer
  stands, even if a later advance is given another estimate, or none.
- In a tie, a route that was over the budget for a while still counts as found when it was listed.
