# Reviews

## 2027-01-06, at 1876bb5

I found one bug, which is in speed, and no wrong answer.

### What I tried

All of it was from a program that imports the package.

- 15,000 drawn graphs of up to 300 nodes, through all four walks, against a model of my own. They had
  ties, free and dearest edges, loops, repeated starts or none, limits, pruning, failures, and unfair or
  changing estimates. In 10,000, budgets were set before the first advance, before a prune, after a
  failure and after the end. Every answer matched, and so did each question of a cheapest-first walk.
- Those 10,000 again, with nodes that are optionals, Texts, lists, variants and `Frozen`.
- The other 5,000 on c483e23, from before `set_budget`. It answers and asks just the same.
- Budgets of -1, 2^56 and 2^56 + 1, and a chain of 16 million nodes whose cost reaches and passes 2^56.
- The ticket's endless grid, also with its goal ten times as far. A million nodes in five shapes, under
  four plans for the budget, which took from 1.4 to 15 seconds.

### Bugs

**1. `route_to` takes minutes over short routes, if they go through a large `Frozen` node.** A start leads
to one large node, which leads to 200,000 small ones. The nodes are `Frozen`, as README advises where a
large node has many edges.

```stet
import me/walks { CheapestFirst, Step }

type Node = Frozen<List<Int>>

const n = 200_000

fn node(id: Int) -> Node { Frozen.of(List.filled(if id == 1 { n } else { 1 }, id)) }

fn edges(source: Node) -> List<Step<Node, Int>> {
  count = match source[0] { 0 => 1; 1 => n; else => 0 }
  List.filled_by(count, move => Step { target: node(source[0] + 1 + move), cost: 1, move })
}

fn main() {
  var walk = CheapestFirst<Node, Int>.new([node(0)]), total = 0
  while walk.next(edges) is some(arrival) {
    if walk.route_to(arrival.node) is some(route) { total += route.nodes.size }
  }

  Console.print("{total}")  // 600003
}
```

This should take under a second. No route has more than three nodes, and README and rule 10 of NOTES.md
say that a route takes time in proportion to its length. It printed the right total after **110 seconds**.
With `path_to` in place of `route_to`, it takes 0.2 seconds. With half the `n`, the routes take 29
seconds, and with a small middle node, 0.05.

### For the owner to decide

1. **May a budget that never changes cost this much memory?** This is the open question in NOTES.md. Take
   an endless chain whose edges cost 1, and a budget of 100,000. Each node also lists 400 others that are
   over the budget. That took 14 MB and 0.4 seconds at c483e23, and now takes **5.1 GB** and 8 seconds,
   for the same 100,001 nodes. A program that used to work could run out of memory.
2. **Is nine times as long "much slower"?** Take a chain of 500,000 of the dearest edges, whose end lists
   500,000 leaves seven times over, each time for 1 less. After each node, set the budget to the dearest
   cost so far plus a drawn 32-bit number, or to none every 1,000th time. That takes 12 to 14 seconds,
   against 1.5 with no budget. It's still seconds, and isn't quadratic, but README only tells of twice
   as long.
3. **Should README say that `Frozen` doesn't help with edges into a large node?** A depth-first walk of a
   `Frozen` list of 100,000 Ints, whose 100,000 successors each lead back to it, takes 13 seconds. At half
   the size it takes 3.3.
4. **Should `cycle_of` trust its edge?** NOTES.md says that it does. On a chain from 0 to 1, a made-up back
   edge from 1 to 0 gets the cycle [0, 1]. So mixing up two walks' edges could report a false cycle.

Three gaps that the owner has settled miss nodes without warning, as README says: an estimate that's
unfair though never too high, successors that change between rounds, and a start that a depth-first walk
has already reached.
