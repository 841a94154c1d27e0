# Reviews

## 2027-01-06, at 1876bb5

I found one bug, which is in speed, and no wrong answer.

### What I tried

All of it was from a program that imports the package.

- 15,000 drawn graphs of up to 300 nodes, through all four walks, against a model of my own. They had
  ties, free and dearest edges, loops, repeated starts or none, limits, pruning, failures, and unfair or
  changing estimates. In 10,000, budgets were set before the first advance, before a prune, after a
  failure and after the end. Every answer matched, and so did each question of a cheapest-first walk.
- Those 10,000 again, with nodes that are optionals, Texts, lists, variants and `Frozen`.
- The other 5,000 on c483e23, from before `set_budget`. It answers and asks just the same.
- Budgets of -1, 2^56 and 2^56 + 1, and a chain of 16 million nodes whose cost reaches and passes 2^56.
- The ticket's endless grid, also with its goal ten times as far. A million nodes in five shapes, under
  four plans for the budget, which took from 1.4 to 15 seconds.

### Bugs

**1. `route_to` takes minutes over short routes, if they go through a large `Frozen` node.** A start leads
to one large node, which leads to 200,000 small ones. The nodes are `Frozen`, as README advises where a
large node has many edges.

```stet
import me/walks { CheapestFirst, Step }

type Node = Frozen<List<Int>>

const n = 200_000

fn node(id: Int) -> Node { Frozen.of(List.filled(if id == 1 { n } else { 1 }, id)) }

fn edges(source: Node) -> List<Step<Node, Int>> {
  count = match source[0] { 0 => 1; 1 => n; else => 0 }
  List.filled_by(count, move => Step { target: node(source[0] + 1 + move), cost: 1, move })
}

fn main() {
  var walk = CheapestFirst<Node, Int>.new([node(0)]), total = 0
  while walk.next(edges) is some(arrival) {
    if walk.route_to(arrival.node) is some(route) { total += route.nodes.size }
  }

  Console.print("{total}")  // 600003
}
```

This should take under a second. No route has more than three nodes, and README and rule 10 of NOTES.md
say that a route takes time in proportion to its length. It printed the right total after **110 seconds**.
With `path_to` in place of `route_to`, it takes 0.2 seconds. With half the `n`, the routes take 29
seconds, and with a small middle node, 0.05.

### For the owner to decide

1. **May a budget that never changes cost this much memory?** This is the open question in NOTES.md. Take
   an endless chain whose edges cost 1, and a budget of 100,000. Each node also lists 400 others that are
   over the budget. That took 14 MB and 0.4 seconds at c483e23, and now takes **5.1 GB** and 8 seconds,
   for the same 100,001 nodes. A program that used to work could run out of memory.
2. **Is nine times as long "much slower"?** Take a chain of 500,000 of the dearest edges, whose end lists
   500,000 leaves seven times over, each time for 1 less. After each node, set the budget to the dearest
   cost so far plus a drawn 32-bit number, or to none every 1,000th time. That takes 12 to 14 seconds,
   against 1.5 with no budget. It's still seconds, and isn't quadratic, but README only tells of twice
   as long.
3. **Should README say that `Frozen` doesn't help with edges into a large node?** A depth-first walk of a
   `Frozen` list of 100,000 Ints, whose 100,000 successors each lead back to it, takes 13 seconds. At half
   the size it takes 3.3.
4. **Should `cycle_of` trust its edge?** NOTES.md says that it does. On a chain from 0 to 1, a made-up back
   edge from 1 to 0 gets the cycle [0, 1]. So mixing up two walks' edges could report a false cycle.

Three gaps that the owner has settled miss nodes without warning, as README says: an estimate that's
unfair though never too high, successors that change between rounds, and a start that a depth-first walk
has already reached.

## 2027-01-06, second review, at 1680755

I found two bugs, both with nodes that hold their own successors, and no wrong answer. The code hasn't
changed since the review above, so its bug and its questions still stand.

### What I tried

All of it was from programs that import the package.

- Known answers. All four walks find the 8-puzzle's 181,440 boards, with the successors shuffled at each
  question, and all but depth-first put the farthest two at 31 moves. With an estimate, and a budget that's
  raised each time that the walk ends, every board came at its least cost. A complete graph of 2,000 nodes
  has the right count of each kind of edge, and a ring of 5 million gives a cycle of that length.
- 8,000 walks that were copied partway. One copy was pruned, and three went on in tasks at the same time,
  with successors that wait, fail in two ways and run a walk of their own. Each of the three gave just what
  an undisturbed walk gives.
- A million nodes in each of 16 forms, through all four walks. They included Ints and i128s that differ only
  in their high bits, pairs such as (i, -i), and long Texts that differ only in the middle. Each took under
  3 seconds.
- Nodes that are `()` or `none`, in cycles. Moves that are `()`, `none`, NaN, Sets, functions and `unique`
  values. Estimates and limits that are out of range. Nodes of recursive types.
- README's four examples, which print what they say. An importer built as a release, and as a library for
  JavaScript, Wasm and Python. In JavaScript and Wasm, a route's cost is exact past 2^53.

### Bugs

**1. A walk of 45 build targets takes minutes, if each holds the targets that it needs.** Each needs the two
before it, which makes 87 edges. They're shared by `Frozen`, so there are only 45 small records in memory.

```stet
import me/walks { DepthFirst }

data Target { name: Text, needs: List<Frozen<Target>> }

const n = 45

fn main() {
  var targets = List<Frozen<Target>>()
  for i in 0..n { targets.push(Frozen.of(Target { name: "t{i}", needs: targets.last_items(2) })) }

  var walk = DepthFirst.new([targets[n - 1]]), count = 0
  while walk.next(target => target.needs) is some(_) { count += 1 }
  Console.print("{count}")  // 45
}
```

This should be instant. README allows such a node, recommends `Frozen`, and says that the walk takes time in
proportion to the nodes and edges that it meets. A build tool is also SPEC.md's first use. It printed 45
after **222 seconds**. The same graph with Text nodes takes 0.1 ms.

The time is exponential in all four walks: five more targets make it about ten times as long. With 35,
breadth-first took 0.7 seconds, depth-first 1.2, cheapest-first 2.1 and iterative deepening 16. A plain
chain of such nodes is quadratic: depth first, 20,000 took 14 seconds and 40,000 took **58**, against 0.04
with Text nodes.

**2. A walk of 20 such nodes runs out of stack at a nesting of 10,000, in a library for another language.**

```stet
import me/walks { DepthFirst }

data Commit { id: Int, parents: List<Frozen<Commit>> }

// Counts the latest 20 commits of a history of n.
export fn latest(n: Int) -> Int {
  var head = Frozen.of(Commit { id: 0, parents: [] })
  for id in 1..n { head = Frozen.of(Commit { id, parents: [head] }) }

  var walk = DepthFirst.new([head], limit: 19), count = 0
  while walk.next(commit => commit.parents) is some(_) { count += 1 }
  count
}
```

It should return 20. SPEC.md says that no depth overflows the call stack, and rule 7 of NOTES.md excuses only
a node that's "nested millions deep". README doesn't warn of it. It panics with `Depth`, and the first three
of these are far short of millions. Without the walk, they can build and drop a history five times as long.

| Built with | Returns 20 when n is | Panics when n is |
|-|-|-|
| `stet build --lib wasm`, called from Node | 5,000 | **10,000** |
| `stet build --lib js`, called from Node | 10,000 | **20,000** |
| `stet build --lib python` | 100,000 | **200,000** |
| `stet build`, called from `main` or a task | 1,000,000 | 2,000,000, as NOTES.md allows |

### For the owner to decide

1. **Should README warn that iterative deepening is slow on a grid too?** It tells only of chains. From the
   corner of a grid of 500 by 500, it took 16 seconds, and breadth-first took 0.024.
2. **Should a walk say when its limit has cut something off?** README says that a limit can hide a cycle.
   Take the edges 0 to 1, 0 to 2, 1 to 2 and 2 to 0, and a limit of 2. A depth-first walk from 0 yields all
   three nodes and reports no back edge, though each is within one edge of the start, and the cycle 0, 2 has
   just two edges. A build tool that sets a limit for safety has to check each visit's depth to notice.
