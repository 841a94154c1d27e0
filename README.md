# walks

Explore a graph one node at a time, without ever building it. You give a walk its starts, and pass it
a function that lists a node's successors each time that you advance it. The graph can be endless.

Add the package with `stet add DIR me/walks`, where DIR is this folder. Then:

```stet
import me/walks { BreadthFirst }

fn main() {
  // The shortest way from 1 to 100, by doubling and adding 3.
  var walk = BreadthFirst.new([1], limit: 10)
  while walk.next(n => [n * 2, n + 3]) is some(visit) {
    if visit.node == 100 { break }
    if visit.node > 100 { walk.prune() }
  }

  if walk.path_to(100) is some(path) { Console.print("{path}") }  // [1, 4, 8, 11, 22, 25, 50, 100]
}
```

A node can be an integer, a Text, or a tuple, list, optional, record or variant of those. It has to be
able to be a Map's key, so it can't hold a float or a Set, and to own its data, so it can't hold a
Str. Use a Text, or a float's `bits()`, which make 0.0 and -0.0 two nodes. demo/main.stet solves two
puzzles and orders a build.

## The three walks

| Walk | Order | Paths | A limit yields | Asks for a node's successors |
|-|-|-|-|-|
| `BreadthFirst` | Nearest first | Shortest | Exactly the nodes within it | At most once |
| `IterativeDeepening` | Nearest first | Shortest | Exactly the nodes within it | Again in each round |
| `DepthFirst` | As a recursive search | The route taken | Those within it by the route taken, so it can miss some | At most once |

They all have these calls:

| Call | What it does |
|-|-|
| `new(starts, limit: n)` | Begins a walk. The starts are at depth 0. The limit is the greatest depth to yield, and is optional. |
| `next(successors)` | Yields a `Visit { node, depth }`, or none when the walk is over. If `successors` fails then so does `next`, and you can call it again to retry. |
| `prune()` | Doesn't go on from the node that was just yielded. Its successors may still be reached by other routes. |
| `can_prune()` | Says whether the walk's last step yielded a node. At any other time, `prune` panics. |
| `path_to(node)` | Returns the nodes from a start to this one, or none if it hasn't been yielded. |

A start that a depth-first walk has already reached keeps the depth that it got then, and doesn't get
the whole limit again. With starts 0 and 1, a limit of 1 and the chain 0, 1, 2, it never yields 2.

Iterative deepening doesn't notice if a node's successors change between rounds. It still yields no
node twice, but it may miss nodes, and its paths may not be shortest.

Every walk remembers each node that it has yielded, so iterative deepening saves no memory over
breadth-first. Each of its rounds goes over all that it has seen, so a chain of n nodes takes about
n²/2 steps. The other two take time in proportion to the nodes and edges that they meet. On one
machine, 5 million nodes with 20 million edges took about 2 seconds by those two, and 5 seconds by
iterative deepening, which also took 4 seconds on a chain of 20,000.

`path_to` and `cycle_of` take time in proportion to what they return. Each edge from `next_event`
holds a copy of its source, so if a large node has many edges, make your nodes `Frozen`.

## Edges and cycles

`DepthFirst.next_event` is like `next`, but yields `:visit(Visit)`, `:edge(Edge)` or `:finish(node)`.
An `Edge { source, target, kind }` is one of four kinds:

| Kind | Its target |
|-|-|
| `:tree` | Is new, and is visited next |
| `:back` | Is on the route to the source, or is the source. `cycle_of(edge)` returns the cycle, then or later |
| `:forward` | Is finished, and was reached through the source |
| `:cross` | Is finished, and was reached before the source |

```stet
import me/walks { DepthFirst }

fn needs(name: Text) -> List<Text> {
  match name {
    "app" => ["net"]
    "net" => ["core"]
    else => ["net"]
  }
}

fn main() {
  var walk = DepthFirst<Text>.new(["app"])
  while walk.next_event(needs) is some(event) {
    if event is :edge(edge) and walk.cycle_of(edge) is some(cycle) {
      Console.print("A cycle: {cycle.join(", ")}")  // A cycle: net, core
    }
  }
}
```

The edges of a node that's pruned or at the limit are never seen. So either can hide a cycle, or let a
node finish before one that it leads to.

## What's proved

src/proved.stet proves these for every finite graph of Ints, with any starts, limit and pruned nodes,
after any number of steps. There, a path stays within the limit and doesn't go through a pruned node.

- The walk comes to an end.
- No node is yielded twice.
- Each node that was yielded has a path, and no other does. That path leads from a start along the
  graph's edges, and has as many of them as the node's depth.
- In a breadth-first or iterative-deepening walk, no other path is shorter.
- A walk that's over has yielded every node that has a path, unless it's depth first and has a limit.
  Even then it has yielded the starts, and the successors of each node that it yielded, unless that
  node was pruned or at the limit.

src/survey.stet proves these of the same graphs, for a walk that's advanced by `next_event` alone:

- Its events come to an end. By then it has reported every edge of each node that it yielded, unless
  that node was pruned or at the limit, and no other edge.
- With no limit, it reports a back edge if a path from a start can run into itself.
- However far the walk has moved on, `cycle_of` gives each back edge a real cycle from its target to
  its source, with no node twice. It gives no other edge one.
- Each node that's yielded finishes once, and after the targets of its reported edges, other than back
  edges. So with no limit, no pruning and no back edge, a build can go in the order that they finish.

It's also proved that each edge has the kind that its definition gives. All of that is for a successor
function that has no effects, doesn't fail, and always gives a node the same list.

These hold for Ints even if the successor function fails, or the graph changes between calls:

- Every call ends, and none panics, other than `prune` when `can_prune` is false. That includes
  overflowing the stack, but not running out of memory, or what your own function does.
- After `next` or `next_event`, `can_prune` is true exactly if that call yielded a node.

### What `stet add` reports

It says that the package has 7 unproved guards and 1 loop that may not terminate, because it doesn't
prove a package's claims. The guards are five lookups by a node's position, a depth's `+ 1` and a
round's, and the loop is in `IterativeDeepening.next`. The proofs above rule them all out for Ints. To
rule them out for your own nodes and successors, put `claim never panics` and `claim terminates` on a
function of yours that calls `next`. Give each kind of walk its own function, since one that calls all
three may not be proved. test/importer.sh does this for Text nodes, which takes under a minute.

## What's only tested

These are tested with examples, and most of them against plain models on generated graphs:

- The order of the starts, nodes and events, which of several shortest paths is given, and that an edge
  is reported as many times as it's listed.
- Which route a depth-first walk takes, and so which nodes its limit makes it miss.
- Successors are asked for only when they're needed, and never for a node that's pruned or at the
  limit. Iterative deepening lets their order change.
- A walk that's retried after a failure asks about the same node, and then does just what it would have
  done, wherever the failure came. `next` and `next_event` can be mixed in any way.
- `prune` panics when `can_prune` is false. That's checked on every call.
- The work that a walk does grows no faster than the nodes that it's given and gives back, on seven
  shapes of graph (test/scaling.py).
- Nodes other than Ints, in a few examples.
