# walks

Explore a graph one node at a time, without ever building it. You give a walk its starts, and pass it
a function that lists a node's successors each time that you advance it. The graph can be endless.

Add the package with `stet add DIR me/walks`, where DIR is this folder. Then:

```stet
import me/walks { BreadthFirst }

fn main() {
  // The shortest way from 1 to 100, by doubling and adding 3.
  var walk = BreadthFirst.new([1], limit: 10)
  while walk.next(n => [n * 2, n + 3]) is some(visit) {
    if visit.node == 100 { break }
    if visit.node > 100 { walk.prune() }
  }

  if walk.path_to(100) is some(path) { Console.print("{path}") }  // [1, 4, 8, 11, 22, 25, 50, 100]
}
```

A node can be anything that can be a Map's key: a number, a Text, or a tuple, list, record or variant
of those. It can't hold a float. demo/main.stet solves two puzzles and orders a build.

## The three walks

| Walk | Order | Paths | A limit yields | Asks for a node's successors |
|-|-|-|-|-|
| `BreadthFirst` | Nearest first | Shortest | Exactly the nodes within it | At most once |
| `IterativeDeepening` | Nearest first | Shortest | Exactly the nodes within it | Again in each round |
| `DepthFirst` | As a recursive search | The route taken | Those within it by the route taken, so it can miss some | At most once |

They all have these calls:

| Call | What it does |
|-|-|
| `new(starts, limit: n)` | Begins a walk. The starts are at depth 0. The limit is the greatest depth to yield, and is optional. |
| `next(successors)` | Yields a `Visit { node, depth }`, or none when the walk is over. If `successors` fails then so does `next`, and you can call it again to retry. |
| `prune()` | Doesn't go on from the node that was just yielded. Its successors may still be reached by other routes. |
| `can_prune()` | Says whether the walk's last step yielded a node. At any other time, `prune` panics. |
| `path_to(node)` | Returns the nodes from a start to this one, or none if it hasn't been yielded. |

Every walk remembers each node that it has yielded, so iterative deepening saves no memory over
breadth-first. Each of its rounds goes over all that it has seen, so a chain of n nodes takes about
n²/2 steps. The other two take time in proportion to the nodes and edges that they meet. On one
machine, 5 million nodes with 20 million edges took about 2 seconds by those two, and 5 seconds by
iterative deepening, which also took 4 seconds on a chain of 20,000.

## Edges and cycles

`DepthFirst.next_event` is like `next`, but yields `:visit(Visit)`, `:edge(Edge)` or `:finish(node)`.
An `Edge { source, target, kind }` is one of four kinds:

| Kind | Its target |
|-|-|
| `:tree` | Is new, and is visited next |
| `:back` | Is on the route to the source, or is the source. `cycle_of(edge)` returns the cycle |
| `:forward` | Is finished, and was reached through the source |
| `:cross` | Is finished, and was reached before the source |

```stet
import me/walks { DepthFirst }

fn needs(name: Text) -> List<Text> {
  match name {
    "app" => ["net"]
    "net" => ["core"]
    else => ["net"]
  }
}

fn main() {
  var walk = DepthFirst<Text>.new(["app"])
  while walk.next_event(needs) is some(event) {
    if event is :edge(edge) and walk.cycle_of(edge) is some(cycle) {
      Console.print("A cycle: {cycle.join(", ")}")  // A cycle: net, core
    }
  }
}
```

The edges of a node that's pruned or at the limit are never seen, so either can hide a cycle.

## What's proved

src/proved.stet proves these for every finite graph of Ints, with any starts, limit and pruned nodes,
after any number of steps. There, a path stays within the limit and doesn't go through a pruned node.

- No node is yielded twice.
- Each node that was yielded has a path, and no other does. That path leads from a start along the
  graph's edges, and has as many of them as the node's depth.
- In a breadth-first or iterative-deepening walk, no other path is shorter.
- A walk that's over has yielded every node that has a path, unless it's depth first and has a limit.

It's also proved that each edge that a depth-first walk reports is in the graph, and has the kind that
its definition gives. The proofs cover calls that return, with a successor function that has no
effects and always gives a node the same list.

## What's only tested

These are tested with examples, and most of them against plain models on generated graphs:

- A walk of a finite graph comes to an end, and doesn't panic.
- The order of the nodes and events, that every edge is reported, and the cycles from `cycle_of`.
- Which nodes a depth-first walk with a limit yields.
- Successors are asked for only when they're needed, and never for a node that's pruned or at the
  limit. A walk carries on after they fail, and iterative deepening lets their order change.
- A path of 200,000 edges doesn't overflow the stack. Nothing in the package recurses.
