# walks

This package explores a graph one node at a time, without ever building it. You give a walk its starts,
and pass it a function that lists a node's successors each time that you advance it. The graph can be
endless. A puzzle solver can use it to find short solutions, a build tool to find cycles, and a route
finder to find the cheapest way.

## Which walk to choose

| Walk | Choose it when | It yields |
|-|-|-|
| `BreadthFirst` | You want the paths with the fewest edges. | The nearest nodes first |
| `DepthFirst` | You want [cycles, or an order to build in](#edges-and-cycles). | As a recursive search does |
| `IterativeDeepening` | You want shortest paths from a search that goes depth first in rounds, and your graph is shallow. | The nearest nodes first |
| `CheapestFirst` | Your edges have [costs](#cheapest-first). | The cheapest nodes first |

If you aren't sure, choose `BreadthFirst`. Read the [limits and warnings](#limits-and-warnings) before you
walk large nodes or a large graph.

## Running a walk

Add the package with `stet add DIR me/walks`, where DIR is this folder. Then this program runs:

```stet
import me/walks { BreadthFirst }

fn main() {
  // The shortest way from 1 to 100, by doubling and adding 3.
  var walk = BreadthFirst.new([1], limit: 10)
  while walk.next(n => [n * 2, n + 3]) is some(visit) {
    if visit.node == 100 { break }
    if visit.node > 100 { walk.prune() }
  }

  if walk.path_to(100) is some(path) { Console.print("{path}") }  // [1, 4, 8, 11, 22, 25, 50, 100]
}
```

The first three walks have the same calls:

| Call | What it does |
|-|-|
| `new(starts, limit: n)` | Begins a walk, with the starts at depth 0. The limit is the greatest depth to yield. It's optional, and can't be changed. |
| `next(successors)` | Yields a `Visit { node, depth }`, or none when the walk is over. If `successors` fails then so does `next`, and you can call it again to retry. |
| `prune()` | Doesn't go on from the node that was just yielded. Its successors may still be reached by other routes. |
| `can_prune()` | Says whether the last advance yielded a node. At any other time `prune` panics, even after an advance that failed. |
| `path_to(node)` | Returns the nodes from a start to this one, or none if it hasn't been yielded. |

Iterative deepening asks for a node's successors again in each round. The other walks ask at most once.

## Edges and cycles

`DepthFirst.next_event` is like `next`, but yields `:visit(Visit)`, `:edge(Edge)` or `:finish(node)`.
An `Edge { source, target, kind }` is one of four kinds:

| Kind | Its target |
|-|-|
| `:tree` | Is new, and is visited next |
| `:back` | Is on the path to the source, or is the source. `cycle_of(edge)` returns the cycle, then or later |
| `:forward` | Is finished, and was reached through the source |
| `:cross` | Is finished, and was reached before the source |

```stet
import me/walks { DepthFirst }

fn needs(name: Text) -> List<Text> {
  match name {
    "app" => ["net"]
    "net" => ["core"]
    else => ["net"]
  }
}

fn main() {
  var walk = DepthFirst<Text>.new(["app"])
  while walk.next_event(needs) is some(event) {
    if event is :edge(edge) and walk.cycle_of(edge) is some(cycle) {
      Console.print("A cycle: {cycle.join(", ")}")  // A cycle: net, core
    }
  }
}
```

## Cheapest first

`CheapestFirst<Node, Move>` finds the cheapest route to each node, and says which moves to make. Its
successor function lists a `Step { target, cost, move }` for each edge. Edges may share a target, or lead
back to their source. This program finds the places that cost at most 1 more than C, and then lifts that
budget to go on to D:

```stet
import me/walks { CheapestFirst, Step }

fn roads(town: Text) -> List<Step<Text, Text>> {
  match town {
    "A" => [Step { target: "B", cost: 4, move: "bus" }, Step { target: "C", cost: 1, move: "tram" }]
    "B" => [Step { target: "D", cost: 1, move: "ferry" }]
    "C" => [Step { target: "B", cost: 2, move: "bike" }, Step { target: "D", cost: 7, move: "cab" }]
    else => []
  }
}

fn main() {
  var walk = CheapestFirst<Text, Text>.new(["A"])
  while walk.next(roads) is some(arrival) {
    Console.print("{arrival.node} for {arrival.cost}")  // A for 0, and then C for 1
    if arrival.node == "C" { _ = walk.set_budget(Size(arrival.cost + 1)) }
  }

  _ = walk.set_budget(none)
  while walk.next(roads) is some(arrival) {
    if arrival.node == "D" { break }
  }

  if walk.route_to("D") is some(route) {
    Console.print("{route.moves.join(", ")} for {route.cost}")  // tram, bike, ferry for 4
  }
}
```

It has `prune`, `can_prune` and `path_to` as the other walks do, and these calls:

| Call | What it does |
|-|-|
| `new(starts, budget: n, is_highest: b)` | Begins a walk, whose starts cost 0. The budget is the greatest cost to yield. It and `is_highest` are optional, and there's no depth limit. |
| `next(successors, estimate: f)` | Yields an `Arrival { node, depth, cost }`, or none when the walk is over. The estimate is optional. A failure can be retried, as in the other walks. |
| `set_budget(n)` | Gives the walk a new budget, or `none`, and returns whether it was accepted. |
| `route_to(node)` | Returns a `Route { nodes, moves, cost }` from a start to this node, or none if it hasn't been yielded. It never changes. |

The walk asks for a node's successors at the advance after the one that yielded it, unless you pruned it.
It asks even if the node has used the whole budget, since a free edge may leave it.

**An estimate** aims the walk at a goal, by guessing what's left to pay from a node. On a grid, that might
be `estimate: ((x, y)) => (x - 30).abs() + (y - 40).abs()`. It can't fail, and doesn't count toward the
budget. It's asked at most once about a node, when an advance first finds that node within the budget, so
pass the same one each time. Without it, every estimate is 0. An estimate is *fair* if it never drops along
an edge by more than that edge costs.

**The order.** A waiting node keeps the cheapest route found to it, and of equal ones the first. The next
to be yielded has the least cost plus estimate. Ties go to the lower estimate, and then to the node whose
route was found first. Starts and edges are found in the order listed, the starts before any edge.

**You can change the budget** at any time, as often as you like. That isn't an advance, and asks you
nothing, so you can still prune or retry if you could before. A budget below the cost of any node that has
been yielded is refused, and nothing changes. With an estimate, the dearest node so far needn't be the
newest. An accepted budget applies to each waiting node and each new edge, and leaves the order and its ties
as they are. A higher one brings back what a lower one left out, even if the walk was over.

**A highest budget** saves memory. If you'll never raise the budget past the first one, begin with
`is_highest: true`. The walk then keeps nothing for a route that's over that budget, and in return refuses a
higher one, or `none`. Up to the first budget you can still lower and raise it, and the walk answers and
asks just as an ordinary one does. With no first budget, `is_highest` makes no difference.

## Limits and warnings

### Values

- A node can be an integer, a Text, or a tuple, list, optional, record or variant of those. It has to be
  able to be a Map's key, so it can't hold a float or a Set. Use a float's `bits()`, which make 0.0 and -0.0
  two nodes. A move can be of any type, even one that holds a float or a Set.
- Nodes and moves have to own their data, so use a Text in place of a Str.
- A limit or a budget is from 0 to 2^56, and any other panics, even in `set_budget`. For none, leave it out.
- An edge's cost or an estimate is a `Cost`, which is a whole number from 0 to 4,294,967,295. Any other
  panics, so test one that comes from outside with `Cost.of(n)`. A route's total is an i128.

### What a walk can miss

- **A depth-first limit counts along the route taken,** so it can miss a node that has a shorter one. A start
  that the walk has already reached keeps the depth that it got then. With starts 0 and 1, a limit of 1 and
  the chain 0, 1, 2, it never yields 2.
- The edges of a node that's pruned or at the limit are never seen. So either can hide a cycle, or let a node
  finish before one that it leads to.
- `cycle_of` trusts that its edge came from the same walk. Given a back edge from another walk, or one that
  you made up, it may return a cycle that your graph doesn't have.
- Iterative deepening doesn't notice if a node's successors change between rounds. It still yields no node
  twice, but it may miss nodes, and its paths may not be shortest.
- **With an unfair estimate, routes may not be cheapest, and a budget may miss nodes.** It isn't enough that
  it never guesses too high.

### Large nodes

**A node is its whole value.** Each time that you list it or ask about it, it may cost time for all that it
holds, with a shared part counted each time that it appears, and stack for how deeply it's nested.
`Frozen` doesn't change that.

- A node that holds its successors costs all that lies behind it, by every route. Forty build targets that
  each hold the two before them take 16 seconds.
- **In some builds, such as WebAssembly, a nesting of a few thousand is too deep,** and overflows the stack.
  A commit that holds its parent is nested as deep as its history, whatever the walk's limit.
- A large node costs its whole size for each edge into it.
- Freezing does make copies cheap. Each edge from `next_event` holds a copy of its source, and a path, a
  cycle or a route holds a copy of each node and move. A large one that isn't `Frozen` is copied whole.

The way around is to walk names or numbers, and look the records up:

```stet
import me/walks { DepthFirst }

data Target { command: Text, needs: List<Text> }

fn main() {
  // Each target needs the two before it, and holds only their names.
  names = List.filled_by(45, n => "t{n}")
  var targets = Map<Text, Target>()
  for n, name in names {
    targets[name] = Target { command: "make {name}", needs: names[..n].last_items(2) }
  }

  var walk = DepthFirst<Text>.new(["t44"])
  while walk.next_event(name => targets[name].needs) is some(event) {
    if event is :finish(name) { Console.print(targets[name].command) }  // make t0, and so on to t44
  }
}
```

### Time and memory

These times are for small nodes, on one machine.

- Every walk remembers each node that it has yielded, so iterative deepening saves no memory.
- Breadth-first and depth-first walks take time in proportion to the nodes and edges that they meet. A
  shallow graph of 5 million nodes and 20 million edges took them 2 seconds, and iterative deepening 5.
- **Iterative deepening is slow on any deep graph,** since each round lists the starts again, and goes over
  all that it has seen. A chain of n nodes takes about n²/2 steps, or 4 seconds for 20,000. A grid of 500 by
  500 took 16 seconds, against 0.024 breadth first.
- A cheapest-first walk of a million nodes and four million edges took from 0.2 to 7 seconds, by the graph's
  shape. It keeps a second copy of each node that it yields.
- **Without a highest budget, that walk keeps a route to every node that was listed,** even over the budget.
  A chain of 100,001 nodes that each list 400 such others takes 5 GB, against 16 MB with one.
- `set_budget` takes constant time, and adds a logarithm to the work for each node and edge. Setting one
  after every node cost next to nothing if it left nothing out. Swinging between the least allowed and none
  took up to twice as long, and random budgets up to nine times, or 14 seconds.
- `path_to`, `cycle_of` and `route_to` pay for the node or the edge that you ask about, and then only to copy
  what they return. So they take time in proportion to its length.

## What's proved

The proofs are for finite graphs whose nodes and moves are Ints, with any starts and any pruned nodes, after
any number of steps. Except in the last list, they take it that your successor function and estimate have no
effects, don't fail, and always give a node the same answer. Here a path or a route stays within any limit,
and doesn't go on from a pruned node.

**The first three walks** (src/proved/paths.stet):

- The walk comes to an end, and no node is yielded twice.
- `path_to` gives a path for each node that was yielded, and for no other. That path leads from a start
  along the graph's edges, and has as many of them as the node's depth.
- In a breadth-first or iterative-deepening walk, no other path is shorter.
- A walk that's over has yielded every node that a path can reach, unless it's depth first and has a
  limit. Even then it has yielded the starts, and the successors of each node that it yielded, unless
  that node was pruned or at the limit.

**A depth-first walk that's advanced by `next_event` alone** (src/proved/edges_and_cycles.stet):

- Its events come to an end. By then it has reported every edge of each node that it yielded, unless
  that node was pruned or at the limit, and no other edge.
- Each edge is given its true kind. That a tree edge's target is visited next is only tested.
- With no limit, it reports a back edge if a path from a start can go around a cycle.
- However far the walk has moved on, `cycle_of` gives each back edge a real cycle from its target to
  its source, with no node twice. It gives no other edge one.
- Each node that's yielded finishes once, and after the targets of its reported edges, other than back
  edges. So with no limit, no pruning and no back edge, a build can go in the order that they finish.

**A cheapest-first walk,** with any estimate and any changes of budget (src/proved/cheapest_routes.stet):

- The walk comes to an end once its budget stops changing. No node is yielded twice, or at a cost
  that's over the budget in force.
- `route_to` gives a route for each node that was yielded, and for no other. Its moves belong to edges
  that lead from a start through its nodes, and add up to its cost. It has the cost and the depth that
  the node came with.
- With a fair estimate, such as 0 for every node, no other route is cheaper.
- A walk that's over has yielded every node that a route can reach within the budget in force, unless it
  has both a budget and an unfair estimate.
- `set_budget` refuses a budget exactly if a node was yielded at a higher cost, or the walk has a highest
  budget and this one is over it or is `none`. It then changes nothing, and otherwise changes only the
  budget (src/cheapest_first.stet).
- A walk with a highest budget yields no node that's over it, and keeps no route that is
  (src/frontier.stet).

**All four walks,** even if the successor function fails, or the graph changes between calls:

- Every call ends, and none overflows the stack, however deep the graph is. A walk can still run out of
  memory.
- A call panics only if your own function does, if you `prune` when `can_prune` is false, or if a number
  that you give is out of range.
- After `next` or `next_event`, `can_prune` is true exactly if that call yielded a node.

### Proving it for your own nodes

`stet add` doesn't prove a package's claims, so it reports 30 unproved guards and 5 loops that may not
terminate. They're mostly lookups and sums, and the loops of iterative deepening and of the cheapest-first
walk's queues. The proofs above rule them all out for Ints.

To rule them out for your own nodes and successors, put `claim never panics` and `claim terminates` on a
function of yours that calls the walk, as slow/importer.sh does for Text nodes. That covers only the calls
that it makes, so a proof of `next` says nothing of `route_to`. Give each kind of walk its own function, since
one that calls several may not be proved. `never panics` is refused for nodes of a recursive type, since one
may be nested too deeply.

## What's only tested

These are tested with examples, and most of them against plain models on generated graphs:

- The order of the starts, nodes and events is tested, and so are ties. That covers which of several
  shortest paths or cheapest routes you get, and which nodes a depth-first limit misses.
- An edge is reported as many times as it's listed, and `next` and `next_event` can be mixed in any way.
- A route's nodes and moves never change, and leaving the estimate out makes it 0.
- Successors and estimates are asked for only when this page says, and successors never for a node that's
  pruned or at the limit. Iterative deepening lets their order change.
- A walk that's retried after a failure asks about the same node, and then does just what it would have
  done, wherever the failure came.
- A walk with a highest budget gives the same answers, and asks the same questions in the same order, as an
  ordinary one with the same accepted budgets. It walks the chain of 100,001 nodes within 50 MB.
- A number that's out of range panics, and so does `prune` when `can_prune` is false. Those are checked on
  every call.
- A walk's work grows no faster than the whole size of the nodes that you list or ask about, plus a copy of
  each that it gives back, and a logarithm for a cheapest-first walk's queue. That's tried on eight shapes of
  graph, with large nodes both plain and frozen (test/scaling.py). A cheapest-first walk also gets through a
  million nodes on eight shapes (test/large.stet). Both include a budget that changes after every node.
- Endless graphs, and nodes and moves other than Ints, are tried in a few examples.

## Where things are

- walks.stet has all that you can import, and demo/main.stet uses it to solve two puzzles and order a build.
- src/ has a file for each walk, and the parts that they're made of. src/proved.stet leads to the proofs of the
  promises above, and proofs/ is where `stet prove` saves the ones that were slow to find.
- tests/ has the tests that `stet test` runs, and the plain models that they compare with.
- test/ has scripts that measure time and work, which run only with `stet test --scripts`.
- slow/ has a script that takes too long for that. Run `sh slow/importer.sh` after a change to src/.
- SPEC.md is the owner's brief, NOTES.md has the rules that a change has to keep, and AGENTS.md has advice for
  whoever makes one.
