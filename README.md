# walks

Explore a graph one node at a time, without ever building it. You give a walk its starts, and pass it
a function that lists a node's successors each time that you advance it. The graph can be endless.

Add the package with `stet add DIR me/walks`, where DIR is this folder. Then:

```stet
import me/walks { BreadthFirst }

fn main() {
  // The shortest way from 1 to 100, by doubling and adding 3.
  var walk = BreadthFirst.new([1], limit: 10)
  while walk.next(n => [n * 2, n + 3]) is some(visit) {
    if visit.node == 100 { break }
    if visit.node > 100 { walk.prune() }
  }

  if walk.path_to(100) is some(path) { Console.print("{path}") }  // [1, 4, 8, 11, 22, 25, 50, 100]
}
```

demo/main.stet solves two puzzles and orders a build.

## Nodes

A node can be an integer, a Text, or a tuple, list, optional, record or variant of those. It has to be
able to be a Map's key, so it can't hold a float or a Set, and to own its data, so it can't hold a
Str. Use a Text, or a float's `bits()`, which make 0.0 and -0.0 two nodes.

**A node is its whole value.** Each time that you list it or ask about it, it may cost time for all that
it holds, with a shared part counted each time that it appears, and stack for how deeply it's nested.
`Frozen` makes a node cheap to copy, but doesn't change that. So:

- A node that holds its successors costs all that lies behind it, by every route. Forty build targets
  that each hold the two before them take 16 seconds.
- A large node costs its whole size for each edge into it, frozen or not.
- **In some builds, such as WebAssembly, a nesting of a few thousand is too deep,** and overflows the
  stack. A commit that holds its parent is nested as deep as its history, whatever the walk's limit.

The way around is to walk names or numbers, and look the records up:

```stet
import me/walks { DepthFirst }

data Target { command: Text, needs: List<Text> }

fn main() {
  // Each target needs the two before it, and holds only their names.
  names = List.filled_by(45, n => "t{n}")
  var targets = Map<Text, Target>()
  for n, name in names {
    targets[name] = Target { command: "make {name}", needs: names[..n].last_items(2) }
  }

  var walk = DepthFirst<Text>.new(["t44"])
  while walk.next_event(name => targets[name].needs) is some(event) {
    if event is :finish(name) { Console.print(targets[name].command) }  // make t0, and so on to t44
  }
}
```

## The walks

These three count every edge the same. The fourth, [cheapest first](#cheapest-first), gives each a cost.

| Walk | Order | Paths | A limit yields | Asks for a node's successors |
|-|-|-|-|-|
| `BreadthFirst` | Nearest first | Shortest | Exactly the nodes within it | At most once |
| `IterativeDeepening` | Nearest first | Shortest | Exactly the nodes within it | Again in each round |
| `DepthFirst` | As a recursive search | The route taken | Those within it by the route taken, so it can miss some | At most once |

They all have these calls:

| Call | What it does |
|-|-|
| `new(starts, limit: n)` | Begins a walk. The starts are at depth 0. The limit is the greatest depth to yield, and is optional. |
| `next(successors)` | Yields a `Visit { node, depth }`, or none when the walk is over. If `successors` fails then so does `next`, and you can call it again to retry. |
| `prune()` | Doesn't go on from the node that was just yielded. Its successors may still be reached by other routes. |
| `can_prune()` | Says whether the walk's last step yielded a node. At any other time, `prune` panics. |
| `path_to(node)` | Returns the nodes from a start to this one, or none if it hasn't been yielded. |

A start that a depth-first walk has already reached keeps the depth that it got then, and doesn't get
the whole limit again. With starts 0 and 1, a limit of 1 and the chain 0, 1, 2, it never yields 2.

Iterative deepening doesn't notice if a node's successors change between rounds. It still yields no
node twice, but it may miss nodes, and its paths may not be shortest.

Every walk remembers each node that it has yielded, so iterative deepening saves no memory over
breadth-first. **It's also slow on any deep graph,** since each round lists the starts again, and goes
over all that it has seen. A chain of n nodes takes about n²/2 steps. On one machine, a chain of 20,000
took 4 seconds, and a grid of 500 by 500 took 16, against 0.024 breadth first.

With [small nodes](#nodes), the other two take time in proportion to the nodes and edges that they meet.
A shallow graph of 5 million nodes and 20 million edges took about 2 seconds by those two, and 5 seconds
by iterative deepening.

`path_to`, `cycle_of` and `route_to` pay for the node or the edge that you ask about, and then only to
copy what they return. So they take time in proportion to its length, however large the frozen nodes
between its ends are. A large node or move that isn't `Frozen` is copied whole.

Each edge from `next_event` holds a copy of its source, so freezing also helps if a large node has many
edges *out* of it. It doesn't help with edges into one.

## Edges and cycles

`DepthFirst.next_event` is like `next`, but yields `:visit(Visit)`, `:edge(Edge)` or `:finish(node)`.
An `Edge { source, target, kind }` is one of four kinds:

| Kind | Its target |
|-|-|
| `:tree` | Is new, and is visited next |
| `:back` | Is on the route to the source, or is the source. `cycle_of(edge)` returns the cycle, then or later |
| `:forward` | Is finished, and was reached through the source |
| `:cross` | Is finished, and was reached before the source |

```stet
import me/walks { DepthFirst }

fn needs(name: Text) -> List<Text> {
  match name {
    "app" => ["net"]
    "net" => ["core"]
    else => ["net"]
  }
}

fn main() {
  var walk = DepthFirst<Text>.new(["app"])
  while walk.next_event(needs) is some(event) {
    if event is :edge(edge) and walk.cycle_of(edge) is some(cycle) {
      Console.print("A cycle: {cycle.join(", ")}")  // A cycle: net, core
    }
  }
}
```

The edges of a node that's pruned or at the limit are never seen. So either can hide a cycle, or let a
node finish before one that it leads to.

`cycle_of` trusts that its edge came from the same walk. Given a back edge from another walk, or one that
you made up, it may return a cycle that your graph doesn't have.

## Cheapest first

`CheapestFirst<Node, Move>` finds the cheapest route to each node, and says which moves to make. Its
successor function lists a `Step { target, cost, move }` for each edge.

```stet
import me/walks { CheapestFirst, Step }

fn roads(town: Text) -> List<Step<Text, Text>> {
  match town {
    "A" => [Step { target: "B", cost: 4, move: "bus" }, Step { target: "C", cost: 1, move: "tram" }]
    "B" => [Step { target: "D", cost: 1, move: "ferry" }]
    "C" => [Step { target: "B", cost: 2, move: "bike" }, Step { target: "D", cost: 7, move: "cab" }]
    else => []
  }
}

fn main() {
  var walk = CheapestFirst<Text, Text>.new(["A"])
  while walk.next(roads) is some(arrival) {
    if arrival.node == "D" { break }
  }

  if walk.route_to("D") is some(route) {
    Console.print("{route.moves.join(", ")} for {route.cost}")  // tram, bike, ferry for 4
  }
}
```

A `Cost` is a whole number from 0 to 4,294,967,295. Any other panics, so test one that comes from
outside with `Cost.of(n)`. A total is an i128, since an Int couldn't hold every one. A move can be of
any type that owns its data, even one that holds a float or a Set. Edges may share a target, or lead
back to their source.

It has `prune`, `can_prune` and `path_to` as the other walks do, and these:

| Call | What it does |
|-|-|
| `new(starts, budget: n)` | Begins a walk. The starts cost 0. The budget is the greatest cost to yield, from 0 to 2^56, and is optional. There's no depth limit. |
| `new(starts, budget: n, is_highest: true)` | Begins a walk whose [first budget is also its highest](#a-highest-budget), which saves memory. |
| `next(successors, estimate: f)` | Yields an `Arrival { node, depth, cost }`, or none when the walk is over. The estimate is optional. If `successors` fails then so does `next`, and you can call it again to retry. |
| `set_budget(n)` | Gives the walk a [new budget](#changing-the-budget), or `none`, and returns whether it was accepted. |
| `route_to(node)` | Returns a `Route { nodes, moves, cost }` from a start to this node, or none if it hasn't been yielded. It never changes, and is about as quick as a path. |

The walk asks for a node's successors once, at the advance after the one that yielded it, unless you
pruned it. It asks even if the node has used the whole budget, since a free edge may leave it.

**An estimate** aims the walk at a goal, by guessing what's left to pay from a node. On a grid, that
might be `walk.next(neighbors, estimate: ((x, y)) => (x - 30).abs() + (y - 40).abs())`. It returns a
`Cost`, can't fail, and is asked at most once about a node, so pass the same one at each advance.
Without it, every estimate is 0. Estimates don't count toward the budget.

An estimate is *fair* if it never drops along an edge by more than that edge costs. **With an unfair
one, routes may not be cheapest, and a budget may miss nodes.** It isn't enough that it never guesses
too high.

**The order.** A waiting node keeps the cheapest route found to it, and of equal ones the first. The
next to be yielded has the least cost plus estimate. Ties go to the lower estimate, and then to the node
whose route was found first. Starts and edges are found in the order listed, the starts before any edge.

The walk remembers each node that was listed, even over the budget, unless you give it a
[highest budget](#a-highest-budget). It keeps a second copy of each that it yields. On one machine, a
million small nodes with four million edges took from 0.5 to 7 seconds, by the graph's shape
(test/large.stet). A move can't borrow, so use a Text in place of a Str.

### Changing the budget

Call `set_budget` at any time, as often as you like. The new budget has the same range as the first, and
may be lower, higher or `none`, up to any [highest budget](#a-highest-budget). With the roads above, this
finds the places that cost at most 1 more than C:

```stet
var walk = CheapestFirst<Text, Text>.new(["A"])
while walk.next(roads) is some(arrival) {
  Console.print("{arrival.node} for {arrival.cost}")  // A for 0, and then C for 1
  if arrival.node == "C" { _ = walk.set_budget(Size(arrival.cost + 1)) }
}

_ = walk.set_budget(none)  // The walk can now go on, to B for 3 and D for 4.
```

- **A budget below the cost of any node that has been yielded is refused.** `set_budget` then returns
  false, and nothing changes. With an estimate, the dearest node so far needn't be the newest.
- Once it's accepted, each waiting node and each new edge is judged by it. The order and its ties stay
  as they are.
- A higher budget brings back what a lower one left out, even if the walk was over, and doesn't ask for
  any node's successors again. A node isn't estimated until an advance finds it within the budget.
- It isn't an advance, and asks you nothing. If you could prune or retry before it, you still can.
- It takes constant time, and adds only a logarithm to the walk's work for each node and edge. Setting
  a budget that left nothing out after each of a million nodes cost next to nothing. Swinging between
  the least allowed and none at every advance took up to twice as long, and a random budget after each
  node up to nine times, or 14 seconds.

The other three walks keep the limit that they began with.

### A highest budget

A walk can't foresee a higher budget, so it keeps a route to every node that it has left out. **If you'll
never raise the budget past the first one, say so as you begin:**

```stet
var walk = CheapestFirst<Text, Text>.new(["A"], budget: 3, is_highest: true)
```

The walk then keeps nothing for a route that's over that budget. That matters most where many edges lead
beyond it. On a chain of 100,001 nodes that each list 400 others over the budget, it takes 16 MB in place
of 5 GB.

In return, `set_budget` refuses a higher budget, or `none`: it returns false, and nothing changes. Up to
the first budget, you can still lower and raise it, and the walk answers and asks just as an ordinary one
does. With no first budget, `is_highest` makes no difference.

## What's proved

The proofs are for finite graphs whose nodes and moves are Ints, with any starts and any pruned nodes.
Except in the last list, they take it that your successor function and estimate have no effects, don't
fail, and always give a node the same answer.

**The first three walks,** with any limit, after any number of steps (src/proved/paths.stet). Here a path
stays within the limit, and doesn't go on from a pruned node.

- The walk comes to an end.
- No node is yielded twice.
- `path_to` gives a path for each node that was yielded, and for no other. That path leads from a start
  along the graph's edges, and has as many of them as the node's depth.
- In a breadth-first or iterative-deepening walk, no other path is shorter.
- A walk that's over has yielded every node that a path can reach, unless it's depth first and has a
  limit. Even then it has yielded the starts, and the successors of each node that it yielded, unless
  that node was pruned or at the limit.

**Edges and cycles,** in a depth-first walk that's advanced by `next_event` alone (src/proved/edges_and_cycles.stet):

- Its events come to an end. By then it has reported every edge of each node that it yielded, unless
  that node was pruned or at the limit, and no other edge.
- Each edge is given its true kind. That a tree edge's target is visited next is only tested.
- With no limit, it reports a back edge if a path from a start can go around a cycle.
- However far the walk has moved on, `cycle_of` gives each back edge a real cycle from its target to
  its source, with no node twice. It gives no other edge one.
- Each node that's yielded finishes once, and after the targets of its reported edges, other than back
  edges. So with no limit, no pruning and no back edge, a build can go in the order that they finish.

**A cheapest-first walk,** with any estimate and any changes of budget, with or without a highest one,
after any number of steps (src/proved/cheapest_routes.stet). Here a route doesn't go on from a pruned node, and the budget is
the one in force.

- The walk comes to an end once its budget stops changing. No node is yielded twice, or at a cost
  that's over the budget.
- `route_to` gives a route for each node that was yielded, and for no other. Its moves belong to edges
  that lead from a start through its nodes, and add up to its cost. It has the cost and the depth that
  the node came with.
- With a fair estimate, such as 0 for every node, no other route is cheaper.
- A walk that's over has yielded every node that a route can reach within the budget, unless it has
  both a budget and an unfair estimate.
- `set_budget` refuses a budget exactly if a node was yielded at a higher cost, or the walk has a highest
  budget and this one is over it or is `none`. It then changes nothing, and otherwise changes only the
  budget.
- A walk with a highest budget yields no node that's over it, and keeps no route that is
  (src/frontier.stet).

**All four walks,** even if the successor function fails, or the graph changes between calls:

- Every call ends, and none overflows the stack, however deep the graph is. That's for Int nodes: a
  [deeply nested node](#nodes) can overflow it. A walk can still run out of memory.
- A call panics only if your own function does, if you `prune` when `can_prune` is false, or if a number
  that you give is out of range. So a limit or a budget that's negative, or over 2^56, panics:
  `set_budget` doesn't return false for it.
- After `next` or `next_event`, `can_prune` is true exactly if that call yielded a node.

### What `stet add` reports

It says that the package has 29 unproved guards and 5 loops that may not terminate, because it doesn't
prove a package's claims. The guards are mostly lookups of a node or of a place in a queue, and sums of
depths or costs, and the loops are in `IterativeDeepening.next` and the cheapest-first walk's
queues. The proofs above rule them all out for Ints.

To rule them out for your own nodes and successors, put `claim never panics` and `claim terminates` on a
function of yours that calls the walk. That covers only the calls that it makes, so a proof of `next` says
nothing of `route_to`. Give each kind of walk its own function, since one that calls several may not be
proved. slow/importer.sh does this for `next`, `set_budget`, `path_to`, `cycle_of` and `route_to` on Text
nodes, which takes about a minute. `never panics` is refused for nodes of a recursive type, since one may
be nested too deeply.

## What's only tested

These are tested with examples, and most of them against plain models on generated graphs:

- The order of the starts, nodes and events, which of several shortest paths is given, and that an edge
  is reported as many times as it's listed.
- How a cheapest-first walk breaks ties, and so which of several cheapest routes it gives, that a route's
  nodes and moves never change, and that leaving the estimate out makes it 0.
- A cheapest-first walk asks for a node's successors at the next advance, and for its estimate at most
  once, when it's first within the budget. A cost, an estimate or a budget that's out of range panics.
- A walk with a highest budget gives the same answers, and asks the same questions in the same order, as
  an ordinary one with the same accepted budgets. It walks the chain above within 50 MB.
- Which route a depth-first walk takes, and so which nodes its limit makes it miss.
- Successors are asked for only when they're needed, and never for a node that's pruned or at the
  limit. Iterative deepening lets their order change.
- A walk that's retried after a failure asks about the same node, and then does just what it would have
  done, wherever the failure came. `next` and `next_event` can be mixed in any way.
- `prune` panics when `can_prune` is false. That's checked on every call.
- The work that a walk does grows no faster than the whole size of the nodes that you list or ask about,
  plus a copy of each that it gives back. That's tried on eight shapes of graph, with large nodes both
  plain and frozen (test/scaling.py), and allows for a cheapest-first walk's queue, which adds a
  logarithm. That walk also gets through a million nodes, on eight shapes (test/large.stet). Both
  include a budget that changes after every node.
- Endless graphs, and nodes and moves other than Ints, in a few examples.
