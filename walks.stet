// Explores a graph one node at a time, without ever building it.
//
// A walk is an ordinary value. Each call of its `next` is given a function that lists a node's
// successors, and yields one node that the walk hasn't yielded before.
//
//     var walk = walks.BreadthFirst.new([1])
//     while walk.next(n => [n + 1, n * 2]) is some(visit) {
//       if visit.node == 10 { break }
//     }
//
// A node is its whole value. Each time that it's listed or asked about, it may cost time for all
// that it holds, frozen or not, and stack for how deeply it's nested. So if your records are large,
// or hold each other, walk their names or numbers.

pub module

import ./src/breadth_first
import ./src/cheapest_first
import ./src/cost
import ./src/depth_first
import ./src/iterative_deepening
import ./src/routes
import ./src/tree

// What `next` yields: a `node`, and its `depth`, which is the number of edges on the path to it.
pub type Visit<N> = tree.Visit<N>

// Yields the nearest nodes first.
pub type BreadthFirst<N: Key + Copy + Owned> = breadth_first.BreadthFirst<N>

// Follows each route as far as it goes before it backs up, and can classify the edges.
pub type DepthFirst<N: Key + Copy + Owned> = depth_first.DepthFirst<N>

// Goes depth first in rounds that each reach one edge further, and so yields the nearest nodes
// first.
pub type IterativeDeepening<N: Key + Copy + Owned> = iterative_deepening.IterativeDeepening<N>

// What `DepthFirst.next_event` yields: `:visit(Visit)`, `:edge(Edge)` or `:finish(node)`.
pub type Event<N> = depth_first.Event<N>

// An edge from a `source` to a `target`, and its `kind`.
pub type Edge<N> = depth_first.Edge<N>

// One of `:tree`, `:back`, `:forward` and `:cross`. A back edge closes a cycle.
pub type EdgeKind = depth_first.EdgeKind

// Yields the cheapest nodes first, where each edge has a cost, and a move of type M.
pub type CheapestFirst<N: Key + Copy + Owned, M: Owned> = cheapest_first.CheapestFirst<N, M>

// What a cheapest-first walk's successor function lists: an edge's `target`, `cost` and `move`.
pub type Step<N, M> = cheapest_first.Step<N, M>

// An edge's cost, or an estimate: a whole number from 0 to 4,294,967,295.
pub type Cost = cost.Cost

// What `CheapestFirst.next` yields: a `node`, its `depth`, and the total `cost` of its route.
pub type Arrival<N> = routes.Arrival<N>

// What `CheapestFirst.route_to` returns: its `nodes`, the `moves` between them, and its `cost`.
pub type Route<N, M> = routes.Route<N, M>
