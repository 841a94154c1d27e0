// This module is only here for its proofs, and an importer doesn't get it. It drives each kind of
// walk as a user would, and states the package's promises in terms of the graph alone:
//
// - proved/paths.stet: which nodes the breadth-first, depth-first and iterative-deepening walks
//   yield, and by which paths.
// - proved/edges_and_cycles.stet: a depth-first walk's events, and the cycles that they show.
// - proved/cheapest_routes.stet: a cheapest-first walk's routes, costs and budgets.
//
// The first two share the graph in proved/search.stet. All three rest on the claims in each walk's
// own file.
part proved/search, proved/paths, proved/edges_and_cycles, proved/cheapest_routes

import ./frame { work_left }
import ./tree { Id, Tree, lineage_lists_ancestors }
import ../walks {
  Arrival, BreadthFirst, CheapestFirst, Cost, DepthFirst, Edge, Event, IterativeDeepening, Route,
  Step, Visit,
}

// What a successor function fails with, in the proofs that a walk survives that.
pub data Unavailable {}
