#!/bin/sh
# Follows README's advice as an importer would: proves, for nodes and successors of its own, that
# the package's calls end and don't panic. The package's own proofs can pass while these don't.
#
# With no cache it takes over a minute, so the gate leaves it out. Run it from the package's top.
set -eu

package=$PWD
scratch=$(mktemp -d)
trap 'rm -rf "$scratch"' EXIT
stet new "$scratch/importer" tool empty >/dev/null
cd "$scratch/importer"
stet add "$package" me/walks >/dev/null

cat >src/main.stet <<'END'
import me/walks { BreadthFirst, CheapestFirst, DepthFirst, Edge, IterativeDeepening, Step }

type Graph = Map<Text, List<Text>>

fn successors(graph: Graph, name: Text) -> List<Text> { graph.get(name) else [] }

fn step_breadth_first(edit walk: BreadthFirst<Text>, graph: Graph) {
  claim never panics
  claim terminates

  _ = walk.next(name => successors(graph, name))
}

fn step_depth_first(edit walk: DepthFirst<Text>, graph: Graph) {
  claim never panics
  claim terminates

  _ = walk.next(name => successors(graph, name))
}

fn step_iterative_deepening(edit walk: IterativeDeepening<Text>, graph: Graph) {
  claim never panics
  claim terminates

  _ = walk.next(name => successors(graph, name))
}

fn find_path_and_cycle(walk: DepthFirst<Text>, edge: Edge<Text>) {
  claim never panics
  claim terminates

  _ = walk.path_to(edge.source)
  _ = walk.cycle_of(edge)
}

type Roads = Map<Text, List<Step<Text, F64>>>

fn step_cheapest_first(edit walk: CheapestFirst<Text, F64>, roads: Roads) {
  claim never panics
  claim terminates

  _ = walk.set_budget(40)
  _ = walk.next(name => roads.get(name) else [])
}

fn find_route(walk: CheapestFirst<Text, F64>, goal: Text) {
  claim never panics
  claim terminates

  _ = walk.route_to(goal)
}

fn main() {
  var breadth_first = BreadthFirst<Text>.new(["a"])
  var depth_first = DepthFirst<Text>.new(["a"])
  var iterative_deepening = IterativeDeepening<Text>.new(["a"])
  var cheapest_first = CheapestFirst<Text, F64>.new(["a"])
  step_breadth_first(edit breadth_first, Map())
  step_depth_first(edit depth_first, Map())
  step_iterative_deepening(edit iterative_deepening, Map())
  step_cheapest_first(edit cheapest_first, Map())
  find_path_and_cycle(depth_first, Edge { source: "a", target: "a", kind: :back })
  find_route(cheapest_first, "a")
}
END

stet prove
