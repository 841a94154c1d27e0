// Uses the package as a puzzle solver and a build tool would.
import walks { BreadthFirst, DepthFirst, IterativeDeepening }

// The liters of water in a jug that holds 3 and one that holds 5.
data Jugs { small: Int, large: Int }

// A move fills a jug, empties one, or pours one into the other.
fn moves(jugs: Jugs) -> List<Jugs> {
  Jugs { small, large } = jugs
  to_large = min(small, 5 - large)
  to_small = min(large, 3 - small)
  [
    Jugs { small: 3, large },
    Jugs { small, large: 5 },
    Jugs { small: 0, large },
    Jugs { small, large: 0 },
    Jugs { small: small - to_large, large: large + to_large },
    Jugs { small: small + to_small, large: large - to_small },
  ]
}

// Returns the shortest way to get this many liters into the large jug.
fn measure(liters: Int) -> List<Jugs>? {
  var walk = BreadthFirst.new([Jugs { small: 0, large: 0 }])
  while walk.next(moves) is some(visit) {
    if visit.node.large == liters { return walk.path_to(visit.node) }
  }

  none
}

// Returns the shortest way from 1 to the goal, by doubling and adding 3, if ten steps are enough.
fn count_up_to(goal: Int) -> List<Int>? {
  var walk = IterativeDeepening.new([1], limit: 10)
  while walk.next(n => [n * 2, n + 3]) is some(visit) {
    if visit.node == goal { return walk.path_to(goal) }
    if visit.node > goal { walk.prune() }  // The numbers only grow from here.
  }

  none
}

type Plan = order(List<Text>) | cycle(List<Text>)

// Orders a target and all that it needs, so that each comes after its dependencies.
fn plan(target: Text, needs: [(Text, Text)]) -> Plan {
  var walk = DepthFirst.new([target]), order = List<Text>()
  while walk.next_event(name => dependencies(name, needs)) is some(event) {
    match event {
      :visit(_) => {}
      :edge(edge) => if walk.cycle_of(edge) is some(cycle) { return :cycle(cycle) }
      :finish(name) => order.push(name)
    }
  }

  :order(order)
}

fn dependencies(name: Str, needs: [(Text, Text)]) -> List<Text> {
  needs.filter(need => need.0 == name).map(need => need.1)
}

fn print_plan(needs: [(Text, Text)]) {
  match plan("app", needs) {
    :order(names) => Console.print("Build in this order: {names.join(", ")}")
    :cycle(names) => Console.print("There's a cycle: {names.join(" -> ")} -> {names[0]}")
  }
}

fn main() {
  if measure(4) is some(path) {
    Console.print("To measure 4 liters: {path.map(jugs => "{jugs.small}+{jugs.large}").join(", ")}")
  }

  if count_up_to(100) is some(path) { Console.print("From 1 to 100: {path}") }

  var needs: List<(Text, Text)> = [("app", "ui"), ("app", "net"), ("ui", "core"), ("net", "core")]
  print_plan(needs)
  needs.push(("core", "net"))
  print_plan(needs)
}
