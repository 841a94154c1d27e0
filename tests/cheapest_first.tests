import sim
import tasks
import walks { CheapestFirst, Cost, Route, Step }
import ./any_walk { Unavailable }

data Road { source: Text, target: Text, cost: Cost, move: Text }

// Unless it's given, the move from A to B is "ab".
fn road(source: Str, target: Str, cost: Cost, move: Text? = none) -> Road {
  Road { source, target, cost, move: move else "{source}{target}".lower_ascii() }
}

fn town() -> List<Road> {
  [road("A", "B", 4), road("A", "C", 1), road("C", "B", 2), road("C", "D", 7), road("B", "D", 1)]
}

// A walk of some roads, and the nodes that it has asked about.
type Trip {
  roads: List<Road>,
  walk: CheapestFirst<Text, Text> = CheapestFirst.new(["A"]),
  estimates: Map<Text, Cost> = Map(),
  asked: List<Text> = [],
  estimated: List<Text> = [],
  is_down: Bool = false,
}

// Yields a node and its cost, as in "C 1".
fn Trip.next(edit self) -> Text? {
  arrival = try @walk.next(
    node => {
      @asked.push(node)
      if @is_down { fail Unavailable {} }
      leaving = @roads.filter(each => each.source == node)
      leaving.map(each => Step { target: each.target, cost: each.cost, move: each.move })
    },
    estimate: node => {
      @estimated.push(node)
      @estimates.get(node) else 0
    },
  )

  expect arrival.depth + 1 == @walk.path_to(arrival.node)?.size
  "{arrival.node} {arrival.cost}"
}

fn Trip.rest(edit self) -> List<Text> {
  var found = List<Text>()
  while @next() is some(arrival) { found.push(arrival) }
  found
}

test "a cheap way round beats a dear road, and a node that's only listed has no path" {
  var trip = Trip { roads: town() }
  expect trip.next() == "A 0" and trip.asked == []
  expect trip.next() == "C 1" and trip.asked == ["A"]
  expect trip.walk.path_to("B") is none and trip.walk.route_to("B") is none
  expect trip.rest() == ["B 3", "D 4"]
  expect trip.walk.path_to("D") == ["A", "C", "B", "D"]
  expect trip.walk.route_to("D")
    == Route<Text, Text> { nodes: ["A", "C", "B", "D"], moves: ["ac", "cb", "bd"], cost: 4 }
  expect trip.walk.route_to("A") == Route<Text, Text> { nodes: ["A"], moves: [], cost: 0 }
}

test "a pruned node is never asked about, and what lies behind it is reached another way" {
  var trip = Trip { roads: town() }
  expect trip.next() == "A 0" and trip.next() == "C 1"
  trip.walk.prune()
  expect trip.rest() == ["B 4", "D 5"] and trip.asked == ["A", "B", "D"]
  expect trip.walk.route_to("D")?.moves == ["ab", "bd"]
}

test "pruning a copy of a walk leaves the original as it was" {
  var original = Trip { roads: town() }
  expect original.next() == "A 0" and original.next() == "C 1"
  var pruned = copy original
  pruned.walk.prune()
  expect pruned.rest() == ["B 4", "D 5"] and pruned.asked == ["A", "B", "D"]
  expect pruned.walk.path_to("D") == ["A", "B", "D"]
  expect original.rest() == ["B 3", "D 4"] and original.asked == ["A", "C", "B", "D"]
  expect original.walk.path_to("D") == ["A", "C", "B", "D"]
}

test "a walk carries on from where its successor function failed" {
  var trip = Trip { roads: town() }
  expect trip.next() == "A 0" and trip.next() == "C 1"
  trip.is_down = true
  expect trip.next() fails Unavailable { .. }
  expect not trip.walk.can_prune()
  trip.is_down = false
  expect trip.rest() == ["B 3", "D 4"] and trip.asked == ["A", "C", "C", "B", "D"]
}

test "of equal routes the first is kept, and of equal nodes the one whose route came first" {
  var trip = Trip {
    roads: [
      road("A", "X", 5, "bus"),
      road("A", "Y", 1, "tram"),
      road("A", "Y", 1, "bike"),
      road("A", "Z", 3, "taxi"),
      road("Y", "X", 2, "foot"),
    ],
  }

  expect trip.rest() == ["A 0", "Y 1", "Z 3", "X 3"]
  expect trip.walk.route_to("X")?.moves == ["tram", "foot"]
}

test "a node that has used the whole budget is still asked about, since an edge may be free" {
  roads: List<Road> = [road("A", "B", 3), road("B", "C", 0), road("C", "B", 0), road("C", "D", 1)]
  var trip = Trip { roads, walk: CheapestFirst.new(["A"], budget: 3) }
  expect trip.rest() == ["A 0", "B 3", "C 3"] and trip.asked == ["A", "B", "C"]
  expect trip.walk.route_to("D") is none

  trip = Trip { roads, walk: CheapestFirst.new(["A"], budget: 2) }
  expect trip.rest() == ["A 0"]
}

test "a node is estimated when it's first listed within the budget" {
  var trip = Trip {
    roads: [road("A", "X", 9), road("A", "Y", 9), road("A", "B", 3), road("A", "Y", 1)],
    walk: CheapestFirst.new(["A"], budget: 3),
  }

  expect trip.rest() == ["A 0", "Y 1", "B 3"] and trip.estimated == ["A", "B", "Y"]
}

test "with an unfair estimate, a node keeps the route that it was yielded with" {
  var trip = Trip {
    roads: [road("S", "A", 1), road("S", "B", 3), road("A", "B", 1), road("B", "G", 1)],
    walk: CheapestFirst.new(["S"]),
  }

  trip.estimates["A"] = 10
  expect trip.rest() == ["S 0", "B 3", "G 4", "A 1"]
  expect trip.walk.route_to("G")?.moves == ["sb", "bg"]
}

test "a lower budget leaves out the nodes that are over it" {
  var trip = Trip { roads: town() }
  expect trip.next() == "A 0" and trip.next() == "C 1"
  expect trip.walk.set_budget(3)
  expect trip.rest() == ["B 3"] and trip.asked == ["A", "C", "B"]
  expect trip.walk.route_to("D") is none
}

test "a budget is refused just if it's below the cost of a node that was yielded" {
  var refused = Trip { roads: town() }
  expect refused.next() == "A 0" and refused.next() == "C 1" and refused.next() == "B 3"
  var accepted = copy refused
  expect not refused.walk.set_budget(2)
  expect refused.rest() == ["D 4"]
  expect accepted.walk.set_budget(3)
  expect accepted.rest() == []
}

test "a budget can be raised before the first advance" {
  var trip = Trip { roads: town(), walk: CheapestFirst.new(["A"], budget: 0) }
  expect trip.walk.set_budget(4)
  expect trip.rest() == ["A 0", "C 1", "B 3", "D 4"]
}

test "a budget can be taken away" {
  var trip = Trip {
    roads: [road("A", "B", 1), road("B", "C", 1), road("C", "D", 5)],
    walk: CheapestFirst.new(["A"], budget: 2),
  }

  expect trip.next() == "A 0" and trip.next() == "B 1"
  expect trip.walk.set_budget(none)
  expect trip.rest() == ["C 2", "D 7"]
}

test "a node can still be pruned after a change of budget" {
  var trip = Trip { roads: town() }
  expect trip.next() == "A 0" and trip.next() == "C 1"
  expect trip.walk.set_budget(4)
  trip.walk.prune()
  expect trip.rest() == ["B 4"] and trip.asked == ["A", "B"]
}

test "a failure can still be retried after a change of budget" {
  var trip = Trip { roads: town() }
  expect trip.next() == "A 0" and trip.next() == "C 1"
  trip.is_down = true
  expect trip.next() fails Unavailable { .. }
  expect trip.walk.set_budget(3) and not trip.walk.can_prune()
  trip.is_down = false
  expect trip.rest() == ["B 3"] and trip.asked == ["A", "C", "C", "B"]
}

test "a node that a higher budget lets in isn't estimated by an advance that fails" {
  var trip = Trip { roads: town(), walk: CheapestFirst.new(["A"], budget: 1) }
  expect trip.next() == "A 0" and trip.next() == "C 1"
  expect trip.walk.set_budget(4)
  trip.is_down = true
  expect trip.next() fails Unavailable { .. }
  expect trip.estimated == ["A", "C"]
  trip.is_down = false
  expect trip.rest() == ["B 3", "D 4"] and trip.estimated == ["A", "C", "B", "D"]
}

test "a node that's over a new budget doesn't hide a cheaper one behind it" {
  var trip = Trip { roads: [road("A", "G", 4), road("A", "P", 6), road("A", "Q", 1)] }
  trip.estimates["Q"] = 9
  expect trip.next() == "A 0" and trip.next() == "G 4"
  expect trip.walk.set_budget(5)
  expect trip.rest() == ["Q 1"]
  expect trip.walk.path_to("P") is none and trip.walk.route_to("P") is none

  // G still counts, though a cheaper node has come since.
  expect not trip.walk.set_budget(3)
}

test "a higher budget brings back an edge that was over the old one, without asking again" {
  var trip = Trip {
    roads: [road("A", "X", 5), road("A", "B", 1), road("B", "X", 9)],
    walk: CheapestFirst.new(["A"], budget: 2),
  }

  expect trip.next() == "A 0" and trip.next() == "B 1"
  expect trip.walk.set_budget(10) and trip.estimated == ["A", "B"]
  expect trip.rest() == ["X 5"] and trip.walk.route_to("X")?.moves == ["ax"]
  expect trip.asked == ["A", "B", "X"] and trip.estimated == ["A", "B", "X"]
}

test "a higher budget lets a walk that was over go on" {
  var trip = Trip { roads: town() }
  expect trip.next() == "A 0" and trip.next() == "C 1"
  expect trip.walk.set_budget(1) and trip.rest() == []
  expect trip.walk.set_budget(none) and not trip.walk.can_prune()
  expect trip.rest() == ["B 3", "D 4"] and trip.asked == ["A", "C", "B", "D"]
}

test "a route that was over the budget for a while keeps its place in a tie" {
  var trip = Trip {
    roads: [road("A", "X", 3), road("A", "B", 1), road("B", "Y", 2), road("B", "X", 2)],
    walk: CheapestFirst.new(["A"], budget: 1),
  }

  expect trip.next() == "A 0" and trip.next() == "B 1"
  expect trip.walk.set_budget(3)
  expect trip.rest() == ["X 3", "Y 3"] and trip.walk.route_to("X")?.moves == ["ax"]
}

test "a walk whose first budget is its highest refuses a higher one, or none" {
  var trip = Trip { roads: town(), walk: CheapestFirst.new(["A"], budget: 3, is_highest: true) }
  expect trip.next() == "A 0" and trip.next() == "C 1"
  expect not trip.walk.set_budget(4) and not trip.walk.set_budget(none)
  expect trip.walk.can_prune()
  expect trip.rest() == ["B 3"] and trip.walk.route_to("D") is none
}

test "a budget can be lowered and raised again, up to the highest" {
  var trip = Trip { roads: town(), walk: CheapestFirst.new(["A"], budget: 3, is_highest: true) }
  expect trip.next() == "A 0" and trip.next() == "C 1"
  expect trip.walk.set_budget(1) and trip.rest() == []
  expect not trip.walk.set_budget(4) and trip.rest() == []
  expect trip.walk.set_budget(3) and trip.rest() == ["B 3"]
  expect trip.walk.route_to("B")?.nodes == ["A", "C", "B"]
  expect not trip.walk.set_budget(2) and trip.asked == ["A", "C", "B"]
}

test "a highest budget of 0 follows free edges, and never estimates what lies beyond them" {
  var trip = Trip {
    roads: [road("A", "C", 1), road("A", "B", 0), road("B", "C", 0), road("C", "D", 1)],
    walk: CheapestFirst.new(["A"], budget: 0, is_highest: true),
  }

  expect trip.rest() == ["A 0", "B 0", "C 0"] and trip.walk.path_to("C") == ["A", "B", "C"]
  expect not trip.walk.set_budget(1)
  expect trip.walk.set_budget(0) and trip.rest() == []
  expect trip.asked == ["A", "B", "C"] and trip.estimated == ["A", "B", "C"]
}

test "the first budget isn't the highest unless the walk is told so" {
  var trip = Trip { roads: town(), walk: CheapestFirst.new(["A"], budget: 3) }
  expect trip.rest() == ["A 0", "C 1", "B 3"]
  expect trip.walk.set_budget(none) and trip.rest() == ["D 4"]
}

test "with no first budget, calling it the highest makes no difference" {
  var trip = Trip { roads: town(), walk: CheapestFirst.new(["A"], is_highest: true) }
  expect trip.next() == "A 0" and trip.next() == "C 1"
  expect trip.walk.set_budget(1) and trip.rest() == []
  expect trip.walk.set_budget(none) and trip.rest() == ["B 3", "D 4"]
}

// An endless chain, each of whose nodes also lists 400 dear ones.
fn chain_with_detours(node: Int) -> List<Step<Int, Bool>> {
  List.filled_by(401, edge => {
    (target, cost) = if edge == 0 { (node + 1, 1) } else { (-(401 * node + edge), 200_000) }
    Step { target, cost, move: true }
  })
}

test "40 million routes that are over the highest budget take no memory" {
  count = tasks.isolated(limits: tasks.Limits { memory: 50 << 20 }, () => {
    var walk = CheapestFirst<Int, Bool>.new([0], budget: 100_000, is_highest: true), yielded = 0
    while walk.next(chain_with_detours) is some(arrival) {
      expect arrival.node == yielded
      yielded += 1
    }

    yielded
  })

  expect count == 100_001
}

type Direction = right | up | left | down

fn neighbors(square: (Int, Int)) -> List<Step<(Int, Int), Direction>> {
  (x, y) = square
  [
    Step { target: (x + 1, y), cost: 1, move: :right },
    Step { target: (x, y + 1), cost: 1, move: :up },
    Step { target: (x - 1, y), cost: 1, move: :left },
    Step { target: (x, y - 1), cost: 1, move: :down },
  ]
}

test "an estimate aims a walk of an endless grid at its goal" {
  var aimed = CheapestFirst<(Int, Int), Direction>.new([(0, 0)]), blind = copy aimed
  for count in 1..=71 {
    arrival = try aimed.next(neighbors, estimate: ((x, y)) => (x - 30).abs() + (y - 40).abs())
    expect (arrival.node == (30, 40)) == (count == 71)
  }

  for count in 1..=9_741 {
    expect (blind.next(neighbors)?.node == (30, 40)) == (count == 9_741)
  }

  route = try aimed.route_to((30, 40))
  expect route.cost == 70
  expect route.moves == List.filled(30, Direction.right) + List.filled(40, Direction.up)
  expect blind.route_to((30, 40)) == route
}

test "a budget that's learned at the goal ends a walk of an endless grid" {
  var walk = CheapestFirst<(Int, Int), Direction>.new([(0, 0)]), count = 0
  while walk.next(neighbors, ((x, y)) => (x - 30).abs() + (y - 40).abs()) is some(arrival) {
    count += 1
    if count == 71 {
      expect arrival.node == (30, 40) and arrival.cost == 70
      expect walk.set_budget(70)
    }
  }

  expect count == 9_941
}

test "a node's first estimate stands, though a later advance is given another" {
  var walk = CheapestFirst<Int, Bool>.new([1, 2, 3])
  expect walk.next(_ => [], estimate: node => 10 - node)?.node == 3
  expect walk.next(_ => [], estimate: node => node)?.node == 2
}

data Turn { degrees: F64, crew: Set<Text> }

test "a move needn't be able to be a node" {
  var walk = CheapestFirst<Int, Turn>.new([0])
  turn = Turn { degrees: 22.5, crew: Set.of(["Ann"]) }
  while walk.next(_ => [Step { target: 1, cost: 1, move: turn }]) is not none {}
  expect walk.route_to(1)?.moves == [turn]
}

test "a move can be an optional that's none" {
  var walk = CheapestFirst<Int, Int?>.new([0])
  while walk.next(_ => [Step { target: 1, cost: 1, move: none }]) is not none {}
  expect walk.route_to(1)?.moves.size == 1
}

test "200,000 short routes through a large frozen node can all be listed" {
  var walk = CheapestFirst<Frozen<List<Int>>, Bool>.new([Frozen.of([0])])
  var routes = 0, nodes = 0, cost: i128 = 0
  while walk.next(node => {
    targets: List<List<Int>> = match node[0] {
      0 => [List.filled(200_000, 1)]
      1 => List.filled_by(200_000, leaf => [leaf + 2])
      else => []
    }

    targets.map(target => Step { target: Frozen.of(target), cost: 1, move: true })
  }) is some(arrival) {
    route = try walk.route_to(arrival.node)
    routes += 1
    nodes += route.nodes.size
    cost += route.cost
  }

  expect routes == 200_002 and nodes == 600_003 and cost == 400_001
}

fn is_accepted(cost: Int = 0, budget: Int = 0, estimate: Int = 0, new_budget: Int = 0) -> Bool {
  sim.allow_panics(1)
  tasks.isolated(() => {
    var walk = CheapestFirst<Int, Bool>.new([0], budget)
    while walk.next(_ => [Step { target: 1, cost, move: true }], _ => estimate) is not none {}
    _ = walk.set_budget(new_budget)
  }) catch stop {
    expect stop.reason is :panic
    return false
  }

  true
}

test "a cost is from 0 to 4,294,967,295" {
  expect is_accepted(cost: 0) and is_accepted(cost: 4_294_967_295)
  expect not is_accepted(cost: -1) and not is_accepted(cost: 4_294_967_296)
}

test "a budget is from 0 to 2^56" {
  expect is_accepted(budget: 0) and is_accepted(budget: 1 << 56)
  expect not is_accepted(budget: -1) and not is_accepted(budget: (1 << 56) + 1)
}

test "a new budget has the same range as the first" {
  expect is_accepted(new_budget: 0) and is_accepted(new_budget: 1 << 56)
  expect not is_accepted(new_budget: -1) and not is_accepted(new_budget: (1 << 56) + 1)
}

test "an estimate has the same range as a cost" {
  expect is_accepted(estimate: 0) and is_accepted(estimate: 4_294_967_295)
  expect not is_accepted(estimate: -1) and not is_accepted(estimate: 4_294_967_296)
}
