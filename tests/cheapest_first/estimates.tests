// When a node is estimated, and how that aims the walk.
import walks { CheapestFirst, Step }
import ../any_walk { Unavailable }
import ./trip { Trip, road, trip_to_c }

test "a node is estimated when it's first listed within the budget" {
  var trip = Trip {
    roads: [road("A", "X", 9), road("A", "Y", 9), road("A", "B", 3), road("A", "Y", 1)],
    walk: CheapestFirst.new(["A"], budget: 3),
  }

  expect trip.rest() == ["A 0", "Y 1", "B 3"] and trip.estimated == ["A", "B", "Y"]
}

test "a node that a higher budget lets in isn't estimated by an advance that fails" {
  var trip = trip_to_c(CheapestFirst.new(["A"], budget: 1))
  expect trip.walk.set_budget(4)
  trip.is_down = true
  expect trip.next() fails Unavailable { .. }
  expect trip.estimated == ["A", "C"]
  trip.is_down = false
  expect trip.rest() == ["B 3", "D 4"] and trip.estimated == ["A", "C", "B", "D"]
}

test "a node's first estimate stands, though a later advance is given another" {
  var walk = CheapestFirst<Int, Bool>.new([1, 2, 3])
  expect walk.next(_ => [], estimate: node => 10 - node)?.node == 3
  expect walk.next(_ => [], estimate: node => node)?.node == 2
}

test "with an unfair estimate, a node keeps the route that it was yielded with" {
  var trip = Trip {
    roads: [road("S", "A", 1), road("S", "B", 3), road("A", "B", 1), road("B", "G", 1)],
    walk: CheapestFirst.new(["S"]),
  }

  trip.estimates["A"] = 10
  expect trip.rest() == ["S 0", "B 3", "G 4", "A 1"]
  expect trip.walk.route_to("G")?.moves == ["sb", "bg"]
}

type Direction = right | up | left | down

fn neighbors(square: (Int, Int)) -> List<Step<(Int, Int), Direction>> {
  (x, y) = square
  [
    Step { target: (x + 1, y), cost: 1, move: :right },
    Step { target: (x, y + 1), cost: 1, move: :up },
    Step { target: (x - 1, y), cost: 1, move: :left },
    Step { target: (x, y - 1), cost: 1, move: :down },
  ]
}

test "an estimate aims a walk of an endless grid at its goal" {
  var aimed = CheapestFirst<(Int, Int), Direction>.new([(0, 0)]), blind = copy aimed
  for count in 1..=71 {
    arrival = try aimed.next(neighbors, estimate: ((x, y)) => (x - 30).abs() + (y - 40).abs())
    expect (arrival.node == (30, 40)) == (count == 71)
  }

  for count in 1..=9_741 {
    expect (blind.next(neighbors)?.node == (30, 40)) == (count == 9_741)
  }

  route = try aimed.route_to((30, 40))
  expect route.cost == 70
  expect route.moves == List.filled(30, Direction.right) + List.filled(40, Direction.up)
  expect blind.route_to((30, 40)) == route
}

test "a budget that's learned at the goal ends a walk of an endless grid" {
  var walk = CheapestFirst<(Int, Int), Direction>.new([(0, 0)]), count = 0
  while walk.next(neighbors, ((x, y)) => (x - 30).abs() + (y - 40).abs()) is some(arrival) {
    count += 1
    if count == 71 {
      expect arrival.node == (30, 40) and arrival.cost == 70
      expect walk.set_budget(70)
    }
  }

  expect count == 9_941
}
