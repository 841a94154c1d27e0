// Walks of a few named roads, for the examples in this folder.
import walks { CheapestFirst, Cost, Step }
import ../any_walk { Unavailable }

pub data Road { source: Text, target: Text, cost: Cost, move: Text }

// Unless it's given, the move from A to B is "ab".
pub fn road(source: Str, target: Str, cost: Cost, move: Text? = none) -> Road {
  Road { source, target, cost, move: move else "{source}{target}".lower_ascii() }
}

pub fn town() -> List<Road> {
  [road("A", "B", 4), road("A", "C", 1), road("C", "B", 2), road("C", "D", 7), road("B", "D", 1)]
}

// A walk of some roads, and the nodes that it has asked about.
pub data Trip {
  roads: List<Road>,
  walk: CheapestFirst<Text, Text> = CheapestFirst.new(["A"]),
  estimates: Map<Text, Cost> = Map(),
  asked: List<Text> = [],
  estimated: List<Text> = [],
  is_down: Bool = false,
}

// Yields a node and its cost, as in "C 1".
pub fn Trip.next(edit self) -> Text? {
  arrival = try @walk.next(
    node => {
      @asked.push(node)
      if @is_down { fail Unavailable {} }
      leaving = @roads.filter(each => each.source == node)
      leaving.map(each => Step { target: each.target, cost: each.cost, move: each.move })
    },
    estimate: node => {
      @estimated.push(node)
      @estimates.get(node) else 0
    },
  )

  expect arrival.depth + 1 == @walk.path_to(arrival.node)?.size
  "{arrival.node} {arrival.cost}"
}

pub fn Trip.rest(edit self) -> List<Text> {
  var found = List<Text>()
  while @next() is some(arrival) { found.push(arrival) }
  found
}

// A trip through the town that has just yielded C.
pub fn trip_to_c(take walk: CheapestFirst<Text, Text> = CheapestFirst.new(["A"])) -> Trip {
  var trip = Trip { roads: town(), walk }
  expect trip.next() == "A 0" and trip.next() == "C 1"
  trip
}
