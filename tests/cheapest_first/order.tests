// Which node comes next and by which route, with ties, pruning and failures.
import walks { Route }
import ../any_walk { Unavailable }
import ./trip { Trip, road, town, trip_to_c }

test "a cheap way round beats a dear road, and a node that's only listed has no path" {
  var trip = Trip { roads: town() }
  expect trip.next() == "A 0" and trip.asked == []
  expect trip.next() == "C 1" and trip.asked == ["A"]
  expect trip.walk.path_to("B") is none and trip.walk.route_to("B") is none
  expect trip.rest() == ["B 3", "D 4"]
  expect trip.walk.path_to("D") == ["A", "C", "B", "D"]
  expect trip.walk.route_to("D")
    == Route<Text, Text> { nodes: ["A", "C", "B", "D"], moves: ["ac", "cb", "bd"], cost: 4 }
  expect trip.walk.route_to("A") == Route<Text, Text> { nodes: ["A"], moves: [], cost: 0 }
}

test "of equal routes the first is kept, and of equal nodes the one whose route came first" {
  var trip = Trip {
    roads: [
      road("A", "X", 5, "bus"),
      road("A", "Y", 1, "tram"),
      road("A", "Y", 1, "bike"),
      road("A", "Z", 3, "taxi"),
      road("Y", "X", 2, "foot"),
    ],
  }

  expect trip.rest() == ["A 0", "Y 1", "Z 3", "X 3"]
  expect trip.walk.route_to("X")?.moves == ["tram", "foot"]
}

test "a pruned node is never asked about, and what lies behind it is reached another way" {
  var trip = trip_to_c()
  trip.walk.prune()
  expect trip.rest() == ["B 4", "D 5"] and trip.asked == ["A", "B", "D"]
  expect trip.walk.route_to("D")?.moves == ["ab", "bd"]
}

test "pruning a copy of a walk leaves the original as it was" {
  var original = trip_to_c()
  var pruned = copy original
  pruned.walk.prune()
  expect pruned.rest() == ["B 4", "D 5"] and pruned.asked == ["A", "B", "D"]
  expect pruned.walk.path_to("D") == ["A", "B", "D"]
  expect original.rest() == ["B 3", "D 4"] and original.asked == ["A", "C", "B", "D"]
  expect original.walk.path_to("D") == ["A", "C", "B", "D"]
}

test "a walk carries on from where its successor function failed" {
  var trip = trip_to_c()
  trip.is_down = true
  expect trip.next() fails Unavailable { .. }
  expect not trip.walk.can_prune()
  trip.is_down = false
  expect trip.rest() == ["B 3", "D 4"] and trip.asked == ["A", "C", "C", "B", "D"]
}
