// A budget, and changing it as the walk goes.
import walks { CheapestFirst }
import ../any_walk { Unavailable }
import ./trip { Road, Trip, road, town, trip_to_c }

test "a node that has used the whole budget is still asked about, since an edge may be free" {
  roads: List<Road> = [road("A", "B", 3), road("B", "C", 0), road("C", "B", 0), road("C", "D", 1)]
  var trip = Trip { roads, walk: CheapestFirst.new(["A"], budget: 3) }
  expect trip.rest() == ["A 0", "B 3", "C 3"] and trip.asked == ["A", "B", "C"]
  expect trip.walk.route_to("D") is none

  trip = Trip { roads, walk: CheapestFirst.new(["A"], budget: 2) }
  expect trip.rest() == ["A 0"]
}

test "a lower budget leaves out the nodes that are over it" {
  var trip = trip_to_c()
  expect trip.walk.set_budget(3)
  expect trip.rest() == ["B 3"] and trip.asked == ["A", "C", "B"]
  expect trip.walk.route_to("D") is none
}

test "a budget is refused just if it's below the cost of a node that was yielded" {
  var refused = trip_to_c()
  expect refused.next() == "B 3"
  var accepted = copy refused
  expect not refused.walk.set_budget(2)
  expect refused.rest() == ["D 4"]
  expect accepted.walk.set_budget(3)
  expect accepted.rest() == []
}

test "a budget can be raised before the first advance" {
  var trip = Trip { roads: town(), walk: CheapestFirst.new(["A"], budget: 0) }
  expect trip.walk.set_budget(4)
  expect trip.rest() == ["A 0", "C 1", "B 3", "D 4"]
}

test "a budget can be taken away" {
  var trip = Trip {
    roads: [road("A", "B", 1), road("B", "C", 1), road("C", "D", 5)],
    walk: CheapestFirst.new(["A"], budget: 2),
  }

  expect trip.next() == "A 0" and trip.next() == "B 1"
  expect trip.walk.set_budget(none)
  expect trip.rest() == ["C 2", "D 7"]
}

test "a node can still be pruned after a change of budget" {
  var trip = trip_to_c()
  expect trip.walk.set_budget(4)
  trip.walk.prune()
  expect trip.rest() == ["B 4"] and trip.asked == ["A", "B"]
}

test "a failure can still be retried after a change of budget" {
  var trip = trip_to_c()
  trip.is_down = true
  expect trip.next() fails Unavailable { .. }
  expect trip.walk.set_budget(3) and not trip.walk.can_prune()
  trip.is_down = false
  expect trip.rest() == ["B 3"] and trip.asked == ["A", "C", "C", "B"]
}

test "a node that's over a new budget doesn't hide a cheaper one behind it" {
  var trip = Trip { roads: [road("A", "G", 4), road("A", "P", 6), road("A", "Q", 1)] }
  trip.estimates["Q"] = 9
  expect trip.next() == "A 0" and trip.next() == "G 4"
  expect trip.walk.set_budget(5)
  expect trip.rest() == ["Q 1"]
  expect trip.walk.path_to("P") is none and trip.walk.route_to("P") is none

  // G still counts, though a cheaper node has come since.
  expect not trip.walk.set_budget(3)
}

test "a higher budget brings back an edge that was over the old one, without asking again" {
  var trip = Trip {
    roads: [road("A", "X", 5), road("A", "B", 1), road("B", "X", 9)],
    walk: CheapestFirst.new(["A"], budget: 2),
  }

  expect trip.next() == "A 0" and trip.next() == "B 1"
  expect trip.walk.set_budget(10) and trip.estimated == ["A", "B"]
  expect trip.rest() == ["X 5"] and trip.walk.route_to("X")?.moves == ["ax"]
  expect trip.asked == ["A", "B", "X"] and trip.estimated == ["A", "B", "X"]
}

test "a higher budget lets a walk that was over go on" {
  var trip = trip_to_c()
  expect trip.walk.set_budget(1) and trip.rest() == []
  expect trip.walk.set_budget(none) and not trip.walk.can_prune()
  expect trip.rest() == ["B 3", "D 4"] and trip.asked == ["A", "C", "B", "D"]
}

test "a route that was over the budget for a while keeps its place in a tie" {
  var trip = Trip {
    roads: [road("A", "X", 3), road("A", "B", 1), road("B", "Y", 2), road("B", "X", 2)],
    walk: CheapestFirst.new(["A"], budget: 1),
  }

  expect trip.next() == "A 0" and trip.next() == "B 1"
  expect trip.walk.set_budget(3)
  expect trip.rest() == ["X 3", "Y 3"] and trip.walk.route_to("X")?.moves == ["ax"]
}
