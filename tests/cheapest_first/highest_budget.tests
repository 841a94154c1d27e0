// A walk that was told that its first budget is its highest.
import walks { CheapestFirst }
import ./trip { Trip, road, town, trip_to_c }

test "a walk whose first budget is its highest refuses a higher one, or none" {
  var trip = trip_to_c(CheapestFirst.new(["A"], budget: 3, is_highest: true))
  expect not trip.walk.set_budget(4) and not trip.walk.set_budget(none)
  expect trip.walk.can_prune()
  expect trip.rest() == ["B 3"] and trip.walk.route_to("D") is none
}

test "a budget can be lowered and raised again, up to the highest" {
  var trip = trip_to_c(CheapestFirst.new(["A"], budget: 3, is_highest: true))
  expect trip.walk.set_budget(1) and trip.rest() == []
  expect not trip.walk.set_budget(4) and trip.rest() == []
  expect trip.walk.set_budget(3) and trip.rest() == ["B 3"]
  expect trip.walk.route_to("B")?.nodes == ["A", "C", "B"]
  expect not trip.walk.set_budget(2) and trip.asked == ["A", "C", "B"]
}

test "a highest budget of 0 follows free edges, and never estimates what lies beyond them" {
  var trip = Trip {
    roads: [road("A", "C", 1), road("A", "B", 0), road("B", "C", 0), road("C", "D", 1)],
    walk: CheapestFirst.new(["A"], budget: 0, is_highest: true),
  }

  expect trip.rest() == ["A 0", "B 0", "C 0"] and trip.walk.path_to("C") == ["A", "B", "C"]
  expect not trip.walk.set_budget(1)
  expect trip.walk.set_budget(0) and trip.rest() == []
  expect trip.asked == ["A", "B", "C"] and trip.estimated == ["A", "B", "C"]
}

test "the first budget isn't the highest unless the walk is told so" {
  var trip = Trip { roads: town(), walk: CheapestFirst.new(["A"], budget: 3) }
  expect trip.rest() == ["A 0", "C 1", "B 3"]
  expect trip.walk.set_budget(none) and trip.rest() == ["D 4"]
}

test "with no first budget, calling it the highest makes no difference" {
  var trip = trip_to_c(CheapestFirst.new(["A"], is_highest: true))
  expect trip.walk.set_budget(1) and trip.rest() == []
  expect trip.walk.set_budget(none) and trip.rest() == ["B 3", "D 4"]
}
