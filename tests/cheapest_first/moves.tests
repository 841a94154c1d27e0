// The kinds of value that a move can be.
import walks { CheapestFirst, Step }

data Turn { degrees: F64, crew: Set<Text> }

test "a move needn't be able to be a node" {
  var walk = CheapestFirst<Int, Turn>.new([0])
  turn = Turn { degrees: 22.5, crew: Set.of(["Ann"]) }
  while walk.next(_ => [Step { target: 1, cost: 1, move: turn }]) is not none {}
  expect walk.route_to(1)?.moves == [turn]
}

test "a move can be an optional that's none" {
  var walk = CheapestFirst<Int, Int?>.new([0])
  while walk.next(_ => [Step { target: 1, cost: 1, move: none }]) is not none {}
  expect walk.route_to(1)?.moves.size == 1
}
