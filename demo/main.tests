import system { FakeStdout }

test "the demo solves its puzzles, and finds the cycle" {
  var stdout = FakeStdout.new()
  with Console = edit stdout { main() }
  expect stdout.out.utf8_lossy().lines() == [
    "To measure 4 liters: 0+0, 0+5, 3+2, 0+2, 2+0, 2+5, 3+4",
    "From 1 to 100: [1, 4, 8, 11, 22, 25, 50, 100]",
    "Build in this order: core, ui, net, app",
    "There's a cycle: core -> net -> core",
  ]
}

test "a puzzle with no solution comes to an end" {
  expect measure(6) is none and count_up_to(99) is none
}
