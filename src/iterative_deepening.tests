// Working up to this round would take 20 billion steps, so the test starts in it.
test "a route of 200,000 edges doesn't overflow the stack" {
  var walk = IterativeDeepening.new([0])
  walk.round = 200_000
  while walk.next(n => if n < 200_000 { [n + 1] } else { [] }) is not none {}
  expect walk.path_to(200_000) == List.filled_by(200_001, n => n)
}
