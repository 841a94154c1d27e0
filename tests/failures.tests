// A walk whose successor function fails does, once it's retried, just what it would have done.
import walks { Visit }
import ./any_walk { Strategy, Unavailable, Walk }
import ./model { Graph, Search }

// All that a user can see of a walk, other than its failures, in the order that it happened.
type Entry = answered(Int) | yielded(Visit<Int>, List<Int>)

// Walks to the end. The first questions fail wherever `outages` is true, and each is retried.
fn history(strategy: Strategy, search: Search, outages: [Bool]) -> List<Entry> {
  var walk = Walk.new(strategy, search.starts(), search.depth_limit()), entries = List<Entry>()
  var questions = 0, unanswered: Int? = none
  loop {
    yielded = walk.next(node => {
      expect node == (unanswered.take() else node)
      questions += 1
      if outages.get(questions - 1) == true { fail Unavailable { node } }
      entries.push(:answered(node))
      search.graph.successors(node)
    }) catch failure {
      expect not walk.can_prune()
      expect failure.node is not none
      unanswered = copy failure.node
      continue
    }

    expect unanswered is none and walk.can_prune() == (yielded is not none)
    visit = yielded else return entries
    entries.push(:yielded(visit, walk.path_to(visit.node) else panic("a node has no path")))
    if search.prunes(visit.node) { walk.prune() }
  }
}

test "failures change nothing that a walk yields or asks" (search: Search, outages: List<Bool>) {
  for strategy in Strategy.all {
    expect history(strategy, search, outages) == history(strategy, search, [])
  }
}

// Two starts, routes that meet, a cycle, and a node five edges deep.
fn deep_search() -> Search {
  graph = Graph { edges: [(0, 1), (0, 2), (1, 3), (2, 3), (3, 4), (3, 0), (4, 5), (5, 6), (7, 2)] }
  Search { graph, roots: [0, 7] }
}

test "a walk carries on whichever question fails, however deep it is or late its round" {
  strategy = each(Strategy.all)
  expected = history(strategy, deep_search(), [])
  questions = expected.count(entry => entry is :answered(_))

  // Each round of iterative deepening asks about all the nodes above its deepest level.
  expect questions == if strategy is :iterative_deepening { 2 + 4 + 5 + 6 + 7 + 8 } else { 8 }

  for failing in 0..questions {
    outages = List.filled_by(questions, question => question == failing)
    expect history(strategy, deep_search(), outages) == expected
  }
}

test "a walk carries on though every question fails twice" {
  strategy = each(Strategy.all)
  outages = List.filled_by(100, question => question % 3 < 2)
  expect history(strategy, deep_search(), outages) == history(strategy, deep_search(), [])
}
