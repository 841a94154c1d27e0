// One interface to the three walks, for the tests of what they have in common.
import walks { BreadthFirst, DepthFirst, IterativeDeepening, Visit }

pub type Strategy = breadth_first | depth_first | iterative_deepening

pub type Walk =
  | breadth_first(BreadthFirst<Int>)
  | depth_first(DepthFirst<Int>)
  | iterative_deepening(IterativeDeepening<Int>)

pub fn Walk.new(strategy: Strategy, starts: [Int], limit: Size? = none) -> Walk {
  match strategy {
    :breadth_first => :breadth_first(BreadthFirst.new(starts, limit))
    :depth_first => :depth_first(DepthFirst.new(starts, limit))
    :iterative_deepening => :iterative_deepening(IterativeDeepening.new(starts, limit))
  }
}

pub fn Walk.next<E>(edit self, successors: fn(Int) -> List<Int> fails E) -> Visit<Int>? fails E {
  match edit self {
    :breadth_first(walk) => walk.next(successors)
    :depth_first(walk) => walk.next(successors)
    :iterative_deepening(walk) => walk.next(successors)
  }
}

pub fn Walk.can_prune(self) -> Bool {
  match self {
    :breadth_first(walk) => walk.can_prune()
    :depth_first(walk) => walk.can_prune()
    :iterative_deepening(walk) => walk.can_prune()
  }
}

pub fn Walk.prune(edit self) {
  match edit self {
    :breadth_first(walk) => walk.prune()
    :depth_first(walk) => walk.prune()
    :iterative_deepening(walk) => walk.prune()
  }
}

pub fn Walk.path_to(self, node: Int) -> List<Int>? {
  match self {
    :breadth_first(walk) => walk.path_to(node)
    :depth_first(walk) => walk.path_to(node)
    :iterative_deepening(walk) => walk.path_to(node)
  }
}
