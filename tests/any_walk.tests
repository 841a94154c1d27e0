// One interface to the three walks, for the tests of what they have in common.
import walks { BreadthFirst, DepthFirst, IterativeDeepening, Visit }

pub type Strategy = breadth_first | depth_first | iterative_deepening

pub type Walk<N: Key + Copy + Owned> =
  | breadth_first(BreadthFirst<N>)
  | depth_first(DepthFirst<N>)
  | iterative_deepening(IterativeDeepening<N>)

pub fn Walk.new(strategy: Strategy, starts: [N], limit: Size? = none) -> Walk<N> {
  match strategy {
    :breadth_first => :breadth_first(BreadthFirst.new(starts, limit))
    :depth_first => :depth_first(DepthFirst.new(starts, limit))
    :iterative_deepening => :iterative_deepening(IterativeDeepening.new(starts, limit))
  }
}

pub fn Walk.next<N: Key + Copy + Owned, E>(
  edit self,
  successors: fn(N) -> List<N> fails E,
) -> Visit<N>? fails E {
  match edit self {
    :breadth_first(walk) => walk.next(successors)
    :depth_first(walk) => walk.next(successors)
    :iterative_deepening(walk) => walk.next(successors)
  }
}

pub fn Walk.can_prune(self) -> Bool {
  match self {
    :breadth_first(walk) => walk.can_prune()
    :depth_first(walk) => walk.can_prune()
    :iterative_deepening(walk) => walk.can_prune()
  }
}

pub fn Walk.prune(edit self) {
  match edit self {
    :breadth_first(walk) => walk.prune()
    :depth_first(walk) => walk.prune()
    :iterative_deepening(walk) => walk.prune()
  }
}

pub fn Walk.path_to(self, node: N) -> List<N>? {
  match self {
    :breadth_first(walk) => walk.path_to(node)
    :depth_first(walk) => walk.path_to(node)
    :iterative_deepening(walk) => walk.path_to(node)
  }
}
