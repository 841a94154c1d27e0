// Each use of the package, on graphs of any size, for test/scaling.py to measure.
import walks { CheapestFirst, DepthFirst, Step }
import ./any_walk { Strategy, Walk }

pub type Shape =
  | chain
  | two_way_chain
  | chain_with_loops
  | chain_with_returns
  | fan
  | star
  | funnel
  | binary_tree

// The nodes are numbered from 0, which is the start.
fn Shape.successors(self, node: Int, size: Size) -> List<Int> {
  targets: List<Int> = match self {
    :chain => [node + 1]
    :two_way_chain => [node + 1, node - 1]
    :chain_with_loops => [node, node + 1]
    :chain_with_returns => [node + 1, 1]
    :fan => if node == 0 { List.filled_by(size, leaf => leaf + 1) } else { [] }
    :star => if node == 0 { List.filled_by(size, leaf => leaf) } else { [0] }
    // Every path and every cycle is short, and goes through node 2.
    :funnel => match node {
      0 | 1 => [node + 1]
      2 => List.filled_by(size, leaf => leaf + 3)
      else => [0]
    }
    :binary_tree => [2 * node + 1, 2 * node + 2, node / 2]
  }

  targets.filter(target => 0 <= target < size)
}

pub type Job = nodes(Strategy) | paths(Strategy) | events | cycles | routes | budgets

pub fn jobs() -> List<Job> {
  var all: List<Job> = [:events, :cycles, :routes, :budgets]
  for strategy in Strategy.all { all.extend([:nodes(strategy), :paths(strategy)]) }
  all
}

// A node's two lists are only there to make it large.
data Node { number: Int, plain: List<Int>, frozen: Frozen<List<Int>> }

// Which node is as large as the rest of the graph, like the root of a syntax tree.
pub type Bulk = nowhere | plain_start | frozen_start | frozen_inner

// A graph that adds up the sizes of the nodes that pass between the package and its user, in either
// direction.
type Meter { shape: Shape, bulk: Bulk, size: Size, traffic: Int = 0 }

fn Meter.node(self, number: Int) -> Node {
  (plain, frozen) = match (@bulk, number) {
    (:plain_start, 0) => (@size, 0)
    (:frozen_start, 0) | (:frozen_inner, 2) => (0, @size)
    else => (0, 0)
  }

  Node { number, plain: List.filled(plain, 0), frozen: Frozen.of(List.filled(frozen, 0)) }
}

// A node that the user lists or asks about may cost all that it holds.
fn Meter.count_in(edit self, nodes: [Node]) {
  @traffic += nodes.sum(node => 1 + node.plain.size + node.frozen.size)
}

// One that the walk hands back may cost only a copy, which shares what's frozen.
fn Meter.count_out(edit self, nodes: [Node]) { @traffic += nodes.sum(node => 1 + node.plain.size) }

fn Meter.starts(edit self) -> List<Node> {
  starts: List<Node> = [@node(0)]
  @count_in(starts)
  starts
}

fn Meter.successors(edit self, node: Node) -> List<Node> {
  targets = @shape.successors(node.number, @size).map(number => @node(number))
  @count_out([node])
  @count_in(targets)
  targets
}

fn Meter.take_nodes(edit self, strategy: Strategy, wants_paths: Bool) {
  var walk = Walk.new(strategy, @starts())
  while walk.next(node => @successors(node)) is some(visit) {
    @count_out([visit.node])
    if wants_paths and walk.path_to(visit.node) is some(path) {
      @count_in([visit.node])
      @count_out(path)
    }
  }
}

fn Meter.take_events(edit self, wants_cycles: Bool) {
  var walk = DepthFirst.new(@starts())
  while walk.next_event(node => @successors(node)) is some(event) {
    match event {
      :visit(visit) => @count_out([visit.node])
      :finish(node) => @count_out([node])
      :edge(edge) => {
        @count_out([edge.source, edge.target])
        if wants_cycles and walk.cycle_of(edge) is some(cycle) {
          @count_in([edge.source, edge.target])
          @count_out(cycle)
        }
      }
    }
  }
}

// Each edge's move is a copy of its target, so moves are as large as nodes.
fn Meter.take_routes(edit self) {
  var walk = CheapestFirst<Node, Node>.new(@starts())
  while walk.next(node => {
    @successors(node).map(target => Step { target, cost: target.number % 7, move: target })
  }) is some(arrival) {
    @count_in([arrival.node])
    if walk.route_to(arrival.node) is some(route) { @count_out(route.nodes + route.moves) }
  }
}

// Changes the budget at every advance, between the least that's allowed and none. The even nodes
// are free, and their estimates put them behind the odd ones.
fn Meter.change_budgets(edit self) {
  var walk = CheapestFirst<Node, Bool>.new(@starts()), dearest: Size = 0, is_tight = false
  size = @size
  loop {
    yielded = walk.next(
      node => @successors(node).map(target => {
        Step { target, cost: target.number % 2 * target.number, move: true }
      }),
      estimate: node => if node.number % 2 == 0 { size } else { 0 },
    )

    if yielded is some(arrival) {
      @count_out([arrival.node])
      dearest = max(dearest, Size(arrival.cost))
    } else if not is_tight {
      return
    }

    is_tight = not is_tight
    if not walk.set_budget(if is_tight { dearest } else { none }) { panic("it was refused") }
  }
}

// Does a job, and returns how much the package was given and gave back.
pub fn traffic(job: Job, shape: Shape, bulk: Bulk, size: Size) -> Int {
  var meter = Meter { shape, bulk, size }
  match job {
    :nodes(strategy) => meter.take_nodes(strategy, wants_paths: false)
    :paths(strategy) => meter.take_nodes(strategy, wants_paths: true)
    :events => meter.take_events(wants_cycles: false)
    :cycles => meter.take_events(wants_cycles: true)
    :routes => meter.take_routes()
    :budgets => meter.change_budgets()
  }

  meter.traffic
}
