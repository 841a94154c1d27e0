// Walks a million nodes cheapest first, in each of the shapes that strain a different part of the
// walk, and under each way of changing its budget. Work that grew with the square of the size would
// take hours.
import walks { Arrival, CheapestFirst, Cost, Step }

const size = 1_000_000
const side = 1_000
const dearest = 4_294_967_295
const time_allowed = 60s

type Shape = chain | grid | tangle | fan | bargains | free | decoys | twins

// What the budget is set to after each node.
type Plan =
  | unchanged
  // One that never leaves a node out.
  | generous
  // The least that's allowed after every other node, and none after the rest.
  | seesaw

data Wrong { shape: Shape, plan: Plan, what: Text }

fn step(target: Int, cost: Cost) -> Step<Int, Int> { Step { target, cost, move: target } }

fn scramble(n: Int) -> Int { (((n + 1) *% 6_364_136_223_846_793_005) >> 31) & dearest }

// Each shape starts at 0, and all but the chain have about four million edges.
fn Shape.successors(self, node: Int) -> List<Step<Int, Int>> {
  match self {
    :chain => if node < size { [step(node + 1, dearest)] } else { [] }
    :grid => {
      targets = [node + 1, node + side, node - 1, node - side].filter(near => 0 <= near <= size)
      targets.map(target => step(target, 1 + scramble(target) % 9))
    }
    :tangle => List.filled_by(4, edge => {
      drawn = scramble(4 * node + edge)
      step(if edge == 0 { min(node + 1, size) } else { drawn % size }, scramble(drawn))
    })
    // One node has all the edges, and each is the best so far.
    :fan => List.filled_by(if node == 0 { 4 * size } else { 0 }, edge => {
      step(1 + edge % size, dearest - edge)
    })
    // Each of the first four nodes undercuts the last one's way to every other node.
    :bargains => List.filled_by(if node < 4 { size } else { 0 }, edge => {
      step(edge + 1, if edge == node { 1 } else { (4 - node) * size + scramble(edge) % size })
    })
    :free => List.filled_by(4, edge => step(min(4 * node + edge + 1, size), 0))
    // The even nodes are free, but their estimates put them behind the odd ones, which aren't. So a
    // low budget has to pass over all the odd ones, and a high one has to go back to them.
    // Among twins, the odd ones share just a few costs.
    :decoys | :twins => List.filled_by(if node == 0 { 4 * size } else { 0 }, edge => {
      target = 1 + edge % size
      price = if self is :twins { 1 + target / (size / 2) } else { 1 + scramble(target) / 2 }
      step(target, if target % 2 == 0 { 0 } else { price })
    })
  }
}

fn Shape.estimate(self, node: Int) -> Cost {
  if self is :decoys | :twins and node > 0 and node % 2 == 0 { dearest } else { 0 }
}

// A walk of one shape under one plan, and what it has yielded so far.
type Run {
  shape: Shape,
  plan: Plan,
  walk: CheapestFirst<Int, Int> = CheapestFirst.new([0]),
  budget: Size? = none,
  count: Int = 0,
  greatest_cost: i128 = 0,
  last_depth: Int = 0,
  // The cost plus estimate of the last node that came in its turn.
  priority: i128 = 0,
}

fn Run.insist(self, is_right: Bool, otherwise: Str) {
  if not is_right { fail Wrong { shape: @shape, plan: @plan, what: otherwise } }
}

// Whether the budget may be leaving nodes out, which a later one will let in.
fn Run.is_held_back(self) -> Bool { @plan is :seesaw and @budget is not none }

fn Run.judge_arrival(edit self, arrival: Arrival<Int>) {
  @insist(@budget is not some(most) or arrival.cost <= most, "a node was over the budget")

  // A node can come ahead of its turn just if a low budget left out those before it.
  priority = arrival.cost + @shape.estimate(arrival.node)
  @insist(priority >= @priority, "a cheaper node came after a dearer one")
  if not @is_held_back() { @priority = priority }

  @count += 1
  @greatest_cost = max(@greatest_cost, arrival.cost)
  @last_depth = arrival.depth
}

fn Run.change_budget(edit self) {
  match @plan {
    :unchanged => return
    :generous => @budget = Size(@greatest_cost + dearest)
    :seesaw => @budget = if @budget is none { Size(@greatest_cost) } else { none }
  }

  is_accepted = @walk.set_budget(@budget)
  @insist(is_accepted, "a budget was refused")
}

fn Run.walk_to_end(edit self) {
  shape = @shape
  loop {
    yielded = @walk.next(node => shape.successors(node), node => shape.estimate(node))
    if yielded is some(arrival) { @judge_arrival(arrival) } else if not @is_held_back() { return }
    @change_budget()
  }
}

fn Run.judge_end(self) {
  route = @walk.route_to(size) else return @insist(false, "the last node has no route")
  @insist(@count == size + 1, "it yielded {@count} nodes")
  @insist(route.moves == route.nodes[1..], "the moves are wrong")
  if @shape is :chain {
    @insist(@last_depth == size and route.moves.size == size, "the depth is wrong")
    @insist(
      @greatest_cost == 4_294_967_295_000_000 and route.cost == @greatest_cost,
      "the cost is wrong",
    )
  }
}

fn check(shape: Shape, plan: Plan) {
  began = Clock.monotonic()
  var run = Run { shape, plan }
  run.walk_to_end()
  run.judge_end()

  taken = Clock.monotonic() - began
  Console.print("{shape}, {plan}: {taken}")
  run.insist(taken <= time_allowed, "it took {taken}")
}

fn main() {
  for shape in Shape.all {
    check(shape, :unchanged)
    check(shape, :seesaw)
  }

  // This plan does the same work as an unchanged budget, so two shapes are enough.
  check(:grid, :generous)
  check(:decoys, :generous)
}
