// Walks a million nodes cheapest first, in each of the shapes that strain a different part of the
// walk, and under each way of changing its budget. Work that grew with the square of the size would
// take hours.
import walks { CheapestFirst, Cost, Step }

const size = 1_000_000
const side = 1_000
const dearest = 4_294_967_295
const time_allowed = 60s

type Shape = chain | grid | tangle | fan | bargains | free | decoys | twins

// What the budget is set to after each node.
type Plan =
  | unchanged
  // One that never leaves a node out.
  | generous
  // The least that's allowed after every other node, and none after the rest.
  | seesaw

data Wrong { shape: Shape, plan: Plan, what: Text }

fn step(target: Int, cost: Cost) -> Step<Int, Int> { Step { target, cost, move: target } }

fn scramble(n: Int) -> Int { (((n + 1) *% 6_364_136_223_846_793_005) >> 31) & dearest }

// Each shape starts at 0, and all but the chain have about four million edges.
fn Shape.successors(self, node: Int) -> List<Step<Int, Int>> {
  match self {
    :chain => if node < size { [step(node + 1, dearest)] } else { [] }
    :grid => {
      targets = [node + 1, node + side, node - 1, node - side].filter(near => 0 <= near <= size)
      targets.map(target => step(target, 1 + scramble(target) % 9))
    }
    :tangle => List.filled_by(4, edge => {
      drawn = scramble(4 * node + edge)
      step(if edge == 0 { min(node + 1, size) } else { drawn % size }, scramble(drawn))
    })
    // One node has all the edges, and each is the best so far.
    :fan => List.filled_by(if node == 0 { 4 * size } else { 0 }, edge => {
      step(1 + edge % size, dearest - edge)
    })
    // Each of the first four nodes undercuts the last one's way to every other node.
    :bargains => List.filled_by(if node < 4 { size } else { 0 }, edge => {
      step(edge + 1, if edge == node { 1 } else { (4 - node) * size + scramble(edge) % size })
    })
    :free => List.filled_by(4, edge => step(min(4 * node + edge + 1, size), 0))
    // The even nodes are free, but their estimates put them behind the odd ones, which aren't. So a
    // low budget has to pass over all the odd ones, and a high one has to go back to them.
    // Among twins, the odd ones share just a few costs.
    :decoys | :twins => List.filled_by(if node == 0 { 4 * size } else { 0 }, edge => {
      target = 1 + edge % size
      price = if self is :twins { 1 + target / (size / 2) } else { 1 + scramble(target) / 2 }
      step(target, if target % 2 == 0 { 0 } else { price })
    })
  }
}

fn Shape.estimate(self, node: Int) -> Cost {
  if self is :decoys | :twins and node > 0 and node % 2 == 0 { dearest } else { 0 }
}

fn check(shape: Shape, plan: Plan) {
  began = Clock.monotonic()
  var walk = CheapestFirst<Int, Int>.new([0]), count = 0, cost: i128 = 0, depth = 0
  var budget: Size? = none, priority: i128 = 0
  loop {
    yielded = walk.next(node => shape.successors(node), node => shape.estimate(node))
    if yielded is some(arrival) {
      if budget is some(most) and arrival.cost > most {
        fail Wrong { shape, plan, what: "a node was over the budget" }
      }

      // A node can come ahead of its turn just if a low budget left out those before it.
      if arrival.cost + shape.estimate(arrival.node) < priority {
        fail Wrong { shape, plan, what: "a cheaper node came after a dearer one" }
      }

      if plan is not :seesaw or budget is none {
        priority = arrival.cost + shape.estimate(arrival.node)
      }

      count += 1
      cost = max(cost, arrival.cost)
      depth = arrival.depth
    } else if plan is not :seesaw or budget is none {
      break
    }

    match plan {
      :unchanged => continue
      :generous => budget = Size(cost + dearest)
      :seesaw => budget = if budget is none { Size(cost) } else { none }
    }

    if not walk.set_budget(budget) { fail Wrong { shape, plan, what: "a budget was refused" } }
  }

  route = walk.route_to(size) else fail Wrong { shape, plan, what: "the last node has no route" }
  if count != size + 1 { fail Wrong { shape, plan, what: "it yielded {count} nodes" } }
  if route.moves != route.nodes[1..] { fail Wrong { shape, plan, what: "the moves are wrong" } }
  if shape is :chain {
    if depth != size or route.moves.size != size {
      fail Wrong { shape, plan, what: "the depth is wrong" }
    }

    if cost != 4_294_967_295_000_000 or route.cost != cost {
      fail Wrong { shape, plan, what: "the cost is wrong" }
    }
  }

  taken = Clock.monotonic() - began
  Console.print("{shape}, {plan}: {taken}")
  if taken > time_allowed { fail Wrong { shape, plan, what: "it took {taken}" } }
}

fn main() {
  for shape in Shape.all {
    check(shape, :unchanged)
    check(shape, :seesaw)
  }

  // This plan does the same work as an unchanged budget, so two shapes are enough.
  check(:grid, :generous)
  check(:decoys, :generous)
}
