// Walks a million nodes cheapest first, in each of the shapes that strain a different part of the
// walk. Work that grew with the square of the size would take hours.
import walks { CheapestFirst, Cost, Step }

const size = 1_000_000
const side = 1_000
const dearest = 4_294_967_295
const time_allowed = 60s

type Shape = chain | grid | tangle | fan | bargains | free

data Wrong { shape: Shape, what: Text }

fn step(target: Int, cost: Cost) -> Step<Int, Int> { Step { target, cost, move: target } }

fn scramble(n: Int) -> Int { (((n + 1) *% 6_364_136_223_846_793_005) >> 31) & dearest }

// Each shape starts at 0, and all but the chain have about four million edges.
fn Shape.successors(self, node: Int) -> List<Step<Int, Int>> {
  match self {
    :chain => if node < size { [step(node + 1, dearest)] } else { [] }
    :grid => {
      targets = [node + 1, node + side, node - 1, node - side].filter(near => 0 <= near <= size)
      targets.map(target => step(target, 1 + scramble(target) % 9))
    }
    :tangle => List.filled_by(4, edge => {
      drawn = scramble(4 * node + edge)
      step(if edge == 0 { min(node + 1, size) } else { drawn % size }, scramble(drawn))
    })
    // One node has all the edges, and each is the best so far.
    :fan => List.filled_by(if node == 0 { 4 * size } else { 0 }, edge => {
      step(1 + edge % size, dearest - edge)
    })
    // Each of the first four nodes undercuts the last one's way to every other node.
    :bargains => List.filled_by(if node < 4 { size } else { 0 }, edge => {
      step(edge + 1, if edge == node { 1 } else { (4 - node) * size + scramble(edge) % size })
    })
    :free => List.filled_by(4, edge => step(min(4 * node + edge + 1, size), 0))
  }
}

fn check(shape: Shape) {
  began = Clock.monotonic()
  var walk = CheapestFirst<Int, Int>.new([0]), count = 0, cost: i128 = 0, depth = 0
  while walk.next(node => shape.successors(node)) is some(arrival) {
    if arrival.cost < cost {
      fail Wrong { shape, what: "a cheaper node came after a dearer one" }
    }

    count += 1
    cost = arrival.cost
    depth = arrival.depth
  }

  route = walk.route_to(size) else fail Wrong { shape, what: "the last node has no route" }
  if count != size + 1 { fail Wrong { shape, what: "it yielded {count} nodes" } }
  if route.moves != route.nodes[1..] { fail Wrong { shape, what: "the moves are wrong" } }
  if shape is :chain {
    if depth != size or route.moves.size != size {
      fail Wrong { shape, what: "the depth is wrong" }
    }

    if cost != 4_294_967_295_000_000 or route.cost != cost {
      fail Wrong { shape, what: "the cost is wrong" }
    }
  }

  taken = Clock.monotonic() - began
  Console.print("{shape}: {taken}")
  if taken > time_allowed { fail Wrong { shape, what: "it took {taken}" } }
}

fn main() {
  for shape in Shape.all { check(shape) }
}
