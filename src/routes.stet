// The cheapest route through a graph of layers, and what it would cost if a few prices changed.
//
// It keeps the cheapest way to and from every node, so a question only has to cross the layers
// whose prices it changes.
import ./rooms { room_count }

// The cost of something that can't be done.
pub const impossible = 1 << 60

pub type Cost = Int where 0 <= it <= impossible

// What one layer charges for each room.
pub type Prices = [Cost; room_count]

// It leads from a node before its layer to a node after it. A year can have millions of links, so
// the fields are small.
pub data Link { from: u16, room: u8, to: u16 }

pub data Layer { links: List<Link>, nodes_before: Size, nodes_after: Size }

pub type Routes {
  pub readonly layers: List<Layer>,
  pub readonly prices: List<Prices>,
  // For each node, by the number of layers before it, the least cost from the start and to the end.
  so_far: List<List<Cost>>,
  to_go: List<List<Cost>>,
}

pub fn Routes.new(take layers: List<Layer>, take prices: List<Prices>) -> Routes {
  require prices.size == layers.size

  var so_far: List<List<Cost>> = [[0]]
  for at, layer in layers { so_far.push(layer.forward(so_far[at], prices[at])) }

  var to_go = List.filled(layers.size + 1, List<Cost>())
  to_go[layers.size] = List<Cost>.filled(so_far[layers.size].size, 0)
  for at, layer in reverse layers { to_go[at] = layer.backward(to_go[at + 1], prices[at]) }

  Routes { layers, prices, so_far, to_go }
}

fn Layer.forward(self, before: [Cost], prices: Prices) -> List<Cost> {
  var after = List<Cost>.filled(@nodes_after, impossible)
  for link in @links {
    after[link.to] = min(after[link.to], before[link.from] + prices[link.room])
  }

  after
}

fn Layer.backward(self, after: [Cost], prices: Prices) -> List<Cost> {
  var before = List<Cost>.filled(@nodes_before, impossible)
  for link in @links {
    before[link.from] = min(before[link.from], after[link.to] + prices[link.room])
  }

  before
}

// The least cost of a route, if the layers from `first` on had these prices instead.
pub fn Routes.cheapest_with(self, first: Size, changed: [Prices]) -> Cost {
  require first + changed.size <= @layers.size

  var costs = copy @so_far[first]
  for at, prices in changed {
    costs = @layers[first + at].forward(costs, prices)
    if costs.all(cost => cost == impossible) { return impossible }
  }

  var least: Cost = impossible
  for node, rest in @to_go[first + changed.size] { least = min(least, costs[node] + rest) }
  least
}
