// The cheapest route through a graph of layers, and what it would cost if a few prices changed.
//
// It keeps the cheapest way to and from every node, so a question only has to cross the layers
// whose prices it changes.
import ./rooms { room_count }

// The cost of something that can't be done.
pub const impossible = 1 << 29

pub type Cost = i32 where 0 <= it <= impossible

// Eight costs fit in a vector register, so eight sets of prices are tried as quickly as one.
pub const trial_count = 8
pub type Trials = [Cost; trial_count]

// What one layer charges for each room.
pub type Prices = [Cost; room_count]
pub type TrialPrices = [Trials; room_count]

// It leads from a node before its layer to a node after it. A year can have millions of links, so
// the fields are small.
pub data Link { from: u16, room: u8, to: u16 }

pub data Layer { links: List<Link>, nodes_before: Size, nodes_after: Size }

pub type Routes {
  pub readonly layers: List<Layer>,
  pub readonly prices: List<Prices>,
  // For each node, by the number of layers before it, the least cost from the start and to the end.
  so_far: List<List<Cost>>,
  to_go: List<List<Cost>>,
}

pub fn Routes.new(take layers: List<Layer>, take prices: List<Prices>) -> Routes {
  require prices.size == layers.size

  var so_far: List<List<Cost>> = [[0]]
  for at, layer in layers {
    after = layer.forward(so_far[at].map(in_every_trial), for_every_trial(prices[at]))
    so_far.push(after.map(costs => costs[0]))
  }

  var to_go = List.filled(layers.size + 1, List<Cost>())
  to_go[layers.size] = List<Cost>.filled(so_far[layers.size].size, 0)
  for at, layer in reverse layers { to_go[at] = layer.backward(to_go[at + 1], prices[at]) }

  Routes { layers, prices, so_far, to_go }
}

fn in_every_trial(cost: Cost) -> Trials { [cost; trial_count] }

pub fn for_every_trial(prices: Prices) -> TrialPrices {
  var tried: TrialPrices = [in_every_trial(0); room_count]
  for room, price in prices { tried[room] = in_every_trial(price) }
  tried
}

fn cheaper(best: Trials, first_part: Trials, second_part: Trials) -> Trials {
  var least = best
  for trial in 0..trial_count {
    least[trial] = min(best[trial], first_part[trial] + second_part[trial])
  }

  least
}

fn Layer.forward(self, before: [Trials], prices: TrialPrices) -> List<Trials> {
  var after = List.filled(@nodes_after, in_every_trial(impossible))
  for link in @links {
    after[link.to] = cheaper(after[link.to], before[link.from], prices[link.room])
  }

  after
}

fn Layer.backward(self, after: [Cost], prices: Prices) -> List<Cost> {
  var before = List<Cost>.filled(@nodes_before, impossible)
  for link in @links {
    before[link.from] = min(before[link.from], after[link.to] + prices[link.room])
  }

  before
}

// The least cost of a route in each trial, if the layers from `first` on had these prices instead.
pub fn Routes.cheapest_with(self, first: Size, changed: [TrialPrices]) -> Trials {
  require first + changed.size <= @layers.size

  var costs = @so_far[first].map(in_every_trial)
  for at, prices in changed { costs = @layers[first + at].forward(costs, prices) }

  var least = in_every_trial(impossible)
  for node, rest in @to_go[first + changed.size] {
    least = cheaper(least, costs[node], in_every_trial(rest))
  }

  least
}
