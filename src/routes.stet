// The cheapest route through a graph of layers, and what it would cost if a few prices changed.
//
// It keeps the cheapest way to and from every node, so a question only has to cross the layers
// whose prices it changes.
part proofs/routes

import ./rooms { room_count }

// The cost of something that can't be done.
pub const impossible = 1 << 29

pub type Cost = i32 where 0 <= it <= impossible

// Eight costs fit in a vector register, so eight sets of prices are tried as quickly as one.
pub const trial_count = 8
pub type Trials = [Cost; trial_count]

// What one layer charges for each room.
pub type Prices = [Cost; room_count]
pub type TrialPrices = [Trials; room_count]

// It leads from a node before its layer to a node after it. A year can have millions of links, so
// the fields are small.
pub data Link { from: u16, room: u8, to: u16 }

pub data Layer { links: List<Link>, nodes_before: Size, nodes_after: Size }

pub type Routes {
  pub readonly layers: List<Layer>,
  pub readonly prices: List<Prices>,
  // For each node, by the number of layers before it, the least cost from the start and to the end.
  so_far: List<List<Cost>>,
  to_go: List<List<Cost>>,
}
  claim is_so_far(@so_far, @layers, @prices, @layers.size)
  claim is_to_go(@to_go, @layers, @prices, 0)

// Some route from this node, which is before layer `at`, gets to the end within the budget.
pub spec fn can_finish(layers: [Layer], prices: [Prices], at: Int, node: Int, budget: Int) -> Bool {
  decreases layers.size - at
  claim if result { budget >= 0 }

  if not 0 <= at < min(layers.size, prices.size) { return budget >= 0 }
  any link in layers[at].links {
    link.from == node
      and can_finish(layers, prices, at + 1, link.to, budget - price_of(link, prices[at]))
  }
}

pub fn Routes.new(take layers: List<Layer>, take prices: List<Prices>) -> Routes {
  require prices.size == layers.size

  claim result.layers == layers and result.prices == prices

  var so_far: List<List<Cost>> = [[0]]
  for at, layer in layers {
    invariant so_far.size == at + 1 and is_so_far(so_far, layers, prices, at)

    so_far.push(layer.forward_once(so_far[at], prices[at]))
  }

  var to_go = List.filled(layers.size + 1, List<Cost>())
  to_go[layers.size] = List<Cost>.filled(so_far[layers.size].size, 0)
  for at, layer in reverse layers {
    invariant is_to_go(to_go, layers, prices, at)

    to_go[at] = layer.backward(to_go[at + 1], prices[at])
  }

  Routes { layers, prices, so_far, to_go }
}

fn in_every_trial(cost: Cost) -> Trials { [cost; trial_count] }

pub fn for_every_trial(prices: Prices) -> TrialPrices {
  claim every trial in 0..trial_count { are_trial_prices(prices, result, trial) }

  var tried: TrialPrices = [in_every_trial(0); room_count]
  for room, price in prices { tried[room] = in_every_trial(price) }
  tried
}

fn cheaper(best: Trials, first_part: Trials, second_part: Trials) -> Trials {
  claim every trial in 0..trial_count {
    result[trial] == min(best[trial], first_part[trial] + second_part[trial])
  }

  var least = best
  for trial in 0..trial_count {
    least[trial] = min(best[trial], first_part[trial] + second_part[trial])
  }

  least
}

fn Layer.forward(self, before: [Trials], prices: TrialPrices) -> List<Trials> {
  claim is_forward_in_trials(@links, prices, before, result)

  var after = List.filled(@nodes_after, in_every_trial(impossible))
  for at, link in @links {
    invariant is_forward_in_trials(@links[..at], prices, before, after)

    after[link.to] = cheaper(after[link.to], before[link.from], prices[link.room])
  }

  after
}

fn Layer.forward_once(self, before: [Cost], prices: Prices) -> List<Cost> {
  claim is_forward(@links, prices, before, result)

  @forward(before.map(in_every_trial), for_every_trial(prices)).map(costs => costs[0])
}

fn Layer.backward(self, after: [Cost], prices: Prices) -> List<Cost> {
  claim is_backward(self, prices, result, after)

  var before = List<Cost>.filled(@nodes_before, impossible)
  for link in @links {
    before[link.from] = min(before[link.from], after[link.to] + prices[link.room])
  }

  before
}

// `tried` has every layer's prices in one trial.
pub spec fn Routes.is_trial(
  self,
  tried: [Prices],
  first: Int,
  changed: [TrialPrices],
  trial: Int,
) -> Bool {
  0 <= trial < trial_count and tried.size == @prices.size and every at, prices in tried {
    if first <= at < first + changed.size {
      are_trial_prices(prices, changed[at - first], trial)
    } else {
      prices == @prices[at]
    }
  }
}

// The least cost of a route in each trial, if the layers from `first` on had these prices instead.
pub fn Routes.cheapest_with(self, first: Size, changed: [TrialPrices]) -> Trials {
  require first + changed.size <= @layers.size

  claim every trial in 0..trial_count {
    every tried: List<Prices> {
      every budget in 0..impossible {
        if @is_trial(tried, first, changed, trial) {
          can_finish(@layers, tried, 0, 0, budget) == (result[trial] <= budget)
        }
      }
    }
  }

  var costs = @so_far[first].map(in_every_trial)
  spec var passed: List<List<Trials>> = [costs]
  for at, prices in changed {
    invariant passed.size == at + 1 and passed[at] == costs and @are_passed(passed, first, changed)

    costs = @layers[first + at].forward(costs, prices)
    spec passed = passed + [costs]
  }

  least = joined(costs, @to_go[first + changed.size])
  prove every trial in 0..trial_count {
    every tried: List<Prices> {
      every budget in 0..impossible {
        if @is_trial(tried, first, changed, trial) {
          can_finish(@layers, tried, 0, 0, budget) == (least[trial] <= budget)
        }
      }
    }
  } by {
    joined_is_cheapest(self, passed, first, changed, least, trial, tried, budget)
  }

  least
}

// The least cost of getting to one of some nodes, and on from it.
fn joined(so_far: [Trials], to_go: [Cost]) -> Trials {
  claim every trial in 0..trial_count {
    is_joined(result[trial], in_trial(so_far, trial), to_go, so_far.size)
  }

  var least = in_every_trial(impossible)
  for node, costs in so_far { least = cheaper(least, costs, in_every_trial(to_go[node])) }
  least
}
