// Why the costs that are kept before and after some layers give the cheapest route through them.
part of routes

spec fn in_trial(costs: [Trials], trial: Int) -> List<Cost> {
  costs.map(trials => trials.get(trial) else impossible)
}

spec fn are_trial_prices(prices: Prices, tried: TrialPrices, trial: Int) -> Bool {
  0 <= trial < trial_count and every room in 0..room_count { tried[room][trial] == prices[room] }
}

pub spec fn price_of(link: Link, prices: Prices) -> Int { prices.get(link.room) else impossible }

// Each node after the layer has the cost of its cheapest link.
spec fn is_forward(links: [Link], prices: Prices, before: [Cost], after: [Cost]) -> Bool {
  (every link in links {
    link.from < before.size
      and link.to < after.size
      and after[link.to] <= before[link.from] + price_of(link, prices)
  })
    and every node, cost in after {
      cost == impossible or any link in links {
        link.to == node
          and link.from < before.size
          and cost == before[link.from] + price_of(link, prices)
      }
    }
}

spec fn is_backward(layer: Layer, prices: Prices, before: [Cost], after: [Cost]) -> Bool {
  (every link in layer.links {
    link.from < before.size
      and link.to < after.size
      and before[link.from] <= after[link.to] + price_of(link, prices)
  })
    and every node, cost in before {
      cost == impossible or any link in layer.links {
        link.from == node
          and link.to < after.size
          and cost == after[link.to] + price_of(link, prices)
      }
    }
}

spec fn is_so_far(so_far: [List<Cost>], layers: [Layer], prices: [Prices], end: Int) -> Bool {
  0 <= end < so_far.size
    and end <= layers.size
    and prices.size == layers.size
    and so_far[0] == [0]
    and every at in 0..end {
      is_forward(layers[at].links, prices[at], so_far[at], so_far[at + 1])
    }
}

spec fn is_to_go(to_go: [List<Cost>], layers: [Layer], prices: [Prices], first: Int) -> Bool {
  0 <= first <= layers.size
    and to_go.size == layers.size + 1
    and prices.size == layers.size
    and (every cost in to_go[layers.size] { cost == 0 })
    and every at in first..layers.size {
      is_backward(layers[at], prices[at], to_go[at], to_go[at + 1])
    }
}

// The budget covers the cost of reaching one of the nodes before this layer, and the rest too.
spec fn can_go_on(layers: [Layer], prices: [Prices], at: Int, costs: [Cost], budget: Int) -> Bool {
  any node in 0..costs.size { can_finish(layers, prices, at, node, budget - costs[node]) }
}

proof fn more_is_enough(
  layers: [Layer],
  prices: [Prices],
  at: Int,
  node: Int,
  budget: Int,
  more: Int,
) {
  require can_finish(layers, prices, at, node, budget), budget <= more
  decreases layers.size - at

  claim can_finish(layers, prices, at, node, more)

  if 0 <= at < min(layers.size, prices.size)
      and layers[at].links.first_where(
        link => link.from == node
          and can_finish(layers, prices, at + 1, link.to, budget - price_of(link, prices[at]))
      ) is some(link) {
    spec price = price_of(link, prices[at])
    more_is_enough(layers, prices, at + 1, link.to, budget - price, more - price)
  }
}

proof fn forward_loses_nothing(
  layers: [Layer],
  prices: [Prices],
  at: Int,
  before: [Cost],
  after: [Cost],
  budget: Int,
) {
  require 0 <= at < layers.size, prices.size == layers.size, budget < impossible
  require is_forward(layers[at].links, prices[at], before, after)

  claim can_go_on(layers, prices, at, before, budget)
    == can_go_on(layers, prices, at + 1, after, budget)

  prove every link in layers[at].links {
    if can_finish(
      layers,
      prices,
      at + 1,
      link.to,
      budget - before[link.from] - price_of(link, prices[at]),
    ) {
      can_finish(layers, prices, at + 1, link.to, budget - after[link.to])
        and can_finish(layers, prices, at, link.from, budget - before[link.from])
    }
  } by {
    more_is_enough(
      layers,
      prices,
      at + 1,
      link.to,
      budget - before[link.from] - price_of(link, prices[at]),
      budget - after[link.to],
    )
  }
}

proof fn so_far_loses_nothing(
  so_far: [List<Cost>],
  layers: [Layer],
  prices: [Prices],
  at: Int,
  budget: Int,
) {
  require is_so_far(so_far, layers, prices, at), budget < impossible

  claim can_go_on(layers, prices, at, so_far[at], budget)
    == can_finish(layers, prices, 0, 0, budget)

  if at > 0 {
    so_far_loses_nothing(so_far, layers, prices, at - 1, budget)
    forward_loses_nothing(layers, prices, at - 1, so_far[at - 1], so_far[at], budget)
  }
}

proof fn to_go_is_least(
  to_go: [List<Cost>],
  layers: [Layer],
  prices: [Prices],
  at: Int,
  node: Int,
  budget: Int,
) {
  require is_to_go(to_go, layers, prices, at), 0 <= node < to_go[at].size, budget < impossible
  decreases layers.size - at

  claim can_finish(layers, prices, at, node, budget) == (to_go[at][node] <= budget)

  if at < layers.size {
    prove every link in layers[at].links {
      can_finish(layers, prices, at + 1, link.to, budget - price_of(link, prices[at]))
        == (to_go[at + 1][link.to] <= budget - price_of(link, prices[at]))
    } by {
      to_go_is_least(to_go, layers, prices, at + 1, link.to, budget - price_of(link, prices[at]))
    }
  }
}

// `passed` has the costs before layer `first`, and after each changed layer that's been crossed.
spec fn Routes.are_passed(
  self,
  passed: [List<Trials>],
  first: Int,
  changed: [TrialPrices],
) -> Bool {
  0 <= first < @so_far.size
    and first + changed.size <= @layers.size
    and 1 <= passed.size <= changed.size + 1
    and (every trial in 0..trial_count { in_trial(passed[0], trial) == @so_far[first] })
    and every at in 0..passed.size - 1 {
      is_forward_in_trials(@layers[first + at].links, changed[at], passed[at], passed[at + 1])
    }
}

spec fn is_forward_in_trials(
  links: [Link],
  prices: TrialPrices,
  before: [Trials],
  after: [Trials],
) -> Bool {
  every trial in 0..trial_count {
    every tried: Prices {
      if are_trial_prices(tried, prices, trial) {
        is_forward(links, tried, in_trial(before, trial), in_trial(after, trial))
      }
    }
  }
}

// It's the least total among the first `count` nodes.
spec fn is_joined(least: Int, so_far: [Cost], to_go: [Cost], count: Int) -> Bool {
  count <= min(so_far.size, to_go.size)
    and (every node in 0..count { least <= so_far[node] + to_go[node] })
    and (least == impossible or any node in 0..count { least == so_far[node] + to_go[node] })
}

proof fn passing_loses_nothing(
  graph: Routes,
  passed: [List<Trials>],
  first: Int,
  changed: [TrialPrices],
  trial: Int,
  tried: [Prices],
  budget: Int,
  count: Int,
) {
  require graph.are_passed(passed, first, changed), graph.is_trial(tried, first, changed, trial)
  require 0 <= count < passed.size, budget < impossible

  claim can_go_on(graph.layers, tried, first + count, in_trial(passed[count], trial), budget)
    == can_finish(graph.layers, tried, 0, 0, budget)

  if count == 0 {
    so_far_loses_nothing(graph.so_far, graph.layers, tried, first, budget)
  } else {
    passing_loses_nothing(graph, passed, first, changed, trial, tried, budget, count - 1)
    forward_loses_nothing(
      graph.layers,
      tried,
      first + count - 1,
      in_trial(passed[count - 1], trial),
      in_trial(passed[count], trial),
      budget,
    )
  }
}

proof fn joined_is_cheapest(
  graph: Routes,
  passed: [List<Trials>],
  first: Int,
  changed: [TrialPrices],
  least: Trials,
  trial: Int,
  tried: [Prices],
  budget: Int,
) {
  require graph.are_passed(passed, first, changed), graph.is_trial(tried, first, changed, trial)
  require passed.size == changed.size + 1, budget < impossible
  require is_joined(
    least[trial],
    in_trial(passed[changed.size], trial),
    graph.to_go[first + changed.size],
    passed[changed.size].size,
  )

  claim can_finish(graph.layers, tried, 0, 0, budget) == (least[trial] <= budget)

  spec end = first + changed.size
  spec costs = in_trial(passed[changed.size], trial)
  passing_loses_nothing(graph, passed, first, changed, trial, tried, budget, changed.size)
  prove every node in 0..costs.size {
    can_finish(graph.layers, tried, end, node, budget - costs[node])
      == (graph.to_go[end][node] <= budget - costs[node])
  } by {
    to_go_is_least(graph.to_go, graph.layers, tried, end, node, budget - costs[node])
  }
}
