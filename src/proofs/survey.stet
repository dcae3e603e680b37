// Why the graph's routes are just the placements. A placement can be followed from state to state,
// and a route gives each slot a room that's free.
part of survey

// The slots have the same nights as `wide`, and no room that those don't.
pub spec fn is_narrowing(slots: [Slot], wide: [Slot]) -> Bool {
  slots.size == wide.size and every i, slot in slots {
    slot.arrival == wide[i].arrival
      and slot.departure == wide[i].departure
      and every room in 0..room_count {
        slot.costs[room] is none or wide[i].costs[room] is not none
      }
  }
}

spec fn are_prices_of(prices: Prices, slot: Slot) -> Bool {
  every room in 0..room_count {
    prices[room] == min(slot.costs[room] else impossible, impossible)
  }
}

spec fn are_all_prices_of(prices: [Prices], slots: [Slot]) -> Bool {
  prices.size == slots.size and every i, slot in slots { are_prices_of(prices[i], slot) }
}

// However the slots are narrowed or priced, their routes cost what their placements do.
spec fn is_graph_of(layers: [Layer], wide: [Slot]) -> Bool {
  layers.size == wide.size and every slots: List<Slot> {
    every prices: List<Prices> {
      every budget in 0..impossible {
        if is_narrowing(slots, wide) and are_all_prices_of(prices, slots) {
          routes.can_finish(layers, prices, 0, 0, budget) == is_affordable(slots, budget)
        }
      }
    }
  }
}

spec fn is_link(
  link: Link,
  states: [FreeFrom],
  next: [FreeFrom],
  slot: Slot,
  next_arrival: Day,
) -> Bool {
  link.from < states.size
    and link.to < next.size
    and link.room < room_count
    and states[link.from][link.room] <= slot.arrival
    and next[link.to] == state_after(states[link.from], slot, link.room, next_arrival)
}

// There's a link for each of the first rooms that the slot can take from this state.
spec fn has_links(links: [Link], from: Int, state: FreeFrom, slot: Slot, tried: Int) -> Bool {
  every room in 0..room_count {
    if room < tried and state[room] <= slot.arrival and slot.costs[room] is not none {
      any link in links { link.from == from and link.room == room }
    }
  }
}

spec fn is_layer(
  layer: Layer,
  states: [FreeFrom],
  next: [FreeFrom],
  slot: Slot,
  next_arrival: Day,
) -> Bool {
  (every link in layer.links { is_link(link, states, next, slot, next_arrival) })
    and every from, state in states { has_links(layer.links, from, state, slot, room_count) }
}

spec fn are_layers(layers: [Layer], states: [List<FreeFrom>], slots: [Slot]) -> Bool {
  layers.size <= slots.size
    and states.size == layers.size + 1
    and states[0] == [all_free]
    and every at, layer in layers {
      is_layer(
        layer,
        states[at],
        states[at + 1],
        slots[at],
        slots.get(at + 1)?.arrival else slots[at].arrival,
      )
    }
}

spec fn are_complete(
  layers: [Layer],
  states: [List<FreeFrom>],
  slots: [Slot],
  prices: [Prices],
) -> Bool {
  layers.size == slots.size
    and slots.size <= 1 << 48
    and search.is_in_order(slots)
    and are_layers(layers, states, slots)
    and are_all_prices_of(prices, slots)
}

proof fn placement_has_route(
  layers: [Layer],
  states: [List<FreeFrom>],
  slots: [Slot],
  prices: [Prices],
  rival: [RoomId],
  at: Int,
  node: Int,
  budget: Int,
) {
  require are_complete(layers, states, slots, prices), search.is_placement(slots, rival)
  require 0 <= at <= rival.size, 0 <= node < states[at].size
  require every i in at..rival.size { states[at][node][rival[i]] <= slots[i].arrival }

  require range_list(at, rival.size).sum(i => search.cost_at(slots, rival, i)) <= budget
  decreases rival.size - at

  claim routes.can_finish(layers, prices, at, node, budget)

  if at < rival.size {
    prove has_links(layers[at].links, node, states[at][node], slots[at], room_count)
    if layers[at].links.first_where(link => link.from == node and link.room == rival[at])
        is some(link) {
      placement_has_route(
        layers,
        states,
        slots,
        prices,
        rival,
        at + 1,
        link.to,
        budget - prices[at][link.room],
      )
    }
  }
}

proof fn route_has_placement(
  layers: [Layer],
  states: [List<FreeFrom>],
  slots: [Slot],
  prices: [Prices],
  chosen: [RoomId],
  node: Int,
  left: Int,
  budget: Int,
) {
  require are_complete(layers, states, slots, prices),
    chosen.size <= slots.size,
    0 <= node < states[chosen.size].size
  require search.is_placement(slots[..chosen.size], chosen)
  require every i, room in chosen { slots[i].departure <= states[chosen.size][node][room] }

  require routes.can_finish(layers, prices, chosen.size, node, left), left < impossible
  require search.cost_of(slots[..chosen.size], chosen) + left == budget
  decreases slots.size - chosen.size

  claim is_affordable(slots, budget)

  spec at = chosen.size
  if at < slots.size {
    spec next = layers[at].links.first_where(
      link => link.from == node
        and routes.can_finish(
          layers,
          prices,
          at + 1,
          link.to,
          left - routes.price_of(link, prices[at]),
        )
    )
    if next is some(link) {
      route_has_placement(
        layers,
        states,
        slots,
        prices,
        chosen + [link.room],
        link.to,
        left - routes.price_of(link, prices[at]),
        budget,
      )
    }
  }
}

proof fn routes_are_placements(
  layers: [Layer],
  states: [List<FreeFrom>],
  slots: [Slot],
  prices: [Prices],
  budget: Int,
) {
  require are_complete(layers, states, slots, prices), budget < impossible

  claim routes.can_finish(layers, prices, 0, 0, budget) == is_affordable(slots, budget)

  if routes.can_finish(layers, prices, 0, 0, budget) {
    route_has_placement(layers, states, slots, prices, [], 0, budget, budget)
  }

  prove every rival: List<RoomId> {
    if search.is_placement(slots, rival) and search.cost_of(slots, rival) <= budget {
      routes.can_finish(layers, prices, 0, 0, budget)
    }
  } by {
    placement_has_route(layers, states, slots, prices, rival, 0, 0, budget)
  }
}

proof fn layers_make_a_graph(layers: [Layer], states: [List<FreeFrom>], wide: [Slot]) {
  require layers.size == wide.size, search.is_in_order(wide), are_layers(layers, states, wide)

  claim is_graph_of(layers, wide)

  prove every slots: List<Slot> {
    every prices: List<Prices> {
      every budget in 0..impossible {
        if is_narrowing(slots, wide) and are_all_prices_of(prices, slots) {
          routes.can_finish(layers, prices, 0, 0, budget) == is_affordable(slots, budget)
        }
      }
    }
  } by {
    routes_are_placements(layers, states, slots, prices, budget)
  }
}

proof fn sorting_costs_nothing(slots: [Slot], order: [Int], sorted: [Slot], budget: Int) {
  require search.is_ordering(order, slots.size), sorted.size == slots.size
  require every step, index in order { sorted[step] == slots[index] }

  claim is_affordable(sorted, budget) == is_affordable(slots, budget)

  prove every chosen: List<RoomId> {
    if search.is_placement(slots, chosen) and search.cost_of(slots, chosen) <= budget {
      is_affordable(sorted, budget)
    }
  } by {
    search.order_is_ignored(slots, chosen, order, sorted, search.reordered(chosen, order))
  }

  spec steps = range_list(0, slots.size).map(index => order.find(index) else 0)
  prove every found: List<RoomId> {
    if search.is_placement(sorted, found) and search.cost_of(sorted, found) <= budget {
      is_affordable(slots, budget)
    }
  } by {
    search.order_is_ignored(slots, search.reordered(found, steps), order, sorted, found)
  }
}

proof fn sorting_changes_no_answer(surveyed: Survey, slots: [Slot], order: [Int]) {
  require search.is_ordering(order, slots.size), surveyed.slots.size == slots.size
  require every step, index in order { surveyed.slots[step] == slots[index] }

  claim surveyed.is_of(slots)

  prove every room in 0..room_count {
    every arrival: Day {
      every departure: Day {
        every budget in 0..impossible {
          is_affordable(barred(surveyed.slots, room, arrival, departure), budget)
            == is_affordable(barred(slots, room, arrival, departure), budget)
        }
      }
    }
  } by {
    sorting_costs_nothing(
      barred(slots, room, arrival, departure),
      order,
      barred(surveyed.slots, room, arrival, departure),
      budget,
    )
  }
}
