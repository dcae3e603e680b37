// Answers many questions about the same slots, for far less than a search each.
//
// It goes through the slots as the search does, but keeps every choice and not just the cheapest.
// That gives a graph with a layer for each slot, whose routes are all the ways to place them.
// Costs have to be small, since a total of `impossible` counts as no way at all.
part proofs/survey

import ./days { Day }
import ./rooms { RoomId, room_count }
import ./routes { Layer, Link, Prices, Routes, TrialPrices, Trials, impossible }
import ./search { FreeFrom, Slot, all_free }

// The slots are in order of arrival.
pub type Survey { pub readonly slots: List<Slot>, routes: Routes }
  claim is_graph_of(@routes.layers, @slots) and are_all_prices_of(@routes.prices, @slots)

pub spec fn is_affordable(slots: [Slot], budget: Int) -> Bool {
  any chosen: List<RoomId> {
    search.is_placement(slots, chosen) and search.cost_of(slots, chosen) <= budget
  }
}

// The same slots, but that those with any of these nights can't have this room.
pub spec fn barred(slots: [Slot], room: RoomId, arrival: Day, departure: Day) -> List<Slot> {
  slots.map(slot => if overlaps(slot, arrival, departure) {
    without_room(slot, room)
  } else {
    slot
  })
}

spec fn without_room(slot: Slot, room: RoomId) -> Slot {
  var costs = slot.costs
  costs[room] = none
  Slot { ..slot, costs }
}

fn overlaps(slot: Slot, arrival: Day, departure: Day) -> Bool {
  slot.arrival < departure and arrival < slot.departure
}

pub fn Survey.new(slots: [Slot]) -> Survey {
  claim result.is_of(slots)

  order = search.by_arrival(slots)
  sorted = order.map(index => slots[index])
  surveyed = Survey { routes: Routes(layers_for(sorted), sorted.map(prices_of)), slots: sorted }
  proof sorting_changes_no_answer(surveyed, slots, order)
  surveyed
}

// It gives the answers that these slots call for, whatever their order.
pub spec fn Survey.is_of(self, slots: [Slot]) -> Bool {
  every room in 0..room_count {
    every arrival: Day {
      every departure: Day {
        every budget in 0..impossible {
          is_affordable(barred(@slots, room, arrival, departure), budget)
            == is_affordable(barred(slots, room, arrival, departure), budget)
        }
      }
    }
  }
}

// For each room, the least cost of placing the slots so that it's empty for these nights.
pub fn Survey.costs_of_freeing(self, arrival: Day, departure: Day) -> List<Size?> {
  claim result.size == room_count
  claim every room in 0..room_count {
    if result[room] is some(cost) { cost < impossible }
  }

  claim every room in 0..room_count {
    every budget in 0..impossible {
      is_affordable(barred(@slots, room, arrival, departure), budget)
        == (result[room] is some(cost) and cost <= budget)
    }
  }

  first = @slots.find_where(slot => overlaps(slot, arrival, departure)) else 0
  end = 1 + (@slots.find_last_where(slot => overlaps(slot, arrival, departure)) else -1)
  changed = @slots[first..end].map(slot => barring_each_room(slot, arrival, departure))
  costs = @routes.cheapest_with(first, changed)
  prove every room in 0..room_count {
    every budget in 0..impossible {
      is_affordable(barred(@slots, room, arrival, departure), budget) == (costs[room] <= budget)
    }
  } by {
    spec slots = barred(@slots, room, arrival, departure)
    spec tried = slots.map(prices_of)
    prove is_narrowing(slots, @slots) and are_all_prices_of(tried, slots)
    prove @routes.is_trial(tried, first, changed, room)
  }

  costs[..room_count].map(cost => if cost < impossible { Size(cost) } else { none })
}

// Each room is barred in a trial of its own.
fn barring_each_room(slot: Slot, arrival: Day, departure: Day) -> TrialPrices {
  claim every trial in 0..room_count {
    every room in 0..room_count {
      result[room][trial]
        == if room == trial and overlaps(slot, arrival, departure) {
          impossible
        } else {
          prices_of(slot)[room]
        }
    }
  }

  var prices = routes.for_every_trial(prices_of(slot))
  if overlaps(slot, arrival, departure) {
    for room in 0..room_count { prices[room][room] = impossible }
  }

  prices
}

// Returns the positions of the slots that, loosened alone, let all the slots be placed.
pub fn enough_to_loosen(slots: [Slot], loosened: [Slot]) -> List<Size> {
  proved require is_narrowing(slots, loosened)

  claim every index in 0..slots.size {
    result.has(index) == is_affordable(slots.with_item_at(index, loosened[index]), impossible - 1)
  }

  order = search.by_arrival(slots)
  wide = order.map(index => loosened[index])
  graph = Routes(layers_for(wide), order.map(index => prices_of(slots[index])))

  var found = List<Size>()
  for at, index in order {
    invariant every done, other in order {
      found.has(other)
        == (done < at and is_affordable(slots.with_item_at(other, loosened[other]), impossible - 1))
    }

    changed = [routes.for_every_trial(prices_of(loosened[index]))]
    is_enough = graph.cheapest_with(at, changed)[0] < impossible
    prove is_enough
        == is_affordable(slots.with_item_at(index, loosened[index]), impossible - 1) by {
      spec sorted =
        order.map(other => slots.get(other) else slots[index]).with_item_at(at, loosened[index])
      spec tried = graph.prices.with_item_at(at, prices_of(loosened[index]))
      sorting_costs_nothing(
        slots.with_item_at(index, loosened[index]),
        order,
        sorted,
        impossible - 1,
      )
      prove is_narrowing(sorted, wide) and are_all_prices_of(tried, sorted)
      prove graph.is_trial(tried, at, changed, 0)
    }

    if is_enough { found.push(index) }
  }

  found
}

fn prices_of(slot: Slot) -> Prices {
  claim never panics
  claim are_prices_of(result, slot)

  var prices: Prices = [impossible; room_count]
  for room, cost in slot.costs { prices[room] = i32(min(cost else impossible, impossible)) }
  prices
}

// A node is a state of the rooms when the next slot arrives.
fn layers_for(slots: [Slot]) -> List<Layer> {
  proved require search.is_in_order(slots)

  claim is_graph_of(result, slots)

  var layers = List<Layer>(), states: List<FreeFrom> = [all_free]
  spec var all_states: List<List<FreeFrom>> = [states]
  for at, slot in slots {
    invariant layers.size == at
      and are_layers(layers, all_states, slots)
      and all_states[at] == states

    (layer, next) = layer_for(states, slot, slots.get(at + 1)?.arrival else slot.arrival)
    layers.push(layer)
    states = next
    spec all_states = all_states + [states]
  }

  proof layers_make_a_graph(layers, all_states, slots)
  layers
}

// Returns the slot's layer, and the states that it leads to.
simd fn layer_for(states: [FreeFrom], slot: Slot, next_arrival: Day) -> (Layer, List<FreeFrom>) {
  claim is_layer(result.0, states, result.1, slot, next_arrival)

  var links = List<Link>(), nodes = Map<FreeFrom, ()>()
  links.reserve(states.size)
  nodes.reserve(states.size)
  for from, free_from in states {
    for room in 0..room_count {
      invariant every link in links { is_link(link, states, nodes.keys(), slot, next_arrival) }
      invariant every done in 0..from { has_links(links, done, states[done], slot, room_count) }

      if free_from[room] > slot.arrival or slot.costs[room] is none { continue }
      to = nodes.position_or_insert(state_after(free_from, slot, room, next_arrival), ())

      // A layer's states are the same seven days in different orders, so there are at most 5,040.
      links.push(Link { from: u16(from), room: u8(room), to: u16(to) })
    }
  }

  (Layer { links, nodes_before: states.size, nodes_after: nodes.size }, nodes.keys())
}

fn state_after(free_from: FreeFrom, slot: Slot, room: RoomId, next_arrival: Day) -> FreeFrom {
  claim never panics
  claim every id in 0..room_count {
    result[id] == max(if id == room { slot.departure } else { free_from[id] }, next_arrival)
  }

  var next = free_from
  for id, day in free_from {
    next[id] = max(if i32(id) == i32(room) { i32(slot.departure) } else { day }, i32(next_arrival))
  }

  next
}
