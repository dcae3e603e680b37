// Answers many questions about the same slots, for far less than a search each.
//
// It goes through the slots as the search does, but keeps every choice and not just the cheapest.
// That gives a graph with a layer for each slot, whose routes are all the ways to place them.
// Costs have to be small, since a total of `impossible` counts as no way at all.
import ./days { Day }
import ./rooms { RoomId, room_count }
import ./routes { Layer, Link, Prices, Routes, impossible }
import ./search { FreeFrom, Slot }

// The slots are in order of arrival.
pub type Survey { slots: List<Slot>, routes: Routes }

pub fn Survey.new(slots: [Slot]) -> Survey {
  sorted = search.by_arrival(slots).map(index => slots[index])
  Survey { routes: Routes(layers_for(sorted), sorted.map(prices_of)), slots: sorted }
}

// For each room, the least cost of placing the slots so that it's empty for these nights.
pub fn Survey.costs_of_freeing(self, arrival: Day, departure: Day) -> List<Int?> {
  end = @slots.find_where(slot => slot.arrival >= departure) else @slots.size
  first = @slots[..end].find_where(slot => slot.departure > arrival) else end

  // Each room is barred in a trial of its own.
  changed = @slots[first..end].map(slot => {
    var prices = routes.for_every_trial(prices_of(slot))
    if slot.departure > arrival {
      for room in 0..room_count { prices[room][room] = impossible }
    }

    prices
  })

  costs = @routes.cheapest_with(first, changed)
  costs[..room_count].map(cost => if cost < impossible { Int(cost) } else { none })
}

// `loosened` has the same slots, each with at least the rooms that it has in `slots`. Returns the
// positions of those that, loosened alone, let all the slots be placed.
pub fn enough_to_loosen(slots: [Slot], loosened: [Slot]) -> List<Size> {
  order = search.by_arrival(slots)
  layers = layers_for(order.map(index => loosened[index]))
  graph = Routes(layers, order.map(index => prices_of(slots[index])))

  var found = List<Size>()
  for at, index in order {
    prices = routes.for_every_trial(prices_of(loosened[index]))
    if graph.cheapest_with(at, [prices])[0] < impossible { found.push(index) }
  }

  found
}

fn prices_of(slot: Slot) -> Prices {
  var prices: Prices = [impossible; room_count]
  for room, cost in slot.costs { prices[room] = i32(cost else impossible) }
  prices
}

// A node is a state of the rooms when the next slot arrives.
fn layers_for(slots: [Slot]) -> List<Layer> {
  var layers = List<Layer>(), states: List<FreeFrom> = [[Int.min_value(); room_count]]
  for at, slot in slots {
    (layer, next) = layer_for(states, slot, slots.get(at + 1)?.arrival else slot.arrival)
    layers.push(layer)
    states = next
  }

  layers
}

// Returns the slot's layer, and the states that it leads to.
fn layer_for(states: [FreeFrom], slot: Slot, next_arrival: Day) -> (Layer, List<FreeFrom>) {
  var links = List<Link>(), nodes = Map<FreeFrom, u16>()
  for from, free_from in states {
    for room in 0..room_count {
      if free_from[room] > slot.arrival or slot.costs[room] is none { continue }
      var next = free_from
      next[room] = slot.departure
      for edit day in next { day = max(day, next_arrival) }

      // A layer's states are the same seven days in different orders, so there are at most 5,040.
      to = nodes.get_or_insert(next, u16(nodes.size))
      links.push(Link { from: u16(from), room: u8(room), to })
    }
  }

  (Layer { links, nodes_before: states.size, nodes_after: nodes.size }, nodes.keys())
}
