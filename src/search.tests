import random

fn slot(arrival: Day, departure: Day, allowed: [(RoomId, Size)]) -> Slot {
  var costs: [Size?; room_count] = [none; room_count]
  for (room, cost) in allowed { costs[room] = cost }
  Slot { arrival, departure, costs }
}

test "an early slot gives up its cheapest room for a later one" {
  slots = [slot(3, 6, [(0, 0), (1, 5)]), slot(1, 4, [(0, 0), (1, 1)]), slot(6, 7, [(0, 0)])]
  expect cheapest_rooms(slots) == [0, 1, 0]
}

test "it says on which day it gets stuck" {
  expect cheapest_rooms([slot(1, 4, [(2, 0)]), slot(3, 5, [(2, 0)])]) fails Stuck { day: 3 }
}

expect cheapest_rooms([]).is_empty()

// The cost of giving these rooms to the first slots, or none if that isn't allowed.
fn total_cost(slots: [Slot], chosen: [RoomId]) -> Int? {
  var total = 0
  for i, room in chosen {
    total += try slots[i].costs[room]
    for night in slots[i].arrival..slots[i].departure {
      for j in 0..i {
        if chosen[j] == room and slots[j].arrival <= night < slots[j].departure { return none }
      }
    }
  }

  total
}

fn cheapest_by_trying_all(slots: [Slot], chosen: List<RoomId>) -> Int? {
  cost = try total_cost(slots, chosen)
  if chosen.size == slots.size { return cost }
  all_rooms: List<RoomId> = [0, 1, 2, 3, 4, 5, 6]
  all_rooms.filter_map(room => cheapest_by_trying_all(slots, chosen + [room])).min()
}

test "it agrees with trying every room for every slot" (seed: u64) {
  var rng = random.new(seed)
  slots = List.filled_by(1 + rng.below(8), _ => {
    arrival = rng.below(8) - 4
    allowed: List<(RoomId, Size)> = List.filled_by(3, _ => (rng.below(4) * 2, rng.below(4)))
    slot(arrival, arrival + 1 + rng.below(4), allowed)
  })

  if cheapest_by_trying_all(slots, []) is some(cost) {
    expect total_cost(slots, cheapest_rooms(slots)) == cost
  } else {
    expect cheapest_rooms(slots) fails Stuck { .. }
  }
}
