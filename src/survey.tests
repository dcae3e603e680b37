import random

// Four rooms are enough, and keep the slots in each other's way.
fn random_slots(edit rng: random.Rng) -> List<Slot> {
  List.filled_by(rng.below(14), _ => {
    var costs: [Size?; room_count] = [none; room_count]
    for _ in 0..4 { costs[rng.below(4) * 2] = rng.below(4) }
    arrival = rng.below(16) - 4
    Slot { arrival, departure: arrival + 1 + rng.below([3, 3, 12][rng.below(3)]), costs }
  })
}

fn cost_by_search(slots: [Slot]) -> Int? {
  chosen = search.cheapest_rooms(slots) catch _ { return none }
  var total = 0
  for index, slot in slots { total += try slot.costs[chosen[index]] }
  total
}

expect Survey([]).costs_of_freeing(1, 2)[0] == 0

test "freeing a room costs what a search finds with one more slot in that room" (seed: u64) {
  var rng = random.new(seed)
  slots = random_slots(edit rng)
  surveyed = Survey(slots)
  for _ in 0..20 {
    (room, arrival) = (rng.below(room_count), rng.below(24) - 8)
    var added = Slot { arrival, departure: arrival + 1 + rng.below(8), costs: [none; room_count] }
    added.costs[room] = 0
    expect surveyed.costs_of_freeing(arrival, added.departure)[room]
      == cost_by_search(slots + [added])
  }
}
