// Finds the cheapest way to give each of some date ranges a room of its own.
//
// It goes through the ranges in order of arrival. All that a later range needs to know about the
// earlier ones is the day on which each room comes free, so of the ways that agree on those days it
// keeps only the cheapest. Seven rooms allow at most 7! = 5,040 such ways at a time, so the search
// can be exhaustive and still take time in proportion to the number of ranges.
import ./days { Day }
import ./rooms { RoomId, room_count }

// A range of nights, with the cost of each room for it, or none for a room that it can't have.
pub data Slot { arrival: Day, departure: Day, costs: [Size?; room_count] }

// The slots that arrive on or before this day can't all have a room.
pub data Stuck { day: Day }

// The day from which each room is free.
type FreeFrom = [Int; room_count]

// One slot's room, and which of the previous slot's choices it follows.
type Choice { room: RoomId, follows: Size }
type Way { cost: Size, choice: Choice }

// Returns each slot's room.
pub fn cheapest_rooms(slots: [Slot]) -> List<RoomId> {
  var order = List.filled_by(slots.size, index => index)
  order.sort_by(index => slots[index].arrival)

  var ways: List<(FreeFrom, Size)> = [([Int.min_value(); room_count], 0)]
  var choices = List<List<Choice>>()
  for index in order {
    extended = extend(ways, slots[index])
    if extended.is_empty() { fail Stuck { day: slots[index].arrival } }
    choices.push(extended.map((_, way) => way.choice))
    ways = extended.map((free_from, way) => (free_from, way.cost))
  }

  var chosen = List<RoomId>.filled(slots.size, 0)
  var at = ways.find_min_by(((_, cost)) => cost) else panic("a search that isn't stuck has a way")
  for step, index in reverse order {
    chosen[index] = choices[step][at].room
    at = choices[step][at].follows
  }

  chosen
}

// Returns the cheapest way to reach each state of the rooms by adding this slot.
fn extend(ways: [(FreeFrom, Size)], slot: Slot) -> Map<FreeFrom, Way> {
  var extended = Map<FreeFrom, Way>()
  for follows, (free_from, cost_so_far) in ways {
    for room in 0..room_count {
      if free_from[room] > slot.arrival { continue }
      cost = cost_so_far + (slot.costs[room] else continue)

      // It no longer matters how long a free room has been free, and forgetting that merges ways.
      var next = free_from
      for edit day in next { day = max(day, slot.arrival) }
      next[room] = slot.departure

      way = Way { cost, choice: Choice { room, follows } }
      edit best = extended.get_or_insert(next, way)
      if cost < best.cost { best = way }
    }
  }

  extended
}
