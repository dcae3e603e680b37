// Finds the cheapest way to give each of some date ranges a room of its own.
//
// It goes through the ranges in order of arrival. All that a later range needs to know about the
// earlier ones is the day on which each room comes free, so of the ways that agree on those days it
// keeps only the cheapest. Seven rooms allow at most 7! = 5,040 such ways at a time, so the search
// can be exhaustive and still take time in proportion to the number of ranges.
part proofs/search

import ./days { Day }
import ./rooms { RoomId, room_count }

// A range of nights, with the cost of each room for it, or none for a room that it can't have.
pub data Slot { arrival: Day, departure: Day, costs: [Size?; room_count] } where arrival < departure

// The slots that arrive on or before this day can't all have a room.
pub data Stuck { day: Day }

// The day from which each room is free. Most of a search goes into looking these up, which is
// quickest if they fill a vector register, so there's an eighth day that no room uses.
pub type FreeFrom = [i32; room_count + 1]

pub const all_free: FreeFrom = [i32.min_value(); room_count + 1]

// One slot's room, and which of the previous slot's choices it follows.
type Choice { room: RoomId, follows: Size }
type Way { cost: Size, choice: Choice }

// Each slot has a room that it may have, and no two share one on any night.
pub spec fn is_placement(slots: [Slot], chosen: [RoomId]) -> Bool {
  chosen.size == slots.size and every i, slot in slots {
    slot.costs[chosen[i]] is not none and every j, other in slots {
      i == j
        or chosen[i] != chosen[j]
        or slot.departure <= other.arrival
        or other.departure <= slot.arrival
    }
  }
}

pub spec fn cost_at(slots: [Slot], chosen: [RoomId], i: Int) -> Int {
  if 0 <= i < min(slots.size, chosen.size) { slots[i].costs[chosen[i]] else 0 } else { 0 }
}

pub spec fn cost_of(slots: [Slot], chosen: [RoomId]) -> Int {
  range_list(0, slots.size).sum(i => cost_at(slots, chosen, i))
}

// Returns each slot's room.
pub fn cheapest_rooms(slots: [Slot]) -> List<RoomId> {
  // It finds a placement whenever there is one, and no other costs less.
  claim if succeeds { is_placement(slots, result) }
  claim every rival: List<RoomId> {
    if is_placement(slots, rival) { succeeds and cost_of(slots, result) <= cost_of(slots, rival) }
  }

  order = by_arrival(slots)
  sorted = order.map(index => slots[index])
  prove every rival: List<RoomId> {
    if is_placement(slots, rival) {
      is_placement(sorted, reordered(rival, order))
        and cost_of(sorted, reordered(rival, order)) == cost_of(slots, rival)
    }
  } by {
    order_is_ignored(slots, rival, order, sorted, reordered(rival, order))
  }

  found = cheapest_in_order(sorted)
  var chosen = List<RoomId>.filled(slots.size, 0)
  for step, index in order {
    invariant chosen.size == slots.size
      and every done in 0..step { chosen[order[done]] == found[done] }

    chosen[index] = found[step]
  }

  proof order_is_ignored(slots, chosen, order, sorted, found)
  chosen
}

// The slots' positions, in order of arrival.
pub fn by_arrival(slots: [Slot]) -> List<Int> {
  claim is_ordering(result, slots.size)
  claim every j in 0..result.size {
    every i in 0..j { slots[result[i]].arrival <= slots[result[j]].arrival }
  }

  var order = List.filled_by(slots.size, index => index)
  order.sort_by(index => slots[index].arrival)
  order
}

fn cheapest_in_order(slots: [Slot]) -> List<RoomId> {
  proved require is_in_order(slots)

  claim if succeeds { is_placement(slots, result) }
  claim every rival: List<RoomId> {
    if is_placement(slots, rival) { succeeds and cost_of(slots, result) <= cost_of(slots, rival) }
  }

  var ways: List<(FreeFrom, Size)> = [(all_free, 0)]
  var choices = List<List<Choice>>()
  for done, slot in slots {
    // Every way that's kept can really be followed, and no placement does better than all of them.
    invariant choices.size == done and are_real(ways, slots, choices)
    invariant every rival: List<RoomId> {
      if is_placement(slots, rival) { keeps_up_with(ways, slots, rival, done) }
    }

    extended = extend(ways, slot)
    next_choices = extended.map((_, way) => way.choice)
    next_ways = extended.map((free_from, way) => (free_from, way.cost))
    prove has_every_extension(next_ways, ways, slot)
    proof still_real(ways, slots, choices, next_ways, next_choices)
    prove every rival: List<RoomId> {
      if is_placement(slots, rival) { keeps_up_with(next_ways, slots, rival, done + 1) }
    } by {
      still_keeps_up(ways, slots, rival, done, next_ways)
    }

    if extended.is_empty() { fail Stuck { day: slot.arrival } }
    choices.push(next_choices)
    ways = next_ways
  }

  best = ways.find_min_by(((_, cost)) => cost) else panic("a search that isn't stuck has a way")
  trace_back(choices, best)
}

// The rooms that were chosen on the way to one of the last slot's choices.
fn trace_back(choices: [List<Choice>], last: Size) -> List<RoomId> {
  claim result == path_to(choices, last)

  var chosen = List<RoomId>.filled(choices.size, 0), at = last
  for step in reverse 0..choices.size {
    invariant path_to(choices, last) == path_to(choices[..step], at) + chosen[step..]

    chosen[step] = choices[step][at].room
    at = choices[step][at].follows
  }

  chosen
}

// The state of the rooms once the slot has been given one.
fn after_taking(free_from: FreeFrom, slot: Slot, room: RoomId) -> FreeFrom {
  claim never panics
  claim every id in 0..room_count {
    result[id] == if id == room { slot.departure } else { max(free_from[id], slot.arrival) }
  }

  // It no longer matters how long a free room has been free, and forgetting that merges ways.
  var next = free_from
  for id, day in free_from {
    next[id] = if i32(id) == i32(room) { i32(slot.departure) } else { max(day, i32(slot.arrival)) }
  }

  next
}

// Returns the cheapest way to reach each state of the rooms by adding this slot.
simd fn extend(ways: [(FreeFrom, Size)], slot: Slot) -> Map<FreeFrom, Way> {
  claim every next, way in result { is_extension(next, way.cost, way.choice, ways, slot) }
  claim every way in ways { has_tried(result, way, slot, room_count) }

  var extended = Map<FreeFrom, Way>()
  extended.reserve(ways.size)
  for follows, (free_from, cost_so_far) in ways {
    for room in 0..room_count {
      invariant every at in 0..follows { has_tried(extended, ways[at], slot, room_count) }
      invariant has_tried(extended, ways[follows], slot, room)

      if free_from[room] > slot.arrival { continue }
      cost = cost_so_far + (slot.costs[room] else continue)
      way = Way { cost, choice: Choice { room, follows } }
      edit best = extended.get_or_insert(after_taking(free_from, slot, room), way)
      if cost < best.cost { best = way }
    }
  }

  extended
}
