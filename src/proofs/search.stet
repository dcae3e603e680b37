// Why the search is right. Each way that it keeps is real: it places the slots so far, at the cost
// that's recorded. And for any rival placement, one of those ways keeps up with it: it has cost no
// more so far, and leaves open every room that the rival goes on to use.
part of search

pub spec fn is_in_order(slots: [Slot]) -> Bool {
  every j in 0..slots.size {
    every i in 0..j { slots[i].arrival <= slots[j].arrival }
  }
}

// It has each position below `size` once.
pub spec fn is_ordering(order: [Int], size: Int) -> Bool {
  order.size == size
    and is_permutation(order, range_list(0, size))
    and (every index in 0..size { order.has(index) })
    and every j, index in order {
      0 <= index < size and every i in 0..j { order[i] != index }
    }
}

pub spec fn reordered(chosen: [RoomId], order: [Int]) -> List<RoomId> {
  order.map(index => chosen.get(index) else 0)
}

pub proof fn order_is_ignored(
  slots: [Slot],
  chosen: [RoomId],
  order: [Int],
  sorted: [Slot],
  found: [RoomId],
) {
  require is_ordering(order, slots.size)
  require chosen.size == slots.size, sorted.size == slots.size, found.size == slots.size
  require every step, index in order {
    sorted[step] == slots[index] and found[step] == chosen[index]
  }

  claim is_placement(sorted, found) == is_placement(slots, chosen)
  claim cost_of(sorted, found) == cost_of(slots, chosen)

  permutation_sum(order, range_list(0, slots.size), i => cost_at(slots, chosen, i))
}

spec fn can_take(free_from: FreeFrom, slot: Slot, room: RoomId) -> Bool {
  free_from[room] <= slot.arrival and slot.costs[room] is not none
}

spec fn is_extension(
  next: FreeFrom,
  cost: Int,
  choice: Choice,
  ways: [(FreeFrom, Size)],
  slot: Slot,
) -> Bool {
  (free_from, cost_so_far) = ways.get(choice.follows) else return false
  can_take(free_from, slot, choice.room)
    and next == after_taking(free_from, slot, choice.room)
    and cost == cost_so_far + (slot.costs[choice.room] else 0)
}

// Whichever of the first rooms the slot takes after this way, the map has something as good.
spec fn has_tried(
  extended: Map<FreeFrom, Way>,
  way: (FreeFrom, Size),
  slot: Slot,
  tried: Int,
) -> Bool {
  every room in 0..room_count {
    if room < tried and can_take(way.0, slot, room) {
      extended.get(after_taking(way.0, slot, room)) is some(best)
        and best.cost <= way.1 + (slot.costs[room] else 0)
    }
  }
}

spec fn has_only_extensions(
  next_ways: [(FreeFrom, Size)],
  next_choices: [Choice],
  ways: [(FreeFrom, Size)],
  slot: Slot,
) -> Bool {
  next_choices.size == next_ways.size
    and every at, next in next_ways { is_extension(next.0, next.1, next_choices[at], ways, slot) }
}

spec fn has_every_extension(
  next_ways: [(FreeFrom, Size)],
  ways: [(FreeFrom, Size)],
  slot: Slot,
) -> Bool {
  every way in ways {
    every room in 0..room_count {
      if can_take(way.0, slot, room) {
        any next in next_ways {
          next.0 == after_taking(way.0, slot, room) and next.1 <= way.1 + (slot.costs[room] else 0)
        }
      }
    }
  }
}

spec fn path_to(choices: [List<Choice>], at: Int) -> [RoomId] {
  last = choices.last() else return []
  choice = last.get(at) else return []
  path_to(choices[..choices.size - 1], choice.follows) + [choice.room]
}

spec fn is_real(way: (FreeFrom, Size), slots: [Slot], chosen: [RoomId]) -> Bool {
  is_placement(slots, chosen)
    and way.1 == cost_of(slots, chosen)
    and every i, slot in slots { slot.departure <= way.0[chosen[i]] }
}

spec fn are_real(ways: [(FreeFrom, Size)], slots: [Slot], choices: [List<Choice>]) -> Bool {
  choices.size <= slots.size
    and every at, way in ways { is_real(way, slots[..choices.size], path_to(choices, at)) }
}

proof fn one_more_is_real(
  way: (FreeFrom, Size),
  slots: [Slot],
  done: Int,
  chosen: [RoomId],
  room: RoomId,
  next: (FreeFrom, Size),
) {
  require 0 <= done < slots.size,
    is_real(way, slots[..done], chosen),
    can_take(way.0, slots[done], room)
  require next.0 == after_taking(way.0, slots[done], room),
    next.1 == way.1 + (slots[done].costs[room] else 0)

  claim is_real(next, slots[..done + 1], chosen + [room])
}

proof fn still_real(
  ways: [(FreeFrom, Size)],
  slots: [Slot],
  choices: [List<Choice>],
  next_ways: [(FreeFrom, Size)],
  next_choices: List<Choice>,
) {
  require choices.size < slots.size, are_real(ways, slots, choices)
  require has_only_extensions(next_ways, next_choices, ways, slots[choices.size])

  claim are_real(next_ways, slots, choices + [next_choices])

  prove every at in 0..next_ways.size {
    is_real(next_ways[at], slots[..choices.size + 1], path_to(choices + [next_choices], at))
  } by {
    spec choice = next_choices[at]
    spec path = path_to(choices, choice.follows)
    one_more_is_real(ways[choice.follows], slots, choices.size, path, choice.room, next_ways[at])
  }
}

spec fn is_no_worse(way: (FreeFrom, Size), slots: [Slot], rival: [RoomId], done: Int) -> Bool {
  0 <= done <= slots.size
    and rival.size == slots.size
    and way.1 <= range_list(0, done).sum(i => cost_at(slots, rival, i))
    and every i in done..slots.size { way.0[rival[i]] <= slots[i].arrival }
}

spec fn keeps_up_with(ways: [(FreeFrom, Size)], slots: [Slot], rival: [RoomId], done: Int) -> Bool {
  any way in ways { is_no_worse(way, slots, rival, done) }
}

proof fn still_keeps_up(
  ways: [(FreeFrom, Size)],
  slots: [Slot],
  rival: [RoomId],
  done: Int,
  next_ways: [(FreeFrom, Size)],
) {
  require 0 <= done < slots.size, is_in_order(slots), is_placement(slots, rival)
  require keeps_up_with(ways, slots, rival, done), has_every_extension(next_ways, ways, slots[done])

  claim keeps_up_with(next_ways, slots, rival, done + 1)
}
