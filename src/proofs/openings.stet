// Why a placement that leaves a room free for an inquiry is a chain, and costs what that moves.
part of openings

spec fn is_stay_slot(slot: Slot, rooms: Rooms, stay: Stay, today: Day) -> Bool {
  slot.arrival == stay.visit.arrival
    and slot.departure == stay.visit.departure
    and every id, room in rooms {
      if id == stay.room {
        slot.costs[id] == 0
      } else if planner.may_be_shuffled(stay, today) and room.suits(stay.visit.needs) {
        slot.costs[id] == 1
      } else {
        slot.costs[id] is none
      }
    }
}

spec fn are_stay_slots(slots: [Slot], book: Book, today: Day) -> Bool {
  slots.size == book.stays.size
    and every i, slot in slots { is_stay_slot(slot, book.rooms, book.stays[i], today) }
}

spec fn is_inquiry_slot(slot: Slot, rooms: Rooms, inquiry: Inquiry) -> Bool {
  slot.arrival == inquiry.visit.arrival
    and slot.departure == inquiry.visit.departure
    and every room in 0..room_count {
      if inquiry.may_have(rooms, room) { slot.costs[room] == 0 } else { slot.costs[room] is none }
    }
}

proof fn chain_is_placement(
  slots: [Slot],
  wanted: Slot,
  book: Book,
  inquiry: Inquiry,
  today: Day,
  others: [RoomId],
  room: RoomId,
  moves: Int,
) {
  require are_stay_slots(slots, book, today), is_inquiry_slot(wanted, book.rooms, inquiry)

  spec all = slots + [wanted]
  spec chosen = others + [room]
  claim is_chain(book, inquiry, today, chosen, moves)
    == (search.is_placement(all, chosen) and search.cost_of(all, chosen) <= moves)

  prove planner.is_solution(book, :inquiry(inquiry), none, today, chosen)
    == search.is_placement(all, chosen)
  prove if search.is_placement(all, chosen) {
    search.cost_of(all, chosen) + 1 == planner.placed_anew(book, chosen)
  }
}

proof fn chain_frees_its_room(
  slots: [Slot],
  book: Book,
  inquiry: Inquiry,
  today: Day,
  others: [RoomId],
  room: RoomId,
  moves: Int,
) {
  require are_stay_slots(slots, book, today)

  spec rest = survey.barred(slots, room, inquiry.visit.arrival, inquiry.visit.departure)
  spec is_free = inquiry.may_have(book.rooms, room) and search.is_placement(rest, others)
  spec chosen = others + [room]
  claim is_chain(book, inquiry, today, chosen, moves)
    == (is_free and search.cost_of(rest, others) <= moves)

  prove planner.is_solution(book, :inquiry(inquiry), none, today, chosen) == is_free
  prove if is_free {
    search.cost_of(rest, others) + 1 == planner.placed_anew(book, chosen)
  }
}

proof fn chains_are_placements(
  slots: [Slot],
  wanted: Slot,
  book: Book,
  inquiry: Inquiry,
  today: Day,
  moves: Int,
) {
  require are_stay_slots(slots, book, today),
    is_inquiry_slot(wanted, book.rooms, inquiry),
    slots.size < 1 << 48

  spec all = slots + [wanted]
  claim has_chain(book, inquiry, today, moves) == survey.is_affordable(all, moves)

  prove every others: List<RoomId> {
    every room in 0..room_count {
      if is_chain(book, inquiry, today, others + [room], moves) { survey.is_affordable(all, moves) }
    }
  } by {
    chain_is_placement(slots, wanted, book, inquiry, today, others, room, moves)
  }

  prove every chosen: List<RoomId> {
    if search.is_placement(all, chosen) and search.cost_of(all, chosen) <= moves {
      has_chain(book, inquiry, today, moves)
    }
  } by {
    prove chosen[..slots.size] + [chosen[slots.size]] == chosen
    chain_is_placement(
      slots,
      wanted,
      book,
      inquiry,
      today,
      chosen[..slots.size],
      chosen[slots.size],
      moves,
    )
  }
}

spec fn can_free(slots: [Slot], rooms: Rooms, inquiry: Inquiry, moves: Int) -> Bool {
  any room in 0..room_count {
    inquiry.may_have(rooms, room)
      and survey.is_affordable(
        survey.barred(slots, room, inquiry.visit.arrival, inquiry.visit.departure),
        moves,
      )
  }
}

proof fn chains_free_rooms(slots: [Slot], book: Book, inquiry: Inquiry, today: Day, moves: Int) {
  require are_stay_slots(slots, book, today)

  claim has_chain(book, inquiry, today, moves) == can_free(slots, book.rooms, inquiry, moves)

  prove every others: List<RoomId> {
    every room in 0..room_count {
      is_chain(book, inquiry, today, others + [room], moves)
        == frees(slots, book.rooms, inquiry, others, room, moves)
    }
  } by {
    chain_frees_its_room(slots, book, inquiry, today, others, room, moves)
  }
}

spec fn frees(
  slots: [Slot],
  rooms: Rooms,
  inquiry: Inquiry,
  others: [RoomId],
  room: RoomId,
  moves: Int,
) -> Bool {
  rest = survey.barred(slots, room, inquiry.visit.arrival, inquiry.visit.departure)
  inquiry.may_have(rooms, room)
    and search.is_placement(rest, others)
    and search.cost_of(rest, others) <= moves
}

// A chain serves for any other dates that meet no further stay.
pub proof fn chain_serves(book: Book, inquiry: Inquiry, other: Inquiry, today: Day, moves: Int) {
  require has_chain(book, inquiry, today, moves), moves <= max_moves
  require other.promised == inquiry.promised, other.visit.needs == inquiry.visit.needs
  require every stay in book.stays {
    stay.visit.overlaps(inquiry.visit) or not stay.visit.overlaps(other.visit)
  }

  claim has_chain(book, other, today, max_moves)

  prove every others: List<RoomId> {
    every room in 0..room_count {
      if is_chain(book, inquiry, today, others + [room], moves) {
        is_chain(book, other, today, others + [room], max_moves)
      }
    }
  }
}

// Nothing calls this, since it's a claim of its own. "No room" and "none" are proved to mean that
// nothing meets `is_solution`, and so would be empty words if that asked too much. This shows that
// whatever the planner books does meet it.
pub proof fn plan_is_chain(book: Book, inquiry: Inquiry, today: Day) {
  spec request = planner.Request.inquiry(inquiry)
  claim if planner.plan(book, request, none, today) returns plan {
    planner.is_solution(book, request, none, today, plan.after.stays.map(stay => stay.room))
  }
}
