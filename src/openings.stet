// Says whether inquiries have a chain, and how long it is, without planning each one.
part proofs/openings

import ./book { Book }
import ./days { Day }
import ./planner
import ./rooms { RoomId, Rooms, room_count }
import ./routes { impossible }
import ./search { Slot }
import ./stays { Inquiry, Stay }
import ./survey { Survey }

// The survey counts no further than this, which is over 500 million.
pub const max_moves = impossible - 1

// `chosen` has a room for each stay and then for the inquiry, as the planner would accept.
spec fn is_chain(book: Book, inquiry: Inquiry, today: Day, chosen: [RoomId], moves: Int) -> Bool {
  planner.is_solution(book, :inquiry(inquiry), none, today, chosen)
    and planner.placed_anew(book, chosen) <= moves + 1
}

// The inquiry can be booked with at most this many moves.
pub spec fn has_chain(book: Book, inquiry: Inquiry, today: Day, moves: Int) -> Bool {
  opaque

  any others: List<RoomId> {
    any room in 0..room_count { is_chain(book, inquiry, today, others + [room], moves) }
  }
}

// Making one takes about as long as planning one chain.
pub type Openings {
  rooms: Rooms,
  survey: Survey,
  pub readonly book: ProofOnly<Book>,
  pub readonly today: Day,
}
  claim every inquiry: Inquiry {
    every moves in 0..impossible {
      @has_chain(inquiry, moves) == can_free(@survey.slots, @rooms, inquiry, moves)
    }
  }

pub spec fn Openings.has_chain(self, inquiry: Inquiry, moves: Int) -> Bool {
  has_chain(@book, inquiry, @today, moves)
}

pub fn Openings.new(book: Book, today: Day) -> Openings {
  claim result.book == book and result.today == today

  slots = book.stays.map(stay => stay_slot(book.rooms, stay, today))
  surveyed = Survey(slots)
  prove every inquiry: Inquiry {
    every moves in 0..impossible {
      has_chain(book, inquiry, today, moves) == can_free(surveyed.slots, book.rooms, inquiry, moves)
    }
  } by {
    chains_free_rooms(slots, book, inquiry, today, moves)
  }

  Openings { rooms: book.rooms, survey: surveyed, book: proof_only(book), today }
}

// The moves in the inquiry's shortest chain, or none if it has no chain.
pub fn Openings.moves_for(self, inquiry: Inquiry) -> Size? {
  claim if result is some(least) { least <= max_moves }
  claim every moves in 0..impossible {
    @has_chain(inquiry, moves) == (result is some(least) and least <= moves)
  }

  by_room = @survey.costs_of_freeing(inquiry.visit.arrival, inquiry.visit.departure)
  var fewest: Size? = none
  for room, cost in by_room {
    invariant if fewest is some(least) {
      any done in 0..room { inquiry.may_have(@rooms, done) and by_room[done] == least }
    }

    invariant every done in 0..room {
      if inquiry.may_have(@rooms, done) and by_room[done] is some(moves) {
        fewest is some(least) and least <= moves
      }
    }

    if cost is some(moves) and inquiry.may_have(@rooms, room) {
      fewest = min(moves, fewest else moves)
    }
  }

  fewest
}

// `released` is the book with this stay's promise taken back.
pub spec fn is_released(released: Book, book: Book, index: Int) -> Bool {
  stay = book.stays.get(index) else return false
  released.rooms == book.rooms
    and released.stays == book.stays.with_item_at(index, Stay { ..stay, is_promised: false })
}

// They're the stays whose promise, taken back alone, would give the inquiry a chain.
pub spec fn are_in_the_way(named: [Size], book: Book, inquiry: Inquiry, today: Day) -> Bool {
  (every index in named { book.stays.get(index)?.is_promised == true })
    and every index, stay in book.stays {
      every released: Book {
        if stay.is_promised and is_released(released, book, index) {
          named.has(index) == has_chain(released, inquiry, today, max_moves)
        }
      }
    }
}

// Returns the stays' positions, in order of arrival and then of lane.
pub fn promises_in_the_way(book: Book, inquiry: Inquiry, today: Day) -> List<Size> {
  claim are_in_the_way(result, book, inquiry, today)

  wanted = inquiry_slot(book.rooms, inquiry)
  slots = book.stays.map(stay => stay_slot(book.rooms, stay, today)) + [wanted]
  loosened = book.stays.map(
    stay => stay_slot(book.rooms, Stay { ..stay, is_promised: false }, today)
  ) + [wanted]
  found = survey.enough_to_loosen(slots, loosened)
  prove every index in 0..book.stays.size {
    every released: Book {
      if is_released(released, book, index) {
        found.has(index) == has_chain(released, inquiry, today, max_moves)
      }
    }
  } by {
    spec changed = slots[..book.stays.size].with_item_at(index, loosened[index])
    chains_are_placements(changed, wanted, released, inquiry, today, max_moves)
  }

  found
    .filter(index => index < book.stays.size and book.stays[index].is_promised)
    .sorted_by(index => (book.stays[index].visit.arrival, book.stays[index].room))
}

fn inquiry_slot(rooms: Rooms, inquiry: Inquiry) -> Slot {
  claim is_inquiry_slot(result, rooms, inquiry)

  var costs: [Size?; room_count] = [none; room_count]
  for room in 0..room_count {
    if inquiry.may_have(rooms, room) { costs[room] = 0 }
  }

  Slot { arrival: inquiry.visit.arrival, departure: inquiry.visit.departure, costs }
}

// Each move costs one.
fn stay_slot(rooms: Rooms, stay: Stay, today: Day) -> Slot {
  claim is_stay_slot(result, rooms, stay, today)

  var costs: [Size?; room_count] = [none; room_count]
  for id, room in rooms {
    if planner.may_be_shuffled(stay, today) and room.suits(stay.visit.needs) { costs[id] = 1 }
  }

  costs[stay.room] = 0
  Slot { arrival: stay.visit.arrival, departure: stay.visit.departure, costs }
}
