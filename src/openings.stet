// Says whether inquiries have a chain, and how long it is, without planning each one.
import ./book { Book }
import ./days { Day }
import ./planner
import ./rooms { RoomId, Rooms, room_count }
import ./search { Slot }
import ./stays { Inquiry, Stay }
import ./survey { Survey }

// Making one takes about as long as planning one chain.
pub type Openings { rooms: Rooms, survey: Survey }

pub fn Openings.new(book: Book, today: Day) -> Openings {
  slots = book.stays.map(stay => slot_of(book.rooms, stay, today))
  Openings { rooms: book.rooms, survey: Survey(slots) }
}

// The moves in the inquiry's shortest chain, or none if it has no chain.
pub fn Openings.moves_for(self, inquiry: Inquiry) -> Int? {
  var by_room = @survey.costs_of_freeing(inquiry.visit.arrival, inquiry.visit.departure)
  for room in 0..room_count {
    if not inquiry.may_have(@rooms, room) { by_room[room] = none }
  }

  by_room.filter_map(moves => moves).min()
}

// The positions of the stays whose promise, taken back alone, would give the inquiry a chain. They
// are in order of arrival, and then of lane.
pub fn promises_in_the_way(book: Book, inquiry: Inquiry, today: Day) -> List<Size> {
  var costs: [Size?; room_count] = [none; room_count]
  for room in 0..room_count {
    if inquiry.may_have(book.rooms, room) { costs[room] = 0 }
  }

  wanted = Slot { arrival: inquiry.visit.arrival, departure: inquiry.visit.departure, costs }
  slots = book.stays.map(stay => slot_of(book.rooms, stay, today))
  released = book.stays.map(stay => slot_of(book.rooms, Stay { ..stay, is_promised: false }, today))
  survey.enough_to_loosen(slots + [wanted], released + [wanted])
    .filter(index => index < book.stays.size and book.stays[index].is_promised)
    .sorted_by(index => (book.stays[index].visit.arrival, book.stays[index].room))
}

// Each move costs one.
fn slot_of(rooms: Rooms, stay: Stay, today: Day) -> Slot {
  var costs: [Size?; room_count] = [none; room_count]
  for id, room in rooms {
    if planner.may_be_shuffled(stay, today) and room.suits(stay.visit.needs) { costs[id] = 1 }
  }

  costs[stay.room] = 0
  Slot { arrival: stay.visit.arrival, departure: stay.visit.departure, costs }
}
