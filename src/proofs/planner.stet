// Why the cheapest placement of a request's slots is its shortest chain.
part of planner

// Nine doubles, nine singles and two flights, for a party that needs none of them.
const max_waste = 29

spec fn is_priced(slot: Slot, book: Book, was: Stay?, visit: Visit, today: Day) -> Bool {
  every room in 0..room_count {
    if slot.costs[room] is some(cost) {
      is_price(cost, was?.room != room, meets_late_guest(book, was, visit, room, today))
    }
  }
}

spec fn is_price(cost: Int, is_moved: Bool, is_late_room: Bool) -> Bool {
  rest = cost - if is_late_room { late_room_cost } else { 0 }
  if is_moved { move_cost <= rest <= move_cost + max_waste } else { rest == 0 }
}

spec fn are_priced(slots: [Slot], book: Book, request: Request, today: Day) -> Bool {
  every i, slot in slots {
    visit_after(book, request, i) is some(visit)
      and slot.arrival == visit.arrival
      and slot.departure == visit.departure
      and is_priced(slot, book, book.stays.get(i), visit, today)
  }
}

spec fn are_request_slots(
  slots: [Slot],
  book: Book,
  request: Request,
  choice: RoomId?,
  today: Day,
) -> Bool {
  slots.size == book.stays.size + (if request is :inquiry(_) { 1 } else { 0 })
    and are_priced(slots, book, request, today)
    and every i, slot in slots {
      every room in 0..room_count {
        (slot.costs[room] is not none) == may_have(book, request, choice, today, i, room)
      }
    }
}

proof fn cost_counts_moves(
  slots: [Slot],
  book: Book,
  request: Request,
  today: Day,
  chosen: [RoomId],
  done: Int,
) {
  require are_priced(slots, book, request, today),
    search.is_placement(slots, chosen),
    0 <= done <= slots.size

  spec placed = range_list(0, done).count(i => is_placed_anew(book, chosen, i))
  spec late = range_list(0, done).count(i => is_in_late_room(book, request, today, chosen, i))
  spec cost = range_list(0, done).sum(i => search.cost_at(slots, chosen, i))
  claim placed * move_cost <= cost - late * late_room_cost <= placed * (move_cost + max_waste)

  if done > 0 {
    cost_counts_moves(slots, book, request, today, chosen, done - 1)
  }
}

// A room is given out for tonight only once.
proof fn late_rooms_are_few(
  slots: [Slot],
  book: Book,
  request: Request,
  today: Day,
  chosen: [RoomId],
) {
  require are_priced(slots, book, request, today), search.is_placement(slots, chosen)

  claim late_rooms(book, request, today, chosen) <= room_count

  spec given =
    range_list(0, chosen.size).filter(i => is_in_late_room(book, request, today, chosen, i))
  pigeonhole_in_range(given, i => chosen.get(i) else 0, 0, room_count)
}

proof fn cheaper_is_as_good(
  slots: [Slot],
  book: Book,
  request: Request,
  today: Day,
  chosen: [RoomId],
  rival: [RoomId],
) {
  require are_priced(slots, book, request, today),
    search.is_placement(slots, chosen),
    search.is_placement(slots, rival)
  require slots.size <= book.stays.size + 1
  require search.cost_of(slots, chosen) <= search.cost_of(slots, rival)

  claim is_as_good(book, request, today, chosen, rival)

  cost_counts_moves(slots, book, request, today, chosen, slots.size)

  // The rival's waste comes to less than one late guest's room, and with those rooms, to less than
  // one move. So if it were better it would have been cheaper.
  cost_counts_moves(slots, book, request, today, rival, slots.size)
  late_rooms_are_few(slots, book, request, today, rival)
}

// Leaving out some of the other stays' moves doesn't make more of them, or give out more rooms.
proof fn fewer_placed(book: Book, request: Request, today: Day, made: [RoomId], chosen: [RoomId]) {
  require made.size == chosen.size
  require every i, room in made {
    room == chosen[i] or (i != request.subject(book) and book.stays.get(i)?.room == room)
  }

  claim placed_anew(book, made) <= placed_anew(book, chosen)
  claim late_rooms(book, request, today, made) <= late_rooms(book, request, today, chosen)
}

// Each other stay's slot has its nights, and only its own room if it can't be shuffled.
spec fn has_bystanders(slots: [Slot], book: Book, subject: Int, today: Day) -> Bool {
  book.stays.size <= slots.size and every i, stay in book.stays {
    if i != subject {
      slots[i].arrival == stay.visit.arrival
        and slots[i].departure == stay.visit.departure
        and every room in 0..room_count {
          may_be_shuffled(stay, today) or room == stay.room or slots[i].costs[room] is none
        }
    }
  }
}

// `others` are different stays, at these places in the book, and each shares a night with `wanted`.
spec fn are_in_the_way(
  others: [Stay],
  places: [Int],
  book: Book,
  wanted: Slot,
  subject: Int,
) -> Bool {
  others.size == places.size and every at, place in places {
    place != subject
      and book.stays.get(place) == others[at]
      and others[at].visit.arrival < wanted.departure
      and wanted.arrival < others[at].visit.departure
      and every earlier in 0..at { places[earlier] < place }
  }
}

proof fn full_house_has_no_room(
  slots: [Slot],
  book: Book,
  subject: Int,
  today: Day,
  others: [Stay],
  places: [Int],
  night: Day,
  chosen: [RoomId],
) {
  require 0 <= subject < slots.size, has_bystanders(slots, book, subject, today)
  require are_in_the_way(others, places, book, slots[subject], subject)
  require slots[subject].arrival <= night < slots[subject].departure
  require others.count(stay => stay.visit.covers(night)) == room_count

  claim not search.is_placement(slots, chosen)

  if search.is_placement(slots, chosen) {
    spec here = places.filter(i => book.stays.get(i) is some(stay) and stay.visit.covers(night))
    spec sleepers = here + [subject]

    pigeonhole_in_range(sleepers, i => chosen.get(i) else 0, 0, room_count)
  }
}

// The steps move everyone who's in this stay's way, apart from the subject.
spec fn has_cleared(steps: [Step], book: Book, subject: Int, placed: Stay) -> Bool {
  every i, stay in book.stays {
    if i != subject and stay.clashes_with(placed) {
      any step in steps { step.index == i }
    }
  }
}

// `placed` and `indexes` have the subject, and then each step's stay.
spec fn are_in_step(
  steps: [Step],
  placed: [Stay],
  indexes: [Size],
  chosen: [RoomId],
  subject: Int,
  visit: Visit,
) -> Bool {
  room = chosen.get(subject) else return false
  placed == [Stay { visit, room }] + steps.map(step => Stay { ..step.stay, room: step.to })
    and indexes.size == placed.size
    and indexes[0] == subject
    and every at, step in steps {
      indexes[at + 1] == step.index and chosen.get(step.index) == step.to
    }
}

// Each step is to its chosen room, and whoever is left out is in the way of nobody who's placed.
spec fn clear_the_way(
  steps: [Step],
  book: Book,
  chosen: [RoomId],
  subject: Int,
  visit: Visit,
) -> Bool {
  room = chosen.get(subject) else return false
  has_cleared(steps, book, subject, Stay { visit, room }) and every step in steps {
    chosen.get(step.index) == step.to
      and has_cleared(steps, book, subject, Stay { ..step.stay, room: step.to })
  }
}

spec fn are_steps_for(steps: [Step], book: Book, request: Request, chosen: [RoomId]) -> Bool {
  subject = request.subject(book)
  visit = visit_after(book, request, subject) else return false
  are_of_other_stays(steps, book, subject) and clear_the_way(steps, book, chosen, subject, visit)
}

// The subject and the steps' stays have their chosen rooms, and the rest are where they were.
spec fn is_outcome(
  after: [Stay],
  book: Book,
  request: Request,
  chosen: [RoomId],
  steps: [Step],
) -> Bool {
  after.size == book.stays.size + (if request is :inquiry(_) { 1 } else { 0 })
    and every i, stay in after {
      visit_after(book, request, i) == stay.visit
        and stay.status == (book.stays.get(i)?.status else :booked)
        and stay.is_promised
          == (book.stays.get(i)?.is_promised
            else (request is :inquiry(Inquiry { promised: some(_), .. })))
        and if i == request.subject(book) or any step in steps { step.index == i } {
          chosen.get(i) == stay.room
        } else {
          book.stays.get(i)?.room == stay.room
        }
    }
}

proof fn outcome_keeps_the_rules(
  after: [Stay],
  book: Book,
  request: Request,
  choice: RoomId?,
  today: Day,
  chosen: [RoomId],
  steps: [Step],
) {
  require is_solution(book, request, choice, today, chosen)
  require is_outcome(after, book, request, chosen, steps)
  require are_steps_for(steps, book, request, chosen)

  claim book.may_become(after)
}
