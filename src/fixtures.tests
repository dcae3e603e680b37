// Short ways to write rooms, visits and stays in tests, and to draw them at random.
import random
import ./book { Book, Chain }
import ./days { Day }
import ./planner
import ./rooms { Beds, Floor, Needs, RoomId, Rooms, Stairs, room_count }
import ./stays { Inquiry, Stay, Visit }

pub const jasmine: RoomId = 0
pub const olive: RoomId = 1
pub const saffron: RoomId = 2
pub const mint: RoomId = 3
pub const cedar: RoomId = 4
pub const indigo: RoomId = 5
pub const atlas: RoomId = 6

pub const solo = Needs { beds: Beds { doubles: 0, singles: 1 }, stairs: :no_trouble }
pub const couple = Needs { beds: Beds { doubles: 1, singles: 0 }, stairs: :no_trouble }
pub const frail = Needs { ..couple, stairs: :no_stairs }

// Tests give their dates as days of a month, which may run past either of its ends.
pub data Month { first_day: Day }

// Both are in 2027. A test's clock starts on 1 March.
pub const january = Month { first_day: 20_819 }
pub const march = Month { first_day: 20_878 }

pub fn Month.day(self, number: Int) -> Day { @first_day + number - 1 }

pub fn Month.visit(self, guest: Str, arrival: Int, departure: Int, needs: Needs = couple) -> Visit {
  Visit { guest, arrival: @day(arrival), departure: @day(departure), needs }
}

pub fn Month.stay(
  self,
  guest: Str,
  room: RoomId,
  arrival: Int,
  departure: Int,
  needs: Needs = couple,
) -> Stay {
  Stay { visit: @visit(guest, arrival, departure, needs), room }
}

pub fn Month.inquiry(
  self,
  guest: Str,
  arrival: Int,
  departure: Int,
  needs: Needs = couple,
  promised: RoomId? = none,
) -> Inquiry {
  Inquiry { visit: @visit(guest, arrival, departure, needs), promised }
}

pub fn promised(take stay: Stay) -> Stay { Stay { ..stay, is_promised: true } }
pub fn checked_in(take stay: Stay) -> Stay { Stay { ..stay, status: :checked_in } }
pub fn checked_out(take stay: Stay) -> Stay { Stay { ..stay, status: :checked_out(none) } }

// From 12 to 14 January, these two hold both courtyard rooms.
pub fn amal_and_cy() -> List<Stay> {
  [promised(january.stay("Amal", jasmine, 10, 14)), january.stay("Cy", olive, 12, 15, frail)]
}

pub fn book_of(take stays: List<Stay>, take waiting: List<Inquiry> = []) -> Book {
  Book(rooms.starting_rooms(), stays, waiting: waiting) catch _ {
    panic("the test's stays break a rule")
  }
}

// The starting rooms, or as often a house whose floors and beds are all drawn anew.
fn random_rooms(edit rng: random.Rng) -> Rooms {
  var house = rooms.starting_rooms()
  if rng.below(2) == 0 { return house }
  for edit room in house {
    doubles = rng.below(3)
    room.beds = Beds { doubles, singles: rng.below(3) + if doubles == 0 { 1 } else { 0 } }
    room.floor = Floor.all[rng.below(3)]
  }

  house
}

// It begins between `march.day(0)` and `march.day(7)`, and lasts up to four nights.
pub fn random_visit(edit rng: random.Rng, guest: Str) -> Visit {
  arrival = rng.below(8)
  beds = [
    couple.beds,
    couple.beds,
    solo.beds,
    solo.beds,
    Beds { doubles: 1, singles: 1 },
    Beds { doubles: 0, singles: 2 },
    Beds { doubles: 1 + rng.below(2), singles: rng.below(3) },
  ][rng.below(7)]
  stairs = [Stairs.no_stairs, :one_flight, :one_flight, :no_trouble][rng.below(4)]
  march.visit(guest, arrival, arrival + 1 + rng.below(4), Needs { beds, stairs })
}

// It lasts up to ten nights, and is sometimes promised a room.
pub fn random_inquiry(edit rng: random.Rng, guest: Str) -> Inquiry {
  var asked = random_visit(edit rng, guest)
  asked.departure += rng.below(2) * rng.below(7)
  Inquiry { visit: asked, promised: RoomId.of(rng.below(3 * room_count)) }
}

// It has at least one stay, and every guest has a different name.
pub fn random_book(edit rng: random.Rng, max_stays: Int) -> Book {
  var book = Book.empty(random_rooms(edit rng))
  size = 1 + max(rng.below(max_stays), rng.below(max_stays))

  // Long chains need a book in which few guests are pinned.
  rarity = [5, 10, 40][rng.below(3)]
  for _ in 0..400 {
    if book.stays.size == size { break }
    added = Stay {
      visit: random_visit(edit rng, "Guest{book.stays.size}"),
      room: rng.below(room_count),
      is_promised: rng.below(rarity) == 0,
      status: match rng.below(rarity) {
        0 => :checked_in
        1 => :checked_out(none)
        else => :booked
      },
    }

    book.apply(Chain { goal: :add(added), moves: [] }) catch _ { continue }
  }

  book
}

pub fn moves_by_planner(book: Book, inquiry: Inquiry, today: Day) -> Int? {
  plan = planner.plan(book, :inquiry(inquiry), none, today) catch _ { return none }

  plan.steps.size
}
