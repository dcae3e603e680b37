// Short ways to write rooms, visits and stays in tests.
import ./book { Book }
import ./days { Day }
import ./rooms { Beds, Needs, RoomId }
import ./stays { Stay, Visit }

pub const jasmine: RoomId = 0
pub const olive: RoomId = 1
pub const saffron: RoomId = 2
pub const mint: RoomId = 3
pub const cedar: RoomId = 4
pub const indigo: RoomId = 5
pub const atlas: RoomId = 6

pub const solo = Needs { beds: Beds { doubles: 0, singles: 1 }, stairs: :no_trouble }
pub const couple = Needs { beds: Beds { doubles: 1, singles: 0 }, stairs: :no_trouble }

// A day in March 2027, which is when a test's clock starts.
pub fn march(day: Int) -> Day { 20_877 + day }

pub fn visit(guest: Str, arrival: Int, departure: Int, needs: Needs = couple) -> Visit {
  Visit { guest, arrival: march(arrival), departure: march(departure), needs }
}

pub fn stay(guest: Str, room: RoomId, arrival: Int, departure: Int, needs: Needs = couple) -> Stay {
  Stay { visit: visit(guest, arrival, departure, needs), room }
}

pub fn promised(take stay: Stay) -> Stay { Stay { ..stay, is_promised: true } }
pub fn checked_in(take stay: Stay) -> Stay { Stay { ..stay, status: :checked_in } }

pub fn book_of(take stays: List<Stay>) -> Book {
  Book(rooms.starting_rooms(), stays) catch _ { panic("the test's stays break a rule") }
}
