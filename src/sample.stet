// A busy fortnight to try the program on, with its free nights scattered in the wrong places.
import ./book { Book }
import ./days { Day }
import ./rooms { Beds, Needs, RoomId }
import ./stays { Stay, Visit }

const solo = Needs { beds: Beds { doubles: 0, singles: 1 }, stairs: :no_trouble }
const friends = Needs { beds: Beds { doubles: 0, singles: 2 }, stairs: :no_trouble }
const couple = Needs { beds: Beds { doubles: 1, singles: 0 }, stairs: :no_trouble }
const with_child = Needs { beds: Beds { doubles: 1, singles: 1 }, stairs: :no_trouble }
const family = Needs { beds: Beds { doubles: 1, singles: 2 }, stairs: :no_trouble }

// The guest, their room, the days from today on which they arrive and leave, and their needs.
const guests: List<(Text, RoomId, Int, Int, Needs)> = [
  ("Benali", 0, -2, 2, couple),
  ("Moreau", 0, 5, 9, Needs { ..couple, stairs: :one_flight }),
  ("Haddad", 0, 10, 13, Needs { ..solo, stairs: :no_stairs }),
  ("Okafor", 1, 0, 5, Needs { ..with_child, stairs: :no_stairs }),
  ("Lindqvist", 1, 7, 11, Needs { ..friends, stairs: :no_stairs }),
  ("Tanaka", 2, -1, 3, couple),
  ("Rossi", 2, 6, 10, couple),
  ("Novak", 3, -3, 0, friends),
  ("Dubois", 3, 0, 4, friends),
  ("Silva", 3, 5, 8, solo),
  ("Schmidt", 4, 1, 7, family),
  ("Alaoui", 4, 8, 12, family),
  ("García", 5, 2, 6, with_child),
  ("Murphy", 5, 9, 13, friends),
  ("Kowalski", 6, 1, 5, couple),
  ("Chen", 6, 10, 12, couple),
]

const promised_guests: List<Text> = ["Kowalski", "Alaoui"]

pub fn book(today: Day) -> Book {
  stays = guests.map(((guest, room, arrival, departure, needs)) => Stay {
    visit: Visit { guest, arrival: today + arrival, departure: today + departure, needs },
    room,
    is_promised: promised_guests.has(guest),
    status: if arrival < 0 { :checked_in } else { :booked },
  })

  Book(rooms.starting_rooms(), stays) catch _ { panic("the sample keeps the rules") }
}
