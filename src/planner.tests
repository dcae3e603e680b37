import random
import ./fixtures {
  atlas, book_of, cedar, checked_in, couple, indigo, jasmine, march, mint, olive, promised, saffron,
  solo, stay, visit,
}
import ./rooms { Beds, Stairs }

const frail = Needs { ..couple, stairs: :no_stairs }
const frail_trio = Needs { beds: Beds { doubles: 1, singles: 1 }, stairs: :no_stairs }
const family = Needs { beds: Beds { doubles: 1, singles: 2 }, stairs: :no_trouble }

// The subject's room, and then each move.
fn outline(book: Book, request: Request, choice: RoomId? = none) -> Text {
  found = plan(book, request, choice, march(1))
  moves = found.steps.map(step => ", {step.stay.visit.guest} to {book.rooms[step.to].name}")
  "{book.rooms[found.after.stays[found.subject].room].name}{moves.join("")}"
}

test "an empty house gives the room that wastes least" {
  expect outline(book_of([]), :inquiry(visit("New", 2, 5), none)) == "Atlas"
  expect outline(book_of([]), :inquiry(visit("New", 2, 5, frail), none)) == "Jasmine"
}

test "scattered free nights are gathered into one room" {
  book = book_of([stay("Amal", jasmine, 1, 4, frail), stay("Bo", olive, 4, 8, frail_trio)])
  expect outline(book, :inquiry(visit("New", 2, 6, frail), none)) == "Jasmine, Amal to Olive"
}

test "a chain is listed in the order that guests are displaced" {
  book = book_of([
    stay("Cy", saffron, 3, 9),
    stay("Bo", olive, 2, 6, Needs { ..couple, stairs: :one_flight }),
    stay("Amal", jasmine, 1, 4, frail),
  ])

  expect outline(book, :inquiry(visit("New", 2, 6), jasmine))
    == "Jasmine, Amal to Olive, Bo to Cedar"
}

test "a move into a taken room can be a swap" {
  book = book_of([stay("Amal", jasmine, 1, 4, frail), stay("Bo", olive, 2, 6, frail)])
  expect outline(book, :move(0)) == "Olive, Bo to Jasmine"
}

test "a guest who has checked in stays longer in the same room" {
  book = book_of([checked_in(stay("Amal", jasmine, 1, 4)), stay("Bo", jasmine, 4, 6)])
  expect outline(book, :amend(0, visit("Amal", 1, 5))) == "Jasmine, Bo to Atlas"
}

test "guests who are checked in, promised or overdue hold their room" {
  holder = each(
    checked_in(stay("Amal", cedar, 1, 4)),
    promised(stay("Amal", cedar, 1, 4)),
    stay("Amal", cedar, 0, 4),
  )

  expect outline(book_of([holder]), :inquiry(visit("New", 3, 6, family), none)) fails :held(_)
}

test "it says why there's no chain" {
  full = book_of(List.filled_by(room_count, room => stay("Guest", room, room, 9, solo)))
  expect outline(full, :inquiry(visit("New", 2, 12), none)) fails :full(20_883)
  expect outline(book_of([]), :inquiry(visit("New", 2, 3), none), mint) fails :unsuitable

  courtyard = book_of([stay("Amal", jasmine, 1, 4, frail), stay("Bo", olive, 3, 6, frail)])
  expect outline(courtyard, :inquiry(visit("New", 2, 5, frail), none)) fails :stuck(20_880)
}

// What follows is a slow model, written from the spec, which tries every room for every stay.

fn model_fits(room: Room, needs: Needs) -> Bool {
  spare_doubles = room.beds.doubles - needs.beds.doubles
  can_climb = match needs.stairs {
    :no_trouble => true
    :one_flight => room.floor is not :roof
    :no_stairs => room.floor is :courtyard
  }

  can_climb and spare_doubles >= 0 and room.beds.singles + spare_doubles >= needs.beds.singles
}

// A stay to place: the rooms that it may have, and the one that it has now.
data Wish { visit: Visit, allowed: List<RoomId>, home: RoomId? }

fn fewest_moves(wishes: [Wish], chosen: List<RoomId>) -> Int? {
  wish = wishes.get(chosen.size) else return 0
  wish.allowed
    .filter_map(room => {
      if not model_fits(rooms.starting_rooms()[room], wish.visit.needs) { return none }
      for night in wish.visit.arrival..wish.visit.departure {
        for i, taken in chosen {
          if taken == room and wishes[i].visit.arrival <= night < wishes[i].visit.departure {
            return none
          }
        }
      }

      (try fewest_moves(wishes, chosen + [room]))
        + if wish.home is none or wish.home == room { 0 } else { 1 }
    })
    .min()
}

fn random_visit(edit rng: random.Rng) -> Visit {
  arrival = rng.below(5)
  beds = [
    couple.beds,
    solo.beds,
    Beds { doubles: 1, singles: 1 },
    Beds { doubles: 0, singles: 2 },
  ][rng.below(4)]
  stairs = [Stairs.no_stairs, :one_flight, :one_flight, :no_trouble][rng.below(4)]
  visit("Guest", arrival, arrival + 1 + rng.below(4), Needs { beds, stairs })
}

fn random_book(edit rng: random.Rng) -> Book {
  var book = book_of([])
  for _ in 0..40 {
    if book.stays.size == 8 { break }
    added = Stay {
      visit: random_visit(edit rng),
      room: rng.below(room_count),
      is_promised: rng.below(10) == 0,
      status: if rng.below(10) == 0 { :checked_in } else { :booked },
    }

    book.apply(Chain { goal: :add(added), moves: [] }) catch _ { continue }
  }

  book
}

test "a plan exists just when the model finds one, and has as few moves" (seed: u64) {
  var rng = random.new(seed)
  book = random_book(edit rng)
  all_rooms: List<RoomId> = [jasmine, olive, saffron, mint, cedar, indigo, atlas]
  choice: RoomId? = if rng.below(2) == 0 { rng.below(room_count) } else { none }
  chosen_rooms = all_rooms.filter(room => choice is none or choice == room)
  asked = random_visit(edit rng)
  index = rng.below(book.stays.size)
  subject = book.stays[index]
  is_pinned = subject.is_promised or subject.status is :checked_in

  var wishes = book.stays.map(other => {
    is_free = not other.is_promised and other.status is :booked and other.visit.arrival >= march(1)
    Wish {
      visit: other.visit,
      allowed: if is_free { all_rooms } else { [other.room] },
      home: other.room,
    }
  })

  request = [Request.inquiry(asked, none), :amend(index, asked), :move(index)][rng.below(3)]
  match request {
    :inquiry(_, _) => wishes.push(Wish { visit: asked, allowed: chosen_rooms, home: none })
    :amend(_, _) => {
      wishes[index].visit = asked
      wishes[index].allowed = if is_pinned or asked.arrival < march(1) {
        [subject.room]
      } else {
        chosen_rooms
      }
    }
    :move(_) => {
      elsewhere = chosen_rooms.filter(room => choice is not none or room != subject.room)
      wishes[index].allowed = if is_pinned { [subject.room] } else { elsewhere }
    }
  }

  found: Plan? = plan(book, request, choice, march(1)) catch _ { none }
  fewest = fewest_moves(wishes, [])
  expect (found is none) == (fewest is none)
  offered = found else return
  after = offered.after.stays
  var moved = 0
  for i, wish in wishes {
    expect wish.allowed.has(after[i].room)
    if wish.home is some(home) and home != after[i].room { moved += 1 }
  }

  expect fewest == moved

  // The steps that the host is shown are just the moves that would happen.
  for i, before in book.stays {
    shown = offered.steps.filter(step => step.index == i).map(step => step.to)
    expect if i == offered.subject or after[i].room == before.room {
      shown.is_empty()
    } else {
      shown == [after[i].room]
    }
  }
}
