import random
import ./fixtures {
  atlas, book_of, cedar, checked_in, checked_out, couple, frail, indigo, jasmine, march, mint,
  olive, promised, random_book, random_visit, saffron, solo,
}
import ./rooms { Beds, Floor, Rooms }

const frail_trio = Needs { beds: Beds { doubles: 1, singles: 1 }, stairs: :no_stairs }
const family = Needs { beds: Beds { doubles: 1, singles: 2 }, stairs: :no_trouble }

// The subject's room, and then each move.
fn outline(book: Book, request: Request, choice: RoomId? = none) -> Text {
  found = plan(book, request, choice, march.day(1))
  moves = found.steps.map(step => ", {step.stay.visit.guest} to {book.rooms[step.to].name}")
  "{book.rooms[found.after.stays[found.subject].room].name}{moves.join("")}"
}

test "an empty house gives the room that wastes least" {
  expect outline(book_of([]), :inquiry(march.inquiry("New", 2, 5))) == "Atlas"
  expect outline(book_of([]), :inquiry(march.inquiry("New", 2, 5, frail))) == "Jasmine"
}

test "scattered free nights are gathered into one room" {
  book =
    book_of([march.stay("Amal", jasmine, 1, 4, frail), march.stay("Bo", olive, 4, 8, frail_trio)])
  expect outline(book, :inquiry(march.inquiry("New", 2, 6, frail))) == "Jasmine, Amal to Olive"
}

test "a chain is listed in the order that guests are displaced" {
  book = book_of([
    march.stay("Cy", saffron, 3, 9),
    march.stay("Bo", olive, 2, 6, Needs { ..couple, stairs: :one_flight }),
    march.stay("Amal", jasmine, 1, 4, frail),
  ])

  expect outline(book, :inquiry(march.inquiry("New", 2, 6, promised: jasmine)))
    == "Jasmine, Amal to Olive, Bo to Cedar"
}

test "any amount of waste is better than one more move" {
  var book = book_of([march.stay("Amal", jasmine, 1, 4)])
  book.set_room(olive, Room {
    name: "Hall",
    floor: :courtyard,
    beds: Beds { doubles: 9, singles: 9 },
  })

  expect outline(book, :inquiry(march.inquiry("New", 2, 5, frail))) == "Hall"
}

test "a guest who makes way tonight isn't sent to a late guest's room while another is free" {
  book = book_of([checked_in(march.stay("Amal", atlas, -2, 0)), march.stay("Bo", saffron, 1, 3)])
  expect outline(book, :inquiry(march.inquiry("New", 2, 4, promised: saffron)))
    == "Saffron, Bo to Indigo"
}

test "an edit gives out a late guest's room for tonight only if the stay didn't have that night" {
  (arrival, expected) = each((2, "Indigo"), (1, "Atlas, Cy to Saffron"))
  book = book_of([
    checked_in(march.stay("Amal", atlas, -2, 0)),
    march.stay("Bo", atlas, arrival, 3, solo),
    march.stay("Cy", atlas, 3, 5),
    promised(march.stay("Di", saffron, 1, 2)),
    promised(march.stay("Ed", mint, 1, 2, solo)),
    promised(march.stay("Flo", indigo, 4, 5)),
  ])

  expect outline(book, :amend(1, march.visit("Bo", 1, 4, solo))) == expected
}

test "a move into a taken room can be a swap" {
  book = book_of([march.stay("Amal", jasmine, 1, 4, frail), march.stay("Bo", olive, 2, 6, frail)])
  expect outline(book, :move(0)) == "Olive, Bo to Jasmine"
}

test "a guest who has checked in stays longer in the same room" {
  book = book_of([checked_in(march.stay("Amal", jasmine, 1, 4)), march.stay("Bo", jasmine, 4, 6)])
  expect outline(book, :amend(0, march.visit("Amal", 1, 5))) == "Jasmine, Bo to Atlas"
}

test "guests who are checked in or out, promised or overdue hold their room" {
  holder = each(
    checked_in(march.stay("Amal", cedar, 1, 4)),
    checked_out(march.stay("Amal", cedar, 1, 4)),
    promised(march.stay("Amal", cedar, 1, 4)),
    march.stay("Amal", cedar, 0, 4),
  )

  expect outline(book_of([holder]), :inquiry(march.inquiry("New", 3, 6, family))) fails :held(_)
}

test "it says why there's no chain" {
  full = book_of(List.filled_by(room_count, room => march.stay("Guest", room, room, 9, solo)))
  expect outline(full, :inquiry(march.inquiry("New", 2, 12))) fails :full(20_883)
  expect outline(book_of([]), :inquiry(march.inquiry("New", 2, 3)), mint) fails :unsuitable

  courtyard =
    book_of([march.stay("Amal", jasmine, 1, 4, frail), march.stay("Bo", olive, 3, 6, frail)])
  expect outline(courtyard, :inquiry(march.inquiry("New", 2, 5, frail))) fails :stuck(20_880)
}

// What follows is a slow model, written from the spec, which tries every room for every stay.

fn model_fits(room: Room, needs: Needs) -> Bool {
  spare_doubles = room.beds.doubles - needs.beds.doubles
  can_climb = match needs.stairs {
    :no_trouble => true
    :one_flight => room.floor is not :roof
    :no_stairs => room.floor is :courtyard
  }

  can_climb and spare_doubles >= 0 and room.beds.singles + spare_doubles >= needs.beds.singles
}

// The places to sleep that go unused, and the flights that the party could have climbed besides.
fn model_waste(room: Room, needs: Needs) -> Int {
  spare = 2 * (room.beds.doubles - needs.beds.doubles) + room.beds.singles - needs.beds.singles
  higher = Floor.all.count(
    floor => Int(floor) > Int(room.floor) and model_fits(Room { ..room, floor }, needs)
  )
  spare + higher
}

// A stay to place: the rooms that it may have, and the one that it has now. Once its guest has
// left, the room may be refitted, and needn't suit them. With any of `late_rooms`, it would be
// given a late guest's room for tonight.
data Wish {
  visit: Visit,
  allowed: List<RoomId>,
  home: RoomId?,
  has_left: Bool = false,
  late_rooms: List<RoomId> = [],
}

// The number of moves, then of late guests' rooms, and then the waste. The lower score is the
// better.
type Score = (Int, Int, Int)

// The score once this wish has been given a room too.
fn Wish.add_to(self, so_far: Score, house: Rooms, room: RoomId) -> Score {
  late = so_far.1 + if @late_rooms.has(room) { 1 } else { 0 }
  if @home == room { return (so_far.0, late, so_far.2) }
  moves = so_far.0 + if @home is none { 0 } else { 1 }
  (moves, late, so_far.2 + model_waste(house[room], @visit.needs))
}

fn share_a_night(a: Visit, b: Visit) -> Bool {
  max(a.arrival, b.arrival) < min(a.departure, b.departure)
}

// Tries each room for each wish, and gives a way up once it's no better than the best so far. Any
// order would do, but it's quickest to begin with the wish that has the fewest rooms, at its home.
fn try_all(house: Rooms, take wishes: List<Wish>, so_far: Score, edit best: Score?) {
  evicted = wishes.count(wish => wish.home is some(home) and not wish.allowed.has(home))
  if best is some(to_beat) and (so_far.0 + evicted, so_far.1, so_far.2) >= to_beat { return }
  at = wishes.find_min_by(wish => wish.allowed.size) else {
    best = so_far
    return
  }

  next = wishes.remove(at)
  for room in next.allowed.sorted_by(id => next.home != id) {
    var rest = copy wishes
    for edit other in rest {
      if share_a_night(next.visit, other.visit) { other.allowed.retain(id => id != room) }
    }

    try_all(house, rest, next.add_to(so_far, house, room), edit best)
  }
}

fn best_score(house: Rooms, take wishes: List<Wish>) -> Score? {
  for edit wish in wishes {
    needs = wish.visit.needs
    if not wish.has_left { wish.allowed.retain(room => model_fits(house[room], needs)) }
  }

  var best: Score? = none
  try_all(house, wishes, (0, 0, 0), edit best)
  best
}

fn wishes_for(book: Book, request: Request, choice: RoomId?, today: Day) -> List<Wish> {
  all_rooms: List<RoomId> = [jasmine, olive, saffron, mint, cedar, indigo, atlas]
  chosen_rooms = all_rooms.filter(room => choice is none or choice == room)
  var wishes = book.stays.map(other => {
    is_free = not other.is_promised and other.status is :booked and other.visit.arrival >= today
    Wish {
      visit: other.visit,
      allowed: if is_free { all_rooms } else { [other.room] },
      home: other.room,
      has_left: other.status is :checked_out(_),
    }
  })

  match request {
    :inquiry(asked) => {
      allowed: List<RoomId> = if asked.promised is some(room) { [room] } else { chosen_rooms }
      wishes.push(Wish { visit: asked.visit, allowed, home: none })
    }
    :amend(index, asked) => {
      subject = book.stays[index]
      is_free = not subject.is_promised and subject.status is :booked and asked.arrival >= today
      allowed: List<RoomId> = if is_free { chosen_rooms } else { [subject.room] }
      wishes[index] = Wish { visit: asked, allowed, home: subject.room }
    }
    :move(index) => {
      subject = book.stays[index]
      is_free = not subject.is_promised and subject.status is :booked
      elsewhere = chosen_rooms.filter(room => choice is not none or room != subject.room)
      allowed: List<RoomId> = if is_free { elsewhere } else { [subject.room] }
      wishes[index] = Wish { visit: subject.visit, allowed, home: subject.room }
    }
  }

  for late in book.stays {
    if late.status is not :checked_in or late.visit.departure >= today { continue }
    holder = book.stays.find_where(other => other.room == late.room and other.visit.covers(today))
    for index in 0..wishes.size {
      if wishes[index].visit.covers(today) and holder != index {
        wishes[index].late_rooms.push(late.room)
      }
    }
  }

  wishes
}

fn compare_with_model(book: Book, request: Request, choice: RoomId?, today: Day) {
  wishes = wishes_for(book, request, choice, today)
  best = best_score(book.rooms, wishes)
  found: Plan? = plan(book, request, choice, today) catch _ { none }
  expect (found is none) == (best is none)
  offered = found else return
  after = offered.after.stays
  var score: Score = (0, 0, 0)
  for i, wish in wishes {
    expect wish.allowed.has(after[i].room)
    score = wish.add_to(score, book.rooms, after[i].room)
  }

  expect best == score

  // The steps that the host is shown are just the moves that would happen.
  for i, before in book.stays {
    shown = offered.steps.filter(step => step.index == i).map(step => step.to)
    expect if i == offered.subject or after[i].room == before.room {
      shown.is_empty()
    } else {
      shown == [after[i].room]
    }
  }

  // Each makes way for a guest who was named before it, and who does take its room.
  for at, step in offered.steps {
    incomer = step.makes_way_for
    expect incomer == offered.subject
      or offered.steps[..at].any(earlier => earlier.index == incomer)
    expect after[incomer].clashes_with(step.stay)
  }
}

fn compare_random_requests(edit rng: random.Rng, book: Book) {
  for _ in 0..20 {
    (asked, index) = (random_visit(edit rng, "New"), rng.below(book.stays.size))
    request = [
      Request.inquiry(Inquiry { visit: asked }),
      :inquiry(Inquiry { visit: asked, promised: rng.below(room_count) }),
      :amend(index, asked),
      :move(index),
    ][rng.below(4)]

    choice: RoomId? = if rng.below(2) == 0 { rng.below(room_count) } else { none }
    compare_with_model(book, request, choice, march.day(rng.below(3)))
  }
}

test "a plan exists just when the model finds one, with as few moves and as little waste" (
  seed: u64,
) {
  set_time_limit(120s)
  var rng = random.new(seed)
  book = random_book(edit rng, 18)
  compare_random_requests(edit rng, book)
}

test "with many late guests, a plan avoids their rooms just as far as the model does" (seed: u64) {
  set_time_limit(120s)
  var rng = random.new(seed)
  var book = random_book(edit rng, 18)
  for _ in 0..=rng.below(8) {
    late = checked_in(march.stay("Late", rng.below(room_count), -2, rng.below(3) - 1, solo))
    book.apply(Chain { goal: :add(late), moves: [] }) catch _ { continue }
  }

  compare_random_requests(edit rng, book)
}
