// Turns what the host wants into the shortest chain that brings it about. The search only proposes
// rooms: a chain is offered once a copy of the book has accepted it.
import ./book { Book, Chain, Goal, Move }
import ./days { Day }
import ./rooms { Needs, Room, RoomId, room_count }
import ./search { Slot }
import ./stays { Stay, Visit }

// The stay that a request is about is its subject.
pub type Request =
  | inquiry(Visit, RoomId?)  // a new stay, with the room that it's promised, if any
  | amend(Size, Visit)
  | move(Size)

// One link of a chain. `stay` is as it was before.
pub data Step { index: Size, stay: Stay, to: RoomId, makes_way_for: Size }

// `after` is the book as approval would leave it, and `subject` is a position in it. The steps move
// other guests, and each comes after the one that it makes way for.
pub data Plan { after: Frozen<Book>, subject: Size, steps: List<Step> }

// Each step is about a different stay of the book, and none is about the subject.
spec fn are_of_other_stays(steps: [Step], book: Book, subject: Int) -> Bool {
  every at, step in steps {
    step.index != subject
      and step.index < book.stays.size
      and step.stay == book.stays[step.index]
      and every earlier in 0..at { steps[earlier].index != step.index }
  }
}

// Why there's no chain.
pub type Obstacle =
  | unsuitable  // no room that the subject could have suits it
  | held(Stay)  // the only such room has a guest who can't be moved
  | full(Day)   // every room is taken on this night
  | stuck(Day)  // however they're moved, the guests who are here on this night don't fit

// A guest who was due before today may be in the room already, with the check-in forgotten, so the
// search leaves them alone too.
fn may_be_shuffled(stay: Stay, today: Day) -> Bool {
  not stay.is_pinned() and stay.visit.arrival >= today
}

// How much more a room has than a party needs. Among chains of the same length the one with the
// least wins, which keeps large rooms and courtyard rooms for those who need them.
fn waste(room: Room, needs: Needs) -> Size {
  room.beds.sleepers() - needs.beds.sleepers() + needs.stairs.max_flights - room.floor.flights
}

// One move costs more than all the waste that a book could hold.
const move_cost = 1 << 32

// A slot that may have any of the allowed rooms that suit it. `home` is the room that it has now.
fn slot_for(book: Book, visit: Visit, home: RoomId?, is_allowed: fn(RoomId) -> Bool) -> Slot {
  var costs: [Size?; room_count] = [none; room_count]
  for id, room in book.rooms {
    if is_allowed(id) and room.suits(visit.needs) {
      costs[id] = if home == id { 0 } else { move_cost + waste(room, visit.needs) }
    }
  }

  Slot { arrival: visit.arrival, departure: visit.departure, costs }
}

fn bystander_slot(book: Book, stay: Stay, today: Day) -> Slot {
  if may_be_shuffled(stay, today) { return slot_for(book, stay.visit, stay.room, _ => true) }
  var costs: [Size?; room_count] = [none; room_count]
  costs[stay.room] = 0
  Slot { arrival: stay.visit.arrival, departure: stay.visit.departure, costs }
}

fn Request.subject(self, book: Book) -> Size {
  match self {
    :inquiry(_, _) => book.stays.size
    :amend(index, _) | :move(index) => index
  }
}

pub fn Request.visit(self, book: Book) -> Visit {
  match self {
    :inquiry(visit, _) | :amend(_, visit) => visit
    :move(index) => book.stays[index].visit
  }
}

// The room that the subject has to have, if the host has none to choose.
pub fn Request.fixed_room(self, book: Book, today: Day) -> RoomId? {
  match self {
    :inquiry(_, promised) => promised
    :amend(index, visit) => {
      stay = Stay { ..book.stays[index], visit }
      if may_be_shuffled(stay, today) { none } else { stay.room }
    }
    :move(index) => if book.stays[index].is_pinned() { book.stays[index].room } else { none }
  }
}

fn Request.goal(self, room: RoomId) -> Goal {
  match self {
    :inquiry(visit, promised) => :add(Stay { visit, room, is_promised: promised is not none })
    :amend(index, visit) => :amend(index, visit)
    :move(_) => :rearrange
  }
}

// Plans the request with as few moves as there can be. The subject gets `choice` if there is one,
// and otherwise the room that's easiest to open.
pub fn plan(book: Book, request: Request, choice: RoomId?, today: Day) -> Plan {
  // Nobody is lost, and nobody's dates change but those that the host has asked to amend.
  claim if succeeds {
    result.after.stays.size == book.stays.size + if request is :inquiry(_, _) { 1 } else { 0 }
  }

  claim if succeeds {
    every i in 0..book.stays.size {
      result.after.stays[i].visit
        == if request is :amend(index, amended) and index == i {
          amended
        } else {
          book.stays[i].visit
        }
    }
  }

  // Approval saves `after` whole, so the rooms, promises and statuses in it have to be as they
  // were, and guests who have checked in or were promised a room have to keep it.
  claim if succeeds { result.after.rooms == book.rooms }
  claim if succeeds {
    every i, was in book.stays {
      result.after.stays[i].is_promised == was.is_promised
        and result.after.stays[i].status == was.status
    }
  }

  claim if succeeds {
    every i, was in book.stays {
      if was.is_promised or was.status is not :booked { result.after.stays[i].room == was.room }
    }
  }

  // A promised room is the one that's booked, and the promise is recorded.
  claim if succeeds and request is :inquiry(_, some(room)) {
    result.after.stays[book.stays.size].room == room
      and result.after.stays[book.stays.size].is_promised
  }

  // An inquiry is booked for just the visit that was asked for, with no promise that wasn't made.
  claim if succeeds and request is :inquiry(asked, promised) {
    result.after.stays[book.stays.size].visit == asked
      and result.after.stays[book.stays.size].status is :booked
      and result.after.stays[book.stays.size].is_promised == (promised is not none)
  }

  // The steps that the host is shown all happen, and nobody else but the subject is moved.
  claim if succeeds {
    result.subject == match request {
      :inquiry(_, _) => book.stays.size
      :amend(index, _) | :move(index) => index
    }
  }

  claim if succeeds { are_of_other_stays(result.steps, book, result.subject) }
  claim if succeeds {
    every step in result.steps { result.after.stays[step.index].room == step.to }
  }

  claim if succeeds {
    every i, was in book.stays {
      i == result.subject
        or result.after.stays[i].room == was.room
        or any step in result.steps { step.index == i }
    }
  }

  (subject, visit) = (request.subject(book), request.visit(book))
  home = book.stays.get(subject)?.room
  only_room = request.fixed_room(book, today) else choice
  wanted = slot_for(book, visit, home, room => {
    if only_room is some(only) { room == only } else { request is not :move(_) or home != room }
  })

  if wanted.costs.all(cost => cost is none) { fail Obstacle.unsuitable }

  var slots = book.stays.map(stay => bystander_slot(book, stay, today))
  if subject < slots.size { slots[subject] = wanted } else { slots.push(wanted) }
  if plain_obstacle(book, slots, subject, today) is some(obstacle) { fail obstacle }
  chosen = search.cheapest_rooms(slots) catch stuck { fail Obstacle.stuck(stuck.day) }

  steps = steps_in_order(book, chosen, subject, visit)
  subject_room = only_room else chosen[subject]
  var moves = steps.map(step => Move { stay: step.index, to: step.to })
  if home is not none { moves.push(Move { stay: subject, to: subject_room }) }

  var after = copy book
  after.apply(Chain { goal: request.goal(subject_room), moves }) catch _ {
    panic("the search proposed a chain that breaks a rule")
  }

  Plan { after: Frozen.of(after), subject, steps }
}

// Looks for a reason that's easier to give a guest than that the search found nothing.
fn plain_obstacle(book: Book, slots: [Slot], subject: Size, today: Day) -> Obstacle? {
  wanted = slots[subject]
  var others = List<Stay>()
  for index, stay in book.stays {
    overlaps = stay.visit.arrival < wanted.departure and wanted.arrival < stay.visit.departure
    if index != subject and overlaps { others.push(stay) }
  }

  // The house can only fill up on a night when somebody arrives.
  for night in others.map(stay => max(stay.visit.arrival, wanted.arrival)).sorted() {
    if others.count(stay => stay.visit.covers(night)) == room_count { return :full(night) }
  }

  if wanted.costs.count(cost => cost is not none) > 1 { return none }
  :held(try others.first_where(stay => {
    wanted.costs[stay.room] is not none and not may_be_shuffled(stay, today)
  }))
}

// Follows the chain from the subject, to those it displaces, to those that they displace.
fn steps_in_order(book: Book, chosen: [RoomId], subject: Size, visit: Visit) -> List<Step> {
  claim are_of_other_stays(result, book, subject)

  var steps = List<Step>(), placed: List<Stay> = [Stay { visit, room: chosen[subject] }]
  var indexes: List<Size> = [subject], next = 0
  while next < placed.size {
    invariant are_of_other_stays(steps, book, subject)
    invariant indexes.has(subject) and every step in steps { indexes.has(step.index) }

    for index, stay in book.stays {
      invariant are_of_other_stays(steps, book, subject)
      invariant indexes.has(subject) and every step in steps { indexes.has(step.index) }

      if stay.clashes_with(placed[next]) and not indexes.has(index) {
        steps.push(Step { index, stay, to: chosen[index], makes_way_for: indexes[next] })
        placed.push(Stay { ..stay, room: chosen[index] })
        indexes.push(index)
      }
    }

    next += 1
  }

  steps
}
