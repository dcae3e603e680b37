// Turns what the host wants into the shortest chain that brings it about. The search chooses the
// rooms, and the chain is applied to a copy of the book, which approval then saves.
part proofs/planner

import ./book { Book, Chain, Goal, Move }
import ./days { Day }
import ./rooms { Needs, Room, RoomId, room_count }
import ./search { Slot }
import ./stays { Inquiry, Stay, Visit }

// The stay that a request is about is its subject.
pub type Request = inquiry(Inquiry) | amend(Size, Visit) | move(Size)

// One link of a chain. `stay` is as it was before.
pub data Step { index: Size, stay: Stay, to: RoomId, makes_way_for: Size }

// `after` is the book as approval would leave it, and `subject` is a position in it. The steps move
// other guests, and each comes after the one that it makes way for.
pub data Plan { after: Frozen<Book>, subject: Size, steps: List<Step> }

// Each step is about a different stay of the book, and none is about the subject.
spec fn are_of_other_stays(steps: [Step], book: Book, subject: Int) -> Bool {
  every at, step in steps {
    step.index != subject
      and step.index < book.stays.size
      and step.stay == book.stays[step.index]
      and every earlier in 0..at { steps[earlier].index != step.index }
  }
}

// Why there's no chain.
pub type Obstacle =
  | unsuitable  // no room that the subject could have suits it
  | held(Stay)  // the only such room has a guest who can't be moved
  | full(Day)   // every room is taken on this night
  | stuck(Day)  // however they're moved, the guests who are here on this night don't fit

// An overdue guest may be in the room already, with the check-in forgotten, so the search leaves
// them alone too.
pub fn may_be_shuffled(stay: Stay, today: Day) -> Bool { stay.standing(today) is :movable }

// This is false on the day that the plan is made, but it may wait for approval past midnight.
pub fn Plan.moves_overdue_guest(self, before: Book, request: Request, today: Day) -> Bool {
  for index, was in before.stays {
    now = @after.stays[index]
    if now.room != was.room and now.visit.arrival < today and request != Request.move(index) {
      return true
    }
  }

  false
}

// How much more a room has than a party needs. Among chains that otherwise tie, the one with the
// least wins, which keeps large rooms and courtyard rooms for those who need them.
fn waste(room: Room, needs: Needs) -> Size {
  room.beds.sleepers() - needs.beds.sleepers() + needs.stairs.max_flights - room.floor.flights
}

// Whether this room is a late guest's, and would be given out for tonight. `was` is the stay as the
// book has it.
fn takes_late_room(book: Book, was: Stay?, visit: Visit, room: RoomId, today: Day) -> Bool {
  if was is some(stay) and stay.room == room and stay.visit.covers(today) { return false }

  // Finding a late guest reads the whole book, so it's only done for tonight's few stays.
  visit.covers(today) and book.late_guest(room, today) is not none
}

// One late guest's room costs more than all the waste that a book could hold, and one move costs
// more than that waste and a late guest's room in every lane.
const late_room_cost = 1 << 32
const move_cost = (room_count + 1) * late_room_cost

// A slot that may have any of the allowed rooms that suit it.
fn priced_slot(
  book: Book,
  was: Stay?,
  visit: Visit,
  today: Day,
  is_allowed: fn(RoomId) -> Bool,
) -> Slot {
  claim result.arrival == visit.arrival and result.departure == visit.departure
  claim is_priced(result, book, was, visit, today)
  claim every id, room in book.rooms {
    (result.costs[id] is not none) == (is_allowed(id) and room.suits(visit.needs))
  }

  var costs: [Size?; room_count] = [none; room_count]
  for id, room in book.rooms {
    if is_allowed(id) and room.suits(visit.needs) {
      for_moving = if was?.room == id { 0 } else { move_cost + waste(room, visit.needs) }
      for_late_guest = if takes_late_room(book, was, visit, id, today) { late_room_cost } else { 0 }
      costs[id] = for_moving + for_late_guest
    }
  }

  Slot { arrival: visit.arrival, departure: visit.departure, costs }
}

fn bystander_slot(book: Book, stay: Stay, today: Day) -> Slot {
  claim result.arrival == stay.visit.arrival and result.departure == stay.visit.departure
  claim is_priced(result, book, stay, stay.visit, today)
  claim every id, room in book.rooms {
    (result.costs[id] is not none)
      == if may_be_shuffled(stay, today) { room.suits(stay.visit.needs) } else { id == stay.room }
  }

  if may_be_shuffled(stay, today) { return priced_slot(book, stay, stay.visit, today, _ => true) }
  var costs: [Size?; room_count] = [none; room_count]
  costs[stay.room] = 0
  Slot { arrival: stay.visit.arrival, departure: stay.visit.departure, costs }
}

fn Request.subject(self, book: Book) -> Size {
  match self {
    :inquiry(_) => book.stays.size
    :amend(index, _) | :move(index) => index
  }
}

pub fn Request.visit(self, book: Book) -> Visit {
  match self {
    :inquiry(asked) => asked.visit
    :amend(_, visit) => visit
    :move(index) => book.stays[index].visit
  }
}

// The room that the subject has to have, if the host has none to choose.
pub fn Request.fixed_room(self, book: Book, today: Day) -> RoomId? {
  match self {
    :inquiry(asked) => asked.promised
    :amend(index, visit) => {
      stay = Stay { ..book.stays[index], visit }
      if may_be_shuffled(stay, today) { none } else { stay.room }
    }
    :move(index) => if book.stays[index].is_pinned() { book.stays[index].room } else { none }
  }
}

fn Request.goal(self, room: RoomId) -> Goal {
  match self {
    :inquiry(asked) =>
      :add(Stay { visit: asked.visit, room, is_promised: asked.promised is not none })
    :amend(index, visit) => :amend(index, visit)
    :move(_) => :rearrange
  }
}

// What the host would accept, said without the search's slots and costs.
spec fn may_have(
  book: Book,
  request: Request,
  choice: RoomId?,
  today: Day,
  index: Int,
  room: RoomId,
) -> Bool {
  visit = visit_after(book, request, index) else return false
  suits = book.rooms[room].suits(visit.needs)
  is_chosen = choice is none or choice == room
  stay = book.stays.get(index) else {
    return suits
      and if request is :inquiry(Inquiry { promised: some(promised), .. }) {
        room == promised
      } else {
        is_chosen
      }
  }

  is_pinned = stay.is_promised or stay.status is not :booked
  is_held = is_pinned or visit.arrival < today
  is_home = room == stay.room
  match request {
    :move(moved) if moved == index => suits
      and if is_pinned { is_home } else { choice == room or (choice is none and not is_home) }
    :amend(amended, _) if amended == index => suits and if is_held { is_home } else { is_chosen }
    else => if is_held { is_home } else { suits }
  }
}

spec fn visit_after(book: Book, request: Request, index: Int) -> Visit? {
  match request {
    :inquiry(asked) if index == book.stays.size => asked.visit
    :amend(amended, visit) if index == amended => visit
    else => book.stays.get(index)?.visit
  }
}

// `chosen` gives every stay a room that it may have, and that's its own on each of its nights.
pub spec fn is_solution(
  book: Book,
  request: Request,
  choice: RoomId?,
  today: Day,
  chosen: [RoomId],
) -> Bool {
  chosen.size == book.stays.size + (if request is :inquiry(_) { 1 } else { 0 })
    and every i, room in chosen {
      may_have(book, request, choice, today, i, room) and every j, other in chosen {
        if i != j
            and room == other
            and visit_after(book, request, i) is some(a)
            and visit_after(book, request, j) is some(b) {
          a.departure <= b.arrival or b.departure <= a.arrival
        }
      }
    }
}

spec fn is_placed_anew(book: Book, chosen: [RoomId], index: Int) -> Bool {
  book.stays.get(index)?.room != chosen.get(index)
}

// The number of moves, plus one for an inquiry.
pub spec fn placed_anew(book: Book, chosen: [RoomId]) -> Int {
  range_list(0, chosen.size).count(i => is_placed_anew(book, chosen, i))
}

// The visit has this room tonight, which it didn't before, and a late guest is still in it.
spec fn meets_late_guest(book: Book, was: Stay?, visit: Visit, room: Int, today: Day) -> Bool {
  visit.arrival <= today < visit.departure
    and not (was is some(stay)
      and stay.room == room
      and stay.visit.arrival <= today < stay.visit.departure)
    and any late in book.stays {
      late.room == room and late.status is :checked_in and late.visit.departure < today
    }
}

spec fn is_in_late_room(
  book: Book,
  request: Request,
  today: Day,
  chosen: [RoomId],
  index: Int,
) -> Bool {
  visit_after(book, request, index) is some(visit)
    and chosen.get(index) is some(room)
    and meets_late_guest(book, book.stays.get(index), visit, room, today)
}

// The number of late guests' rooms that are given out for tonight.
spec fn late_rooms(book: Book, request: Request, today: Day, chosen: [RoomId]) -> Int {
  range_list(0, chosen.size).count(i => is_in_late_room(book, request, today, chosen, i))
}

// In a far larger book, the waste could add up to more than `late_room_cost`.
spec fn is_as_good(
  book: Book,
  request: Request,
  today: Day,
  chosen: [RoomId],
  rival: [RoomId],
) -> Bool {
  if book.stays.size <= 100_000_000 {
    placed_anew(book, chosen) < placed_anew(book, rival)
      or (placed_anew(book, chosen) == placed_anew(book, rival)
        and late_rooms(book, request, today, chosen) <= late_rooms(book, request, today, rival))
  }
}

// Plans the request with as few moves as there can be. The subject gets `choice` if there is one,
// and otherwise the room that's easiest to open.
pub fn plan(book: Book, request: Request, choice: RoomId?, today: Day) -> Plan {
  // Nobody is lost, and nobody's dates change but those that the host has asked to amend.
  claim if succeeds {
    result.after.stays.size == book.stays.size + if request is :inquiry(_) { 1 } else { 0 }
  }

  claim if succeeds {
    every i in 0..book.stays.size {
      result.after.stays[i].visit
        == if request is :amend(index, amended) and index == i {
          amended
        } else {
          book.stays[i].visit
        }
    }
  }

  // Approval saves `after` whole, so its rooms, waiting list, promises and statuses have to be as
  // they were, and guests who have checked in or were promised a room have to keep it.
  claim if succeeds {
    result.after.rooms == book.rooms and result.after.waiting == book.waiting
  }

  claim if succeeds {
    every i, was in book.stays {
      result.after.stays[i].is_promised == was.is_promised
        and result.after.stays[i].status == was.status
    }
  }

  claim if succeeds {
    every i, was in book.stays {
      if was.is_promised or was.status is not :booked { result.after.stays[i].room == was.room }
    }
  }

  // A promised room is the one that's booked, and the promise is recorded.
  claim if succeeds and request is :inquiry(Inquiry { promised: some(room), .. }) {
    result.after.stays[book.stays.size].room == room
      and result.after.stays[book.stays.size].is_promised
  }

  // An inquiry is booked for just the visit that was asked for, with no promise that wasn't made.
  claim if succeeds and request is :inquiry(asked) {
    result.after.stays[book.stays.size].visit == asked.visit
      and result.after.stays[book.stays.size].status is :booked
      and result.after.stays[book.stays.size].is_promised == (asked.promised is not none)
  }

  // The steps that the host is shown all happen, and nobody else but the subject is moved.
  claim if succeeds {
    result.subject == match request {
      :inquiry(_) => book.stays.size
      :amend(index, _) | :move(index) => index
    }
  }

  claim if succeeds { are_of_other_stays(result.steps, book, result.subject) }
  claim if succeeds {
    every step in result.steps { result.after.stays[step.index].room == step.to }
  }

  claim if succeeds {
    every i, was in book.stays {
      i == result.subject
        or result.after.stays[i].room == was.room
        or any step in result.steps { step.index == i }
    }
  }

  // Overdue guests are left alone, and the subject gets the room that the host chose.
  claim if succeeds {
    every i, stay in result.after.stays { may_have(book, request, choice, today, i, stay.room) }
  }

  // Nobody is turned away if any way of giving out the rooms would do, and none has fewer moves.
  // Of those with as few, none gives out fewer late guests' rooms for tonight.
  claim every rival: List<RoomId> {
    if is_solution(book, request, choice, today, rival) {
      succeeds
        and is_as_good(book, request, today, result.after.stays.map(stay => stay.room), rival)
    }
  }

  subject = request.subject(book)
  chosen = choose_rooms(book, request, choice, today)
  steps = steps_in_order(book, chosen, subject, request.visit(book))
  after = carried_out(book, request, chosen, steps, proof_only((choice, today)))
  proof fewer_placed(book, request, today, after.stays.map(stay => stay.room), chosen)
  Plan { after: Frozen.of(after), subject, steps }
}

// A copy of the book in which the subject and the steps' stays have their chosen rooms.
fn carried_out(
  book: Book,
  request: Request,
  chosen: [RoomId],
  steps: [Step],
  terms: ProofOnly<(RoomId?, Day)>,
) -> Book {
  proved require is_solution(book, request, terms.0, terms.1, chosen)
  proved require are_steps_for(steps, book, request, chosen)

  claim result.rooms == book.rooms and is_outcome(result.stays, book, request, chosen, steps)
  claim result.waiting == book.waiting

  subject = request.subject(book)
  var moves = steps.map(step => Move { stay: step.index, to: step.to })
  if subject < book.stays.size { moves.push(Move { stay: subject, to: chosen[subject] }) }
  chain = Chain { goal: request.goal(chosen[subject]), moves }

  var after = copy book
  after.apply(chain) catch _ {
    spec wanted = chain.outcome(book.stays)
    proof outcome_keeps_the_rules(wanted, book, request, terms.0, terms.1, chosen, steps)

    // The claims of `plan` say nothing of a call that panics, so this shows that none gets here.
    prove false
    panic("the search proposed a chain that breaks a rule")
  }

  after
}

// A slot for each stay that the book would have.
fn request_slots(book: Book, request: Request, choice: RoomId?, today: Day) -> List<Slot> {
  claim are_request_slots(result, book, request, choice, today)

  subject = request.subject(book)
  was = book.stays.get(subject)
  only_room = request.fixed_room(book, today) else choice
  wanted = priced_slot(book, was, request.visit(book), today, room => {
    if only_room is some(only) {
      room == only
    } else {
      request is not :move(_) or was?.room != room
    }
  })

  var slots = book.stays.map(stay => bystander_slot(book, stay, today))
  if subject < slots.size { slots[subject] = wanted } else { slots.push(wanted) }
  slots
}

fn choose_rooms(book: Book, request: Request, choice: RoomId?, today: Day) -> List<RoomId> {
  claim if succeeds { is_solution(book, request, choice, today, result) }
  claim every rival: List<RoomId> {
    if is_solution(book, request, choice, today, rival) {
      succeeds and is_as_good(book, request, today, result, rival)
    }
  }

  (slots, subject) = (request_slots(book, request, choice, today), request.subject(book))
  if slots[subject].costs.all(cost => cost is none) { fail Obstacle.unsuitable }
  if plain_obstacle(book, slots, subject, today) is some(obstacle) { fail obstacle }
  chosen = search.cheapest_rooms(slots) catch stuck { fail Obstacle.stuck(stuck.day) }
  prove every rival: List<RoomId> {
    if search.is_placement(slots, rival) { is_as_good(book, request, today, chosen, rival) }
  } by {
    cheaper_is_as_good(slots, book, request, today, chosen, rival)
  }

  chosen
}

// Looks for a reason that's easier to give a guest than that the search found nothing.
fn plain_obstacle(book: Book, slots: [Slot], subject: Size, today: Day) -> Obstacle? {
  proved require has_bystanders(slots, book, subject, today)

  claim every rival: List<RoomId> {
    if search.is_placement(slots, rival) { result is none }
  }

  wanted = slots[subject]
  var others = List<Stay>()
  spec var places = List<Int>()
  for index, stay in book.stays {
    invariant are_in_the_way(others, places, book, wanted, subject)
      and every place in places { place < index }

    overlaps = stay.visit.arrival < wanted.departure and wanted.arrival < stay.visit.departure
    if index != subject and overlaps {
      others.push(stay)
      spec places = places + [index]
    }
  }

  // The house can only fill up on a night when somebody arrives.
  for night in others.map(stay => max(stay.visit.arrival, wanted.arrival)).sorted() {
    if others.count(stay => stay.visit.covers(night)) == room_count {
      prove every rival: List<RoomId> { not search.is_placement(slots, rival) } by {
        full_house_has_no_room(slots, book, subject, today, others, places, night, rival)
      }

      return :full(night)
    }
  }

  if wanted.costs.count(cost => cost is not none) > 1 { return none }
  :held(try others.first_where(stay => {
    wanted.costs[stay.room] is not none and not may_be_shuffled(stay, today)
  }))
}

// Follows the chain from the subject, to those it displaces, to those that they displace.
fn steps_in_order(book: Book, chosen: [RoomId], subject: Size, visit: Visit) -> List<Step> {
  claim are_of_other_stays(result, book, subject)
  claim clear_the_way(result, book, chosen, subject, visit)

  var steps = List<Step>(), placed: List<Stay> = [Stay { visit, room: chosen[subject] }]
  var indexes: List<Size> = [subject], next = 0
  while next < placed.size {
    invariant are_of_other_stays(steps, book, subject)
    invariant indexes.has(subject) and every step in steps { indexes.has(step.index) }
    invariant are_in_step(steps, placed, indexes, chosen, subject, visit)
    invariant 0 <= next <= placed.size
      and every at in 0..next { has_cleared(steps, book, subject, placed[at]) }

    for index, stay in book.stays {
      invariant are_in_step(steps, placed, indexes, chosen, subject, visit)
      invariant every i in 0..index {
        indexes.has(i) or not book.stays[i].clashes_with(placed[next])
      }

      if stay.clashes_with(placed[next]) and not indexes.has(index) {
        steps.push(Step { index, stay, to: chosen[index], makes_way_for: indexes[next] })
        placed.push(Stay { ..stay, room: chosen[index] })
        indexes.push(index)
      }
    }

    next += 1
  }

  steps
}
