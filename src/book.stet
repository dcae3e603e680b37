// The book of stays. Every change goes through this module, which keeps the house's rules.
import ./days { Day }
import ./rooms { Room, RoomId, Rooms, room_count }
import ./stays { CheckOut, Inquiry, Status, Stay, Visit }

// A stay is known by its position in `stays`.
pub type Book {
  pub readonly rooms: Rooms,
  pub readonly stays: List<Stay>,
  pub readonly canceled_check_outs: List<CheckOut>,
  // In the order added. They hold no nights.
  pub readonly waiting: List<Inquiry>,
}
  // Two stays never share a room on the same night.
  claim has_no_clash(@stays)
  // Everyone who hasn't left yet has a room that suits them.
  claim suits_everyone(@rooms, @stays)
  // Two guests are never checked in to the same room, whatever their dates.
  claim has_no_shared_key(@stays)
  // Guests who have checked in or were promised a room are never moved. A cancellation shifts the
  // stays' positions, so `cancel` has a claim of its own.
  claim every method except [cancel] { keeps_pinned(old @stays, @stays) }
  // Nothing that's done to a stay changes a room's name, floor or beds.
  claim every method except [set_room] { @rooms == old @rooms }
  // A guest who is checked in stays so, and in the book, until they check out.
  claim every method except [check_out] { keeps_occupants(old @stays, @stays) }
  // No change forgets that a guest has left a room, or on which day.
  claim every method { keeps_check_outs(old self, self) }
  // No inquiry is waiting twice.
  claim has_no_repeat(@waiting)
  // Nothing that's done to a stay or a room changes who is waiting.
  claim every method except [add_waiting, remove_waiting] { @waiting == old @waiting }

spec fn has_no_repeat(waiting: [Inquiry]) -> Bool {
  every j in 0..waiting.size {
    every i in 0..j { waiting[i] != waiting[j] }
  }
}

spec fn are_apart(a: Stay, b: Stay) -> Bool {
  a.room != b.room or a.visit.departure <= b.visit.arrival or b.visit.departure <= a.visit.arrival
}

spec fn has_no_clash(stays: [Stay]) -> Bool {
  every i in 0..stays.size {
    every j in 0..stays.size { i == j or are_apart(stays[i], stays[j]) }
  }
}

spec fn share_a_key(a: Stay, b: Stay) -> Bool {
  a.room == b.room and a.status is :checked_in and b.status is :checked_in
}

spec fn has_no_shared_key(stays: [Stay]) -> Bool {
  every i in 0..stays.size {
    every j in 0..stays.size { i == j or not share_a_key(stays[i], stays[j]) }
  }
}

spec fn is_suited(rooms: Rooms, stay: Stay) -> Bool {
  stay.status is :checked_out(_) or rooms[stay.room].suits(stay.visit.needs)
}

spec fn suits_everyone(rooms: Rooms, stays: [Stay]) -> Bool {
  every i in 0..stays.size { is_suited(rooms, stays[i]) }
}

spec fn keeps_pinned(before: [Stay], after: [Stay]) -> Bool {
  before.size <= after.size and every i in 0..before.size {
    if before[i].is_promised or before[i].status is not :booked { after[i].room == before[i].room }
  }
}

spec fn keeps_occupants(before: [Stay], after: [Stay]) -> Bool {
  every was in before {
    if was.status is :checked_in {
      any now in after { share_a_key(was, now) }
    }
  }
}

pub spec fn Book.has_check_out(self, room: Int, day: Day) -> Bool {
  any stay in @stays { stay.room == room and stay.status == :checked_out(day) }
    or any left in @canceled_check_outs { left.room == room and left.day == day }
}

spec fn keeps_check_outs(before: Book, after: Book) -> Bool {
  every room in 0..room_count {
    every day: Day {
      if before.has_check_out(room, day) { after.has_check_out(room, day) }
    }
  }
}

pub data Move { stay: Size, to: RoomId }

// What a chain's moves are for.
pub type Goal =
  | add(Stay)           // to take a new stay
  | amend(Size, Visit)  // to change one stay's visit, as its guest has asked
  | rearrange           // for their own sake

// The moves happen at once, so two stays can swap rooms.
pub data Chain { goal: Goal, moves: List<Move> }

// Why a change would break a rule.
pub type Refusal =
  | pinned(Stay)
  | unsuitable(Stay)
  | clash(Stay, Stay)
  | both_checked_in(Stay, Stay)
  | still_checked_in(Stay)
  | already_waiting(Inquiry)
  | lapsed

pub fn Refusal.explain(self) -> Text {
  match self {
    :pinned(stay) => "{stay.visit.title()} can't be moved."
    :unsuitable(stay) => "{stay.visit.title()} needs {stay.visit.needs.describe()}."
    :clash(stay, other) => "{stay.visit.title()} and {other.visit.title()} would share a room."
    :both_checked_in(stay, other) =>
      "{stay.visit.title()} and {other.visit.title()} can't both be checked in to one room."
    :still_checked_in(stay) => "{stay.visit.guest} has to check out first."
    :already_waiting(inquiry) => "{inquiry.visit.guest} is already waiting."
    :lapsed => "An inquiry that begins before today can't go on the waiting list."
  }
}

spec fn is_clear_of_others(stays: [Stay], index: Int) -> Bool {
  every j in 0..stays.size {
    j == index or (are_apart(stays[index], stays[j]) and not share_a_key(stays[index], stays[j]))
  }
}

// Fails unless the stay at `index` keeps the rules among these stays.
fn check_stay(rooms: Rooms, stays: [Stay], index: Size) {
  require index < stays.size

  claim succeeds == (is_suited(rooms, stays[index]) and is_clear_of_others(stays, index))

  stay = stays[index]
  if stay.status is not :checked_out(_) and not rooms[stay.room].suits(stay.visit.needs) {
    fail Refusal.unsuitable(stay)
  }

  for at, other in stays {
    if at == index or other.room != stay.room { continue }
    if stay.visit.overlaps(other.visit) { fail Refusal.clash(stay, other) }
    if stay.status is :checked_in and other.status is :checked_in {
      fail Refusal.both_checked_in(stay, other)
    }
  }
}

pub fn Book.empty(take rooms: Rooms) -> Book {
  Book { rooms, stays: [], canceled_check_outs: [], waiting: [] }
}

pub fn Book.new(
  take rooms: Rooms,
  take stays: List<Stay>,
  take canceled_check_outs: List<CheckOut> = [],
  take waiting: List<Inquiry> = [],
) -> Book {
  claim succeeds
    == (has_no_clash(stays)
      and has_no_shared_key(stays)
      and suits_everyone(rooms, stays)
      and has_no_repeat(waiting))
  claim if succeeds {
    result.rooms == rooms
      and result.stays == stays
      and result.canceled_check_outs == canceled_check_outs
      and result.waiting == waiting
  }

  for index in 0..stays.size { check_stay(rooms, stays, index) }
  for at, inquiry in waiting {
    if waiting[..at].has(inquiry) { fail Refusal.already_waiting(inquiry) }
  }

  Book { rooms, stays, canceled_check_outs, waiting }
}

// The room that the moves give a stay, which is `room` if none of them names it.
spec fn room_after(moves: [Move], stay: Int, room: Int) -> Int {
  claim (result == room and every move in moves { move.stay != stay })
    or any move in moves { move.stay == stay and move.to == result }

  last = moves.last() else return room
  if last.stay == stay { last.to } else { room_after(moves[..moves.size - 1], stay, room) }
}

// Returns the stays as the chain would leave them, whether or not that keeps the rules.
pub fn Chain.outcome(self, before: [Stay]) -> List<Stay> {
  // No stay is lost, and the only new one is the one that was asked for.
  claim result.size == before.size + if @goal is :add(_) { 1 } else { 0 }
  claim if @goal is :add(stay) { result[before.size] == stay }

  // Every stay ends up where the moves say, and nobody else is moved.
  claim every i in 0..before.size { result[i].room == room_after(@moves, i, before[i].room) }

  // Nobody's dates or needs change, apart from the visit that's being amended.
  claim every i in 0..before.size {
    result[i].visit
      == if @goal is :amend(index, visit) and index == i { visit } else { before[i].visit }
  }

  claim every i in 0..before.size {
    result[i].is_promised == before[i].is_promised and result[i].status == before[i].status
  }

  var after = copy before
  for move in @moves { after[move.stay].room = move.to }

  match @goal {
    :add(stay) => after.push(stay)
    :amend(index, visit) => after[index].visit = visit
    :rearrange => {}
  }

  after
}

pub spec fn Book.may_become(self, wanted: [Stay]) -> Bool {
  has_no_clash(wanted)
    and has_no_shared_key(wanted)
    and suits_everyone(@rooms, wanted)
    and keeps_pinned(@stays, wanted)
}

pub fn Book.apply(edit self, chain: Chain) {
  // A chain applies completely or not at all, and it's refused only if it would break a rule.
  spec wanted = chain.outcome(old @stays)
  claim @stays == if succeeds { wanted } else { old @stays }
  claim @rooms == old @rooms
  claim succeeds == (old self).may_become(wanted)

  after = chain.outcome(@stays)
  for index, stay in after {
    if @stays.get(index) is some(before) {
      // A stay that hasn't changed can only clash with one that has, which is checked in its turn.
      if stay == before { continue }
      if before.is_pinned() and stay.room != before.room { fail Refusal.pinned(before) }
    }

    check_stay(@rooms, after, index)
  }

  @stays = after
}

pub fn Book.check_cancelable(self, index: Size) {
  if @stays[index].status is :checked_in { fail Refusal.still_checked_in(@stays[index]) }
}

pub fn Book.cancel(edit self, index: Size) {
  require index < @stays.size

  claim fails == (old @stays[index].status is :checked_in)
  claim if succeeds {
    @stays == (old @stays)[..index] + (old @stays)[index + 1..]
  } else {
    self == old self
  }

  @check_cancelable(index)
  stay = @stays.remove(index)
  if stay.status is :checked_out(some(day)) {
    @canceled_check_outs.push(CheckOut { guest: stay.visit.guest, room: stay.room, day })
  }
}

pub fn Book.set_promise(edit self, index: Size, is_promised: Bool) {
  require index < @stays.size

  claim @stays == (old @stays).with_item_at(index, Stay { ..old @stays[index], is_promised })

  @stays[index].is_promised = is_promised
}

// The position of the guest who has checked in to this room and not yet out.
pub fn Book.occupant(self, room: RoomId) -> Size? {
  @stays.find_where(stay => stay.room == room and stay.status is :checked_in)
}

// The guest who should have left this room before today, and hasn't checked out.
pub fn Book.late_guest(self, room: RoomId, today: Day) -> Visit? {
  stay = @stays[try @occupant(room)]
  if stay.standing(today) is :late { stay.visit } else { none }
}

const max_nights_early = 7

pub type CheckInRefusal = already_in | already_out | too_early | held(Stay) | occupied(Stay)

// Whether `other` has this stay's room on a night from tonight until its guest is due.
spec fn holds_extra_night(other: Stay, stay: Stay, today: Day) -> Bool {
  other.room == stay.room
    and max(today, other.visit.arrival) < min(stay.visit.arrival, other.visit.departure)
}

pub spec fn with_check_in(stays: [Stay], index: Int, today: Day) -> [Stay] {
  was = stays.get(index) else return stays
  visit = if today < was.visit.arrival { Visit { ..was.visit, arrival: today } } else { was.visit }
  stays.with_item_at(index, Stay { ..was, visit, status: :checked_in })
}

// For a guest who is early, today becomes the arrival.
pub fn Book.check_in(edit self, index: Size, today: Day) {
  require index < @stays.size

  // Nobody is given the key to a room that the last guest still has.
  claim if succeeds {
    every other in old @stays {
      other.room != @stays[index].room or other.status is not :checked_in
    }
  }

  // A guest who is due within a week is always let into a room that nobody has.
  spec was = old @stays[index]
  claim succeeds
    == (was.status is :booked
      and was.visit.arrival <= today + 7
      and not (old @stays).any(other => holds_extra_night(other, was, today))
      and not (old @stays).any(other => other.room == was.room and other.status is :checked_in))

  // Their status and an early arrival change together or not at all, and nothing else changes.
  claim @stays == if succeeds { with_check_in(old @stays, index, today) } else { old @stays }

  // Nobody loses a night, gains one that's past, or has their departure, needs or promise changed.
  claim every i, before in old @stays {
    now = @stays[i]
    min(before.visit.arrival, today) <= now.visit.arrival <= before.visit.arrival
      and now.visit.departure == before.visit.departure
      and now.visit.needs == before.visit.needs
      and now.is_promised == before.is_promised
  }

  stay = @stays[index]
  if stay.status is :checked_in { fail CheckInRefusal.already_in }
  if stay.status is :checked_out(_) { fail CheckInRefusal.already_out }
  if stay.visit.arrival - today > max_nights_early { fail CheckInRefusal.too_early }
  visit = Visit { ..stay.visit, arrival: min(stay.visit.arrival, today) }
  arrived = Stay { ..stay, visit, status: :checked_in }
  for at, other in @stays {
    if at != index and other.clashes_with(arrived) { fail CheckInRefusal.held(other) }
  }

  if @occupant(stay.room) is some(other) { fail CheckInRefusal.occupied(@stays[other]) }
  @stays[index] = arrived
}

pub fn Book.check_out(edit self, index: Size, today: Day) {
  require index < @stays.size, @stays[index].status is not :checked_out(_)

  // Only this stay changes, and only in its status and the nights that it gives up.
  spec was = old @stays[index]
  spec visit = Visit { ..was.visit, departure: was.visit.departure_if_leaving(today) }
  spec status = Status.checked_out(if was.status is :booked { none } else { today })
  claim @stays == (old @stays).with_item_at(index, Stay { ..was, visit, status })
  claim if was.status is :checked_in { @has_check_out(was.room, today) }

  edit stay = @stays[index]
  stay.visit.departure = stay.visit.departure_if_leaving(today)
  stay.status = :checked_out(if stay.status is :checked_in { today } else { none })
}

// Changes a room's description, unless it would no longer suit somebody who has it.
pub fn Book.set_room(edit self, id: RoomId, take room: Room) {
  claim @stays == old @stays
  claim every other in 0..room_count {
    @rooms[other] == if succeeds and other == id { room } else { (old @rooms)[other] }
  }

  claim fails == any stay in @stays {
    stay.room == id and stay.status is not :checked_out(_) and not room.suits(stay.visit.needs)
  }

  for stay in @stays {
    if stay.room == id and stay.status is not :checked_out(_) and not room.suits(stay.visit.needs) {
      fail Refusal.unsuitable(stay)
    }
  }

  @rooms[id] = room
}

pub fn Book.add_waiting(edit self, inquiry: Inquiry, today: Day) {
  // A waiting inquiry holds no night and moves nobody.
  claim @stays == old @stays
  claim fails == (inquiry.visit.arrival < today or (old @waiting).has(inquiry))
  claim @waiting == if succeeds { old @waiting + [inquiry] } else { old @waiting }

  if inquiry.has_lapsed(today) { fail Refusal.lapsed }
  if @waiting.has(inquiry) { fail Refusal.already_waiting(inquiry) }
  @waiting.push(inquiry)
}

pub fn Book.remove_waiting(edit self, entry: Size) {
  require entry < @waiting.size

  claim @stays == old @stays and @canceled_check_outs == old @canceled_check_outs
  claim @waiting == (old @waiting)[..entry] + (old @waiting)[entry + 1..]

  @waiting.remove(entry)
}
