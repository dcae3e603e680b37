// One party's stay. It has a single room, so there's no way to record a change of rooms midway.
import ./days { Day }
import ./rooms { Name, Needs, RoomId, Rooms }

// What a guest asks for. They sleep here from the night of `arrival` to the morning of `departure`.
pub data Visit { guest: Name, arrival: Day, departure: Day, needs: Needs }
  where arrival < departure, "a stay lasts at least one night"

// A visit that isn't booked yet, with the room that it's promised, if any.
pub data Inquiry { visit: Visit, promised: RoomId? = none }

// A check-out has no day if the stay was closed without a check-in, or if an older book has it.
pub type Status = booked | checked_in | checked_out(Day?)

pub data Stay { visit: Visit, room: RoomId, is_promised: Bool = false, status: Status = :booked }

// How a stay stands on a given day.
pub type Standing =
  | movable     // due today or later, and promised no room
  | promised    // due today or later, and promised this room
  | overdue     // due before today, and not checked in
  | checked_in  // and due out today or later
  | late        // due out before today, and still checked in
  | checked_out

// What housekeeping still needs to know about a guest who checked out, once their stay is canceled.
pub data CheckOut { guest: Name, room: RoomId, day: Day }

pub fn Visit.nights(self) -> Int { @departure - @arrival }
pub fn Visit.covers(self, night: Int) -> Bool { @arrival <= night < @departure }

// Leaving early gives up the remaining nights, though never the first.
pub fn Visit.departure_if_leaving(self, today: Day) -> Day {
  // The stay keeps its first night and those that have been slept, and gains none.
  claim every night: Int {
    (@arrival <= night < result) == (@covers(night) and (night == @arrival or night < today))
  }

  today.clamp(@arrival + 1, @departure)
}

pub fn Visit.overlaps(self, other: Visit) -> Bool {
  // Two visits overlap just when there's a night that both spend here.
  claim result == any night: Int { @covers(night) and other.covers(night) }

  @arrival < other.departure and other.arrival < @departure
}

pub fn Stay.clashes_with(self, other: Stay) -> Bool {
  @room == other.room and @visit.overlaps(other.visit)
}

pub fn Stay.standing(self, today: Day) -> Standing {
  match @status {
    :booked if @visit.arrival < today => :overdue
    :booked => if @is_promised { :promised } else { :movable }
    :checked_in => if @visit.departure < today { :late } else { :checked_in }
    :checked_out(_) => :checked_out
  }
}

// Whether the stay has to keep its room.
pub fn Stay.is_pinned(self) -> Bool { @is_promised or @status is not :booked }

// The day whose housekeeping list has the room stripped and cleaned after this stay.
pub fn Stay.cleaning_day(self, today: Day) -> Day {
  match @status {
    :checked_out(some(day)) => day
    :checked_in => max(@visit.departure, today)
    :booked | :checked_out(none) => @visit.departure
  }
}

pub fn Stay.has_left_by(self, day: Day) -> Bool {
  @status is :checked_out(some(left)) and left <= day
}

// Such as "1 Mar – 4 Mar".
pub fn Visit.dates(self) -> Text { "{days.short(@arrival)} – {days.short(@departure)}" }

// Such as "Mon 1 Mar 2027 – Thu 4 Mar 2027".
pub fn Visit.long_dates(self) -> Text { "{days.long(@arrival)} – {days.long(@departure)}" }

// Such as "Amal (1 Mar – 4 Mar)".
pub fn Visit.title(self) -> Text { "{@guest} ({@dates()})" }

pub fn Inquiry.has_lapsed(self, today: Day) -> Bool { @visit.arrival < today }

pub fn Inquiry.may_have(self, rooms: Rooms, room: RoomId) -> Bool {
  rooms[room].suits(@visit.needs) and (@promised is none or @promised == room)
}

// Whether it would get a room in an empty house.
pub fn Inquiry.is_suited(self, rooms: Rooms) -> Bool {
  claim result == any room in 0..rooms.size { @may_have(rooms, room) }

  if @promised is some(room) { return rooms[room].suits(@visit.needs) }
  rooms.any(room => room.suits(@visit.needs))
}

pub fn Inquiry.on_dates(self, arrival: Day, departure: Day) -> Inquiry {
  Inquiry { visit: Visit { ..@visit, arrival, departure }, promised: @promised }
}
