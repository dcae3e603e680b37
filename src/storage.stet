// Keeps the book in a folder, as one JSON file that's replaced whole.
import io
import json { Json }
import time
import ./book { Book }
import ./days { Day }
import ./rooms { Name, Needs, RoomId, Rooms }
import ./stays { CheckOut, Inquiry, Status, Stay, Visit }

type SavedStatus = booked | checked_in | checked_out

// The file has dates where a Stay has day numbers, so that a person can read it.
data SavedStay {
  guest: Name,
  arrival: time.Date,
  departure: time.Date,
  needs: Needs,
  room: RoomId,
  is_promised: Bool,
  status: SavedStatus,
  checked_out_on: time.Date? = none,
}
  where arrival.day_number() < departure.day_number(), "a stay lasts at least one night",
    checked_out_on is none or status is :checked_out, "checked_out_on needs the status checked_out"

data SavedCheckOut { guest: Name, room: RoomId, day: time.Date }

data SavedInquiry {
  guest: Name,
  arrival: time.Date,
  departure: time.Date,
  needs: Needs,
  promised_room: RoomId? = none,
} where arrival.day_number() < departure.day_number(), "a stay lasts at least one night"

data SavedBook {
  rooms: Rooms,
  stays: List<SavedStay>,
  canceled_check_outs: List<SavedCheckOut> = [],
  waiting: List<SavedInquiry> = [],
}

SavedBook is Json { is_saved = true }

pub data Unreadable { reason: Text }

// A stay and an inquiry begin with the same four fields. These aren't a flattened record, since
// that would change which mistake in a damaged file is reported first.
fn visit_to_saved(visit: Visit) -> (Name, time.Date, time.Date, Needs) {
  (visit.guest, days.date(visit.arrival), days.date(visit.departure), visit.needs)
}

fn visit_from_saved(guest: Name, arrival: time.Date, departure: time.Date, needs: Needs) -> Visit {
  Visit { guest, arrival: arrival.day_number(), departure: departure.day_number(), needs }
}

fn stay_to_saved(stay: Stay) -> SavedStay {
  status: SavedStatus = match stay.status {
    :booked => :booked
    :checked_in => :checked_in
    :checked_out(_) => :checked_out
  }

  (guest, arrival, departure, needs) = visit_to_saved(stay.visit)
  SavedStay {
    guest,
    arrival,
    departure,
    needs,
    room: stay.room,
    is_promised: stay.is_promised,
    status,
    checked_out_on: if stay.status is :checked_out(some(day)) { days.date(day) } else { none },
  }
}

fn stay_from_saved(saved: SavedStay) -> Stay {
  visit = visit_from_saved(saved.guest, saved.arrival, saved.departure, saved.needs)
  status: Status = match saved.status {
    :booked => :booked
    :checked_in => :checked_in
    :checked_out => :checked_out(saved.checked_out_on?.day_number())
  }

  Stay { visit, room: saved.room, is_promised: saved.is_promised, status }
}

fn check_out_to_saved(left: CheckOut) -> SavedCheckOut {
  SavedCheckOut { guest: left.guest, room: left.room, day: days.date(left.day) }
}

fn check_out_from_saved(saved: SavedCheckOut) -> CheckOut {
  CheckOut { guest: saved.guest, room: saved.room, day: saved.day.day_number() }
}

fn inquiry_to_saved(inquiry: Inquiry) -> SavedInquiry {
  (guest, arrival, departure, needs) = visit_to_saved(inquiry.visit)
  SavedInquiry { guest, arrival, departure, needs, promised_room: inquiry.promised }
}

fn inquiry_from_saved(saved: SavedInquiry) -> Inquiry {
  visit = visit_from_saved(saved.guest, saved.arrival, saved.departure, saved.needs)
  Inquiry { visit, promised: saved.promised_room }
}

// Nothing about a stay, a check-out or an inquiry is lost or altered in the form that the file has.
pub proof fn stay_reads_back(stay: Stay) { claim stay_from_saved(stay_to_saved(stay)) == stay }

pub proof fn check_out_reads_back(left: CheckOut) {
  claim check_out_from_saved(check_out_to_saved(left)) == left
}

pub proof fn inquiry_reads_back(inquiry: Inquiry) {
  claim inquiry_from_saved(inquiry_to_saved(inquiry)) == inquiry
}

fn encode(book: Book) -> Text {
  saved = SavedBook {
    rooms: book.rooms,
    stays: book.stays.map(stay_to_saved),
    canceled_check_outs: book.canceled_check_outs.map(check_out_to_saved),
    waiting: book.waiting.map(inquiry_to_saved),
  }

  json.pretty(json.encode(saved)) + "\n"
}

// The rules that the forms keep, and that a Book doesn't.
fn check_names_and_beds(saved: SavedBook) {
  for id, room in saved.rooms {
    if room.beds.count() == 0 {
      fail Unreadable { reason: "{room.name} needs at least one bed." }
    }

    if saved.rooms[..id].any(other => other.is_called(room.name)) {
      fail Unreadable { reason: "Two rooms are called {room.name}." }
    }
  }

  if saved.stays.first_where(stay => stay.needs.beds.count() == 0) is some(bedless) {
    fail Unreadable { reason: "{bedless.guest} needs at least one bed." }
  }

  if saved.waiting.first_where(entry => entry.needs.beds.count() == 0) is some(bedless) {
    fail Unreadable { reason: "{bedless.guest} needs at least one bed." }
  }
}

// The file may have been edited by hand, so it's held to the same rules as any change.
pub fn decode(contents: [u8]) -> Book {
  saved = json.decode_saved<SavedBook>(contents) catch e { fail Unreadable { reason: "{e}" } }
  check_names_and_beds(saved)
  canceled_check_outs = saved.canceled_check_outs.map(check_out_from_saved)
  waiting = saved.waiting.map(inquiry_from_saved)
  Book(saved.rooms, saved.stays.map(stay_from_saved), canceled_check_outs, waiting) catch refusal {
    fail Unreadable { reason: refusal.explain() }
  }
}

fn book_file(folder: Path) -> Path { "{folder}/book.json" }

// Returns none if the folder has no book yet.
pub fn load(folder: Path) -> Book? {
  // Callers save where there's no book, so a file that's damaged or locked mustn't pass for none.
  claim if succeeds and result is none { io.read failed io.Error { reason: :missing, .. } }

  contents = io.read(book_file(folder)) catch e {
    if e.reason is :missing { return none }
    fail Unreadable { reason: "{e}" }
  }

  decode(contents)
}

// After a crash or a power cut, the file has the old book or the new one, and never part of a
// chain.
pub fn save(folder: Path, book: Book) { io.save(book_file(folder), encode(book)) }

// Fails if there's a file, even one that appears during the call. The file may have gone missing
// along with its folder.
pub fn save_new(folder: Path, book: Book) {
  claim never uses files except [io.make_private_folders, io.save_new]
  claim if succeeds { io.save_new returned _ }

  io.make_private_folders(folder)
  io.save_new(book_file(folder), encode(book))
}

// Writes a day's housekeeping list beside the book, and returns where it is.
pub fn save_housekeeping(folder: Path, day: Day, page: Str) -> Path {
  name: Text = "housekeeping-{days.date(day)}.txt"
  file: Path = "{folder}/{name}"
  io.save(file, page)
  file
}
