import random
import ./fixtures {
  atlas, book_of, checked_in, couple, indigo, jasmine, march, mint, olive, random_book, saffron,
  solo,
}
import ./rooms { Needs }
import ./stays { Stay }

test "every room is listed, the most urgent first" {
  book = book_of([
    march.stay("Amal", jasmine, 1, 9),
    march.stay("Bo", olive, 4, 6, Needs { ..couple, stairs: :no_stairs }),
    march.stay("Cy", saffron, 2, 4),
    march.stay("Di", mint, 5, 6, solo),
    march.stay("Ed", indigo, 1, 3),
    march.stay("Flo", atlas, 4, 5, solo),
    march.stay("Gus", atlas, 1, 4),
  ])

  expect page(book, march.day(4), march.day(1)) == """
    Housekeeping for Thu 4 Mar 2027

    [ ] Atlas    Changeover  Gus leaves. Strip the beds and clean.
                             Flo arrives for 1 night.
                             Make up 1 double.
    [ ] Olive    Arrival     Bo arrives for 2 nights.
                             Make up 1 double.
                             Trouble with stairs: carry their bags.
    [ ] Saffron  Departure   Cy leaves. Strip the beds and clean.
    [ ] Jasmine  Stayover    Amal until 9 Mar. Tidy and change towels.
        Mint     Empty
        Cedar    Empty
        Indigo   Empty

    """
}

test "a room whose guest hasn't checked out isn't taken for empty" {
  book = book_of([checked_in(march.stay("Amal", jasmine, 1, 3))])
  expect page(book, march.day(4), march.day(4)).contains("Knock first: Amal hasn't checked out.")
  expect not page(book, march.day(4), march.day(2)).contains("Amal")
}

test "a name can't send commands to a terminal or a printer" {
  printed = page(book_of([march.stay("A\x1b[2J\nmal", jasmine, 1, 3)]), march.day(1), march.day(1))
  expect not printed.contains("\x1b") and printed.lines().size == 10
}

// A name as it's saved, and as it should be printed.
fn random_name(edit rng: random.Rng) -> (Text, Text) {
  marks = [0x61c, 0x200e, 0x200f, 0x202a + rng.below(5), 0x2066 + rng.below(4)]
  mark = Char.of(u32(marks[rng.below(marks.size)])) else panic("it's a character")
  kept: List<Text> = ["a", " b", "e\u{301}", "李", "أمل", "ه\u{200c}ا", "👩\u{200d}👧"]
  replaced: List<Text> = ["\x07", "\x1b", "\n", "\r", "\u{85}", "\u{2028}"]
  var saved = "A", printed = "A"
  for _ in 0..rng.below(12) {
    letter = kept[rng.below(kept.size)]
    (from, to): (Text, Text) = match rng.below(4) {
      0 => ("{mark}", "")
      1 => ("\t", " ")
      2 => (replaced[rng.below(replaced.size)], "\u{fffd}")
      else => (letter, letter)
    }

    saved.add(from)
    printed.add(to)
  }

  (saved, printed)
}

test "whatever a name was saved with, it prints as it reads, and the columns line up" (seed: u64) {
  var rng = random.new(seed)
  book = random_book(edit rng, 16)
  var saved_rooms = copy book.rooms, printed_rooms = copy book.rooms
  for id in 0..room_count {
    (saved_rooms[id].name, printed_rooms[id].name) = random_name(edit rng)
  }

  var saved = copy book.stays, printed = copy book.stays
  for at in 0..saved.size {
    (saved[at].visit.guest, printed[at].visit.guest) = random_name(edit rng)
  }

  day = march.day(rng.below(10))
  list = page(Book(saved_rooms, saved), day, day)
  expect list == page(Book(printed_rooms, printed), day, day)
  for room in printed_rooms { expect list.contains(room.name) }
  for guest in printed {
    if guest.visit.covers(day) { expect list.contains(guest.visit.guest) }
  }

  var job_columns = Set<Int>(), instruction_columns = Set<Int>()
  for line in list.lines()[2..] {
    if Job.all.first_where(job => line.contains(job.label)) is some(job) {
      job_columns.add(tui.display_width(line.cut_text(job.label).0))
    } else {
      instruction_columns.add(line.size - line.trim_start().size)
    }
  }

  expect job_columns.size == 1
  expect instruction_columns.all(column => job_columns.has(column - "Changeover  ".size))
}

// What follows is a model, which goes by who leaves a room that day and who sleeps there that
// night.

fn leavers(book: Book, room: Int, day: Day, today: Day) -> List<Text> {
  var names = List<Text>()
  for left in book.canceled_check_outs {
    if left.room == room and left.day == day { names.push(left.guest) }
  }

  for guest in book.stays {
    goes_on = match guest.status {
      :checked_out(some(left)) => left
      :checked_in if guest.visit.departure < today => today
      else => guest.visit.departure
    }

    if guest.room == room and goes_on == day { names.push(guest.visit.guest) }
  }

  names
}

fn sleeper(book: Book, room: Int, night: Int) -> Stay? {
  for guest in book.stays {
    if guest.status is :checked_out(some(left)) and left <= guest.visit.arrival { continue }
    for slept in guest.visit.arrival..guest.visit.departure {
      if guest.room == room and slept == night { return guest }
    }
  }

  none
}

// Hands the beds out one at a time, couples first, for as long as there are any.
fn model_beds(room: Room, wanted: Beds) -> Beds {
  var made = Beds { doubles: min(wanted.doubles, room.beds.doubles), singles: 0 }
  for _ in 0..wanted.singles {
    if made.singles < room.beds.singles {
      made.singles += 1
    } else if made.doubles < room.beds.doubles {
      made.doubles += 1
    }
  }

  made
}

fn model_job(is_vacated: Bool, last_night: Stay?, tonight: Stay?) -> Text {
  match (is_vacated, tonight) {
    (_, some(_)) if last_night == tonight => "Stayover"
    (false, none) => "Empty"
    (true, none) => "Departure"
    (false, some(_)) => "Arrival"
    (true, some(_)) => "Changeover"
  }
}

fn model_instructions(room: Room, last_night: Stay?, tonight: Stay?) -> Text {
  visit = tonight?.visit else return ""
  if last_night == tonight {
    return " {visit.guest} until {days.short(visit.departure)}. Tidy and change towels."
  }

  nights = (visit.departure - visit.arrival).with_noun("night", "nights")
  var text = " {visit.guest} arrives for {nights}."
  text.add(" Make up {model_beds(room, visit.needs.beds).describe()}.")
  if visit.needs.stairs is :one_flight | :no_stairs {
    text.add(" Trouble with stairs: carry their bags.")
  }

  text
}

// The words of the page, without its layout.
fn model_page(book: Book, day: Day, today: Day) -> Text {
  var text = "Housekeeping for {days.long(day)}"
  for job in ["Changeover", "Arrival", "Departure", "Stayover", "Empty"] {
    for id, room in book.rooms {
      (last_night, tonight) = (sleeper(book, id, day - 1), sleeper(book, id, day))
      leaving = leavers(book, id, day, today)
      if model_job(leaving.size > 0, last_night, tonight) != job { continue }
      if job != "Empty" { text.add(" [ ]") }
      text.add(" {room.name} {job}")
      for guest in book.stays {
        is_late = guest.status is :checked_in and guest.visit.departure < today
        if guest.room == id and is_late and day == today {
          text.add(" Knock first: {guest.visit.guest} hasn't checked out.")
        }
      }

      for name in leaving { text.add(" {name} leaves. Strip the beds and clean.") }

      text.add(model_instructions(room, last_night, tonight))
    }
  }

  text
}

test "every day's page says what the model does" (seed: u64) {
  var rng = random.new(seed)
  var book = random_book(edit rng, 24)

  // Some guests leave on their arrival day, early, on time or late, and some are then canceled.
  for index in reverse 0..book.stays.size {
    if rng.below(2) == 0 { continue }
    left = book.stays[index].visit.arrival + rng.below(6)
    book.check_in(index, left) catch _ { continue }
    book.check_out(index, left)
    if rng.below(3) == 0 { book.cancel(index) }
  }

  for day in march.day(-1)..=march.day(13) {
    for today in [day, march.day(rng.below(14))] {
      expect page(book, day, today).words().list().join(" ") == model_page(book, day, today)
    }
  }
}
