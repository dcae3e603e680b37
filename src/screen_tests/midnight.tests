// What a new day does to the cursor, to keys that arrive with it, and to whatever is on the screen.
import io
import random
import system { FakeDisk }
import ../book { Book }
import ../days
import ../fixtures {
  amal_and_cy, atlas, book_of, checked_in, frail, january, jasmine, march, olive, promised,
}
import ../stays { Stay }
import ../storage
import ./desks { Desk, ask, down, escape, folder, has_all, january_desk, left, right, to_lanes, up }
import ./scenes { about_amal, amal, bo_entry, bo_inquiry, release_amal, waiting_desk }

with Fs, Disk, FileInfo, FileControl = FakeDisk.new()

fn amal_then_bo() -> List<Stay> {
  [january.stay("Amal", jasmine, 8, 9), january.stay("Bo", jasmine, 9, 11)]
}

// Three rooms have another guest on each night around 1 March.
fn one_night_stays() -> Book {
  book_of(List.filled_by(24, n => march.stay("G{n}", n % 3, n / 3 - 2, n / 3 - 1)))
}

test "the cursor follows today however many days pass, but not from another night" {
  var desk = january_desk([])
  (keys, today, night) = each(("", 9, 9), ("", 11, 11), (left, 9, 7), (right.repeat(4), 11, 12))
  _ = desk.press(keys)
  desk.today = january.day(today)
  expect desk.press("").contains("Jasmine, night of {days.long(january.day(night))}")
  expect desk.press(left).contains("Jasmine, night of {days.long(january.day(night - 1))}")
}

test "a new date moves the cursor just when it's on today, with no form, search or question open" {
  (opening, follows) = each(
    ("", true),
    ("h", true),
    ("w", true),
    ("n", false),
    ("e", false),
    ("r", false),
    ("m", false),
    ("nBo\t\t1\r", false),
    ("x", false),
    ("q", false),
  )

  io.save("book.json", "damaged, so that q asks")
  var desk = Desk(one_night_stays())
  _ = desk.press(down + each("", left, right) + opening)
  (room, night) = (desk.app.cursor.room, desk.app.cursor.night)
  desk.today += each(1, 3, -1)
  _ = desk.press("")
  expect desk.app.cursor.room == room

  wanted = if follows and night == march.day(1) { desk.today } else { night }
  expect desk.press(to_lanes).contains(", night of {days.long(wanted)}")
  expect desk.press("h").contains("Housekeeping for {days.long(wanted)}")
}

test "after midnight, h and p give the new day's list, even before the screen has the new date" {
  var desk = january_desk([january.stay("Amal", jasmine, 9, 14)])
  (evening, morning) = each(("", "hp"), ("h", "p"), ("w", "{escape}hp"))
  _ = desk.press(evening)
  desk.today += 1
  if each(true, false) { _ = desk.press("") }

  list: List<Text> = ["Housekeeping for Sat 9 Jan 2027", "Amal arrives for 5 nights."]
  expect has_all(desk.press(morning), list)
  expect has_all(io.read_text("housekeeping-2027-01-09.txt"), list)
  expect desk.press(left).contains("Housekeeping for Fri 8 Jan 2027")
}

test "just after midnight, i checks in the guest that the screen shows under the cursor" {
  var desk = january_desk(amal_then_bo()), wanted = amal_then_bo()
  desk.today += 1
  is_redrawn = each(false, true)
  if is_redrawn { _ = desk.press("") }
  expect desk.press("i").contains("night of Sat 9 Jan 2027")
  wanted[if is_redrawn { 1 } else { 0 }].status = :checked_in
  expect desk.app.book.stays == wanted
}

test "just after midnight, x asks about the guest that was shown, and the cursor then follows" {
  var desk = january_desk(amal_then_bo())
  desk.today += 1
  expect desk.press("x").contains("Cancel Amal (8 Jan – 9 Jan)")
  expect desk.press("y").contains("night of Sat 9 Jan 2027")
  expect desk.app.book.stays == amal_then_bo()[1..]
}

test "backing out of a move or an edit that began just after midnight returns to its stay" {
  var desk = january_desk(amal_then_bo())
  desk.today += 1
  _ = desk.press(each("m", "e", "e\r"))
  _ = desk.press(to_lanes)
  expect desk.press("i").contains("Amal has checked in.")
}

test "keys act on the stays that they were aimed at, whenever the date changes" (seed: u64) {
  set_time_limit(120s)
  var rng = random.new(seed), desk = Desk(one_night_stays())
  var screen = desk.press(""), wanted = copy desk.app.book.stays, room = jasmine
  for _ in 0..5 {
    var night = march.day(-30)
    while not screen.contains("night of {days.long(night)}") { night += 1 }
    desk.today += [0, 1, 1, 2][rng.below(4)]

    // The host types all of these before the screen is drawn again.
    var keys = ""
    for _ in 0..rng.below(5) {
      choices: List<Text> = ["p", "p", "p", "hh", "w{escape}", "r{escape}", up, down, left, right]
      key = choices[rng.below(choices.size)]
      keys.add(key)
      if key == up { room = max(room - 1, jasmine) }
      if key == down { room = min(room + 1, atlas) }
      if key == left { night -= 1 }
      if key == right { night += 1 }
      for edit guest in wanted {
        if key == "p" and guest.room == room and guest.visit.arrival == night {
          guest.is_promised = not guest.is_promised
        }
      }
    }

    screen = desk.press(keys)
    expect desk.app.book.stays == wanted
  }
}

test "the question about an early guest goes away when the date changes" {
  var desk = january_desk([amal()], jasmine, 12)
  expect desk.press("i").contains(about_amal)
  desk.today += 1
  key = each("", "y")
  screen = desk.press(key)
  expect not screen.contains("early?")

  // A notice lasts only until the next key, even one that arrives with the new day.
  expect screen.contains("The date has changed") == key.is_empty()
  expect desk.app.book.stays == [amal()] and storage.load(folder) is none

  expect desk.press("i").contains("Check in Amal (10 Jan – 14 Jan) today, 1 night early?")
  _ = desk.press("y")
  expect desk.app.book.stays == [checked_in(january.stay("Amal", jasmine, 9, 14))]
}

test "no offer moves a guest who has become overdue since the program started" {
  book = book_of([march.stay("Amal", jasmine, 1, 6), march.stay("Bo", olive, 3, 6, frail)])
  keys = each(
    "{down}{right}{right}m",
    "{down}{right}{right}e\r{up}",
    ask(march.inquiry("Visser", 2, 3, promised: jasmine)),
  )

  var desk = Desk(book)
  desk.today = each(march.day(1), march.day(2))
  expected = if desk.today == march.day(1) { "1. Amal" } else { "Jasmine is held by Amal" }
  expect desk.press(keys).contains(expected)
}

test "a chain that's left on the screen overnight doesn't move a guest who is overdue by then" {
  var desk = Desk(book_of([march.stay("Amal", jasmine, 1, 6)]))
  expect desk.press(ask(march.inquiry("Visser", 2, 3, promised: jasmine))).contains("1. Amal")
  desk.today += 1
  screen = desk.press("y")
  expect desk.room_of("Amal") == "Jasmine" and desk.room_of("Visser") == "none"
  expect screen.contains("Not done") and screen.contains("Jasmine is held by Amal")
}

test "overnight, the host's own move of a guest still stands, but an edit keeps their room" {
  var desk = Desk(book_of([march.stay("Amal", jasmine, 1, 6)]))
  (keys, room) = each(("m", "Atlas"), ("e\r{down}", "Jasmine"))
  expect desk.press(keys).contains("instead of Jasmine")
  desk.today += 1
  _ = desk.press("y")
  expect desk.room_of("Amal") == room
}

test "an offer that's left on the screen overnight doesn't begin before today" {
  var desk = january_desk(amal_and_cy(), atlas)
  _ = desk.press(ask(bo_inquiry) + each("", "1"))
  desk.today += 1
  expect desk.press(each("", "y", "1y")).contains("1. Earlier: none")
    and storage.load(folder) is none
}

test "overnight, an offer's chain stands unless its dates no longer fit" {
  var desk = january_desk(
    [
      promised(january.stay("Amal", jasmine, 10, 14)),
      january.stay("Di", olive, 8, 12),
      january.stay("Cy", olive, 12, 15, frail),
    ],
    atlas,
  )
  (key, expected) = each(("2", "Done: Jasmine for Bo"), ("1", "1. Earlier: none"))
  expect desk.press(ask(january.inquiry("Bo", 12, 14, frail)) + key).contains(" for Bo, with ")
  desk.today += 1
  expect desk.press("y").contains(expected)
}

test "a chain that's lost overnight gives way to offers" {
  var desk = january_desk([january.stay("Di", olive, 8, 12)], atlas)
  expect desk.press(ask(january.inquiry("Bo", 10, 12, frail, olive))).contains("1. Di")
  desk.today += 1
  expect desk.press("y").contains("2. Later: Tue 12 Jan 2027 – Thu 14 Jan 2027 in Olive")
}

test "an entry that lapses while it's on the screen isn't booked" {
  var desk = waiting_desk()
  _ = desk.press(each("w\r", "w\r2", release_amal() + "w\r"))
  desk.today = january.day(12)
  expect desk.press(each("y", "2y")).contains("{bo_entry}: lapsed") and desk.room_of("Bo") == "none"
}

test "undo lasts past midnight, and can put an overdue guest back" {
  guest = january.stay("Amal", jasmine, 8, 11)
  var desk = january_desk([guest])
  expect desk.press("my").contains("Done: Atlas for Amal")
  desk.today += 1
  expect desk.press("u").contains("Overdue: Amal (8 Jan – 11 Jan) in Jasmine")
  expect desk.room_of("Amal") == "Jasmine" and storage.load(folder) == book_of([guest])
}
