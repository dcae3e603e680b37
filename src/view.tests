import io
import random
import system { FakeDisk }
import ./fixtures {
  amal_and_cy, atlas, book_of, checked_in, checked_out, frail, january, jasmine, march, olive,
  promised, random_book,
}
import ./rooms { RoomId }
import ./sample
import ./storage
import ./screen_tests/desks {
  Desk, ask, below_lanes, down, escape, folder, has_all, january_desk, left, right, under_cursor,
  up,
}
import ./screen_tests/scenes {
  about_amal, amal, bo_and_ed, bo_entry, bo_inquiry, changeovers, early_amal, ed_entry,
  release_amal, visser_inquiry, waiting_desk,
}

with Fs, Disk, FileInfo, FileControl = FakeDisk.new()

test "the lanes show each stay on its nights" {
  var desk = Desk()
  expect desk.press("").lines()[..12].join("\n") == """
    Guesthouse Room Shuffle                                  Today is Mon 1 Mar 2027
                            Mar 2027
                        Sun Mon Tue Wed Thu Fri Sat Sun Mon Tue Wed Thu Fri Sat Sun
                        28   1   2   3   4   5   6   7   8   9  10  11  12  13  14
    ▸ Jasmine    0↑1D   ‹●Benali     ·   ·   ·  Moreau           ·  Haddad       ·
      Olive      0↑1D1S  ·  Okafor               ·   ·  Lindqvist        ·   ·   ·
      Saffron    1↑1D   ●Tanaka          ·   ·   ·  Rossi            ·   ·   ·   ·
      Mint       1↑2S   ‹●… Dubois           ·  Silva        ·   ·   ·   ·   ·   ·
      Cedar      1↑1D2S  ·   ·  Schmidt                  ·  ◆Alaoui          ·   ·
      Indigo     2↑1D1S  ·   ·   ·  García           ·   ·   ·  Murphy           ·
      Atlas      2↑1D    ·   ·  ◆Kowalski        ·   ·   ·   ·   ·  Chen     ·   ·
      Free rooms         4   3   1   1   2   3   3   3   3   3   3   2   3   5   7
    """
}

test "the panel describes the night under the cursor" {
  var desk = Desk()
  expect desk.press(down).contains("Needs: 1 double, 1 single, no stairs")
  screen = desk.press(up + right + right)
  expect screen.contains("Jasmine, night of Wed 3 Mar 2027") and screen.contains("│ Free")
}

test "the lanes scroll with the cursor, and t comes back" {
  var desk = Desk()
  expect desk.press("]]]]]" + left).contains("Apr 2027")
  expect desk.press("t").contains("night of Mon 1 Mar 2027")
  expect desk.press("\x1b[6~\x1b[6~\x1b[5~").contains("night of Mon 29 Mar 2027")
}

test "a chain is shown, and is applied and saved only when it's approved" {
  var desk = Desk()
  before = desk.app.book
  screen = desk.press(ask(visser_inquiry) + "\r\r")
  expect screen.contains("Saffron for Visser, with 1 other stay moved.")
  expect screen.contains("1. Rossi (7 Mar – 11 Mar): Saffron → Atlas, to make way for Visser")
  expect screen.contains("+Visser") and screen.contains("→Rossi")
  expect desk.app.book == before and storage.load(folder) is none

  expect desk.press("y").contains("Done: Saffron for Visser")
  expect desk.room_of("Visser") == "Saffron" and desk.room_of("Rossi") == "Atlas"
  expect storage.load(folder) == desk.app.book.value
}

test "the host can try another room, or back out" {
  var desk = Desk()
  before = desk.app.book
  expect desk.press(ask(visser_inquiry) + down).contains("Mint doesn't suit these needs: 1 double.")
  expect desk.press("y" + down + down + down).contains("Atlas is held by Kowalski (2 Mar – 6 Mar)")
  screen = desk.press(up.repeat(6))
  expect screen.contains("1. Moreau (6 Mar – 10 Mar): Jasmine → Saffron, to make way for Visser")
  expect screen.contains("2. Rossi (7 Mar – 11 Mar): Saffron → Atlas, to make way for Moreau")
  expect desk.press(escape).contains("Thu 4 Mar 2027 – Wed 10 Mar 2027")
  expect desk.press(escape).contains("new inquiry") and desk.app.book == before
}

test "an inquiry's beds, stairs and promised room are booked" {
  var desk = Desk(book_of([]))
  _ = desk.press("nVisser\t\x152027-03-04\t2{down}{left}{down}{right}{right}{down}{right}{right}")
  expect not desk.press("{down}{right}{right}\r{down}").contains("another room")
  _ = desk.press("y")
  [booked] = desk.app.book.stays else panic("one stay was booked")
  expect booked.room == olive and booked.is_promised
  expect booked.visit.needs.describe() == "2 singles, no stairs"
}

test "a mistake keeps the form open" {
  var desk = Desk()
  expect desk.press("nVisser\t\x15March 4\t2\r").contains("Write the arrival as a date")
  expect desk.app.mode is :typing_stay(_)
}

test "a long chain scrolls" {
  var desk = Desk(book_of(List.filled_by(20, n => march.stay("G{n}", n % 2, 3 + n, 5 + n, frail))))
  screen = desk.press(ask(march.inquiry("Visser", 2, 4, promised: jasmine)))
  expect screen.contains("with 20 other stays moved") and not screen.contains("20. G19")
  expect desk.press("\x1b[6~".repeat(3)).contains("20. G19")
}

test "a chain that can't be saved isn't applied, and can be approved again" {
  var desk = Desk()
  Fs.free_bytes = 0
  expect desk.press(ask(visser_inquiry) + "y").contains("Not saved, so nothing has changed")
  expect desk.room_of("Visser") == "none" and desk.room_of("Rossi") == "Saffron"
  Fs.free_bytes = 1 << 20
  expect desk.press("y").contains("Done") and desk.room_of("Rossi") == "Atlas"
}

test "a save that fails with the new file in place isn't said to have changed nothing" {
  var desk = Desk()
  storage.save(folder, desk.app.book)
  _ = desk.press(ask(visser_inquiry))

  // The new file is synced, but not its name.
  Fs.syncs_before_failure = 1
  can_read_back = each(true, false)
  if not can_read_back {
    Fs.read.answer_next(:ok(io.read("book.json")))  // for the read that comes before the save
    Fs.read.answer_next(:failed(:denied))
  }

  screen = desk.press("y")
  expect io.read_text("book.json").contains("Visser")
  if can_read_back {
    expect screen.contains("Done, but a power cut") and desk.room_of("Visser") == "Saffron"
  } else {
    expect screen.contains("may have this change") and desk.room_of("Visser") == "none"
    Fs.syncs_before_failure = 100
    expect desk.press("y").contains("Done: Saffron for Visser")
  }
}

test "a booking that reaches the file while the book is open isn't saved over" {
  var desk = Desk(book_of([march.stay("Amal", jasmine, 1, 4)]))
  replaced = book_of([march.stay("Amal", jasmine, 1, 4), march.stay("Bo", olive, 2, 6)])
  storage.save(folder, replaced)
  screen = desk.press("p")
  expect storage.load(folder) == replaced
  expect screen.contains("Not saved: something else has changed book.json.")
  expect not desk.app.book.stays[0].is_promised
}

test "no change touches a replaced or damaged file, and each is saved once that's moved away" {
  var desk = Desk()
  _ = desk.press(down + "p")
  before = desk.app.book
  saved = io.read_text("book.json")
  foreign: Text = each(saved.replace("Chen", "Cheng"), saved.first_bytes(500), "")
  io.save("book.json", foreign)

  // The last key of each is the one that saves.
  keys = each("p", "i", "u", "xy", "{up}oy", "r2\r", "e2\ry", ask(visser_inquiry) + "y")
  expect desk.press(keys).contains("Not saved")
  expect io.read_text("book.json") == foreign and desk.app.book == before

  io.remove("book.json")
  _ = desk.press(keys.last_bytes(1))
  expect desk.app.book != before and storage.load(folder) == desk.app.book.value
}

const quit_question = "The book on the screen isn't saved. Quit anyway?"

test "q asks if the file has another book, though no save has failed, and y leaves it there" {
  var desk = january_desk([amal()], atlas)
  storage.save(folder, book_of([]))
  replacement = io.read("book.json")
  expect has_all(desk.press("q"), [quit_question, "has changed book.json", "move book.json away"])
  expect not desk.session.has_quit()
  _ = desk.press("y")
  expect desk.session.has_quit() and io.read("book.json") == replacement
}

test "q asks if a missing file can't be saved, and can be tried again" {
  var desk = january_desk([amal()], atlas)
  Fs.free_bytes = 0
  expect has_all(desk.press("q"), [quit_question, "book.json is missing", "press q again"])
  expect has_all(desk.press(each("n", escape)), ["Amal", "new inquiry"])
  expect not desk.session.has_quit()

  Fs.free_bytes = 1 << 20
  _ = desk.press("q")
  expect desk.session.has_quit() and storage.load(folder) == book_of([amal()])
}

test "q doesn't write over a file that appears just after it has looked" {
  var desk = january_desk([amal()], atlas)
  io.save("book.json", "restored")
  Fs.read.answer_next(:failed(:missing))
  expect desk.press("q").contains(quit_question) and io.read_text("book.json") == "restored"
}

test "q saves a book whose whole folder is missing" {
  var desk = Desk()
  desk.app = App("riad", book_of([amal()]), desk.today)
  _ = desk.press("q")
  expect desk.session.has_quit() and storage.load("riad") == book_of([amal()])
}

test "a stay is moved to the lane that the host picks" {
  var desk = Desk(book_of([march.stay("Amal", jasmine, 1, 4), march.stay("Bo", olive, 2, 6)]))
  expect desk.press("m").contains("Atlas for Amal instead of Jasmine, with nobody else moved.")
  expect desk.press(up.repeat(5)).contains("1. Bo (2 Mar – 6 Mar): Olive → Atlas")
  _ = desk.press("y")
  expect desk.app.book.stays == [march.stay("Amal", olive, 1, 4), march.stay("Bo", atlas, 2, 6)]
}

test "after backing out of a move, the next key is about the same guest" {
  var desk = Desk(book_of([march.stay("Amal", jasmine, 1, 4), march.stay("Bo", olive, 1, 4)]))
  expect desk.press("m" + up.repeat(5)).contains("Olive for Amal")
  expect desk.press(escape + "i").contains("Amal has checked in.")
}

test "however a move or an edit is explored, backing out returns to its stay" (seed: u64) {
  set_time_limit(120s)
  var rng = random.new(seed)
  var desk = Desk(random_book(edit rng, 16))
  index = rng.below(desk.app.book.stays.size)
  chosen = desk.app.book.stays[index]
  desk.app.room = chosen.room
  desk.app.go_to(chosen.visit.arrival + rng.below(chosen.visit.nights()))

  new_arrival = days.date(march.day(rng.below(40)))
  _ = desk.press(if rng.below(2) == 0 { "m" } else { "e\t\x15{new_arrival}\r" })
  for _ in 0..rng.below(8) {
    if desk.app.mode is :approving(_, _) { _ = desk.press([up, down, left, right][rng.below(4)]) }
  }

  _ = desk.press(escape)
  _ = desk.press(escape)
  expect desk.app.mode is :browsing and under_cursor(desk.app) == index
}

test "the host is told why a stay can't be moved" {
  var desk = Desk()
  expect desk.press("m").contains("Benali has checked in, and can't be moved.")
  expect desk.press(down.repeat(6) + "m").contains("Put the cursor on a stay first.")
  expect desk.press(right + "m").contains("Kowalski was promised this room, and can't be moved.")
  expect desk.press(up + up + "m").contains("No other room suits these needs: 1 double, 2 singles.")
}

test "a guest who has checked in extends their stay, and the next guest makes way" {
  var desk = Desk()
  expect desk.press("e\t\x152027-02-26\r").contains("Benali has checked in, so the arrival")
  screen = desk.press("\x152027-02-27\t\x159\r")
  expect screen.contains("Jasmine for Benali") and screen.contains("1. Moreau")
  expect desk.press(down + "y").contains("Benali (27 Feb – 8 Mar), 9 nights")
  expect desk.room_of("Benali") == "Jasmine" and desk.room_of("Moreau") == "Saffron"
}

test "a promise holds a stay in its room until it's taken back" {
  var desk = Desk(book_of([march.stay("Amal", jasmine, 1, 4)]))
  expect desk.press("p").contains("Amal is promised Jasmine.")
  expect desk.press("m").contains("can't be moved")
  expect desk.press("p").contains("Amal is no longer promised Jasmine.")
  expect desk.press("m").contains("Atlas for Amal")
}

test "a guest who has checked out can't be promised a room" {
  var desk = Desk(book_of([checked_out(march.stay("Amal", jasmine, 1, 2))]))
  expect desk.press("p").contains("Amal has checked out.")
  expect not desk.app.book.stays[0].is_promised
}

test "a cancellation is confirmed first, and removes only that stay" {
  var desk = Desk(book_of([march.stay("Amal", jasmine, 1, 4), march.stay("Bo", olive, 2, 6)]))
  _ = desk.press("xn")
  expect desk.app.book.stays.size == 2
  _ = desk.press("xy")
  expect desk.app.book.stays == [march.stay("Bo", olive, 2, 6)]
}

test "undo takes back a whole chain" {
  var desk = Desk()
  expect desk.press("u").contains("There's nothing to undo.")
  _ = desk.press(ask(visser_inquiry) + "yu")
  expect storage.load(folder) == sample.book(march.day(1))
  _ = desk.press("u")
  expect desk.room_of("Visser") == "Saffron" and desk.room_of("Rossi") == "Atlas"
}

test "saving a stay or a room as it was doesn't use up the undo" {
  var desk = Desk()
  _ = desk.press(right.repeat(5) + "xyt" + down)
  expect desk.room_of("Moreau") == "none"
  expect desk.press(each("e\ry", "r\r") + "u").contains("Undone")
  expect storage.load(folder) == sample.book(march.day(1))
}

test "a checked-in guest can't be canceled" {
  guest = checked_in(january.stay("Amal", atlas, 6, 11))
  var desk = january_desk([guest], atlas)
  expect desk.press("x").contains("Amal has to check out first.") and desk.app.mode is :browsing
  _ = desk.press("y")
  expect desk.app.book.stays == [guest] and storage.load(folder) is none
}

test "an early check-in that can't be saved changes nothing, and can be confirmed again" {
  var desk = january_desk([amal()], jasmine, 12)
  Fs.free_bytes = 0
  expect has_all(desk.press("iy"), ["Not saved, so nothing has changed", about_amal])
  expect desk.app.book.stays == [amal()] and desk.app.night == january.day(12)
  Fs.free_bytes = 1 << 20
  expect desk.press("y").contains("Amal has checked in.") and desk.app.book.stays == [early_amal()]
}

const offers_for_bo: List<Text> = [
  "1. Earlier: Fri 8 Jan 2027 – Tue 12 Jan 2027 in Olive, no moves",
  "2. Later: Thu 14 Jan 2027 – Mon 18 Jan 2027 in Jasmine, no moves",
  "3. Shorter: Mon 11 Jan 2027 – Tue 12 Jan 2027 in Olive, no moves",
  "Amal (10 Jan – 14 Jan) in Jasmine",
]

test "a refusal keeps its reason and has offers, and one is booked only when it's approved" {
  var desk = january_desk(amal_and_cy(), atlas)
  refusal = desk.press(ask(bo_inquiry))
  expect refusal.contains("No chain opens any room.") and has_all(refusal, offers_for_bo)
  expect desk.press("y") == refusal
  expect desk.press("2").contains("Jasmine for Bo, with nobody else moved.")
  expect below_lanes(desk.press(escape)) == below_lanes(refusal) and storage.load(folder) is none

  _ = desk.press("2y")
  expect desk.app.book.stays == amal_and_cy() + [january.stay("Bo", jasmine, 14, 18, frail)]
}

test "an offer's chain is the one that typing its dates gives, and Esc retraces the way to it" {
  var desk = january_desk(amal_and_cy() + [january.stay("Di", olive, 10, 12)], atlas)
  expect desk.press(ask(bo_inquiry)).contains("Tue 12 Jan 2027 in Olive, 1 move ")
  chain = desk.press("1")
  expect chain.contains("1. Di (10 Jan – 12 Jan): Olive → Atlas")
  expect not desk.press(up).contains("Earlier") and desk.press(escape).contains("Earlier")
  expect has_all(desk.press(escape), ["New inquiry", "Mon 11 Jan 2027 – Fri 15 Jan 2027"])
  expect desk.press(escape + ask(january.inquiry("Bo", 8, 12, frail))) == chain
}

test "the number of an offer that there isn't does nothing" {
  var desk = january_desk(amal_and_cy() + [january.stay("Di", jasmine, 15, 17)], atlas)
  refusal = desk.press(ask(january.inquiry("Bo", 9, 14, frail)))
  expect refusal.contains("1. Earlier: none") and desk.press("1") == refusal
}

test "an offer is booked with the promise that was asked for" {
  var desk = january_desk(amal_and_cy(), atlas)
  _ = desk.press(ask(january.inquiry("Bo", 11, 15, frail, olive)) + "2y")
  expect desk.app.book.stays == amal_and_cy() + [promised(january.stay("Bo", olive, 15, 19, frail))]
}

test "trying another room keeps a refusal's offers" {
  var desk = january_desk(amal_and_cy(), atlas)
  screen = desk.press(ask(bo_inquiry) + up.repeat(atlas))
  expect screen.contains("Jasmine is held by Amal") and has_all(screen, offers_for_bo)
}

// Keys that end with no chain, but not in a refusal, each with the reason that's given.
fn dead_ends() -> List<(Text, Text)> {
  to_cy = up.repeat(5) + right.repeat(4)
  [
    ("{to_cy}m", "Jasmine is held by Amal"),
    ("{to_cy}e\r{up}", "Jasmine is held by Amal"),
    (ask(january.inquiry("Bo", 10, 12, frail)) + up, "Jasmine is held by Amal"),
    (ask(january.inquiry("Bo", 11, 15, frail, atlas)), "Atlas doesn't suit these needs"),
    ("nBo\t\t4{down}{right}\r", "No room suits these needs: 2 doubles."),
  ]
}

test "a move, an edit, one blocked room and needs that can't be suited get no offers and no w" {
  var desk = january_desk(amal_and_cy(), atlas)
  (keys, reason) = each(dead_ends())
  screen = desk.press(keys)
  expect screen.contains(reason) and not screen.contains("Earlier")
  expect desk.press("123wy") == screen and storage.load(folder) is none
}

test "refused inquiries wait in the order added, through a restart, and hold no night" {
  var desk = waiting_desk()
  desk.restart()
  expect desk.app.book.value == book_of(amal_and_cy(), bo_and_ed())
  lines = desk.press("w").lines()
  expect lines[2].contains("{bo_entry}: no room") and lines[4].contains("{ed_entry}: no room")
  expect desk.press(escape).contains("new inquiry")
}

test "an inquiry waits with its needs and its promise, whichever room was tried, until that's undone" {
  var desk = january_desk(amal_and_cy(), atlas)
  room: RoomId? = each(none, olive)
  screen = desk.press(ask(january.inquiry("Bo", 11, 15, frail, room)) + "{up}2{escape}ww")
  expect screen.contains(
    if room is none { "1 double, no stairs  " } else { "1 double, no stairs, promised Olive" }
  )
  expect desk.app.book.waiting == [january.inquiry("Bo", 11, 15, frail, room)]
  expect desk.press("{escape}uwx\r").contains("Nobody is waiting.")
  expect storage.load(folder) == book_of(amal_and_cy())
}

test "w is refused for an inquiry that's already waiting, or that begins before today" {
  var desk = waiting_desk()
  (arrival, complaint) = each((11, "Bo is already waiting."), (7, "before today can't go on"))
  asked = january.inquiry("Bo", arrival, 15, frail)
  expect has_all(desk.press(ask(asked) + "w"), [complaint, "3. Shorter"])
  expect storage.load(folder) == book_of(amal_and_cy(), bo_and_ed())
}

test "an entry lapses, and is removed once that's confirmed, until it's undone" {
  var desk = waiting_desk()
  desk.today = january.day(12)
  expect desk.press("t{up.repeat(5)}xy").contains("Cy (12 Jan – 15 Jan) is canceled.")
  expect desk.task("Olive", january.day(12)) == "Empty"
  list = desk.press("w")
  expect has_all(list, ["{bo_entry}: lapsed", "{ed_entry}: fits, no moves"])
  expect desk.press("\r123y").contains("{bo_entry}: lapsed")
  expect desk.press("\r").contains("can only be removed")
  expect desk.press("x").contains("Take Bo (11 Jan – 15 Jan) off the waiting list?")
  expect desk.press(each("n", escape)) == list
  expect desk.press("xy").contains(ed_entry) and desk.app.book.waiting == bo_and_ed()[1..]
  expect desk.press("{escape}uw") == list
}

test "booking an entry takes it off the list, and one undo takes back both" {
  var desk = waiting_desk()
  both_fit: List<Text> = ["{bo_entry}: fits, 1 move", "{ed_entry}: fits, 1 move"]
  expect has_all(desk.press(release_amal() + "w"), both_fit)
  before = desk.app.book
  expect desk.press("\r\r").contains("Jasmine for Bo") and desk.app.book == before

  _ = desk.press("y")
  expect desk.room_of("Bo") == "Jasmine" and desk.room_of("Amal") == "Atlas"
  expect desk.press("w").contains("{ed_entry}: no room") and desk.app.book.waiting.size == 1
  expect has_all(desk.press("{escape}uw"), both_fit) and storage.load(folder) == before.value
}

test "an entry can be booked on an offer's dates, and undo has it wait for its own again" {
  var desk = january_desk(amal_and_cy(), atlas)
  expect has_all(desk.press(ask(bo_inquiry) + "ww\r"), offers_for_bo)
  expect desk.press("w").contains("Bo is already waiting.")
  _ = desk.press("2{down}{up}y")
  expect storage.load(folder)
    == book_of(amal_and_cy() + [january.stay("Bo", jasmine, 14, 18, frail)])
  _ = desk.press("u")
  expect storage.load(folder) == book_of(amal_and_cy(), [bo_inquiry])
}

test "Esc goes from an offer to the entry's offers, and then to that entry in the list" {
  var desk = waiting_desk()
  expect desk.press("w{down}\r1").contains("Olive for Ed")
  expect desk.press(escape).contains("3. Shorter: none")
  expect desk.press("{escape}x").contains("Take Ed")
}

test "an entry whose booking can't be saved is still waiting, and can be approved again" {
  var desk = waiting_desk()
  Fs.free_bytes = 0
  expect desk.press("w{down}\r2y").contains("Not saved")
  expect desk.app.book.value == book_of(amal_and_cy(), bo_and_ed())
  Fs.free_bytes = 1 << 20
  expect desk.press("y").contains("Done: Jasmine for Ed")
    and desk.app.book.waiting == bo_and_ed()[..1]
}

test "the lanes say who fits, through changes, undo, a restart and midnight" {
  var desk = waiting_desk()
  (two_fit, ed_fits) = ("2 waiting inquiries fit. The first is Bo.", "1 waiting inquiry fits: Ed.")
  expect not desk.press("").contains("waiting inquir")
  expect desk.press(release_amal()).contains(two_fit)
  expect not desk.press("w\ry").contains("waiting inquir")
  expect desk.press("u").contains(two_fit)
  desk.restart()
  expect desk.press("").contains(two_fit)

  // Bo has lapsed, and Amal is overdue, so no chain moves them.
  desk.today = january.day(12)
  expect not desk.press("").contains("waiting inquir")
  expect desk.press("t{down}xy").contains(ed_fits)
}

// The keys that a word of the footer stands for, in an order in which each has something to do.
fn keys_named(word: Str) -> List<Text> {
  match word {
    "↑↓←→" => [down, up, right, left]
    "↑↓" => [down, up]
    "←→" => [right, left]
    "[]" => ["]", "["]
    "pgup/dn" => ["\x1b[6~", "\x1b[5~"]
    "escape" => [escape]
    "q" => []  // Quitting draws nothing, so it's tested in main.tests.
    else => [word]
  }
}

// A screen that the keys have opened, on a book with a long housekeeping list and a long chain.
fn busy_desk(opening: Str) -> Desk {
  links = List.filled_by(20, n => march.stay("G{n}", n % 2, 3 + n, 5 + n, frail))
  var desk = Desk(book_of(changeovers() + links))
  storage.save(folder, desk.app.book)
  _ = desk.press(opening)
  desk
}

test "every key that a screen's footer names does something there" {
  opening = each(right + right, "{right}{right}m", "x", "h")
  var first = busy_desk(opening)
  for help in first.press("").lines()[22..].join("  ").split_text("  ") {
    var desk = busy_desk(opening)
    for key in keys_named(help.words().first() else continue) {
      (screen, night) = (desk.press(""), desk.app.night)
      expect desk.press(key) != screen or desk.app.night != night
    }
  }
}

test "a room is renamed and refitted, unless that would fail a guest" {
  var desk = Desk()
  expect desk.press("r\x15OLIVE\r").contains("Another room is called Olive.")
  expect desk.press("\x15\r").contains("Write the room's name.")
  expect desk.press("Rose{down}{right}\r").contains("Haddad (11 Mar – 14 Mar) needs 1 single, no")
  expect desk.press("{left}{down}{left}\r").contains("A room needs at least one bed.")
  expect desk.press("{right}{right}\r").contains("▸ Rose       0↑2D")
  expect storage.load(folder) == desk.app.book.value
}

test "every screen is drawn at any size, and at the ends of the calendar" {
  var desk = Desk(size: each((1, 1), (21, 5), (40, 16), (200, 60)))
  desk.app.go_to(
    days.parse(each("0000-01-01", "2027-03-01", "9999-12-31")) else panic("it's a date")
  )
  for keys in [
    left,
    right,
    "]",
    "[",
    "h",
    escape,
    "r",
    escape,
    "nA\t\t1\r",
    "y",
    escape,
    "x",
    "n",
    escape,
    "nB\t\t1{down.repeat(4)}{right}\ry",
    "nC\t\t1{down.repeat(4)}{right}\r",
    "w",
    "w",
    "\r",
    escape,
    "x",
  ] {
    _ = desk.press(keys)
  }

  expect desk.app.book.stays.size >= 16
}
