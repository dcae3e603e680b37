import random
import system { FakeDisk }
import ./fixtures {
  atlas, book_of, checked_in, checked_out, frail, january, jasmine, march, olive, promised,
  random_book,
}
import ./sample
import ./storage
import ./screen_tests/desks {
  Desk, ask, down, escape, folder, january_desk, left, right, under_cursor, up,
}
import ./screen_tests/scenes { changeovers, visser_inquiry }

with Fs, Disk, FileInfo, FileControl = FakeDisk.new()

test "the lanes show each stay on its nights" {
  var desk = Desk()
  expect desk.press("").lines()[..12].join("\n") == """
    Guesthouse Room Shuffle                                  Today is Mon 1 Mar 2027
                            Mar 2027
                        Sun Mon Tue Wed Thu Fri Sat Sun Mon Tue Wed Thu Fri Sat Sun
                        28   1   2   3   4   5   6   7   8   9  10  11  12  13  14
    ▸ Jasmine    0↑1D   ‹●Benali     ·   ·   ·  Moreau           ·  Haddad       ·
      Olive      0↑1D1S  ·  Okafor               ·   ·  Lindqvist        ·   ·   ·
      Saffron    1↑1D   ●Tanaka          ·   ·   ·  Rossi            ·   ·   ·   ·
      Mint       1↑2S   ‹●… Dubois           ·  Silva        ·   ·   ·   ·   ·   ·
      Cedar      1↑1D2S  ·   ·  Schmidt                  ·  ◆Alaoui          ·   ·
      Indigo     2↑1D1S  ·   ·   ·  García           ·   ·   ·  Murphy           ·
      Atlas      2↑1D    ·   ·  ◆Kowalski        ·   ·   ·   ·   ·  Chen     ·   ·
      Free rooms         4   3   1   1   2   3   3   3   3   3   3   2   3   5   7
    """
}

test "the panel describes the night under the cursor" {
  var desk = Desk()
  expect desk.press(down).contains("Needs: 1 double, 1 single, no stairs")
  screen = desk.press(up + right + right)
  expect screen.contains("Jasmine, night of Wed 3 Mar 2027") and screen.contains("│ Free")
}

test "the lanes scroll with the cursor, and t comes back" {
  var desk = Desk()
  expect desk.press("]]]]]" + left).contains("Apr 2027")
  expect desk.press("t").contains("night of Mon 1 Mar 2027")
  expect desk.press("\x1b[6~\x1b[6~\x1b[5~").contains("night of Mon 29 Mar 2027")
}

test "a chain is shown, and is applied and saved only when it's approved" {
  var desk = Desk()
  before = desk.app.book
  screen = desk.press(ask(visser_inquiry) + "\r\r")
  expect screen.contains("Saffron for Visser, with 1 other stay moved.")
  expect screen.contains("1. Rossi (7 Mar – 11 Mar): Saffron → Atlas, to make way for Visser")
  expect screen.contains("+Visser") and screen.contains("→Rossi")
  expect desk.app.book == before and storage.load(folder) is none

  expect desk.press("y").contains("Done: Saffron for Visser")
  expect desk.room_of("Visser") == "Saffron" and desk.room_of("Rossi") == "Atlas"
  expect storage.load(folder) == desk.app.book.value
}

test "the host can try another room, or back out" {
  var desk = Desk()
  before = desk.app.book
  expect desk.press(ask(visser_inquiry) + down).contains("Mint doesn't suit these needs: 1 double.")
  expect desk.press("y" + down + down + down).contains("Atlas is held by Kowalski (2 Mar – 6 Mar)")
  screen = desk.press(up.repeat(6))
  expect screen.contains("1. Moreau (6 Mar – 10 Mar): Jasmine → Saffron, to make way for Visser")
  expect screen.contains("2. Rossi (7 Mar – 11 Mar): Saffron → Atlas, to make way for Moreau")
  expect desk.press(escape).contains("Thu 4 Mar 2027 – Wed 10 Mar 2027")
  expect desk.press(escape).contains("new inquiry") and desk.app.book == before
}

test "an inquiry's beds, stairs and promised room are booked" {
  var desk = Desk(book_of([]))
  _ = desk.press("nVisser\t\x152027-03-04\t2{down}{left}{down}{right}{right}{down}{right}{right}")
  expect not desk.press("{down}{right}{right}\r{down}").contains("another room")
  _ = desk.press("y")
  [booked] = desk.app.book.stays else panic("one stay was booked")
  expect booked.room == olive and booked.is_promised
  expect booked.visit.needs.describe() == "2 singles, no stairs"
}

test "a mistake keeps the form open" {
  var desk = Desk()
  expect desk.press("nVisser\t\x15March 4\t2\r").contains("Write the arrival as a date")
  expect desk.app.mode is :typing_stay(_)
}

test "a long chain scrolls" {
  var desk = Desk(book_of(List.filled_by(20, n => march.stay("G{n}", n % 2, 3 + n, 5 + n, frail))))
  screen = desk.press(ask(march.inquiry("Visser", 2, 4, promised: jasmine)))
  expect screen.contains("with 20 other stays moved") and not screen.contains("20. G19")
  expect desk.press("\x1b[6~".repeat(3)).contains("20. G19")
}

test "a stay is moved to the lane that the host picks" {
  var desk = Desk(book_of([march.stay("Amal", jasmine, 1, 4), march.stay("Bo", olive, 2, 6)]))
  expect desk.press("m").contains("Atlas for Amal instead of Jasmine, with nobody else moved.")
  expect desk.press(up.repeat(5)).contains("1. Bo (2 Mar – 6 Mar): Olive → Atlas")
  _ = desk.press("y")
  expect desk.app.book.stays == [march.stay("Amal", olive, 1, 4), march.stay("Bo", atlas, 2, 6)]
}

test "after backing out of a move, the next key is about the same guest" {
  var desk = Desk(book_of([march.stay("Amal", jasmine, 1, 4), march.stay("Bo", olive, 1, 4)]))
  expect desk.press("m" + up.repeat(5)).contains("Olive for Amal")
  expect desk.press(escape + "i").contains("Amal has checked in.")
}

test "however a move or an edit is explored, backing out returns to its stay" (seed: u64) {
  set_time_limit(120s)
  var rng = random.new(seed)
  var desk = Desk(random_book(edit rng, 16))
  index = rng.below(desk.app.book.stays.size)
  chosen = desk.app.book.stays[index]
  desk.app.room = chosen.room
  desk.app.go_to(chosen.visit.arrival + rng.below(chosen.visit.nights()))

  new_arrival = days.date(march.day(rng.below(40)))
  _ = desk.press(if rng.below(2) == 0 { "m" } else { "e\t\x15{new_arrival}\r" })
  for _ in 0..rng.below(8) {
    if desk.app.mode is :approving(_, _) { _ = desk.press([up, down, left, right][rng.below(4)]) }
  }

  _ = desk.press(escape)
  _ = desk.press(escape)
  expect desk.app.mode is :browsing and under_cursor(desk.app) == index
}

test "the host is told why a stay can't be moved" {
  var desk = Desk()
  expect desk.press("m").contains("Benali has checked in, and can't be moved.")
  expect desk.press(down.repeat(6) + "m").contains("Put the cursor on a stay first.")
  expect desk.press(right + "m").contains("Kowalski was promised this room, and can't be moved.")
  expect desk.press(up + up + "m").contains("No other room suits these needs: 1 double, 2 singles.")
}

test "a guest who has checked in extends their stay, and the next guest makes way" {
  var desk = Desk()
  expect desk.press("e\t\x152027-02-26\r").contains("Benali has checked in, so the arrival")
  screen = desk.press("\x152027-02-27\t\x159\r")
  expect screen.contains("Jasmine for Benali") and screen.contains("1. Moreau")
  expect desk.press(down + "y").contains("Benali (27 Feb – 8 Mar), 9 nights")
  expect desk.room_of("Benali") == "Jasmine" and desk.room_of("Moreau") == "Saffron"
}

test "a promise holds a stay in its room until it's taken back" {
  var desk = Desk(book_of([march.stay("Amal", jasmine, 1, 4)]))
  expect desk.press("p").contains("Amal is promised Jasmine.")
  expect desk.press("m").contains("can't be moved")
  expect desk.press("p").contains("Amal is no longer promised Jasmine.")
  expect desk.press("m").contains("Atlas for Amal")
}

test "a guest who has checked out can't be promised a room" {
  var desk = Desk(book_of([checked_out(march.stay("Amal", jasmine, 1, 2))]))
  expect desk.press("p").contains("Amal has checked out.")
  expect not desk.app.book.stays[0].is_promised
}

test "a cancellation is confirmed first, and removes only that stay" {
  var desk = Desk(book_of([march.stay("Amal", jasmine, 1, 4), march.stay("Bo", olive, 2, 6)]))
  _ = desk.press("xn")
  expect desk.app.book.stays.size == 2
  _ = desk.press("xy")
  expect desk.app.book.stays == [march.stay("Bo", olive, 2, 6)]
}

test "undo takes back a whole chain" {
  var desk = Desk()
  expect desk.press("u").contains("There's nothing to undo.")
  _ = desk.press(ask(visser_inquiry) + "yu")
  expect storage.load(folder) == sample.book(march.day(1))
  _ = desk.press("u")
  expect desk.room_of("Visser") == "Saffron" and desk.room_of("Rossi") == "Atlas"
}

test "saving a stay or a room as it was doesn't use up the undo" {
  var desk = Desk()
  _ = desk.press(right.repeat(5) + "xyt" + down)
  expect desk.room_of("Moreau") == "none"
  expect desk.press(each("e\ry", "r\r") + "u").contains("Undone")
  expect storage.load(folder) == sample.book(march.day(1))
}

test "a checked-in guest can't be canceled" {
  guest = checked_in(january.stay("Amal", atlas, 6, 11))
  var desk = january_desk([guest], atlas)
  expect desk.press("x").contains("Amal has to check out first.") and desk.app.mode is :browsing
  _ = desk.press("y")
  expect desk.app.book.stays == [guest] and storage.load(folder) is none
}

// The keys that a word of the footer stands for, in an order in which each has something to do.
fn keys_named(word: Str) -> List<Text> {
  match word {
    "↑↓←→" => [down, up, right, left]
    "↑↓" => [down, up]
    "←→" => [right, left]
    "[]" => ["]", "["]
    "pgup/dn" => ["\x1b[6~", "\x1b[5~"]
    "escape" => [escape]
    "q" => []  // Quitting draws nothing, so it's tested in main.tests.
    else => [word]
  }
}

// A screen that the keys have opened, on a book with a long housekeeping list and a long chain.
fn busy_desk(opening: Str) -> Desk {
  links = List.filled_by(20, n => march.stay("G{n}", n % 2, 3 + n, 5 + n, frail))
  var desk = Desk(book_of(changeovers() + links))
  storage.save(folder, desk.app.book)
  _ = desk.press(opening)
  desk
}

test "every key that a screen's footer names does something there" {
  opening = each(right + right, "{right}{right}m", "x", "h")
  var first = busy_desk(opening)
  for help in first.press("").lines()[22..].join("  ").split_text("  ") {
    var desk = busy_desk(opening)
    for key in keys_named(help.words().first() else continue) {
      (screen, night) = (desk.press(""), desk.app.night)
      expect desk.press(key) != screen or desk.app.night != night
    }
  }
}

test "a room is renamed and refitted, unless that would fail a guest" {
  var desk = Desk()
  expect desk.press("r\x15OLIVE\r").contains("Another room is called Olive.")
  expect desk.press("\x15\r").contains("Write the room's name.")
  expect desk.press("Rose{down}{right}\r").contains("Haddad (11 Mar – 14 Mar) needs 1 single, no")
  expect desk.press("{left}{down}{left}\r").contains("A room needs at least one bed.")
  expect desk.press("{right}{right}\r").contains("▸ Rose       0↑2D")
  expect storage.load(folder) == desk.app.book.value
}

test "every screen is drawn at any size, and at the ends of the calendar" {
  var desk = Desk(size: each((1, 1), (21, 5), (40, 16), (200, 60)))
  desk.app.go_to(
    days.parse(each("0000-01-01", "2027-03-01", "9999-12-31")) else panic("it's a date")
  )
  for keys in [
    left,
    right,
    "]",
    "[",
    "h",
    escape,
    "r",
    escape,
    "nA\t\t1\r",
    "y",
    escape,
    "x",
    "n",
    escape,
    "nB\t\t1{down.repeat(4)}{right}\ry",
    "nC\t\t1{down.repeat(4)}{right}\r",
    "w",
    "w",
    "\r",
    escape,
    "x",
  ] {
    _ = desk.press(keys)
  }

  expect desk.app.book.stays.size >= 16
}
