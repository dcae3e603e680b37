// Inquiries, moves and edits, and the chains that they put up for approval.
import random
import system { FakeDisk }
import ../days
import ../fixtures { atlas, book_of, frail, jasmine, march, olive, promised, random_book }
import ../storage
import ./desks { Desk, ask, down, escape, folder, left, right, under_cursor, up }
import ./scenes { visser_inquiry }

with Fs, Disk, FileInfo, FileControl = FakeDisk.new()

test "a chain is shown, and is applied and saved only when it's approved" {
  var desk = Desk()
  before = desk.app.book
  screen = desk.press(ask(visser_inquiry) + "\r\r")
  expect screen.contains("Saffron for Visser, with 1 other stay moved.")
  expect screen.contains("1. Rossi (7 Mar – 11 Mar): Saffron → Atlas, to make way for Visser")
  expect screen.contains("+Visser") and screen.contains("→Rossi")
  expect desk.app.book == before and storage.load(folder) is none

  expect desk.press("y").contains("Done: Saffron for Visser")
  expect desk.room_of("Visser") == "Saffron" and desk.room_of("Rossi") == "Atlas"
  expect storage.load(folder) == desk.app.book.value
}

test "the host can try another room, or back out" {
  var desk = Desk()
  before = desk.app.book
  expect desk.press(ask(visser_inquiry) + down).contains("Mint doesn't suit these needs: 1 double.")
  expect desk.press("y" + down + down + down).contains("Atlas is held by Kowalski (2 Mar – 6 Mar)")
  screen = desk.press(up.repeat(6))
  expect screen.contains("1. Moreau (6 Mar – 10 Mar): Jasmine → Saffron, to make way for Visser")
  expect screen.contains("2. Rossi (7 Mar – 11 Mar): Saffron → Atlas, to make way for Moreau")
  expect desk.press(escape).contains("Thu 4 Mar 2027 – Wed 10 Mar 2027")
  expect desk.press(escape).contains("new inquiry") and desk.app.book == before
}

test "an inquiry's beds, stairs and promised room are booked" {
  var desk = Desk(book_of([]))
  _ = desk.press("nVisser\t\x152027-03-04\t2{down}{left}{down}{right}{right}{down}{right}{right}")
  expect not desk.press("{down}{right}{right}\r{down}").contains("another room")
  _ = desk.press("y")
  [booked] = desk.app.book.stays else panic("one stay was booked")
  expect booked.room == olive and booked.is_promised
  expect booked.visit.needs.describe() == "2 singles, no stairs"
}

test "a mistake keeps the form open" {
  var desk = Desk()
  expect desk.press("nVisser\t\x15March 4\t2\r").contains("Write the arrival as a date")
  expect desk.app.mode is :typing_stay(_)
}

test "a long chain scrolls" {
  var desk = Desk(book_of(List.filled_by(20, n => march.stay("G{n}", n % 2, 3 + n, 5 + n, frail))))
  screen = desk.press(ask(march.inquiry("Visser", 2, 4, promised: jasmine)))
  expect screen.contains("with 20 other stays moved") and not screen.contains("20. G19")
  expect desk.press("\x1b[6~".repeat(3)).contains("20. G19")
}

test "a stay is moved to the lane that the host picks" {
  var desk = Desk(book_of([march.stay("Amal", jasmine, 1, 4), march.stay("Bo", olive, 2, 6)]))
  expect desk.press("m").contains("Atlas for Amal instead of Jasmine, with nobody else moved.")
  expect desk.press(up.repeat(5)).contains("1. Bo (2 Mar – 6 Mar): Olive → Atlas")
  _ = desk.press("y")
  expect desk.app.book.stays == [march.stay("Amal", olive, 1, 4), march.stay("Bo", atlas, 2, 6)]
}

test "after backing out of a move, the next key is about the same guest" {
  var desk = Desk(book_of([march.stay("Amal", jasmine, 1, 4), march.stay("Bo", olive, 1, 4)]))
  expect desk.press("m" + up.repeat(5)).contains("Olive for Amal")
  expect desk.press(escape + "i").contains("Amal has checked in.")
}

test "however a move or an edit is explored, backing out returns to its stay" (seed: u64) {
  set_time_limit(120s)
  var rng = random.new(seed)
  var desk = Desk(random_book(edit rng, 16))
  index = rng.below(desk.app.book.stays.size)
  chosen = desk.app.book.stays[index]
  desk.app.cursor.room = chosen.room
  desk.app.cursor.go_to(chosen.visit.arrival + rng.below(chosen.visit.nights()))

  new_arrival = days.date(march.day(rng.below(40)))
  _ = desk.press(if rng.below(2) == 0 { "m" } else { "e\t\x15{new_arrival}\r" })
  for _ in 0..rng.below(8) {
    if desk.app.mode is :approving(_, _) { _ = desk.press([up, down, left, right][rng.below(4)]) }
  }

  _ = desk.press(escape)
  _ = desk.press(escape)
  expect desk.app.mode is :browsing and under_cursor(desk.app) == index
}

test "the host is told why a stay can't be moved" {
  var desk = Desk()
  expect desk.press("m").contains("Benali has checked in, and can't be moved.")
  expect desk.press(down.repeat(6) + "m").contains("Put the cursor on a stay first.")
  expect desk.press(right + "m").contains("Kowalski was promised this room, and can't be moved.")
  expect desk.press(up + up + "m").contains("No other room suits these needs: 1 double, 2 singles.")
}

test "a guest who has checked in extends their stay, and the next guest makes way" {
  var desk = Desk()
  expect desk.press("e\t\x152027-02-26\r").contains("Benali has checked in, so the arrival")
  screen = desk.press("\x152027-02-27\t\x159\r")
  expect screen.contains("Jasmine for Benali") and screen.contains("1. Moreau")
  expect desk.press(down + "y").contains("Benali (27 Feb – 8 Mar), 9 nights")
  expect desk.room_of("Benali") == "Jasmine" and desk.room_of("Moreau") == "Saffron"
}
