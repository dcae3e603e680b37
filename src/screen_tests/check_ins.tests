// Checking in and out, on the day or early.
import system { FakeDisk }
import ../fixtures {
  atlas, book_of, cedar, checked_in, checked_out, indigo, january, jasmine, march, promised,
  saffron,
}
import ../storage
import ./desks { Desk, cursor_to, down, escape, folder, has_all, january_desk, left, right }
import ./scenes { about_amal, amal, early_amal }

with Fs, Disk, FileInfo, FileControl = FakeDisk.new()

test "on a changeover day, one guest checks out before the next checks in" {
  var desk = Desk()
  expect desk.press(down.repeat(3) + "i").contains("Novak (26 Feb – 1 Mar) has to check out first.")
  expect desk.press("o").contains("Check out Novak (26 Feb – 1 Mar)?  ")
  expect desk.press("yi").contains("Dubois has checked in.")
  expect desk.press("i").contains("Dubois has already checked in.")
  expect desk.press(right.repeat(5) + "i").contains("Mint is held by Dubois (1 Mar – 5 Mar).")
  expect desk.press(down + "o").contains("Nobody is checked in to this room.")
  expect desk.press(right.repeat(3) + "i").contains("Alaoui isn't due until Tue 9 Mar 2027.")
}

test "leaving early frees the remaining nights, but never the first" {
  var desk = Desk()
  expect desk.press("o").contains("That's early, and frees 2 nights.")
  expect desk.press("y").contains("│ Free")
  expect desk.press(down + "ioy").contains("Okafor (1 Mar – 2 Mar), 1 night")
  expect desk.press("e").contains("Okafor has checked out.")
}

test "i says that a guest has checked out, whether or not they ever checked in" {
  var desk = january_desk([january.stay("Amal", jasmine, 4, 7), january.stay("Bo", jasmine, 8, 10)])
  (keys, answer) = each(
    ("{left}{left}oy", "Amal has checked out."),
    ("ioy", "Bo has checked out."),
    ("i", "Bo has already checked in."),
  )

  _ = desk.press(keys)
  before = desk.app.book
  expect desk.press("i").contains(answer) and desk.app.book == before
}

test "whatever a stay's status and dates, no key says wrongly that its guest is in or out" {
  arrival = each(-5, 0, 1, 3, 20)
  var guest = march.stay("Amal", jasmine, arrival, arrival + 3)
  guest.status = each(:booked, :checked_in, :checked_out(none), :checked_out(march.day(1)))
  var desk = Desk(book_of([guest]))
  desk.app.cursor.go_to(guest.visit.arrival)
  key = each("i", "o", "m", "e", "p", "x")
  screen = desk.press(key)

  now = desk.app.book.stays[0]
  says_in = screen.contains("Amal has checked in") or screen.contains("Amal has already checked in")
  says_out = screen.contains("Amal has checked out")
  if says_in or key == "i" { expect says_in == (now.status is :checked_in) }
  if says_out or key == "i" { expect says_out == (now.status is :checked_out(_)) }
  if guest.status is :checked_out(_) { expect now == guest and storage.load(folder) is none }
}

test "a guest who is early is checked in from today, once that's confirmed" {
  var desk = january_desk([amal()], jasmine, 12)
  expect desk.press("i").contains(about_amal)
  expect desk.press(each("n", escape)).contains("Jasmine, night of Tue 12 Jan 2027")
  expect desk.app.book.stays == [amal()] and storage.load(folder) is none

  expect has_all(desk.press("iy"), [
    "Amal has checked in.",
    "Jasmine, night of Fri 8 Jan 2027",
    "Amal (8 Jan – 14 Jan), 6 nights",
    "  7   8   9  10  11  12  13  14  15 ",
    "  7   6   6   6   6   6   6   7   7 ",
  ])

  desk.restart()
  expect desk.app.book.stays == [early_amal()]
}

test "one undo takes back all of an early check-in" {
  var desk = january_desk([amal()], jasmine, 12)
  _ = desk.press("iyu")
  expect storage.load(folder) == book_of([amal()])
    and desk.task("Jasmine", january.day(8)) == "Empty"
  _ = desk.press("u")
  expect storage.load(folder) == book_of([early_amal()])
}

test "an early guest keeps their promise" {
  var desk = january_desk([amal(), promised(january.stay("Bo", saffron, 9, 11))], jasmine, 12)
  expect desk.press(cursor_to(saffron, 9) + "i")
    .contains("Check in Bo (9 Jan – 11 Jan) today, 1 night early?")
  _ = desk.press("y")
  expect desk.app.book.stays == [amal(), checked_in(promised(january.stay("Bo", saffron, 8, 11)))]
}

test "i asks about a guest who is one to seven days early, and about no other" {
  (cy, di) = (january.stay("Cy", atlas, 15, 17), january.stay("Di", indigo, 16, 18))
  ed = january.stay("Ed", cedar, 8, 9)
  var desk = january_desk([amal(), cy, di, ed], jasmine, 12)
  expect desk.press(cursor_to(atlas, 15) + "i")
    .contains("Check in Cy (15 Jan – 17 Jan) today, 7 nights early?")
  expect desk.press("n{cursor_to(indigo, 16)}i").contains("Di isn't due until Sat 16 Jan 2027.")
  expect desk.press(cursor_to(cedar, 8) + "i").contains("Ed has checked in.")
  expect desk.app.book.stays == [amal(), cy, di, checked_in(ed)]
}

test "an overdue guest is checked in at once, and keeps their arrival" {
  bo = january.stay("Bo", atlas, 6, 11)
  var desk = january_desk([bo], atlas)
  expect has_all(desk.press(right + "i"), ["Bo has checked in.", "night of Sat 9 Jan 2027"])
  expect desk.app.book.stays == [checked_in(bo)]
}

test "an early check-in takes the room that a waiting entry would have had, until it's undone" {
  gil = january.inquiry("Gil", 8, 10, promised: jasmine)
  var desk = Desk(book_of([amal()], [gil]))
  desk.today = january.day(8)
  (reminder, entry) = ("1 waiting inquiry fits: Gil.", "Gil, Fri 8 Jan 2027 – Sun 10 Jan 2027")
  expect desk.press(cursor_to(jasmine, 12)).contains(reminder)
  expect not desk.press("iy").contains("waiting inquir")
  expect desk.press("w").contains("{entry}: no room")
  expect desk.press("{escape}u").contains(reminder)
  expect desk.press("w").contains("{entry}: fits, no moves")
}

test "an early guest isn't given a room that somebody else has, and the host is told who" {
  (fay, reason) = each(
    (january.stay("Fay", jasmine, 8, 9), "Jasmine is held by Fay (8 Jan – 9 Jan)."),
    (january.stay("Fay", jasmine, 9, 10), "Jasmine is held by Fay (9 Jan – 10 Jan)."),
    (checked_in(january.stay("Fay", jasmine, 5, 9)), "Jasmine is held by Fay (5 Jan – 9 Jan)."),
    (checked_out(january.stay("Fay", jasmine, 8, 9)), "Jasmine is held by Fay (8 Jan – 9 Jan)."),
    (checked_in(january.stay("Fay", jasmine, 5, 8)), "Fay (5 Jan – 8 Jan) has to check out first."),
    (checked_in(january.stay("Fay", jasmine, 5, 7)), "Fay (5 Jan – 7 Jan) has to check out first."),
  )

  var desk = january_desk([amal(), fay], jasmine, 12)
  expect desk.press("i").contains(reason) and desk.app.mode is :browsing
  _ = desk.press("y")
  expect desk.app.book.stays == [amal(), fay] and storage.load(folder) is none
}

test "an early guest whose room is held gets a chain from e, as the refusal says" {
  var desk = january_desk([amal(), january.stay("Fay", jasmine, 9, 10)], jasmine, 12)
  expect has_all(desk.press("i"), ["press e", "Amal (10 Jan – 14 Jan), 4 nights"])
  expect desk.press("e\t\x152027-01-08\t\x156\ryi").contains("Amal has checked in.")
  expect desk.app.book.stays[0].visit == early_amal().visit
}
