// Putting an inquiry on the waiting list, and booking or removing it.
import system { FakeDisk }
import ../fixtures { amal_and_cy, atlas, book_of, frail, january, jasmine, olive, promised }
import ../rooms { RoomId }
import ../storage
import ./desks { Desk, ask, down, escape, folder, has_all, january_desk, up }
import ./scenes {
  bo_and_ed, bo_entry, bo_inquiry, ed_entry, offers_for_bo, release_amal, waiting_desk,
}

with Fs, Disk, FileInfo, FileControl = FakeDisk.new()

test "refused inquiries wait in the order added, through a restart, and hold no night" {
  var desk = waiting_desk()
  desk.restart()
  expect desk.app.book.value == book_of(amal_and_cy(), bo_and_ed())
  lines = desk.press("w").lines()
  expect lines[2].contains("{bo_entry}: no room") and lines[4].contains("{ed_entry}: no room")
  expect desk.press(escape).contains("new inquiry")
}

test "an inquiry waits with its needs and its promise, whichever room was tried, until that's undone" {
  var desk = january_desk(amal_and_cy(), atlas)
  room: RoomId? = each(none, olive)
  screen = desk.press(ask(january.inquiry("Bo", 11, 15, frail, room)) + "{up}2{escape}ww")
  expect screen.contains(
    if room is none { "1 double, no stairs  " } else { "1 double, no stairs, promised Olive" }
  )
  expect desk.app.book.waiting == [january.inquiry("Bo", 11, 15, frail, room)]
  expect desk.press("{escape}uwx\r").contains("Nobody is waiting.")
  expect storage.load(folder) == book_of(amal_and_cy())
}

test "w is refused for an inquiry that's already waiting, or that begins before today" {
  var desk = waiting_desk()
  (arrival, complaint) = each((11, "Bo is already waiting."), (7, "before today can't go on"))
  asked = january.inquiry("Bo", arrival, 15, frail)
  expect has_all(desk.press(ask(asked) + "w"), [complaint, "3. Shorter"])
  expect storage.load(folder) == book_of(amal_and_cy(), bo_and_ed())
}

test "an entry lapses, and is removed once that's confirmed, until it's undone" {
  var desk = waiting_desk()
  desk.today = january.day(12)
  expect desk.press("t{up.repeat(5)}xy").contains("Cy (12 Jan – 15 Jan) is canceled.")
  expect desk.task("Olive", january.day(12)) == "Empty"
  list = desk.press("w")
  expect has_all(list, ["{bo_entry}: lapsed", "{ed_entry}: fits, no moves"])
  expect desk.press("\r123y").contains("{bo_entry}: lapsed")
  expect desk.press("\r").contains("can only be removed")
  expect desk.press("x").contains("Take Bo (11 Jan – 15 Jan) off the waiting list?")
  expect desk.press(each("n", escape)) == list
  expect desk.press("xy").contains(ed_entry) and desk.app.book.waiting == bo_and_ed()[1..]
  expect desk.press("{escape}uw") == list
}

test "booking an entry takes it off the list, and one undo takes back both" {
  var desk = waiting_desk()
  both_fit: List<Text> = ["{bo_entry}: fits, 1 move", "{ed_entry}: fits, 1 move"]
  expect has_all(desk.press(release_amal() + "w"), both_fit)
  before = desk.app.book
  expect desk.press("\r\r").contains("Jasmine for Bo") and desk.app.book == before

  _ = desk.press("y")
  expect desk.room_of("Bo") == "Jasmine" and desk.room_of("Amal") == "Atlas"
  expect desk.press("w").contains("{ed_entry}: no room") and desk.app.book.waiting.size == 1
  expect has_all(desk.press("{escape}uw"), both_fit) and storage.load(folder) == before.value
}

test "an entry can be booked on an offer's dates, and undo has it wait for its own again" {
  var desk = january_desk(amal_and_cy(), atlas)
  expect has_all(desk.press(ask(bo_inquiry) + "ww\r"), offers_for_bo)
  expect desk.press("w").contains("Bo is already waiting.")
  _ = desk.press("2{down}{up}y")
  expect storage.load(folder)
    == book_of(amal_and_cy() + [january.stay("Bo", jasmine, 14, 18, frail)])
  _ = desk.press("u")
  expect storage.load(folder) == book_of(amal_and_cy(), [bo_inquiry])
}

test "Esc goes from an offer to the entry's offers, and then to that entry in the list" {
  var desk = waiting_desk()
  expect desk.press("w{down}\r1").contains("Olive for Ed")
  expect desk.press(escape).contains("3. Shorter: none")
  expect desk.press("{escape}x").contains("Take Ed")
}

test "the lanes say who fits, through changes, undo, a restart and midnight" {
  var desk = waiting_desk()
  (two_fit, ed_fits) = ("2 waiting inquiries fit. The first is Bo.", "1 waiting inquiry fits: Ed.")
  expect not desk.press("").contains("waiting inquir")
  expect desk.press(release_amal()).contains(two_fit)
  expect not desk.press("w\ry").contains("waiting inquir")
  expect desk.press("u").contains(two_fit)
  desk.restart()
  expect desk.press("").contains(two_fit)

  // Bo has lapsed, and Amal is overdue, so no chain moves them.
  desk.today = january.day(12)
  expect not desk.press("").contains("waiting inquir")
  expect desk.press("t{down}xy").contains(ed_fits)
}

test "booking an inquiry that's typed anew leaves the same entry waiting" {
  gil = january.inquiry("Gil", 13, 14)
  var desk = Desk(book_of([], [gil]))
  desk.today = january.day(8)
  expect has_all(desk.press(ask(gil) + "y"), [
    "Done: Atlas for Gil, with nobody else moved.",
    "1 waiting inquiry fits: Gil. Press w.",
  ])
  expect desk.press("w").contains("Gil, Wed 13 Jan 2027 – Thu 14 Jan 2027: fits, no moves")
}
