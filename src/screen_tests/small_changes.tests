// Promises, cancellations, a room's description and undo.
import system { FakeDisk }
import ../fixtures {
  atlas, book_of, checked_in, checked_out, january, jasmine, march, olive, promised,
}
import ../sample
import ../storage
import ./desks { Desk, ask, down, folder, january_desk, left, right }
import ./scenes { visser_inquiry }

with Fs, Disk, FileInfo, FileControl = FakeDisk.new()

test "a promise holds a stay in its room until it's taken back" {
  var desk = Desk(book_of([march.stay("Amal", jasmine, 1, 4)]))
  expect desk.press("p").contains("Amal is promised Jasmine.")
  expect desk.press("m").contains("can't be moved")
  expect desk.press("p").contains("Amal is no longer promised Jasmine.")
  expect desk.press("m").contains("Atlas for Amal")
}

test "a guest who has checked out can't be promised a room" {
  var desk = Desk(book_of([checked_out(march.stay("Amal", jasmine, 1, 2))]))
  expect desk.press("p").contains("Amal has checked out.")
  expect not desk.app.book.stays[0].is_promised
}

test "a cancellation is confirmed first, and removes only that stay" {
  var desk = Desk(book_of([march.stay("Amal", jasmine, 1, 4), march.stay("Bo", olive, 2, 6)]))
  _ = desk.press("xn")
  expect desk.app.book.stays.size == 2
  _ = desk.press("xy")
  expect desk.app.book.stays == [march.stay("Bo", olive, 2, 6)]
}

test "a checked-in guest can't be canceled" {
  guest = checked_in(january.stay("Amal", atlas, 6, 11))
  var desk = january_desk([guest], atlas)
  expect desk.press("x").contains("Amal has to check out first.") and desk.app.mode is :browsing
  _ = desk.press("y")
  expect desk.app.book.stays == [guest] and storage.load(folder) is none
}

test "a room is renamed and refitted, unless that would fail a guest" {
  var desk = Desk()
  expect desk.press("r\x15OLIVE\r").contains("Another room is called Olive.")
  expect desk.press("\x15\r").contains("Write the room's name.")
  expect desk.press("Rose{down}{right}\r").contains("Haddad (11 Mar – 14 Mar) needs 1 single, no")
  expect desk.press("{left}{down}{left}\r").contains("A room needs at least one bed.")
  expect desk.press("{right}{right}\r").contains("▸ Rose       0↑2D")
  expect storage.load(folder) == desk.app.book.value
}

test "undo takes back a whole chain" {
  var desk = Desk()
  expect desk.press("u").contains("There's nothing to undo.")
  _ = desk.press(ask(visser_inquiry) + "yu")
  expect storage.load(folder) == sample.book(march.day(1))
  _ = desk.press("u")
  expect desk.room_of("Visser") == "Saffron" and desk.room_of("Rossi") == "Atlas"
}

test "saving a stay or a room as it was doesn't use up the undo" {
  var desk = Desk()
  _ = desk.press(right.repeat(5) + "xyt" + down)
  expect desk.room_of("Moreau") == "none"
  expect desk.press(each("e\ry", "r\r") + "u").contains("Undone")
  expect storage.load(folder) == sample.book(march.day(1))
}
