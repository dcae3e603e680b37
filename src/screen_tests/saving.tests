// Changes and quitting, when the disk fails or something else has touched the file.
import io
import system { FakeDisk }
import ../app { App }
import ../fixtures { amal_and_cy, atlas, book_of, january, jasmine, march, olive }
import ../storage
import ./desks { Desk, ask, down, escape, folder, has_all, january_desk, panel_rows, up }
import ./scenes { about_amal, amal, bo_and_ed, early_amal, visser_inquiry, waiting_desk }

with Fs, Disk, FileInfo, FileControl = FakeDisk.new()

const quit_question = "The book on the screen isn't saved. Quit anyway?"

test "a chain that can't be saved isn't applied, and can be approved again" {
  var desk = Desk()
  Fs.free_bytes = 0
  expect desk.press(ask(visser_inquiry) + "y").contains("Not saved, so nothing has changed")
  expect desk.room_of("Visser") == "none" and desk.room_of("Rossi") == "Saffron"
  Fs.free_bytes = 1 << 20
  expect desk.press("y").contains("Done") and desk.room_of("Rossi") == "Atlas"
}

test "an early check-in that can't be saved changes nothing, and can be confirmed again" {
  var desk = january_desk([amal()], jasmine, 12)
  Fs.free_bytes = 0
  expect has_all(desk.press("iy"), ["Not saved, so nothing has changed", about_amal])
  expect desk.app.book.stays == [amal()] and desk.app.cursor.night == january.day(12)
  Fs.free_bytes = 1 << 20
  expect desk.press("y").contains("Amal has checked in.") and desk.app.book.stays == [early_amal()]
}

test "an entry whose booking can't be saved is still waiting, and can be approved again" {
  var desk = waiting_desk()
  Fs.free_bytes = 0
  expect desk.press("w{down}\r2y").contains("Not saved")
  expect desk.app.book.value == book_of(amal_and_cy(), bo_and_ed())
  Fs.free_bytes = 1 << 20
  expect desk.press("y").contains("Done: Jasmine for Ed")
    and desk.app.book.waiting == bo_and_ed()[..1]
}

test "a save that fails with the new file in place isn't said to have changed nothing" {
  var desk = Desk()
  storage.save(folder, desk.app.book)
  _ = desk.press(ask(visser_inquiry))

  // The new file is synced, but not its name.
  Fs.syncs_before_failure = 1
  can_read_back = each(true, false)
  if not can_read_back {
    Fs.read.answer_next(:ok(io.read("book.json")))  // for the read that comes before the save
    Fs.read.answer_next(:failed(:denied))
  }

  screen = desk.press("y")
  expect io.read_text("book.json").contains("Visser")
  if can_read_back {
    expect screen.contains("Done, but a power cut") and desk.room_of("Visser") == "Saffron"
  } else {
    expect screen.contains("may have this change") and desk.room_of("Visser") == "none"
    Fs.syncs_before_failure = 100
    expect desk.press("y").contains("Done: Saffron for Visser")
  }
}

test "a booking that reaches the file while the book is open isn't saved over" {
  var desk = Desk(book_of([march.stay("Amal", jasmine, 1, 4)]))
  replaced = book_of([march.stay("Amal", jasmine, 1, 4), march.stay("Bo", olive, 2, 6)])
  storage.save(folder, replaced)
  screen = desk.press("p")
  expect storage.load(folder) == replaced
  expect screen.contains("Not saved: something else has changed book.json.")
  expect not desk.app.book.stays[0].is_promised
}

test "no change touches a replaced or damaged file, and each is saved once that's moved away" {
  var desk = Desk()
  _ = desk.press(down + "p")
  before = desk.app.book
  saved = io.read_text("book.json")
  foreign: Text = each(saved.replace("Chen", "Cheng"), saved.first_bytes(500), "")
  io.save("book.json", foreign)

  // The last key of each is the one that saves.
  keys = each("p", "i", "u", "xy", "{up}oy", "r2\r", "e2\ry", ask(visser_inquiry) + "y")
  expect desk.press(keys).contains("Not saved")
  expect io.read_text("book.json") == foreign and desk.app.book == before

  io.remove("book.json")
  _ = desk.press(keys.last_bytes(1))
  expect desk.app.book != before and storage.load(folder) == desk.app.book.value
}

test "q asks if the file has another book, though no save has failed, and y leaves it there" {
  var desk = january_desk([amal()], atlas)
  storage.save(folder, book_of([]))
  replacement = io.read("book.json")
  expect has_all(desk.press("q"), [quit_question, "has changed book.json", "move book.json away"])
  expect not desk.session.has_quit()
  _ = desk.press("y")
  expect desk.session.has_quit() and io.read("book.json") == replacement
}

test "q asks if a missing file can't be saved, and can be tried again" {
  var desk = january_desk([amal()], atlas)
  Fs.free_bytes = 0
  expect has_all(desk.press("q"), [quit_question, "book.json is missing", "press q again"])
  expect has_all(desk.press(each("n", escape)), ["Amal", "new inquiry"])
  expect not desk.session.has_quit()

  Fs.free_bytes = 1 << 20
  _ = desk.press("q")
  expect desk.session.has_quit() and storage.load(folder) == book_of([amal()])
}

test "q doesn't write over a file that appears just after it has looked" {
  var desk = january_desk([amal()], atlas)
  io.save("book.json", "restored")
  Fs.read.answer_next(:failed(:missing))
  expect desk.press("q").contains(quit_question) and io.read_text("book.json") == "restored"
}

test "q saves a book whose whole folder is missing" {
  var desk = Desk()
  desk.app = App("riad", book_of([amal()]), desk.today)
  _ = desk.press("q")
  expect desk.session.has_quit() and storage.load("riad") == book_of([amal()])
}

test "a change and q both say what's wrong with the file, and what to do" {
  var desk = Desk(size: (200, 24))
  storage.save(folder, book_of([]))
  unreadable = "book.json can't be read (must be JSON, but ends too soon)."
  (contents, for_change, for_quit): (Text, Text, Text) = each(
    ("\{", "{unreadable} Mend it", unreadable),
    (
      io.read_text("book.json"),
      "something else has changed book.json. Restart to open it",
      "Something else has changed book.json.",
    ),
  )

  io.save("book.json", contents)
  expect desk.press("{down}p")
    .lines()
    .has("Not saved: {for_change}, or move it away to save the book that's on the screen.")
  expect panel_rows(desk.press("q"))[..3] == [
    quit_question,
    for_quit,
    "To keep the book, press n, move book.json away, and press q again.",
  ]
}
