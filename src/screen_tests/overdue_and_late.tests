// Guests who haven't checked in, or out, when they were due to.
import random
import system { FakeDisk }
import ../fixtures {
  atlas, book_of, cedar, checked_in, indigo, january, jasmine, march, olive, random_book, saffron,
  solo,
}
import ../proposal { Proposal }
import ../rooms { RoomId, room_count }
import ../stays { Stay }
import ./desks { Desk, ask, down, escape, has_all, january_desk, left, panel_rows, up }
import ./scenes { visser_inquiry }

with Fs, Disk, FileInfo, FileControl = FakeDisk.new()

const amal_is_late = "Amal (5 Jan – 7 Jan) hasn't checked out of Atlas."

// The screen warns of each late guest in these rooms, and of nobody else.
fn expect_warnings(edit desk: Desk, about: [RoomId]) {
  screen = desk.press("")
  for guest in desk.app.book.stays {
    is_late = guest.status is :checked_in and guest.visit.departure < desk.today
    expect screen.contains("{guest.visit.title()} hasn't checked out")
      == (is_late and about.has(guest.room))
  }
}

test "a guest who hasn't checked in is overdue the next day" {
  var desk = Desk(book_of([march.stay("Amal", jasmine, 1, 4)]))
  expect not desk.press("").contains("!Amal")
  desk.today += 1
  expect desk.press("").contains("!Amal")
}

test "a past stay that was never checked in is pointed out until it's closed" {
  var desk = Desk(book_of([march.stay("Amal", jasmine, -3, 0)]))
  expect desk.press("").contains("Overdue: Amal (25 Feb – 28 Feb) in Jasmine")
  screen = desk.press(left + left + "oy")
  expect screen.contains("│ Checked out.") and not screen.contains("Overdue")
}

test "a room whose guest hasn't checked out isn't offered without a warning" {
  var desk =
    Desk(book_of([checked_in(march.stay("Amal", atlas, -3, -1)), march.stay("Bo", olive, 0, 4)]))
  warning = "Amal (25 Feb – 27 Feb) hasn't checked out of Atlas."
  expect desk.press(each("", ask(march.inquiry("Visser", 1, 2))) + down.repeat(6)).contains(warning)
}

test "a late guest's room isn't offered first for tonight, but can be chosen, or had for tomorrow" {
  var desk = january_desk([checked_in(january.stay("Amal", atlas, 5, 7))], atlas)
  screen = desk.press("nBo\t\t2\r")
  expect ["Saffron", "Indigo"].any(
    room => screen.contains("{room} for Bo, with nobody else moved.")
  )

  other = desk.press(each(down.repeat(atlas), "{escape}\t\x152027-01-09\r"))
  expect other.contains("Atlas for Bo, with nobody else moved.") and other.contains(amal_is_late)
  expect desk.press("y").contains("Done: Atlas for Bo")
}

test "a late guest's room is offered if any other would take a move" {
  others =
    [jasmine, olive, cedar, indigo].map(room => checked_in(january.stay("Guest", room, 7, 12)))
  var desk = january_desk(
    others
      + [checked_in(january.stay("Amal", atlas, 5, 7)), january.stay("Cy", saffron, 9, 11, solo)],
    atlas,
  )

  screen = desk.press("nBo\t\t2\r")
  expect screen.contains("Atlas for Bo, with nobody else moved.") and screen.contains(amal_is_late)
}

test "a late guest is named when their room is under the cursor, or given out by a chain" (
  seed: u64,
) {
  set_time_limit(120s)
  var rng = random.new(seed)
  var book = random_book(edit rng, 24)
  today = march.day(3 + rng.below(3))
  for index in 0..book.stays.size {
    if rng.below(2) == 0 and book.stays[index].visit.arrival <= today {
      book.check_in(index, today) catch _ { continue }
    }
  }

  var desk = Desk(book, (120, 60))
  desk.today = today
  for lane in 0..room_count {
    expect_warnings(edit desk, [lane])
    _ = desk.press(down)
  }

  arrival = today + rng.below(3)
  _ = desk.press(ask(visser_inquiry.on_dates(arrival, arrival + 1 + rng.below(4))))
  _ = desk.press(up.repeat(room_count))
  for lane in 0..room_count {
    if desk.app.mode is :approving(Proposal { outcome: :found(plan), .. }, _) {
      expect_warnings(edit desk, plan.steps.map(step => step.to) + [lane])
    }

    _ = desk.press(down)
  }
}

test "the Overdue line counts both overdue and late guests, and names the last to leave" {
  stays: List<Stay> = [
    checked_in(january.stay("Amal", jasmine, 4, 7)),
    january.stay("Bo", olive, 6, 10),
  ]
  var desk = january_desk(stays, olive)
  expect desk.press("").contains("Overdue: Bo (6 Jan – 10 Jan) in Olive, and 1 more")
  expect has_all(desk.press("i"), [
    "Checked in, so never moved.",
    "Overdue: Amal (4 Jan – 7 Jan) in Jasmine",
  ])
}

test "an inquiry that begins before today gets a warning, and its guest is then overdue" {
  var desk = january_desk([])
  rows = panel_rows(desk.press(ask(january.inquiry("Amal", 6, 10))))
  expect rows[..2] == ["This stay begins before today.", "Atlas for Amal, with nobody else moved."]
  expect has_all(desk.press("y"), [
    "Not checked in yet. No chain will move them.",
    "Overdue: Amal (6 Jan – 10 Jan) in Atlas",
  ])
}
