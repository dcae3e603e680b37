// An inquiry that has no chain, and the offers that it gets.
import system { FakeDisk }
import ../fixtures { amal_and_cy, atlas, frail, january, jasmine, olive, promised, solo }
import ../rooms { room_count }
import ../storage
import ./desks {
  ask, below_lanes, down, escape, folder, has_all, january_desk, panel_rows, right, up,
}
import ./scenes { bo_inquiry, offers_for_bo }

with Fs, Disk, FileInfo, FileControl = FakeDisk.new()

// Keys that end with no chain, but not in a refusal, each with the reason that's given.
fn dead_ends() -> List<(Text, Text)> {
  to_cy = up.repeat(5) + right.repeat(4)
  [
    ("{to_cy}m", "Jasmine is held by Amal"),
    ("{to_cy}e\r{up}", "Jasmine is held by Amal"),
    (ask(january.inquiry("Bo", 10, 12, frail)) + up, "Jasmine is held by Amal"),
    (ask(january.inquiry("Bo", 11, 15, frail, atlas)), "Atlas doesn't suit these needs"),
    ("nBo\t\t4{down}{right}\r", "No room suits these needs: 2 doubles."),
  ]
}

test "a refusal keeps its reason and has offers, and one is booked only when it's approved" {
  var desk = january_desk(amal_and_cy(), atlas)
  refusal = desk.press(ask(bo_inquiry))
  expect refusal.contains("No chain opens any room.") and has_all(refusal, offers_for_bo)
  expect desk.press("y") == refusal
  expect desk.press("2").contains("Jasmine for Bo, with nobody else moved.")
  expect below_lanes(desk.press(escape)) == below_lanes(refusal) and storage.load(folder) is none

  _ = desk.press("2y")
  expect desk.app.book.stays == amal_and_cy() + [january.stay("Bo", jasmine, 14, 18, frail)]
}

test "an offer's chain is the one that typing its dates gives, and Esc retraces the way to it" {
  var desk = january_desk(amal_and_cy() + [january.stay("Di", olive, 10, 12)], atlas)
  expect desk.press(ask(bo_inquiry)).contains("Tue 12 Jan 2027 in Olive, 1 move ")
  chain = desk.press("1")
  expect chain.contains("1. Di (10 Jan – 12 Jan): Olive → Atlas")
  expect not desk.press(up).contains("Earlier") and desk.press(escape).contains("Earlier")
  expect has_all(desk.press(escape), ["New inquiry", "Mon 11 Jan 2027 – Fri 15 Jan 2027"])
  expect desk.press(escape + ask(january.inquiry("Bo", 8, 12, frail))) == chain
}

test "the number of an offer that there isn't does nothing" {
  var desk = january_desk(amal_and_cy() + [january.stay("Di", jasmine, 15, 17)], atlas)
  refusal = desk.press(ask(january.inquiry("Bo", 9, 14, frail)))
  expect refusal.contains("1. Earlier: none") and desk.press("1") == refusal
}

test "an offer is booked with the promise that was asked for" {
  var desk = january_desk(amal_and_cy(), atlas)
  _ = desk.press(ask(january.inquiry("Bo", 11, 15, frail, olive)) + "2y")
  expect desk.app.book.stays == amal_and_cy() + [promised(january.stay("Bo", olive, 15, 19, frail))]
}

test "trying another room keeps a refusal's offers" {
  var desk = january_desk(amal_and_cy(), atlas)
  screen = desk.press(ask(bo_inquiry) + up.repeat(atlas))
  expect screen.contains("Jasmine is held by Amal") and has_all(screen, offers_for_bo)
}

test "a move, an edit, one blocked room and needs that can't be suited get no offers and no w" {
  var desk = january_desk(amal_and_cy(), atlas)
  (keys, reason) = each(dead_ends())
  screen = desk.press(keys)
  expect screen.contains(reason) and not screen.contains("Earlier")
  expect desk.press("123wy") == screen and storage.load(folder) is none
}

test "a full house is given as the reason, above the offers" {
  var desk =
    january_desk(List.filled_by(room_count, room => january.stay("Guest", room, 10, 11, solo)))
  expect panel_rows(desk.press(ask(january.inquiry("Bo", 9, 12))))[..4] == [
    "Every room is taken on the night of Sun 10 Jan 2027.",
    "1. Earlier: none",
    "2. Later: Mon 11 Jan 2027 – Thu 14 Jan 2027 in Atlas, no moves",
    "3. Shorter: Sat 9 Jan 2027 – Sun 10 Jan 2027 in Atlas, no moves",
  ]
}
