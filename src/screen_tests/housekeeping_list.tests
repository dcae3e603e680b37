// The housekeeping list, as check-ins, check-outs and chains change it.
import io
import system { FakeDisk }
import ../fixtures { atlas, book_of, checked_in, january, jasmine }
import ./desks { Desk, ask, down, january_desk, left, right, up }
import ./scenes { amal, changeovers, visser_inquiry }

with Fs, Disk, FileInfo, FileControl = FakeDisk.new()

const amal_leaves = "Amal leaves. Strip the beds and clean."
const bo_arrives = "Bo arrives for 2 nights. Make up 1 double."

test "the housekeeping list follows an approved chain, and is printed to a file" {
  var desk = Desk()
  screen = desk.press(ask(visser_inquiry) + "yh")
  expect screen.contains("Housekeeping for Thu 4 Mar 2027")
  expect screen.contains("Saffron  Changeover  Tanaka leaves.")
  expect desk.press(right.repeat(3) + "p").contains("housekeeping-2027-03-07.txt")
  expect io.read_text("housekeeping-2027-03-07.txt").contains("Atlas    Arrival     Rossi arrives")

  Fs.free_bytes = 0
  expect desk.press(left + "p").contains("Not printed")
}

test "the arrows scroll a long housekeeping list" {
  var desk = Desk(book_of(changeovers()))
  expect not desk.press("h").contains("In6 arrives")
  expect desk.press(down.repeat(2)).contains("In6 arrives")
  expect desk.press(up.repeat(2)).contains("Out0 leaves")
}

test "a late guest's room is cleaned today, both before and after they check out" {
  var desk = january_desk([checked_in(january.stay("Amal", atlas, 5, 7))], atlas)
  expect desk.press("h").contains("[ ] Atlas    Departure   Knock first")
  expect desk.task("Atlas", january.day(8))
    == "Departure Knock first: Amal hasn't checked out. {amal_leaves}"
  for day in [7, 9] { expect desk.task("Atlas", january.day(day)) == "Empty" }

  _ = desk.press("hoy")
  desk.restart()
  desk.today = january.day(each(8, 9))
  expect desk.task("Atlas", january.day(8)) == "Departure {amal_leaves}"
  for day in [7, 9] { expect desk.task("Atlas", january.day(day)) == "Empty" }
  expect desk.app.book.stays[0].visit.dates() == "5 Jan – 7 Jan"
}

test "a late check-out makes an arrival a changeover, and adds its line to a stayover" {
  (arrival, expected) = each(
    (8, "Changeover {amal_leaves} {bo_arrives}"),
    (7, "Stayover {amal_leaves} Bo until 10 Jan. Tidy and change towels."),
  )

  var desk = january_desk(
    [checked_in(january.stay("Amal", atlas, 5, 7)), january.stay("Bo", atlas, arrival, 10)],
    atlas,
  )
  _ = desk.press("oy")
  expect desk.task("Atlas", january.day(8)) == expected
}

test "a guest who checks in and out on one day leaves and doesn't arrive, until that's undone" {
  booking = january.stay("Amal", atlas, 8, 11)
  var desk = january_desk([booking], atlas)
  expect desk.press("ioy").contains("Amal (8 Jan – 9 Jan)")
  expect desk.task("Atlas", january.day(8)) == "Departure {amal_leaves}"
  expect desk.task("Atlas", january.day(9)) == "Empty"

  _ = desk.press("u")
  expect desk.app.book.stays == [checked_in(booking)]
  expect desk.task("Atlas", january.day(8))
    == "Arrival Amal arrives for 3 nights. Make up 1 double."
  expect desk.task("Atlas", january.day(11)) == "Departure {amal_leaves}"
}

test "a past stay that's closed without a check-in is cleaned on its departure date" {
  var desk = january_desk([january.stay("Amal", atlas, 5, 7)], atlas)
  expect desk.press("{left}{left}oy").contains("Amal has checked out.")
  expect desk.task("Atlas", january.day(7)) == "Departure {amal_leaves}"
  expect desk.task("Atlas", january.day(8)) == "Empty"
}

test "canceling a checked-out stay frees its night, and keeps its cleaning" {
  var desk = january_desk([january.stay("Amal", atlas, 8, 11)], atlas)
  expect desk.press("ioyxy").contains("│ Free")
  expect desk.press("nBo\t\t2\ry").contains("Done: Atlas for Bo")
  desk.restart()
  expect desk.task("Atlas", january.day(8)) == "Changeover {amal_leaves} {bo_arrives}"

  _ = desk.press(down.repeat(atlas) + "ioy")
  expect desk.task("Atlas", january.day(8))
    == "Departure {amal_leaves} Bo leaves. Strip the beds and clean."
}

test "housekeeping goes by an early guest's new arrival" {
  var desk = january_desk([amal()], jasmine, 12)
  expect desk.press("iyh").contains("Jasmine  Arrival     Amal arrives for 6 nights.")
  expect desk.task("Jasmine", january.day(10)).starts_with("Stayover")
  expect desk.task("Jasmine", january.day(14)) == "Departure {amal_leaves}"
}

test "an early guest follows one who checked out this morning" {
  var desk =
    january_desk([amal(), checked_in(january.stay("Fay", jasmine, 5, each(8, 10)))], jasmine, 12)
  _ = desk.press("oyiy")
  expect desk.task("Jasmine", january.day(8))
    == "Changeover Fay leaves. Strip the beds and clean. Amal arrives for 6 nights. Make up 1 double."
}
