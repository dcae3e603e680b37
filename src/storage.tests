import system { FakeDisk }
import ./book { Chain }
import ./fixtures { book_of, checked_in, checked_out, jasmine, march, olive, promised }
import ./rooms { Beds }

with Fs, Disk, FileInfo, FileControl = FakeDisk.new()

fn two_stays() -> Book {
  book_of([checked_in(march.stay("Amal", jasmine, 1, 4)), promised(march.stay("Bo", olive, 3, 6))])
}

test "a book is saved and loaded" {
  io.make_folders("house")
  expect load("house") is none
  save("house", two_stays())
  expect load("house") == two_stays()
  expect io.read_text("house/book.json").contains(`"arrival": "2027-03-03"`)
}

test "any book reads back the same, unless a party has no bed" (stays: List<Stay>) {
  var book = book_of([])
  for each_stay in stays {
    book.apply(Chain { goal: :add(each_stay), moves: [] }) catch _ { continue }
  }

  if book.stays.any(added => added.visit.needs.beds == Beds { doubles: 0, singles: 0 }) {
    expect decode(encode(book)) fails Unreadable { .. }
  } else {
    expect decode(encode(book)) == book
  }
}

// Why the file is refused once this text in it has been replaced.
fn reason_after_edit(from: Str, to: Str, book: Book = two_stays()) -> Text {
  _ = decode(encode(book).replace(from, to)) catch e { return e.reason }
  "accepted"
}

test "a file that was edited to break a rule is refused" {
  expect reason_after_edit(`"room": 1`, `"room": 0`)
    == "Amal (1 Mar – 4 Mar) and Bo (3 Mar – 6 Mar) would share a room."
  expect reason_after_edit(`"room": 1`, `"room": 3`) == "Bo (3 Mar – 6 Mar) needs 1 double."
  expect reason_after_edit(`"room": 1`, `"room": 7`).contains("stays[1].room")
  expect reason_after_edit("2027-03-06", "2027-03-03").contains("at least one night")
  expect reason_after_edit(`"Bo"`, `" "`).contains("can't be blank")
  expect reason_after_edit(`"room": 1`, `"room": 1, "phone": 5`).contains("isn't known")
}

test "a file with two guests checked in to one room is refused" {
  book = book_of([checked_in(march.stay("A", jasmine, 5, 7)), march.stay("B", jasmine, 7, 11)])
  expect reason_after_edit(`"booked"`, `"checked_in"`, book)
    == "A (5 Mar – 7 Mar) and B (7 Mar – 11 Mar) can't both be checked in to one room."
}

test "a file is held to the forms' rules on names and beds" {
  expect reason_after_edit(`"Atlas"`, `"OLIVE"`) == "Two rooms are called OLIVE."
  expect reason_after_edit(`"singles": 2`, `"singles": 0`) == "Mint needs at least one bed."
  book = book_of([march.stay("Amal", jasmine, 1, 4, fixtures.solo)])
  expect reason_after_edit(`"singles": 1`, `"singles": 0`, book) == "Amal needs at least one bed."
}

test "a check-out's day is saved as a date, which no other status can have" {
  var book = two_stays()
  book.check_out(0, march.day(5))
  expect encode(book).contains(`"checked_out_on": "2027-03-05"`)
  expect reason_after_edit(`"checked_out"`, `"checked_in"`, book)
    .contains("checked_out_on needs the status checked_out")
}

test "an older book opens, with no day for its check-outs" {
  older_stay = `{"guest": "Amal", "arrival": "2027-03-01", "departure": "2027-03-04", `
    + `"needs": {"beds": {"doubles": 1, "singles": 0}, "stairs": "no_trouble"}, `
    + `"room": 0, "is_promised": false, "status": "checked_out"}`
  (up_to_stays, _) = encode(book_of([])).cut_text(`"stays"`)
  expect decode(up_to_stays + `"stays": [` + older_stay + "]}")
    == book_of([checked_out(march.stay("Amal", jasmine, 1, 4))])
}

fn two_waiting() -> Book {
  book_of([], ["Ed", "Bo"].map(guest => Inquiry {
    visit: march.visit(guest, 2, 5, fixtures.solo),
    promised: olive,
  }))
}

test "the waiting list reads back in its order" {
  var book = two_waiting()
  book.add_waiting(march.inquiry("Di", 1, 3), march.day(1))
  expect decode(encode(book)) == book
}

test "a waiting list that was edited to break a rule is refused" {
  book = two_waiting()
  expect reason_after_edit(`"Ed"`, `"Bo"`, book) == "Bo is already waiting."
  expect reason_after_edit(`"singles": 1`, `"singles": 0`, book) == "Ed needs at least one bed."
  expect reason_after_edit("2027-03-05", "2027-03-02", book).contains("at least one night")
  expect reason_after_edit(`_room": 1`, `_room": 7`, book).contains("waiting[0].promised_room")
}
