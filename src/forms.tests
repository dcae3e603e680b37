// The stay that a form describes, or its mistake.
fn read_form(guest: Str, arrival: Str, nights: Str) -> Text {
  StayForm { guest, arrival, nights }.visit().title() catch mistake { mistake.message }
}

test read_form {
  " Amal ", "2028-02-28", "2"                 => "Amal (28 Feb – 1 Mar)"
  "\u{a0}", "2027-03-01", "2"                 => "Write the guest's name."
  "Amal", "2027-02-29", "2"                   => "Write the arrival as a date, like 2027-03-21."
  "Amal", "2027-03-01", ""                    => "Write the nights as a number."
  "Amal", "2027-03-01", "0"                   => "A stay lasts at least one night."
  "Amal", "9999-12-31", "1"                   => "That stay runs off the end of the calendar."
  "Amal", "2027-03-01", "9223372036854775807" => "That stay runs off the end of the calendar."
}

test "a guest needs a bed" {
  var form = StayForm { guest: "Amal", arrival: "2027-03-01", nights: "2" }
  form.needs.beds.doubles = 0
  expect form.visit() fails Mistake { message: "A guest needs at least one bed." }
}

test "both forms save each tab as one space, wherever it is in a name" {
  (gap, edge) = (each("\t", "\t\t", " \t", "\t \t"), each("", "\t", " \t"))
  typed = "{edge}Dar{gap}el{gap}Bacha{edge}"
  saved = ["Dar", "el", "Bacha"].join(" ".repeat(gap.size))
  expect StayForm { guest: typed, arrival: "2027-03-01", nights: "2" }.visit().guest == saved

  var house = rooms.starting_rooms()
  form = RoomForm { ..RoomForm(0, house[0]), name: typed }
  expect form.room(house).name == saved

  // A file with two rooms of one name wouldn't open again.
  house[1].name = saved
  expect form.room(house) fails Mistake { .. }
}
