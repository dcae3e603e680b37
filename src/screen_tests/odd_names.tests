// Names that are long, wide or pasted, wherever they're shown.
import io
import random
import system { FakeDisk }
import extra/tui
import ../book { Book }
import ../days
import ../fixtures { atlas, book_of, checked_in, frail, january, jasmine, march, promised }
import ../rooms { room_count }
import ../stays { Stay }
import ./desks { Desk, ask, down, has_all, january_desk, panel_rows, up }

with Fs, Disk, FileInfo, FileControl = FakeDisk.new()

const maria = "Maria del Carmen Fernandez de la Torre and Jean-Baptiste Moreau"

// Letters take no, one or two columns, and an edited file can have control characters.
fn random_name(edit rng: random.Rng) -> Text {
  letters: List<Text> = ["a", " b", "e\u{301}", "李", "👩‍👩‍👧", "\t", "\x07"]
  "A" + List.filled_by(rng.below(70), _ => letters[rng.below(letters.size)]).join("")
}

test "a long name doesn't hide the dates in the approval's title" {
  var desk = january_desk([], atlas)
  screen = desk.press("nMaria del Carmen Fernandez de la Torre and Jean-Baptiste Moreau\t\t2\r")
  expect screen.contains("╭ Maria del Carmen")
    and screen.contains("…, Fri 8 Jan 2027 – Sun 10 Jan 2027 ")
}

test "a tab in an older book's name doesn't push the dates out of the approval's title" {
  var desk = january_desk(
    [january.stay("Mohamed\tben Abdallah ben Youssef el Idrissi el Alaoui", atlas, 8, 10)],
    atlas,
  )
  expect desk.press("m").contains("…, Fri 8 Jan 2027 – Sun 10 Jan 2027 ")
}

test "the approval's title has both dates whole, and the whole name if that fits" (seed: u64) {
  var rng = random.new(seed)
  name = random_name(edit rng)
  guest = march.stay(name, jasmine, 1, 2 + rng.below(400))
  columns = 80 + rng.below(2) * rng.below(60)
  var desk = Desk(book_of([guest]), (columns, 24))
  title = desk.press(["m", "m{up}{up}{up}", "e\r"][rng.below(3)]).lines()[12]

  dates = ", {days.long(guest.visit.arrival)} – {days.long(guest.visit.departure)} "
  expect title.starts_with("╭ A") and title.contains(dates)
  if tui.display_width("╭ {name.replace("\t", " ".repeat(8))}{dates}╮") <= columns {
    expect not title.contains("…")
  }
}

test "whatever the names, a refusal scrolls to every offer and promise, with its dates whole" (
  seed: u64,
) {
  set_time_limit(120s)
  var rng = random.new(seed), house = rooms.starting_rooms()
  for edit room in house {
    (room.name, room.floor, room.beds) = (random_name(edit rng), :courtyard, frail.beds)
  }

  guests = List.filled_by(
    room_count,
    room => promised(january.stay(random_name(edit rng), room, 20 + room, 21 + room)),
  )
  var desk = Desk(Book(house, guests))
  desk.today = january.day(8)
  screens = desk.press(ask(january.inquiry("Bo", 20, 27, frail))) + desk.press("\x1b[6~")
  expect has_all(screens, guests.map(guest => " ({guest.visit.dates()}) in A"))
  for dates in [
    "Tue 19 Jan 2027 – Tue 26",
    "Thu 21 Jan 2027 – Thu 28",
    "Wed 20 Jan 2027 – Tue 26",
  ] {
    expect screens.lines().any(line => has_all(line, ["{dates} Jan 2027 in A", ", no moves"]))
  }
}

test "whatever the names, the list scrolls to every entry, with its dates and verdict whole" (
  seed: u64,
) {
  set_time_limit(120s)
  var rng = random.new(seed)
  entries = List.filled_by(30, n => january.inquiry(random_name(edit rng), 70 + n, 400, frail))
  var desk = Desk(book_of([], entries))
  for at, entry in entries {
    screen = desk.press(if at == 0 { "w" } else { down })
    expect screen.contains(", {entry.visit.long_dates()}: fits, no moves")
  }

  expect desk.press("x").contains(" ({entries[29].visit.dates()}) off the waiting list?")
  _ = desk.press("yxy")
  expect desk.app.book.waiting == entries[..28]
}

test "a long name and a full panel leave the reminder and every date on the screen" {
  stays: List<Stay> = [
    checked_in(march.stay("Amal", jasmine, -3, -1)),
    march.stay("Cy", jasmine, 1, 3),
  ]
  var desk = Desk(book_of(stays, [march.inquiry("Bo".repeat(50), 5, 6)]))
  expect has_all(desk.press("p"), [
    "1 waiting inquiry fits: BoBo",
    "…. Press w.",
    "Cy (1 Mar – 3 Mar)",
    "Amal (25 Feb – 27 Feb) hasn't checked out",
    "Overdue: Amal (25 Feb – 27 Feb)",
    "Cy is promised Jasmine.",
    "u undo  w wait",
  ])
}

test "a long name hides neither the warning about a late guest nor where they are" {
  stays: List<Stay> = [
    checked_in(january.stay(maria, jasmine, 4, 7)),
    january.stay("Bo", jasmine, 8, 10),
  ]
  var desk = Desk(book_of(stays, [january.inquiry("Gil", 13, 14, frail)]))
  desk.today = january.day(8)
  expect desk.press("").contains("1 waiting inquiry fits: Gil.")
  rows = panel_rows(desk.press(each("", "i")))
  expect rows.has("Maria del Carmen Fernandez d… (4 Jan – 7 Jan) hasn't checked out of Jasmine.")
  expect rows.has("Overdue: Maria del Carmen Fernandez de la Torre … (4 Jan – 7 Jan) in Jasmine")
  expect desk.app.book.stays == stays
}

test "a long name doesn't hide a stay's dates and nights" {
  var desk = january_desk([january.stay(maria, jasmine, 8, 10)])
  expect panel_rows(desk.press(""))[0].ends_with("… (8 Jan – 10 Jan), 2 nights")
}

test "whatever the names, size and notice, the panel keeps its warning, dates and border" (
  seed: u64,
) {
  set_time_limit(120s)
  var rng = random.new(seed), house = rooms.starting_rooms()
  if rng.below(2) == 0 { house[jasmine].name = random_name(edit rng) }
  late = checked_in(march.stay(random_name(edit rng).repeat(1 + rng.below(2) * 9), jasmine, -3, -1))
  next = march.stay(random_name(edit rng), jasmine, 1, 3 + rng.below(400))
  entries = List.filled(rng.below(2), march.inquiry("Gil", 5, 6))
  (columns, rows) = (80 + rng.below(2) * rng.below(200), 24 + rng.below(10))
  var desk = Desk(Book(house, [late, next], waiting: entries), (columns, rows))

  room = if house[jasmine].name == "Jasmine" { "Jasmine" } else { "A" }
  warning = " (25 Feb – 27 Feb) hasn't checked out of {room}"
  shown = panel_rows(desk.press(""))
  expect shown[0].ends_with(" ({next.visit.dates()}), {next.visit.nights()} nights")
  expect shown.any(row => has_all(row, ["Overdue: A", " (25 Feb – 27 Feb) in {room}"]))

  whole = "{late.visit.title()} hasn't checked out of {house[jasmine].name}.".replace("\t", " ")
  if tui.display_width("│ {whole} │") <= columns { expect shown.has(whole.replace("\x07", "?")) }

  // Each of these keys leaves a notice, which takes rows from the panel.
  for key in ["", "i", "p", "m"] {
    expect panel_rows(desk.press(key))
      .any(row => row.starts_with("A") and row.contains(warning) and row.ends_with("."))
  }
}

test "a tab that's pasted into a name is saved and printed as a space" {
  var desk = january_desk([], atlas)
  _ = desk.press("n\x1b[200~Amal\tIdrissi\x1b[201~\t\t2\ryhp")
  expect io.read_text("housekeeping-2027-01-08.txt").contains("Amal Idrissi arrives")
  expect io.read_text("book.json").contains(`"Amal Idrissi"`)
}

test "a name that's pasted with direction marks is listed and printed without them" {
  var desk = january_desk([], atlas)
  screen = desk.press("n\x1b[200~\u{202a}Amal Benali\u{202c}\x1b[201~\t\t2\ryhp")
  line = "[ ] Atlas    Arrival     Amal Benali arrives for 2 nights."
  expect screen.contains(line) and io.read_text("housekeeping-2027-01-08.txt").lines().has(line)
}

test "an approval's warning about a late guest has the whole name, and wraps" {
  var desk = january_desk([checked_in(january.stay(maria, jasmine, 4, 7))])
  expect panel_rows(desk.press(ask(january.inquiry("Bo", 8, 10, promised: jasmine))))[..3] == [
    "Jasmine for Bo, with nobody else moved.",
    "{maria} (4 Jan – 7",
    "Jan) hasn't checked out of Jasmine.",
  ]
}
