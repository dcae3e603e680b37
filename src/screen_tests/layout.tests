// The lanes, the panel under them and the footer.
import system { FakeDisk }
import extra/tui
import ../days
import ../fixtures { book_of, checked_in, checked_out, frail, january, jasmine, march, promised }
import ../stays { Stay }
import ../storage
import ./desks { Desk, down, escape, folder, january_desk, left, panel_rows, right, up }
import ./scenes { changeovers }

with Fs, Disk, FileInfo, FileControl = FakeDisk.new()

// The keys that a word of the footer stands for, in an order in which each has something to do.
fn keys_named(word: Str) -> List<Text> {
  match word {
    "↑↓←→" => [down, up, right, left]
    "↑↓" => [down, up]
    "←→" => [right, left]
    "[]" => ["]", "["]
    "pgup/dn" => ["\x1b[6~", "\x1b[5~"]
    "escape" => [escape]
    "q" => []  // Quitting draws nothing, so it's tested in main.tests.
    else => [word]
  }
}

// A screen that the keys have opened, on a book with a long housekeeping list and a long chain.
fn busy_desk(opening: Str) -> Desk {
  links = List.filled_by(20, n => march.stay("G{n}", n % 2, 3 + n, 5 + n, frail))
  var desk = Desk(book_of(changeovers() + links))
  storage.save(folder, desk.app.book)
  _ = desk.press(opening)
  desk
}

test "the lanes show each stay on its nights" {
  var desk = Desk()
  expect desk.press("").lines()[..12].join("\n") == """
    Guesthouse Room Shuffle                                  Today is Mon 1 Mar 2027
                            Mar 2027
                        Sun Mon Tue Wed Thu Fri Sat Sun Mon Tue Wed Thu Fri Sat Sun
                        28   1   2   3   4   5   6   7   8   9  10  11  12  13  14
    ▸ Jasmine    0↑1D   ‹●Benali     ·   ·   ·  Moreau           ·  Haddad       ·
      Olive      0↑1D1S  ·  Okafor               ·   ·  Lindqvist        ·   ·   ·
      Saffron    1↑1D   ●Tanaka          ·   ·   ·  Rossi            ·   ·   ·   ·
      Mint       1↑2S   ‹●… Dubois           ·  Silva        ·   ·   ·   ·   ·   ·
      Cedar      1↑1D2S  ·   ·  Schmidt                  ·  ◆Alaoui          ·   ·
      Indigo     2↑1D1S  ·   ·   ·  García           ·   ·   ·  Murphy           ·
      Atlas      2↑1D    ·   ·  ◆Kowalski        ·   ·   ·   ·   ·  Chen     ·   ·
      Free rooms         4   3   1   1   2   3   3   3   3   3   3   2   3   5   7
    """
}

test "the panel describes the night under the cursor" {
  var desk = Desk()
  expect desk.press(down).contains("Needs: 1 double, 1 single, no stairs")
  screen = desk.press(up + right + right)
  expect screen.contains("Jasmine, night of Wed 3 Mar 2027") and screen.contains("│ Free")
}

test "the lanes scroll with the cursor, and t comes back" {
  var desk = Desk()
  expect desk.press("]]]]]" + left).contains("Apr 2027")
  expect desk.press("t").contains("night of Mon 1 Mar 2027")
  expect desk.press("\x1b[6~\x1b[6~\x1b[5~").contains("night of Mon 29 Mar 2027")
}

test "every key that a screen's footer names does something there" {
  opening = each(right + right, "{right}{right}m", "x", "h")
  var first = busy_desk(opening)
  for help in first.press("").lines()[22..].join("  ").split_text("  ") {
    var desk = busy_desk(opening)
    for key in keys_named(help.words().first() else continue) {
      (screen, night) = (desk.press(""), desk.app.cursor.night)
      expect desk.press(key) != screen or desk.app.cursor.night != night
    }
  }
}

test "every screen is drawn at any size, and at the ends of the calendar" {
  var desk = Desk(size: each((1, 1), (21, 5), (40, 16), (200, 60)))
  desk.app.cursor.go_to(
    days.parse(each("0000-01-01", "2027-03-01", "9999-12-31")) else panic("it's a date")
  )
  for keys in [
    left,
    right,
    "]",
    "[",
    "h",
    escape,
    "r",
    escape,
    "nA\t\t1\r",
    "y",
    escape,
    "x",
    "n",
    escape,
    "nB\t\t1{down.repeat(4)}{right}\ry",
    "nC\t\t1{down.repeat(4)}{right}\r",
    "w",
    "w",
    "\r",
    escape,
    "x",
  ] {
    _ = desk.press(keys)
  }

  expect desk.app.book.stays.size >= 16
}

test "a lane has two rows once the screen has 30" {
  stays: List<Stay> = [january.stay("Amal", jasmine, 10, 30)]
  (rows, below) = each((29, "  Olive "), (30, "  courtyard 1D"))
  var desk = Desk(book_of(stays), (80, rows))
  desk.today = january.day(8)
  lines = desk.press("t").lines()
  expect lines[4].starts_with("▸ Jasmine") and lines[4].contains("0↑1D") == (rows == 29)
  expect lines[4].ends_with("›") and tui.display_width(lines[4]) == 80
  expect lines[5].starts_with(below)
}

test "a guest's bar and the panel both say how they stand" {
  (tonight, past) = (january.stay("Amal", jasmine, 8, 10), january.stay("Amal", jasmine, 4, 7))
  (guest, bar, words) = each(
    (tonight, " Amal", "Booked, and can be moved to another room."),
    (promised(tonight), "◆Amal", "Promised this room, so never moved."),
    (past, "!Amal", "Not checked in yet. No chain will move them."),
    (promised(past), "!Amal", "Not checked in yet. No chain will move them."),
    (checked_in(january.stay("Amal", jasmine, 4, 8)), "●Amal", "Checked in, so never moved."),
    (checked_in(past), "!Amal", "Not checked out yet."),
    (checked_out(past), "✓Amal", "Checked out."),
  )

  var desk = january_desk([guest])
  screen = desk.press(left.repeat(desk.today - guest.visit.arrival))
  expect screen.lines()[4].contains(bar) and panel_rows(screen).has(words)
  expect screen.contains("Overdue: Amal") == (bar == "!Amal")
}
