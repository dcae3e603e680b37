// A Desk runs the view with no terminal, so that a test can press keys and read the screen.
import extra/term_ui as ui
import ../app { App }
import ../book { Book }
import ../days { Day }
import ../fixtures { atlas, book_of, couple, january, jasmine, march }
import ../housekeeping
import ../rooms { RoomId }
import ../sample
import ../stays { Inquiry, Stay }
import ../storage
import ../view

pub const folder: Path = "."

pub const escape = "\x1b"
pub const up = "\x1b[A"
pub const down = "\x1b[B"
pub const right = "\x1b[C"
pub const left = "\x1b[D"

// Backs out of whatever is open.
pub const to_lanes: Text = escape.repeat(3)

// The keys that put the cursor on a room and a night, when it's 8 January.
pub fn cursor_to(room: RoomId, night: Int) -> Text {
  "t{up.repeat(atlas)}{down.repeat(room)}{right.repeat(night - 8)}"
}

// The keys that open the form, fill in an inquiry for one double bed and submit it.
pub fn ask(asked: Inquiry) -> Text {
  require asked.visit.needs.beds == couple.beds

  visit = asked.visit
  dates = "\x15{days.date(visit.arrival)}\t{visit.nights()}"
  stairs = down.repeat(3) + right.repeat(Int(visit.needs.stairs))
  promise = if asked.promised is some(id) { down + right.repeat(id + 1) } else { "" }
  "n{visit.guest}\t{dates}{stairs}{promise}\r"
}

// The program as the host sees it.
pub data Desk { app: App, session: ui.Session, today: Day }

pub fn Desk.new(take book: Book = sample.book(march.day(1)), size: (Int, Int) = (80, 24)) -> Desk {
  Desk { app: App(folder, book, march.day(1)), session: ui.Session.new(size), today: march.day(1) }
}

fn Desk.draw(edit self) -> Text {
  @session
    .render((edit provider) => with ui.View = edit provider { view.show(edit @app, @today) })
    .text()
}

// Types the keys, and returns the text on the screen.
pub fn Desk.press(edit self, keys: Str) -> Text {
  @session.send_keys(keys, uses_alt: false)
  screen = @draw()

  // It takes the host a moment to see the screen, which mustn't change meanwhile.
  while @session.next_timeout() is some(wait) and wait < 10ms {
    @session.advance(wait)
    expect @draw() == screen
  }

  screen
}

// Forgets all but what's in the file.
pub fn Desk.restart(edit self) {
  @app = App(folder, storage.load(folder) else panic("the book was saved"), @today)
}

pub fn Desk.room_of(self, guest: Str) -> Text {
  found =
    @app.book.stays.first_where(each_stay => each_stay.visit.guest == guest) else return "none"
  @app.book.rooms[found.room].name
}

// A room's job and instructions on that day's list, as one line.
pub fn Desk.task(self, room: Str, day: Day) -> Text {
  tasks = housekeeping.tasks(@app.book, day, @today)
  task = tasks.first_where(listed => listed.room == room) else panic("every room is listed")
  "{task.job.label} {task.instructions.join(" ")}".trim_end()
}

// It's Friday 8 January 2027, and the cursor is on this room and this night of January.
pub fn january_desk(take stays: List<Stay>, room: RoomId = jasmine, night: Int = 8) -> Desk {
  var desk = Desk(book_of(stays))
  desk.today = january.day(8)
  _ = desk.press(cursor_to(room, night))
  desk
}

pub fn under_cursor(app: App) -> Size? {
  app.book.stays.find_where(candidate => {
    candidate.room == app.cursor.room
      and candidate.visit.arrival <= app.cursor.night < candidate.visit.departure
  })
}

pub fn has_all(screen: Str, lines: [Text]) -> Bool { lines.all(line => screen.contains(line)) }

pub fn below_lanes(screen: Str) -> Text { screen.lines()[12..].join("\n") }

// What's in the panel under the lanes, whose bottom border has to be unbroken.
pub fn panel_rows(screen: Str) -> List<Text> {
  lines = screen.lines()
  expect lines.any(line => line.replace("─", "") == "╰╯")
  lines.filter_map(line => "{(try line.strip_prefix("│")).trim_suffix("│").trim()}")
}
