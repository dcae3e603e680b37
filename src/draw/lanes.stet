// Draws the room lanes: a row for each room, a column for each night, and a bar for each stay.
import extra/term_ui as ui
import extra/tui { Color, Frame, Style }
import ../app { App }
import ../book { Book }
import ../days { Day }
import ../proposal { Proposal }
import ../rooms { Room, RoomId, room_count }
import ../stays { Standing, Stay }

const name_width = 10
const label_width = 20
const night_width = 4
const header_rows = 3
const dim = Style { dim: true }

// A screen of this many rows has space for lanes of two rows each.
const tall_screen_rows = 30

// Each kind of bar has a mark as well as a color, for terminals that have no colors.
pub table Look    | mark: Str | color: Color | label: Str {
  movable         | ""        | :cyan        | "can move"
  promised        | "◆"       | :magenta     | "promised"
  checked_in      | "●"       | :green       | "in"
  checked_out     | "✓"       | :blue        | "out"
  overdue_or_late | "!"       | :red         | "overdue"
  subject         | "+"       | :yellow      | "this stay"
  moved           | "→"       | :yellow      | "moved"
}

data Chart {
  today: Day,
  first_night: Int,
  // A lane of two rows also describes its room in words.
  lane_rows: Int,
  night: Day,
  room: RoomId,
  // The stays that a proposed chain is about, by their positions in the book.
  marked: Map<Size, Look>,
}

pub fn nights_in(columns: Size) -> Int { max((columns - label_width) / night_width, 1) }
fn height(lane_rows: Size) -> Size { header_rows + room_count * lane_rows + 1 }

// How a stay looks with no chain on offer.
table look_of(standing: Standing) -> Look {
  :movable          => :movable
  :promised         => :promised
  :checked_in       => :checked_in
  :checked_out      => :checked_out
  :overdue or :late => :overdue_or_late
}

pub fn Look.style(self) -> Style { Style { color: @color, reverse: true } }

// While a chain is on offer, the lanes show the house as it would be.
pub fn show(app: App, screen_rows: Size) {
  var book = app.book, marked = Map<Size, Look>()
  if app.mode is :approving(Proposal { outcome: :found(plan), .. }, _) {
    book = plan.after
    marked[plan.subject] = :subject
    for step in plan.steps { marked[step.index] = :moved }
  }

  lane_rows = if screen_rows >= tall_screen_rows { 2 } else { 1 }
  chart = Chart {
    today: app.today,
    first_night: app.cursor.first_night,
    lane_rows,
    night: app.shown_night(),
    room: app.cursor.room,
    marked,
  }

  ui.canvas(height: :fixed(height(lane_rows)), (edit frame) => chart.draw(edit frame, book))
}

fn Chart.column_of(self, night: Int) -> Int { label_width + (night - @first_night) * night_width }
fn Chart.row_of(self, room: Int) -> Int { header_rows + room * @lane_rows }

fn Chart.draw(self, edit frame: Frame, book: Book) {
  end = @first_night + nights_in(frame.columns)
  for id, room in book.rooms { @draw_label(edit frame, id, room) }
  frame.put(2, @row_of(room_count), "Free rooms", dim)

  var shown = List<(Stay, Look)>()
  for index, stay in book.stays {
    if @first_night < stay.visit.departure and stay.visit.arrival < end {
      shown.push((stay, @marked.get(index) else look_of(stay.standing(@today))))
    }
  }

  for number in @first_night..end {
    night = Day.of(number) else continue
    @draw_night(
      edit frame,
      night,
      room_count - shown.count(((stay, _)) => stay.visit.covers(night)),
    )
  }

  frame.put(@column_of(@night), @row_of(@room), "[ ]", Style { bold: true })
  for (stay, look) in shown { @draw_bar(edit frame, stay, look, end) }
}

fn Chart.draw_label(self, edit frame: Frame, id: RoomId, room: Room) {
  row = @row_of(id)
  if id == @room { frame.put(0, row, "▸", Style { bold: true }) }
  if @lane_rows > 1 {
    frame.put(2, row, tui.truncate(room.name, label_width - 3), Style { bold: true })
    frame.put(2, row + 1, "{room.floor.label} {bed_code(room)}", dim)
  } else {
    frame.put(2, row, tui.truncate(room.name, name_width), Style { bold: id == @room })
    frame.put(3 + name_width, row, "{room.floor.flights}↑{bed_code(room)}", dim)
  }
}

// Such as "1D2S", for a double and two singles.
fn bed_code(room: Room) -> Text {
  doubles = if room.beds.doubles > 0 { "{room.beds.doubles}D" } else { "" }
  if room.beds.singles > 0 { "{doubles}{room.beds.singles}S" } else { doubles }
}

// Draws a night's heading, its empty cells and its count of free rooms.
fn Chart.draw_night(self, edit frame: Frame, night: Day, free_rooms: Int) {
  column = @column_of(night)
  date = days.date(night)

  // The first column names its month only if there's room before the next month's name.
  days_left = date.year_month().last_day().day - date.day
  if date.day == 1 or (night == @first_night and days_left >= 2) {
    frame.put(column, 0, "{days.month_name(night)} {date.year}", Style { bold: true })
  }

  is_today = night == @today
  style = Style {
    color: if is_today { :yellow } else { :usual },
    bold: is_today,
    reverse: night == @night,
  }

  frame.put(column, 1, days.weekday_name(night), style)
  frame.put(column, 2, "{date.day}".pad_start(2).pad_end(3), style)
  for room in 0..room_count { frame.put(column + 1, @row_of(room), "·", dim) }
  count_style = if free_rooms == 0 { Style { color: :red } } else { dim }
  frame.put(column + 1, @row_of(room_count), "{free_rooms}", count_style)
}

// `end` is the first night that's off the right edge.
fn Chart.draw_bar(self, edit frame: Frame, stay: Stay, look: Look, end: Int) {
  from = max(stay.visit.arrival, @first_night)
  to = min(stay.visit.departure, end)

  // The last cell is left blank, to part this stay from the next.
  width = (to - from) * night_width - 1
  before = if stay.visit.arrival < from { "‹" } else { "" }
  text = tui.truncate("{before}{look.mark}{stay.visit.guest}", width)

  // The underline parts bars in lanes that touch.
  is_selected = stay.room == @room and stay.visit.covers(@night)
  style = Style { ..look.style(), underline: @lane_rows == 1, bold: is_selected }
  (column, row) = (@column_of(from), @row_of(stay.room))
  frame.put(column, row, " ".repeat(width), style)
  frame.put(column, row, text, style)
  if stay.visit.departure > end { frame.put(column + width, row, "›", style) }
  if is_selected { frame.cursor = (@column_of(@night) + 1, row) }
}
