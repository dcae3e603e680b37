// What the screen shows, and what each key does.
import extra/term_ui as ui
import extra/tui { Run, Style }
import ./app { App }
import ./days { Day }
import ./lanes { Chart, Look }
import ./stays { Stay }

// A screen of this many rows has space for lanes of two rows each.
const tall_screen_rows = 30

// This runs again after every key or timer, so change the state only inside a handler.
pub fn show(edit app: App, today: Day) {
  // The timer makes the view run again, so that the date changes at midnight with no key pressed.
  _ = ui.every("today", 1m)
  app.today = today

  ui.with_size((columns, rows) => {
    app.scroll_to_cursor(lanes.nights_in(columns))
    title_line(today)
    room_lanes(app, if rows >= tall_screen_rows { 2 } else { 1 })
    browse(edit app)
  })
}

fn title_line(today: Day) {
  ui.row(() => {
    ui.label("Guesthouse Room Shuffle", style: Style { bold: true })
    ui.spacer()
    ui.label("Today is {days.long(today)}", style: Style { color: :yellow })
  })
}

fn room_lanes(app: App, lane_rows: Size) {
  chart = Chart {
    today: app.today,
    first_night: app.first_night,
    lane_rows,
    night: app.night,
    room: app.room,
  }

  ui.canvas(
    height: :fixed(lanes.height(lane_rows)),
    (edit frame) => chart.draw(edit frame, app.book),
  )
}

fn browse(edit app: App) {
  room = app.book.rooms[app.room]
  ui.panel("{room.name}, night of {days.long(app.night)}", height: :fill, padding: (1, 0), () => {
    if app.selected() is some(index) {
      stay_details(app.book.stays[index], app.today)
    } else {
      ui.label("Free")
    }

    ui.label("Room: {room.floor.label}, {room.beds.describe()}", style: ui.theme().muted)
    ui.spacer()
    legend()
  })

  cursor_keys(edit app)
  if ui.is_pressed(:char('q'), help: "quit") { ui.quit() }
  ui.key_help()
}

fn stay_details(stay: Stay, today: Day) {
  visit = stay.visit
  ui.label("{visit.title()}, {visit.nights().with_noun("night", "nights")}", style: Style {
    bold: true,
  })

  ui.label("Needs: {visit.needs.describe()}")
  ui.label(match lanes.look_of(stay, today) {
    :movable => "Booked, and can be moved to another room."
    :promised => "Promised this room, so never moved."
    :checked_in => "Checked in, so never moved."
    :checked_out => "Checked out."
    :overdue if stay.status is :booked => "Overdue: not checked in. No chain will move them."
    :overdue => "Overdue: not checked out."
  })
}

fn legend() {
  var runs = List<Run>()
  for look in Look.all {
    runs.push(Run { text: "{look.mark}{look.label}", style: look.style() })
    runs.push(Run { text: " " })
  }

  runs.push(Run { text: " ↑ flights D double S single", style: ui.theme().muted })
  ui.styled_text(runs, wraps: false)
}

fn cursor_keys(edit app: App) {
  if ui.is_pressed(:up) { app.move_cursor(-1, 0) }
  if ui.is_pressed(:down) { app.move_cursor(1, 0) }
  if ui.is_pressed(:left) { app.move_cursor(0, -1) }
  if ui.is_pressed(:right) { app.move_cursor(0, 1) }
  if ui.is_pressed(:char('['), help: "week back") { app.move_cursor(0, -7) }
  if ui.is_pressed(:char(']'), help: "week on") { app.move_cursor(0, 7) }
  if ui.is_pressed(:page_up) { app.move_cursor(0, -28) }
  if ui.is_pressed(:page_down) { app.move_cursor(0, 28) }
  if ui.is_pressed(:char('t'), help: "today") { app.go_to(app.today) }
}
