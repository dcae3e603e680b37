// Draws the panel under the lanes, which describes the room and the night that the cursor is on.
import extra/term_ui as ui
import extra/tui { Run, Style }
import ../app { App }
import ../days { Day }
import ../names
import ../stays { Stay }
import ./lanes { Look }

// What a line of the panel is about. When rows are short, the later topics are left out first.
type Topic = late_guest | stay | overdue | status | needs | room

data Detail { topic: Topic, text: Text, style: Style = Style {} }

pub fn show(app: App) {
  title = "{app.book.rooms[app.cursor.room].name}, night of {days.long(app.shown_night())}"
  ui.panel(title, height: :fill, padding: (1, 0), () => ui.with_size((columns, rows) => {
    details = night_details(app, columns)
    for detail in details {
      rank = details.count(other => Int(other.topic) < Int(detail.topic))
      if rank < rows { ui.label(detail.text, style: detail.style) }
    }

    if details.size < rows {
      ui.spacer()
      legend()
    }
  }))
}

fn night_details(app: App, columns: Size) -> List<Detail> {
  var details: List<Detail> = if app.stay_on(app.shown_night()) is some(index) {
    stay_details(app.book.stays[index], app.today, columns)
  } else {
    [Detail { topic: :stay, text: "Free" }]
  }

  room = app.book.rooms[app.cursor.room]
  if app.book.late_guest(app.cursor.room, app.today) is some(late) {
    between = " ({late.dates()}) hasn't checked out of "
    text = names.fit_both("", late.guest, between, room.name, ".", columns)
    details.push(Detail { topic: :late_guest, text, style: ui.theme().error })
  }

  about_room = "Room: {room.floor.label}, {room.beds.describe()}"
  details.push(Detail { topic: :room, text: about_room, style: ui.theme().muted })
  if overdue_reminder(app, columns) is some(text) {
    details.push(Detail { topic: :overdue, text, style: Style { color: :red } })
  }

  details
}

fn stay_details(stay: Stay, today: Day, columns: Size) -> List<Detail> {
  visit = stay.visit
  dates = " ({visit.dates()}), {visit.nights().with_noun("night", "nights")}"
  status = match stay.standing(today) {
    :movable => "Booked, and can be moved to another room."
    :promised => "Promised this room, so never moved."
    :checked_in => "Checked in, so never moved."
    :checked_out => "Checked out."
    :overdue => "Not checked in yet. No chain will move them."
    :late => "Not checked out yet."
  }

  heading = names.fit("", visit.guest, dates, columns)
  [
    Detail { topic: :stay, text: heading, style: Style { bold: true } },
    Detail { topic: :needs, text: "Needs: {visit.needs.describe()}" },
    Detail { topic: :status, text: status },
  ]
}

// An overdue or a late guest's stay soon scrolls out of sight, though they may be in the room. The
// screen has the one word for both.
fn overdue_reminder(app: App, columns: Size) -> Text? {
  behind = app.book.stays.filter(stay => stay.standing(app.today) is :overdue | :late)
  latest = try behind.max_by(stay => stay.visit.departure)
  more = if behind.size > 1 { ", and {behind.size - 1} more" } else { "" }
  (visit, room) = (latest.visit, app.book.rooms[latest.room].name)
  names.fit_both("Overdue: ", visit.guest, " ({visit.dates()}) in ", room, more, columns)
}

fn legend() {
  var runs = List<Run>()
  for look in [Look.movable, :promised, :checked_in, :checked_out, :overdue_or_late] {
    runs.push(Run { text: "{look.mark}{look.label}", style: look.style() })
    runs.push(Run { text: " " })
  }

  runs.push(Run { text: " ↑ flights D double S single", style: ui.theme().muted })
  ui.styled_text(runs, wraps: false)
}
