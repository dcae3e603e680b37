// Draws an entry of the waiting list, and the reminder under the lanes.
import extra/term_ui as ui
import extra/tui { Style }
import ../book { Book }
import ../names
import ../rooms { Rooms }
import ../stays { Inquiry }
import ../waiting { Verdict }
import ./panels

const fits_style = Style { color: :green, bold: true }

pub fn show_entry(entry: Inquiry, verdict: Verdict, rooms: Rooms, columns: Int) {
  (status, style): (Text, Style) = match verdict {
    :lapsed => ("lapsed", ui.theme().muted)
    :fits(moves) => ("fits, {panels.describe_moves(moves)}", fits_style)
    :no_room => ("no room", Style {})
  }

  details = ", {entry.visit.long_dates()}: {status}"
  ui.label(names.fit("", entry.visit.guest, details, columns), style: style)
  promise = if entry.promised is some(room) { ", promised {rooms[room].name}" } else { "" }
  ui.label("  {entry.visit.needs.describe()}{promise}")
}

// Says how many entries fit, and names the first. It takes no row if none does.
pub fn show_reminder(book: Book, verdicts: [Verdict], columns: Int) {
  first = verdicts.find_where(verdict => verdict is :fits(_)) else return
  count = verdicts.count(verdict => verdict is :fits(_))
  before = if count == 1 {
    "1 waiting inquiry fits: "
  } else {
    "{count} waiting inquiries fit. The first is "
  }

  ui.label(
    names.fit(before, book.waiting[first].visit.guest, ". Press w.", columns),
    style: fits_style,
  )
}
