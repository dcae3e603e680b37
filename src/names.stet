// Fits a name into a line, so that whatever else the line says stays whole.
import extra/tui

// Joins the three parts. The name has only the columns that the others leave.
pub fn fit(before: Str, name: Str, after: Str, columns: Int) -> Text {
  space = max(columns - tui.display_width(before + after), 0)

  // A name from the file may have a tab, whose width would depend on where it's drawn.
  before + tui.truncate(name.replace("\t", " "), space) + after
}

// Enough of a guest's name to tell who it is.
const min_guest_columns = 10

// The same for a guest's name and then a room's. The guest's is shortened first.
pub fn fit_both(
  before: Str,
  guest: Str,
  between: Str,
  room: Str,
  after: Str,
  columns: Int,
) -> Text {
  least = tui.display_width(before + fit("", guest, "", min_guest_columns))
  fit(before, guest, fit(between, room, after, columns - least), columns)
}
