// Makes a name ready to print, or fits it into a line whose other words have to stay whole.
import printf
import extra/tui

// Joins the three parts. The name has only the columns that the others leave.
pub fn fit(before: Str, name: Str, after: Str, columns: Int) -> Text {
  space = max(columns - tui.display_width(before + after), 0)

  // A name from the file may have a tab, whose width would depend on where it's drawn.
  before + tui.truncate(name.replace("\t", " "), space) + after
}

// Enough of a guest's name to tell who it is.
const min_guest_columns = 10

// The same for a guest's name and then a room's. The guest's is shortened first.
pub fn fit_both(
  before: Str,
  guest: Str,
  between: Str,
  room: Str,
  after: Str,
  columns: Int,
) -> Text {
  least = tui.display_width(before + fit("", guest, "", min_guest_columns))
  fit(before, guest, fit(between, room, after, columns - least), columns)
}

fn is_direction_mark(char: Char) -> Bool {
  char is '\u{61c}' | '\u{200e}' | '\u{200f}' | '\u{202a}'..='\u{202e}' | '\u{2066}'..='\u{2069}'
}

// Pasted text can have direction marks, which the host can't see to remove.
pub fn printable(text: Str) -> Text {
  var visible = ""
  for char in text.chars {
    if not is_direction_mark(char) { visible.push_char(char) }
  }

  printf.replace_control_chars(visible.replace("\t", " "))
}
