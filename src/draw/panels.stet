// What several screens' panels have in common.
import extra/term_ui as ui
import extra/tui { Run, Style }
import ../app { App }
import ../days { Day }

// A panel's title has a corner and a space on each side.
pub const title_margins = 4

// A list in a panel has a border and a space on each side, and may have a scroll bar.
pub const list_margins = 5

pub fn describe_moves(moves: Int) -> Text {
  if moves == 0 { "no moves" } else { moves.with_noun("move", "moves") }
}

pub fn title_line(today: Day) {
  ui.row(() => {
    ui.label("Guesthouse Room Shuffle", style: Style { bold: true })
    ui.spacer()
    ui.label("Today is {days.long(today)}", style: Style { color: :yellow })
  })
}

// `more_keys` go on a second line, and include the groups that `key_help` has no short way to list.
pub fn footer(app: App, more_keys: [(Text, Text)], notice_height: ui.Length = :auto) {
  if app.notice is some(notice) {
    style = Style { color: if notice.is_problem { :red } else { :green }, bold: true }
    ui.column(height: notice_height, () => ui.text(notice.text, style: style))
  }

  ui.key_help()
  var runs = List<Run>()
  for (keys, help) in more_keys {
    runs.push(Run { text: keys, style: Style { bold: true } })
    runs.push(Run { text: " {help}  ", style: ui.theme().muted })
  }

  ui.styled_text(runs)
}
