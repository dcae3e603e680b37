// What the screen shows, and what each key does.
import extra/term_ui as ui
import extra/tui { Run, Style }
import ./app { App, Question, Unsaved }
import ./days { Day }
import ./forms { RoomForm, StayForm }
import ./housekeeping
import ./draw/lanes
import ./draw/night_panel
import ./names
import ./offers { Kind }
import ./proposal { Proposal }
import ./waiting

// However long a notice is, it leaves two rows for the keys, and three for a panel with a warning.
const rows_kept_from_notice = 5

const browsing_keys: List<(Text, Text)> = [
  ("↑↓←→", "cursor"),
  ("[]", "week"),
  ("pgup/dn", "4 weeks"),
  ("t", "today"),
  ("h", "housekeeping"),
  ("r", "room"),
  ("q", "quit"),
]

// This runs again after every key or timer, so change the state only inside a handler.
pub fn show(edit app: App, today: Day) {
  // The timer makes the view run again, so that the date changes at midnight with no key pressed.
  _ = ui.every("today", 1m)
  app.set_today(today)

  // A notice lasts until the next key.
  ui.intercept_keys(_ => {
    app.notice = none
    false
  })

  ui.with_size((columns, rows) => {
    app.cursor.scroll_to(app.shown_night(), lanes.nights_in(columns))
    title_line(today)
    if app.mode is not :housekeeping | :waiting_list(_) { lanes.show(app, rows) }

    match app.mode {
      :browsing => browse(edit app, columns)
      :typing_stay(form) => stay_form(edit app, form)
      :typing_room(form) => room_form(edit app, form)
      :approving(offer, _) => approval(edit app, offer, columns)
      :confirming(question) => confirmation(edit app, question, columns)
      :confirming_quit(unsaved) => quit_confirmation(edit app, unsaved)
      :housekeeping => housekeeping_list(edit app)
      :waiting_list(selected) => waiting_list(edit app, selected, columns)
    }
  })
}

fn title_line(today: Day) {
  ui.row(() => {
    ui.label("Guesthouse Room Shuffle", style: Style { bold: true })
    ui.spacer()
    ui.label("Today is {days.long(today)}", style: Style { color: :yellow })
  })
}

fn browse(edit app: App, columns: Size) {
  app.cursor.catch_up()
  cursor_keys(edit app)
  if ui.is_pressed(:char('n'), help: "new inquiry") { app.start_inquiry() }
  if ui.is_pressed(:char('m'), help: "move") { app.start_move() }
  if ui.is_pressed(:char('e'), help: "edit") { app.start_edit() }
  if ui.is_pressed(:char('p'), help: "promise") { app.toggle_promise() }
  if ui.is_pressed(:char('i'), help: "in") { app.start_check_in() }
  if ui.is_pressed(:char('o'), help: "out") { app.start_check_out() }
  if ui.is_pressed(:char('x'), help: "cancel") { app.start_cancel() }
  if ui.is_pressed(:char('u'), help: "undo") { app.undo() }
  if ui.is_pressed(:char('w'), help: "wait") { app.mode = :waiting_list(0) }
  if ui.is_pressed(:char('h')) { app.mode = :housekeeping }
  if ui.is_pressed(:char('r')) { app.start_room() }
  if ui.is_pressed(:char('q')) { quit_if_saved(edit app) }

  waiting.show_reminder(app.book, app.verdicts, columns)
  ui.with_size((_, rows) => {
    night_panel.show(app)
    footer(app, browsing_keys, :at_most(max(rows - rows_kept_from_notice, 1)))
  })
}

fn cursor_keys(edit app: App) {
  if ui.is_pressed(:up) { app.cursor.move_by(-1, 0) }
  if ui.is_pressed(:down) { app.cursor.move_by(1, 0) }
  if ui.is_pressed(:left) { app.cursor.move_by(0, -1) }
  if ui.is_pressed(:right) { app.cursor.move_by(0, 1) }
  if ui.is_pressed(:char('[')) { app.cursor.move_by(0, -7) }
  if ui.is_pressed(:char(']')) { app.cursor.move_by(0, 7) }
  if ui.is_pressed(:page_up) { app.cursor.move_by(0, -28) }
  if ui.is_pressed(:page_down) { app.cursor.move_by(0, 28) }
  if ui.is_pressed(:char('t')) { app.cursor.go_to(app.today) }
}

fn stay_form(edit app: App, take form: StayForm) {
  answer = form.show(app.book.rooms, app.notice?.text else "")
  app.mode = :typing_stay(form)
  match answer {
    :typing => {}
    :submitted => app.submit_stay(form)
    :canceled => app.go_back()
  }
}

fn room_form(edit app: App, take form: RoomForm) {
  answer = form.show(app.notice?.text else "")
  app.mode = :typing_room(form)
  match answer {
    :typing => {}
    :submitted => app.submit_room(form)
    :canceled => app.go_back()
  }
}

fn approval(edit app: App, offer: Proposal, columns: Size) {
  // Approval isn't on Enter, which may still be held down from the form.
  if offer.outcome is :found(_) and ui.is_pressed(:char('y'), help: "approve") { app.approve() }
  if ui.is_pressed(:escape, help: "back") { app.go_back() }
  if not offer.is_room_fixed and ui.is_pressed(:up) { app.try_lane(-1) }
  if not offer.is_room_fixed and ui.is_pressed(:down) { app.try_lane(1) }
  if ui.is_pressed(:left) { app.cursor.move_by(0, -1) }
  if ui.is_pressed(:right) { app.cursor.move_by(0, 1) }
  if offer.is_refusal() { refusal_keys(edit app) }

  offer.show(app.book, app.today, columns)
  scroll = if offer.is_refusal() { "scroll" } else { "scroll the chain" }
  var keys: List<(Text, Text)> = [("←→", "night"), ("pgup/dn", scroll)]
  if not offer.is_room_fixed { keys.insert(0, ("↑↓", "try another room")) }
  if offer.is_refusal() { keys.insert(0, ("1-3", "see an offer")) }
  footer(app, keys)
}

fn refusal_keys(edit app: App) {
  if ui.is_pressed(:char('w'), help: "add to the waiting list") { app.add_waiting() }
  for kind in Kind.all {
    if ui.is_pressed(:char(kind.number)) { app.take_offer(kind) }
  }
}

fn confirmation(edit app: App, question: Question, columns: Size) {
  wording = match question {
    :cancel(index) => "Cancel {app.book.stays[index].visit.title()}, and remove the stay?"
    :check_in_early(index) => {
      visit = app.book.stays[index].visit
      nights = (visit.arrival - app.today).with_noun("night", "nights")
      "Check in {visit.title()} today, {nights} early?"
    }
    :check_out(index) => {
      visit = app.book.stays[index].visit
      freed = visit.departure - visit.departure_if_leaving(app.today)
      early = if freed > 0 {
        " That's early, and frees {freed.with_noun("night", "nights")}."
      } else {
        ""
      }

      "Check out {visit.title()}?{early}"
    }
    :remove_entry(entry) => {
      visit = app.book.waiting[entry].visit
      rest = " ({visit.dates()}) off the waiting list?"
      names.fit("Take ", visit.guest, rest, columns - proposal.list_margins)
    }
  }

  if is_confirmed(edit app, wording) { app.confirm(question) }
}

fn quit_if_saved(edit app: App) {
  claim before ui.quit { App.save_if_missing returned _ }

  app.save_if_missing() catch unsaved {
    app.mode = :confirming_quit(unsaved)
    return
  }

  ui.quit()
}

fn quit_confirmation(edit app: App, unsaved: Unsaved) {
  claim before ui.quit { is_confirmed returned true }
  claim never uses files

  remedy = match unsaved {
    :conflict(_) => "move book.json away"
    :save_failed(_) => "mend what stopped the save"
  }

  wording = """
    The book on the screen isn't saved. Quit anyway?
    {unsaved.explain()}
    To keep the book, press n, {remedy}, and press q again.
    """

  if is_confirmed(edit app, wording) { ui.quit() }
}

// Shows a question, and goes back if the answer is no.
fn is_confirmed(edit app: App, wording: Str) -> Bool {
  ui.panel("Are you sure?", height: :fill, padding: (1, 0), () => ui.text(wording))
  is_yes = ui.is_pressed(:char('y'), help: "yes")
  if ui.is_pressed(:char('n'), help: "no") or ui.is_pressed(:escape) { app.go_back() }
  footer(app, [])
  is_yes
}

fn housekeeping_list(edit app: App) {
  if ui.is_pressed(:char('p'), help: "print") { app.print_housekeeping() }
  if ui.is_pressed(:escape, help: "back") or ui.is_pressed(:char('h')) { app.go_back() }
  if ui.is_pressed(:left) { app.turn_housekeeping(-1) }
  if ui.is_pressed(:right) { app.turn_housekeeping(1) }

  lines = housekeeping.lines(app.book, app.shown_night(), app.today)
  ui.panel(housekeeping.title(app.shown_night()), height: :fill, padding: (1, 0), () => {
    ui.scroll_list("tasks", lines.size, at => ui.text(lines[at]))
  })

  footer(app, [("←→", "day"), ("↑↓", "scroll")])
}

fn waiting_list(edit app: App, was_selected: Size, columns: Size) {
  count = app.book.waiting.size
  var selected = was_selected
  ui.panel("Waiting list", height: :fill, padding: (1, 0), () => {
    if count == 0 { return ui.label("Nobody is waiting.") }
    selected = ui.list("entries", count, was_selected, at => {
      waiting.show_entry(
        app.book.waiting[at],
        app.verdicts[at],
        app.book.rooms,
        columns - proposal.list_margins,
      )
    })
  })

  app.mode = :waiting_list(selected)
  if count > 0 and ui.is_pressed(:enter, help: "search") { app.search_for_entry(selected) }
  if count > 0 and ui.is_pressed(:char('x'), help: "remove") {
    app.mode = :confirming(:remove_entry(selected))
  }

  if ui.is_pressed(:escape, help: "back") { app.go_back() }
  footer(app, if count > 1 { [("↑↓", "select")] } else { [] })
}

// `more_keys` go on a second line, and include the groups that `key_help` has no short way to list.
fn footer(app: App, more_keys: [(Text, Text)], notice_height: ui.Length = :auto) {
  if app.notice is some(notice) {
    style = Style { color: if notice.is_problem { :red } else { :green }, bold: true }
    ui.column(height: notice_height, () => ui.text(notice.text, style: style))
  }

  ui.key_help()
  var runs = List<Run>()
  for (keys, help) in more_keys {
    runs.push(Run { text: keys, style: Style { bold: true } })
    runs.push(Run { text: " {help}  ", style: ui.theme().muted })
  }

  ui.styled_text(runs)
}
