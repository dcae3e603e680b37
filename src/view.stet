// Which parts each screen has, and what each key does there. src/draw/ draws the parts.
import extra/term_ui as ui
import ./app { App, Question, Unsaved }
import ./days { Day }
import ./draw/lanes
import ./draw/night_panel
import ./draw/panels
import ./draw/proposal_panel
import ./draw/questions
import ./draw/waiting_lines
import ./forms { RoomForm, StayForm }
import ./housekeeping
import ./offers { Kind }
import ./proposal { Proposal }

// However long a notice is, it leaves two rows for the keys, and three for a panel with a warning.
const rows_kept_from_notice = 5

const browsing_keys: List<(Text, Text)> = [
  ("↑↓←→", "cursor"),
  ("[]", "week"),
  ("pgup/dn", "4 weeks"),
  ("t", "today"),
  ("h", "housekeeping"),
  ("r", "room"),
  ("q", "quit"),
]

// This runs again after every key or timer, so change the state only inside a handler.
pub fn show(edit app: App, today: Day) {
  // The timer makes the view run again, so that the date changes at midnight with no key pressed.
  _ = ui.every("today", 1m)
  app.set_today(today)

  // A notice lasts until the next key.
  ui.intercept_keys(_ => {
    app.notice = none
    false
  })

  ui.with_size((columns, rows) => {
    app.cursor.scroll_to(app.shown_night(), lanes.nights_in(columns))
    panels.title_line(today)
    if app.mode is not :housekeeping | :waiting_list(_) { lanes.show(app, rows) }

    match app.mode {
      :browsing => browse(edit app, columns)
      :typing_stay(form) => stay_form(edit app, form)
      :typing_room(form) => room_form(edit app, form)
      :approving(offer, _) => approval(edit app, offer, columns)
      :confirming(question) => confirmation(edit app, question, columns)
      :confirming_quit(unsaved) => quit_confirmation(edit app, unsaved)
      :housekeeping => housekeeping_list(edit app)
      :waiting_list(selected) => waiting_list(edit app, selected, columns)
    }
  })
}

fn browse(edit app: App, columns: Size) {
  app.cursor.catch_up()
  cursor_keys(edit app)
  if ui.is_pressed(:char('n'), help: "new inquiry") { app.start_inquiry() }
  if ui.is_pressed(:char('m'), help: "move") { app.start_move() }
  if ui.is_pressed(:char('e'), help: "edit") { app.start_edit() }
  if ui.is_pressed(:char('p'), help: "promise") { app.toggle_promise() }
  if ui.is_pressed(:char('i'), help: "in") { app.start_check_in() }
  if ui.is_pressed(:char('o'), help: "out") { app.start_check_out() }
  if ui.is_pressed(:char('x'), help: "cancel") { app.start_cancel() }
  if ui.is_pressed(:char('u'), help: "undo") { app.undo() }
  if ui.is_pressed(:char('w'), help: "wait") { app.mode = :waiting_list(0) }
  if ui.is_pressed(:char('h')) { app.mode = :housekeeping }
  if ui.is_pressed(:char('r')) { app.start_room() }
  if ui.is_pressed(:char('q')) { quit_if_saved(edit app) }

  waiting_lines.show_reminder(app.book, app.verdicts, columns)
  ui.with_size((_, rows) => {
    night_panel.show(app)
    panels.footer(app, browsing_keys, :at_most(max(rows - rows_kept_from_notice, 1)))
  })
}

fn cursor_keys(edit app: App) {
  if ui.is_pressed(:up) { app.cursor.move_by(-1, 0) }
  if ui.is_pressed(:down) { app.cursor.move_by(1, 0) }
  if ui.is_pressed(:left) { app.cursor.move_by(0, -1) }
  if ui.is_pressed(:right) { app.cursor.move_by(0, 1) }
  if ui.is_pressed(:char('[')) { app.cursor.move_by(0, -7) }
  if ui.is_pressed(:char(']')) { app.cursor.move_by(0, 7) }
  if ui.is_pressed(:page_up) { app.cursor.move_by(0, -28) }
  if ui.is_pressed(:page_down) { app.cursor.move_by(0, 28) }
  if ui.is_pressed(:char('t')) { app.cursor.go_to(app.today) }
}

fn stay_form(edit app: App, take form: StayForm) {
  answer = form.show(app.book.rooms, app.notice?.text else "")
  app.mode = :typing_stay(form)
  match answer {
    :typing => {}
    :submitted => app.submit_stay(form)
    :canceled => app.go_back()
  }
}

fn room_form(edit app: App, take form: RoomForm) {
  answer = form.show(app.notice?.text else "")
  app.mode = :typing_room(form)
  match answer {
    :typing => {}
    :submitted => app.submit_room(form)
    :canceled => app.go_back()
  }
}

fn approval(edit app: App, offer: Proposal, columns: Size) {
  // Approval isn't on Enter, which may still be held down from the form.
  if offer.outcome is :found(_) and ui.is_pressed(:char('y'), help: "approve") { app.approve() }
  if ui.is_pressed(:escape, help: "back") { app.go_back() }
  if not offer.is_room_fixed and ui.is_pressed(:up) { app.try_lane(-1) }
  if not offer.is_room_fixed and ui.is_pressed(:down) { app.try_lane(1) }
  if ui.is_pressed(:left) { app.cursor.move_by(0, -1) }
  if ui.is_pressed(:right) { app.cursor.move_by(0, 1) }
  if offer.is_refusal() { refusal_keys(edit app) }

  proposal_panel.show(offer, app.book, app.today, columns)
  scroll = if offer.is_refusal() { "scroll" } else { "scroll the chain" }
  var keys: List<(Text, Text)> = [("←→", "night"), ("pgup/dn", scroll)]
  if not offer.is_room_fixed { keys.insert(0, ("↑↓", "try another room")) }
  if offer.is_refusal() { keys.insert(0, ("1-3", "see an offer")) }
  panels.footer(app, keys)
}

fn refusal_keys(edit app: App) {
  if ui.is_pressed(:char('w'), help: "add to the waiting list") { app.add_waiting() }
  for kind in Kind.all {
    if ui.is_pressed(:char(kind.number)) { app.take_offer(kind) }
  }
}

fn confirmation(edit app: App, question: Question, columns: Size) {
  wording = questions.about_change(app, question, columns)
  if is_confirmed(edit app, wording) { app.confirm(question) }
}

fn quit_if_saved(edit app: App) {
  claim before ui.quit { App.save_if_missing returned _ }

  app.save_if_missing() catch unsaved {
    app.mode = :confirming_quit(unsaved)
    return
  }

  ui.quit()
}

fn quit_confirmation(edit app: App, unsaved: Unsaved) {
  claim before ui.quit { is_confirmed returned true }
  claim never uses files

  if is_confirmed(edit app, questions.about_quitting(unsaved)) { ui.quit() }
}

// Shows a question, and goes back if the answer is no.
fn is_confirmed(edit app: App, wording: Str) -> Bool {
  ui.panel("Are you sure?", height: :fill, padding: (1, 0), () => ui.text(wording))
  is_yes = ui.is_pressed(:char('y'), help: "yes")
  if ui.is_pressed(:char('n'), help: "no") or ui.is_pressed(:escape) { app.go_back() }
  panels.footer(app, [])
  is_yes
}

fn housekeeping_list(edit app: App) {
  if ui.is_pressed(:char('p'), help: "print") { app.print_housekeeping() }
  if ui.is_pressed(:escape, help: "back") or ui.is_pressed(:char('h')) { app.go_back() }
  if ui.is_pressed(:left) { app.turn_housekeeping(-1) }
  if ui.is_pressed(:right) { app.turn_housekeeping(1) }

  lines = housekeeping.lines(app.book, app.shown_night(), app.today)
  ui.panel(housekeeping.title(app.shown_night()), height: :fill, padding: (1, 0), () => {
    ui.scroll_list("tasks", lines.size, at => ui.text(lines[at]))
  })

  panels.footer(app, [("←→", "day"), ("↑↓", "scroll")])
}

fn waiting_list(edit app: App, was_selected: Size, columns: Size) {
  count = app.book.waiting.size
  var selected = was_selected
  ui.panel("Waiting list", height: :fill, padding: (1, 0), () => {
    if count == 0 { return ui.label("Nobody is waiting.") }
    selected = ui.list("entries", count, was_selected, at => {
      waiting_lines.show_entry(
        app.book.waiting[at],
        app.verdicts[at],
        app.book.rooms,
        columns - panels.list_margins,
      )
    })
  })

  app.mode = :waiting_list(selected)
  if count > 0 and ui.is_pressed(:enter, help: "search") { app.search_for_entry(selected) }
  if count > 0 and ui.is_pressed(:char('x'), help: "remove") {
    app.mode = :confirming(:remove_entry(selected))
  }

  if ui.is_pressed(:escape, help: "back") { app.go_back() }
  panels.footer(app, if count > 1 { [("↑↓", "select")] } else { [] })
}
