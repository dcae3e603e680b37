// A request together with its chain, as it's put to the host.
import extra/term_ui as ui
import extra/tui { Style }
import ./book { Book }
import ./days { Day }
import ./planner { Obstacle, Plan, Request, Step }
import ./rooms { RoomId }
import ./stays { Visit }

// A panel's title has a corner and a space on each side.
const title_margins = 4

pub type Outcome = found(Plan) | blocked(Obstacle)

// `room` is the only one that was tried, or none if they all were.
pub data Proposal { request: Request, room: RoomId?, is_room_fixed: Bool, outcome: Outcome }

pub fn Proposal.new(book: Book, take request: Request, choice: RoomId?, today: Day) -> Proposal {
  outcome = Outcome.found(planner.plan(book, request, choice, today)) catch obstacle {
    :blocked(obstacle)
  }

  fixed_room = request.fixed_room(book, today)
  Proposal { request, room: fixed_room else choice, is_room_fixed: fixed_room is not none, outcome }
}

// The name has only the columns that the dates leave.
fn title(visit: Visit, columns: Size) -> Text {
  dates = ", {days.long(visit.arrival)} – {days.long(visit.departure)}"

  // A name from the file may have a tab, whose width would depend on where the title is drawn.
  name = visit.guest.replace("\t", " ")
  tui.truncate(name, max(columns - title_margins - tui.display_width(dates), 0)) + dates
}

pub fn Proposal.show(self, book: Book, today: Day, columns: Size) {
  visit = @request.visit(book)
  ui.panel(title(visit, columns), height: :fill, padding: (1, 0), () => {
    if @request is :inquiry(_, _) and visit.arrival < today {
      ui.label("This stay begins before today.", style: ui.theme().error)
    }

    match @outcome {
      :found(plan) => {
        ui.text(summary(plan, book), style: Style { color: :green, bold: true })
        warn_of_late_guest(plan.after, plan.after.stays[plan.subject].room, today)
        ui.scroll_list("steps", plan.steps.size, takes_focus: false, at => {
          ui.text("{at + 1}. {describe_step(plan, plan.steps[at])}")
          warn_of_late_guest(plan.after, plan.steps[at].to, today)
        })
      }
      :blocked(obstacle) => ui.text(@explain(obstacle, book), style: ui.theme().error)
    }
  })
}

// A late guest holds no extra nights, so their room looks free.
pub fn warn_of_late_guest(book: Book, room: RoomId, today: Day) {
  late = book.late_guest(room, today) else return
  ui.text("{late.title()} hasn't checked out of {book.rooms[room].name}.", style: ui.theme().error)
}

// Such as "Olive for Amal, with 2 other stays moved."
pub fn summary(plan: Plan, before: Book) -> Text {
  stay = plan.after.stays[plan.subject]
  moved = if plan.steps.is_empty() {
    "nobody else"
  } else {
    plan.steps.size.with_noun("other stay", "other stays")
  }

  left = if before.stays.get(plan.subject) is some(was) and was.room != stay.room {
    " instead of {before.rooms[was.room].name}"
  } else {
    ""
  }

  "{before.rooms[stay.room].name} for {stay.visit.guest}{left}, with {moved} moved."
}

fn describe_step(plan: Plan, step: Step) -> Text {
  (from, to) = (plan.after.rooms[step.stay.room], plan.after.rooms[step.to])
  incomer = plan.after.stays[step.makes_way_for].visit.guest
  "{step.stay.visit.title()}: {from.name} → {to.name}, to make way for {incomer}"
}

fn Proposal.explain(self, obstacle: Obstacle, book: Book) -> Text {
  needs = @request.visit(book).needs.describe()
  name: Str? = @room.map(id => book.rooms[id].name[..])
  other = if @request is :move(_) { "other " } else { "" }
  match obstacle {
    :unsuitable => if name is some(room) {
      "{room} doesn't suit these needs: {needs}."
    } else {
      "No {other}room suits these needs: {needs}."
    }
    :held(stay) =>
      "{book.rooms[stay.room].name} is held by {stay.visit.title()}, who can't be moved."
    :full(night) => "Every room is taken on the night of {days.long(night)}."
    :stuck(night) => "No chain opens {name else "any {other}room"}. Whoever is moved, somebody has no room by the night of {days.long(night)}."
  }
}
