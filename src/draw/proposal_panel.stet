// Draws a search's result: the chain that's up for approval, or why there's none, with any offers.
import extra/term_ui as ui
import extra/tui { Style }
import ../book { Book }
import ../days { Day }
import ../names
import ../offers { Kind, Offer }
import ../planner { Obstacle, Plan, Step }
import ../proposal { Proposal }
import ../rooms { RoomId }
import ../stays { Stay }
import ./panels

pub fn show(shown: Proposal, book: Book, today: Day, columns: Size) {
  visit = shown.request.visit(book)
  title = names.fit("", visit.guest, ", {visit.long_dates()}", columns - panels.title_margins)
  ui.panel(title, height: :fill, padding: (1, 0), () => {
    if shown.request is :inquiry(_) and visit.arrival < today {
      ui.label("This stay begins before today.", style: ui.theme().error)
    }

    match shown.outcome {
      :found(plan) => {
        ui.text(proposal.summary(plan, book), style: Style { color: :green, bold: true })
        warn_of_late_guest(plan.after, plan.after.stays[plan.subject].room, today)
        ui.scroll_list("steps", plan.steps.size, takes_focus: false, at => {
          ui.text("{at + 1}. {describe_step(plan, plan.steps[at])}")
          warn_of_late_guest(plan.after, plan.steps[at].to, today)
        })
      }
      :blocked(obstacle) => {
        lines = describe_offers(shown, book, columns - panels.list_margins)
        ui.scroll_list("refusal", 1 + lines.size, takes_focus: false, at => {
          if at == 0 {
            ui.text(explain(shown, obstacle, book), style: ui.theme().error)
          } else {
            ui.label(lines[at - 1])
          }
        })
      }
    }
  })
}

fn describe_offers(shown: Proposal, book: Book, columns: Int) -> List<Text> {
  found = shown.offers else return []
  var lines = Kind.all.map(kind => describe_offer(kind, found.by_kind[Int(kind)], book, columns))
  if not found.promises.is_empty() {
    lines.push("The dates asked for would fit if you took back any one of these promises:")
  }

  lines + found.promises.map(index => describe_promise(book.stays[index], book, columns))
}

fn describe_offer(kind: Kind, choice: Offer?, book: Book, columns: Int) -> Text {
  heading = "{kind.number}. {kind.label}:"
  offer = choice else return "{heading} none"
  before = "{heading} {offer.inquiry.visit.long_dates()} in "
  names.fit(before, book.rooms[offer.room].name, ", {panels.describe_moves(offer.moves)}", columns)
}

// The guest's name always has about half of the line, since that's whom the host has to phone.
fn describe_promise(stay: Stay, book: Book, columns: Int) -> Text {
  details = names.fit(" ({stay.visit.dates()}) in ", book.rooms[stay.room].name, "", columns / 2)
  names.fit("   ", stay.visit.guest, details, columns)
}

// A late guest holds no extra nights, so their room looks free.
fn warn_of_late_guest(book: Book, room: RoomId, today: Day) {
  late = book.late_guest(room, today) else return
  ui.text("{late.title()} hasn't checked out of {book.rooms[room].name}.", style: ui.theme().error)
}

fn describe_step(plan: Plan, step: Step) -> Text {
  (from, to) = (plan.after.rooms[step.stay.room], plan.after.rooms[step.to])
  incomer = plan.after.stays[step.makes_way_for].visit.guest
  "{step.stay.visit.title()}: {from.name} → {to.name}, to make way for {incomer}"
}

fn explain(shown: Proposal, obstacle: Obstacle, book: Book) -> Text {
  needs = shown.request.visit(book).needs.describe()
  name: Str? = shown.room.map(id => book.rooms[id].name[..])
  other = if shown.request is :move(_) { "other " } else { "" }
  match obstacle {
    :unsuitable => if name is some(room) {
      "{room} doesn't suit these needs: {needs}."
    } else {
      "No {other}room suits these needs: {needs}."
    }
    :held(stay) =>
      "{book.rooms[stay.room].name} is held by {stay.visit.title()}, who can't be moved."
    :full(night) => "Every room is taken on the night of {days.long(night)}."
    :stuck(night) => "No chain opens {name else "any {other}room"}. Whoever is moved, somebody has no room by the night of {days.long(night)}."
  }
}
