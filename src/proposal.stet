// A request together with its chain, as it's put to the host.
import extra/term_ui as ui
import extra/tui { Style }
import ./book { Book }
import ./days { Day }
import ./names
import ./offers { Kind, Offer, Offers }
import ./planner { Obstacle, Plan, Request, Step }
import ./rooms { RoomId }
import ./stays { Stay }

// A panel's title has a corner and a space on each side.
const title_margins = 4

// A list in a panel has a border and a space on each side, and may have a scroll bar.
pub const list_margins = 5

pub type Outcome = found(Plan) | blocked(Obstacle)

pub data Proposal {
  request: Request,
  // The only room that was tried, or none if they all were.
  room: RoomId?,
  is_room_fixed: Bool,
  outcome: Outcome,
  // These are about all the rooms that an inquiry may have, whichever was tried.
  offers: Offers? = none,
}

pub fn Proposal.new(book: Book, take request: Request, choice: RoomId?, today: Day) -> Proposal {
  outcome = Outcome.found(planner.plan(book, request, choice, today)) catch obstacle {
    :blocked(obstacle)
  }

  fixed_room = request.fixed_room(book, today)
  Proposal { request, room: fixed_room else choice, is_room_fixed: fixed_room is not none, outcome }
}

// Whether the host is shown offers.
pub fn Proposal.is_refusal(self) -> Bool { @outcome is :blocked(_) and @offers is not none }

pub fn Proposal.find_offers(edit self, book: Book, today: Day) {
  if @request is :inquiry(asked) { @offers = offers.find(book, asked, today) }
}

pub fn Proposal.show(self, book: Book, today: Day, columns: Size) {
  visit = @request.visit(book)
  title = names.fit("", visit.guest, ", {visit.long_dates()}", columns - title_margins)
  ui.panel(title, height: :fill, padding: (1, 0), () => {
    if @request is :inquiry(_) and visit.arrival < today {
      ui.label("This stay begins before today.", style: ui.theme().error)
    }

    match @outcome {
      :found(plan) => {
        ui.text(summary(plan, book), style: Style { color: :green, bold: true })
        warn_of_late_guest(plan.after, plan.after.stays[plan.subject].room, today)
        ui.scroll_list("steps", plan.steps.size, takes_focus: false, at => {
          ui.text("{at + 1}. {describe_step(plan, plan.steps[at])}")
          warn_of_late_guest(plan.after, plan.steps[at].to, today)
        })
      }
      :blocked(obstacle) => {
        lines = @describe_offers(book, columns - list_margins)
        ui.scroll_list("refusal", 1 + lines.size, takes_focus: false, at => {
          if at == 0 {
            ui.text(@explain(obstacle, book), style: ui.theme().error)
          } else {
            ui.label(lines[at - 1])
          }
        })
      }
    }
  })
}

fn Proposal.describe_offers(self, book: Book, columns: Int) -> List<Text> {
  found = @offers else return []
  var lines = Kind.all.map(kind => describe_offer(kind, found.by_kind[Int(kind)], book, columns))
  if not found.promises.is_empty() {
    lines.push("The dates asked for would fit if you took back any one of these promises:")
  }

  lines + found.promises.map(index => describe_promise(book.stays[index], book, columns))
}

fn describe_offer(kind: Kind, choice: Offer?, book: Book, columns: Int) -> Text {
  heading = "{kind.number}. {kind.label}:"
  offer = choice else return "{heading} none"
  before = "{heading} {offer.inquiry.visit.long_dates()} in "
  names.fit(before, book.rooms[offer.room].name, ", {describe_moves(offer.moves)}", columns)
}

pub fn describe_moves(moves: Int) -> Text {
  if moves == 0 { "no moves" } else { moves.with_noun("move", "moves") }
}

// The guest's name always has about half of the line, since that's whom the host has to phone.
fn describe_promise(stay: Stay, book: Book, columns: Int) -> Text {
  details = names.fit(" ({stay.visit.dates()}) in ", book.rooms[stay.room].name, "", columns / 2)
  names.fit("   ", stay.visit.guest, details, columns)
}

// A late guest holds no extra nights, so their room looks free.
pub fn warn_of_late_guest(book: Book, room: RoomId, today: Day) {
  late = book.late_guest(room, today) else return
  ui.text("{late.title()} hasn't checked out of {book.rooms[room].name}.", style: ui.theme().error)
}

// Such as "Olive for Amal, with 2 other stays moved."
pub fn summary(plan: Plan, before: Book) -> Text {
  stay = plan.after.stays[plan.subject]
  moved = if plan.steps.is_empty() {
    "nobody else"
  } else {
    plan.steps.size.with_noun("other stay", "other stays")
  }

  left = if before.stays.get(plan.subject) is some(was) and was.room != stay.room {
    " instead of {before.rooms[was.room].name}"
  } else {
    ""
  }

  "{before.rooms[stay.room].name} for {stay.visit.guest}{left}, with {moved} moved."
}

fn describe_step(plan: Plan, step: Step) -> Text {
  (from, to) = (plan.after.rooms[step.stay.room], plan.after.rooms[step.to])
  incomer = plan.after.stays[step.makes_way_for].visit.guest
  "{step.stay.visit.title()}: {from.name} → {to.name}, to make way for {incomer}"
}

fn Proposal.explain(self, obstacle: Obstacle, book: Book) -> Text {
  needs = @request.visit(book).needs.describe()
  name: Str? = @room.map(id => book.rooms[id].name[..])
  other = if @request is :move(_) { "other " } else { "" }
  match obstacle {
    :unsuitable => if name is some(room) {
      "{room} doesn't suit these needs: {needs}."
    } else {
      "No {other}room suits these needs: {needs}."
    }
    :held(stay) =>
      "{book.rooms[stay.room].name} is held by {stay.visit.title()}, who can't be moved."
    :full(night) => "Every room is taken on the night of {days.long(night)}."
    :stuck(night) => "No chain opens {name else "any {other}room"}. Whoever is moved, somebody has no room by the night of {days.long(night)}."
  }
}
