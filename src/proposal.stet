// A request together with its chain, or the reason that it has none.
import ./book { Book }
import ./days { Day }
import ./offers { Offers }
import ./planner { Obstacle, Plan, Request }
import ./rooms { RoomId }

pub type Outcome = found(Plan) | blocked(Obstacle)

pub data Proposal {
  request: Request,
  // The only room that was tried, or none if they all were.
  room: RoomId?,
  is_room_fixed: Bool,
  outcome: Outcome,
  // These are about all the rooms that an inquiry may have, whichever was tried.
  offers: Offers? = none,
}

pub fn Proposal.new(book: Book, take request: Request, choice: RoomId?, today: Day) -> Proposal {
  outcome = Outcome.found(planner.plan(book, request, choice, today)) catch obstacle {
    :blocked(obstacle)
  }

  fixed_room = request.fixed_room(book, today)
  Proposal { request, room: fixed_room else choice, is_room_fixed: fixed_room is not none, outcome }
}

// Whether the host is shown offers.
pub fn Proposal.is_refusal(self) -> Bool { @outcome is :blocked(_) and @offers is not none }

pub fn Proposal.find_offers(edit self, book: Book, today: Day) {
  if @request is :inquiry(asked) { @offers = offers.find(book, asked, today) }
}

// Such as "Olive for Amal, with 2 other stays moved."
pub fn summary(plan: Plan, before: Book) -> Text {
  stay = plan.after.stays[plan.subject]
  moved = if plan.steps.is_empty() {
    "nobody else"
  } else {
    plan.steps.size.with_noun("other stay", "other stays")
  }

  left = if before.stays.get(plan.subject) is some(was) and was.room != stay.room {
    " instead of {before.rooms[was.room].name}"
  } else {
    ""
  }

  "{before.rooms[stay.room].name} for {stay.visit.guest}{left}, with {moved} moved."
}
