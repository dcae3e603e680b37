// What the host can propose to a guest whose inquiry has no chain.
import ./book { Book }
import ./days { Day }
import ./openings { Openings }
import ./planner
import ./rooms { RoomId }
import ./stays { Inquiry }

// How far an earlier or a later arrival may be from the one that was asked for.
const max_days_away = 14

pub table Kind | number: Char | label: Str {
  earlier      | '1'          | "Earlier"
  later        | '2'          | "Later"
  shorter      | '3'          | "Shorter"
}

// The same inquiry on other dates, with what the planner makes of it.
pub data Offer { inquiry: Inquiry, room: RoomId, moves: Size }

pub data Offers {
  by_kind: List<Offer?>,
  // The positions of the stays whose promise alone keeps out the dates that were asked for.
  promises: List<Size>,
}

// Returns none if the inquiry has a chain, or if no room that it may have suits it.
pub fn find(book: Book, asked: Inquiry, today: Day) -> Offers? {
  if not asked.is_suited(book.rooms) { return none }
  open = Openings(book, today)
  if open.moves_for(asked) is not none { return none }

  Offers {
    by_kind: Kind.all.map(kind => offer_of(kind, book, open, asked, today)),
    promises: openings.promises_in_the_way(book, asked, today),
  }
}

fn offer_of(kind: Kind, book: Book, open: Openings, asked: Inquiry, today: Day) -> Offer? {
  inquiry = try match kind {
    :earlier => nearest(open, asked, today, -1)
    :later => nearest(open, asked, today, 1)
    :shorter => longest_run(book, open, asked, today)
  }

  // Only the planner knows how ties between rooms are broken.
  plan = planner.plan(book, :inquiry(inquiry.visit, inquiry.promised), none, today) catch _ {
    panic("the survey found a chain that the planner didn't")
  }

  Offer { inquiry, room: plan.after.stays[plan.subject].room, moves: plan.steps.size }
}

// `direction` is -1 for earlier, and 1 for later.
fn nearest(open: Openings, asked: Inquiry, today: Day, direction: Int) -> Inquiry? {
  for distance in 1..max_days_away + 1 {
    arrival = Day.of(asked.visit.arrival + direction * distance) else continue
    departure = Day.of(arrival + asked.visit.nights()) else continue
    shifted = asked.on_dates(arrival, departure)
    if arrival >= today and open.moves_for(shifted) is not none { return shifted }
  }

  none
}

// A run that has no chain can't get one by growing, so neither of its ends ever has to go back.
fn longest_run(book: Book, open: Openings, asked: Inquiry, today: Day) -> Inquiry? {
  (first, last) = (max(asked.visit.arrival, today), asked.visit.departure)

  // A run can grow until it meets a stay. Trying no other days keeps an inquiry of years quick.
  starts = Set.of(book.stays.map(stay => stay.visit.departure) + [first])
  ends = Set.of(book.stays.map(stay => stay.visit.arrival) + [last])

  var best: Inquiry? = none, best_nights = 0, best_moves = 0, start = first
  for end in first + 1..last + 1 {
    if not ends.has(end) { continue }
    while start < end and end - start >= best_nights {
      if starts.has(start) and open.moves_for(asked.on_dates(start, end)) is some(moves) {
        if end - start > best_nights or moves < best_moves {
          (best, best_nights, best_moves) = (asked.on_dates(start, end), end - start, moves)
        }

        break
      }

      start += 1
    }
  }

  best
}
