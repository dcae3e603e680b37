// What the host can propose to a guest whose inquiry has no chain.
part proofs/offers

import ./book { Book }
import ./days { Day }
import ./openings { Openings, has_chain, max_moves }
import ./planner
import ./rooms { RoomId }
import ./stays { Inquiry }

// How far an earlier or a later arrival may be from the one that was asked for.
const max_days_away = 14

pub table Kind | number: Char | label: Str {
  earlier      | '1'          | "Earlier"
  later        | '2'          | "Later"
  shorter      | '3'          | "Shorter"
}

// The same inquiry on other dates, with what the planner makes of it.
pub data Offer { inquiry: Inquiry, room: RoomId, moves: Size }

pub data Offers {
  by_kind: List<Offer?>,
  // The positions of the stays whose promise alone keeps out the dates that were asked for.
  promises: List<Size>,
}

// The guest could come on these dates instead, from today on, with at most this many moves.
spec fn fits_on(book: Book, asked: Inquiry, today: Day, from: Int, to: Int, moves: Int) -> Bool {
  (some(arrival), some(departure)) = (Day.of(from), Day.of(to)) else return false
  today <= from < to and has_chain(book, asked.on_dates(arrival, departure), today, moves)
}

// Only its dates differ from what was asked, and they fit.
spec fn may_offer(other: Inquiry, book: Book, asked: Inquiry, today: Day) -> Bool {
  other.visit.guest == asked.visit.guest
    and other.visit.needs == asked.visit.needs
    and other.promised == asked.promised
    and fits_on(book, asked, today, other.visit.arrival, other.visit.departure, max_moves)
}

spec fn is_nearest(
  found: Inquiry?,
  book: Book,
  asked: Inquiry,
  today: Day,
  direction: Int,
) -> Bool {
  (from, to) = (asked.visit.arrival, asked.visit.departure)
  (if found is some(other) {
    may_offer(other, book, asked, today)
      and other.visit.nights() == to - from
      and 1 <= (other.visit.arrival - from) * direction <= 14
  } else {
    true
  })
    and every days in 1..=14 {
      if fits_on(book, asked, today, from + direction * days, to + direction * days, max_moves) {
        found is some(other) and (other.visit.arrival - from) * direction <= days
      }
    }
}

spec fn is_run(book: Book, asked: Inquiry, today: Day, from: Int, to: Int, moves: Int) -> Bool {
  asked.visit.arrival <= from
    and to <= asked.visit.departure
    and fits_on(book, asked, today, from, to, moves)
}

// It's longer than that run, or as long with fewer moves, or with as few and no later.
spec fn is_as_good(
  found: Inquiry?,
  book: Book,
  today: Day,
  from: Int,
  to: Int,
  moves: Int,
) -> Bool {
  run = found else return false
  allowed = if run.visit.arrival <= from { moves } else { moves - 1 }
  run.visit.nights() > to - from
    or (run.visit.nights() == to - from and allowed >= 0 and has_chain(book, run, today, allowed))
}

spec fn is_inside(found: Inquiry?, book: Book, asked: Inquiry, today: Day) -> Bool {
  run = found else return true
  may_offer(run, book, asked, today)
    and asked.visit.arrival <= run.visit.arrival
    and run.visit.departure <= asked.visit.departure
}

spec fn is_longest(found: Inquiry?, book: Book, asked: Inquiry, today: Day) -> Bool {
  is_inside(found, book, asked, today) and every from: Day {
    every to: Day {
      every moves in 0..=max_moves {
        if is_run(book, asked, today, from, to, moves) {
          is_as_good(found, book, today, from, to, moves)
        }
      }
    }
  }
}

// Returns none if the inquiry has a chain, or if no room that it may have suits it.
pub fn find(book: Book, asked: Inquiry, today: Day) -> Offers? {
  claim (result is none)
    == (has_chain(book, asked, today, max_moves) or not asked.is_suited(book.rooms))
  claim if result is some(found) {
    found.by_kind is [earlier, later, shorter]
      and is_nearest(earlier?.inquiry, book, asked, today, -1)
      and is_nearest(later?.inquiry, book, asked, today, 1)
      and is_longest(shorter?.inquiry, book, asked, today)
      and openings.are_in_the_way(found.promises, book, asked, today)
  }

  if not asked.is_suited(book.rooms) { return none }
  open = Openings(book, today)
  if open.moves_for(asked) is not none { return none }

  dates = [
    nearest(open, asked, today, -1),
    nearest(open, asked, today, 1),
    longest_run(book, open, asked, today),
  ]
  Offers {
    by_kind: dates.map(found => found.map(inquiry => offer_of(book, inquiry, today))),
    promises: openings.promises_in_the_way(book, asked, today),
  }
}

// Only the planner knows how ties between rooms are broken.
fn offer_of(book: Book, inquiry: Inquiry, today: Day) -> Offer {
  plan = planner.plan(book, :inquiry(inquiry), none, today) catch _ {
    panic("the planner finds a chain whenever there is one")
  }

  Offer { inquiry, room: plan.after.stays[plan.subject].room, moves: plan.steps.size }
}

// `direction` is -1 for earlier, and 1 for later.
fn nearest(open: Openings, asked: Inquiry, today: Day, direction: Int) -> Inquiry? {
  proved require open.today == today, direction == 1 or direction == -1

  claim is_nearest(result, open.book, asked, today, direction)

  for distance in 1..max_days_away + 1 {
    arrival = Day.of(asked.visit.arrival + direction * distance) else continue
    departure = Day.of(arrival + asked.visit.nights()) else continue
    shifted = asked.on_dates(arrival, departure)
    if arrival >= today and open.moves_for(shifted) is not none { return shifted }
  }

  none
}

// A run that has no chain can't get one by growing, so neither of its ends ever has to go back.
fn longest_run(book: Book, open: Openings, asked: Inquiry, today: Day) -> Inquiry? {
  proved require open.book == book, open.today == today

  claim is_longest(result, book, asked, today)

  (first, last) = (max(asked.visit.arrival, today), asked.visit.departure)

  // A run can grow until it meets a stay. Trying no other days keeps an inquiry of years quick.
  starts = Set.of(book.stays.map(stay => stay.visit.departure) + [first])
  ends = Set.of(book.stays.map(stay => stay.visit.arrival) + [last])

  var best: Inquiry? = none, best_nights = 0, best_moves = 0, start = first, reach = first
  for end in first + 1..last + 1 {
    // A run that's better than `best` has to reach `end`, and can't begin before `start`.
    invariant first <= start < end and none_start_before(book, asked, today, start, end)
    invariant are_beaten(best, book, asked, today, end)
    invariant is_scored(best, book, today, start, best_nights, best_moves)
    invariant end >= reach or is_run(book, asked, today, start, reach, max_moves)

    if end < reach {
      proof reached_end_is_passed(best, book, asked, today, start, end, reach)
      continue
    }

    if not ends.has(end) {
      proof quiet_end_is_passed(best, book, asked, today, end)
      continue
    }

    var found: Size? = none
    while found is none and end - start >= max(best_nights, 1) {
      invariant first <= start <= end and none_start_before(book, asked, today, start, end)
      invariant is_scored(best, book, today, start, best_nights, best_moves)
      invariant if found is some(moves) {
        end - start >= max(best_nights, 1)
          and is_scored(asked.on_dates(start, end), book, today, start, end - start, moves)
      }

      proof quiet_start_is_passed(book, asked, today, start, end)
      if starts.has(start) { found = open.moves_for(asked.on_dates(start, end)) }
      if found is none { start += 1 }
    }

    spec was = best

    // Saying that `found` has the fewest moves keeps the next proof quick.
    prove every moves in 0..=max_moves {
      if found is some(fewest) and is_run(book, asked, today, start, end, moves) { fewest <= moves }
    }

    if found is some(moves) and (end - start > best_nights or moves < best_moves) {
      if best?.visit.arrival != start { reach = furthest_end(open, asked, start, end) }
      (best, best_nights, best_moves) = (asked.on_dates(start, end), end - start, moves)
    }

    proof tried_end_is_passed(was, best, book, asked, today, start, end)
  }

  best
}

// How far a run that has a chain can grow. The steps double, so that a long run takes few tries.
fn furthest_end(open: Openings, asked: Inquiry, start: Day, end: Day) -> Day {
  proved require is_run(open.book, asked, open.today, start, end, max_moves)

  claim is_run(open.book, asked, open.today, start, result, max_moves)

  var reach = end, step = 1
  while step > 0 {
    fits = step <= asked.visit.departure - reach
      and open.moves_for(asked.on_dates(start, reach + step)) is not none
    if fits { (reach, step) = (reach + step, step * 2) } else { step /= 2 }
  }

  reach
}
