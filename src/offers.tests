import random
import ./fixtures {
  amal_and_cy, book_of, couple, frail, january, jasmine, march, moves_by_planner, olive, promised,
  random_book, random_inquiry,
}
import ./rooms { Beds }
import ./stays { Stay, Visit }

// The three offers and then the promises, on 8 January.
fn outline(take stays: List<Stay>, asked: Inquiry) -> List<Text> {
  book = book_of(stays)
  found = find(book, asked, january.day(8)) else return []
  lines: List<Text> = found.by_kind.map(choice => {
    offer = choice else return "none"
    "{offer.inquiry.visit.dates()} {book.rooms[offer.room].name} {offer.moves}"
  })

  lines + found.promises.map(index => "{book.stays[index].visit.guest}")
}

test "a refusal gets three offers, and names a promise only if taking it back would help" {
  offered: List<Text> = [
    "8 Jan – 12 Jan Olive 0",
    "14 Jan – 18 Jan Jasmine 0",
    "11 Jan – 12 Jan Olive 0",
  ]
  var stays = amal_and_cy()
  expect outline(stays, january.inquiry("Bo", 11, 15, frail)) == offered + ["Amal"]
  stays[0].visit.needs = frail
  expect outline(stays, january.inquiry("Bo", 11, 15, frail)) == offered
}

test "an offer may take moves, and among the longest runs the fewest moves win" {
  expect outline(
    amal_and_cy() + [january.stay("Di", olive, 10, 12)],
    january.inquiry("Bo", 11, 15, frail),
  ) == ["8 Jan – 12 Jan Olive 1", "14 Jan – 18 Jan Jasmine 0", "14 Jan – 15 Jan Jasmine 0", "Amal"]
}

test "no offer begins before today, and the nearest date wins over fewer moves" {
  expect outline(
    amal_and_cy() + [january.stay("Di", jasmine, 15, 17)],
    january.inquiry("Bo", 9, 14, frail),
  ) == ["none", "14 Jan – 19 Jan Jasmine 1", "9 Jan – 12 Jan Olive 0", "Amal"]
}

test "offers keep a promised room" {
  expect outline(amal_and_cy(), january.inquiry("Bo", 11, 15, frail, olive))
    == ["8 Jan – 12 Jan Olive 0", "15 Jan – 19 Jan Olive 0", "11 Jan – 12 Jan Olive 0", "Amal"]
}

test "an arrival may be 14 days away, but not 15" {
  asked = january.inquiry("Bo", 24, 25, frail, olive)
  expect outline([promised(january.stay("Amal", olive, 11, 38))], asked)
    == ["10 Jan – 11 Jan Olive 0", "7 Feb – 8 Feb Olive 0", "none", "Amal"]
  expect outline([promised(january.stay("Amal", olive, 10, 39))], asked)
    == ["none", "none", "none", "Amal"]
}

test "an inquiry that fits, or that no room suits, gets no offers" {
  var two_couples = january.inquiry("Bo", 11, 15, frail)
  two_couples.visit.needs.beds = Beds { doubles: 2, singles: 0 }
  asked = each(
    two_couples,
    january.inquiry("Bo", 11, 15, frail, fixtures.atlas),
    january.inquiry("Bo", 14, 18, frail),
  )
  expect outline(amal_and_cy(), asked).is_empty()
}

test "an inquiry can run to the end of the calendar" {
  end = days.parse("9999-12-31") else panic("it's a date")
  far = promised(january.stay("Di", olive, 1_000_000, 1_000_001))
  asked = january.inquiry("Bo", 11, 15, frail, olive).on_dates(january.day(11), end)
  found = find(book_of(amal_and_cy() + [far]), asked, january.day(8)) else panic("it's refused")
  expect found.by_kind.map(offer => offer?.inquiry)
    == [none, none, asked.on_dates(far.visit.departure, end)]
}

// A slow model, written from README.md and NOTES.md, which asks the planner about every pair of
// dates.
fn model_offer(kind: Kind, book: Book, asked: Inquiry, today: Day) -> Inquiry? {
  (from, to) = (asked.visit.arrival, asked.visit.departure)
  var ranked = List<((Int, Int, Int), Inquiry)>()
  for arrival in today..=to + 14 {
    for departure in arrival + 1..=to + 14 {
      is_as_long = departure - arrival == to - from
      is_candidate = match kind {
        :earlier => is_as_long and from - 14 <= arrival < from
        :later => is_as_long and from < arrival <= from + 14
        :shorter => from <= arrival and departure <= to
      }

      if not is_candidate { continue }
      other = Inquiry { ..asked, visit: Visit { ..asked.visit, arrival, departure } }
      moves = moves_by_planner(book, other, today) else continue
      rank = if kind is :shorter {
        (arrival - departure, moves, arrival)
      } else {
        ((arrival - from).abs(), 0, 0)
      }

      ranked.push((rank, other))
    }
  }

  (try ranked.min_by(((rank, _)) => rank)).1
}

test "the offers are those that trying every date gives" (seed: u64) {
  set_time_limit(120s)
  var rng = random.new(seed)
  book = random_book(edit rng, 18)
  for _ in 0..8 {
    (asked, today) = (random_inquiry(edit rng, "New"), march.day(rng.below(10) - 6))
    found = find(book, asked, today)
    is_suited = moves_by_planner(Book.empty(book.rooms), asked, today) is not none
    expect (found is not none) == (is_suited and moves_by_planner(book, asked, today) is none)
    by_kind = found?.by_kind else continue
    for kind in Kind.all {
      expect by_kind[Int(kind)]?.inquiry == model_offer(kind, book, asked, today)
    }
  }
}
