// The planner is the model here. It's asked about each inquiry, and each promise, in turn.
import random
import ./fixtures { march, moves_by_planner, random_book, random_inquiry }

test "an inquiry has just the moves that the planner gives it" (seed: u64) {
  set_time_limit(120s)
  var rng = random.new(seed)
  (book, today) = (random_book(edit rng, 18), march.day(rng.below(3)))
  open = Openings(book, today)
  for _ in 0..20 {
    inquiry = random_inquiry(edit rng, "New")
    expect open.moves_for(inquiry) == moves_by_planner(book, inquiry, today)
  }
}

test "a promise is named just when the planner finds a chain without it" (seed: u64) {
  set_time_limit(120s)
  var rng = random.new(seed)
  var book = random_book(edit rng, 18)
  for index in 0..book.stays.size { book.set_promise(index, rng.below(2) == 0) }
  for _ in 0..10 {
    (inquiry, today) = (random_inquiry(edit rng, "New"), march.day(rng.below(3)))
    var expected = List<(Day, RoomId, Size)>()
    for index, stay in book.stays {
      var without = copy book
      without.set_promise(index, false)
      if stay.is_promised and moves_by_planner(without, inquiry, today) is not none {
        expected.push((stay.visit.arrival, stay.room, index))
      }
    }

    expect promises_in_the_way(book, inquiry, today) == expected.sorted().map(named => named.2)
  }
}
