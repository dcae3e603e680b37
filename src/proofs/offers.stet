// Why the runs that `longest_run` skips are no better than those that it tries.
part of offers

// No run from before `start` reaches `end`.
spec fn none_start_before(book: Book, asked: Inquiry, today: Day, start: Int, end: Int) -> Bool {
  every from: Day {
    from >= start or not is_run(book, asked, today, from, end, max_moves)
  }
}

// Each run that ends before `end` is no better than the best, or can be made to reach `end`.
spec fn are_beaten(best: Inquiry?, book: Book, asked: Inquiry, today: Day, end: Int) -> Bool {
  every from: Day {
    every to: Day {
      every moves in 0..=max_moves {
        if to < end and is_run(book, asked, today, from, to, moves) {
          is_as_good(best, book, today, from, to, moves)
            or is_run(book, asked, today, from, end, max_moves)
        }
      }
    }
  }
}

proof fn run_serves(
  book: Book,
  asked: Inquiry,
  today: Day,
  run: (Day, Day),
  other: (Day, Day),
  moves: Int,
) {
  require is_run(book, asked, today, run.0, run.1, moves), moves <= max_moves
  require max(asked.visit.arrival, today) <= other.0 < other.1 <= asked.visit.departure
  require every stay in book.stays {
    if stay.visit.arrival < other.1 and other.0 < stay.visit.departure {
      stay.visit.arrival < run.1 and run.0 < stay.visit.departure
    }
  }

  claim is_run(book, asked, today, other.0, other.1, max_moves)

  openings.chain_serves(
    book,
    asked.on_dates(run.0, run.1),
    asked.on_dates(other.0, other.1),
    today,
    moves,
  )
}

proof fn quiet_end_is_passed(best: Inquiry?, book: Book, asked: Inquiry, today: Day, end: Day) {
  require are_beaten(best, book, asked, today, end), end < asked.visit.departure
  require every stay in book.stays { stay.visit.arrival != end }

  claim are_beaten(best, book, asked, today, end + 1)

  prove every from: Day {
    every moves in 0..=max_moves {
      if is_run(book, asked, today, from, end, moves) {
        is_run(book, asked, today, from, end + 1, max_moves)
      }
    }
  } by {
    run_serves(book, asked, today, (from, end), (from, end + 1), moves)
  }
}

// A run that ends before `reach` can go on, since the one from `start` does.
proof fn reached_end_is_passed(
  best: Inquiry?,
  book: Book,
  asked: Inquiry,
  today: Day,
  start: Day,
  end: Day,
  reach: Day,
) {
  require are_beaten(best, book, asked, today, end),
    none_start_before(book, asked, today, start, end)
  require end < reach, is_run(book, asked, today, start, reach, max_moves)

  claim are_beaten(best, book, asked, today, end + 1)

  prove every from: Day {
    every moves in 0..=max_moves {
      if is_run(book, asked, today, from, end, moves) {
        is_run(book, asked, today, from, end + 1, max_moves)
      }
    }
  } by {
    run_serves(book, asked, today, (from, end), (from, end), moves)

    // So it begins no sooner than `start`, and one more night is still inside the long run.
    run_serves(book, asked, today, (start, reach), (from, end + 1), max_moves)
  }
}

proof fn quiet_start_is_passed(book: Book, asked: Inquiry, today: Day, start: Day, end: Day) {
  require none_start_before(book, asked, today, start, end)

  claim if is_run(book, asked, today, start, end, max_moves) {
    start == max(asked.visit.arrival, today)
      or any stay in book.stays { stay.visit.departure == start }
  }

  if is_run(book, asked, today, start, end, max_moves)
      and start > max(asked.visit.arrival, today)
      and book.stays.all(stay => stay.visit.departure != start) {
    run_serves(book, asked, today, (start, end), (start - 1, end), max_moves)
  }
}

// The run from `start` is the longest that ends at `end`, and `best` takes it into account.
proof fn tried_end_is_passed(
  was: Inquiry?,
  best: Inquiry?,
  book: Book,
  asked: Inquiry,
  today: Day,
  start: Day,
  end: Day,
) {
  require are_beaten(was, book, asked, today, end),
    none_start_before(book, asked, today, start, end)
  require every from: Day {
    every to: Day {
      every moves in 0..=max_moves {
        if is_as_good(was, book, today, from, to, moves)
            or (to == end and from >= start and is_run(book, asked, today, from, to, moves)) {
          is_as_good(best, book, today, from, to, moves)
        }
      }
    }
  }

  claim are_beaten(best, book, asked, today, end + 1)
}

// The run begins by `start`, and these are its nights and its fewest moves.
spec fn is_scored(
  best: Inquiry?,
  book: Book,
  today: Day,
  start: Int,
  nights: Int,
  fewest: Int,
) -> Bool {
  run = best else return nights == 0
  run.visit.arrival <= start
    and run.visit.nights() == nights
    and 0 <= fewest <= max_moves
    and every moves in 0..=max_moves { has_chain(book, run, today, moves) == (fewest <= moves) }
}
