// Works out whether each inquiry on the waiting list has lapsed, fits or has no room.
import ./book { Book }
import ./days { Day }
import ./openings { Openings, has_chain, max_moves }
import ./stays { Inquiry }

pub type Verdict = lapsed | fits(moves: Int) | no_room

spec fn is_verdict(verdict: Verdict, entry: Inquiry, book: Book, today: Day) -> Bool {
  if entry.visit.arrival < today { return verdict is :lapsed }
  match verdict {
    :lapsed => false
    :fits(moves) => has_chain(book, entry, today, moves)
      and every fewer in 0..moves { not has_chain(book, entry, today, fewer) }
    :no_room => not has_chain(book, entry, today, max_moves)
  }
}

pub spec fn are_verdicts(verdicts: [Verdict], book: Book, today: Day) -> Bool {
  verdicts.size == book.waiting.size
    and every at, entry in book.waiting { is_verdict(verdicts[at], entry, book, today) }
}

// Judges each entry alone, in the list's order.
pub fn judge(book: Book, today: Day) -> List<Verdict> {
  claim are_verdicts(result, book, today)

  // With nobody to ask about, a change needn't wait for a survey.
  if book.waiting.all(entry => entry.has_lapsed(today)) {
    return List.filled(book.waiting.size, Verdict.lapsed)
  }

  open = Openings(book, today)
  book.waiting.map(entry => verdict_on(entry, open, today))
}

fn verdict_on(entry: Inquiry, open: Openings, today: Day) -> Verdict {
  if entry.has_lapsed(today) { return :lapsed }
  if open.moves_for(entry) is some(moves) { :fits(moves) } else { :no_room }
}
