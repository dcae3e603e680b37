// How each inquiry on the waiting list stands, and how that's put to the host.
import extra/term_ui as ui
import extra/tui { Style }
import ./book { Book }
import ./days { Day }
import ./names
import ./openings { Openings, has_chain, max_moves }
import ./proposal
import ./rooms { Rooms }
import ./stays { Inquiry }

const fits_style = Style { color: :green, bold: true }

pub type Verdict = lapsed | fits(moves: Int) | no_room

spec fn is_verdict(verdict: Verdict, entry: Inquiry, book: Book, today: Day) -> Bool {
  if entry.visit.arrival < today { return verdict is :lapsed }
  match verdict {
    :lapsed => false
    :fits(moves) => has_chain(book, entry, today, moves)
      and every fewer in 0..moves { not has_chain(book, entry, today, fewer) }
    :no_room => not has_chain(book, entry, today, max_moves)
  }
}

pub spec fn are_verdicts(verdicts: [Verdict], book: Book, today: Day) -> Bool {
  verdicts.size == book.waiting.size
    and every at, entry in book.waiting { is_verdict(verdicts[at], entry, book, today) }
}

// Judges each entry alone, in the list's order.
pub fn judge(book: Book, today: Day) -> List<Verdict> {
  claim are_verdicts(result, book, today)

  // With nobody to ask about, a change needn't wait for a survey.
  if book.waiting.all(entry => entry.has_lapsed(today)) {
    return List.filled(book.waiting.size, Verdict.lapsed)
  }

  open = Openings(book, today)
  book.waiting.map(entry => verdict_on(entry, open, today))
}

fn verdict_on(entry: Inquiry, open: Openings, today: Day) -> Verdict {
  if entry.has_lapsed(today) { return :lapsed }
  if open.moves_for(entry) is some(moves) { :fits(moves) } else { :no_room }
}

pub fn show_entry(entry: Inquiry, verdict: Verdict, rooms: Rooms, columns: Int) {
  (status, style): (Text, Style) = match verdict {
    :lapsed => ("lapsed", ui.theme().muted)
    :fits(moves) => ("fits, {proposal.describe_moves(moves)}", fits_style)
    :no_room => ("no room", Style {})
  }

  details = ", {entry.visit.long_dates()}: {status}"
  ui.label(names.fit("", entry.visit.guest, details, columns), style: style)
  promise = if entry.promised is some(room) { ", promised {rooms[room].name}" } else { "" }
  ui.label("  {entry.visit.needs.describe()}{promise}")
}

// Says how many entries fit, and names the first. It takes no row if none does.
pub fn show_reminder(book: Book, verdicts: [Verdict], columns: Int) {
  first = verdicts.find_where(verdict => verdict is :fits(_)) else return
  count = verdicts.count(verdict => verdict is :fits(_))
  before = if count == 1 {
    "1 waiting inquiry fits: "
  } else {
    "{count} waiting inquiries fit. The first is "
  }

  ui.label(
    names.fit(before, book.waiting[first].visit.guest, ". Press w.", columns),
    style: fits_style,
  )
}
