// The state of the interface. Its parts have what the host, or a new day, can do to it.
part app/front_desk, app/new_day, app/saving, app/searching

import ./book { Book, CheckInRefusal }
import ./cursor { Cursor }
import ./days { Day }
import ./forms { RoomForm, StayForm }
import ./housekeeping
import ./offers { Kind }
import ./planner { Request }
import ./proposal { Proposal }
import ./rooms { RoomId }
import ./stays { Inquiry, Stay }
import ./storage
import ./waiting { Verdict }

pub type Mode =
  | browsing
  | typing_stay(StayForm)
  | typing_room(RoomForm)
  | approving(Proposal, Origin)
  | confirming(Question)
  | confirming_quit(Unsaved)
  | housekeeping        // for the day that the cursor is on
  | waiting_list(Size)  // with the selected entry's position

// A new day doesn't move the cursor from under a form, a search's result or a question.
fn Mode.holds_cursor(self) -> Bool { self is not :browsing | :housekeeping | :waiting_list(_) }

// What led to a proposal, so that the host can go back to it.
pub data Origin {
  form: StayForm? = none,
  // The position of the waiting entry that approval would book.
  entry: Size? = none,
  // The inquiry as it was asked, if the proposal is for one of its offers.
  refused: Inquiry? = none,
}

// A step that changes a stay's nights or gives up a waiting entry, with that one's position.
pub type Question = cancel(Size) | check_in_early(Size) | check_out(Size) | remove_entry(Size)

pub data Notice { text: Text, is_problem: Bool = false }

pub type App {
  folder: Path,
  // It's frozen because the whole App is copied for every key.
  pub readonly book: Frozen<Book>,
  pub readonly today: Day,
  // One for each waiting entry. They take too long to work out for every key.
  pub readonly verdicts: List<Verdict>,
  pub cursor: Cursor,
  // The book before the last change.
  pub previous: Frozen<Book>? = none,
  pub mode: Mode = :browsing,
  // What came of the last key.
  pub notice: Notice? = none,
}
  // No change, undo or new day leaves a verdict out of date.
  claim waiting.are_verdicts(@verdicts, @book, @today)

pub fn App.new(folder: Path, take book: Book, today: Day) -> App {
  verdicts = waiting.judge(book, today)
  App { folder, book: Frozen.of(book), today, verdicts, cursor: Cursor(today) }
}

// The night on which the cursor is drawn, and the day of the housekeeping list.
pub fn App.shown_night(self) -> Day {
  if @mode.holds_cursor() { @cursor.night } else { @cursor.destination() }
}

// The position of the stay that has the cursor's lane on that night.
pub fn App.stay_on(self, night: Day) -> Size? {
  @book.stays.find_where(stay => stay.room == @cursor.room and stay.visit.covers(night))
}

// The stay that a key acts on.
fn App.selected(self) -> Size? { @stay_on(@cursor.night) }

fn App.complain(edit self, text: Str) { @notice = Notice { text, is_problem: true } }

// The stay under the cursor and its position. If there's none, it tells the host.
fn App.target(edit self) -> (Size, Stay)? {
  if @selected() is some(index) { return (index, @book.stays[index]) }
  @complain("Put the cursor on a stay first.")
  none
}

pub fn App.go_back(edit self) {
  // The cursor has followed the offer, and may be where the book has somebody else.
  if @mode is :approving(Proposal { request: :move(index) | :amend(index, _), .. }, _)
      | :typing_stay(StayForm { amends: some(index), .. }) {
    stay = @book.stays[index]
    @cursor.room = stay.room
    @cursor.set_night(@cursor.night.clamp(stay.visit.arrival, stay.visit.departure - 1))
  }

  match copy @mode {
    :approving(_, origin) if origin.refused is some(asked) =>
      @inquire(asked, Origin { ..origin, refused: none })
    :approving(_, Origin { form: some(form), .. }) => @mode = :typing_stay(form)
    :approving(_, Origin { entry: some(entry), .. }) | :confirming(:remove_entry(entry)) =>
      @mode = :waiting_list(entry)
    else => @mode = :browsing
  }
}
