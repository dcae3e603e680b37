// The state of the interface, and what the host can do to it.
import ./book { Book, CheckInRefusal }
import ./cursor { Cursor }
import ./days { Day }
import ./forms { RoomForm, StayForm }
import ./housekeeping
import ./offers { Kind }
import ./planner { Request }
import ./proposal { Proposal }
import ./rooms { RoomId }
import ./stays { Inquiry, Stay }
import ./storage
import ./waiting { Verdict }

pub type Mode =
  | browsing
  | typing_stay(StayForm)
  | typing_room(RoomForm)
  | approving(Proposal, Origin)
  | confirming(Question)
  | confirming_quit(Unsaved)
  | housekeeping        // for the day that the cursor is on
  | waiting_list(Size)  // with the selected entry's position

// A new day doesn't move the cursor from under a form, a search's result or a question.
fn Mode.holds_cursor(self) -> Bool { self is not :browsing | :housekeeping | :waiting_list(_) }

// What led to a proposal, so that the host can go back to it.
pub data Origin {
  form: StayForm? = none,
  // The position of the waiting entry that approval would book.
  entry: Size? = none,
  // The inquiry as it was asked, if the proposal is for one of its offers.
  refused: Inquiry? = none,
}

// It's the plan's book, without any entry that the plan is for.
spec fn is_on_offer(mode: Mode, book: Book) -> Bool {
  :approving(Proposal { outcome: :found(plan), .. }, origin) = mode else return false
  before = plan.after.waiting
  book.rooms == plan.after.rooms
    and book.stays == plan.after.stays
    and book.canceled_check_outs == plan.after.canceled_check_outs
    and if origin.entry is some(entry) {
      entry < before.size and book.waiting == before[..entry] + before[entry + 1..]
    } else {
      book.waiting == before
    }
}

// A step that changes a stay's nights or gives up a waiting entry, with that one's position.
pub type Question = cancel(Size) | check_in_early(Size) | check_out(Size) | remove_entry(Size)

// Why the file doesn't have the book that's on the screen.
pub type Unsaved = unreadable(Text) | other_book | save_failed(Text)

pub fn Unsaved.explain(self) -> Text {
  match self {
    :unreadable(reason) => "book.json can't be read ({reason})."
    :other_book => "Something else has changed book.json."
    :save_failed(reason) => "book.json is missing, and saving it failed ({reason})."
  }
}

pub data Notice { text: Text, is_problem: Bool = false }

pub type App {
  folder: Path,
  // It's frozen because the whole App is copied for every key.
  pub readonly book: Frozen<Book>,
  pub readonly today: Day,
  // One for each waiting entry. They take too long to work out for every key.
  pub readonly verdicts: List<Verdict>,
  pub cursor: Cursor,
  // The book before the last change.
  pub previous: Frozen<Book>? = none,
  pub mode: Mode = :browsing,
  // What came of the last key.
  pub notice: Notice? = none,
}
  // No change, undo or new day leaves a verdict out of date.
  claim waiting.are_verdicts(@verdicts, @book, @today)

pub fn App.new(folder: Path, take book: Book, today: Day) -> App {
  verdicts = waiting.judge(book, today)
  App { folder, book: Frozen.of(book), today, verdicts, cursor: Cursor(today) }
}

// The program may be left open past midnight.
pub fn App.set_today(edit self, today: Day) {
  claim @book == old @book
  claim never uses files

  // An early check-in is never confirmed on another day than the one that it was asked about.
  claim if today != old @today { @mode is not :confirming(:check_in_early(_)) }

  // A cursor that's shown on today follows it, and one on any other night stays there.
  spec was_shown = (old self).shown_night()
  claim if old @mode is :browsing | :housekeeping | :waiting_list(_) {
    @shown_night() == if was_shown == old @today { today } else { was_shown }
  }

  // A key that arrives with the new day acts on the stay that it was aimed at.
  claim if old @mode is not :approving(_, _) {
    @cursor.night == old @cursor.night and @cursor.room == old @cursor.room
  }

  if today == @today { return }
  @cursor.follow_date(@today, today, @mode.holds_cursor())
  @today = today
  @verdicts = waiting.judge(@book, today)
  if @mode is :confirming(:check_in_early(_)) {
    @go_back()
    return @complain("The date has changed, so that check-in wasn't done.")
  }

  :approving(shown, origin) = copy @mode else return
  if origin.entry is some(entry) and @book.waiting[entry].has_lapsed(today) {
    @mode = :waiting_list(entry)
    return @complain("The date has changed, and that entry has lapsed.")
  }

  var offer = shown
  offer.find_offers(@book, today)
  has_begun = offer.request.visit(@book).arrival < today
  if origin.refused is not none and (has_begun or offer.offers is not none) {
    @go_back()
    return @complain("The date has changed, and that offer no longer stands.")
  }

  @mode = :approving(offer, origin)
}

// The night on which the cursor is drawn, and the day of the housekeeping list.
pub fn App.shown_night(self) -> Day {
  if @mode.holds_cursor() { @cursor.night } else { @cursor.destination() }
}

pub fn App.turn_housekeeping(edit self, by: Int) {
  if Day.of(@shown_night() + by) is some(day) { @cursor.set_night(day) }
}

// The position of the stay that has the cursor's lane on that night.
pub fn App.stay_on(self, night: Day) -> Size? {
  @book.stays.find_where(stay => stay.room == @cursor.room and stay.visit.covers(night))
}

fn App.selected(self) -> Size? { @stay_on(@cursor.night) }

fn App.complain(edit self, text: Str) { @notice = Notice { text, is_problem: true } }

// Every change comes through here. The screen shows a change only once the file has it.
fn App.commit(edit self, take changed: Book, message: Str) {
  // Nothing is saved over a file that's unreadable, or that has anything the host hasn't seen.
  claim before storage.save(_, _) {
    last storage.load returned found
      and (found is none or found == (old @book).value or found == old changed)
  }

  claim before storage.save(_, saved) { saved == old changed }
  claim if storage.save returned _ or (last storage.load returned found and found == old changed) {
    @book.value == old changed
      and @mode is :browsing
      and if @book == old @book { @previous == old @previous } else { @previous == old @book }
  } else {
    @book == old @book and @previous == old @previous
  }

  // The lock keeps out other copies of this program, but not an editor, a sync or a restore.
  way_out = "or move it away to save the book that's on the screen."
  current = storage.load(@folder) catch e {
    return @complain("Not saved: book.json can't be read ({e.reason}). Mend it, {way_out}")
  }

  // The file may have this very change already, from a save that couldn't be read back.
  if current is some(other) and other != @book.value and other != changed {
    return @complain(
      "Not saved: something else has changed book.json. Restart to open it, {way_out}"
    )
  }

  @notice = Notice { text: message }
  storage.save(@folder, changed) catch e {
    // A save can fail after the new file is in place.
    in_file = storage.load(@folder) catch _ {
      return @complain("Not done, but the file can't be read back, and may have this change: {e}")
    }

    if in_file != changed { return @complain("Not saved, so nothing has changed: {e}") }
    @complain("Done, but a power cut could still undo it: {e}")
  }

  // Saving a stay or a room just as it was doesn't use up the undo.
  if changed != @book.value {
    @verdicts = waiting.judge(changed, @today)
    @previous = replace(edit @book, Frozen.of(changed))
  }

  @mode = :browsing
}

// Every way of quitting comes through here. It fails unless the file has the screen's book.
pub fn App.save_if_missing(self) {
  claim succeeds
    == (storage.save_new returned _ or (last storage.load returned found and found == @book.value))

  // Only the approved book is saved, and never over a file.
  claim before storage.save_new(_, saved) {
    saved == @book.value and last storage.load returned none
  }

  claim never uses files except [files.read, storage.save_new]

  in_file = storage.load(@folder) catch e { fail Unsaved.unreadable(e.reason) }
  if in_file is none {
    storage.save_new(@folder, @book) catch e { fail Unsaved.save_failed("{e}") }
  } else if in_file != @book.value {
    fail Unsaved.other_book
  }
}

pub fn App.start_inquiry(edit self) { @mode = :typing_stay(StayForm.for_inquiry(@cursor.night)) }

// The stay under the cursor and its position. If there's none, it tells the host.
fn App.target(edit self) -> (Size, Stay)? {
  if @selected() is some(index) { return (index, @book.stays[index]) }
  @complain("Put the cursor on a stay first.")
  none
}

pub fn App.start_edit(edit self) {
  (index, stay) = @target() else return
  if stay.status is :checked_out(_) { return @complain("{stay.visit.guest} has checked out.") }
  @mode = :typing_stay(StayForm.for_stay(index, stay.visit))
}

pub fn App.start_move(edit self) {
  claim @book == old @book
  claim never uses files

  (index, stay) = @target() else return
  if stay.is_pinned() {
    reason = match stay.status {
      :booked => "was promised this room"
      :checked_in => "has checked in"
      :checked_out(_) => "has checked out"
    }

    return @complain("{stay.visit.guest} {reason}, and can't be moved.")
  }

  @propose(Proposal(@book, :move(index), none, @today), Origin {})
}

pub fn App.submit_stay(edit self, form: StayForm) {
  claim @book == old @book
  claim never uses files

  visit = form.visit() catch mistake { return @complain(mistake.message) }
  origin = Origin { form }
  index = form.amends else return @inquire(Inquiry { visit, promised: form.promised }, origin)
  stay = @book.stays[index]
  if stay.status is :checked_in and visit.arrival != stay.visit.arrival {
    return @complain("{stay.visit.guest} has checked in, so the arrival can't change.")
  }

  @cursor.go_to(visit.arrival)
  @propose(Proposal(@book, :amend(index, visit), none, @today), origin)
}

// Shows the inquiry's chain, or else its offers.
fn App.inquire(edit self, asked: Inquiry, take origin: Origin) {
  var offer = Proposal(@book, :inquiry(asked.visit, asked.promised), none, @today)
  if offer.outcome is :blocked(_) { offer.find_offers(@book, @today) }
  @cursor.go_to(asked.visit.arrival)
  @propose(offer, origin)
}

// Shows the chain for one of a refusal's offers.
pub fn App.take_offer(edit self, kind: Kind) {
  claim @book == old @book
  claim never uses files

  :approving(refusal, origin) = copy @mode else return
  by_kind = refusal.offers?.by_kind else return
  chosen = by_kind[Int(kind)] else return
  @inquire(chosen.inquiry, Origin { ..origin, refused: refusal.inquiry() })
}

pub fn App.search_for_entry(edit self, entry: Size) {
  claim @book == old @book
  claim never uses files

  asked = @book.waiting[entry]
  if asked.has_lapsed(@today) {
    return @complain("That entry has lapsed, and can only be removed.")
  }

  @inquire(asked, Origin { entry })
}

// Puts the inquiry that's been refused on the waiting list.
pub fn App.add_waiting(edit self) {
  claim @book.stays == (old @book).stays

  :approving(refusal, _) = copy @mode else return
  asked = refusal.inquiry() else return
  var changed = copy @book.value
  changed.add_waiting(asked, @today) catch reason { return @complain(reason.explain()) }
  @commit(changed, "{asked.visit.guest} is on the waiting list.")
}

// Puts the cursor in the lane that the proposal is about.
fn App.propose(edit self, take offer: Proposal, take origin: Origin) {
  @cursor.room = if offer.outcome is :found(plan) {
    plan.after.stays[plan.subject].room
  } else {
    offer.room else @cursor.room
  }

  @mode = :approving(offer, origin)
}

fn App.search_again(edit self, offer: Proposal, choice: RoomId?, take origin: Origin) {
  @propose(
    Proposal { ..Proposal(@book, offer.request, choice, @today), offers: offer.offers },
    origin,
  )
}

// Looks for a chain that opens the lane above or below instead.
pub fn App.try_lane(edit self, lanes: Int) {
  claim @book == old @book
  claim never uses files

  :approving(offer, origin) = copy @mode else return
  @cursor.move_by(lanes, 0)
  @search_again(offer, @cursor.room, origin)
}

pub fn App.approve(edit self) {
  // What's saved is the plan on offer, and the book becomes that or stays as it was.
  claim before storage.save(_, saved) { is_on_offer(old @mode, saved) }
  claim is_on_offer(old @mode, @book.value) or (@book == old @book and not storage.save returned _)

  // However long the chain has been on the screen, it moves nobody who may be in their room by now,
  // unless the host has asked to move that very guest.
  claim before storage.save(_, saved) {
    every i, was in (old @book).stays {
      if saved.stays.get(i) is some(now)
          and now.visit.arrival < old @today
          and now.room != was.room {
        old @mode is :approving(offer, _) and offer.request == Request.move(i)
      }
    }
  }

  :approving(offer, origin) = copy @mode else return
  :found(plan) = offer.outcome else return
  if plan.moves_overdue_guest(@book, offer.request, @today) {
    @search_again(offer, offer.room, origin)
    return @complain("Not done: a guest in that chain is now overdue. This is a new search.")
  }

  // One save makes the booking and removes its entry, so the file never has both or neither.
  var changed = copy plan.after.value
  if origin.entry is some(entry) { changed.remove_waiting(entry) }
  @commit(changed, "Done: {proposal.summary(plan, @book)}")
}

pub fn App.go_back(edit self) {
  // The cursor has followed the offer, and may be where the book has somebody else.
  if @mode is :approving(Proposal { request: :move(index) | :amend(index, _), .. }, _)
      | :typing_stay(StayForm { amends: some(index), .. }) {
    stay = @book.stays[index]
    @cursor.room = stay.room
    @cursor.set_night(@cursor.night.clamp(stay.visit.arrival, stay.visit.departure - 1))
  }

  match copy @mode {
    :approving(_, origin) if origin.refused is some(asked) =>
      @inquire(asked, Origin { ..origin, refused: none })
    :approving(_, Origin { form: some(form), .. }) => @mode = :typing_stay(form)
    :approving(_, Origin { entry: some(entry), .. }) | :confirming(:remove_entry(entry)) =>
      @mode = :waiting_list(entry)
    else => @mode = :browsing
  }
}

// Undoing is a change like any other, so a second undo brings the change back.
pub fn App.undo(edit self) {
  claim (old @previous == @book and @previous == old @book)
    or (@book == old @book and not storage.save returned _)

  earlier = @previous else return @complain("There's nothing to undo.")
  @commit(earlier, "Undone. Press u again to redo it.")
}

pub fn App.toggle_promise(edit self) {
  (index, stay) = @target() else return
  if stay.status is :checked_out(_) { return @complain("{stay.visit.guest} has checked out.") }
  var changed = copy @book.value
  changed.set_promise(index, not stay.is_promised)
  verb = if stay.is_promised { "is no longer promised" } else { "is promised" }
  @commit(changed, "{stay.visit.guest} {verb} {changed.rooms[stay.room].name}.")
}

// An early check-in is tried on a copy first, so the host isn't asked about one that can't be done.
pub fn App.start_check_in(edit self) {
  // Nobody's dates change without the question.
  claim before storage.save(_, saved) {
    every i, was in (old @book).stays { saved.stays.get(i)?.visit == was.visit }
  }

  (index, stay) = @target() else return
  if stay.visit.arrival <= @today { return @check_in(index) }
  var trial = copy @book.value
  trial.check_in(index, @today) catch refusal { return @refuse_check_in(stay, refusal) }
  @mode = :confirming(:check_in_early(index))
}

fn App.check_in(edit self, index: Size) {
  // Neither the file nor the screen ever gets a part of a check-in.
  spec wanted = book.with_check_in((old @book).stays, index, old @today)
  claim before storage.save(_, saved) { saved.stays == wanted }
  claim @book.stays == wanted or @book == old @book

  stay = @book.stays[index]
  var changed = copy @book.value
  changed.check_in(index, @today) catch refusal { return @refuse_check_in(stay, refusal) }
  @commit(changed, "{stay.visit.guest} has checked in.")
}

fn App.refuse_check_in(edit self, stay: Stay, refusal: CheckInRefusal) {
  guest = stay.visit.guest
  room = @book.rooms[stay.room].name
  way_out = "To look for a chain, press e, and change the arrival and the nights."
  @complain(match refusal {
    :not_booked if stay.status is :checked_out(_) => "{guest} has checked out."
    :not_booked => "{guest} has already checked in."
    :too_early => "{guest} isn't due until {days.long(stay.visit.arrival)}."
    :held(other) => "{room} is held by {other.visit.title()}. {way_out}"
    :occupied(other) => "{other.visit.title()} has to check out first."
  })
}

// A guest has no bar on the day that they leave, so this goes by the lane. A past stay that was
// never checked in is closed by putting the cursor on it.
pub fn App.start_check_out(edit self) {
  if @selected() is some(index) {
    stay = @book.stays[index]
    if stay.status is :booked and stay.visit.departure <= @today {
      @mode = :confirming(:check_out(index))
      return
    }
  }

  index = @book.occupant(@cursor.room) else return @complain("Nobody is checked in to this room.")
  @mode = :confirming(:check_out(index))
}

pub fn App.start_cancel(edit self) {
  (index, _) = @target() else return
  @book.check_cancelable(index) catch refusal { return @complain(refusal.explain()) }
  @mode = :confirming(:cancel(index))
}

pub fn App.confirm(edit self, question: Question) {
  var changed = copy @book.value
  match question {
    :cancel(index) => {
      changed.cancel(index) catch refusal { return @complain(refusal.explain()) }
      @commit(changed, "{@book.stays[index].visit.title()} is canceled.")
    }
    :check_in_early(index) => {
      @check_in(index)
      if @mode is :browsing { @cursor.go_to(@today) }
    }
    :check_out(index) => {
      changed.check_out(index, @today)
      @commit(changed, "{@book.stays[index].visit.guest} has checked out.")
    }
    :remove_entry(entry) => {
      changed.remove_waiting(entry)
      @commit(changed, "{@book.waiting[entry].visit.guest} is off the waiting list.")
      if @mode is :browsing { @mode = :waiting_list(entry) }
    }
  }
}

pub fn App.print_housekeeping(edit self) {
  day = @shown_night()
  page = housekeeping.page(@book, day, @today)
  file = storage.save_housekeeping(@folder, day, page) catch e {
    return @complain("Not printed: {e}")
  }

  @notice = Notice { text: "Printed to {file.display()}" }
}

pub fn App.start_room(edit self) {
  @mode = :typing_room(RoomForm(@cursor.room, @book.rooms[@cursor.room]))
}

pub fn App.submit_room(edit self, form: RoomForm) {
  room = form.room(@book.rooms) catch mistake { return @complain(mistake.message) }
  var changed = copy @book.value
  changed.set_room(form.id, room) catch refusal { return @complain(refusal.explain()) }
  @commit(changed, "{room.name} is saved.")
}
