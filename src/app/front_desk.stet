// What the host does without a search: promises, check-ins, check-outs, cancellations, the
// housekeeping list and describing a room.
part of app

pub fn App.toggle_promise(edit self) {
  (index, stay) = @target() else return
  if stay.status is :checked_out(_) { return @complain("{stay.visit.guest} has checked out.") }
  var changed = copy @book.value
  changed.set_promise(index, not stay.is_promised)
  verb = if stay.is_promised { "is no longer promised" } else { "is promised" }
  @commit(changed, "{stay.visit.guest} {verb} {changed.rooms[stay.room].name}.")
}

// An early check-in is tried on a copy first, so the host isn't asked about one that can't be done.
pub fn App.start_check_in(edit self) {
  // Nobody's dates change without the question.
  claim before storage.save(_, saved) {
    every i, was in (old @book).stays { saved.stays.get(i)?.visit == was.visit }
  }

  (index, stay) = @target() else return
  if stay.visit.arrival <= @today { return @check_in(index) }
  var trial = copy @book.value
  trial.check_in(index, @today) catch refusal { return @refuse_check_in(stay, refusal) }
  @mode = :confirming(:check_in_early(index))
}

fn App.check_in(edit self, index: Size) {
  // Neither the file nor the screen ever gets a part of a check-in.
  spec wanted = book.with_check_in((old @book).stays, index, old @today)
  claim before storage.save(_, saved) { saved.stays == wanted }
  claim @book.stays == wanted or @book == old @book

  stay = @book.stays[index]
  var changed = copy @book.value
  changed.check_in(index, @today) catch refusal { return @refuse_check_in(stay, refusal) }
  @commit(changed, "{stay.visit.guest} has checked in.")
}

fn App.refuse_check_in(edit self, stay: Stay, refusal: CheckInRefusal) {
  guest = stay.visit.guest
  room = @book.rooms[stay.room].name
  way_out = "To look for a chain, press e, and change the arrival and the nights."
  @complain(match refusal {
    :already_in => "{guest} has already checked in."
    :already_out => "{guest} has checked out."
    :too_early => "{guest} isn't due until {days.long(stay.visit.arrival)}."
    :held(other) => "{room} is held by {other.visit.title()}. {way_out}"
    :occupied(other) => "{other.visit.title()} has to check out first."
  })
}

// A guest has no bar on the day that they leave, so this goes by the lane. A past stay that was
// never checked in is closed by putting the cursor on it.
pub fn App.start_check_out(edit self) {
  if @selected() is some(index) {
    stay = @book.stays[index]
    if stay.status is :booked and stay.visit.departure <= @today {
      @mode = :confirming(:check_out(index))
      return
    }
  }

  index = @book.occupant(@cursor.room) else return @complain("Nobody is checked in to this room.")
  @mode = :confirming(:check_out(index))
}

pub fn App.start_cancel(edit self) {
  (index, _) = @target() else return
  @book.check_cancelable(index) catch refusal { return @complain(refusal.explain()) }
  @mode = :confirming(:cancel(index))
}

pub fn App.confirm(edit self, question: Question) {
  var changed = copy @book.value
  match question {
    :cancel(index) => {
      changed.cancel(index) catch refusal { return @complain(refusal.explain()) }
      @commit(changed, "{@book.stays[index].visit.title()} is canceled.")
    }
    :check_in_early(index) => {
      @check_in(index)
      if @mode is :browsing { @cursor.go_to(@today) }
    }
    :check_out(index) => {
      changed.check_out(index, @today)
      @commit(changed, "{@book.stays[index].visit.guest} has checked out.")
    }
    :remove_entry(entry) => {
      changed.remove_waiting(entry)
      @commit(changed, "{@book.waiting[entry].visit.guest} is off the waiting list.")
      if @mode is :browsing { @mode = :waiting_list(entry) }
    }
  }
}

pub fn App.turn_housekeeping(edit self, by: Int) {
  if Day.of(@shown_night() + by) is some(day) { @cursor.set_night(day) }
}

pub fn App.print_housekeeping(edit self) {
  day = @shown_night()
  page = housekeeping.page(@book, day, @today)
  file = storage.save_housekeeping(@folder, day, page) catch e {
    return @complain("Not printed: {e}")
  }

  @notice = Notice { text: "Printed to {file.display()}" }
}

pub fn App.start_room(edit self) {
  @mode = :typing_room(RoomForm(@cursor.room, @book.rooms[@cursor.room]))
}

pub fn App.submit_room(edit self, form: RoomForm) {
  room = form.room(@book.rooms) catch mistake { return @complain(mistake.message) }
  var changed = copy @book.value
  changed.set_room(form.id, room) catch refusal { return @complain(refusal.explain()) }
  @commit(changed, "{room.name} is saved.")
}
