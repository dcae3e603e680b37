// Keeps the book on the screen and the one in the file the same.
part of app

// Why the file mustn't be saved over.
pub type Conflict = unreadable(Text) | other_book

// Why the file doesn't have the book that's on the screen.
pub type Unsaved = conflict(Conflict) | save_failed(Text)

fn Conflict.explain(self) -> Text {
  match self {
    :unreadable(reason) => "book.json can't be read ({reason})."
    :other_book => "Something else has changed book.json."
  }
}

// What the host is told when this stops a change.
fn Conflict.notice(self) -> Text {
  reason = @explain()
  remedy = match self {
    :unreadable(_) => "Mend it"
    :other_book => "Restart to open it"
  }

  way_out = "{remedy}, or move it away to save the book that's on the screen."
  "Not saved: {reason[..1].lower_ascii()}{reason[1..]} {way_out}"
}

pub fn Unsaved.explain(self) -> Text {
  match self {
    :conflict(conflict) => conflict.explain()
    :save_failed(reason) => "book.json is missing, and saving it failed ({reason})."
  }
}

type Presence = missing | present

// The lock keeps out other copies of this program, but not an editor, a sync or a restore. So this
// fails unless the file is missing, or has the screen's book, or has the one that's to be saved, as
// it may from a save that couldn't be read back.
fn App.check_file(self, to_save: Book) -> Presence {
  in_file = storage.load(@folder) catch e { fail Conflict.unreadable(e.reason) }
  found = in_file else return :missing
  if found != @book.value and found != to_save { fail Conflict.other_book }
  :present
}

// Every change comes through here. The screen shows a change only once the file has it.
fn App.commit(edit self, take changed: Book, message: Str) {
  // Nothing is saved over a file that's unreadable, or that has anything the host hasn't seen.
  claim before storage.save(_, _) {
    last storage.load returned found
      and (found is none or found == (old @book).value or found == old changed)
  }

  claim before storage.save(_, saved) { saved == old changed }
  claim if storage.save returned _ or (last storage.load returned found and found == old changed) {
    @book.value == old changed
      and @mode is :browsing
      and if @book == old @book { @previous == old @previous } else { @previous == old @book }
  } else {
    @book == old @book and @previous == old @previous
  }

  _ = @check_file(changed) catch conflict { return @complain(conflict.notice()) }
  @notice = Notice { text: message }
  storage.save(@folder, changed) catch e {
    // A save can fail after the new file is in place.
    in_file = storage.load(@folder) catch _ {
      return @complain("Not done, but the file can't be read back, and may have this change: {e}")
    }

    if in_file != changed { return @complain("Not saved, so nothing has changed: {e}") }
    @complain("Done, but a power cut could still undo it: {e}")
  }

  // Saving a stay or a room just as it was doesn't use up the undo.
  if changed != @book.value {
    @verdicts = waiting.judge(changed, @today)
    @previous = replace(edit @book, Frozen.of(changed))
  }

  @mode = :browsing
}

// Undoing is a change like any other, so a second undo brings the change back.
pub fn App.undo(edit self) {
  claim (old @previous == @book and @previous == old @book)
    or (@book == old @book and not storage.save returned _)

  earlier = @previous else return @complain("There's nothing to undo.")
  @commit(earlier, "Undone. Press u again to redo it.")
}

// Every way of quitting comes through here. It fails unless the file has the screen's book.
pub fn App.save_if_missing(self) {
  claim succeeds
    == (storage.save_new returned _ or (last storage.load returned found and found == @book.value))

  // Only the approved book is saved, and never over a file.
  claim before storage.save_new(_, saved) {
    saved == @book.value and last storage.load returned none
  }

  claim never uses files except [files.read, storage.save_new]

  file = @check_file(@book) catch conflict { fail Unsaved.conflict(conflict) }
  if file is :missing {
    storage.save_new(@folder, @book) catch e { fail Unsaved.save_failed("{e}") }
  }
}
