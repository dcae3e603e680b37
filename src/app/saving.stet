// Keeps the book on the screen and the one in the file the same.
part of app

// Why the file doesn't have the book that's on the screen.
pub type Unsaved = unreadable(Text) | other_book | save_failed(Text)

pub fn Unsaved.explain(self) -> Text {
  match self {
    :unreadable(reason) => "book.json can't be read ({reason})."
    :other_book => "Something else has changed book.json."
    :save_failed(reason) => "book.json is missing, and saving it failed ({reason})."
  }
}

// Every change comes through here. The screen shows a change only once the file has it.
fn App.commit(edit self, take changed: Book, message: Str) {
  // Nothing is saved over a file that's unreadable, or that has anything the host hasn't seen.
  claim before storage.save(_, _) {
    last storage.load returned found
      and (found is none or found == (old @book).value or found == old changed)
  }

  claim before storage.save(_, saved) { saved == old changed }
  claim if storage.save returned _ or (last storage.load returned found and found == old changed) {
    @book.value == old changed
      and @mode is :browsing
      and if @book == old @book { @previous == old @previous } else { @previous == old @book }
  } else {
    @book == old @book and @previous == old @previous
  }

  // The lock keeps out other copies of this program, but not an editor, a sync or a restore.
  way_out = "or move it away to save the book that's on the screen."
  current = storage.load(@folder) catch e {
    return @complain("Not saved: book.json can't be read ({e.reason}). Mend it, {way_out}")
  }

  // The file may have this very change already, from a save that couldn't be read back.
  if current is some(other) and other != @book.value and other != changed {
    return @complain(
      "Not saved: something else has changed book.json. Restart to open it, {way_out}"
    )
  }

  @notice = Notice { text: message }
  storage.save(@folder, changed) catch e {
    // A save can fail after the new file is in place.
    in_file = storage.load(@folder) catch _ {
      return @complain("Not done, but the file can't be read back, and may have this change: {e}")
    }

    if in_file != changed { return @complain("Not saved, so nothing has changed: {e}") }
    @complain("Done, but a power cut could still undo it: {e}")
  }

  // Saving a stay or a room just as it was doesn't use up the undo.
  if changed != @book.value {
    @verdicts = waiting.judge(changed, @today)
    @previous = replace(edit @book, Frozen.of(changed))
  }

  @mode = :browsing
}

// Undoing is a change like any other, so a second undo brings the change back.
pub fn App.undo(edit self) {
  claim (old @previous == @book and @previous == old @book)
    or (@book == old @book and not storage.save returned _)

  earlier = @previous else return @complain("There's nothing to undo.")
  @commit(earlier, "Undone. Press u again to redo it.")
}

// Every way of quitting comes through here. It fails unless the file has the screen's book.
pub fn App.save_if_missing(self) {
  claim succeeds
    == (storage.save_new returned _ or (last storage.load returned found and found == @book.value))

  // Only the approved book is saved, and never over a file.
  claim before storage.save_new(_, saved) {
    saved == @book.value and last storage.load returned none
  }

  claim never uses files except [files.read, storage.save_new]

  in_file = storage.load(@folder) catch e { fail Unsaved.unreadable(e.reason) }
  if in_file is none {
    storage.save_new(@folder, @book) catch e { fail Unsaved.save_failed("{e}") }
  } else if in_file != @book.value {
    fail Unsaved.other_book
  }
}
