// shuffle [FOLDER]
//
// Shows a guesthouse's room lanes on the terminal, and keeps its book in FOLDER.
import cli
import io
import screen_io { ScreenIo }
import system
import terminal
import time
import zone { Zone }
import extra/term_ui as ui
import ./app { App }
import ./book { Book }
import ./days { Day }
import ./housekeeping
import ./rooms
import ./sample
import ./storage
import ./view

// The book is saved only when it's started, by `commit`, and at quitting if its file is missing.
claim never uses storage.save except [App.commit, open_book]

claim never uses files except [
  files.read,
  lock,
  storage.save,
  App.save_if_missing,
  storage.save_housekeeping,
]

// A key quits only once the book is saved, or the host has said yes to losing it.
claim never uses ui.quit except [view.quit_if_saved, view.quit_confirmation]

// Room lanes for a small guesthouse, which find the moves that make room for a new stay.
data Options {
  folder: cli.File?,   // where the book is kept (default: guesthouse)
  sample: Bool,        // start a new book with sample stays
  housekeeping: Bool,  // print the housekeeping list, and don't open the screen
  day: time.Date?,     // the day of that list (default: today)
}
  where housekeeping or day is none, "--day needs --housekeeping",
    not (housekeeping and sample), "--sample can't be used with --housekeeping"

Options is cli.Cli { folder as "FOLDER", day as "--day DATE" }

// How long the program has to finish after a signal such as SIGTERM.
const time_to_stop = 5s

type Failure { message: Text }

fn today(home: Zone) -> Day { home.to_local(Clock.now()).date.day_number() }

fn load(folder: Path) -> Book? {
  storage.load(folder) catch e { fail Failure { message: "can't read the book: {e.reason}" } }
}

// Each copy of the program holds the whole book, so a second one would save over the first's stays.
fn lock(folder: Path) -> io.Lock {
  io.make_private_folders(folder) catch e { fail Failure { message: "can't make the folder: {e}" } }
  io.lock("{folder}/", 0s) catch e {
    if e.reason is :busy {
      fail Failure { message: "this book is already open in another window" }
    }

    fail Failure { message: "can't lock the folder: {e}" }
  }
}

fn open_book(folder: Path, wants_sample: Bool, day: Day) -> Book {
  // A book that's there is never replaced, even if it's damaged.
  claim before storage.save(_, _) { last storage.load returned none }

  if load(folder) is some(saved) {
    if wants_sample {
      fail Failure { message: "there's a book here already, so leave out --sample" }
    }

    return saved
  }

  book = if wants_sample { sample.book(day) } else { Book.empty(rooms.starting_rooms()) }
  storage.save(folder, book) catch e { fail Failure { message: "can't start a book: {e}" } }
  book
}

// This takes no lock, so it works while the screen is open. A save replaces the file whole.
fn print_housekeeping(folder: Path, date: time.Date?, home: Zone) {
  book = load(folder) else fail Failure { message: "there's no book in {folder.display()}" }
  page = housekeeping.page(book, date?.day_number() else today(home), today(home))
  io.write_stdout(page) catch e { fail Failure { message: "can't print the list: {e}" } }
}

fn save_without_asking(app: App) {
  as_cleanup(() => app.save_if_missing()) catch unsaved {
    reason = system.unquoted_line(unsaved.explain())
    Log.line("shuffle: the book on the screen wasn't saved. {reason}")
  }
}

fn run_on_screen(folder: Path, wants_sample: Bool, home: Zone) -> ui.Ending {
  _lock = lock(folder)
  var app = App(folder, open_book(folder, wants_sample, today(home)), today(home))

  // With no Alt keys, a quick Esc and a letter are read as two keys.
  options = ui.Options { uses_mouse: false, uses_alt: false }
  (ending, received) = terminal.full_screen(time_to_stop, screen => with ScreenIo = screen.io() {
    ended = ui.run(edit app, options, (edit draft, edit provider) => with ui.View = edit provider {
      view.show(edit draft, today(home))
    })

    // This comes before the terminal is put back, which can fail, and lets a second Ctrl-C kill.
    if ended is :interrupted { save_without_asking(app) }
    ended
  }) catch e {
    fail Failure { message: "can't use the terminal: {e}" }
  }

  // If a signal stopped the program, it exits by that signal once main has returned.
  if received is some(signal) { Signals.exit_with_signal(signal) }
  ending
}

fn run(options: Options) -> u8 {
  folder: Path = options.folder?.path() else "guesthouse"
  home = zone.local(system.time_zone()) catch e { fail Failure { message: "{e}" } }
  if options.housekeeping {
    print_housekeeping(folder, options.day, home)
    return 0
  }

  match run_on_screen(folder, options.sample, home) {
    :quit => 0
    :interrupted => 130  // as a shell reports Ctrl-C
  }
}

fn main() -> u8 {
  options = cli.read<Options>("shuffle") catch e { return cli.report(e) }
  run(options) catch failure {
    io.report(1, "shuffle: {system.unquoted_line(failure.message)}")
  }
}
