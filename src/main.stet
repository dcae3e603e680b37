// shuffle [FOLDER]
//
// Shows a guesthouse's room lanes on the terminal, and keeps its book in FOLDER.
import cli
import io
import screen_io { ScreenIo }
import system
import terminal
import zone { Zone }
import extra/term_ui as ui
import ./app { App }
import ./book { Book }
import ./days { Day }
import ./rooms
import ./sample
import ./storage
import ./view

// Room lanes for a small guesthouse, which find the moves that make room for a new stay.
data Options {
  folder: cli.File?,  // where the book is kept (default: guesthouse)
  sample: Bool,       // start a new book with sample stays
}

Options is cli.Cli { folder as "FOLDER" }

// How long the program has to finish after a signal such as SIGTERM.
const time_to_stop = 5s

type Failure { message: Text }

fn today(home: Zone) -> Day { home.to_local(Clock.now()).date.day_number() }

fn load(folder: Path) -> Book? {
  storage.load(folder) catch e { fail Failure { message: "can't read the book: {e.reason}" } }
}

// Each copy of the program holds the whole book, so a second one would save over the first's stays.
fn lock(folder: Path) -> io.Lock {
  io.make_private_folders(folder) catch e { fail Failure { message: "can't make the folder: {e}" } }
  io.lock("{folder}/", 0s) catch e {
    if e.reason is :busy {
      fail Failure { message: "this book is already open in another window" }
    }

    fail Failure { message: "can't lock the folder: {e}" }
  }
}

fn open_book(folder: Path, wants_sample: Bool, day: Day) -> Book {
  if load(folder) is some(saved) {
    if wants_sample {
      fail Failure { message: "there's a book here already, so leave out --sample" }
    }

    return saved
  }

  book = if wants_sample { sample.book(day) } else { Book.empty(rooms.starting_rooms()) }
  storage.save(folder, book) catch e { fail Failure { message: "can't start a book: {e}" } }
  book
}

fn run_on_screen(folder: Path, wants_sample: Bool) -> ui.Ending {
  home = zone.local(system.time_zone()) catch e { fail Failure { message: "{e}" } }
  _lock = lock(folder)
  var app = App(folder, open_book(folder, wants_sample, today(home)), today(home))

  // With no Alt keys, a quick Esc and a letter are read as two keys.
  options = ui.Options { uses_mouse: false, uses_alt: false }
  (ending, received) = terminal.full_screen(time_to_stop, screen => with ScreenIo = screen.io() {
    ui.run(edit app, options, (edit draft, edit provider) => with ui.View = edit provider {
      view.show(edit draft, today(home))
    })
  }) catch e {
    fail Failure { message: "can't use the terminal: {e}" }
  }

  // If a signal stopped the program, it exits by that signal once main has returned.
  if received is some(signal) { Signals.exit_with_signal(signal) }
  ending
}

fn main() -> u8 {
  options = cli.read<Options>("shuffle") catch e { return cli.report(e) }
  folder: Path = options.folder?.path() else "guesthouse"
  ending = run_on_screen(folder, options.sample) catch failure {
    return io.report(1, "shuffle: {system.unquoted_line(failure.message)}")
  }

  match ending {
    :quit => 0
    :interrupted => 130  // as a shell reports Ctrl-C
  }
}
