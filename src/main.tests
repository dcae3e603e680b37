// These tests run the real main on a simulated machine, which can crash, lose power or fail to
// write.
import sim
import extra/tui
import server/scenarios {
  HostProcess, becomes_true, move_clock, power_loss, read_file, remove_file, run_command,
  start_command, write_file,
}

fn screen(process: HostProcess) -> Text {
  var pane = tui.Pane.new(80, 24, 0)
  _ = pane.push(process.terminal_output().bytes)
  pane.frame(0).text()
}

fn shows(process: HostProcess, text: Str) -> Bool {
  becomes_true(2s, () => screen(process).contains(text))
}

// Starts the program, and waits for its lanes.
fn open(arguments: Str) -> HostProcess {
  process = start_command(arguments, has_terminal: true)
  expect shows(process, "Jasmine")
  process
}

fn is_terminal_put_back(process: HostProcess) -> Bool {
  process.terminal_output().contains("\x1b[?1049l")
}

test "q quits, Ctrl-C isn't a success, and the terminal is put back" with scenarios {
  scenarios.run(main, autostart: false, () => {
    (key, exit_code) = each(("q", 0), ("\x03", 130))
    process = open("")
    process.type_text(key)
    expect process.wait_for_exit(1s) == exit_code and is_terminal_put_back(process)
  })
}

test "the terminal is put back after SIGTERM" with scenarios {
  scenarios.run(main, autostart: false, () => {
    process = open("")
    process.signal(:term)
    expect process.wait_for_exit(1s) == 143 and is_terminal_put_back(process)
  })
}

test "it says so if there's no terminal" with scenarios {
  scenarios.run(main, autostart: false, () => {
    ended = run_command("")
    expect ended.exit_code == 1 and ended.stderr.contains("can't use the terminal")
  })
}

test "a damaged book is left alone" with scenarios {
  scenarios.run(main, autostart: false, () => {
    write_file("riad/book.json", "shopping list")
    ended = run_command("riad", has_terminal: true)
    expect ended.exit_code == 1 and ended.stderr.contains("can't read the book")
    expect read_file("riad/book.json") == "shopping list"
  })
}

test "the sample never replaces a book" with scenarios {
  scenarios.run(main, autostart: false, () => {
    process = open("")
    process.type_text("q")
    expect process.wait_for_exit(1s) == 0
    before = read_file("guesthouse/book.json")
    expect run_command("--sample", has_terminal: true).exit_code == 1
    expect read_file("guesthouse/book.json") == before
  })
}

test "today is the date in the guesthouse's time zone" with scenarios {
  scenarios.run(main, autostart: false, () => {
    expect shows(open("TZ=HST10"), "Today is Sun 28 Feb 2027")
  })
}

// In the sample, this inquiry's chain moves Moreau and Rossi.
const inquiry_for_jasmine = "nVisser\t\x152027-03-04\t6\r\x1b[A\x1b[A"

fn saved_book() -> Book {
  contents = read_file("guesthouse/book.json") else panic("there's no book")
  storage.decode(contents) catch e { panic("{e.reason}") }
}

test "the cursor follows the date, and keys go by it once it has been drawn" with scenarios {
  scenarios.run(main, autostart: false, () => {
    process = open("--sample")
    process.type_text("\x1b[B")
    expect shows(process, "Olive, night of Mon 1 Mar 2027")
    move_clock(24h * 7)
    is_drawn = each(false, true)
    if is_drawn {
      scenarios.wait(61s)
      expect screen(process).contains("Olive, night of Mon 8 Mar 2027")
    }

    process.type_text("piq")
    expect process.wait_for_exit(1s) == 0
    changed = saved_book().stays.filter(stay => stay.is_promised and stay.status is :checked_in)
    expect changed.map(stay => stay.visit.guest) == [if is_drawn { "Lindqvist" } else { "Okafor" }]
  })
}

// The rooms that the file gives the three guests of that chain.
fn saved_chain() -> List<Text> {
  book = saved_book()
  book.stays
    .filter(stay => ["Moreau", "Rossi", "Visser"].has(stay.visit.guest))
    .map(stay => "{stay.visit.guest} in {book.rooms[stay.room].name}")
}

test "whatever fails, a chain is saved completely or not at all" with scenarios {
  scenarios.run(main, autostart: false, () => {
    process = open("--sample")
    process.type_text(inquiry_for_jasmine)
    expect shows(process, "2 other stays moved")

    simulate(() => {
      process.type_text("y")
      _ = shows(process, "Done:")
    })

    before: List<Text> = ["Moreau in Jasmine", "Rossi in Saffron"]
    after: List<Text> = ["Moreau in Saffron", "Rossi in Atlas", "Visser in Jasmine"]
    last_screen = screen(process)
    if last_screen.contains("Not saved") { expect saved_chain() == before }

    power_loss()
    expect saved_chain() == after or (saved_chain() == before and not last_screen.contains("Done:"))
  })
}

test "whatever fails, an entry is either booked or still waiting" with scenarios {
  scenarios.run(main, autostart: false, () => {
    // Kowalski was promised Atlas for these nights.
    process = open("--sample")
    process.type_text("nVisser\t\t3{"\x1b[B".repeat(4)}{"\x1b[C".repeat(7)}\rww\r2")
    expect shows(process, "Atlas for Visser")

    simulate(() => {
      process.type_text(each("y", "yu"))
      _ = shows(process, "Undone")
    })

    power_loss()
    book = saved_book()
    booked = book.stays.count(stay => stay.visit.guest == "Visser")
    expect booked + book.waiting.count(entry => entry.visit.guest == "Visser") == 1
  })
}

test "whatever fails, an early guest has a new arrival and is checked in, or neither"
    with scenarios {
  scenarios.run(main, autostart: false, () => {
    process = open("--sample")
    before = saved_book()
    process.type_text("{"\x1b[B".repeat(4)}\x1b[Ci")
    expect shows(process, "Check in Schmidt (2 Mar – 8 Mar) today, 1 night early?")

    simulate(() => {
      process.type_text("y")
      _ = shows(process, "Schmidt has checked in.")
    })

    var after = copy before.stays
    edit schmidt =
      after.first_where(stay => stay.visit.guest == "Schmidt") else panic("the sample has them")
    schmidt.visit.arrival -= 1
    schmidt.status = :checked_in
    last_screen = screen(process)
    if last_screen.contains("Not saved") { expect saved_book() == before }

    power_loss()
    expect saved_book().stays == after
      or (saved_book() == before and not last_screen.contains("has checked in."))
  })
}

const quit_question = "The book on the screen isn't saved. Quit anyway?"

test "q asks while the file is damaged, and saves the book once that's moved away" with scenarios {
  scenarios.run(main, autostart: false, () => {
    process = open("--sample")
    before = saved_book()
    whole = read_file("guesthouse/book.json") else panic("there's no book")
    write_file("guesthouse/book.json", whole.first_bytes(100))
    process.type_text("p")
    expect shows(process, "Not saved")
    process.type_text("q")
    expect shows(process, quit_question)
    process.type_text("n")
    expect shows(process, "new inquiry")
    expect read_file("guesthouse/book.json") == whole.first_bytes(100)

    remove_file("guesthouse/book.json")
    process.type_text("q")
    expect process.wait_for_exit(1s) == 0
    _ = open("")
    expect saved_book() == before and before.stays.size == 16
  })
}

test "Ctrl-C saves a book whose file is missing, without what's up for approval" with scenarios {
  scenarios.run(main, autostart: false, () => {
    process = open("")
    process.type_text("nAmal\t\t4\rynBo\t\t2\r")
    expect shows(process, " for Bo, with")
    remove_file("guesthouse/book.json")
    process.type_text("\x03")
    expect process.wait_for_exit(1s) == 130
    _ = open("")
    expect saved_book().stays.map(stay => stay.visit.guest) == ["Amal"]
  })
}

test "y saves nothing even once the file is gone, and Ctrl-C says if it can't save" with scenarios {
  scenarios.run(main, autostart: false, () => {
    process = open("--sample")
    write_file("guesthouse/book.json", "shopping list")
    process.type_text("q")
    expect shows(process, quit_question)
    if each(true, false) {
      remove_file("guesthouse/book.json")
      process.type_text("y")
      expect process.wait_for_exit(1s) == 0 and read_file("guesthouse/book.json") is none
    } else {
      process.type_text("\x03")
      expect process.wait_for_exit(1s) == 130
      expect process.terminal_output().contains("wasn't saved. book.json can't be read")
    }
  })
}

type FileState = missing | same | other_book | damaged
type WayOut = q_and_yes | ctrl_c | closed_terminal | hang_up | terminate | interrupt

// Leaves the screen just as it is, unless the way out is q. Returns the exit code that's due.
fn leave(process: HostProcess, way: WayOut) -> Int {
  match way {
    :q_and_yes => {
      process.type_text("\x1b\x1b\x1bqy")
      0
    }
    :ctrl_c => {
      process.type_text("\x03")
      130
    }
    :closed_terminal => {
      process.close_input()
      130
    }
    :hang_up => {
      process.signal(:hup)
      129
    }
    :terminate => {
      process.signal(:term)
      143
    }
    :interrupt => {
      process.signal(:int)
      130
    }
  }
}

test "however the program ends, a missing file gets the approved book, and any other is untouched"
    with scenarios {
  set_time_limit(120s)
  scenarios.run(main, autostart: false, () => {
    process = open("--sample")
    process.type_text("\x1b[Bp")
    expect shows(process, "Okafor is promised")
    approved = read_file("guesthouse/book.json") else panic("there's no book")
    (keys, unapproved) = each(
      ("", "new inquiry"),
      ("r2", "Olive2"),
      ("x", "Cancel Okafor"),
      (inquiry_for_jasmine, "2 other stays moved"),
    )

    process.type_text(keys)
    expect shows(process, unapproved)

    in_file: Text? = match each(FileState.all) {
      :missing => none
      :same => approved + "\n"  // A save would drop the extra line.
      :other_book => approved.replace("Chen", "Cheng")
      :damaged => approved.replace("]", "")
    }

    remove_file("guesthouse/book.json")
    if in_file is some(text) { write_file("guesthouse/book.json", text) }
    exit_code = leave(process, each(WayOut.all))
    expect process.wait_for_exit(1s) == exit_code
    expect read_file("guesthouse/book.json") == (in_file else approved)
  })
}

test "whatever fails, q ends the program only with the book saved" with scenarios {
  scenarios.run(main, autostart: false, () => {
    process = open("--sample")
    before = saved_book()
    remove_file("guesthouse/book.json")
    simulate(() => {
      sim.set_max_delay(10ms)
      process.type_text("q")
      _ = process.wait_for_exit(2s)
    })

    // The simulation can also make the key panic, which drops it.
    exit_code = process.exit_code()
    has_panicked = screen(process).contains("A bug stopped the last change.")
    if exit_code is none and not has_panicked { expect shows(process, quit_question) }
    power_loss()
    if exit_code == 0 or read_file("guesthouse/book.json") is not none {
      expect saved_book() == before
    }
  })
}

test "of two copies that start together, only one opens the book" with scenarios {
  scenarios.run(main, autostart: false, () => {
    copies = [start_command("", has_terminal: true), start_command("", has_terminal: true)]
    expect copies.count(process => shows(process, "Jasmine")) == 1
    expect copies.count(process => shows(process, "already open in another window")) == 1

    // A copy that's killed leaves no lock behind.
    for process in copies { process.signal(:kill) }
    for process in copies { _ = process.wait_for_exit(1s) }
    _ = open("")
  })
}

test "the housekeeping list is printed while the screen is open" with scenarios {
  scenarios.run(main, autostart: false, () => {
    expect run_command("--housekeeping").stderr == "shuffle: there's no book in guesthouse\n"
    _ = open("--sample")
    expect run_command("--housekeeping").stdout.contains("Mint     Changeover  Novak leaves.")
    later = run_command("--housekeeping --day 2027-03-02")
    expect later.exit_code == 0 and later.stdout.starts_with("Housekeeping for Tue 2 Mar 2027\n")
    expect run_command("--day 2027-03-02").exit_code == 2
  })
}

test "the sample can't be asked for with the housekeeping list" with scenarios {
  scenarios.run(main, autostart: false, () => {
    ended = run_command("demo --sample --housekeeping")
    expect ended.exit_code == 2 and ended.stdout == ""
    expect ended.stderr.contains("--sample can't be used with --housekeeping")
    scenarios.main_host().edit_disk(disk => { expect not disk.folders.has("demo") })

    _ = open("demo --sample")
    scenarios.main_host().edit_disk(disk => { expect disk.folders.has("demo") })
  })
}

test "a saved name's tab prints as a space, and its direction mark not at all" with scenarios {
  scenarios.run(main, autostart: false, () => {
    _ = open("--sample")
    plain = run_command("--housekeeping").stdout
    saved = read_file("guesthouse/book.json") else panic("there's no book")
    edited = saved.replace("Benali", `Amal\tBenali`).replace("Atlas", "Atlas\u{200f}")
    write_file("guesthouse/book.json", edited)
    expect run_command("--housekeeping").stdout == plain.replace("Benali", "Amal Benali")
  })
}
