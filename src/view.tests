// A Session runs the view with no terminal.
import ./book { Book }
import ./fixtures { book_of, jasmine, march, stay }
import ./sample

const up = "\x1b[A"
const down = "\x1b[B"
const right = "\x1b[C"
const left = "\x1b[D"

// The program as the host sees it.
type Desk { app: App, session: ui.Session, today: Day }

fn Desk.new(take book: Book = sample.book(march(1)), size: (Int, Int) = (80, 24)) -> Desk {
  Desk { app: App(book, march(1)), session: ui.Session.new(size), today: march(1) }
}

// Types the keys, and returns the text on the screen.
fn Desk.press(edit self, keys: Str) -> Text {
  @session.send_keys(keys, uses_alt: false)
  @session
    .render((edit provider) => with ui.View = edit provider { show(edit @app, @today) })
    .text()
}

test "the lanes show each stay on its nights" {
  var desk = Desk()
  expect desk.press("").lines()[..12].join("\n") == """
    Guesthouse Room Shuffle                                  Today is Mon 1 Mar 2027
                            Mar 2027
                        Sun Mon Tue Wed Thu Fri Sat Sun Mon Tue Wed Thu Fri Sat Sun
                        28   1   2   3   4   5   6   7   8   9  10  11  12  13  14
    ▸ Jasmine    0↑1D   ‹●Benali     ·   ·   ·  Moreau           ·  Haddad       ·
      Olive      0↑1D1S  ·  Okafor               ·   ·  Lindqvist        ·   ·   ·
      Saffron    1↑1D   ●Tanaka          ·   ·   ·  Rossi            ·   ·   ·   ·
      Mint       1↑2S   ‹●… Dubois           ·  Silva        ·   ·   ·   ·   ·   ·
      Cedar      1↑1D2S  ·   ·  Schmidt                  ·  ◆Alaoui          ·   ·
      Indigo     2↑1D1S  ·   ·   ·  García           ·   ·   ·  Murphy           ·
      Atlas      2↑1D    ·   ·  ◆Kowalski        ·   ·   ·   ·   ·  Chen     ·   ·
      Free rooms         4   3   1   1   2   3   3   3   3   3   3   2   3   5   7
    """
}

test "the panel describes the night under the cursor" {
  var desk = Desk()
  expect desk.press(down).contains("Needs: 1 double, 1 single, no stairs")
  screen = desk.press(up + right + right)
  expect screen.contains("Jasmine, night of Wed 3 Mar 2027") and screen.contains("│ Free")
}

test "the lanes scroll with the cursor, and t comes back" {
  var desk = Desk()
  expect desk.press("]]]]]" + left).contains("Apr 2027")
  expect desk.press("t").contains("night of Mon 1 Mar 2027")
}

test "a guest who hasn't checked in is overdue the next day" {
  var desk = Desk(book_of([stay("Amal", jasmine, 1, 4)]))
  expect not desk.press("").contains("!Amal")
  desk.today += 1
  expect desk.press("").contains("!Amal")
}
