import ./fixtures {
  atlas, book_of, checked_in, couple, indigo, jasmine, march, mint, olive, saffron, solo, stay,
}
import ./rooms { Needs }

test "every room is listed, the most urgent first" {
  book = book_of([
    stay("Amal", jasmine, 1, 9),
    stay("Bo", olive, 4, 6, Needs { ..couple, stairs: :no_stairs }),
    stay("Cy", saffron, 2, 4),
    stay("Di", mint, 5, 6, solo),
    stay("Ed", indigo, 1, 3),
    stay("Flo", atlas, 4, 5, solo),
    stay("Gus", atlas, 1, 4),
  ])

  expect page(book, march(4), march(1)) == """
    Housekeeping for Thu 4 Mar 2027

    [ ] Atlas    Changeover  Gus leaves. Strip the beds and clean.
                             Flo arrives for 1 night.
                             Make up 1 double.
    [ ] Olive    Arrival     Bo arrives for 2 nights.
                             Make up 1 double.
                             Trouble with stairs: carry their bags.
    [ ] Saffron  Departure   Cy leaves. Strip the beds and clean.
    [ ] Jasmine  Stayover    Amal until 9 Mar. Tidy and change towels.
        Mint     Empty
        Cedar    Empty
        Indigo   Empty

    """
}

test "a room whose guest hasn't checked out isn't taken for empty" {
  book = book_of([checked_in(stay("Amal", jasmine, 1, 3))])
  expect page(book, march(4), march(4)).contains("Knock first: Amal hasn't checked out.")
  expect not page(book, march(4), march(2)).contains("Amal")
}

test "a name can't send commands to a terminal or a printer" {
  printed = page(book_of([stay("A\x1b[2J\nmal", jasmine, 1, 3)]), march(1), march(1))
  expect not printed.contains("\x1b") and printed.lines().size == 10
}
