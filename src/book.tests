import ./fixtures { atlas, book_of, checked_in, jasmine, march, mint, olive, promised, saffron }

fn rooms_of(book: Book) -> List<RoomId> { book.stays.map(each_stay => each_stay.room) }

test "a chain moves a stay and adds the new one" {
  var book = book_of([march.stay("Amal", jasmine, 1, 4)])
  book.apply(Chain {
    goal: :add(march.stay("Bo", jasmine, 2, 6)),
    moves: [Move { stay: 0, to: olive }],
  })

  expect book.stays == [march.stay("Amal", olive, 1, 4), march.stay("Bo", jasmine, 2, 6)]
}

test "two stays can swap rooms" {
  var book = book_of([march.stay("Amal", jasmine, 1, 4), march.stay("Bo", olive, 2, 6)])
  moves: List<Move> = [Move { stay: 0, to: olive }, Move { stay: 1, to: jasmine }]
  book.apply(Chain { goal: :rearrange, moves })
  expect rooms_of(book) == [olive, jasmine]
}

test "a chain whose last move is bad changes nothing" {
  var book = book_of([
    march.stay("Amal", jasmine, 1, 4),
    march.stay("Bo", olive, 2, 6),
    march.stay("Cy", saffron, 5, 7),
  ])

  goal = Goal.add(march.stay("Di", jasmine, 1, 2))
  first = Move { stay: 0, to: olive }
  expect book.apply(Chain { goal, moves: [first, Move { stay: 1, to: saffron }] }) fails :clash(
    _, _,
  )
  expect book.apply(Chain { goal, moves: [first, Move { stay: 1, to: mint }] }) fails :unsuitable(_)
  expect rooms_of(book) == [jasmine, olive, saffron]
}

test "guests who have checked in or were promised a room aren't moved" {
  var book = book_of([
    checked_in(march.stay("Amal", jasmine, 1, 4)),
    promised(march.stay("Bo", olive, 2, 6)),
  ])
  moves: List<Move> = [Move { stay: each(0, 1), to: atlas }]
  expect book.apply(Chain { goal: :rearrange, moves }) fails :pinned(_)
}

test "a guest can stay longer only if the next one is moved" {
  var book =
    book_of([checked_in(march.stay("Amal", jasmine, 1, 4)), march.stay("Bo", jasmine, 4, 6)])
  goal = Goal.amend(0, march.visit("Amal", 1, 5))
  expect book.apply(Chain { goal, moves: [] }) fails :clash(_, _)
  book.apply(Chain { goal, moves: [Move { stay: 1, to: olive }] })
  expect book.stays
    == [checked_in(march.stay("Amal", jasmine, 1, 5)), march.stay("Bo", olive, 4, 6)]
}

test "a book can't begin with a clash" {
  stays: List<Stay> = [march.stay("Amal", jasmine, 1, 4), march.stay("Bo", jasmine, 3, 6)]
  expect Book(rooms.starting_rooms(), stays) fails :clash(_, _)
}

test "two guests can't be checked in to one room, even for different nights" {
  (first, second) =
    (checked_in(march.stay("Amal", jasmine, 5, 7)), march.stay("Bo", jasmine, 7, 11))
  expect Book(rooms.starting_rooms(), [first, checked_in(second)]) fails :both_checked_in(_, _)

  var book = book_of([first])
  expect book.apply(Chain { goal: :add(checked_in(second)), moves: [] }) fails :both_checked_in(
    _, _,
  )
  book.apply(Chain { goal: :add(second), moves: [] })
  expect book.check_in(1, march.day(7)) fails :occupied(_)
  expect book.stays == [first, second]
}
