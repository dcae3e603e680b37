import ./fixtures { jasmine, olive, stay, visit }

test "one stay may arrive on the day another leaves" {
  first = stay("Amal", jasmine, 1, 4)
  expect not first.clashes_with(stay("Bo", jasmine, 4, 6))
  expect first.clashes_with(stay("Bo", jasmine, 3, 6))
  expect first.clashes_with(stay("Bo", jasmine, 2, 3))
  expect not first.clashes_with(stay("Bo", olive, 1, 4))
}

expect visit("Amal", 1, 4).dates() == "1 Mar – 4 Mar"
