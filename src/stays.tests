import ./fixtures { jasmine, march, olive }

test "one stay may arrive on the day another leaves" {
  first = march.stay("Amal", jasmine, 1, 4)
  expect not first.clashes_with(march.stay("Bo", jasmine, 4, 6))
  expect first.clashes_with(march.stay("Bo", jasmine, 3, 6))
  expect first.clashes_with(march.stay("Bo", jasmine, 2, 3))
  expect not first.clashes_with(march.stay("Bo", olive, 1, 4))
}

expect march.visit("Amal", 1, 4).dates() == "1 Mar – 4 Mar"
