fn rooms_for(doubles: BedCount, singles: BedCount, stairs: Stairs) -> Text {
  needs = Needs { beds: Beds { doubles, singles }, stairs }
  starting_rooms().filter(room => room.suits(needs)).map(room => "{room.name}").join(" ")
}

test rooms_for {
  1, 0, :no_trouble => "Jasmine Olive Saffron Cedar Indigo Atlas"
  1, 0, :one_flight => "Jasmine Olive Saffron Cedar"
  0, 1, :no_stairs  => "Jasmine Olive"
  0, 2, :no_trouble => "Olive Mint Cedar Indigo"
  1, 2, :no_trouble => "Cedar"
  1, 2, :no_stairs  => ""
  2, 0, :no_trouble => ""
}

test "the starting rooms are all different" {
  expect Set.of(starting_rooms().map(room => (room.floor, room.beds))).size == room_count
}

expect Needs { beds: Beds { doubles: 1, singles: 2 }, stairs: :no_stairs }.describe()
  == "1 double, 2 singles, no stairs"
