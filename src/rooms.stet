// The seven rooms, and whether a room suits what a party needs.
import unicode

pub const room_count = 7

// A room's position in the house, which is also its lane on the screen.
pub type RoomId = Int where 0 <= it < room_count

pub type Name = Text where not it.is_blank(), "can't be blank"

// The most beds of one kind that a room has or a party asks for.
pub const max_beds = 9
pub type BedCount = Int where 0 <= it <= max_beds

pub table Floor | flights: Int | label: Str {
  courtyard     | 0            | "courtyard"
  gallery       | 1            | "gallery"
  roof          | 2            | "roof"
}

// How much climbing a party can manage.
pub table Stairs | max_flights: Int | label: Str {
  no_trouble     | 2                | "stairs are fine"
  one_flight     | 1                | "one flight at most"
  no_stairs      | 0                | "no stairs"
}

pub data Beds { doubles: BedCount, singles: BedCount }
pub data Room { name: Name, floor: Floor, beds: Beds }
pub data Needs { beds: Beds, stairs: Stairs }
pub type Rooms = [Room; room_count]

// The rooms of a new book, until the host describes the real ones.
pub fn starting_rooms() -> Rooms {
  [
    Room { name: "Jasmine", floor: :courtyard, beds: Beds { doubles: 1, singles: 0 } },
    Room { name: "Olive", floor: :courtyard, beds: Beds { doubles: 1, singles: 1 } },
    Room { name: "Saffron", floor: :gallery, beds: Beds { doubles: 1, singles: 0 } },
    Room { name: "Mint", floor: :gallery, beds: Beds { doubles: 0, singles: 2 } },
    Room { name: "Cedar", floor: :gallery, beds: Beds { doubles: 1, singles: 2 } },
    Room { name: "Indigo", floor: :roof, beds: Beds { doubles: 1, singles: 1 } },
    Room { name: "Atlas", floor: :roof, beds: Beds { doubles: 1, singles: 0 } },
  ]
}

// Rooms are promised by name, so no two may have the same one, even in different capitals.
pub fn Room.is_called(self, name: Str) -> Bool { unicode.name_key(@name) == unicode.name_key(name) }

pub fn Beds.count(self) -> Int { @doubles + @singles }
pub fn Beds.sleepers(self) -> Int { 2 * @doubles + @singles }

// One person can sleep in a spare double, but a couple isn't given two singles.
pub fn Room.has_beds_for(self, wanted: Beds) -> Bool {
  claim result
    == (wanted.doubles <= @beds.doubles
      and wanted.singles <= @beds.singles + (@beds.doubles - wanted.doubles))

  @beds.doubles >= wanted.doubles and @beds.count() >= wanted.count()
}

pub fn Room.suits(self, needs: Needs) -> Bool {
  // Nobody is left without a place to sleep, or sent up stairs that they can't climb.
  claim if result {
    2 * needs.beds.doubles + needs.beds.singles <= 2 * @beds.doubles + @beds.singles
  }

  claim if result { needs.beds.doubles <= @beds.doubles }
  claim if result {
    needs.beds.doubles + needs.beds.singles <= @beds.doubles + @beds.singles
  }

  claim if result and needs.stairs is :no_stairs { @floor is :courtyard }
  claim if result and needs.stairs is :one_flight { @floor is not :roof }

  // A room that has the beds is ruled out only by its stairs.
  claim if @has_beds_for(needs.beds) and not result {
    (needs.stairs is :no_stairs and @floor is not :courtyard)
      or (needs.stairs is :one_flight and @floor is :roof)
  }

  @has_beds_for(needs.beds) and @floor.flights <= needs.stairs.max_flights
}

// Such as "1 double, 2 singles".
pub fn Beds.describe(self) -> Text {
  doubles = @doubles.with_noun("double", "doubles")
  singles = @singles.with_noun("single", "singles")
  if @singles == 0 { doubles } else if @doubles == 0 { singles } else { "{doubles}, {singles}" }
}

pub fn Needs.describe(self) -> Text {
  if @stairs is :no_trouble { @beds.describe() } else { "{@beds.describe()}, {@stairs.label}" }
}
