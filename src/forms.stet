// The dialogs in which the host types, and the checks on what was typed.
import unicode
import extra/term_ui as ui
import extra/tui { Style }
import ./days { Day }
import ./rooms { Beds, Floor, Name, Needs, Room, RoomId, Rooms, Stairs, max_beds, room_count }
import ./stays { Visit }

pub type Answer = typing | submitted | canceled

// What's wrong with a form, in words for the host.
pub data Mistake { message: Text }

// A tab can't be typed into a field, but it can be pasted.
fn parse_name(typed: Str) -> Name? { Name.of(unicode.trim(typed).replace("\t", " ")) }

pub data StayForm {
  guest: Text = "",
  arrival: Text,
  nights: Text = "",
  needs: Needs = Needs { beds: Beds { doubles: 1, singles: 0 }, stairs: :no_trouble },
  promised: RoomId? = none,
  // The stay that's being edited, or none for an inquiry.
  amends: Size? = none,
}

pub fn StayForm.for_inquiry(arrival: Day) -> StayForm {
  StayForm { arrival: "{days.date(arrival)}" }
}

pub fn StayForm.for_stay(index: Size, visit: Visit) -> StayForm {
  StayForm {
    guest: visit.guest,
    arrival: "{days.date(visit.arrival)}",
    nights: "{visit.nights()}",
    needs: visit.needs,
    amends: index,
  }
}

fn StayForm.dates(self) -> (Day, Day) {
  arrival = days.parse(@arrival)
    else fail Mistake { message: "Write the arrival as a date, like 2027-03-21." }
  nights = @nights.trim().to_int() else fail Mistake { message: "Write the nights as a number." }
  if nights < 1 { fail Mistake { message: "A stay lasts at least one night." } }
  departure = days.date(arrival).plus_days(nights)
    else fail Mistake { message: "That stay runs off the end of the calendar." }
  (arrival, departure.day_number())
}

pub fn StayForm.visit(self) -> Visit {
  guest = parse_name(@guest) else fail Mistake { message: "Write the guest's name." }
  (arrival, departure) = @dates()
  if @needs.beds.count() == 0 { fail Mistake { message: "A guest needs at least one bed." } }
  Visit { guest, arrival, departure, needs: @needs }
}

pub fn StayForm.show(edit self, rooms: Rooms, mistake: Str) -> Answer {
  dialog(if @amends is none { "New inquiry" } else { "Edit the stay" }, mistake, () => {
    text_field("Guest", edit @guest)
    text_field("Arrives", edit @arrival)
    text_field("Nights", edit @nights)
    field("", () => ui.label(@dates_in_words(), style: ui.theme().muted))
    bed_fields(edit @needs.beds)

    stairs = choice_field("Stairs", @needs.stairs.label, Int(@needs.stairs), Stairs.all.size)
    @needs.stairs = Stairs.all[stairs]

    // An edit can't name a room, since that would be a way to move a guest who was promised one.
    if @amends is not none { return }

    // The first choice is no room, and the rooms follow it.
    (label, at) = if @promised is some(id) { (rooms[id].name[..], id + 1) } else { ("none", 0) }
    @promised = RoomId.of(choice_field("Promised room", label, at, room_count + 1) - 1)
  })
}

fn StayForm.dates_in_words(self) -> Text {
  (arrival, departure) = @dates() catch _ { return "" }
  "{days.long(arrival)} – {days.long(departure)}"
}

pub data RoomForm { id: RoomId, name: Text, floor: Floor, beds: Beds }

pub fn RoomForm.new(id: RoomId, room: Room) -> RoomForm {
  RoomForm { id, name: room.name, floor: room.floor, beds: room.beds }
}

pub fn RoomForm.room(self, rooms: Rooms) -> Room {
  name = parse_name(@name) else fail Mistake { message: "Write the room's name." }
  if @beds.count() == 0 { fail Mistake { message: "A room needs at least one bed." } }

  for id, other in rooms {
    if id != @id and other.is_called(name) {
      fail Mistake { message: "Another room is called {other.name}." }
    }
  }

  Room { name, floor: @floor, beds: @beds }
}

pub fn RoomForm.show(edit self, mistake: Str) -> Answer {
  dialog("Describe the room", mistake, () => {
    text_field("Name", edit @name)
    label = "{@floor.label}, {@floor.flights.with_noun("flight", "flights")} up"
    @floor = Floor.all[choice_field("Floor", label, Int(@floor), Floor.all.size)]
    bed_fields(edit @beds)
  })
}

fn dialog(title: Str, mistake: Str, fields: fn()) -> Answer {
  var answer = Answer.typing

  // A text field would take Enter for itself.
  ui.intercept_keys(event => {
    if event is :key(:enter, _) { answer = :submitted }
    event is :key(:enter, _)
  })

  ui.dialog(title, title, width: :fixed(58), () => ui.column(padding: (1, 0), () => {
    fields()
    ui.label("")
    if not mistake.is_empty() { ui.text(mistake, style: ui.theme().error) }
    ui.label("↑↓ field  ←→ change  enter go on  esc cancel", style: ui.theme().muted)
    if ui.is_pressed(:escape) { answer = :canceled }
  }))

  answer
}

fn field(title: Str, control: fn()) {
  ui.row(() => {
    style = if ui.has_focus(title) { ui.theme().focus } else { Style {} }
    ui.label(title, style: style, width: :fixed(15))
    control()
  })
}

fn text_field(title: Str, edit value: Text) {
  field(title, () => _ = ui.text_input(title, edit value))
}

// Lets Left and Right step through `count` choices, and returns the one that's now chosen.
fn choice_field(title: Str, label: Str, chosen: Size, count: Size) -> Size {
  var next = chosen
  field(title, () => ui.control(title, has_focus => {
    ui.label("‹ {label} ›", style: if has_focus { ui.theme().selection } else { Style {} })
    if chosen > 0 and ui.is_pressed(:left) { next = chosen - 1 }
    if chosen + 1 < count and ui.is_pressed(:right) { next = chosen + 1 }
  }))

  next
}

fn bed_fields(edit beds: Beds) {
  count = max_beds + 1
  beds.doubles = choice_field("Double beds", "{beds.doubles}", beds.doubles, count)
  beds.singles = choice_field("Single beds", "{beds.singles}", beds.singles, count)
}
