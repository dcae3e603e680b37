// What has to be done in each room on one day.
import printf
import extra/tui
import ./book { Book }
import ./days { Day }
import ./rooms { Beds, Room, RoomId, room_count }
import ./stays { Visit }

// The list is in this order, so that rooms are ready before their guests come.
pub table Job | label: Str {
  changeover  | "Changeover"
  arrival     | "Arrival"
  departure   | "Departure"
  stayover    | "Stayover"
  empty       | "Empty"
}

pub data Task { room: Text, job: Job, instructions: List<Text> }

pub fn title(day: Day) -> Text { "Housekeeping for {days.long(day)}" }

// Returns a task for every room.
pub fn tasks(book: Book, day: Day, today: Day) -> List<Task> {
  List
    .filled_by(room_count, room => task_for(book, room, day, today))
    .sorted_by(task => Int(task.job))
}

fn task_for(book: Book, id: RoomId, day: Day, today: Day) -> Task {
  room = book.rooms[id]
  leaving = book.stays.first_where(stay => stay.room == id and stay.visit.departure == day)
  tonight = book.stays.first_where(stay => stay.room == id and stay.visit.covers(day))

  var job = Job.empty, instructions = List<Text>()
  if day == today and book.occupant(id) is some(index) and book.stays[index].visit.departure < day {
    instructions.push("Knock first: {book.stays[index].visit.guest} hasn't checked out.")
  }

  if leaving is some(stay) {
    job = :departure
    instructions.push("{stay.visit.guest} leaves. Strip the beds and clean.")
  }

  if tonight is some(stay) and stay.visit.arrival == day {
    job = if leaving is none { :arrival } else { :changeover }
    instructions.append(welcome(room, stay.visit))
  } else if tonight is some(stay) {
    job = :stayover
    instructions.push(
      "{stay.visit.guest} until {days.short(stay.visit.departure)}. Tidy and change towels."
    )
  }

  Task { room: room.name, job, instructions }
}

fn welcome(room: Room, visit: Visit) -> List<Text> {
  nights = visit.nights().with_noun("night", "nights")
  beds = beds_to_make(room, visit.needs.beds).describe()
  var lines: List<Text> = ["{visit.guest} arrives for {nights}.", "Make up {beds}."]
  if visit.needs.stairs is not :no_trouble { lines.push("Trouble with stairs: carry their bags.") }
  lines
}

// Doubles stand in for any singles that the room lacks. It may have too few of both, but only for a
// guest who left before its beds were changed.
fn beds_to_make(room: Room, wanted: Beds) -> Beds {
  singles = min(wanted.singles, room.beds.singles)
  Beds { doubles: min(wanted.count() - singles, room.beds.doubles), singles }
}

// The list as lines of plain text, with a box to tick for each room that needs work.
pub fn lines(book: Book, day: Day, today: Day) -> List<Text> {
  name_width =
    book.rooms.map(room => tui.display_width(room.name)).max() else panic("there are rooms")
  var out = List<Text>()
  for task in tasks(book, day, today) {
    box = if task.job is :empty { "   " } else { "[ ]" }
    padding = " ".repeat(name_width - tui.display_width(task.room))
    heading = "{box} {task.room}{padding}  {task.job.label.pad_end(10)}  "
    out.push("{heading}{task.instructions.first() else ""}".trim_end())
    for at, instruction in task.instructions {
      if at > 0 {
        out.push("{" ".repeat(tui.display_width(heading))}{instruction}")
      }
    }
  }

  out.map(line => printf.replace_control_chars(line))
}

pub fn page(book: Book, day: Day, today: Day) -> Text {
  "{title(day)}\n\n{lines(book, day, today).join("\n")}\n"
}
