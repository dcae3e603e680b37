// What has to be done in each room on one day.
import printf
import extra/tui
import ./book { Book }
import ./days { Day }
import ./rooms { Beds, Room, RoomId, room_count }
import ./stays { Visit }

// The list is in this order, so that rooms are ready before their guests come.
pub table Job | label: Str {
  changeover  | "Changeover"
  arrival     | "Arrival"
  departure   | "Departure"
  stayover    | "Stayover"
  empty       | "Empty"
}

pub data Task { room: Text, job: Job, instructions: List<Text> }

pub fn title(day: Day) -> Text { "Housekeeping for {days.long(day)}" }

spec fn job_needed(book: Book, room: Int, day: Day) -> Job {
  arrives = any stay in book.stays { stay.room == room and stay.visit.arrival == day }
  leaves = any stay in book.stays { stay.room == room and stay.visit.departure == day }
  stays_on = any stay in book.stays {
    stay.room == room and stay.visit.arrival < day < stay.visit.departure
  }

  if stays_on { return :stayover }
  if arrives {
    return if leaves { :changeover } else { :arrival }
  }

  if leaves { :departure } else { :empty }
}

pub fn tasks(book: Book, day: Day, today: Day) -> List<Task> {
  // Every room is listed with the job that its stays call for, the most urgent first.
  claim result.size == room_count
  claim every id in 0..room_count {
    any task in result {
      task.room == book.rooms[id].name and task.job == job_needed(book, id, day)
    }
  }

  claim every at in 1..result.size { Int(result[at - 1].job) <= Int(result[at].job) }

  List
    .filled_by(room_count, room => task_for(book, room, day, today))
    .sorted_by(task => Int(task.job))
}

fn task_for(book: Book, id: RoomId, day: Day, today: Day) -> Task {
  claim result.room == book.rooms[id].name and result.job == job_needed(book, id, day)

  room = book.rooms[id]
  leaving = book.stays.first_where(stay => stay.room == id and stay.visit.departure == day)
  tonight = book.stays.first_where(stay => stay.room == id and stay.visit.covers(day))

  var job = Job.empty, instructions = List<Text>()
  if day == today and book.late_guest(id, today) is some(late) {
    instructions.push("Knock first: {late.guest} hasn't checked out.")
  }

  if leaving is some(stay) {
    job = :departure
    instructions.push("{stay.visit.guest} leaves. Strip the beds and clean.")
  }

  if tonight is some(stay) and stay.visit.arrival == day {
    job = if leaving is none { :arrival } else { :changeover }
    instructions.append(welcome(room, stay.visit))
  } else if tonight is some(stay) {
    job = :stayover
    instructions.push(
      "{stay.visit.guest} until {days.short(stay.visit.departure)}. Tidy and change towels."
    )
  }

  Task { room: room.name, job, instructions }
}

fn welcome(room: Room, visit: Visit) -> List<Text> {
  nights = visit.nights().with_noun("night", "nights")
  beds = beds_to_make(room, visit.needs.beds).describe()
  var lines: List<Text> = ["{visit.guest} arrives for {nights}.", "Make up {beds}."]
  if visit.needs.stairs is not :no_trouble { lines.push("Trouble with stairs: carry their bags.") }
  lines
}

// Doubles stand in for any singles that the room lacks. It may have too few of both, but only for a
// guest who left before its beds were changed.
fn beds_to_make(room: Room, wanted: Beds) -> Beds {
  // Only beds that are there are made up, and nobody arrives to find theirs unmade.
  claim result.doubles <= room.beds.doubles and result.singles <= room.beds.singles
  claim if room.has_beds_for(wanted) {
    result.doubles >= wanted.doubles
      and result.doubles + result.singles == wanted.doubles + wanted.singles
  }

  singles = min(wanted.singles, room.beds.singles)
  Beds { doubles: min(wanted.count() - singles, room.beds.doubles), singles }
}

// The list as lines of plain text, with a box to tick for each room that needs work.
pub fn lines(book: Book, day: Day, today: Day) -> List<Text> {
  name_width =
    book.rooms.map(room => tui.display_width(room.name)).max() else panic("there are rooms")
  var out = List<Text>()
  for task in tasks(book, day, today) {
    box = if task.job is :empty { "   " } else { "[ ]" }
    padding = " ".repeat(name_width - tui.display_width(task.room))
    heading = "{box} {task.room}{padding}  {task.job.label.pad_end(10)}  "
    out.push("{heading}{task.instructions.first() else ""}".trim_end())
    for at, instruction in task.instructions {
      if at > 0 {
        out.push("{" ".repeat(tui.display_width(heading))}{instruction}")
      }
    }
  }

  out.map(line => printf.replace_control_chars(line))
}

pub fn page(book: Book, day: Day, today: Day) -> Text {
  "{title(day)}\n\n{lines(book, day, today).join("\n")}\n"
}
