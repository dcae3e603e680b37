// What has to be done in each room on one day.
import extra/tui
import ./book { Book }
import ./days { Day }
import ./names
import ./rooms { Beds, Room, RoomId, room_count }
import ./stays { Stay, Visit }

// The list is in this order, so that rooms are ready before their guests come.
pub table Job | label: Str {
  changeover  | "Changeover"
  arrival     | "Arrival"
  departure   | "Departure"
  stayover    | "Stayover"
  empty       | "Empty"
}

pub data Task { room: Text, job: Job, instructions: List<Text> }

pub fn title(day: Day) -> Text { "Housekeeping for {days.long(day)}" }

spec fn leaves_on(stay: Stay, day: Day, today: Day) -> Bool {
  if stay.status is :checked_out(some(left)) { return day == left }
  is_late = stay.status is :checked_in and stay.visit.departure < today
  day == if is_late { today } else { stay.visit.departure }
}

spec fn is_vacated(book: Book, room: Int, day: Day, today: Day) -> Bool {
  book.has_check_out(room, day)
    or any stay in book.stays { stay.room == room and leaves_on(stay, day, today) }
}

spec fn sleeps_in(stay: Stay, room: Int, night: Day) -> Bool {
  stay.room == room
    and stay.visit.arrival <= night < stay.visit.departure
    and if stay.status is :checked_out(some(left)) { night < left } else { true }
}

spec fn job_needed(book: Book, room: Int, day: Day, today: Day) -> Job {
  arrives = any stay in book.stays { sleeps_in(stay, room, day) and stay.visit.arrival == day }
  stays_on = any stay in book.stays { sleeps_in(stay, room, day) and stay.visit.arrival < day }
  leaves = is_vacated(book, room, day, today)

  if stays_on { return :stayover }
  if arrives {
    return if leaves { :changeover } else { :arrival }
  }

  if leaves { :departure } else { :empty }
}

spec fn is_cleaning(line: Str) -> Bool { line.ends_with("Strip the beds and clean.") }

spec fn has_cleaning(task: Task) -> Bool {
  task.job is :changeover | :departure | :stayover
    and any line in task.instructions { is_cleaning(line) }
}

pub fn tasks(book: Book, day: Day, today: Day) -> List<Task> {
  // Every room is listed with the job that its stays call for, the most urgent first.
  claim result.size == room_count
  claim every id in 0..room_count {
    any task in result {
      task.room == book.rooms[id].name and task.job == job_needed(book, id, day, today)
    }
  }

  claim every at in 1..result.size { Int(result[at - 1].job) <= Int(result[at].job) }

  // A room that a guest checked out of that day is stripped and cleaned.
  claim every id in 0..room_count {
    if book.has_check_out(id, day) {
      any task in result { task.room == book.rooms[id].name and has_cleaning(task) }
    }
  }

  List
    .filled_by(room_count, room => task_for(book, room, day, today))
    .sorted_by(task => Int(task.job))
}

fn task_for(book: Book, id: RoomId, day: Day, today: Day) -> Task {
  claim result.room == book.rooms[id].name and result.job == job_needed(book, id, day, today)
  claim if book.has_check_out(id, day) { has_cleaning(result) }

  room = book.rooms[id]
  cleanings = cleaning_lines(book, id, day, today)

  // A guest who checks out on their arrival day still holds that night.
  tonight = book.stays.first_where(
    stay => stay.room == id and stay.visit.covers(day) and not stay.has_left_by(day)
  )

  var job: Job = if cleanings.is_empty() { :empty } else { :departure }
  var instructions = List<Text>()
  if day == today and book.late_guest(id, today) is some(late) {
    instructions.push("Knock first: {late.guest} hasn't checked out.")
  }

  instructions.extend(cleanings)
  if tonight is some(stay) and stay.visit.arrival == day {
    job = if cleanings.is_empty() { :arrival } else { :changeover }
    instructions.append(welcome(room, stay.visit))
  } else if tonight is some(stay) {
    job = :stayover
    instructions.push(
      "{stay.visit.guest} until {days.short(stay.visit.departure)}. Tidy and change towels."
    )
  }

  Task { room: room.name, job, instructions }
}

// A line for each guest who leaves the room that day.
fn cleaning_lines(book: Book, id: RoomId, day: Day, today: Day) -> List<Text> {
  claim result.is_empty() != is_vacated(book, id, day, today)
  claim every line in result { is_cleaning(line) }

  canceled = book.canceled_check_outs.filter(left => left.room == id and left.day == day)
  in_book = book.stays.filter(stay => stay.room == id and stay.cleaning_day(today) == day)
  guests = canceled.map(left => left.guest) + in_book.map(stay => stay.visit.guest)
  guests.map(guest => "{guest} leaves. Strip the beds and clean.")
}

fn welcome(room: Room, visit: Visit) -> List<Text> {
  nights = visit.nights().with_noun("night", "nights")
  beds = beds_to_make(room, visit.needs.beds).describe()
  var lines: List<Text> = ["{visit.guest} arrives for {nights}.", "Make up {beds}."]
  if visit.needs.stairs is not :no_trouble { lines.push("Trouble with stairs: carry their bags.") }
  lines
}

// Doubles stand in for any singles that the room lacks. It may have too few of both, but only for a
// guest who left before its beds were changed.
fn beds_to_make(room: Room, wanted: Beds) -> Beds {
  // Only beds that are there are made up, and nobody arrives to find theirs unmade.
  claim result.doubles <= room.beds.doubles and result.singles <= room.beds.singles
  claim if room.has_beds_for(wanted) {
    result.doubles >= wanted.doubles
      and result.doubles + result.singles == wanted.doubles + wanted.singles
  }

  singles = min(wanted.singles, room.beds.singles)
  Beds { doubles: min(wanted.count() - singles, room.beds.doubles), singles }
}

fn printed_width(text: Str) -> Size { tui.display_width(names.printable(text)) }

// The list as lines of plain text, with a box to tick for each room that needs work.
pub fn lines(book: Book, day: Day, today: Day) -> List<Text> {
  name_width = book.rooms.map(room => printed_width(room.name)).max() else panic("there are rooms")
  var out = List<Text>()
  for task in tasks(book, day, today) {
    box = if task.job is :empty { "   " } else { "[ ]" }
    padding = " ".repeat(name_width - printed_width(task.room))
    heading = "{box} {task.room}{padding}  {task.job.label.pad_end(10)}  "
    out.push("{heading}{task.instructions.first() else ""}".trim_end())
    for at, instruction in task.instructions {
      if at > 0 {
        out.push("{" ".repeat(printed_width(heading))}{instruction}")
      }
    }
  }

  out.map(line => names.printable(line))
}

pub fn page(book: Book, day: Day, today: Day) -> Text {
  "{title(day)}\n\n{lines(book, day, today).join("\n")}\n"
}
