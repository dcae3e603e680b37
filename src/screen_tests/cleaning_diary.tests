// This keeps its own diary of check-outs, and doesn't look at how the book records them.
import random
import system { FakeDisk }
import ../days { Day }
import ../fixtures { checked_in, march, random_book }
import ../housekeeping
import ../rooms { RoomId }
import ../storage
import ./desks { Desk, folder }

with Fs, Disk, FileInfo, FileControl = FakeDisk.new()

// Each guest's name gives their room, and the day on which it's cleaned.
type Diary = Map<Text, (RoomId, Day)>

// Each guest has one line on all the lists together, for the right room and day.
fn expect_cleanings(desk: Desk, take due: Diary) {
  for other in desk.app.book.stays {
    if due.has(other.visit.guest) { continue }
    departure = other.visit.departure
    due[other.visit.guest] =
      (other.room, if other.status is :checked_in { max(departure, desk.today) } else { departure })
  }

  var listed = List<Text>()
  for day in march.day(-1)..=max(desk.today, march.day(7)) + 5 {
    for task in housekeeping.tasks(desk.app.book, day, desk.today) {
      for line in task.instructions {
        if line.contains("Strip") { listed.push("{days.short(day)}, {task.room}: {line}") }
      }
    }
  }

  wanted = due.map((guest, (room, day)) => {
    "{days.short(day)}, {desk.app.book.rooms[room].name}: {guest} leaves. Strip the beds and clean."
  })

  expect listed.sorted() == wanted.sorted()
}

test "whatever the host does, each guest's room is cleaned once, on the day that they go" (
  seed: u64,
) {
  set_time_limit(120s)
  var rng = random.new(seed)
  var desk = Desk(random_book(edit rng, 4))
  var diary: Diary = Map(), earlier: Diary = Map()
  storage.save(folder, desk.app.book)
  for turn in 0..30 {
    if rng.below(4) == 0 { desk.today += 1 }
    if rng.below(10) == 0 { desk.restart() }
    before = desk.app.book
    if rng.choice(before.stays) is some(chosen) {
      desk.app.cursor.room = chosen.room
      desk.app.cursor.go_to(chosen.visit.arrival)
    }

    nights = 1 + rng.below(4)
    choices: List<Text> = [
      "i",
      "iy",
      "oy",
      "oy",
      "u",
      "xy",
      "my",
      "r2\r",
      "e\t\t\x15{nights}\ry",
      "tnNew{turn}\t\t{nights}\ry",
    ]
    keys = choices[rng.below(choices.size)]
    _ = desk.press(keys)
    desk.app.mode = :browsing
    if desk.app.book != before {
      if keys == "u" { swap(edit diary, edit earlier) } else { earlier = copy diary }
    }

    for index, was in before.stays {
      if was.status is :checked_in { expect desk.room_of(was.visit.guest) != "none" }
      if keys == "oy" and was.status is :checked_in and desk.app.book.stays[index] != was {
        diary[was.visit.guest] = (was.room, desk.today)
      }
    }

    expect_cleanings(desk, diary)
  }
}
