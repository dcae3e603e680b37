// The state of the interface, and what the host can do to it.
import ./book { Book }
import ./days { Day }
import ./rooms { RoomId, room_count }

pub data App {
  // It's frozen because the whole App is copied for every key.
  book: Frozen<Book>,
  today: Day,
  // The cursor is on one night of one room.
  night: Day,
  room: RoomId = 0,
  // The night at the left edge of the lanes.
  first_night: Int,
}

pub fn App.new(take book: Book, today: Day) -> App {
  App { book: Frozen.of(book), today, night: today, first_night: today - 1 }
}

// The cursor stops at the edges of the house and of the calendar.
pub fn App.move_cursor(edit self, lanes: Int, nights: Int) {
  @room = (@room + lanes).clamp(0, room_count - 1)
  @night = Day.of(@night + nights) else @night
}

pub fn App.go_to(edit self, night: Day) {
  @night = night
  @first_night = night - 1
}

// Scrolls no further than it takes to bring the cursor into lanes that are this many nights wide.
pub fn App.scroll_to_cursor(edit self, nights: Int) {
  require nights >= 1

  @first_night = @first_night.clamp(@night - nights + 1, @night)
}

// The position of the stay under the cursor.
pub fn App.selected(self) -> Size? {
  @book.stays.find_where(stay => stay.room == @room and stay.visit.covers(@night))
}
