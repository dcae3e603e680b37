// The cursor, which is on one night of one room, and how it follows the date at midnight.
//
// A cursor that's on today is drawn on the new today at once. But keys that were typed before that
// drawing were aimed at the old night, so `night` only catches up once none of those can be left.
import extra/term_ui as ui
import ./days { Day }
import ./rooms { RoomId, room_count }

// This is no pause for the host, only a way to have the view run again as soon as it has been
// drawn.
const shortest_timer = 1ms

// `is_quiet` is true if the timer has fired since the last key.
type NewDay { today: Day, is_quiet: Bool = false }

pub type Cursor {
  pub room: RoomId = 0,
  // The night that keys in the lanes act on.
  pub readonly night: Day,
  // The night at the left edge of the lanes.
  pub readonly first_night: Int,
  // What `night` has yet to catch up with.
  new_day: NewDay? = none,
}

pub fn Cursor.new(today: Day) -> Cursor { Cursor { night: today, first_night: today - 1 } }

// Where the cursor will be once it has caught up with the date.
pub fn Cursor.destination(self) -> Day { @new_day?.today else @night }

// A cursor that's held, as by a form, doesn't begin to follow the date.
pub fn Cursor.follow_date(edit self, from: Day, to: Day, is_held: Bool) {
  claim @night == old @night and @room == old @room

  spec was = (old self).destination()
  claim is_held or @destination() == if was == from { to } else { was }

  is_following = @new_day is not none or not is_held
  if is_following and @destination() == from { @new_day = NewDay { today: to } }
}

// The view calls this while the lanes have the keys. Timers go before any keys that are waiting, so
// it takes two with no key between them to know that there were none.
pub fn Cursor.catch_up(edit self) {
  ui.intercept_keys(_ => {
    if edit @new_day is some(pending) { pending.is_quiet = false }
    false
  })

  if @new_day is some(pending) and ui.every("catch up", shortest_timer) {
    if pending.is_quiet {
      @set_night(pending.today)
    } else {
      @new_day = NewDay { ..pending, is_quiet: true }
    }
  }
}

// Putting the cursor on a night also stops it from catching up.
pub fn Cursor.set_night(edit self, night: Day) {
  @night = night
  @new_day = none
}

// The cursor stops at the edges of the house and of the calendar.
pub fn Cursor.move_by(edit self, lanes: Int, nights: Int) {
  @room = (@room + lanes).clamp(0, room_count - 1)
  if nights != 0 and Day.of(@night + nights) is some(night) { @set_night(night) }
}

// This also scrolls the lanes, to have that night in their second column.
pub fn Cursor.go_to(edit self, night: Day) {
  @set_night(night)
  @first_night = night - 1
}

// Scrolls no further than it takes to bring a night into lanes that are this many nights wide.
pub fn Cursor.scroll_to(edit self, night: Day, nights: Int) {
  require nights >= 1

  @first_night = @first_night.clamp(night - nights + 1, night)
}
