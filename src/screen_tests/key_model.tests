// A model of what each key does to the book, and random runs that are compared with it.
import random
import system { FakeDisk }
import ../app { App }
import ../book { Book }
import ../days { Day }
import ../fixtures { checked_in, checked_out, march, moves_by_planner, promised, random_book }
import ../forms { RoomForm }
import ../planner { Request, Step }
import ../proposal { Proposal }
import ../rooms { RoomId, Rooms }
import ../stays { Inquiry, Stay }
import ../storage
import ../waiting { Verdict }
import ./desks { Desk, down, escape, folder, left, right, to_lanes, under_cursor, up }

with Fs, Disk, FileInfo, FileControl = FakeDisk.new()

// The model calls none of the book's methods.
data Contents { rooms: Rooms, stays: List<Stay>, waiting: List<Inquiry> }

fn contents_of(book: Book) -> Contents {
  Contents { rooms: book.rooms, stays: book.stays, waiting: book.waiting }
}

fn Contents.check_in(edit self, index: Size, today: Day) {
  room = @stays[index].room
  if @stays.any(other => other.room == room and other.status is :checked_in) { return }
  edit guest = @stays[index]
  if guest.status is :booked and guest.visit.arrival <= today { guest.status = :checked_in }
}

fn Contents.check_in_early(edit self, index: Size, today: Day) {
  was = @stays[index]
  if was.status is not :booked or not (1 <= was.visit.arrival - today <= 7) { return }
  for other in @stays.filter(candidate => candidate.room == was.room) {
    if other.status is :checked_in { return }
    for night in today..was.visit.arrival {
      if other.visit.arrival <= night < other.visit.departure { return }
    }
  }

  @stays[index].visit.arrival = today
  @stays[index].status = :checked_in
}

fn Contents.check_out(edit self, index: Size, today: Day) {
  edit guest = @stays[index]
  guest.status = if guest.status is :checked_in { :checked_out(today) } else { :checked_out(none) }
  if today < guest.visit.departure { guest.visit.departure = max(today, guest.visit.arrival + 1) }
}

// The subject goes to `lane`, which is where the cursor shows it.
fn Contents.approve(edit self, request: Request, steps: [Step], lane: RoomId, today: Day) {
  // The date may have changed since the chain was found.
  if steps.any(step => step.stay.visit.arrival < today) { return }
  if request is :amend(index, visit) and visit.arrival < today and @stays[index].room != lane {
    return
  }

  for step in steps { @stays[step.index].room = step.to }
  match request {
    :inquiry(Inquiry { visit, promised }) =>
      @stays.push(Stay { visit, room: lane, is_promised: promised is not none })
    :amend(index, visit) => @stays[index] = Stay { ..@stays[index], visit, room: lane }
    :move(index) => @stays[index].room = lane
  }
}

// An entry is booked as it was asked, though it may be on other dates.
fn Contents.take_off_list(edit self, entry: Size, booked: Stay, today: Day) {
  asked = @waiting.remove(entry)
  expect asked.visit.arrival >= today and booked.visit.arrival >= today
  expect booked.visit.guest == asked.visit.guest and booked.visit.needs == asked.visit.needs
  expect asked.promised == if booked.is_promised { booked.room } else { none }
}

fn Contents.add_to_list(edit self, asked: Inquiry, book: Book, today: Day) {
  is_suited = moves_by_planner(Book.empty(@rooms), asked, today) is not none
  is_refused = is_suited and moves_by_planner(book, asked, today) is none
  if is_refused and asked.visit.arrival >= today and not @waiting.has(asked) {
    @waiting.push(asked)
  }
}

fn Contents.describe_room(edit self, form: RoomForm) {
  room = form.room(@rooms) catch _ { return }
  guests = @stays.filter(other => other.room == form.id and other.status is not :checked_out(_))
  if guests.all(guest => room.suits(guest.visit.needs)) { @rooms[form.id] = room }
}

// `earlier` is the book before its last change.
fn expected_after(key: Str, app: App, today: Day, earlier: Contents) -> Contents {
  var next = contents_of(app.book)
  match (app.mode, key, under_cursor(app)) {
    (:browsing, "u", _) => next = earlier
    (:browsing, "p", some(index)) if next.stays[index].status is not :checked_out(_) =>
      next.stays[index].is_promised = not next.stays[index].is_promised
    (:browsing, "i", some(index)) => next.check_in(index, today)
    (:confirming(:check_in_early(_)), "y", some(index)) => next.check_in_early(index, today)
    (:confirming(:check_out(index)), "y", _) if next.stays[index].room == app.cursor.room =>
      next.check_out(index, today)
    (:confirming(:cancel(_)), "y", some(index)) if next.stays[index].status is not :checked_in =>
      next.stays.remove(index)
    (:approving(Proposal { request, outcome: :found(plan), .. }, origin), "y", _) => {
      next.approve(request, plan.steps, app.cursor.room, today)
      if origin.entry is some(entry) and next.stays.get(app.book.stays.size) is some(booked) {
        next.take_off_list(entry, booked, today)
      }
    }
    (:approving(Proposal { request: :inquiry(asked), outcome: :blocked(_), .. }, _), "w", _) =>
      next.add_to_list(asked, app.book, today)
    (:confirming(:remove_entry(entry)), "y", _) => next.waiting.remove(entry)
    (:typing_room(form), "\r", _) => next.describe_room(form)
    else => {}
  }

  next
}

// Whole gestures as well as single keys, so that a random run gets through the forms.
const gestures: List<Text> = [
  up,
  down,
  left,
  right,
  "\r",
  escape,
  escape,
  escape,
  "y",
  "y",
  "y",
  "m",
  "my",
  "p",
  "i",
  "iy",
  "o",
  "oy",
  "x",
  "xy",
  "u",
  "u",
  "h",
  "r",
  "e",
  "t",
  "[",
  "]",
  "e\t\t\x157\r",
  "e\t\t\x152\ry",
  "r{down}{down}{right}\r",
  "nBo\t\t1{down.repeat(4)}{right}{right}\ry",
  "nCy\t\t2\ry",
  "n李 Wei\t\t2\r",
  "nVisser\t\t5\r",
  "nAmal\t\t3{down.repeat(4)}{right}\r",
]

// These make refusals, and then work on the offers and the waiting list.
const waiting_gestures: List<Text> = [
  up,
  down,
  escape,
  "\r",
  "1",
  "3",
  "y",
  "w",
  "{to_lanes}w\r",
  "{to_lanes}w\r2y",
  "{to_lanes}w{down}\r3y",
  "{to_lanes}wxy",
  "{to_lanes}u",
  "{to_lanes}p",
  "{to_lanes}iy",
  "{to_lanes}xy",
  "{to_lanes}tnBo\t\t6{down.repeat(4)}{right}\r",
  "{to_lanes}t{right}{right}nCy\t\t3{down.repeat(4)}{right}\rwy",
  "{to_lanes}t{right.repeat(4)}nDi\t\t4{down.repeat(3)}{right}{right}\rwy",
  "{to_lanes}t]nEd\t\t2{down.repeat(4)}{right}{right}\rwy",
]

fn keys_of(gesture: Str) -> List<Text> {
  var keys = List<Text>()
  for char in gesture.chars {
    is_in_arrow =
      keys.last() is some(last) and ((last == escape and char == '[') or last == "{escape}[")
    if is_in_arrow { keys[keys.size - 1].push_char(char) } else { keys.push("{char}") }
  }

  keys
}

// Each stay that's in both lists, as it was and as it is. If one list is the longer, `gap` is the
// position of its extra stay.
fn paired(take before: List<Stay>, take after: List<Stay>, gap: Size) -> List<(Stay, Stay)> {
  if before.size > after.size { before.remove(gap) }
  if after.size > before.size { after.remove(gap) }
  List.filled_by(before.size, index => (before[index], after[index]))
}

// Only an undo rewrites what a guest has already done.
fn expect_history_kept(was: Stay, now: Stay, today: Day) {
  match was.status {
    :checked_out(_) => expect now == was
    :checked_in => expect now.visit.arrival == was.visit.arrival and now.status is not :booked
    :booked => expect now.status is not :checked_out(_) or was.visit.departure <= today
  }
}

fn expect_verdicts(desk: Desk) {
  expected: List<Verdict> = desk.app.book.waiting.map(entry => {
    if entry.visit.arrival < desk.today { return :lapsed }
    if moves_by_planner(desk.app.book, entry, desk.today) is some(moves) {
      :fits(moves)
    } else {
      :no_room
    }
  })

  expect desk.app.verdicts == expected
}

fn compare_run_with_model(seed: u64, choices: [Text]) {
  var rng = random.new(seed)
  var desk = if rng.below(2) == 0 { Desk() } else { Desk(random_book(edit rng, 16)) }
  var earlier = contents_of(desk.app.book), gap = 0
  storage.save(folder, desk.app.book)
  for _ in 0..40 {
    if rng.below(10) == 0 { desk.today += 1 }
    is_disk_full = rng.below(10) == 0
    Fs.free_bytes = if is_disk_full { 0 } else { 1 << 20 }
    for key in keys_of(choices[rng.below(choices.size)]) {
      (before, selected) = (contents_of(desk.app.book), under_cursor(desk.app))

      // A new day can change the screen that the key goes to.
      var shown = copy desk.app
      shown.set_today(desk.today)
      wanted = expected_after(key, shown, desk.today, earlier)
      _ = desk.press(key)
      expect_verdicts(desk)
      after = contents_of(desk.app.book)
      expect after == if is_disk_full { before } else { wanted }
      if wanted != before { expect storage.load(folder) == desk.app.book.value }
      if after == before { continue }

      // An undo takes out or puts back the same stay as the change that it undoes.
      if key != "u" {
        gap = if after.stays.size < before.stays.size and selected is some(index) {
          index
        } else {
          before.stays.size
        }
      }

      for (was, now) in paired(before.stays, after.stays, gap) {
        if was.is_promised or was.status is not :booked { expect now.room == was.room }
        if key != "u" { expect_history_kept(was, now, desk.today) }
      }

      earlier = before
    }
  }
}

test "whatever is pressed, the book and its file change just as the model says" (seed: u64) {
  set_time_limit(120s)
  compare_run_with_model(seed, gestures)
}

test "the waiting list changes just as the model says, and its verdicts are never stale" (
  seed: u64,
) {
  set_time_limit(120s)
  compare_run_with_model(seed, waiting_gestures)
}

test "i asks just when the model would check the guest in early, and y does that" (seed: u64) {
  set_time_limit(120s)
  var rng = random.new(seed)
  var desk = Desk(random_book(edit rng, 16))
  desk.today = march.day(rng.below(10) - 4)
  _ = desk.press("")
  for index in 0..desk.app.book.stays.size {
    before = contents_of(desk.app.book)
    chosen = before.stays[index]
    if chosen.visit.arrival <= desk.today { continue }
    desk.app.cursor.room = chosen.room
    desk.app.cursor.go_to(chosen.visit.arrival + rng.below(chosen.visit.nights()))

    var wanted = copy before
    wanted.check_in_early(index, desk.today)
    expect desk.press("i").contains(" early?") == (wanted != before)
    expect contents_of(desk.app.book) == before
    _ = desk.press("y")
    expect contents_of(desk.app.book) == wanted and under_cursor(desk.app) == index
    expect (desk.app.cursor.night == desk.today) == (wanted != before)
  }
}
