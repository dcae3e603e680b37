// The guests that several subjects' tests have in common.
import ../fixtures { amal_and_cy, atlas, checked_in, frail, january, jasmine, march, solo }
import ../rooms { room_count }
import ../stays { Inquiry, Stay }
import ./desks { Desk, ask, january_desk, right, up }

// In the sample, it gets Saffron once Rossi has moved to Atlas.
pub const visser_inquiry = march.inquiry("Visser", 4, 10)

pub fn amal() -> Stay { january.stay("Amal", jasmine, 10, 14) }

pub fn early_amal() -> Stay { checked_in(january.stay("Amal", jasmine, 8, 14)) }

pub const about_amal = "Check in Amal (10 Jan – 14 Jan) today, 2 nights early?"

// Amal and Cy keep out both of these.
pub const bo_inquiry = january.inquiry("Bo", 11, 15, frail)
pub const ed_inquiry = january.inquiry("Ed", 12, 14, frail)

pub const offers_for_bo: List<Text> = [
  "1. Earlier: Fri 8 Jan 2027 – Tue 12 Jan 2027 in Olive, no moves",
  "2. Later: Thu 14 Jan 2027 – Mon 18 Jan 2027 in Jasmine, no moves",
  "3. Shorter: Mon 11 Jan 2027 – Tue 12 Jan 2027 in Olive, no moves",
  "Amal (10 Jan – 14 Jan) in Jasmine",
]

pub fn bo_and_ed() -> List<Inquiry> { [bo_inquiry, ed_inquiry] }

pub const bo_entry = "Bo, Mon 11 Jan 2027 – Fri 15 Jan 2027"
pub const ed_entry = "Ed, Tue 12 Jan 2027 – Thu 14 Jan 2027"

// Bo and then Ed have been refused, and are waiting.
pub fn waiting_desk() -> Desk {
  var desk = january_desk(amal_and_cy(), atlas)
  expect desk.press(ask(bo_inquiry) + "w").contains("Bo is on the waiting list.")
  expect desk.press(ask(ed_inquiry)).contains("3. Shorter: none")
  expect desk.press("w").contains("new inquiry")
  desk
}

pub fn release_amal() -> Text { "t{up.repeat(atlas)}{right}{right}p" }

// Every room changes hands on 1 March, which makes a list that's longer than the screen.
pub fn changeovers() -> List<Stay> {
  List.filled_by(room_count, room => march.stay("Out{room}", room, 0, 1, solo))
    + List.filled_by(room_count, room => march.stay("In{room}", room, 1, 2, solo))
}
