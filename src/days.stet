// Calendar days. They're plain numbers, so that the rules can compare and subtract them.
import time

// Days since 1970. A night is known by the day on which it begins.
pub type Day = time.DayNumber

const weekday_names: [Str; 7] = ["Mon", "Tue", "Wed", "Thu", "Fri", "Sat", "Sun"]

pub fn date(day: Day) -> time.Date { time.Date.from_day_number(day) }

// Reads a date such as 2027-03-01.
pub fn parse(text: Str) -> Day? { (try time.Date.parse(text.trim())).day_number() }

pub fn weekday_name(day: Day) -> Str { weekday_names[date(day).weekday() - 1] }
pub fn month_name(day: Day) -> Str { time.month_names[date(day).month - 1].first_bytes(3) }

// Such as "1 Mar".
pub fn short(day: Day) -> Text { "{date(day).day} {month_name(day)}" }

// Such as "Mon 1 Mar 2027".
pub fn long(day: Day) -> Text { "{weekday_name(day)} {short(day)} {date(day).year}" }

test "a date is read and written" {
  expect parse(" 2027-03-01 ").map(long) == "Mon 1 Mar 2027"
  expect parse("2027-02-29") is none and parse("") is none
}
