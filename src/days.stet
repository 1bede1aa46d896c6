// Calendar days. They're held as numbers, so that the rules can compare them and count through
// them.
import time

pub type Day = time.DayNumber

pub const earliest: Day = time.Date { year: 0, month: 1, day: 1 }.day_number()

// Reads a date such as 2027-01-10.
pub fn parse(text: Str) -> Day? { (try time.Date.parse(text)).day_number() }

pub fn shown(day: Day) -> Text { "{time.Date.from_day_number(day)}" }

pub fn shown_range(first: Day, last: Day) -> Text {
  if first == last { shown(first) } else { "{shown(first)} to {shown(last)}" }
}
