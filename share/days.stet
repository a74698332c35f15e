// Days, as both the server and the page count and write them.
import time { Date }
import zone

// How many days a pickup can be after today, and a return after its pickup.
pub const max_notice = 731
pub const max_loan = 30

pub fn short(day: Date) -> Text { zone.format("%a %-d %b", day.start_of_day()) }

pub fn with_year(day: Date) -> Text { "{short(day)} {day.year}" }

pub fn heading(day: Date) -> Text { zone.format("%a %-d", day.start_of_day()) }

pub fn span(first: Date, last: Date) -> Text {
  if first == last { short(first) } else { "{short(first)} to {short(last)}" }
}

// The calendar ends in the year 9999, and so does this.
pub fn plus(day: Date, count: Int) -> Date {
  // The rules and the code both call this, so only this claim would notice a slip in it.
  claim if 0 <= count <= 1000 and day.year < 9990 {
    result.day_number() == day.day_number() + count
  }

  day.plus_days(count) else day
}

// The grid starts on the nearest day that a pickup could be.
pub fn grid_start(asked: Date?, today: Date) -> Date {
  min(max(asked else today, today), plus(today, max_notice))
}

pub fn is_weekend(day: Date) -> Bool { day >= plus(day.monday(), 5) }
