// Days, as both the server's refusals and the page write them.
import time { Date }
import zone

pub fn short(day: Date) -> Text { zone.format("%a %-d %b", day.start_of_day()) }

// The calendar ends in the year 9999, and so does this.
pub fn plus(day: Date, count: Int) -> Date { day.plus_days(count) else day }
