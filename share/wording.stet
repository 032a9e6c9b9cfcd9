// How amounts, days and delays are written, on the page and in the server's messages.
import time { Date }
import ./rail_time { RailTime }

const weekdays: [Str; 7] = ["Mon", "Tue", "Wed", "Thu", "Fri", "Sat", "Sun"]

pub fn shillings(amount: Int) -> Text { "KSh {amount.with_commas()}" }

pub fn short_day(day: Date) -> Text {
  "{weekdays[day.weekday() - 1]} {day.day} {time.month_names[day.month - 1].first_bytes(3)}"
}

pub fn full_day(day: Date) -> Text { "{short_day(day)} {day.year}" }

pub fn clock(shown: time.TimeOfDay) -> Text {
  "{shown.hour.zero_pad(2)}:{shown.minute.zero_pad(2)}"
}

pub fn day_and_clock(at: RailTime) -> Text { "{short_day(at.day)}, {clock(at.clock)}" }

pub fn moment(at: Moment) -> Text { day_and_clock(rail_time.at(at)) }

// A time on a journey that began on `day`.
pub fn clock_from(day: Date, at: RailTime) -> Text {
  match time.days_between(day, at.day) {
    0 => clock(at.clock)
    1 => "{clock(at.clock)} next day"
    else => day_and_clock(at)
  }
}

pub fn lateness(delay: Int) -> Text {
  if delay == 0 { return "On time" }
  if delay > 0 { "{duration(delay)} late" } else { "{duration(-delay)} early" }
}

pub fn duration(minutes: Int) -> Text {
  if minutes < 60 { return "{minutes} min" }
  if minutes % 60 == 0 { "{minutes / 60} h" } else { "{minutes / 60} h {minutes % 60} min" }
}

expect shillings(12_000) == "KSh 12,000"
expect full_day(Date { year: 2027, month: 2, day: 28 }) == "Sun 28 Feb 2027"
expect [59, 60, 85].map(duration) == ["59 min", "1 h", "1 h 25 min"]
expect [-3, 0, 1].map(lateness) == ["3 min early", "On time", "1 min late"]
