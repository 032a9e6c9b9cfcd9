// How amounts, days and delays are written, on the page and in the server's messages.
import time { Date }

const weekdays: [Str; 7] = ["Mon", "Tue", "Wed", "Thu", "Fri", "Sat", "Sun"]

pub fn shillings(amount: Int) -> Text { "KSh {amount.with_commas()}" }

pub fn short_day(day: Date) -> Text {
  "{weekdays[day.weekday() - 1]} {day.day} {time.month_names[day.month - 1].first_bytes(3)}"
}

pub fn full_day(day: Date) -> Text { "{short_day(day)} {day.year}" }

pub fn clock(shown: time.TimeOfDay) -> Text {
  "{shown.hour.zero_pad(2)}:{shown.minute.zero_pad(2)}"
}

pub fn duration(minutes: Int) -> Text {
  if minutes < 60 { return "{minutes} min" }
  if minutes % 60 == 0 { "{minutes / 60} h" } else { "{minutes / 60} h {minutes % 60} min" }
}

expect shillings(12_000) == "KSh 12,000"
expect full_day(Date { year: 2027, month: 2, day: 28 }) == "Sun 28 Feb 2027"
expect [59, 60, 85].map(duration) == ["59 min", "1 h", "1 h 25 min"]
