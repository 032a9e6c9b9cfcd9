pub fn date(text: Str) -> Date { Date.parse(text) else panic("that isn't a date") }

pub fn hhmm(text: Str) -> ClockTime { time.TimeOfDay.parse(text) else panic("that isn't a time") }

// Reads a time such as "2027-02-27 23:40".
pub fn when(text: Str) -> RailTime { RailTime { day: date(text[..10]), clock: hhmm(text[11..]) } }

fn delay(scheduled: Str, actual: Str) -> Int { minutes_between(when(scheduled), when(actual)) }

test "a delay is measured across midnight, and the end of a month or a year" {
  expect delay("2027-02-27 14:00", "2027-02-27 14:45") == 45
  expect delay("2027-02-27 23:40", "2027-02-28 01:05") == 85
  expect delay("2027-02-28 23:59", "2027-03-01 00:00") == 1
  expect delay("2028-02-28 23:59", "2028-03-01 00:00") == 1_441
  expect delay("2026-12-31 23:30", "2027-01-01 00:10") == 40
  expect delay("2027-02-28 00:05", "2027-02-27 23:58") == -7
}

test "a clock reading is put on the day that makes sense" {
  expect likely_arrival(when("2027-02-27 23:40"), hhmm("01:05")) == when("2027-02-28 01:05")
  expect likely_arrival(when("2027-02-28 00:05"), hhmm("23:58")) == when("2027-02-27 23:58")
  expect likely_arrival(when("2027-02-27 14:00"), hhmm("12:00")) == when("2027-02-27 12:00")
  expect likely_arrival(when("2027-02-27 14:00"), hhmm("11:59")) == when("2027-02-28 11:59")
}

test "a corrected clock is put on the nearest day, or the earlier on a tie" {
  expect nearest(when("2027-02-28 00:20"), hhmm("23:55")) == when("2027-02-27 23:55")
  expect nearest(when("2027-02-28 00:20"), hhmm("12:19")) == when("2027-02-28 12:19")
  expect nearest(when("2027-02-28 00:20"), hhmm("12:20")) == when("2027-02-27 12:20")
  expect nearest(when("2027-02-27 23:55"), hhmm("11:55")) == when("2027-02-27 11:55")
}

test "the railway's day begins at 21:00 UTC" {
  midnight = date("2027-02-27").at(hhmm("21:00"))
  expect at(midnight - 1s) == when("2027-02-27 23:59") and at(midnight) == when("2027-02-28 00:00")
}

test "a delay is the time that really passed" (start: u32, minutes: i16) {
  scheduled = Moment.from_seconds(start)
  actual = scheduled + 1m * Int(minutes)
  expect minutes_between(at(scheduled), at(actual)) == minutes
}

test "any arrival from 2 hours early to 22 hours late is found from its clock" (start: u32) {
  scheduled = Moment.from_seconds(start)
  for minutes in -120..1_320 {
    actual = at(scheduled + 1m * minutes)
    expect likely_arrival(at(scheduled), actual.clock) == actual
  }
}
