// Times as the railway's clocks show them. Kenya is three hours ahead of UTC all year, so no local
// time is ever skipped or repeated, and none depends on the reader's device.
import time { Date }

const ahead_of_utc = 3h
const minutes_per_day = 1_440
pub const most_minutes_early = 120

pub type ClockTime = time.TimeOfDay where it.second == 0 and it.ms == 0, "Enter hours and minutes."

// This keeps a slip such as the year 27 out of the log.
pub type Day = Date where 2000 <= it.year <= 2999, "Enter a year from 2000 on."

pub data RailTime { day: Date, clock: ClockTime }

// Claims count time in minutes from the start of 1970 in Kenya, so midnight is nothing special.
pub spec fn RailTime.minute_number(self) -> Int {
  (time.epoch_day(@day) * 24 + @clock.hour) * 60 + @clock.minute
}

// The calendar stops at the years 0 and 9999, so claims keep clear of those. Every `Day` does.
pub spec fn is_in_range(day: Date) -> Bool { 1970 <= day.year < 9999 }

pub fn at(moment: Moment) -> RailTime {
  // It's the minute that Kenya's clocks show, three hours ahead of UTC.
  claim if is_in_range(time.date(moment)) {
    result.minute_number() == moment.micros() / 60_000_000 + 3 * 60
  }

  local = moment + ahead_of_utc
  clock = time.TimeOfDay { ..time.time_of_day(local), second: 0, ms: 0 }
  RailTime { day: time.date(local), clock }
}

pub fn today(now: Moment) -> Date { at(now).day }

pub fn minutes_between(earlier: RailTime, later: RailTime) -> Int {
  claim result == later.minute_number() - earlier.minute_number()

  // This spells out the same day and the next, in terms of what the clocks show.
  spec days = later.day.day_number() - earlier.day.day_number()
  spec from = earlier.clock
  spec to = later.clock
  claim if days == 0 {
    result == (to.hour - from.hour) * 60 + to.minute - from.minute
  }

  claim if days == 1 {
    result == (24 - from.hour) * 60 - from.minute + to.hour * 60 + to.minute
  }

  // A time on a later day is never taken for an earlier one, whatever the clocks show.
  claim if days > 0 { result > 0 }
  claim if days < 0 { result < 0 }

  (later.day.day_number() - earlier.day.day_number()) * minutes_per_day
    + since_midnight(later.clock)
    - since_midnight(earlier.clock)
}

pub fn RailTime.is_after(self, other: RailTime) -> Bool { minutes_between(other, self) > 0 }

fn since_midnight(clock: ClockTime) -> Int { clock.hour * 60 + clock.minute }

// How long it takes for a clock that shows `from` to next show `to`.
pub fn minutes_until(from: ClockTime, to: ClockTime) -> Int {
  (since_midnight(to) - since_midnight(from)).floor_mod(minutes_per_day)
}

// The first time that the clocks show `clock`, from this time on.
pub fn RailTime.next(self, clock: ClockTime) -> RailTime {
  claim result.clock == clock
  claim if @day.year < 9999 { 0 <= result.minute_number() - @minute_number() < 24 * 60 }

  day = if clock < @clock { day_after(@day) } else { @day }
  RailTime { day, clock }
}

// A controller reads an arrival off a clock, and this finds its day. Trains run very late far more
// often than very early, so it's taken to be from 2 hours early to 22 hours late.
pub fn likely_arrival(scheduled: RailTime, clock: ClockTime) -> RailTime {
  claim result.clock == clock
  claim if is_in_range(scheduled.day) {
    -2 * 60 <= result.minute_number() - scheduled.minute_number() < 22 * 60
  }

  scheduled.plus(-1m * most_minutes_early).next(clock)
}

// When a clock that's corrected from `logged` most likely showed `clock`. It's the nearest such
// time, or the earlier on a tie.
pub fn nearest(logged: RailTime, clock: ClockTime) -> RailTime {
  claim result.clock == clock
  claim if is_in_range(logged.day) {
    -12 * 60 <= result.minute_number() - logged.minute_number() < 12 * 60
  }

  logged.plus(-12h).next(clock)
}

// The clock alone is enough for a train that's from 2 hours early to under 22 hours late.
pub proof fn a_real_arrival_is_found_from_its_clock(scheduled: RailTime, actual: RailTime) {
  require is_in_range(scheduled.day), -2 * 60 <= minutes_between(scheduled, actual) < 22 * 60
  claim likely_arrival(scheduled, actual.clock) == actual
}

pub fn RailTime.plus(self, length: Duration) -> RailTime {
  at(@day.at(@clock) - ahead_of_utc + length)
}

pub fn day_after(day: Date) -> Date { time.date(day.start_of_day() + 24h) }
pub fn day_before(day: Date) -> Date { time.date(day.start_of_day() - 24h) }
