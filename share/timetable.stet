// A train's daily timetable.
import time { Date }
import unicode
import ./rail_time { ClockTime, Day, RailTime }
import ./wording

pub const max_stops = 50

pub type TrainNumber = Text
  where not it.is_blank() and it.char_count() <= 8, "Enter a number of up to 8 characters."

pub type TrainName = Text
  where not it.is_blank() and it.char_count() <= 40, "Enter a name of up to 40 characters."

pub type Station = Text
  where not it.is_blank() and it.char_count() <= 40, "Enter a station of up to 40 characters."

// A stop is known by its station. `row` only tells a form's rows apart.
pub data Stop { key row: Int, station: Station, due: ClockTime }

pub data Timetable {
  number: TrainNumber,
  name: TrainName,
  origin: Station,
  departs: ClockTime,
  stops: List<Stop>,
  first_day: Day,
  last_day: Day? = none,
} where 1 <= stops.size <= max_stops, "Give the train from 1 to 50 stops."

// The part of a timetable that can change from a day on.
pub data Schedule { origin: Station, departs: ClockTime, stops: List<Stop> }
  where 1 <= stops.size <= max_stops

pub fn Timetable.schedule(self) -> Schedule {
  Schedule { origin: @origin, departs: @departs, stops: @stops }
}

pub fn Timetable.with_schedule(self, schedule: Schedule) -> Timetable {
  Timetable { ..self, origin: schedule.origin, departs: schedule.departs, stops: schedule.stops }
}

pub fn Timetable.runs_on(self, day: Date) -> Bool {
  @first_day <= day and day <= (@last_day else day)
}

pub fn Timetable.ends_before(self, day: Date) -> Bool { @last_day_if_before(day) is not none }

pub fn Timetable.last_day_if_before(self, day: Date) -> Day? {
  if @last_day is some(last) and last < day { last } else { none }
}

// Of the days on which it runs, the nearest to `day`.
pub fn Timetable.nearest_day(self, day: Date) -> Date {
  if day < @first_day { return @first_day }
  @last_day_if_before(day) else day
}

pub fn Timetable.departure(self, day: Date) -> RailTime { RailTime { day, clock: @departs } }

// A journey takes under a day, so a stop whose clock is before the departure's is on the next day.
pub fn Timetable.due_at(self, stop: Stop, day: Date) -> RailTime {
  // A train is never due before it has left, or a day or more after.
  spec left = RailTime { day, clock: @departs }
  claim result.clock == stop.due
  claim if rail_time.is_in_range(day) {
    0 <= result.minute_number() - left.minute_number() < 24 * 60
  }

  @departure(day).next(stop.due)
}

// Returns none if it doesn't stop there.
pub fn Timetable.due_at_station(self, station: Str, day: Date) -> RailTime? {
  @due_at(try @stops.first_where(stop => stop.station == station), day)
}

pub fn Timetable.stops_in_order(self) -> List<Stop> {
  @stops.sorted_by(stop => rail_time.minutes_until(@departs, stop.due))
}

pub fn Timetable.calls_at(self, station: Str) -> Bool {
  @stops.any(stop => stop.station == station)
}

// Finds a stop whatever its case.
pub fn Timetable.stop_named(self, station: Str) -> Stop? {
  wanted = unicode.name_key(station)
  @stops.first_where(stop => unicode.name_key(stop.station) == wanted)
}

pub fn Timetable.title(self) -> Text { "{@number} {@name}" }

pub fn Timetable.route(self) -> Text {
  stops = @stops_in_order()
  "{wording.clock(@departs)} {@origin} to {stops[stops.size - 1].station}"
}
