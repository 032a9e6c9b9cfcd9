// When a train was due at a stop, and when it got there.
import calls { CallError }
import time { Date }
import ./rail_time { RailTime }
import ./timetable { Timetable }
import ./wording

const most_minutes_late = 72 * 60
pub const retimed_code = "retimed"

// One stop of one day's train. `day` is when the train left, even if it got here after midnight.
pub data TrainStop { train_id: Text, day: Date, station: Text }

pub type StopKey = (Text, Date, Text)

pub fn TrainStop.key(self) -> StopKey { (@train_id, @day, @station) }

// For a controller whose form has a time that the timetable has since replaced with `due`.
pub fn TrainStop.retimed_refusal(self, due: RailTime) -> CallError {
  calls.invalid(
    "Nothing was logged. The timetable has changed, and the train is now due at {@station} on {wording.day_and_clock(due)}. Press again to log it against that time."
  ).with_code(retimed_code)
}

pub data Times { scheduled: RailTime, actual: RailTime }

// In minutes. It's negative if the train was early.
pub fn Times.delay(self) -> Int { rail_time.minutes_between(@scheduled, @actual) }

// Why these times can't be true, or none if they can. `train` is the timetable for the stop's day.
pub fn Times.objection(self, train: Timetable, stop: TrainStop) -> Text? {
  spec delay = @actual.minute_number() - @scheduled.minute_number()
  spec had_left = @actual.minute_number() >= train.departure(stop.day).minute_number()
  spec is_one_off = train.due_at_station(stop.station, stop.day) != @scheduled
  claim (result is none) == (-2 * 60 <= delay <= 72 * 60 and (had_left or is_one_off))

  // This is what a train that's late past midnight looks like, if it's given the day before's date.
  if @delay() < -rail_time.most_minutes_early {
    return "That would be {wording.lateness(@delay())}. If it arrived after midnight, use the next day's date."
  }

  if @delay() > most_minutes_late {
    return "That would be {wording.lateness(@delay())}, and the log takes up to {wording.duration(most_minutes_late)}. Check the day."
  }

  departure = train.departure(stop.day)
  if departure.is_after(@actual) and train.due_at_station(stop.station, stop.day) == @scheduled {
    return "That's before the train left, at {wording.clock(departure.clock)}. If it was a day late, use the next day's date. If it ran early, change its scheduled time."
  }

  none
}
