// When a train was due at a stop, and when it got there.
import time { Date }
import ./rail_time { RailTime }

// One stop of one day's train. `day` is when the train left, even if it got here after midnight.
pub data TrainStop { train_id: Text, day: Date, station: Text }

pub type StopKey = (Text, Date, Text)

pub fn TrainStop.key(self) -> StopKey { (@train_id, @day, @station) }

pub data Times { scheduled: RailTime, actual: RailTime }

// In minutes. It's negative if the train was early.
pub fn Times.delay(self) -> Int { rail_time.minutes_between(@scheduled, @actual) }
