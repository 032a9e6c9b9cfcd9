// The one log of train times, from which every claim is answered.
import calls { Edit }
import fields
import time { Date }
import server/backend { Now, Staff, Tx, User }
import ../share/arrival { Times, TrainStop }
import ../share/rail_time { Day, RailTime }
import ../share/timetable { Timetable }
import ../share/wording
import ./access
import ./account
import ./state { Arrival, LogEntry, Stamp, State }
import ./trains

pub type Reason = state.Reason

// `times` is none until the arrival is logged, and `percent` also until the day has rates.
pub data RunStop {
  key station: Text,
  scheduled: RailTime,
  times: Times?,
  percent: Int?,
  is_corrected: Bool,
}

pub RunStop is fields.Fields

// One train on one day, with that day's timetable.
pub data Run { train_id: Text, timetable: Timetable, day: Date, stops: List<RunStop> }

pub fn run_of(db: State, train_id: Str, train: Timetable, day: Date) -> Run {
  scale = state.scale_on(db.rates, day)
  stops = train.stops_in_order().map(stop => {
    logged = db.arrivals.get((train_id, day, stop.station))
    times = logged?.latest.times
    RunStop {
      station: stop.station,
      scheduled: times?.scheduled else train.due_at(stop, day),
      times,
      percent: if times is some(known) { scale?.percent_for(known.delay()) } else { none },
      is_corrected: logged is some(arrival) and not arrival.earlier.is_empty(),
    }
  })

  Run { train_id, timetable: train, day, stops }
}

pub data DayOfRuns { day: Date, runs: List<Run> }

// The day is today, unless another is chosen.
export query runs_on(_user: User, db: State, now: Now, chosen: Day?) -> DayOfRuns {
  day: Date = chosen else rail_time.today(now)
  running = trains.all(db).filter(train => train.service.initial.runs_on(day))
  runs = running.map(train => run_of(db, train.id, train.service.on(day), day))
  DayOfRuns { day, runs: runs.sorted_by(it => it.timetable.departs) }
}

export query run(_user: User, db: State, train_id: Text, day: Day) -> Run {
  run_of(db, train_id, running_train(db, train_id, day), day)
}

pub data Correction {
  station: Text,
  before: Times,
  after: Times,
  reason: Text,
  by: Text,
  at: Moment,
}

// The latest comes first. A reason may name a passenger, so these are only for staff.
export query corrections(staff: Staff, db: State, train_id: Text, day: Day) -> List<Correction> {
  access.permit(staff.role, :see_claims)
  var found = List<Correction>()
  for row in db.arrivals.all().under((train_id, day)) {
    entries = row.value().entries()
    for i in 1..entries.size {
      LogEntry { times, reason, logged } = entries[i]
      found.push(Correction {
        station: row.key().2,
        before: entries[i - 1].times,
        after: times,
        reason: reason else "",
        by: account.name_of(db, logged.user_id),
        at: logged.at,
      })
    }
  }

  found.sorted_by(correction => correction.at).reversed()
}

// `is_typed` says that the scheduled time is the controller's own, and not one from the timetable.
export mutation record(
  staff: Staff,
  edit db: State,
  edit tx: Tx,
  stop: TrainStop,
  times: Times,
  is_typed: Bool = false,
) {
  // No arrival is logged against a time that has been replaced, unless the controller typed it.
  claim if succeeds { db.arrivals.row(stop.key())?.latest.times == times }
  claim if succeeds and not is_typed {
    db.trains.row(stop.train_id) is some(saved)
      and saved.service().on(stop.day).due_at_station(stop.station, stop.day) == times.scheduled
  }

  access.permit(staff.role, :keep_log)
  train = train_calling_at(db, stop)
  if db.arrivals.has(stop.key()) {
    fail calls.invalid(
      "Someone has already logged {stop.station}. Correct their time if it's wrong."
    )
  }

  planned = planned_at(train, stop)
  if not is_typed and times.scheduled != planned { fail stop.retimed_refusal(planned) }
  check_times(train, stop, times, tx.now)
  check_scheduled_day(times.scheduled, planned)
  db.arrivals.insert(stop.key(), Arrival { latest: LogEntry { times, logged: Stamp(tx) } })
}

export mutation correct(
  staff: Staff,
  edit db: State,
  edit tx: Tx,
  stop: TrainStop,
  change: Edit<Times>,
  reason: Reason,
) -> Times {
  access.permit(staff.role, :keep_log)
  saved = db.arrivals.get(stop.key()) else fail calls.not_found("That arrival hasn't been logged.")
  times = change.over(saved.latest.times)
  if times == saved.latest.times {
    fail calls.invalid("Those are the times that the log already has.")
  }

  train = trains.timetable_on(db, stop.train_id, stop.day)
  check_times(train, stop, times, tx.now)

  // A logged arrival keeps its scheduled time, even if the timetable has since moved past it.
  if times.scheduled != saved.latest.times.scheduled {
    check_scheduled_day(times.scheduled, planned_at(train, stop))
  }

  latest = LogEntry { times, reason, logged: Stamp(tx) }
  db.arrivals.put(stop.key(), Arrival { latest, earlier: saved.entries() })
  times
}

fn running_train(db: State, train_id: Str, day: Date) -> Timetable {
  train = trains.timetable_on(db, train_id, day)
  if not train.runs_on(day) {
    fail calls.invalid("{train.title()} doesn't run on {wording.full_day(day)}.")
  }

  train
}

// Fails unless the train runs on that day, and stops at that station.
pub fn train_calling_at(db: State, stop: TrainStop) -> Timetable {
  train = running_train(db, stop.train_id, stop.day)
  if not train.calls_at(stop.station) {
    fail calls.invalid("{train.title()} doesn't stop at that station.")
  }

  train
}

fn planned_at(train: Timetable, stop: TrainStop) -> RailTime {
  train.due_at_station(stop.station, stop.day)
    else panic("a timetable has every stop that's logged")
}

fn check_times(train: Timetable, stop: TrainStop, times: Times, now: Moment) {
  if time.days_between(stop.day, times.scheduled.day) is not 0..=1 {
    fail calls.invalid(
      "The scheduled arrival has to be on the day that the train left, or the next."
    )
  }

  if times.actual.is_after(rail_time.at(now)) {
    fail calls.invalid(
      "{wording.day_and_clock(times.actual)} hasn't come yet. Log an arrival once it has happened."
    )
  }

  if times.objection(train, stop) is some(reason) { fail calls.invalid(reason) }
}

// A time after midnight that's given the day before's date would add a whole day to the delay. One
// day's schedule can differ from the timetable, so it's only refused if the next day fits as well.
fn check_scheduled_day(scheduled: RailTime, planned: RailTime) {
  minutes_early = rail_time.minutes_between(scheduled, planned)
  if minutes_early >= 12 * 60 {
    fail calls.invalid(
      "That's due {wording.duration(minutes_early)} before the timetable's time. If it was due after midnight, use the next day's date."
    )
  }
}
