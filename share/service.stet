// A train's timetable over its whole life. Its number, name and days are the same throughout, and
// its times can change from a day on.
import time { Date }
import ./rail_time { Day }
import ./timetable { Schedule, Timetable }

pub data Retiming { key from: Day, schedule: Schedule }

// `initial` has the times until the first retiming, so ask `on` for any day's. The earliest
// retiming comes first.
pub data Service { initial: Timetable, retimings: List<Retiming> = [] }

// The timetable of the train that leaves on `day`.
pub fn Service.on(self, day: Date) -> Timetable { @initial.with_schedule(@schedule_on(day)) }

fn Service.schedule_on(self, day: Date) -> Schedule {
  @retimings.last_where(it => it.from <= day)?.schedule else @initial.schedule()
}

// The times that it runs to on `day`, or on its nearest day, and the changes that come after those.
pub fn Service.since(self, day: Date) -> Service {
  coming = @retimings.filter(it => @is_coming(it, day))
  Service { initial: @on(@initial.nearest_day(day)), retimings: coming }
}

// Whether a change is still to come on `day`, or on the nearest day that the train runs.
pub fn Service.is_coming(self, retiming: Retiming, day: Date) -> Bool {
  retiming.from > @initial.nearest_day(day) and @initial.runs_on(retiming.from)
}

// What saving `edited` makes of it. The times in that apply from the day `from`, if there is one.
pub fn Service.after_edit(self, edited: Timetable, from: Day?) -> Service {
  // Each other day keeps its times, and one that's added at the end gets the old last day's.
  claim every day: Date {
    if edited.runs_on(day) and (from is none or from is some(first) and day < first) {
      result.on(day) == edited.with_schedule(@on(min(day, @initial.last_day else day)).schedule())
    }
  }

  undated = @without_changes_after_end_of(edited).with_name_and_days_of(edited)
  if from is some(day) { undated.retimed(day, edited.schedule()) } else { undated }
}

fn Service.without_changes_after_end_of(self, edited: Timetable) -> Service {
  // A train that an earlier release saved may still have a change after its old last day.
  retimings =
    @retimings.filter(it => not edited.ends_before(it.from) and not @initial.ends_before(it.from))
  Service { ..self, retimings }
}

// The name includes the train's number.
fn Service.with_name_and_days_of(self, edited: Timetable) -> Service {
  Service { ..self, initial: edited.with_schedule(@initial.schedule()) }
}

pub fn Service.retimed(self, from: Day, schedule: Schedule) -> Service {
  // A train that leaves before that day keeps all that it had, and every later one gets these.
  claim every day: Date {
    if day < from and @initial.runs_on(day) { result.on(day) == @on(day) }
  }

  claim every day: Date {
    if day >= from { result.on(day) == @initial.with_schedule(schedule) }
  }

  // No train ran to the old times, so they mustn't come back if the first day is moved earlier.
  if from <= @initial.first_day { return Service { initial: @initial.with_schedule(schedule) } }

  var kept = Service { ..self, retimings: @retimings.filter(it => it.from < from) }
  if kept.schedule_on(from) != schedule { kept.retimings.push(Retiming { from, schedule }) }
  kept
}
