// A train's timetable over its whole life. Its number, name and days are the same throughout, and
// its times can change from a day on.
import time { Date }
import ./rail_time { Day }
import ./timetable { Schedule, Timetable }

pub data Retiming { key from: Day, schedule: Schedule }

// `initial` has the times until the first retiming, so ask `on` for any day's. The earliest
// retiming comes first.
pub data Service { initial: Timetable, retimings: List<Retiming> = [] }

// The timetable of the train that leaves on `day`.
pub fn Service.on(self, day: Date) -> Timetable { @initial.keeping(@schedule_on(day)) }

fn Service.schedule_on(self, day: Date) -> Schedule {
  @retimings.last_where(it => it.from <= day)?.schedule else @initial.schedule()
}

// The times that it runs to on `day`, or on its nearest day, and the changes that come after those.
pub fn Service.since(self, day: Date) -> Service {
  nearest = @initial.nearest_day(day)
  coming = @retimings.filter(it => it.from > nearest and @initial.runs_on(it.from))
  Service { initial: @on(nearest), retimings: coming }
}

// Takes its number, name and days from `edited`, and calls off the changes after its last day.
pub fn Service.relabelled(self, edited: Timetable) -> Service {
  claim every day: Date {
    if edited.runs_on(day) {
      result.on(day) == edited.keeping(@on(min(day, @initial.last_day else day)).schedule())
    }
  }

  // A train that an earlier release saved may still have a change after its old last day.
  retimings =
    @retimings.filter(it => not edited.ends_before(it.from) and not @initial.ends_before(it.from))
  Service { initial: edited.keeping(@initial.schedule()), retimings }
}

pub fn Service.retimed(self, from: Day, schedule: Schedule) -> Service {
  // A train that leaves before that day keeps all that it had, and every later one gets these.
  claim every day: Date {
    if day < from and @initial.runs_on(day) { result.on(day) == @on(day) }
  }

  claim every day: Date {
    if day >= from { result.on(day) == @initial.keeping(schedule) }
  }

  // No train ran to the old times, so they mustn't come back if the first day is moved earlier.
  if from <= @initial.first_day { return Service { initial: @initial.keeping(schedule) } }

  var kept = Service { ..self, retimings: @retimings.filter(it => it.from < from) }
  if kept.schedule_on(from) != schedule { kept.retimings.push(Retiming { from, schedule }) }
  kept
}
