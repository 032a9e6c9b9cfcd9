// The trains and their timetables.
import calls { Edit, Seen }
import time { Date }
import unicode
import server/backend { Staff, Tx, User }
import ../share/arrival { StopKey }
import ../share/rail_time { Day }
import ../share/service { Service }
import ../share/timetable { Timetable }
import ../share/wording
import ./access
import ./state { SavedTrain, Stamp, State }

pub data Train { key id: Text, service: Service }

const no_such_train = "There's no such train."

fn service_of(db: State, id: Str) -> Service {
  db.trains.get(id)?.service() else fail calls.not_found(no_such_train)
}

pub fn timetable_on(db: State, id: Str, day: Date) -> Timetable { service_of(db, id).on(day) }

// Lists ask this for every claim, so it doesn't copy the train's times.
pub fn title_of(db: State, id: Str) -> Text {
  db.trains.read(id, saved => saved.timetable.title()) else fail calls.not_found(no_such_train)
}

pub fn all(db: State) -> List<Train> {
  claim every train in result { db.trains.row(train.id) is not none }

  db.trains.all().map(row => Train { id: row.key(), service: row.value().service() })
}

export query list(_user: User, db: State) -> List<Train> { all(db) }

export query one(_user: User, db: State, id: Text) -> Train {
  Train { id, service: service_of(db, id) }
}

export mutation add(staff: Staff, edit db: State, edit tx: Tx, timetable: Timetable) -> Text {
  access.permit(staff.role, :keep_log)
  id = tx.new_id()
  check_timetable(db, id, timetable)
  db.trains.insert(id, SavedTrain { timetable, set: Stamp(tx) })
  id
}

// `change` edits the first timetable of the service since `shown_day`. The retimings are only there
// so that nobody replaces one that they haven't seen. With no `from`, every day keeps its times.
export mutation update(
  staff: Staff,
  edit db: State,
  edit tx: Tx,
  id: Text,
  shown_day: Date,
  change: Edit<Service>,
  from: Day?,
) -> Service {
  // Whatever was sent, an earlier journey is due when it was, and is worth what it was. A day
  // that's added at the end gets the times of the last train that ran, whatever was saved for after
  // that.
  claim if succeeds {
    (old db).trains.row(id) is some(was) and db.trains.row(id) is some(now) and every day: Date {
      if now.timetable.runs_on(day) and (from is none or from is some(first) and day < first) {
        now.service().on(day).schedule()
          == was.service().on(min(day, was.timetable.last_day else day)).schedule()
      }
    }
  }

  // No change is left waiting beyond the last day, where no screen would show it.
  claim if succeeds and db.trains.row(id) is some(now) and now.timetable.last_day is some(last) {
    every retiming in now.retimings { retiming.from <= last }
  }

  claim db.trains.differs_only_at((old db).trains, id)
  claim identical(db, State { ..old db, trains: db.trains })

  access.permit(staff.role, :keep_log)
  saved = service_of(db, id)
  shown = saved.since(shown_day)
  edited = change.over(shown).initial
  check_timetable(db, id, edited)
  check_from(shown.initial, edited, from)
  wanted = saved.after_edit(edited, from)
  check_stops_in_use(db, id, wanted)
  db.trains.put(id, SavedTrain {
    timetable: wanted.initial,
    retimings: wanted.retimings,
    set: Stamp(tx),
  })

  wanted.since(shown_day)
}

fn check_from(shown: Timetable, edited: Timetable, from: Day?) {
  if from is none and edited.schedule() != shown.schedule() {
    fail calls.invalid("Give the first day that these times apply to.", field: "from")
  }

  if from is some(day) and edited.last_day_if_before(day) is some(last) {
    fail calls.invalid(
      "No train would get these times, since the last leaves on {wording.full_day(last)}.",
      field: "from",
    )
  }
}

export mutation remove(staff: Staff, edit db: State, seen: Seen<Train>) {
  access.permit(staff.role, :keep_log)
  id = seen.value.id
  saved = db.trains.get(id) else return
  seen.check_unchanged(Train { id, service: saved.service() })
  if has_claims(db, id) or db.arrivals.count_under(id) > 0 {
    fail calls.invalid("This train has logged times or claims. Give it a last day instead.")
  }

  if db.sales.count_by(it => it.train, id) > 0 or db.replaced.count_by(it => it.train, id) > 0 {
    fail calls.invalid("This train has ticket sales. Give it a last day instead.")
  }

  db.trains.remove(id)
}

fn has_claims(db: State, train_id: Str) -> Bool {
  claim result or every id: Text { db.saved_claim(id)?.journey.stop.train_id != train_id }

  not db.claims.all_by(it => it.stop).under(train_id).keys().is_empty()
}

fn check_stops_in_use(db: State, id: Str, wanted: Service) {
  for (_, day, station) in stops_in_use(db, id) {
    if wanted.initial.runs_on(day) and wanted.on(day).calls_at(station) { continue }
    fail calls.invalid(
      "The timetable has to keep {station} on {wording.full_day(day)}, which has a logged time or a claim."
    )
  }
}

fn stops_in_use(db: State, id: Str) -> Set<StopKey> {
  claimed = db.claims.all_by(it => it.stop).under(id).map(row => row.walk_key())
  Set.of(db.arrivals.all().under(id).keys() + claimed)
}

fn check_timetable(db: State, id: Str, wanted: Timetable) {
  if not wanted.runs_on(wanted.first_day) {
    fail calls.invalid("The last day can't be before the first.")
  }

  check_stops(wanted)
  if all(db).any(other => other.id != id and clash(other.service.initial, wanted)) {
    fail calls.invalid(
      "Another train {wanted.number} runs on some of those days. Give it a last day first."
    )
  }
}

fn check_stops(wanted: Timetable) {
  var stations = Set.of([unicode.name_key(wanted.origin)])
  for stop in wanted.stops {
    name = unicode.name_key(stop.station)
    if stations.has(name) { fail calls.invalid("{stop.station} is listed twice.") }
    if stop.due == wanted.departs {
      fail calls.invalid("The train can't be due at {stop.station} in the minute that it leaves.")
    }

    stations.add(name)
  }
}

// One train with two logs could give two passengers different answers.
fn clash(first: Timetable, second: Timetable) -> Bool {
  unicode.name_key(first.number) == unicode.name_key(second.number)
    and (first.runs_on(second.first_day) or second.runs_on(first.first_day))
}
