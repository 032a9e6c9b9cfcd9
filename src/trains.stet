// The trains and their timetables.
import calls { Edit, Seen }
import unicode
import server/backend { Staff, Tx, User }
import ../share/arrival { StopKey }
import ../share/timetable { Timetable }
import ../share/wording
import ./access
import ./state { SavedTrain, Stamp, State }

pub data Train { key id: Text, timetable: Timetable }

pub fn timetable_of(db: State, id: Str) -> Timetable {
  db.trains.get(id)?.timetable else fail calls.not_found("There's no such train.")
}

pub fn in_departure_order(db: State) -> List<Train> {
  trains = db.trains.all().map(row => Train { id: row.key(), timetable: row.value().timetable })
  trains.sorted_by(train => train.timetable.departs)
}

export query list(_user: User, db: State) -> List<Train> { in_departure_order(db) }

export query one(_user: User, db: State, id: Text) -> Train {
  Train { id, timetable: timetable_of(db, id) }
}

export mutation add(staff: Staff, edit db: State, edit tx: Tx, timetable: Timetable) -> Text {
  access.permit(staff.role, :keep_log)
  id = tx.new_id()
  check_timetable(db, id, timetable)
  db.trains.insert(id, SavedTrain { timetable, set: Stamp(tx) })
  id
}

export mutation update(
  staff: Staff,
  edit db: State,
  edit tx: Tx,
  id: Text,
  change: Edit<Timetable>,
) -> Timetable {
  access.permit(staff.role, :keep_log)
  edited = change.over(timetable_of(db, id))
  check_timetable(db, id, edited)
  for (_, day, station) in stops_in_use(db, id) {
    if edited.runs_on(day) and edited.calls_at(station) { continue }
    fail calls.invalid(
      "The timetable has to keep {station} on {wording.full_day(day)}, which has a logged time or a claim."
    )
  }

  db.trains.put(id, SavedTrain { timetable: edited, set: Stamp(tx) })
  edited
}

export mutation remove(staff: Staff, edit db: State, seen: Seen<Train>) {
  access.permit(staff.role, :keep_log)
  id = seen.value.id
  saved = db.trains.get(id) else return
  seen.check_unchanged(Train { id, timetable: saved.timetable })
  if has_claims(db, id) or db.arrivals.count_under(id) > 0 {
    fail calls.invalid("This train has logged times or claims. Give it a last day instead.")
  }

  db.trains.remove(id)
}

fn has_claims(db: State, train_id: Str) -> Bool {
  claim result or every id: Text { db.saved_claim(id)?.journey.stop.train_id != train_id }

  not db.claims.all_by(it => it.stop).under(train_id).keys().is_empty()
}

fn stops_in_use(db: State, id: Str) -> List<StopKey> {
  claimed = db.claims.all_by(it => it.stop).under(id).map(row => row.walk_key())
  db.arrivals.all().under(id).keys() + claimed
}

fn check_timetable(db: State, id: Str, wanted: Timetable) {
  if not wanted.runs_on(wanted.first_day) {
    fail calls.invalid("The last day can't be before the first.")
  }

  check_stops(wanted)
  if in_departure_order(db).any(other => other.id != id and clash(other.timetable, wanted)) {
    fail calls.invalid(
      "Another train {wanted.number} runs on some of those days. Give it a last day first."
    )
  }
}

fn check_stops(wanted: Timetable) {
  var stations = Set.of([unicode.name_key(wanted.origin)])
  for stop in wanted.stops {
    name = unicode.name_key(stop.station)
    if stations.has(name) { fail calls.invalid("{stop.station} is listed twice.") }
    if stop.due == wanted.departs {
      fail calls.invalid("The train can't be due at {stop.station} in the minute that it leaves.")
    }

    stations.add(name)
  }
}

// One train with two logs could give two passengers different answers.
fn clash(first: Timetable, second: Timetable) -> Bool {
  unicode.name_key(first.number) == unicode.name_key(second.number)
    and (first.runs_on(second.first_day) or second.runs_on(first.first_day))
}
