// These tests break each rule in `State.rules` on purpose. The mutations never do, so nothing else
// would notice if a rule were weakened or removed. The same works for a rule that you add.

import ../share/rail_time { date }
import ../share/refunds { usual_scale }
import ../share/timetable { night_train }
import ./railway { saturday, voi_times }

const stamp = Stamp { user_id: "someone", at: Moment.epoch() }

const voi: StopKey = ("night", saturday, "Voi")
const nairobi: StopKey = ("night", saturday, "Nairobi")

const voi_claim = Claim {
  journey: Journey {
    ticket: "KR1001",
    stop: TrainStop { train_id: "night", day: saturday, station: "Voi" },
    fare: 700,
  },
  made_at: Moment.epoch(),
}

fn entry_at(actual: Str) -> LogEntry { LogEntry { times: voi_times(actual), logged: stamp } }

// The night train was 85 minutes late at Voi, which earns half of the fare. Amina has claimed for
// it.
fn sample_state() -> State {
  var db = State {}
  db.rates.insert(date("2027-01-01"), SavedRates { scale: usual_scale(), set: stamp })
  db.trains.insert("night", SavedTrain { timetable: night_train(), set: stamp })
  db.arrivals.insert(voi, Arrival { latest: entry_at("2027-02-28 01:05") })
  db.claims.insert("first", Private("amina", voi_claim))
  db
}

// Returns whether the rules let `user_id` make this edit to the sample.
fn is_allowed(user_id: Str, role: Int = 0, make_edit: fn(edit State)) -> Bool {
  is_allowed_from(sample_state(), user_id, role, make_edit)
}

fn is_allowed_from(before: State, user_id: Str, role: Int, make_edit: fn(edit State)) -> Bool {
  var after = copy before, tx = saved_state.fake_tx(user_id, Moment.epoch(), role)
  make_edit(edit after)
  saved_state.run_rules(before, after, edit tx)
  tx.broken_rule is none  // It's an Error, whose text() is the rule's message, or else its name.
}

test "only an admin can set someone else's name" {
  expect is_allowed("ann", current => current.names.put("ann", "Ann"))
  expect not is_allowed("bo", current => current.names.put("ann", "Ann"))
  expect is_allowed("bo", Role.admin.rank(), current => current.names.put("ann", "Ann"))
}

test "only a controller changes timetables, times and rates" (role: Role) {
  may = role is :controller | :admin
  rates = SavedRates { scale: usual_scale(), set: stamp }
  expect is_allowed("bo", role.rank(), db => db.rates.put(date("2027-02-01"), rates)) == may
  train = SavedTrain { timetable: night_train(), set: stamp }
  expect is_allowed("bo", role.rank(), db => db.trains.put("new", train)) == may
  arrival = Arrival { latest: entry_at("2027-02-28 04:00") }
  expect is_allowed("bo", role.rank(), db => db.arrivals.put(nairobi, arrival)) == may
}

test "a corrected time stays in the log, with who corrected it and why" {
  (rank, first) = (Role.controller.rank(), entry_at("2027-02-28 01:05"))
  latest = LogEntry { ..entry_at("2027-02-28 02:00"), reason: "Misheard" }
  kept = Arrival { latest, earlier: [first] }
  expect is_allowed("someone", rank, db => db.arrivals.put(voi, kept))
  expect not is_allowed("another", rank, db => db.arrivals.put(voi, kept))
  expect not is_allowed("someone", rank, db => db.arrivals.put(voi, Arrival { latest }))
  expect not is_allowed("someone", rank, db => db.arrivals.remove(voi))
  unexplained = Arrival { ..kept, latest: entry_at("2027-02-28 02:00") }
  expect not is_allowed("someone", rank, db => db.arrivals.put(voi, unexplained))
}

fn set_status(edit db: State, status: Status) {
  db.claims.put("first", Private("amina", Claim { ..voi_claim, status }))
}

test "only its passenger makes or withdraws a claim" {
  expect is_allowed("bo", db => db.claims.put("second", Private("bo", voi_claim)))
  expect not is_allowed("bo", db => db.claims.put("second", Private("amina", voi_claim)))
  expect is_allowed("amina", db => set_status(edit db, :withdrawn))
  expect not is_allowed("bo", Role.admin.rank(), db => set_status(edit db, :withdrawn))
}

test "a claim never changes, and a closed one stays closed" {
  dearer = Claim { ..voi_claim, journey: Journey { ..voi_claim.journey, fare: 7_000 } }
  expect not is_allowed("amina", db => db.claims.put("first", Private("amina", dearer)))
  expect not is_allowed("bo", db => db.claims.put("first", Private("bo", voi_claim)))
  expect not is_allowed("amina", db => db.claims.remove("first"))

  var closed = sample_state()
  set_status(edit closed, :withdrawn)
  expect not is_allowed_from(closed, "amina", 0, db => set_status(edit db, :open))
}
