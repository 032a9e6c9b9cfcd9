// These tests break each rule in `State.rules` on purpose. The mutations never do, so nothing else
// would notice if a rule were weakened or removed. The same works for a rule that you add.

import ../share/rail_time { date }
import ../share/refunds { usual_scale }
import ../share/timetable { night_train }
import ./railway { saturday, voi_times }

const stamp = Stamp { user_id: "someone", at: Moment.epoch() }

const voi: StopKey = ("night", saturday, "Voi")
const nairobi: StopKey = ("night", saturday, "Nairobi")

fn entry_at(actual: Str) -> LogEntry { LogEntry { times: voi_times(actual), logged: stamp } }

// The night train was 85 minutes late at Voi, which earns half of the fare.
fn sample_state() -> State {
  var db = State {}
  db.rates.insert(date("2027-01-01"), SavedRates { scale: usual_scale(), set: stamp })
  db.trains.insert("night", SavedTrain { timetable: night_train(), set: stamp })
  db.arrivals.insert(voi, Arrival { latest: entry_at("2027-02-28 01:05") })
  db
}

// Returns whether the rules let `user_id` make this edit.
fn is_allowed(user_id: Str, role: Int = 0, make_edit: fn(edit State)) -> Bool {
  before = sample_state()
  var after = copy before, tx = saved_state.fake_tx(user_id, Moment.epoch(), role)
  make_edit(edit after)
  saved_state.run_rules(before, after, edit tx)
  tx.broken_rule is none  // It's an Error, whose text() is the rule's message, or else its name.
}

test "only an admin can set someone else's name" {
  expect is_allowed("ann", current => current.names.put("ann", "Ann"))
  expect not is_allowed("bo", current => current.names.put("ann", "Ann"))
  expect is_allowed("bo", Role.admin.rank(), current => current.names.put("ann", "Ann"))
}

test "only a controller changes timetables, times and rates" (role: Role) {
  may = role is :controller | :admin
  rates = SavedRates { scale: usual_scale(), set: stamp }
  expect is_allowed("bo", role.rank(), db => db.rates.put(date("2027-02-01"), rates)) == may
  train = SavedTrain { timetable: night_train(), set: stamp }
  expect is_allowed("bo", role.rank(), db => db.trains.put("new", train)) == may
  arrival = Arrival { latest: entry_at("2027-02-28 04:00") }
  expect is_allowed("bo", role.rank(), db => db.arrivals.put(nairobi, arrival)) == may
}

test "a corrected time stays in the log, with who corrected it and why" {
  (rank, first) = (Role.controller.rank(), entry_at("2027-02-28 01:05"))
  latest = LogEntry { ..entry_at("2027-02-28 02:00"), reason: "Misheard" }
  kept = Arrival { latest, earlier: [first] }
  expect is_allowed("someone", rank, db => db.arrivals.put(voi, kept))
  expect not is_allowed("another", rank, db => db.arrivals.put(voi, kept))
  expect not is_allowed("someone", rank, db => db.arrivals.put(voi, Arrival { latest }))
  expect not is_allowed("someone", rank, db => db.arrivals.remove(voi))
  unexplained = Arrival { ..kept, latest: entry_at("2027-02-28 02:00") }
  expect not is_allowed("someone", rank, db => db.arrivals.put(voi, unexplained))
}
