// These tests break each rule in `State.rules` on purpose. The mutations never do, so nothing else
// would notice if a rule were weakened or removed. The same works for a rule that you add.

import ../share/rail_time { date }
import ../share/refunds { usual_scale }
import ../share/timetable { night_train }
import ./railway { saturday, voi_times }

const stamp = Stamp { user_id: "someone", at: Moment.epoch() }

const voi: StopKey = ("night", saturday, "Voi")
const nairobi: StopKey = ("night", saturday, "Nairobi")

const voi_claim = Claim {
  journey: Journey {
    ticket: "KR1001",
    stop: TrainStop { train_id: "night", day: saturday, station: "Voi" },
    fare: 700,
  },
  email: "amina@example.com",
  made_at: Moment.epoch(),
}

fn entry_at(actual: Str) -> LogEntry { LogEntry { times: voi_times(actual), logged: stamp } }

// The night train was 85 minutes late at Voi, which earns half of the fare. Amina has claimed for
// it.
fn sample_state() -> State {
  var db = State {}
  db.rates.insert(date("2027-01-01"), SavedRates { scale: usual_scale(), set: stamp })
  db.trains.insert("night", SavedTrain { timetable: night_train(), set: stamp })
  db.arrivals.insert(voi, Arrival { latest: entry_at("2027-02-28 01:05") })
  db.claims.insert("first", Private("amina", voi_claim))
  db
}

// Returns whether the rules let `user_id` make this edit to the sample.
fn is_allowed(user_id: Str, role: Int = 0, make_edit: fn(edit State)) -> Bool {
  is_allowed_from(sample_state(), user_id, role, make_edit)
}

fn is_allowed_from(before: State, user_id: Str, role: Int, make_edit: fn(edit State)) -> Bool {
  var after = copy before, tx = saved_state.fake_tx(user_id, Moment.epoch(), role)
  make_edit(edit after)
  saved_state.run_rules(before, after, edit tx)
  tx.broken_rule is none  // It's an Error, whose text() is the rule's message, or else its name.
}

test "only an admin can set someone else's name" {
  expect is_allowed("ann", current => current.names.put("ann", "Ann"))
  expect not is_allowed("bo", current => current.names.put("ann", "Ann"))
  expect is_allowed("bo", Role.admin.rank(), current => current.names.put("ann", "Ann"))
}

test "only a controller changes timetables, times and rates" (role: Role) {
  may = role is :controller | :admin
  rates = SavedRates { scale: usual_scale(), set: stamp }
  expect is_allowed("bo", role.rank(), db => db.rates.put(date("2027-02-01"), rates)) == may
  train = SavedTrain { timetable: night_train(), set: stamp }
  expect is_allowed("bo", role.rank(), db => db.trains.put("new", train)) == may
  arrival = Arrival { latest: entry_at("2027-02-28 04:00") }
  expect is_allowed("bo", role.rank(), db => db.arrivals.put(nairobi, arrival)) == may
}

test "a corrected time stays in the log, with who corrected it and why" {
  (rank, first) = (Role.controller.rank(), entry_at("2027-02-28 01:05"))
  latest = LogEntry { ..entry_at("2027-02-28 02:00"), reason: "Misheard" }
  kept = Arrival { latest, earlier: [first] }
  expect is_allowed("someone", rank, db => db.arrivals.put(voi, kept))
  expect not is_allowed("another", rank, db => db.arrivals.put(voi, kept))
  expect not is_allowed("someone", rank, db => db.arrivals.put(voi, Arrival { latest }))
  expect not is_allowed("someone", rank, db => db.arrivals.remove(voi))
  unexplained = Arrival { ..kept, latest: entry_at("2027-02-28 02:00") }
  expect not is_allowed("someone", rank, db => db.arrivals.put(voi, unexplained))
}

fn set_status(edit db: State, status: Status) {
  db.claims.put("first", Private("amina", Claim { ..voi_claim, status }))
}

test "only its passenger makes or withdraws a claim" {
  expect is_allowed("bo", db => db.claims.put("second", Private("bo", voi_claim)))
  expect not is_allowed("bo", db => db.claims.put("second", Private("amina", voi_claim)))
  expect is_allowed("amina", db => set_status(edit db, :withdrawn))
  expect not is_allowed("bo", Role.admin.rank(), db => set_status(edit db, :withdrawn))
}

test "a claim never changes, and a closed one stays closed" {
  dearer = Claim { ..voi_claim, journey: Journey { ..voi_claim.journey, fare: 7_000 } }
  expect not is_allowed("amina", db => db.claims.put("first", Private("amina", dearer)))
  expect not is_allowed("bo", db => db.claims.put("first", Private("bo", voi_claim)))
  expect not is_allowed("amina", db => db.claims.remove("first"))

  var closed = sample_state()
  set_status(edit closed, :withdrawn)
  expect not is_allowed_from(closed, "amina", 0, db => set_status(edit db, :open))
}

// Records a settlement or a top-up of Amina's ticket, with none of the mutations' checks.
fn grant(edit db: State, claim_id: Str, total: Amount, amount: Amount) {
  db.settlements.put("KR1001", Settlement { claim_id, granted: total })
  payment = Payment { ticket: "KR1001", amount, delay: 85, percent: 50, made: stamp }
  db.payments.insert("{db.payments.size()}", payment)
}

fn settle_for(edit db: State, amount: Amount) {
  set_status(edit db, :settled)
  grant(edit db, "first", amount, amount)
}

// Amina was granted 175 before the time was corrected, and Bo has also claimed her ticket.
fn settled_state() -> State {
  var db = sample_state()
  settle_for(edit db, 175)
  db.claims.insert("second", Private("bo", voi_claim))
  db
}

fn clerk_may(before: State, make_edit: fn(edit State)) -> Bool {
  is_allowed_from(before, "wanjiru", Role.clerk.rank(), make_edit)
}

test "only a clerk decides or tops up a claim, and never their own" (role: Role) {
  user_id = each("bo", "amina")
  may = role is :clerk | :admin and user_id != "amina"
  expect is_allowed(user_id, role.rank(), db => settle_for(edit db, 350)) == may
  expect is_allowed(user_id, role.rank(), db => set_status(edit db, :rejected("No"))) == may
  expect is_allowed_from(
    settled_state(),
    user_id,
    role.rank(),
    db => grant(edit db, "first", 350, 175),
  ) == may
}

test "a ticket is granted what the log gives, and nothing before it's logged" {
  expect not clerk_may(sample_state(), db => settle_for(edit db, each(0, 349, 351)))
  var unlogged = sample_state()
  unlogged.arrivals.remove(voi)
  expect not clerk_may(unlogged, db => settle_for(edit db, each(0, 350)))
}

test "a ticket is settled only once" {
  settled = Private("bo", Claim { ..voi_claim, status: :settled })
  expect not clerk_may(settled_state(), db => db.claims.put("second", settled))
  expect not clerk_may(settled_state(), db => {
    db.claims.put("second", settled)
    grant(edit db, "second", 350, 175)
  })
}

test "nothing that was granted is reduced" {
  var overpaid = sample_state()
  settle_for(edit overpaid, 700)
  expect not clerk_may(overpaid, db => {
    db.settlements.put("KR1001", Settlement { claim_id: "first", granted: 350 })
    _ = db.payments.update("0", payment => { payment.amount = 350 })
  })
}

test "a ticket's payments add up to its grant" {
  expect not clerk_may(settled_state(), db => grant(edit db, "first", 350, each(0, 350)))
  expect not clerk_may(settled_state(), db => grant(edit db, "first", 175, 175))
}
