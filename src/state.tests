// These tests break each rule in `State.rules` on purpose. The mutations never do, so nothing else
// would notice if a rule were weakened or removed. Each names the rule that has to refuse it, so
// that one rule can't hide a hole in another. The same works for a rule that you add.

import ../share/rail_time { date, when }
import ../share/refunds { usual_scale }
import ../share/timetable { night_train }
import ./railway { saturday, voi_times }

const noon = Moment.from_seconds(1_803_891_600)

fn by(user_id: Str) -> Stamp { Stamp { user_id, at: noon } }

// One names someone else, and the other an earlier time.
fn forged(user_id: Str) -> List<Stamp> { [by("another"), Stamp { user_id, at: noon - 1s }] }

const voi: StopKey = ("night", saturday, "Voi")
const nairobi: StopKey = ("night", saturday, "Nairobi")

const voi_claim = Claim {
  journey: Journey {
    ticket: "KR1001",
    stop: TrainStop { train_id: "night", day: saturday, station: "Voi" },
    fare: 700,
  },
  email: "amina@example.com",
  made_at: noon,
}

fn entry_at(actual: Str) -> LogEntry { LogEntry { times: voi_times(actual), logged: by("otieno") } }

// The night train was 85 minutes late at Voi, which earns half of the fare. Amina has claimed for
// it.
fn sample_state() -> State {
  var db = State {}
  db.rates.insert(date("2027-01-01"), SavedRates { scale: usual_scale(), set: by("otieno") })
  db.trains.insert("night", SavedTrain { timetable: night_train(), set: by("otieno") })
  db.arrivals.insert(voi, Arrival { latest: entry_at("2027-02-28 01:05") })
  db.claims.insert("first", Private("amina", voi_claim))
  db
}

const allowed = "allowed"

// Returns `allowed` if `user_id` may make this edit to the sample, or else the first broken rule.
fn verdict(user_id: Str, role: Role = :passenger, make_edit: fn(edit State)) -> Text {
  verdict_from(sample_state(), user_id, role, make_edit)
}

fn verdict_from(before: State, user_id: Str, role: Role, make_edit: fn(edit State)) -> Text {
  var after = copy before, tx = saved_state.fake_tx(user_id, noon, role.rank())
  make_edit(edit after)
  saved_state.run_rules(before, after, edit tx)
  if tx.broken_rule is some(rule) { "{rule.text()}" } else { allowed }
}

fn as_controller(make_edit: fn(edit State)) -> Text { verdict("otieno", :controller, make_edit) }

fn as_clerk(before: State, make_edit: fn(edit State)) -> Text {
  verdict_from(before, "wanjiru", :clerk, make_edit)
}

test "only an admin can set someone else's name" {
  expect verdict("ann", db => db.names.put("ann", "Ann")) == allowed
  expect verdict("bo", db => db.names.put("ann", "Ann")).contains("someone else's name")
  expect verdict("bo", :admin, db => db.names.put("ann", "Ann")) == allowed
}

// ## The log

type LogPart = rates | train | arrival

fn add_to_log(edit db: State, part: LogPart, stamp: Stamp) {
  match part {
    :rates => db.rates.put(date("2027-02-01"), SavedRates { scale: usual_scale(), set: stamp })
    :train => db.trains.put("new", SavedTrain { timetable: night_train(), set: stamp })
    :arrival => {
      latest = LogEntry { ..entry_at("2027-02-28 04:00"), logged: stamp }
      db.arrivals.put(nairobi, Arrival { latest })
    }
  }
}

test "only a controller changes timetables, times and rates" (role: Role, part: LogPart) {
  wanted = if role is :controller | :admin { allowed } else { "only a controller" }
  expect verdict("bo", role, db => add_to_log(edit db, part, by("bo"))).contains(wanted)
}

test "a time, a timetable or a scale of rates says who entered it, and when" (part: LogPart) {
  for stamp in forged("otieno") {
    expect as_controller(db => add_to_log(edit db, part, stamp)).contains("who entered it")
  }
}

fn logging(stop: StopKey, arrival: Arrival) -> Text {
  as_controller(db => db.arrivals.put(stop, arrival))
}

test "a corrected time stays in the log, with who corrected it, when and why" {
  latest = LogEntry { ..entry_at("2027-02-28 02:00"), reason: "Misheard" }
  kept = Arrival { latest, earlier: [entry_at("2027-02-28 01:05")] }
  rule = "stays in the log"
  expect logging(voi, kept) == allowed
  expect verdict("another", :controller, db => db.arrivals.put(voi, kept)).contains(rule)
  expect logging(voi, Arrival { latest }).contains(rule)
  expect as_controller(db => db.arrivals.remove(voi)).contains(rule)
  expect logging(voi, Arrival { ..kept, latest: entry_at("2027-02-28 02:00") }).contains(rule)
  backdated = LogEntry { ..latest, logged: forged("otieno")[1] }
  expect logging(voi, Arrival { ..kept, latest: backdated }).contains("who entered it")
}

test "a stop's first entry can't pose as a correction" {
  first = entry_at("2027-02-28 04:00")
  posing = each(
    Arrival { latest: first, earlier: [first] },
    Arrival { latest: LogEntry { ..first, reason: "Misheard" } },
  )
  expect logging(nairobi, posing).contains("stays in the log")
}

test "an arrival that can't be true isn't logged" {
  cases = [
    ("2027-02-27 23:40", "2027-02-27 22:00", true),
    ("2027-02-27 23:40", "2027-02-27 21:59", false),
    ("2027-02-27 23:39", "2027-02-27 21:39", true),
    ("2027-02-27 23:39", "2027-02-27 21:38", false),
    ("2027-02-27 23:40", "2027-03-02 23:40", true),
    ("2027-02-27 23:40", "2027-03-02 23:41", false),
  ]
  for (scheduled, actual, is_possible) in cases {
    times = Times { scheduled: when(scheduled), actual: when(actual) }
    latest = LogEntry { times, reason: "Misheard", logged: by("otieno") }
    expect logging(voi, Arrival { latest, earlier: [entry_at("2027-02-28 01:05")] })
      .contains(if is_possible { allowed } else { "can be true" })
  }
}

test "a time that an earlier release logged stays, and can be corrected" {
  var db = sample_state()
  db.arrivals.put(voi, Arrival { latest: entry_at("2028-02-28 01:05") })
  latest = LogEntry { ..entry_at("2027-02-28 01:05"), reason: "Wrong year" }
  mended = Arrival { latest, earlier: [entry_at("2028-02-28 01:05")] }
  expect verdict_from(db, "otieno", :controller, it => it.arrivals.put(voi, mended)) == allowed
  expect verdict_from(db, "otieno", :controller, it => add_to_log(edit it, :arrival, by("otieno")))
    == allowed
}

// ## Claims

fn save_claim(edit db: State, saved: Claim) { db.claims.put("first", Private("amina", saved)) }

fn close(edit db: State, status: Status, user_id: Str) {
  save_claim(edit db, Claim { ..voi_claim, status, closed: by(user_id) })
}

const right_hands = "its passenger makes or withdraws a claim, and a clerk"

test "only its passenger makes or withdraws a claim" {
  expect verdict("bo", db => db.claims.put("second", Private("bo", voi_claim))) == allowed
  hers = Private("amina", voi_claim)
  expect verdict("bo", db => db.claims.put("second", hers)).contains(right_hands)
  expect verdict("amina", db => close(edit db, :withdrawn, "amina")) == allowed
  expect verdict("bo", :admin, db => close(edit db, :withdrawn, "bo")).contains(right_hands)
}

test "a claim never changes, and a closed one stays closed" {
  altered = each(
    Claim { ..voi_claim, journey: Journey { ..voi_claim.journey, fare: 7_000 } },
    Claim { ..voi_claim, email: "bo@example.com" },
    Claim { ..voi_claim, made_at: noon - 1s },
  )
  rule = "never changes"
  expect verdict("amina", db => save_claim(edit db, altered)).contains(rule)
  expect verdict("bo", db => db.claims.put("first", Private("bo", voi_claim))).contains(rule)
  expect verdict("amina", db => db.claims.remove("first")).contains(rule)

  var closed = sample_state()
  close(edit closed, :withdrawn, "amina")
  reopening = verdict_from(closed, "amina", :passenger, db => save_claim(edit db, voi_claim))
  expect reopening.contains("stays closed")
}

test "a claim says when it was made, and who closed it and when" {
  rule = "who acted, and when"
  for made in [Claim { ..voi_claim, made_at: noon - 1s }, Claim { ..voi_claim, closed: by("bo") }] {
    expect verdict("bo", db => db.claims.put("second", Private("bo", made))).contains(rule)
  }

  for closed in forged("wanjiru").map(stamp => some(stamp)) + [none] {
    rejected = Claim { ..voi_claim, status: :rejected("No"), closed }
    expect as_clerk(sample_state(), db => save_claim(edit db, rejected)).contains(rule)
  }
}

test "an account with 200 undecided claims makes no more, but keeps and can close those it has" {
  count = each(199, 200, 201)
  var db = settled_state()
  for i in 0..count {
    journey = Journey { ..voi_claim.journey, ticket: "KR{2_000 + i}" }
    db.claims.insert("{i}", Private("bo", Claim { ..voi_claim, journey }))
  }

  // His claim for Amina's settled ticket isn't one of them.
  (his, hers) = (Private("bo", voi_claim), Private("amina", voi_claim))
  expect verdict_from(db, "bo", :passenger, it => it.claims.put("new", his))
    .contains(if count < 200 { allowed } else { "200 or more undecided" })
  expect verdict_from(db, "amina", :passenger, it => it.claims.put("new", hers)) == allowed
  withdrawn = Private("bo", Claim { ..voi_claim, status: :withdrawn, closed: by("bo") })
  expect verdict_from(db, "bo", :passenger, it => it.claims.put("second", withdrawn)) == allowed
}

// ## Money

// Records a settlement or a top-up of Amina's ticket, with none of the mutations' checks.
fn grant(edit db: State, claim_id: Str, total: Amount, amount: Amount, clerk: Str = "wanjiru") {
  db.settlements.put("KR1001", Settlement { claim_id, granted: total })
  payment = Payment { ticket: "KR1001", amount, delay: 85, percent: 50, made: by(clerk) }
  db.payments.insert("{db.payments.size()}", payment)
}

fn settle_for(edit db: State, amount: Amount, clerk: Str = "wanjiru") {
  close(edit db, :settled, clerk)
  grant(edit db, "first", amount, amount, clerk)
}

// Amina was granted 175 before the time was corrected, and Bo has also claimed her ticket.
fn settled_state() -> State {
  var db = sample_state()
  settle_for(edit db, 175)
  db.claims.insert("second", Private("bo", voi_claim))
  db
}

test "only a clerk decides or tops up a claim, and never their own" (role: Role) {
  who = each("bo", "amina")
  wanted = if role is :clerk | :admin and who != "amina" { allowed } else { right_hands }
  expect verdict(who, role, db => settle_for(edit db, 350, who)).contains(wanted)
  expect verdict(who, role, db => close(edit db, :rejected("No"), who)).contains(wanted)
  top_up = verdict_from(settled_state(), who, role, db => grant(edit db, "first", 350, 175, who))
  expect top_up.contains(wanted)
}

test "no clerk decides a claim for a ticket that they have an open claim for" {
  (ticket, status, owner) = (
    each("KR1001", "KR1002"),
    each(Status.open, :withdrawn, :rejected("No")),
    each("wanjiru", "bo"),
  )
  var db = sample_state()
  other = Claim { ..voi_claim, journey: Journey { ..voi_claim.journey, ticket }, status }
  db.claims.insert("second", Private(owner, other))
  has_stake = ticket == "KR1001" and status is :open and owner == "wanjiru"
  wanted = if has_stake { "have an open claim for" } else { allowed }
  expect as_clerk(db, it => settle_for(edit it, 350)).contains(wanted)
  expect as_clerk(db, it => close(edit it, :rejected("No"), "wanjiru")).contains(wanted)
}

test "a ticket is granted what the log gives, and nothing before it's logged" {
  rule = "what the log gives"
  expect as_clerk(sample_state(), db => settle_for(edit db, each(0, 349, 351))).contains(rule)
  var unlogged = sample_state()
  unlogged.arrivals.remove(voi)
  expect as_clerk(unlogged, db => settle_for(edit db, each(0, 350))).contains(rule)
}

test "a ticket is settled only once" (is_granted: Bool) {
  settled = Claim { ..voi_claim, status: :settled, closed: by("wanjiru") }
  settling_again = as_clerk(settled_state(), db => {
    db.claims.put("second", Private("bo", settled))
    if is_granted { grant(edit db, "second", 350, 175) }
  })

  expect settling_again.contains("settled only once")
}

test "nothing that was granted is reduced" {
  var overpaid = sample_state()
  settle_for(edit overpaid, 700)
  (lowers_grant, lowers_payment) = each((true, true), (true, false), (false, true))
  reducing = as_clerk(overpaid, db => {
    if lowers_grant {
      _ = db.settlements.update("KR1001", it => { it.granted = 350 })
    }

    if lowers_payment {
      _ = db.payments.update("0", it => { it.amount = 350 })
    }
  })

  expect reducing.contains("is reduced")
}

test "a ticket's payments add up to its grant" {
  amount = each(0, 350)
  expect as_clerk(settled_state(), db => grant(edit db, "first", 350, amount)).contains("add up")
}

test "nobody adds a payment without a grant, even one of nothing" (role: Role) {
  amount = each(0, 175)
  paying =
    verdict_from(settled_state(), "bo", role, db => grant(edit db, "first", 175, amount, "bo"))
  expect paying.contains("goes with a grant")
}

test "a settlement for nothing has just one payment, like any other" {
  var punctual = sample_state()
  punctual.arrivals.put(voi, Arrival { latest: entry_at("2027-02-27 23:40") })
  payment = Payment { ticket: "KR1001", amount: 0, delay: 0, percent: 0, made: by("wanjiru") }
  count = each(0, 1, 2)
  settling = as_clerk(punctual, db => {
    close(edit db, :settled, "wanjiru")
    db.settlements.put("KR1001", Settlement { claim_id: "first", granted: 0 })
    for id in 0..count { db.payments.put("{id}", payment) }
  })

  expect settling.contains(if count == 1 { allowed } else { "just one payment" })
}

// Settles Amina's claim properly, apart from this edit to its payment.
fn settling_with(alter: fn(edit Payment)) -> Text {
  as_clerk(sample_state(), db => {
    settle_for(edit db, 350)
    _ = db.payments.update("0", payment => alter(edit payment))
  })
}

test "a payment names the clerk who made it, and when" {
  for stamp in forged("wanjiru") {
    expect settling_with(payment => { payment.made = stamp }).contains("who acted, and when")
  }
}

test "a payment has the delay and the percentage that its grant was worked out from" {
  rule = "delay and percentage"
  expect settling_with(payment => { payment.delay = 86 }).contains(rule)
  expect settling_with(payment => { payment.percent = 100 }).contains(rule)
}

test "saved rows are refused unless claims, their trains and their settlements agree" {
  var db = settled_state()
  expect rows_are_linked(db)
  match each(0..5) {
    0 => db.settlements.remove("KR1001")
    1 => save_claim(edit db, voi_claim)
    2 => db.settlements.put("KR1002", Settlement { claim_id: each("first", "lost"), granted: 0 })
    3 => db.trains.remove("night")
    else => db.claims.put("second", Private("bo", Claim { ..voi_claim, status: :settled }))
  }

  expect not rows_are_linked(db)
}

// ## Sales

const voi_sale = Sale {
  sold: Sold { stop: voi_claim.journey.stop, fare: 700, name: "Amina Hassan" },
  version: 1,
  loaded: by("otieno"),
}

fn sold_state(sale: Sale = voi_sale) -> State {
  var db = sample_state()
  db.sales.put("KR1001", sale)
  db
}

fn sold_on(train_id: Str) -> Sale {
  stop = TrainStop { ..voi_sale.sold.stop, train_id }
  Sale { ..voi_sale, sold: Sold { ..voi_sale.sold, stop } }
}

test "only a controller loads a sale, which says who did and when" (role: Role) {
  rule = "loads a sale"
  wanted = if role is :controller | :admin { allowed } else { rule }
  expect verdict("otieno", role, db => db.sales.put("KR1001", voi_sale)).contains(wanted)
  for loaded in forged("otieno") {
    expect as_controller(db => db.sales.put("KR1001", Sale { ..voi_sale, loaded })).contains(rule)
  }
}

fn changing_sales(before: State, make_edit: fn(edit State)) -> Text {
  verdict_from(before, "otieno", :controller, make_edit)
}

test "no sale is removed, and one that's replaced is kept as it was" {
  second = Sale { ..voi_sale, sold: Sold { ..voi_sale.sold, fare: 900 }, version: 2 }
  var resold = sold_state(second)
  resold.replaced.put(("KR1001", 1), voi_sale)
  expect changing_sales(sold_state(), db => { db = copy resold }) == allowed

  verdicts = [
    changing_sales(sold_state(), db => db.sales.remove("KR1001")),
    changing_sales(sold_state(), db => db.sales.put("KR1001", second)),
    changing_sales(sold_state(), db => db.sales.put("KR1002", second)),
    changing_sales(sold_state(), db => db.replaced.put(("KR1001", 1), voi_sale)),
    changing_sales(sold_state(), db => {
      db = copy resold
      db.sales.put("KR1001", Sale { ..second, version: 1 })
    }),
    changing_sales(resold, db => db.replaced.remove(("KR1001", 1))),
    changing_sales(resold, db => db.replaced.put(("KR1001", 1), second)),
  ]
  expect verdicts.all(it => it.contains("no sale is lost"))
}

test "a sale's train exists, and stays even once the sale is replaced" {
  rule = "a sale's train exists"
  expect as_controller(db => db.sales.put("KR1001", sold_on("new"))).contains(rule)
  var db = sample_state()
  add_to_log(edit db, :train, by("otieno"))
  expect changing_sales(db, it => it.trains.remove("new")) == allowed
  if each(true, false) {
    db.sales.put("KR1001", sold_on("new"))
  } else {
    db.replaced.put(("KR1001", 1), sold_on("new"))
  }

  expect changing_sales(db, it => it.trains.remove("new")).contains(rule)
}

test "nothing is settled or topped up on a claim while the sales contradict it" {
  friday = TrainStop { ..voi_sale.sold.stop, day: date("2027-02-26") }
  (ticket, sold, is_contradicted) = each(
    ("KR1001", voi_sale.sold, false),
    ("KR1001", Sold { ..voi_sale.sold, fare: 701, name: "Bo" }, false),
    ("KR1001", Sold { ..voi_sale.sold, fare: 699 }, true),
    ("KR1001", Sold { ..voi_sale.sold, stop: friday }, true),
    ("KR1001", sold_on("new").sold, true),
    ("KR1002", voi_sale.sold, true),
    ("KR1002", Sold { ..voi_sale.sold, stop: friday }, false),
    ("KR1002", sold_on("new").sold, false),
  )
  var open = sample_state(), settled = settled_state()
  open.sales.put(ticket, Sale { ..voi_sale, sold })
  settled.sales.put(ticket, Sale { ..voi_sale, sold })
  wanted = if is_contradicted { "the sales contradict it" } else { allowed }
  expect as_clerk(open, db => settle_for(edit db, 350)).contains(wanted)
  expect as_clerk(settled, db => grant(edit db, "first", 350, 175)).contains(wanted)
  expect as_clerk(open, db => close(edit db, :rejected("No"), "wanjiru")) == allowed
}
