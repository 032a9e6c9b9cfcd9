// What the server saves, and the rules that it follows. Rows are held in memory, and each change is
// synced to a log on disk before the reply is sent.
part proofs/settled
part rules

import time { Date }
import server/members
import server/private_rows { Private }
import server/saved_state
import server/store
import ../share/arrival { StopKey, Times, TrainStop }
import ../share/rail_time
import ../share/refunds { Amount, Fare, Percent, Scale }
import ../share/service { Retiming, Service }
import ../share/tickets { Ticket }
import ../share/timetable { Timetable }
import ./access
import ./assessment { assess }
import ./checks
import ./roles { Role }
import ./summaries

// A form shows the message that follows each `where`.
pub type UserName = Text
  where not it.is_blank() and it.char_count() <= 100, "Enter a name of up to 100 characters."

pub type Reason = Text
  where not it.is_blank() and it.char_count() <= 300, "Give a reason, in up to 300 characters."

// Who did something, and when.
pub data Stamp { user_id: Text, at: Moment }

pub fn Stamp.new(tx: saved_state.Tx) -> Stamp { Stamp { user_id: tx.user_id, at: tx.now } }

pub data SavedRates { scale: Scale, set: Stamp }

// `timetable` has the train's first times, so ask its service for any day's.
pub data SavedTrain { timetable: Timetable, set: Stamp, retimings: List<Retiming> = [] }

pub fn SavedTrain.service(self) -> Service {
  Service { initial: @timetable, retimings: @retimings }
}

// A correction has a `reason`, and a stop's first entry doesn't.
pub data LogEntry { times: Times, reason: Reason? = none, logged: Stamp }

pub data Arrival { latest: LogEntry, earlier: List<LogEntry> = [] }

// The oldest comes first.
pub fn Arrival.entries(self) -> List<LogEntry> { @earlier + [@latest] }

pub data Journey { ticket: Ticket, stop: TrainStop, fare: Fare }

// An open claim is also over once its ticket is settled on another. That isn't saved here, since
// `settlements` already says it.
pub type Status = open | settled | rejected(Reason) | withdrawn

// Each is saved as a private row, whose owner is the passenger.
pub data Claim {
  journey: Journey,
  email: Text,
  made_at: Moment,
  status: Status = :open,
  closed: Stamp? = none,
}

pub data ClaimIndexes {
  passenger: store.Index<Text>,
  train: store.Index<Text>,
  stop: store.Index<StopKey>,
  ticket: store.Index<Text>,
  open_ticket: store.Index<Text>,
  open_passenger: store.Index<Text>,
  open_ticket_and_passenger: store.Index<(Text, Text)>,
  settled_ticket: store.Index<Text>,
}

pub ClaimIndexes is store.Indexes<Text, Private<Claim>> {
  fn add_keys(edit self, _id: Text, row: Private<Claim>) {
    Claim { journey, status, .. } = row.read_for_index(@stop)
    @passenger.add(row.owner)
    @train.add(journey.stop.train_id)
    @stop.add(journey.stop.key())
    @ticket.add(journey.ticket)
    if status is :settled { @settled_ticket.add(journey.ticket) }
    if status is :open {
      @open_ticket.add(journey.ticket)
      @open_passenger.add(row.owner)
      @open_ticket_and_passenger.add((journey.ticket, row.owner))
    }
  }
}

// `granted` includes any top-ups.
pub data Settlement { claim_id: Text, granted: Amount }

// It keeps the delay and the percentage that it was worked out from, which may change later.
pub data Payment { ticket: Text, amount: Amount, delay: Int, percent: Percent, made: Stamp }

pub data PaymentIndexes { ticket: store.Index<Text>, day: store.Index<Date> }

pub PaymentIndexes is store.Indexes<Text, Payment> {
  fn add_keys(edit self, _id: Text, payment: Payment) {
    @ticket.add(payment.ticket)
    @day.add(rail_time.at(payment.made.at).day)
  }
}

// What a ticket was sold for. `stop` is where it goes to, and `name` is who it was sold to.
pub data Sold { stop: TrainStop, fare: Fare, name: Text }

// A ticket's first sale is version 1, and each that replaces it has the next.
pub data Sale { sold: Sold, version: Int, loaded: Stamp }

pub data SaleIndexes { train: store.Index<Text>, run: store.Index<(Text, Date)> }

pub SaleIndexes is store.Indexes<Text, Sale> {
  fn add_keys(edit self, _ticket: Text, sale: Sale) {
    @train.add(sale.sold.stop.train_id)
    @run.add((sale.sold.stop.train_id, sale.sold.stop.day))
  }
}

pub type Sales = store.Table<Text, Sale, store.InMemory, SaleIndexes>

pub data ReplacedIndexes { train: store.Index<Text> }

pub ReplacedIndexes is store.Indexes<(Text, Int), Sale> {
  fn add_keys(edit self, _key: (Text, Int), sale: Sale) { @train.add(sale.sold.stop.train_id) }
}

pub type State {
  pub names: store.Table<Text, UserName> = store.Table(),     // by user id
  pub rates: store.Table<Date, SavedRates> = store.Table(),   // by the first day that they apply
  pub trains: store.Table<Text, SavedTrain> = store.Table(),  // by id
  pub arrivals: store.Table<StopKey, Arrival> = store.Table(),
  pub claims: store.Table<Text, Private<Claim>, store.InMemory, ClaimIndexes> = store.Table(),
  pub settlements: store.Table<Text, Settlement> = store.Table(),  // by ticket
  pub payments: store.Table<Text, Payment, store.InMemory, PaymentIndexes> = store.Table(),

  // Each ticket's latest sale, and then its earlier ones, by ticket and version.
  pub sales: Sales = store.Table(),
  pub replaced: store.Table<(Text, Int), Sale, store.InMemory, ReplacedIndexes> = store.Table(),
}

pub State is store.Tables

// What's inside a saved claim, for proofs.
pub spec fn State.saved_claim(self, id: Str) -> Claim? {
  row = try @claims.row(id)
  row.read(private_rows.read_as(row.owner))
}

// What the lists rely on: every claim's train exists, and settled claims and settlements come in
// pairs. Each change is proved to keep this true, and a release tests it on the rows that it finds.
pub spec fn State.is_valid(self) -> Bool {
  opaque

  trains_exist = every id: Text {
    if @saved_claim(id) is some(saved) { @trains.row(saved.journey.stop.train_id) is not none }
  }

  claims_are_named = every id: Text {
    if @saved_claim(id) is some(saved) and saved.status is :settled {
      @settlements.row(saved.journey.ticket)?.claim_id == id
    }
  }

  trains_exist and claims_are_named and every ticket: Text {
    if @settlements.row(ticket) is some(settlement) {
      @saved_claim(settlement.claim_id) is some(saved)
        and saved.status is :settled
        and saved.journey.ticket == ticket
    }
  }
}

pub proof fn a_new_state_is_valid() { claim State {}.is_valid() }

// This includes any whose ticket has been settled on another claim.
pub fn open_claims_of(db: State, passenger_id: Str) -> List<Text> {
  claim result.all_distinct(id => id)
  claim every id: Text {
    result.has(id)
      == (db.claims.row(id)?.owner == passenger_id and db.saved_claim(id)?.status is some(:open))
  }

  db.claims.all_with_key(it => it.open_passenger, passenger_id).keys()
}

// The rates for a train that left on `day`.
pub fn scale_on(rates: store.Table<Date, SavedRates>, day: Date) -> Scale? {
  claim (result is none) == every first_day: Date {
    if first_day <= day { rates.row(first_day) is none }
  }

  claim every first_day: Date {
    if are_in_force(rates, first_day, day) { result == rates.row(first_day)?.scale }
  }

  // A proof doesn't know which dates `through(day)` would give, so this compares them itself.
  for row in rates.all().reversed() {
    if row.key() <= day { return row.value().scale }
  }

  none
}

// Rates began on `first_day`, and by `day` no others had taken their place.
pub spec fn are_in_force(rates: store.Table<Date, SavedRates>, first_day: Date, day: Date) -> Bool {
  rates.row(first_day) is not none and first_day <= day and every later: Date {
    if first_day < later <= day { rates.row(later) is none }
  }
}

pub const database = saved_state.Database<State>.new()

// Users sign in with an email address that they've shown is theirs. Their session is in a cookie.
pub const store_options: saved_state.Options = saved_state.Options {
  members: members.Options {
    token_transport: :cookie,
    names: :confirmed_emails,
    // So that an admin who leaves can be removed by another. Any admin can then demote or disable
    // the rest.
    top_role: Role.admin.rank(),
  },
}

pub State is saved_state.Stored {
  keeps_members = true
  keeps_jobs = true
  staff_role = Role.clerk.rank()  // The lowest rank for an export that takes `Staff`.

  // This runs after every change, whichever mutation, job or sign-up made it. If a rule is broken,
  // nothing is saved. Each `proved require` shows that no mutation can break its rule.
  fn rules(before: State, after: State, edit tx: saved_state.Tx) {
    // A new table won't compile until it's listed here, as a reminder to give it a rule.
    State {
      names,
      rates: _,
      trains: _,
      arrivals: _,
      claims: _,
      settlements: _,
      payments: _,
      sales: _,
      replaced: _,
    } = after

    role = roles.with_rank(tx.role)

    only_own_name = names.all_changes(before.names, (member_id, _, _) => member_id == tx.user_id)
    tx.guard_rule("only an admin can set someone else's name", only_own_name or role is :admin)

    kept_log_keepers = tx.keeps_rule(
      "only a controller changes timetables, times and rates",
      log_is_untouched(before, after) or role is :controller | :admin,
    )
    proved require kept_log_keepers

    kept_history = tx.keeps_rule(
      "a corrected time stays in the log",
      corrections_are_recorded(before, after, tx.user_id),
    )
    proved require kept_history

    kept_possible = tx.keeps_rule(
      "a logged arrival is one that can be true",
      logged_times_are_possible(before, after),
    )
    proved require kept_possible

    kept_claims = tx.keeps_rule("what a claim says never changes", claims_are_fixed(before, after))
    proved require kept_claims

    kept_closed =
      tx.keeps_rule("a closed claim stays closed", closed_claims_stay_closed(before, after))
    proved require kept_closed

    kept_hands = tx.keeps_rule(
      "its passenger makes or withdraws a claim, and a clerk who isn't its passenger decides it",
      claims_are_in_the_right_hands(before, after, tx.user_id, role),
    )
    proved require kept_hands

    kept_limit = tx.keeps_rule(
      "no claim is accepted from an account that has 200 or more undecided",
      claimants_have_room(before, after),
    )
    proved require kept_limit

    kept_impartial = tx.keeps_rule(
      "no clerk decides a claim for a ticket that they have an open claim for",
      deciders_have_no_stake(before, after, tx.user_id),
    )
    proved require kept_impartial

    kept_once =
      tx.keeps_rule("a ticket is settled only once", tickets_are_settled_once(before, after))
    proved require kept_once

    kept_grants =
      tx.keeps_rule("nothing that was granted is reduced", grants_are_kept(before, after))
    proved require kept_grants

    kept_amounts = tx.keeps_rule(
      "a ticket is granted what the log gives for its own stop",
      grants_follow_the_log(before, after),
    )
    proved require kept_amounts

    kept_log_stamps = tx.keeps_rule(
      "a time, a timetable or a scale of rates says who entered it, and when",
      log_is_stamped(before, after, tx.user_id, tx.now),
    )
    proved require kept_log_stamps

    kept_claim_stamps = tx.keeps_rule(
      "a claim and its payments say who acted, and when",
      claims_are_stamped(before, after, tx.user_id, tx.now),
    )
    proved require kept_claim_stamps

    kept_workings = tx.keeps_rule(
      "a payment goes with a grant, and has that grant's delay and percentage",
      payments_follow_the_log(before, after),
    )
    proved require kept_workings

    kept_uncontradicted = tx.keeps_rule(
      "nothing is granted on a claim while the sales contradict it",
      grants_follow_the_sales(before, after),
    )
    proved require kept_uncontradicted

    kept_loaders = tx.keeps_rule(
      "only a controller loads a sale, which says who did and when",
      sales_are_in_the_right_hands(before, after, Stamp(tx), role),
    )
    proved require kept_loaders

    kept_sales = tx.keeps_rule("no sale is lost", sales_are_kept(before, after))
    proved require kept_sales

    kept_sold_trains = tx.keeps_rule("a sale's train exists", sold_trains_exist(before, after))
    proved require kept_sold_trains

    tx.guard_rule("each grant has just one payment", grants_have_one_payment(before, after))

    // Only the tests that break a rule on purpose skip this.
    if not tx.skips_proof {
      proved require if before.is_valid() { after.is_valid() }
    }
  }

  // A release also tests these on the rows that it starts with.
  fn invariants(before: State, after: State, edit checks: saved_state.Checks) {
    kept_totals =
      checks.keeps_rule("a ticket's payments add up to its grant", payments_add_up(before, after))
    proved require kept_totals

    // At a start, `before` is empty.
    are_linked = before.claims.size() > 0 or rows_are_linked(after)
    checks.guard_rule("claims, their trains and their settlements agree", are_linked)
  }
}
