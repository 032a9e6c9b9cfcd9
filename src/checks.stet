// How a claim compares with the sales. This is worked out afresh each time that it's needed, so
// it's always from the latest.
import calls
import unicode
import server/backend { User }
import ../share/arrival { TrainStop }
import ../share/rail_time
import ./access
import ./account
import ./names
import ./state { Journey, Sales, Sold, State }

pub type Check = contradicted | unchecked | matches | by_hand

// How a sale differs from the claim.
pub type Difference =
  | unsold
  | other_train
  | other_day
  | lower_fare
  | higher_fare
  | later_stop
  | other_stop
  | other_name

// What a decision depends on. The defaults are what a claim has if no sales bear on it.
pub data Checked { check: Check = :unchecked, sale_version: Int = 0 }

pub data Finding { checked: Checked, contradictions: List<Difference>, others: List<Difference> }

pub spec fn is_journey_contradicted(sales: Sales, journey: Journey) -> Bool {
  TrainStop { train_id, day, .. } = journey.stop
  if sales.row(journey.ticket)?.sold is some(sold) {
    return sold.stop.train_id != train_id or sold.stop.day != day or sold.fare < journey.fare
  }

  any ticket: Text {
    sales.row(ticket)?.sold is some(other)
      and other.stop.train_id == train_id
      and other.stop.day == day
  }
}

// The first check that fits.
spec fn check_for(db: State, journey: Journey, claimant: Str) -> Check {
  opaque

  if is_journey_contradicted(db.sales, journey) { return :contradicted }
  sold = db.sales.row(journey.ticket)?.sold else return :unchecked
  is_on_the_way = unicode.name_key(journey.stop.station) == unicode.name_key(sold.stop.station)
    or comes_before(db, journey.stop, sold.stop.station)
  if sold.fare == journey.fare and is_on_the_way and names.is_within(claimant, sold.name) {
    :matches
  } else {
    :by_hand
  }
}

pub spec fn check_of(db: State, id: Str) -> Check? {
  check_for(
    db,
    (try db.saved_claim(id)).journey,
    account.name_of(db, (try db.claims.row(id)).owner),
  )
}

// Fails for a passenger, even if it's their own claim.
pub fn of(db: State, user: User, id: Str) -> Finding {
  claim succeeds == (access.may(user.role, :see_claims) and db.claims.row(id) is not none)
  claim if succeeds { result.checked.check == check_of(db, id) }
  claim if succeeds {
    result.contradictions.is_empty() == (result.checked.check is not :contradicted)
  }

  access.permit(user.role, :see_claims)
  found = access.find_claim(db, user, id)
  compare(db, found.saved.journey, account.name_of(db, found.passenger_id))
}

pub fn sales_contradict(db: State, journey: Journey) -> Bool {
  claim result == is_journey_contradicted(db.sales, journey)

  not contradictions_of(db, journey).is_empty()
}

pub fn refuse_if_contradicted(db: State, journey: Journey) {
  claim fails == is_journey_contradicted(db.sales, journey)

  if sales_contradict(db, journey) {
    fail calls.invalid(
      "The sales contradict the claim for ticket {journey.ticket}, so it can't be paid."
    )
  }
}

fn compare(db: State, journey: Journey, claimant: Str) -> Finding {
  claim result.checked.check == check_for(db, journey, claimant)
  claim result.contradictions.is_empty() == (result.checked.check is not :contradicted)

  contradictions = contradictions_of(db, journey)
  sale = db.sales.get(journey.ticket)
  others = if sale is some(known) {
    other_differences(db, journey, claimant, known.sold)
  } else {
    []
  }

  check: Check = if not contradictions.is_empty() {
    :contradicted
  } else if sale is none {
    :unchecked
  } else if others.all(it => it is :later_stop) {
    :matches
  } else {
    :by_hand
  }

  Finding { checked: Checked { check, sale_version: sale?.version else 0 }, contradictions, others }
}

fn contradictions_of(db: State, journey: Journey) -> List<Difference> {
  claim result.is_empty() == not is_journey_contradicted(db.sales, journey)

  TrainStop { train_id, day, .. } = journey.stop
  sold = db.sales.get(journey.ticket)?.sold
    else return if db.sales.count_by(it => it.run, (train_id, day)) > 0 { [:unsold] } else { [] }
  var found = List<Difference>()
  if sold.stop.train_id != train_id { found.push(:other_train) }
  if sold.stop.day != day { found.push(:other_day) }
  if sold.fare < journey.fare { found.push(:lower_fare) }
  found
}

fn other_differences(db: State, journey: Journey, claimant: Str, sold: Sold) -> List<Difference> {
  var found = List<Difference>()
  if sold.fare > journey.fare { found.push(:higher_fare) }

  // A station may have been respelled between the sale and the claim.
  if unicode.name_key(sold.stop.station) != unicode.name_key(journey.stop.station) {
    found.push(
      if comes_before(db, journey.stop, sold.stop.station) { :later_stop } else { :other_stop }
    )
  }

  if not names.is_within(claimant, sold.name) { found.push(:other_name) }
  found
}

// Whether that day's timetable has the train at `stop` before it's at `station`.
fn comes_before(db: State, stop: TrainStop, station: Str) -> Bool {
  train = db.trains.get(stop.train_id)?.service().on(stop.day) else return false
  own = train.stop_named(stop.station) else return false
  other = train.stop_named(station) else return false
  rail_time.minutes_until(train.departs, own.due)
    < rail_time.minutes_until(train.departs, other.due)
}
