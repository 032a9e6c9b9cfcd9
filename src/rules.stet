// The tests behind `State.rules`. Each compares the data before a change with the data after it.
// They state who may do what by themselves, so that a slip in access.stet can't loosen them.
// Their claims about `only_settles` and `totals_follow` show that settling many claims in one
// change passes them.
part of state

fn log_is_untouched(before: State, after: State) -> Bool {
  after.rates.all_changes(before.rates, (_, _, _) => false)
    and after.trains.all_changes(before.trains, (_, _, _) => false)
    and after.arrivals.all_changes(before.arrivals, (_, _, _) => false)
}

fn corrections_are_recorded(before: State, after: State, user_id: Str) -> Bool {
  after.arrivals.all_changes(before.arrivals, (_, old_row, new_row) => {
    next = new_row else return false
    previous = old_row else return next.earlier.is_empty() and next.latest.reason is none
    next.earlier == previous.earlier + [previous.latest]
      and next.latest.reason is not none
      and next.latest.logged.user_id == user_id
  })
}

// This only looks at a time as it's saved, so one that an earlier release accepted stays.
fn logged_times_are_possible(before: State, after: State) -> Bool {
  after.arrivals.all_changes(before.arrivals, (stop, _, new_row) => {
    Times { scheduled, actual } = (new_row else return true).latest.times
    (train_id, day, station) = stop
    train = (after.trains.get(train_id) else return false).service().on(day)
    -2 * 60 <= rail_time.minutes_between(scheduled, actual) <= 72 * 60
      and (rail_time.minutes_between(train.departure(day), actual) >= 0
        or train.due_at_station(station, day) != scheduled)
  })
}

fn log_is_stamped(before: State, after: State, user_id: Str, now: Moment) -> Bool {
  stamp = Stamp { user_id, at: now }
  after.rates.all_changes(before.rates, (_, _, row) => row is none or row?.set == stamp)
    and after.trains.all_changes(before.trains, (_, _, row) => row is none or row?.set == stamp)
    and after.arrivals.all_changes(before.arrivals, (_, _, row) => row?.latest.logged == stamp)
}

// Only the rules can call this, since main.stet lists the functions that may look inside a claim.
fn inside(row: Private<Claim>) -> Claim {
  row.read(private_rows.read_as(row.owner)) else panic("it's read as its own owner")
}

fn claims_are_fixed(before: State, after: State) -> Bool {
  claim every clerk: Stamp {
    if only_settles(before, after, clerk) { result }
  }

  after.claims.all_changes(before.claims, (_, old_row, new_row) => {
    previous = old_row else return true
    next = new_row else return false
    (was, now) = (inside(previous), inside(next))
    next.owner == previous.owner
      and now.journey == was.journey
      and now.email == was.email
      and now.made_at == was.made_at
  })
}

fn closed_claims_stay_closed(before: State, after: State) -> Bool {
  claim every clerk: Stamp {
    if only_settles(before, after, clerk) { result }
  }

  after.claims.all_old_rows(before.claims, row => inside(row).status is :open)
}

fn claims_are_in_the_right_hands(before: State, after: State, user_id: Str, role: Role) -> Bool {
  claim every clerk: Stamp {
    if only_settles(before, after, clerk) and clerk.user_id == user_id and role is :clerk | :admin {
      result
    }
  }

  is_clerk = role is :clerk | :admin
  claims_are_right = after.claims.all_changes(before.claims, (_, old_row, new_row) => {
    row = new_row else return false
    match inside(row).status {
      :open | :withdrawn => row.owner == user_id
      :settled | :rejected(_) => old_row is not none and is_clerk and row.owner != user_id
    }
  })

  claims_are_right and after.settlements.all_changes(before.settlements, (_, _, new_row) => {
    settlement = new_row else return false
    is_clerk and after.claims.get(settlement.claim_id)?.owner != user_id
  })
}

// This only looks at a new claim, so an account that's already over the limit keeps what it has.
fn claimants_have_room(before: State, after: State) -> Bool {
  claim every clerk: Stamp {
    if only_settles(before, after, clerk) { result }
  }

  after.claims.all_changes(before.claims, (_, old_row, new_row) => {
    old_row is not none or undecided_count(before, (new_row else return true).owner) < 200
  })
}

fn undecided_count(db: State, passenger_id: Str) -> Int {
  claim result == open_claims_of(db, passenger_id).count(id => summaries.is_undecided(db, id))

  open_claims_of(db, passenger_id).count(id => {
    db.claims.get(id) is some(row) and not db.settlements.has(inside(row).journey.ticket)
  })
}

// It asks what was open before, so withdrawing their own in the same change doesn't let them off.
fn deciders_have_no_stake(before: State, after: State, user_id: Str) -> Bool {
  claim every clerk: Stamp {
    if only_settles(before, after, clerk) and clerk.user_id == user_id { result }
  }

  after.claims.all_changes(before.claims, (_, _, new_row) => {
    saved = inside(new_row else return true)
    saved.status is :open | :withdrawn
      or open_claims_for(before, saved.journey.ticket)
        .all(id => before.claims.get(id)?.owner != user_id)
  })
}

fn open_claims_for(db: State, ticket: Str) -> List<Text> {
  claim every id: Text {
    result.has(id)
      == (db.saved_claim(id) is some(saved)
        and saved.status is :open
        and saved.journey.ticket == ticket)
  }

  db.claims.all_with_key(it => it.open_ticket, ticket).keys()
}

fn claims_are_stamped(before: State, after: State, user_id: Str, now: Moment) -> Bool {
  claim every clerk: Stamp {
    if only_settles(before, after, clerk) and clerk.user_id == user_id and clerk.at == now {
      result
    }
  }

  stamp = Stamp { user_id, at: now }
  are_stamped = after.claims.all_changes(before.claims, (_, old_row, new_row) => {
    saved = inside(new_row else return true)
    (old_row is not none or saved.made_at == now)
      and if saved.status is :open { saved.closed is none } else { saved.closed == stamp }
  })

  are_stamped and after.payments.all_changes(before.payments, (_, _, row) => row?.made == stamp)
}

// A settled claim is the one that its ticket's settlement names, and that never names another.
fn tickets_are_settled_once(before: State, after: State) -> Bool {
  claim every clerk: Stamp {
    if only_settles(before, after, clerk) { result }
  }

  is_named = after.claims.all_changes(before.claims, (id, _, new_row) => {
    saved = inside(new_row else return true)
    saved.status is not :settled or after.settlements.get(saved.journey.ticket)?.claim_id == id
  })

  is_named and after.settlements.all_changes(before.settlements, (_, old_row, new_row) => {
    old_row is none or new_row?.claim_id == old_row?.claim_id
  })
}

fn grants_are_kept(before: State, after: State) -> Bool {
  never_falls = after.settlements.all_changes(before.settlements, (_, old_row, new_row) => {
    previous = old_row else return true
    new_row is some(next) and next.granted >= previous.granted
  })

  never_falls and after.payments.all_old_rows(before.payments, _ => false)
}

fn grants_follow_the_log(before: State, after: State) -> Bool {
  after.settlements.all_changes(before.settlements, (ticket, _, new_row) => {
    follows_the_log(after, ticket, new_row else return true)
  })
}

pub fn follows_the_log(db: State, ticket: Str, settlement: Settlement) -> Bool {
  saved = inside(db.claims.get(settlement.claim_id) else return false)
  saved.status is :settled
    and saved.journey.ticket == ticket
    and assess(db, saved.journey)?.worth == settlement.granted
    and settlement.granted <= saved.journey.fare
}

fn payments_follow_the_log(before: State, after: State) -> Bool {
  after.payments.all_changes(before.payments, (_, _, new_row) => {
    payment = new_row else return true
    after.settlements.get(payment.ticket) != before.settlements.get(payment.ticket)
      and has_its_working(after, payment)
  })
}

fn has_its_working(db: State, payment: Payment) -> Bool {
  settlement = db.settlements.get(payment.ticket) else return false
  saved = inside(db.claims.get(settlement.claim_id) else return false)
  assessed = assess(db, saved.journey) else return false
  payment.percent == assessed.percent
    and payment.delay == rail_time.minutes_between(assessed.times.scheduled, assessed.times.actual)
}

// The totals would miss a payment of nothing, which a claim's history shows like any other.
fn grants_have_one_payment(before: State, after: State) -> Bool {
  after.settlements.all_changes(before.settlements, (ticket, _, _) => {
    after.payments.count_by(it => it.ticket, ticket)
      == before.payments.count_by(it => it.ticket, ticket) + 1
  })
}

fn grants_follow_the_sales(before: State, after: State) -> Bool {
  claim every clerk: Stamp {
    if only_settles(before, after, clerk) { result }
  }

  after.settlements.all_changes(before.settlements, (_, _, new_row) => {
    follows_the_sales(after, new_row else return true)
  })
}

pub fn follows_the_sales(db: State, settlement: Settlement) -> Bool {
  sales_allow(db.sales, inside(db.claims.get(settlement.claim_id) else return false).journey)
}

fn sales_allow(sales: Sales, journey: Journey) -> Bool {
  claim result == not checks.is_journey_contradicted(sales, journey)

  run = (journey.stop.train_id, journey.stop.day)
  sold = sales.get(journey.ticket)?.sold else return sales.count_by(it => it.run, run) == 0
  (sold.stop.train_id, sold.stop.day) == run and journey.fare <= sold.fare
}

fn sales_are_in_the_right_hands(before: State, after: State, stamp: Stamp, role: Role) -> Bool {
  after.sales.all_changes(before.sales, (_, _, new_row) => {
    role is :controller | :admin and (new_row is none or new_row?.loaded == stamp)
  })
}

// A sale that's replaced moves to `replaced`, where it stays. Nothing else gets in there.
fn sales_are_kept(before: State, after: State) -> Bool {
  are_moved = after.sales.all_changes(before.sales, (ticket, old_row, new_row) => {
    next = new_row else return false
    previous = old_row else return next.version == 1
    next.version == previous.version + 1
      and after.replaced.get((ticket, previous.version)) == previous
  })

  are_moved and after.replaced.all_changes(before.replaced, (key, old_row, new_row) => {
    old_row is none
      and new_row == before.sales.get(key.0)
      and new_row != after.sales.get(key.0)
      and new_row?.version == key.1
  })
}

fn sold_trains_exist(before: State, after: State) -> Bool {
  are_real = after.sales.all_new_values(
    before.sales,
    it => it.sold.stop.train_id,
    id => after.trains.has(id),
  )
  are_real and after.trains.all_changes(before.trains, (id, _, new_row) => {
    new_row is not none
      or (after.sales.count_by(it => it.train, id) == 0
        and after.replaced.count_by(it => it.train, id) == 0)
  })
}

fn payments_add_up(before: State, after: State) -> Bool {
  claim if totals_follow(before, after) { result }

  after.payments.totals_match(
    before.payments,
    key: payment => payment.ticket,
    amount: payment => payment.amount,
    totals: after.settlements,
    totals_before: before.settlements,
    total: settlement => settlement.granted,
  )
}

// This reads every row, so it's only for a start. Each change is proved to keep it true. It goes by
// the indexes, since `State.invariants` may not look inside a claim.
fn rows_are_linked(db: State) -> Bool {
  claim result == db.is_valid()

  trains_exist(db) and settled_claims_are_named(db) and settlements_have_their_claims(db)
}

fn trains_exist(db: State) -> Bool {
  claim result == every id: Text {
    if db.saved_claim(id) is some(saved) { db.trains.row(saved.journey.stop.train_id) is not none }
  }

  train_ids = db.trains.all().keys()
  prove every id: Text { train_ids.has(id) == (db.trains.row(id) is not none) }
  placed = Set.of(train_ids.flat_map(train_id => claims_on(db, train_id)))
  prove every id: Text {
    placed.has(id)
      == (db.saved_claim(id) is some(saved) and train_ids.has(saved.journey.stop.train_id))
  }

  ids = db.claims.all().keys()
  prove every id: Text { ids.has(id) == (db.saved_claim(id) is not none) }
  ids.all(id => placed.has(id))
}

fn claims_on(db: State, train_id: Str) -> List<Text> {
  claim every id: Text {
    result.has(id) == (db.saved_claim(id)?.journey.stop.train_id == train_id)
  }

  db.claims.all_with_key(it => it.train, train_id).keys()
}

fn settled_claims_are_named(db: State) -> Bool {
  claim result == every id: Text {
    if db.saved_claim(id)?.status is some(:settled) {
      db.settlements.entries().any(it => it.1.claim_id == id)
    }
  }

  ids = db.claims.all_by(it => it.settled_ticket).keys()
  prove every id: Text {
    if ids.has(id) { db.saved_claim(id)?.status is some(:settled) }
  }

  prove every id: Text {
    if db.saved_claim(id)?.status is some(:settled) { ids.has(id) }
  }

  named = Set.of(db.settlements.all().to_list().map(it => it.1.claim_id))
  prove every id: Text {
    named.has(id) == db.settlements.entries().any(it => it.1.claim_id == id)
  }

  ids.all(id => named.has(id))
}

fn settlements_have_their_claims(db: State) -> Bool {
  claim result == every ticket: Text {
    if db.settlements.row(ticket) is some(settlement) {
      db.saved_claim(settlement.claim_id) is some(saved)
        and saved.status is :settled
        and saved.journey.ticket == ticket
    }
  }

  db.settlements.all().keys().all(ticket => ticket_is_linked(db, ticket))
}

fn ticket_is_linked(db: State, ticket: Str) -> Bool {
  settlement = db.settlements.get(ticket) else return true
  db.claims.all_with_key(it => it.settled_ticket, ticket).keys().has(settlement.claim_id)
}
