// A clerk's decisions: settling a claim, or rejecting it.
import calls { Seen }
import server/backend { Staff, Tx, User }
import ../share/arrival { Times }
import ../share/refunds { Amount }
import ../share/tickets { Ticket }
import ./access { Opened }
import ./assessment { Assessment, assess }
import ./checks { Checked }
import ./claims
import ./state { Claim, Payment, Reason, Settlement, Stamp, State }

// What a clerk saw when they chose to settle. They're stopped if the log, the rates or the sales
// have changed it since, or if someone else has claimed the ticket. No amount is ever taken from
// it.
pub data Offer {
  claim_id: Text,
  assessment: Assessment,
  other_claims: Int,
  checked: Checked = Checked {},
}

export mutation settle(staff: Staff, edit db: State, edit tx: Tx, seen: Seen<Offer>) {
  found = access.claim_to_decide(db, tx, staff, seen.value.claim_id)
  claims.check_open(db, found.saved)
  ticket = found.saved.journey.ticket
  assessed = assess(db, found.saved.journey)
    else fail calls.invalid("This claim is still waiting for its arrival time or its rates.")
  other_claims = db.claims.count_by(it => it.ticket, ticket) - 1
  checked = checks.of(db, User.of_staff(staff), found.id).checked
  seen.check_unchanged(Offer { claim_id: found.id, assessment: assessed, other_claims, checked })
  checks.refuse_if_contradicted(db, found.saved.journey)
  save_settlement(edit db, tx, found, assessed.worth)
  record_payment(edit db, edit tx, ticket, assessed.worth, assessed)
}

fn save_settlement(edit db: State, tx: Tx, found: Opened, granted: Amount) {
  // The proofs of `State.rules` know only this much about what's saved.
  spec ticket = found.saved.journey.ticket
  claim identical(db, State { ..old db, claims: db.claims, settlements: db.settlements })
  claim db.claims.differs_only_at((old db).claims, found.id)
  claim db.claims.row(found.id)?.owner == found.passenger_id
  claim db.saved_claim(found.id) == Claim { ..found.saved, status: :settled, closed: Stamp(tx) }
  claim db.settlements.differs_only_at((old db).settlements, ticket)
  claim db.settlements.row(ticket) == Settlement { claim_id: found.id, granted }
  claim if (old db).is_valid() and (old db).saved_claim(found.id) == found.saved { db.is_valid() }

  claims.close(edit db, tx, found, :settled)
  db.settlements.insert(found.saved.journey.ticket, Settlement { claim_id: found.id, granted })
}

pub fn record_payment(edit db: State, edit tx: Tx, ticket: Ticket, amount: Int, basis: Assessment) {
  payment = Payment {
    ticket,
    amount,
    delay: basis.times.delay(),
    percent: basis.percent,
    made: Stamp(tx),
  }

  db.payments.insert(tx.new_id(), payment)
}

// What a clerk saw when they chose to reject. A claim may be rejected for having no arrival, for
// earning nothing, for its sale or in favour of another, so they're stopped if any of those has
// changed.
pub data Grounds {
  claim_id: Text,
  times: Times?,
  assessment: Assessment?,
  other_claims: Int,
  other_open_claims: Int,
  checked: Checked = Checked {},
}

// This leaves the ticket free to be claimed again.
export mutation reject(
  staff: Staff,
  edit db: State,
  edit tx: Tx,
  seen: Seen<Grounds>,
  reason: Reason,
) {
  found = access.claim_to_decide(db, tx, staff, seen.value.claim_id)
  claims.check_open(db, found.saved)
  seen.check_unchanged(grounds_for(db, User.of_staff(staff), found))
  claims.close(edit db, tx, found, :rejected(reason))
}

fn grounds_for(db: State, user: User, found: Opened) -> Grounds {
  journey = found.saved.journey
  Grounds {
    claim_id: found.id,
    times: db.arrivals.get(journey.stop.key())?.latest.times,
    assessment: assess(db, journey),
    other_claims: db.claims.count_by(it => it.ticket, journey.ticket) - 1,
    other_open_claims: db.claims.count_by(it => it.open_ticket, journey.ticket) - 1,
    checked: checks.of(db, user, found.id).checked,
  }
}
