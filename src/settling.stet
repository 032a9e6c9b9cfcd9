// A clerk's decisions: settling a claim, or rejecting it.
import calls { Seen }
import server/backend { Staff, Tx }
import ./access
import ./assessment { Assessment, assess }
import ./claims
import ./state { Journey, Payment, Reason, Settlement, Stamp, State }
import ./tickets { Ticket }

// What a clerk saw when they chose to settle. They're stopped if the log or the rates have changed
// it since, or if someone else has claimed the ticket. No amount is ever taken from it.
pub data Offer { claim_id: Text, assessment: Assessment, other_claims: Int }

export mutation settle(staff: Staff, edit db: State, edit tx: Tx, seen: Seen<Offer>) {
  found = access.claim_to_decide(db, tx, staff, seen.value.claim_id)
  claims.check_open(db, found.saved)
  ticket = found.saved.journey.ticket
  assessed = assess(db, found.saved.journey)
    else fail calls.invalid("This claim is still waiting for its arrival time or its rates.")
  other_claims = db.claims.count_by(it => it.ticket, ticket) - 1
  seen.check_unchanged(Offer { claim_id: found.id, assessment: assessed, other_claims })

  spec owner = db.claims.row(found.id)?.owner
  spec before = db
  spec id = found.id
  spec journey = found.saved.journey
  claims.close(edit db, tx, found, :settled)

  // The proof that a claim never changes needs this step.
  prove db.claims.row(found.id)?.owner == owner
  db.settlements.insert(ticket, Settlement { claim_id: found.id, granted: assessed.worth })
  record_payment(edit db, edit tx, ticket, assessed.worth, assessed)

  // And the proof that settled claims and settlements stay in pairs needs this one.
  proof settling_makes_a_pair(before, db, id, journey)
}

proof fn settling_makes_a_pair(before: State, after: State, id: Text, journey: Journey) {
  require before.saved_claim(id)?.journey == journey, before.settlements.row(journey.ticket) is none
  require after.saved_claim(id) is some(saved)
    and saved.journey == journey
    and saved.status is :settled
  require after.settlements.row(journey.ticket)?.claim_id == id
  require after.claims.differs_only_at(before.claims, id), identical(after.trains, before.trains)
  require after.settlements.differs_only_at(before.settlements, journey.ticket)
  claim if before.is_valid() { after.is_valid() }
}

pub fn record_payment(edit db: State, edit tx: Tx, ticket: Ticket, amount: Int, basis: Assessment) {
  payment = Payment {
    ticket,
    amount,
    delay: basis.times.delay(),
    percent: basis.percent,
    made: Stamp(tx),
  }

  db.payments.insert(tx.new_id(), payment)
}

// This leaves the ticket free to be claimed again. What a claim says never changes, so its id is
// all that the clerk has to have seen.
export mutation reject(staff: Staff, edit db: State, edit tx: Tx, id: Text, reason: Reason) {
  found = access.claim_to_decide(db, tx, staff, id)
  claims.check_open(db, found.saved)
  claims.close(edit db, tx, found, :rejected(reason))
}
