// What settling any number of claims does to the saved rows, for the proofs of `State.rules`.
part of state

// Between `before` and `after`, `clerk` settled this claim, as they may settle one alone.
pub spec fn was_settled(before: State, after: State, clerk: Stamp, id: Str) -> Bool {
  was = before.saved_claim(id) else return false
  assessed = assess(before, was.journey) else return false
  was.status is :open
    and before.settlements.row(was.journey.ticket) is none
    and not checks.is_journey_contradicted(before.sales, was.journey)
    and not access.is_claiming(before, clerk.user_id, was.journey.ticket)
    and before.claims.row(id)?.owner != clerk.user_id
    and after.claims.row(id)?.owner == before.claims.row(id)?.owner
    and after.saved_claim(id) == Claim { ..was, status: :settled, closed: clerk }
    and after.settlements.row(was.journey.ticket)
      == Settlement { claim_id: id, granted: assessed.worth }
}

// This payment is new, and is `clerk`'s for a ticket that they settled.
spec fn was_paid(before: State, after: State, clerk: Stamp, id: Str) -> Bool {
  payment = after.payments.row(id) else return false
  before.payments.row(id) is none
    and payment.made == clerk
    and before.settlements.row(payment.ticket) is none
    and after.settlements.row(payment.ticket) is some(settlement)
    and before.saved_claim(settlement.claim_id) is some(was)
    and assess(before, was.journey) is some(assessed)
    and payment.percent == assessed.percent
    and payment.delay == assessed.times.delay()
}

// Each claim, settlement and payment is as it was, or was changed by `clerk` settling a claim.
pub spec fn only_settles(before: State, after: State, clerk: Stamp) -> Bool {
  claims_follow = every id: Text {
    after.claims.row(id) == before.claims.row(id) or was_settled(before, after, clerk, id)
  }

  payments_follow = every id: Text {
    after.payments.row(id) == before.payments.row(id) or was_paid(before, after, clerk, id)
  }

  identical(after, State {
    ..before,
    claims: after.claims,
    settlements: after.settlements,
    payments: after.payments,
  })
    and claims_follow
    and payments_follow
    and every ticket: Text {
      after.settlements.row(ticket) == before.settlements.row(ticket)
        or (after.settlements.row(ticket) is some(settlement)
          and before.saved_claim(settlement.claim_id)?.journey.ticket == ticket
          and was_settled(before, after, clerk, settlement.claim_id))
    }
}

// Each ticket's payments have grown by as much as its grant.
pub spec fn totals_follow(before: State, after: State) -> Bool {
  every ticket: Text {
    after.payments.sum_change(before.payments, it => if it.ticket == ticket {
      Int(it.amount)
    } else {
      0
    })
      == Int(after.settlements.row(ticket)?.granted else 0)
        - Int(before.settlements.row(ticket)?.granted else 0)
  }
}
