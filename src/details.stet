// All that's shown on a claim's own screen.
import server/backend { User }
import ./access
import ./account
import ./checks { Finding }
import ./log { Run }
import ./roles
import ./sales { ShownSale }
import ./state { State }
import ./summaries { Summary, summarize }
import ./trains

pub data Grant { key id: Text, amount: Int, delay: Int, percent: Int, by: Text, at: Moment }
pub data Closing { by: Text, at: Moment, reason: Text }
pub data SaleCheck { finding: Finding, sale: ShownSale? }

pub data Details {
  summary: Summary,
  email: Text,
  run: Run,
  grants: List<Grant>,  // the settlement, and then each top-up
  closing: Closing?,
  other_claims: List<Summary>,  // for the same ticket, which only staff are sent
  sale_check: SaleCheck?,       // which is also only for staff
  is_own: Bool,
}

export query of(user: User, db: State, id: Text) -> Details {
  claim if succeeds and db.is_valid() {
    result.summary.id == id and result.summary.is_true_of(db, user)
  }

  // A passenger gets only their own claim, and isn't told of any other for its ticket.
  claim if succeeds and roles.with_rank(user.role) is :passenger {
    db.claims.row(id)?.owner == user.id and result.other_claims.is_empty()
  }

  // Only staff are sent its check and its sale, or told that it's on hold.
  claim if succeeds {
    if roles.with_rank(user.role) is :passenger {
      result.sale_check is none and result.summary.stage is not :on_hold | :top_up_on_hold
    } else {
      result.sale_check?.finding.checked.check == checks.check_of(db, id)
    }
  }

  // Nobody is shown a payment as theirs when it went to another claim.
  claim if succeeds and db.is_valid() {
    every grant in result.grants {
      db.payments.row(grant.id) is some(payment)
        and db.settlements.row(payment.ticket)?.claim_id == id
        and (grant.amount, grant.delay, grant.percent)
          == (Int(payment.amount), payment.delay, Int(payment.percent))
    }
  }

  found = access.find_claim(db, user, id)
  (saved, summary) = (found.saved, summarize(db, user, id))
  stop = summary.stop
  timetable = trains.timetable_on(db, stop.train_id, stop.day)
  Details {
    summary,
    email: saved.email,
    run: log.run_of(db, stop.train_id, timetable, stop.day),
    grants: if saved.status is :settled { grants_for(db, summary.ticket) } else { [] },
    closing: saved.closed.map(stamp => Closing {
      by: account.name_of(db, stamp.user_id),
      at: stamp.at,
      reason: if saved.status is :rejected(reason) { reason } else { "" },
    }),
    other_claims: access.other_claims(db, user, found).map(other => summarize(db, user, other)),
    sale_check: sale_check_for(db, user, id, summary.ticket),
    is_own: found.passenger_id == user.id,
  }
}

fn sale_check_for(db: State, user: User, id: Str, ticket: Str) -> SaleCheck? {
  if not access.may(user.role, :see_claims) { return none }
  SaleCheck {
    finding: checks.of(db, user, id),
    sale: db.sales.get(ticket).map(sale => sales.shown(db, sale)),
  }
}

fn grants_for(db: State, ticket: Str) -> List<Grant> {
  db.payments.all_with_key(it => it.ticket, ticket).to_list().map(((id, payment)) => Grant {
    id,
    amount: payment.amount,
    delay: payment.delay,
    percent: payment.percent,
    by: account.name_of(db, payment.made.user_id),
    at: payment.made.at,
  })
}
