// Each day's payments, for whoever sends the money.
import fields
import time { Date }
import server/backend { Now, Staff, User }
import ../share/rail_time { Day }
import ./access
import ./account
import ./state { Payment, State }
import ./summaries { Summary, summarize }

pub data PaymentRow {
  key id: Text,
  summary: Summary,
  amount: Int,
  is_top_up: Bool,
  clerk: Text,
  at: Moment,
}

pub PaymentRow is fields.Fields

pub data DayOfPayments { day: Date, rows: List<PaymentRow> }

// The day is today, unless another is chosen. A settlement for nothing is left out.
export query on_day(staff: Staff, db: State, now: Now, chosen: Day?) -> DayOfPayments {
  user = access.claims_reader(staff)
  day: Date = chosen else rail_time.today(now)
  paid = db.payments.all_with_key(it => it.day, day).to_list().filter(it => it.1.amount > 0)
  DayOfPayments { day, rows: paid.map(((id, payment)) => row_for(db, user, id, payment)) }
}

fn row_for(db: State, user: User, id: Str, payment: Payment) -> PaymentRow {
  settlement = db.settlements.get(payment.ticket) else panic("a paid ticket has been settled")
  PaymentRow {
    id,
    summary: summarize(db, user, settlement.claim_id),
    amount: payment.amount,
    is_top_up: db.payments.all_with_key(it => it.ticket, payment.ticket).keys()[0] != id,
    clerk: account.name_of(db, payment.made.user_id),
    at: payment.made.at,
  }
}
