// Settling a train's claims together, where the sales leave nothing for a clerk to check.
import calls { Seen }
import fields
import time { Date }
import server/backend { Staff, Tx, User }
import ./access
import ./checks
import ./settling { Offer }
import ./state { State }
import ./summaries { Summary, summarize }

const max_reasons = 5

pub data Offered { summary: Summary, offer: Offer }

pub Offered is fields.Fields

// `why` follows the ticket's number in a sentence.
type Standing = qualifies(Offered) | barred(why: Text)

fn standing_of(db: State, user: User, id: Str) -> Standing {
  summary = summarize(db, user, id)
  if summary.stage is :withdrawn { return :barred("has been withdrawn") }
  if summary.stage is :rejected { return :barred("has been rejected") }
  if db.settlements.has(summary.ticket) { return :barred("has already been settled") }
  assessment = summary.assessment else return :barred("is waiting for its time or its rates")
  if db.claims.count_by(it => it.ticket, summary.ticket) > 1 { return :barred("has another claim") }
  if not summary.may_decide { return :barred("is your own claim") }
  if assessment.worth == 0 { return :barred("is worth nothing") }
  checked = checks.of(db, user, id).checked
  if checked.check is not :matches { return :barred("doesn't match its sale") }
  :qualifies(Offered {
    summary,
    offer: Offer { claim_id: id, assessment, other_claims: 0, checked },
  })
}

fn offered(db: State, user: User, id: Str) -> Offered? {
  if standing_of(db, user, id) is :qualifies(found) { found } else { none }
}

pub data Batch { train_id: Text, day: Date, train: Text, claims: Int = 0, total: Int = 0 }

// Each train and day that has claims for this person to settle together, earliest day first.
export query list(staff: Staff, db: State) -> List<Batch> {
  user = access.claims_reader(staff)
  if not access.may(staff.role, :decide_claims) { return [] }
  var batches = Map<(Text, Date), Batch>()
  for row in db.claims.all_by(it => it.open_ticket) {
    if not db.sales.has(row.walk_key()) { continue }  // It can't match, so this saves assessing it.
    Offered { summary, offer } = offered(db, user, row.key()) else continue
    (train_id, day) = (summary.stop.train_id, summary.stop.day)
    edit batch =
      batches.get_or_insert((train_id, day), Batch { train_id, day, train: summary.train })
    batch.claims += 1
    batch.total += offer.assessment.worth
  }

  batches.values().sorted_by(it => (it.day, it.train[..]))
}

// The oldest comes first.
export query on_run(staff: Staff, db: State, train_id: Text, day: Date) -> List<Offered> {
  user = access.claims_reader(staff)
  ids = db.claims.all_by(it => it.stop).under((train_id, day)).keys()
  ids.sorted().filter_map(id => offered(db, user, id))
}

// Settles all of them, or none. It looks at no other claim, so one that has qualified since waits.
export mutation settle(staff: Staff, edit db: State, edit tx: Tx, seen: Seen<List<Offer>>) {
  access.permit(staff.role, :decide_claims)
  user = User.of_staff(staff)
  current = seen.value.filter_map(it => offered(db, user, it.claim_id)?.offer)
  if current != seen.value {
    seen.check_unchanged(current, message: why_not(db, user, seen.value))
  }

  for offer in current { settling.settle(staff, edit db, edit tx, Seen.of(offer)) }
}

fn why_not(db: State, user: User, offers: [Offer]) -> Text {
  reasons = offers.filter_map(was => {
    why: Text = match standing_of(db, user, was.claim_id) {
      :barred(bar) => bar
      :qualifies(now) if now.offer == was => return none
      :qualifies(now) if now.offer.assessment == was.assessment => "has a changed sale"
      :qualifies(_) => "has a changed time or amount"
    }

    some("Ticket {summarize(db, user, was.claim_id).ticket} {why}.")
  })

  named = reasons[..min(reasons.size, max_reasons)]
  others = reasons.size - named.size
  more = if others > 0 {
    " {others.with_noun("other claim has", "other claims have")} changed too."
  } else {
    ""
  }

  "Nothing was settled. {named.join(" ")}{more}"
}
