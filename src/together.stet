// Settling a train's claims together, where the sales leave nothing for a clerk to check.
import calls { Seen }
import fields
import time { Date }
import server/backend { Staff, Tx, User }
import ./access
import ./assessment { assess }
import ./checks { Check }
import ./roles
import ./settling { Offer }
import ./state { Stamp, State }
import ./summaries { Summary, summarize }

const max_reasons = 5

pub data Offered { summary: Summary, offer: Offer }

pub Offered is fields.Fields

// `why` follows the ticket's number in a sentence.
type Standing = qualifies(Offered) | barred(why: Text)

// It's ready and matches, is worth something, isn't the clerk's own, and is its ticket's only
// claim.
spec fn qualifies(db: State, user: User, offer: Offer) -> Bool {
  opaque

  id = offer.claim_id
  journey = db.saved_claim(id)?.journey else return false
  access.may(user.role, :decide_claims)
    and summaries.is_assessed(db, id)
    and checks.check_of(db, id) == Check.matches
    and assess(db, journey) == offer.assessment
    and offer.assessment.worth > 0
    and db.claims.row(id)?.owner != user.id
    and every other: Text {
      other == id or db.saved_claim(other)?.journey.ticket != journey.ticket
    }
}

fn standing_of(db: State, user: User, id: Str) -> Standing {
  summary = summarize(db, user, id)
  if summary.stage is :withdrawn { return :barred("has been withdrawn") }
  if summary.stage is :rejected { return :barred("has been rejected") }
  if db.settlements.has(summary.ticket) { return :barred("has already been settled") }
  assessment = summary.assessment else return :barred("is waiting for its time or its rates")
  if claims_for(db, summary.ticket).any(other => other != id) {
    return :barred("has another claim")
  }

  if not summary.may_decide { return :barred("is your own claim") }
  if assessment.worth == 0 { return :barred("is worth nothing") }
  checked = checks.of(db, user, id).checked
  if checked.check is not :matches { return :barred("doesn't match its sale") }
  :qualifies(Offered {
    summary,
    offer: Offer { claim_id: id, assessment, other_claims: 0, checked },
  })
}

fn claims_for(db: State, ticket: Str) -> List<Text> {
  claim every id: Text {
    result.has(id) == (db.saved_claim(id)?.journey.ticket == ticket)
  }

  db.claims.all_with_key(it => it.ticket, ticket).keys()
}

fn offered(db: State, user: User, id: Str) -> Offered? {
  claim if succeeds and db.is_valid() and result is some(found) { qualifies(db, user, found.offer) }

  if standing_of(db, user, id) is :qualifies(found) { found } else { none }
}

pub data Batch { train_id: Text, day: Date, train: Text, claims: Int = 0, total: Int = 0 }

// Each train and day that has claims for this person to settle together, earliest day first.
export query list(staff: Staff, db: State) -> List<Batch> {
  user = access.claims_reader(staff)
  if not access.may(staff.role, :decide_claims) { return [] }
  var batches = Map<(Text, Date), Batch>()
  for row in db.claims.all_by(it => it.open_ticket) {
    if not db.sales.has(row.walk_key()) { continue }  // It can't match, so this saves assessing it.
    Offered { summary, offer } = offered(db, user, row.key()) else continue
    (train_id, day) = (summary.stop.train_id, summary.stop.day)
    edit batch =
      batches.get_or_insert((train_id, day), Batch { train_id, day, train: summary.train })
    batch.claims += 1
    batch.total += offer.assessment.worth
  }

  batches.values().sorted_by(it => (it.day, it.train[..]))
}

// The oldest comes first.
export query on_run(staff: Staff, db: State, train_id: Text, day: Date) -> List<Offered> {
  user = access.claims_reader(staff)
  ids = db.claims.all_by(it => it.stop).under((train_id, day)).keys()
  ids.sorted().filter_map(id => offered(db, user, id))
}

// Settles all of them, or none. It looks at no other claim, so one that has qualified since waits.
export mutation settle(staff: Staff, edit db: State, edit tx: Tx, seen: Seen<List<Offer>>) {
  // Each qualified, and is granted what it's worth alone. No other claim changes.
  spec clerk = Stamp { user_id: old tx.user_id, at: old tx.now }
  claim if succeeds and (old db).is_valid() {
    every offer in seen.value { qualifies(old db, User.of_staff(staff), offer) }
  }

  claim if succeeds {
    every offer in seen.value { state.was_settled(old db, db, clerk, offer.claim_id) }
  }

  claim if succeeds {
    every id: Text {
      seen.value.any(it => it.claim_id == id) or db.claims.row(id) == (old db).claims.row(id)
    }
  }

  // The proofs of `State.rules` know only this much about what's saved.
  claim if succeeds {
    state.only_settles(old db, db, clerk) and state.totals_follow(old db, db)
  }

  claim if succeeds and (old db).is_valid() { db.is_valid() }
  claim if succeeds { roles.with_rank(staff.role) is :clerk | :admin }
  claim tx.user_id == old tx.user_id and tx.now == old tx.now and tx.role == old tx.role

  access.permit(staff.role, :decide_claims)
  check_unchanged(db, User.of_staff(staff), seen)
  offers = seen.value
  spec before = db
  for done, offer in offers {
    invariant state.only_settles(before, db, clerk)
    invariant state.totals_follow(before, db)
    invariant if before.is_valid() { db.is_valid() }
    invariant every earlier in offers[..done] {
      state.was_settled(before, db, clerk, earlier.claim_id)
    }

    invariant every id: Text {
      offers[..done].any(it => it.claim_id == id) or db.claims.row(id) == before.claims.row(id)
    }

    settling.settle(staff, edit db, edit tx, Seen.of(offer))
    prove state.was_settled(before, db, clerk, offer.claim_id)
  }
}

fn check_unchanged(db: State, user: User, seen: Seen<List<Offer>>) {
  claim if succeeds and db.is_valid() {
    every offer in seen.value { qualifies(db, user, offer) }
  }

  current = seen.value.filter_map(it => offered(db, user, it.claim_id)?.offer)
  if current != seen.value {
    seen.check_unchanged(current, message: why_not(db, user, seen.value))
  }
}

fn why_not(db: State, user: User, offers: [Offer]) -> Text {
  reasons = offers.filter_map(was => {
    why: Text = match standing_of(db, user, was.claim_id) {
      :barred(bar) => bar
      :qualifies(now) if now.offer == was => return none
      :qualifies(now) if now.offer.assessment == was.assessment => "has a changed sale"
      :qualifies(_) => "has a changed time or amount"
    }

    some("Ticket {summarize(db, user, was.claim_id).ticket} {why}.")
  })

  named = reasons[..min(reasons.size, max_reasons)]
  others = reasons.size - named.size
  more = if others > 0 {
    " {others.with_noun("other claim has", "other claims have")} changed too."
  } else {
    ""
  }

  "Nothing was settled. {named.join(" ")}{more}"
}
