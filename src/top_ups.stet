// Settled claims that are now owed more, because a time was corrected or the rates were raised.
import calls { Seen }
import fields
import time { Date }
import server/backend { Staff, Tx, User }
import ../share/stages { Stage }
import ./access
import ./assessment { assess }
import ./checks { Checked, Difference }
import ./roles
import ./settling
import ./state { Settlement, State }
import ./summaries { Summary, is_contradicted, is_owed_more, summarize }

// What a clerk saw when they chose to top a claim up.
pub data TopUp { claim_id: Text, granted: Int, worth: Int, checked: Checked = Checked {} }

// It can't be topped up until `held_for` is empty.
pub data Shortfall { summary: Summary, top_up: TopUp, held_for: List<Difference> }

pub Shortfall is fields.Fields

// The ids of the claims that are owed more, whether or not they're held.
fn owed_more(db: State, user: User) -> List<Text> {
  claim if db.is_valid() and access.may(user.role, :see_claims) { succeeds }
  claim if succeeds and db.is_valid() {
    every id: Text { result.has(id) == is_owed_more(db, id) }
  }

  claim if succeeds and db.is_valid() { result.all_distinct(id => id) }
  claim if succeeds and db.is_valid() {
    result == db.settlements.all()
      .values()
      .filter(it => is_owed_more(db, it.claim_id))
      .map(it => it.claim_id)
  }

  settlements = db.settlements.all().values()
  prove if db.is_valid() {
    every it in settlements {
      db.saved_claim(it.claim_id) is some(saved) and db.settlements.row(saved.journey.ticket) == it
    }
  }

  prove if db.is_valid() {
    every i, it in settlements {
      db.saved_claim(it.claim_id)?.journey.ticket == db.settlements.entries()[i].0
    }
  }

  prove if db.is_valid() { settlements.all_distinct(it => it.claim_id) }
  short = settlements.filter(settlement => is_short(db, user, settlement))
  prove if db.is_valid() {
    short == settlements.filter(it => is_owed_more(db, it.claim_id))
  }

  short.map(settlement => settlement.claim_id)
}

fn is_short(db: State, user: User, settlement: Settlement) -> Bool {
  claim if succeeds and db.is_valid() {
    every ticket: Text {
      if db.settlements.row(ticket) == settlement {
        result == is_owed_more(db, settlement.claim_id)
      }
    }
  }

  journey = access.find_claim(db, user, settlement.claim_id).saved.journey
  assess(db, journey) is some(assessed) and assessed.worth > settlement.granted
}

// This leaves out the claims that are on hold, as `count_on_run` does.
export query count(staff: Staff, db: State) -> Int {
  claim if succeeds and db.is_valid() {
    result == db.settlements.all()
      .values()
      .count(it => is_owed_more(db, it.claim_id) and not is_contradicted(db, it.claim_id))
  }

  user = access.claims_reader(staff)
  owed = owed_more(db, user)
  payable = owed.count(id => not is_held(db, user, id))
  prove payable == owed.count(id => not is_contradicted(db, id))
  prove if db.is_valid() {
    payable == db.settlements.all()
      .values()
      .filter(it => is_owed_more(db, it.claim_id))
      .count(it => not is_contradicted(db, it.claim_id))
  }

  payable
}

fn is_held(db: State, user: User, id: Str) -> Bool {
  claim if succeeds { result == is_contradicted(db, id) }

  checks.sales_contradict(db, access.find_claim(db, user, id).saved.journey)
}

export query count_on_run(staff: Staff, db: State, train_id: Text, day: Date) -> Int {
  user = access.claims_reader(staff)
  ids = db.claims.all_by(it => it.stop).under((train_id, day)).keys()
  ids.count(id => summarize(db, user, id).stage is :owed_more)
}

export query list(staff: Staff, db: State) -> List<Shortfall> {
  claim if db.is_valid() { succeeds == (roles.with_rank(staff.role) is not :passenger) }

  // Every settled claim that's owed more is listed, and no other.
  claim if succeeds and db.is_valid() {
    every id: Text {
      result.any(row => row.summary.id == id) == is_owed_more(db, id)
    }
  }

  // Each says so, or that it's on hold, and offers just the difference.
  claim if succeeds and db.is_valid() {
    every row in result {
      row.summary.is_true_of(db, User.of_staff(staff))
        and row.summary.stage
          == if is_contradicted(db, row.summary.id) {
            Stage.top_up_on_hold
          } else {
            Stage.owed_more
          }
        and row.top_up.claim_id == row.summary.id
        and row.summary.granted == row.top_up.granted
        and row.summary.assessment is some(assessed)
        and assessed.worth == row.top_up.worth
    }
  }

  // Each has its check, and is held just when the sales contradict it.
  claim if succeeds {
    every row in result {
      row.top_up.checked.check == checks.check_of(db, row.summary.id)
        and row.held_for.is_empty() == (row.top_up.checked.check is not :contradicted)
    }
  }

  user = access.claims_reader(staff)
  owed_more(db, user).map(id => shortfall_of(db, user, id))
}

fn shortfall_of(db: State, user: User, id: Str) -> Shortfall {
  claim if db.is_valid() and db.claims.row(id) is not none and access.may(user.role, :see_claims) {
    succeeds
  }

  claim if succeeds { result.summary.id == id and result.top_up.claim_id == id }
  claim if succeeds and db.is_valid() { result.summary.is_true_of(db, user) }

  (summary, finding) = (summarize(db, user, id), checks.of(db, user, id))
  top_up = TopUp {
    claim_id: summary.id,
    granted: summary.granted else 0,
    worth: summary.assessment?.worth else 0,
    checked: finding.checked,
  }

  Shortfall { summary, top_up, held_for: finding.contradictions }
}

// Pays all of them, or none if any has changed since the clerk saw it.
export mutation pay(staff: Staff, edit db: State, edit tx: Tx, seen: Seen<List<TopUp>>) {
  access.permit(staff.role, :decide_claims)
  current = seen.value.map(it => shortfall_of(db, User.of_staff(staff), it.claim_id).top_up)
  seen.check_unchanged(current)
  spec before = db.settlements
  for top_up in current {
    // This is for the proof that every grant follows the log and the sales.
    invariant every ticket: Text {
      if db.settlements.row(ticket) is some(settlement) and before.row(ticket) != settlement {
        state.follows_the_log(db, ticket, settlement)
      }
    }

    invariant every ticket: Text {
      if db.settlements.row(ticket) is some(settlement) and before.row(ticket) != settlement {
        db.saved_claim(settlement.claim_id) is some(saved)
          and not checks.is_journey_contradicted(db.sales, saved.journey)
      }
    }

    pay_one(edit db, edit tx, staff, top_up.claim_id)
  }
}

fn pay_one(edit db: State, edit tx: Tx, staff: Staff, claim_id: Str) {
  saved = access.claim_to_decide(db, tx, staff, claim_id).saved
  ticket = saved.journey.ticket
  nothing_owed = calls.invalid("Ticket {ticket} isn't owed a top-up on this claim.")
  settlement = db.settlements.get(ticket) else fail nothing_owed
  assessed = assess(db, saved.journey) else fail nothing_owed
  is_the_settled_claim = saved.status is :settled and settlement.claim_id == claim_id
  if not is_the_settled_claim or assessed.worth <= settlement.granted { fail nothing_owed }
  checks.refuse_if_contradicted(db, saved.journey)

  db.settlements.put(ticket, Settlement { ..settlement, granted: assessed.worth })
  settling.record_payment(edit db, edit tx, ticket, assessed.worth - settlement.granted, assessed)
}
