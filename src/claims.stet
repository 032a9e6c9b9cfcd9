// A passenger's own claims.
import calls
import server/backend { Tx, User }
import server/private_rows { Private }
import ../share/arrival { TrainStop }
import ../share/rail_time { Day }
import ../share/refunds { Fare }
import ../share/tickets
import ./access { Opened }
import ./log
import ./roles
import ./state { Claim, Journey, Stamp, State, Status }
import ./summaries { Summary, summarize }

const max_undecided = 200

pub data NewClaim { ticket: Text, day: Day, train_id: Text, station: Text, fare: Fare }

export mutation make(user: User, edit db: State, edit tx: Tx, asked: NewClaim) -> Text {
  check_room(db, user)
  ticket = tickets.parse(asked.ticket) else fail calls.invalid(tickets.format_hint, field: "ticket")
  stop = TrainStop { train_id: asked.train_id, day: asked.day, station: asked.station }
  if log.train_calling_at(db, stop).departure(stop.day).is_after(rail_time.at(tx.now)) {
    fail calls.invalid(
      "That train hasn't left yet. Give the day on which yours left.",
      field: "day",
    )
  }

  check_unclaimed(db, user, ticket)
  id = tx.new_id()
  journey = Journey { ticket, stop, fare: asked.fare }
  email = tx.members.get(tx.user_id)?.name else panic("a signed-in user has an account")
  save_new(edit db, id, tx.user_id, Claim { journey, email, made_at: tx.now })
  id
}

fn save_new(edit db: State, id: Str, passenger_id: Str, made: Claim) {
  // The proofs of `State.rules` know only this much about what's saved.
  claim identical(db, State { ..old db, claims: db.claims })
  claim db.claims.differs_only_at((old db).claims, id) and (old db).claims.row(id) is none
  claim db.claims.row(id)?.owner == passenger_id and db.saved_claim(id) == made
  claim if (old db).is_valid() and db.trains.row(made.journey.stop.train_id) is not none {
    made.status is :settled or db.is_valid()
  }

  db.claims.insert(id, Private(passenger_id, made))
}

// A claim whose ticket was settled on another is still saved as open, but takes up no room.
fn check_room(db: State, user: User) {
  claim fails
    == (state.open_claims_of(db, user.id).count(id => summaries.is_undecided(db, id)) >= 200)

  undecided = state.open_claims_of(db, user.id).count(id => {
    not db.settlements.has(access.find_claim(db, user, id).saved.journey.ticket)
  })

  if undecided >= max_undecided {
    fail calls.invalid(
      "An account can have at most {max_undecided} undecided claims. Withdraw one, or wait until a clerk has decided one."
    )
  }
}

// Someone else's open claim is no bar, or a stranger could lock a passenger out of their own
// ticket.
fn check_unclaimed(db: State, user: User, ticket: Str) {
  if db.settlements.has(ticket) {
    fail calls.invalid("This ticket has already been settled.", field: "ticket")
  }

  if access.has_open_claim(db, user.id, ticket) {
    fail calls.invalid("You already have an open claim for this ticket.", field: "ticket")
  }
}

// The latest comes first.
export query mine(user: User, db: State) -> List<Summary> {
  claim if db.is_valid() { succeeds }
  claim if succeeds and db.is_valid() {
    every summary in result { summary.is_true_of(db, user) }
  }

  // A hold would tell a passenger what the sales say.
  claim if succeeds and roles.with_rank(user.role) is :passenger {
    every summary in result { summary.stage is not :on_hold | :top_up_on_hold }
  }

  claim if succeeds {
    every id: Text {
      result.any(it => it.id == id) == (db.claims.row(id)?.owner == user.id)
    }
  }

  ids = db.claims.all_with_key(it => it.passenger, user.id).reversed().keys()
  ids.map(id => summarize(db, user, id))
}

export mutation withdraw(user: User, edit db: State, edit tx: Tx, id: Text) {
  found = access.own_claim(db, user, id)
  check_open(db, found.saved)
  close(edit db, tx, found, :withdrawn)
}

pub fn check_open(db: State, saved: Claim) {
  match saved.status {
    :open if db.settlements.has(saved.journey.ticket) =>
      fail calls.invalid("This ticket has already been settled on another claim.")
    :open => return
    :settled => fail calls.invalid("This claim has already been settled.")
    :rejected(_) => fail calls.invalid("This claim has been rejected.")
    :withdrawn => fail calls.invalid("This claim has been withdrawn.")
  }
}

pub fn close(edit db: State, tx: Tx, found: Opened, status: Status) {
  // Closing an open claim without settling it leaves the claims and the settlements in pairs.
  claim if (old db).is_valid() and (old db).saved_claim(found.id) == found.saved {
    if found.saved.status is :open and status is not :settled { db.is_valid() }
  }

  // The proofs of `State.rules` need to know that it saves just this.
  claim db.claims.differs_only_at((old db).claims, found.id)
  claim db.saved_claim(found.id) == Claim { ..found.saved, status, closed: Stamp(tx) }

  closed = Claim { ..found.saved, status, closed: Stamp(tx) }
  db.claims.put(found.id, Private(found.passenger_id, closed))
}
