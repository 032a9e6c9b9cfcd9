// Who may see and do what. Queries and mutations ask here, and don't test the user themselves.
import calls
import server/backend { Staff, Tx, User }
import server/private_rows
import ./roles { Role }
import ./state { Claim, State }

pub type Duty = see_claims | decide_claims | keep_log | load_sales | manage_people

// Seeing claims includes the sales. Keeping the log includes the timetables and the rates.
table has_duty(role: Role, duty: Duty) -> Bool {
  :admin                | _                        => true
  :clerk or :controller | :see_claims              => true
  :clerk                | :decide_claims           => true
  :controller           | :keep_log or :load_sales => true
  _                     | _                        => false
}

// Only an admin can both make a train late and pay out for it.
claim every role: Role {
  role is :admin or not (has_duty(role, :keep_log) and has_duty(role, :decide_claims))
}

table refusal(duty: Duty) -> Str {
  :see_claims    => "Only staff can see other people's claims."
  :decide_claims => "Only a clerk can decide a claim."
  :keep_log      => "Only a controller can change timetables, times and rates."
  :load_sales    => "Only a controller can load sales."
  :manage_people => "Only an admin can manage people."
}

pub fn may(rank: Int, duty: Duty) -> Bool { has_duty(roles.with_rank(rank), duty) }

pub fn permit(rank: Int, duty: Duty) {
  if not may(rank, duty) { fail calls.forbidden(refusal(duty)) }
}

// Returns a member of staff as a user for whom `find_claim` opens every claim.
pub fn claims_reader(staff: Staff) -> User {
  permit(staff.role, :see_claims)
  User.of_staff(staff)
}

// A claim that the user has been allowed to look inside.
pub data Opened { id: Text, passenger_id: Text, saved: Claim }

const no_such_claim = "There's no such claim."

// A stranger gets the same answer as for a claim that doesn't exist.
pub fn find_claim(db: State, user: User, id: Str) -> Opened {
  claim succeeds
    == (db.claims.row(id) is some(stored)
      and (stored.owner == user.id or roles.with_rank(user.role) is not :passenger))

  claim if succeeds {
    db.claims.row(id) is some(stored)
      and identical(stored, private_rows.Private(result.passenger_id, result.saved))
  }

  row = db.claims.get(id) else fail calls.not_found(no_such_claim)
  reader = private_rows.read_as(if may(user.role, :see_claims) { row.owner } else { user.id })
  saved = row.read(reader) else fail calls.not_found(no_such_claim)
  Opened { id, passenger_id: row.owner, saved }
}

pub fn own_claim(db: State, user: User, id: Str) -> Opened {
  found = find_claim(db, user, id)
  if found.passenger_id != user.id { fail calls.forbidden("That isn't your claim.") }
  found
}

// The ids of the other claims for this one's ticket. A passenger isn't told of any.
pub fn other_claims(db: State, user: User, found: Opened) -> List<Text> {
  if not may(user.role, :see_claims) { return [] }
  db.claims
    .all_with_key(it => it.ticket, found.saved.journey.ticket)
    .keys()
    .filter(id => id != found.id)
}

pub spec fn is_claiming(db: State, user_id: Str, ticket: Str) -> Bool {
  any id: Text {
    db.claims.row(id)?.owner == user_id
      and db.saved_claim(id) is some(saved)
      and saved.status is :open
      and saved.journey.ticket == ticket
  }
}

// Settling a ticket closes all of its claims, so one that lost is no bar to a top-up.
pub fn has_open_claim(db: State, user_id: Str, ticket: Str) -> Bool {
  claim result or not is_claiming(db, user_id, ticket) or db.settlements.row(ticket) is not none

  db.claims.count_by(it => it.open_ticket_and_passenger, (ticket, user_id)) > 0
    and not db.settlements.has(ticket)
}

// The page asks this, so that it offers only what `claim_to_decide` allows.
pub fn may_decide(db: State, user: User, passenger_id: Str, ticket: Str) -> Bool {
  may(user.role, :decide_claims)
    and passenger_id != user.id
    and not has_open_claim(db, user.id, ticket)
}

pub fn claim_to_decide(db: State, tx: Tx, staff: Staff, id: Str) -> Opened {
  permit(staff.role, :decide_claims)
  found = find_claim(db, User.of_staff(staff), id)
  if found.passenger_id == tx.user_id {
    fail calls.forbidden("Another clerk has to decide your own claim.")
  }

  if has_open_claim(db, tx.user_id, found.saved.journey.ticket) {
    fail calls.forbidden("You've claimed this ticket too, so another clerk has to decide.")
  }

  found
}
