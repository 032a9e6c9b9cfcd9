// A claim as the screens show it.
import fields
import server/backend { User }
import ../share/arrival { TrainStop }
import ../share/stages { Stage }
import ./access { Opened }
import ./account
import ./assessment { Assessment, assess }
import ./checks
import ./roles
import ./state { Claim, State }
import ./trains

pub data Summary {
  key id: Text,
  passenger: Text,
  ticket: Text,
  train: Text,
  stop: TrainStop,
  fare: Int,
  made_at: Moment,
  stage: Stage,
  assessment: Assessment?,
  granted: Int?,  // none unless this claim was settled
  may_decide: Bool,
}

pub Summary is fields.Fields

// It's open, and its ticket hasn't been settled on another claim.
pub spec fn is_undecided(db: State, id: Str) -> Bool {
  db.saved_claim(id) is some(saved)
    and saved.status is :open
    and db.settlements.row(saved.journey.ticket) is none
}

// It's undecided and has an amount, so it's either ready or on hold.
pub spec fn is_assessed(db: State, id: Str) -> Bool {
  is_undecided(db, id)
    and db.saved_claim(id) is some(saved)
    and assess(db, saved.journey) is not none
}

pub spec fn is_owed_more(db: State, id: Str) -> Bool {
  db.saved_claim(id) is some(saved)
    and saved.status is :settled
    and db.settlements.row(saved.journey.ticket) is some(settlement)
    and assess(db, saved.journey) is some(assessed)
    and assessed.worth > settlement.granted
}

pub spec fn is_contradicted(db: State, id: Str) -> Bool {
  db.saved_claim(id) is some(saved) and checks.is_journey_contradicted(db.sales, saved.journey)
}

// What each stage tells whoever reads it.
spec fn is_at_stage(db: State, reader: User, id: Str, stage: Stage) -> Bool {
  saved = db.saved_claim(id) else return false
  sees_hold = roles.with_rank(reader.role) is not :passenger and is_contradicted(db, id)
  is_logged = db.arrivals.row(saved.journey.stop.key()) is not none
  match stage {
    :waiting_for_time => is_undecided(db, id) and not is_logged
    :waiting_for_rates => is_undecided(db, id) and is_logged and not is_assessed(db, id)
    :ready => is_assessed(db, id) and not sees_hold
    :on_hold => is_assessed(db, id) and sees_hold
    :settled => saved.status is :settled and not is_owed_more(db, id)
    :owed_more => is_owed_more(db, id) and not sees_hold
    :top_up_on_hold => is_owed_more(db, id) and sees_hold
    :duplicate => saved.status is :open and not is_undecided(db, id)
    :rejected => saved.status is :rejected(_)
    :withdrawn => saved.status is :withdrawn
  }
}

// Its journey, its stage and its amounts are the saved and assessed ones.
pub spec fn Summary.is_true_of(self, db: State, reader: User) -> Bool {
  saved = db.saved_claim(@id) else return false
  (journey, settlement) = (saved.journey, db.settlements.row(saved.journey.ticket))
  @ticket == journey.ticket
    and @stop == journey.stop
    and @fare == journey.fare
    and @made_at == saved.made_at
    and @assessment == assess(db, journey)
    and is_at_stage(db, reader, @id, @stage)
    and if settlement is some(own) and own.claim_id == @id {
      @granted == Int(own.granted)
    } else {
      @granted is none
    }
}

// Fails unless the user may see this claim.
pub fn summarize(db: State, user: User, id: Str) -> Summary {
  claim if db.is_valid() and db.claims.row(id) is some(row) {
    succeeds == (row.owner == user.id or access.may(user.role, :see_claims))
  }

  claim if succeeds { result.id == id }
  claim if succeeds and db.is_valid() { result.is_true_of(db, user) }

  Opened { passenger_id, saved, .. } = access.find_claim(db, user, id)
  journey = saved.journey
  assessed = assess(db, journey)
  granted: Int? = if saved.status is :settled {
    db.settlements.get(journey.ticket)?.granted
  } else {
    none
  }

  Summary {
    id,
    passenger: account.name_of(db, passenger_id),
    ticket: journey.ticket,
    train: trains.title_of(db, journey.stop.train_id),
    stop: journey.stop,
    fare: journey.fare,
    made_at: saved.made_at,
    stage: stage_of(db, user, saved, assessed, granted),
    assessment: assessed,
    granted,
    may_decide: access.may_decide(db, user, passenger_id, journey.ticket),
  }
}

fn stage_of(db: State, user: User, saved: Claim, assessed: Assessment?, granted: Int?) -> Stage {
  match saved.status {
    :open if db.settlements.has(saved.journey.ticket) => :duplicate
    :open if assessed is not none and is_shown_held(db, user, saved) => :on_hold
    :open if assessed is not none => :ready
    :open if db.arrivals.has(saved.journey.stop.key()) => :waiting_for_rates
    :open => :waiting_for_time
    :settled if (assessed?.worth else 0) > (granted else 0) => if is_shown_held(db, user, saved) {
      :top_up_on_hold
    } else {
      :owed_more
    }
    :settled => :settled
    :rejected(_) => :rejected
    :withdrawn => :withdrawn
  }
}

// A hold would tell a passenger what the sales say, so only staff are shown one.
fn is_shown_held(db: State, user: User, saved: Claim) -> Bool {
  access.may(user.role, :see_claims) and checks.sales_contradict(db, saved.journey)
}
