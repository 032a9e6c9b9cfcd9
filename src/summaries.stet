// A claim as the screens show it.
import fields
import server/backend { User }
import ../share/arrival { TrainStop }
import ./access { Opened }
import ./account
import ./assessment { Assessment, assess }
import ./state { Claim, State }
import ./trains

pub type Stage =
  | waiting_for_time
  | waiting_for_rates
  | ready
  | settled
  | owed_more
  | duplicate
  | rejected
  | withdrawn

pub data Summary {
  key id: Text,
  passenger: Text,
  ticket: Text,
  train: Text,
  stop: TrainStop,
  fare: Int,
  made_at: Moment,
  stage: Stage,
  assessment: Assessment?,
  granted: Int?,  // none unless this claim was settled
  may_decide: Bool,
}

pub Summary is fields.Fields

// Fails unless the user may see this claim.
pub fn summarize(db: State, user: User, id: Str) -> Summary {
  Opened { passenger_id, saved, .. } = access.find_claim(db, user, id)
  journey = saved.journey
  assessed = assess(db, journey)
  granted: Int? = if saved.status is :settled {
    db.settlements.get(journey.ticket)?.granted
  } else {
    none
  }

  Summary {
    id,
    passenger: account.name_of(db, passenger_id),
    ticket: journey.ticket,
    train: trains.timetable_of(db, journey.stop.train_id).title(),
    stop: journey.stop,
    fare: journey.fare,
    made_at: saved.made_at,
    stage: stage_of(db, saved, assessed, granted),
    assessment: assessed,
    granted,
    may_decide: access.may_decide(user, passenger_id),
  }
}

fn stage_of(db: State, saved: Claim, assessed: Assessment?, granted: Int?) -> Stage {
  match saved.status {
    :open if db.settlements.has(saved.journey.ticket) => :duplicate
    :open if assessed is not none => :ready
    :open if db.arrivals.has(saved.journey.stop.key()) => :waiting_for_rates
    :open => :waiting_for_time
    :settled if (assessed?.worth else 0) > (granted else 0) => :owed_more
    :settled => :settled
    :rejected(_) => :rejected
    :withdrawn => :withdrawn
  }
}
