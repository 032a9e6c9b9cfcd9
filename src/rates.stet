// The refund rates. Each scale applies from its first day until the next scale's.
import calls { Edit, Seen }
import time { Date }
import server/backend { Staff, Tx, User }
import ../share/rail_time { Day }
import ../share/refunds { Scale }
import ./access
import ./state { SavedRates, Stamp, State }

pub data Rates { key first_day: Date, scale: Scale }

// The latest comes first.
export query list(_user: User, db: State) -> List<Rates> {
  db.rates.all().reversed().map(row => Rates { first_day: row.key(), scale: row.value().scale })
}

export mutation add(staff: Staff, edit db: State, edit tx: Tx, scale: Scale, first_day: Day) {
  access.permit(staff.role, :keep_log)
  if db.rates.has(first_day) {
    fail calls.invalid("Other rates start on that day. Edit those instead.", field: "first_day")
  }

  db.rates.insert(first_day, SavedRates { scale, set: Stamp(tx) })
}

export mutation update(
  staff: Staff,
  edit db: State,
  edit tx: Tx,
  first_day: Date,
  change: Edit<Scale>,
) -> Scale {
  access.permit(staff.role, :keep_log)
  saved = db.rates.get(first_day) else fail calls.not_found("Those rates have been removed.")
  scale = change.over(saved.scale)
  db.rates.put(first_day, SavedRates { scale, set: Stamp(tx) })
  scale
}

export mutation remove(staff: Staff, edit db: State, seen: Seen<Rates>) {
  access.permit(staff.role, :keep_log)
  first_day = seen.value.first_day
  saved = db.rates.get(first_day) else return
  seen.check_unchanged(Rates { first_day, scale: saved.scale })
  db.rates.remove(first_day)
}
