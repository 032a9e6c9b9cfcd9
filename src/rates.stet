// The refund rates. Each scale applies from its first day until the next scale's.
import time { Date }
import server/backend { User }
import ../share/refunds { Scale }
import ./state { State }

pub data Rates { key first_day: Date, scale: Scale }

// The latest comes first.
export query list(_user: User, db: State) -> List<Rates> {
  db.rates.all().reversed().map(row => Rates { first_day: row.key(), scale: row.value().scale })
}
