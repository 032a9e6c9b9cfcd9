// The record of ticket sales, which is only for staff.
import calls
import fields
import time { Date }
import server/backend { Now, Staff, Tx }
import ../share/arrival { TrainStop }
import ../share/rail_time { Day }
import ../share/tickets
import ./access
import ./account
import ./sales_file
import ./state { Sale, Sold, Stamp, State }
import ./trains

pub data Loaded { new: Int = 0, changed: Int = 0, unchanged: Int = 0 }

// The size leaves each of 5,000 rows about 2 KB for other columns.
export mutation load(
  staff: Staff,
  edit db: State,
  edit tx: Tx,
  file: calls.Upload<10_000_000>,
) -> Loaded {
  access.permit(staff.role, :load_sales)
  in_file = sales_file.read(file.bytes, trains.all(db))
  var counts = Loaded {}
  spec before = db
  for ticket, sold in in_file {
    // The file has each ticket once.
    invariant every later: Text {
      if _rest.has(later) { db.sales.row(later) == before.sales.row(later) }
    }

    match db.sales.get(ticket) {
      none => {
        db.sales.insert(ticket, Sale { sold, version: 1, loaded: Stamp(tx) })
        counts.new += 1
      }
      some(earlier) if earlier.sold != sold => {
        db.replaced.insert((ticket, earlier.version), earlier)
        db.sales.put(ticket, Sale { sold, version: earlier.version + 1, loaded: Stamp(tx) })
        counts.changed += 1
      }
      some(_) => counts.unchanged += 1
    }
  }

  counts
}

pub data TrainSales { key train_id: Text, train: Text, sales: Int }

pub TrainSales is fields.Fields

pub data DayOfSales { day: Date, trains: List<TrainSales> }

// The day is today, unless another is chosen. A train that no longer runs then is listed if it has
// sales.
export query on_day(staff: Staff, db: State, now: Now, chosen: Day?) -> DayOfSales {
  access.permit(staff.role, :see_claims)
  day: Date = chosen else rail_time.today(now)
  counted = trains.all(db).sorted_by(it => it.service.on(day).departs).filter_map(train => {
    (timetable, sales) = (train.service.initial, db.sales.count_by(it => it.run, (train.id, day)))
    if sales == 0 and not timetable.runs_on(day) { return none }
    some(TrainSales { train_id: train.id, train: timetable.title(), sales })
  })

  DayOfSales { day, trains: counted }
}

pub data ShownSale {
  key version: Int,
  train: Text,
  stop: TrainStop,
  fare: Int,
  name: Text,
  by: Text,
  at: Moment,
}

pub fn shown(db: State, sale: Sale) -> ShownSale {
  Sold { stop, fare, name } = sale.sold
  ShownSale {
    version: sale.version,
    train: trains.title_of(db, stop.train_id),
    stop,
    fare,
    name,
    by: account.name_of(db, sale.loaded.user_id),
    at: sale.loaded.at,
  }
}

// The latest comes first.
export query of_ticket(staff: Staff, db: State, typed: Text) -> List<ShownSale> {
  access.permit(staff.role, :see_claims)
  ticket = tickets.parse(typed) else return []
  latest = db.sales.get(ticket) else return []
  ([latest] + db.replaced.all().under(ticket).reversed().values()).map(sale => shown(db, sale))
}
