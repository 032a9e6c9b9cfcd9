// What a journey is worth. This is worked out afresh from the log and the rates each time that it's
// needed, so no claim can be left with an old answer.
import ../share/arrival { Times }
import ../share/rail_time
import ../share/refunds { Amount, Percent }
import ./state { Journey, State }

pub data Assessment { times: Times, percent: Percent, worth: Amount }

// Returns none until the time at the passenger's own stop is logged, and that day has rates.
pub fn assess(db: State, journey: Journey) -> Assessment? {
  spec own_stop = db.arrivals.row((journey.stop.train_id, journey.stop.day, journey.stop.station))
  spec scale = state.scale_on(db.rates, journey.stop.day)
  claim if result is some(found) {
    own_stop?.latest.times == found.times and found.worth <= journey.fare
  }

  claim if result is some(found) {
    scale?.percent_for(rail_time.minutes_between(found.times.scheduled, found.times.actual))
        == found.percent
      and found.worth == refunds.refund(journey.fare, found.percent)
  }

  claim (result is none) == (own_stop is none or scale is none)

  times = (try db.arrivals.get(journey.stop.key())).latest.times
  percent = (try state.scale_on(db.rates, journey.stop.day)).percent_for(times.delay())
  Assessment { times, percent, worth: refunds.refund(journey.fare, percent) }
}
