// What a train's editor says about the changes of times that the train already has.
import time { Date }
import ../../share/rail_time { Day }
import ../../share/service { Retiming, Service }
import ../../share/wording
import ./route_line { PlanLine }

// The first and last days in the form. One that's blank or half typed is none.
pub data TypedDays { first: Day?, last: Day? }

type Warning = called_off | may_be_replaced | older_times_return

// `shown_day` is the day whose times the editor began with.
fn warning_for(retiming: Retiming, saved: Service, shown_day: Date, typed: TypedDays) -> Warning? {
  // An earlier release may have left a change after the last day, and no train will run to it.
  if saved.initial.ends_before(retiming.from) { return none }
  if typed.last is some(last) and last < retiming.from { return :called_off }
  if saved.is_coming(retiming, shown_day) { return :may_be_replaced }
  if typed.first is some(first) and first < retiming.from <= saved.initial.first_day {
    return :older_times_return
  }

  none
}

pub view RetimingWarnings(saved: Service, shown_day: Date, typed: TypedDays) {
  for retiming in saved.retimings {
    warning = warning_for(retiming, saved, shown_day, typed) else continue
    since = wording.full_day(retiming.from)
    match warning {
      :called_off => <p class="alert warning" role="alert">
        "The change of times from {since} begins after this last day, so it will be called off for good."
      </p>
      :may_be_replaced => <p class="alert warning">
        "The times change on {since}. New times from that day or before will replace that change."
      </p>
      :older_times_return => {
        <p class="alert warning" role="alert">
          "This first day brings back these times from before {since}, unless new times replace them."
        </p>
        <PlanLine plan={saved.on(rail_time.day_before(retiming.from))}/>
      }
    }
  }
}
