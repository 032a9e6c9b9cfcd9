// A train's stops, drawn as dots along a line. On a phone the line runs down the screen.
import ../../share/rail_time { ClockTime }
import ../../share/timetable { Timetable }
import ../../share/wording
import ../../src/log { Run, RunStop }

pub view PlanLine(plan: Timetable) {
  <RouteLine origin={plan.origin} departs={plan.departs}>
    for stop in plan.stops_in_order() key stop.station {
      <RouteStop station={stop.station}>
        {wording.clock(stop.due)}
        if stop.due < plan.departs { " next day" }
      </RouteStop>
    }
  </RouteLine>
}

// `own_station` is marked as the one where a passenger got off.
pub view RunLine(run: Run, own_station: Str = "") {
  <RouteLine origin={run.timetable.origin} departs={run.timetable.departs}>
    for stop in run.stops {
      <RouteStop
        station={stop.station}
        class={tone_of(stop)}
        aria-current={if stop.station == own_station { "location" }}
      >
        if stop.times is some(times) {
          "{wording.lateness(times.delay())}"
        } else {
          "Due {wording.clock(stop.scheduled.clock)}"
        }
      </RouteStop>
    }
  </RouteLine>
}

pub fn tone_of(stop: RunStop) -> Literal {
  times = stop.times else return "unlogged"
  if (stop.percent else 0) > 0 { return "refundable" }
  if times.delay() > 0 { "late" } else { "punctual" }
}

view RouteLine(origin: Str, departs: ClockTime, children: view()) {
  <ol class="route">
    <RouteStop station={origin} class="origin">"Leaves {wording.clock(departs)}"</RouteStop>
    children()
  </ol>
}

view RouteStop(station: Str, children: view(), ...li) {
  <li ...><b>{station}</b>" "<span>children()</span></li>
}

pub view TrainTitle(number: Str, name: Str) {
  <span class="train-number">{number}</span>" {name}"
}
