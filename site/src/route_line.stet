// A train's stops, drawn as dots along a line. On a phone the line runs down the screen.
import ../../share/rail_time { ClockTime }
import ../../share/wording

pub view RouteLine(origin: Str, departs: ClockTime, children: view()) {
  <ol class="route">
    <RouteStop station={origin} class="origin">"Leaves {wording.clock(departs)}"</RouteStop>
    children()
  </ol>
}

pub view RouteStop(station: Str, children: view(), ...li) {
  <li ...><b>{station}</b>" "<span>children()</span></li>
}

pub view TrainTitle(number: Str, name: Str) {
  <span class="train-number">{number}</span>" {name}"
}
