// One day's trains, and how late each was at each of its stops.
import icons { Icon }
import router
import time { Date }
import ../../share/rail_time { Day }
import ../../share/wording
import ../../src/account
import ../../src/log { Run, RunStop }
import ./layout { Shell }
import ./log_alerts { AwaitedArrivals }
import ./route_line { RouteLine, RouteStop, TrainTitle }
import ./today

view LogScreen(day: Day? = none) at "/log" in Shell {
  live me = await Server.account.me()
  live listed = await Server.log.runs_on(day)

  <title>"Train log"</title>
  <header>
    <hgroup>
      <h1>"Train log"</h1>
      <p>"Trains leaving on {wording.full_day(@listed.day)}"</p>
    </hgroup>
    <DayPicker day={@listed.day} on.pick={router.push("/log?day={value}")}/>
  </header>
  if @me.duties.has(:see_claims) { <AwaitedArrivals/> }
  if @listed.runs.is_empty() {
    <div class="empty">
      <p>"No train runs on this day."</p><a href="/timetables">"See the timetables"</a>
    </div>
  }
  for run in @listed.runs key run.train_id { <RunCard run={run}/> }
  if not @listed.runs.is_empty() {
    <p class="row legend">
      <span class="toned punctual">"● On time"</span>
      <span class="toned late">"● Late"</span>
      <span class="toned refundable">"● Late enough for a refund"</span>
    </p>
  }
}

pub view DayPicker(day: Date, on.pick: Date) {
  <div class="row">
    <button class="icon" aria-label="Day before" on.click={on.pick(rail_time.day_before(day))}>
      <Icon name={icons.chevron_left}/>
    </button>
    // A year that's only half typed isn't a Day, and is ignored.
    <input
      type="date"
      aria-label="Day"
      value={day}
      on.change={if Day.of(value) is some(picked) { on.pick(picked) }}
    />
    <button class="icon" aria-label="Day after" on.click={on.pick(rail_time.day_after(day))}>
      <Icon name={icons.chevron_right}/>
    </button>
    <button disabled={day == today.day} on.click={on.pick(today.day)}>"Today"</button>
  </div>
}

view RunCard(run: Run) {
  live plan = run.timetable
  live logged = run.stops.count(stop => stop.times is not none)

  <article class="card stack">
    <div class="row">
      <h2><TrainTitle number={@plan.number} name={@plan.name}/></h2>
      <span class="muted">"{@logged} of {run.stops.size} logged"</span>
      <a
        class="button end"
        href="/log/{run.train_id}/{run.day}"
        aria-label="Times of {@plan.number}"
      >
        "Times"<Icon name={icons.chevron_right}/>
      </a>
    </div>
    <RunLine run={run}/>
  </article>
}

// `own_station` is marked as the one where a passenger got off.
pub view RunLine(run: Run, own_station: Str = "") {
  <RouteLine origin={run.timetable.origin} departs={run.timetable.departs}>
    for stop in run.stops {
      <RouteStop
        station={stop.station}
        class={tone_of(stop)}
        aria-current={if stop.station == own_station { "location" }}
      >
        if stop.times is some(times) {
          "{wording.lateness(times.delay())}"
        } else {
          "Due {wording.clock(stop.scheduled.clock)}"
        }
      </RouteStop>
    }
  </RouteLine>
}

pub fn tone_of(stop: RunStop) -> Literal {
  times = stop.times else return "unlogged"
  if (stop.percent else 0) > 0 { return "refundable" }
  if times.delay() > 0 { "late" } else { "punctual" }
}
