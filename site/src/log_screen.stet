// One day's trains, and how late each was at each of its stops.
import icons { Icon }
import router
import ../../share/rail_time { Day }
import ../../share/wording
import ../../src/account
import ../../src/log { Run }
import ./day_picker { DayPicker }
import ./layout { Shell }
import ./log_alerts { AwaitedArrivals }
import ./route_line { RunLine, TrainTitle }

view LogScreen(day: Day? = none) at "/log" in Shell {
  live me = await Server.account.me()
  live listed = await Server.log.runs_on(day)

  <title>"Train log"</title>
  <header>
    <hgroup>
      <h1>"Train log"</h1>
      <p>"Trains leaving on {wording.full_day(@listed.day)}"</p>
    </hgroup>
    <DayPicker day={@listed.day} on.pick={router.push("/log?day={value}")}/>
  </header>
  if @me.duties.has(:see_claims) { <AwaitedArrivals/> }
  if @listed.runs.is_empty() {
    <div class="empty">
      <p>"No train runs on this day."</p><a href="/timetables">"See the timetables"</a>
    </div>
  }
  for run in @listed.runs key run.train_id { <RunCard run={run}/> }
  if not @listed.runs.is_empty() {
    <p class="row legend">
      <span class="toned punctual">"● On time"</span>
      <span class="toned late">"● Late"</span>
      <span class="toned refundable">"● Late enough for a refund"</span>
    </p>
  }
}

view RunCard(run: Run) {
  live plan = run.timetable
  live logged = run.stops.count(stop => stop.times is not none)

  <article class="card stack">
    <div class="row">
      <h2><TrainTitle number={@plan.number} name={@plan.name}/></h2>
      <span class="muted">"{@logged} of {run.stops.size} logged"</span>
      <a
        class="button end"
        href="/log/{run.train_id}/{run.day}"
        aria-label="Times of {@plan.number}"
      >
        "Times"<Icon name={icons.chevron_right}/>
      </a>
    </div>
    <RunLine run={run}/>
  </article>
}
