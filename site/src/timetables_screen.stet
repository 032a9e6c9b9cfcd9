// Every train, with its stops drawn along a line.
import ../../share/wording
import ../../src/account
import ../../src/trains { Train }
import ./layout { Shell }
import ./route_line { PlanLine, TrainTitle }
import ./today

view TimetablesScreen() at "/timetables" in Shell {
  live me = await Server.account.me()
  live listed = await Server.trains.list()
  live in_order = @listed.sorted_by(it => it.service.since(today.day).initial.departs)
  live may_edit = @me.duties.has(:keep_log)

  <title>"Timetables"</title>
  <header>
    <hgroup>
      <h1>"Timetables"</h1>
      <p>"Each day's log starts from these scheduled times."</p>
    </hgroup>
    if @may_edit {
      <a class="button primary" href="/timetables/new">"Add a train"</a>
    }
  </header>
  if @listed.is_empty() {
    <p class="empty">"There are no trains yet. A controller adds them."</p>
  }
  for train in @in_order { <TrainCard train={train} may_edit={@may_edit}/> }
}

view TrainCard(train: Train, may_edit: Bool) {
  live current = train.service.since(today.day)
  live plan = @current.initial

  <article class="card stack">
    <div class="row">
      <h2><TrainTitle number={@plan.number} name={@plan.name}/></h2>
      <span class="muted">
        "Daily from {wording.full_day(@plan.first_day)}"
        if @plan.last_day is some(last) { " to {wording.full_day(last)}" }
      </span>
      if may_edit {
        <a
          class="button ghost end"
          href="/timetables/{train.id}/edit"
          aria-label="Edit {@plan.number}"
        >
          "Edit"
        </a>
        <a
          class="button ghost"
          href="/timetables/new?like={train.id}"
          aria-label="Copy {@plan.number}"
        >
          "Copy"
        </a>
      }
    </div>
    <PlanLine plan={@plan}/>
    for coming in @current.retimings {
      since = wording.full_day(coming.from)
      <div class="row">
        <h3>"New times from {since}"</h3>
        if may_edit {
          <a
            class="button ghost end"
            href="/timetables/{train.id}/edit?day={coming.from}"
            aria-label="Edit {@plan.number} from {since}"
          >
            "Edit"
          </a>
        }
      </div>
      <PlanLine plan={@plan.with_schedule(coming.schedule)}/>
    }
  </article>
}
