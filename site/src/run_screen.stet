// The times of one train on one day.
import extra/data_table
import ../../share/rail_time { Day }
import ../../share/wording
import ../../src/log { Run, RunStop }
import ./layout { Shell }
import ./log_screen { RunLine }
import ./route_line { TrainTitle }

view RunScreen(train_id: Text, day: Day) at "/log/{train_id}/{day}" in Shell {
  live run = await Server.log.run(train_id, day)
  live plan = @run.train.timetable

  <title>"{@plan.title()}, {wording.full_day(day)}"</title>
  <header>
    <hgroup>
      <h1><TrainTitle number={@plan.number} name={@plan.name}/></h1>
      <p>"{wording.full_day(day)} · {@plan.route()}"</p>
    </hgroup>
    <a class="button" href="/log?day={day}">"All trains that day"</a>
  </header>
  <div class="card wide-only"><RunLine run={@run}/></div>
  <StopTable run={@run}/>
}

view StopTable(run: Run) {
  live columns = [
    data_table.column("station", "Station", sortable: false),
    data_table.column("due", "Scheduled", has_data: false),
    data_table.column("arrived", "Arrived", has_data: false),
    data_table.column("delay", "Delay", has_data: false),
    data_table.column("refund", "Refund", numeric: true, has_data: false),
  ]
  live table = data_table.table(run.stops, stop => stop.station, @columns, is_paged: false)

  <data_table.Table table={@table} label="Arrivals">
    view cell(stop, field) {
      match field {
        "station" => <b>{stop.station}</b>
        "due" => "{wording.clock_from(run.day, stop.scheduled)}"
        "arrived" => <ArrivedCell run={run} stop={stop}/>
        "delay" => if stop.times is some(times) {
          <span class="toned {log_screen.tone_of(stop)}">{wording.lateness(times.delay())}</span>
        } else {
          "–"
        }
        else => if stop.percent is some(percent) { "{percent}%" } else { "–" }
      }
    }
  </data_table.Table>
}

view ArrivedCell(run: Run, stop: RunStop) {
  if stop.times is some(times) {
    <span class="row">
      <span>{wording.clock_from(run.day, times.actual)}</span>
      if stop.is_corrected { <span class="badge">"Corrected"</span> }
    </span>
  } else {
    <span class="muted">"Not logged yet"</span>
  }
}
