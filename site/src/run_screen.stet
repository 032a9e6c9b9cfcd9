// The times of one train on one day.
import icons { Icon }
import extra/data_table
import ../../share/arrival { Times, TrainStop }
import ../../share/rail_time { Day }
import ../../share/timetable
import ../../share/wording
import ../../src/account
import ../../src/log { Run, RunStop }
import ./arrival_dialog { ArrivalDialog }
import ./arrival_forms { CorrectionDialog, QuickArrival }
import ./layout { Shell }
import ./log_alerts { OwedMoreAlert }
import ./route_line { RunLine, TrainTitle }

view RunScreen(train_id: Text, day: Day) at "/log/{train_id}/{day}" in Shell {
  live me = await Server.account.me()
  live run = await Server.log.run(train_id, day)
  live plan = @run.timetable

  <title>"{@plan.title()}, {wording.full_day(day)}"</title>
  <header>
    <hgroup>
      <h1><TrainTitle number={@plan.number} name={@plan.name}/></h1>
      <p>"{wording.full_day(day)} · {@plan.route()}"</p>
    </hgroup>
    <a class="button" href="/log?day={day}">"All trains that day"</a>
  </header>
  if @me.duties.has(:see_claims) { <OwedMoreAlert train_id={train_id} day={day}/> }
  <div class="card wide-only"><RunLine run={@run}/></div>
  <StopTable run={@run} may_edit={@me.duties.has(:keep_log)}/>
  if @me.duties.has(:see_claims) { <Corrections train_id={train_id} day={day}/> }
}

view StopTable(run: Run, may_edit: Bool) {
  live columns = [
    data_table.column("station", "Station", sortable: false),
    data_table.column("due", "Scheduled", has_data: false),
    data_table.column("arrived", "Arrived", has_data: false),
    data_table.column("delay", "Delay", has_data: false),
    data_table.column("refund", "Refund", numeric: true, has_data: false),
    data_table.Column { ..data_table.actions_column("Change", width: 110), hidden: not may_edit },
  ]
  live table = data_table.table(run.stops, stop => stop.station, @columns, data_table.Query {
    page_size: timetable.max_stops,
  })

  var open_station: Text? = none

  <data_table.Table table={@table} label="Arrivals">
    view cell(stop, field) {
      match field {
        "station" => <b>{stop.station}</b>
        "due" => "{wording.clock_from(run.day, stop.scheduled)}"
        "arrived" => <ArrivedCell run={run} stop={stop} may_edit={may_edit}/>
        "actions" => <ChangeButton stop={stop} on.click={@open_station = stop.station}/>
        "delay" => if stop.times is some(times) {
          <span class="toned {route_line.tone_of(stop)}">{wording.lateness(times.delay())}</span>
        } else {
          "–"
        }
        else => if stop.percent is some(percent) { "{percent}%" } else { "–" }
      }
    }
  </data_table.Table>
  if run.stops.first_where(it => it.station == @open_station) is some(stop) {
    if stop.times is some(logged) {
      <CorrectionDialog
        train={run.timetable}
        stop={place_of(run, stop)}
        logged={logged}
        on.close={@open_station = none}
      />
    } else {
      <ArrivalDialog
        train={run.timetable}
        stop={place_of(run, stop)}
        due={stop.scheduled}
        on.close={@open_station = none}
      />
    }
  }
}

fn place_of(run: Run, stop: RunStop) -> TrainStop {
  TrainStop { train_id: run.train_id, day: run.day, station: stop.station }
}

view ArrivedCell(run: Run, stop: RunStop, may_edit: Bool) {
  if stop.times is some(times) {
    <span class="row">
      <span>{wording.clock_from(run.day, times.actual)}</span>
      if stop.is_corrected { <span class="badge">"Corrected"</span> }
    </span>
  } else if may_edit {
    <QuickArrival train={run.timetable} stop={place_of(run, stop)} scheduled={stop.scheduled}/>
  } else {
    <span class="muted">"Not logged yet"</span>
  }
}

view ChangeButton(stop: RunStop, on.click) {
  if stop.times is none {
    <button
      class="small icon"
      title="Enter dates and times"
      aria-label="Enter dates and times for {stop.station}"
      on.click={on.click()}
    >
      <Icon name={icons.calendar_clock}/>
    </button>
  } else {
    <button class="small" aria-label="Correct {stop.station}" on.click={on.click()}>
      "Correct"
    </button>
  }
}

view Corrections(train_id: Text, day: Day) {
  live listed = Server.log.corrections(train_id, day)

  if @listed is some(corrections) and not corrections.is_empty() {
    <section>
      <h2>"Corrections"</h2>
      <ul class="list corrections">
        for i, correction in corrections key i {
          <li>
            <div>
              <p><b>"{correction.station}: "</b>{correction.reason}</p>
              <small>
                "Was {describe(day, correction.before)}. Now {describe(day, correction.after)}."
              </small>
              <small>"{correction.by}, {wording.moment(correction.at)}"</small>
            </div>
          </li>
        }
      </ul>
    </section>
  }
}

fn describe(day: Day, times: Times) -> Text {
  "due {wording.clock_from(day, times.scheduled)}, arrived {wording.clock_from(day, times.actual)}"
}
