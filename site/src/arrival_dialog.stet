// The dialog for an arrival whose scheduled time wasn't the timetable's, or that was about a day
// late.
//
// The timetable may change while it's open. A scheduled time that the controller typed then stands.
// Otherwise the press logs nothing, and the dialog names the new time and takes it for the next.
import editing { Draft }
import widgets/dialog
import ../../share/arrival { Times, TrainStop }
import ../../share/rail_time { RailTime }
import ../../share/timetable { Timetable }
import ../../src/log
import ./arrival_forms { TimesFields, confirm_if_surprising }
import ./layout { Field }

// `due` is the timetable's latest time to have reached the screen.
pub view ArrivalDialog(train: Timetable, stop: TrainStop, due: RailTime, on.close) {
  // A preset follows the timetable only until something is typed in the form.
  var draft = Draft<Times>.blank().preset((edit new) => {
    new.scheduled.set(due)
    new.actual.day.set(due.day)
  })

  var typing = Typing.nothing

  action record(times: Times) {
    skip if running

    is_typed = @typing.makes_own(times.scheduled, train.departure(stop.day))
    match await try_to_log(train, stop, due, times, is_typed) {
      :logged => await on.close()
      :not_confirmed => {}
      :retimed(new_time) => {
        @draft.scheduled.set(new_time)
        fail stop.retimed_refusal(new_time)
      }
    }
  }

  <dialog.Dialog aria-label="Log an arrival" on.close={on.close()}>
    <form edits={edit @draft} key={stop.station} on.submit={record(form)}>
      <h2>"Log the arrival at {stop.station}"</h2>
      <TimesFields day={stop.day} times={edit @draft}>
        <Field
          label="Scheduled day"
          type="date"
          value={edit @draft.scheduled.day}
          required
          on.input={if @typing is :nothing { @typing = :only_day }}
        />
        <Field
          label="Scheduled time"
          type="time"
          value={edit @draft.scheduled.clock}
          required
          on.input={@typing = :clock}
        />
      </TimesFields>
      <footer>
        <button type="button" on.click={on.close()}>"Cancel"</button>
        <button class="primary">"Log arrival"</button>
      </footer>
    </form>
  </dialog.Dialog>
}

// What the controller has typed in the scheduled time's fields.
type Typing = nothing | only_day | clock

// Whether that makes the form's scheduled time theirs, and not the timetable's.
fn Typing.makes_own(self, scheduled: RailTime, departure: RailTime) -> Bool {
  match self {
    :nothing => false
    :only_day => scheduled != departure.next(scheduled.clock)  // They may have put the day back.
    :clock => true
  }
}

type Attempt = logged | not_confirmed | retimed(RailTime)

fn try_to_log(
  train: Timetable,
  stop: TrainStop,
  due: RailTime,
  times: Times,
  is_typed: Bool,
) -> Attempt {
  // The server would refuse this too, but only after they'd been asked about a delay that's wrong.
  if not is_typed and times.scheduled != due { return :retimed(due) }
  if not await confirm_if_surprising(train, stop, times) { return :not_confirmed }
  await Server.log.record(stop, times, is_typed) catch e {
    if e.code != arrival.retimed_code { fail e }

    // This change is newer than `due`.
    run = await Server.log.run(stop.train_id, stop.day)
    return :retimed(run.stops.first_where(it => it.station == stop.station)?.scheduled else fail e)
  }

  :logged
}
