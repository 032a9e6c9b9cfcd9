// The forms in which a controller logs an arrival and corrects one.
import calls { Edit }
import editing { Draft }
import form_state
import time { Date }
import widgets/dialog
import ../../share/arrival { Times, TrainStop }
import ../../share/rail_time { ClockTime, RailTime }
import ../../share/timetable { Timetable }
import ../../share/wording
import ../../src/log { Reason }
import ./layout { Field }
import ./owed_count

const surprising_delay = 6 * 60
const most_minutes_early_unasked = 30

// A refund can't be taken back, so a very long delay is queried in case it's a slip. So is an early
// arrival, since that's how the clock reads for a train that's nearly a day late.
fn is_meant(train: Timetable, stop: TrainStop, times: Times) -> Bool {
  // Nobody should be asked to confirm what the server will refuse.
  if times.objection(train, stop) is some(reason) { fail calls.invalid(reason) }
  if -most_minutes_early_unasked <= times.delay() < surprising_delay { return true }
  entered = "It was due on {wording.day_and_clock(times.scheduled)}, and you entered {wording.day_and_clock(times.actual)}."
  await dialog.confirm(
    "Was it really {wording.lateness(times.delay())}?",
    detail: if times.delay() < 0 {
      "{entered} It may be a day late. If so, use the next day's date."
    } else {
      entered
    },
    accept: "Yes, log it",
  )
}

// This takes just the time on the clock, and shows which day that is before it's saved.
pub view QuickArrival(train: Timetable, stop: TrainStop, scheduled: RailTime) {
  var clock: ClockTime? = none
  live times =
    @clock.map(shown => Times { scheduled, actual: rail_time.likely_arrival(scheduled, shown) })

  <form
    class="row quick-arrival"
    on.submit={
      if @times is some(times) {
        if await is_meant(train, stop, times) { await Server.log.record(stop, times) }
      }
    }
  >
    <input type="time" aria-label="Arrival at {stop.station}" value={edit @clock} required/>
    <button aria-label="Log {stop.station}">"Log"</button>
    if @times is some(times) { <Preview day={stop.day} times={times}/> }
  </form>
}

view Preview(day: Date, times: Times) {
  <output>"{wording.clock_from(day, times.actual)} · {wording.lateness(times.delay())}"</output>
}

// For an arrival whose scheduled time wasn't the timetable's, or that was about a day late.
pub view ArrivalDialog(train: Timetable, stop: TrainStop, scheduled: RailTime, on.close) {
  var draft = Draft<Times>.blank().preset((edit new) => {
    new.scheduled.set(scheduled)
    new.actual.day.set(scheduled.day)
  })

  // The form follows the timetable only until something is typed in it.
  var has_typed_day = false
  var has_typed_clock = false

  fn stop_and_offer(due: RailTime) {
    @draft.scheduled.set(due)
    fail stop.retimed_refusal(due)
  }

  action record(times: Times) {
    skip if running

    // A day that was changed and put back is still the timetable's.
    is_usual_day = train.departure(stop.day).next(times.scheduled.clock) == times.scheduled
    is_typed = @has_typed_clock or (@has_typed_day and not is_usual_day)
    if not is_typed and times.scheduled != scheduled { stop_and_offer(scheduled) }
    if not await is_meant(train, stop, times) { return }
    await Server.log.record(stop, times, is_typed) catch e {
      if e.code != arrival.retimed_code { fail e }

      // `scheduled` still has the time from before the press.
      run = await Server.log.run(stop.train_id, stop.day)
      stop_and_offer(run.stops.first_where(it => it.station == stop.station)?.scheduled else fail e)
    }

    await on.close()
  }

  <dialog.Dialog aria-label="Log an arrival" on.close={on.close()}>
    <form edits={edit @draft} key={stop.station} on.submit={record(form)}>
      <h2>"Log the arrival at {stop.station}"</h2>
      <TimesFields
        day={stop.day}
        times={edit @draft}
        on.scheduled_day={@has_typed_day = true}
        on.scheduled_clock={@has_typed_clock = true}
      />
      <footer>
        <button type="button" on.click={on.close()}>"Cancel"</button>
        <button class="primary">"Log arrival"</button>
      </footer>
    </form>
  </dialog.Dialog>
}

pub view CorrectionDialog(train: Timetable, stop: TrainStop, logged: Times, on.close) {
  var draft = Draft.of(logged)

  action correct(change: Edit<Times>, reason: Reason) {
    skip if running

    if not await is_meant(train, stop, form_state.typed(change)) { return }
    await Server.log.correct(stop, change, reason)
    owed_count.refresh()
    await on.close()
  }

  <dialog.Dialog aria-label="Correct a time" on.close={on.close()}>
    <form edits={edit @draft} key={stop.station} on.submit={correct(form)}>
      <h2>"Correct the time at {stop.station}"</h2>
      <TimesFields day={stop.day} times={edit @draft} logged={logged.actual}/>
      <Field label="Reason" name="reason" required autocomplete="off"/>
      <p class="muted">
        "Settled claims that this leaves short are listed for a top-up. No amount goes down."
      </p>
      <footer>
        <button type="button" on.click={on.close()}>"Cancel"</button>
        <button class="primary">"Save correction"</button>
      </footer>
    </form>
  </dialog.Dialog>
}

// `logged` is the time that's being corrected, if there is one.
view TimesFields(
  day: Date,
  edit times: Draft<Times>,
  logged: RailTime? = none,
  on.scheduled_day,
  on.scheduled_clock,
) {
  var has_set_day = false

  // Someone else's correction can change the draft's day too, so this watches more than the typing.
  task follow_the_clock {
    run while not @has_set_day
    restart on @times, logged

    clock = @times.actual.clock.value() else return
    likely = if logged is some(was) {
      rail_time.nearest(was, clock)
    } else {
      rail_time.likely_arrival(@times.scheduled.value() else return, clock)
    }

    if @times.actual.day.value() != likely.day { @times.actual.day.set(likely.day) }
  }

  <div class="field-pairs">
    <Field
      label="Scheduled day"
      type="date"
      value={edit @times.scheduled.day}
      required
      on.input={on.scheduled_day()}
    />
    <Field
      label="Scheduled time"
      type="time"
      value={edit @times.scheduled.clock}
      required
      on.input={on.scheduled_clock()}
    />
    <Field
      label="Actual day"
      type="date"
      value={edit @times.actual.day}
      required
      on.input={@has_set_day = true}
    />
    <Field label="Actual time" type="time" value={edit @times.actual.clock} required autofocus/>
  </div>
  if @times.value() is some(entered) { <Preview day={day} times={entered}/> }
}
