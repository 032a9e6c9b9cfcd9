// The forms in which a controller logs an arrival by its clock and corrects one, and the parts that
// they share with arrival_dialog.stet.
import calls { Edit }
import editing { Draft }
import form_state
import time { Date }
import widgets/dialog
import ../../share/arrival { Times, TrainStop }
import ../../share/rail_time { ClockTime, RailTime }
import ../../share/timetable { Timetable }
import ../../share/wording
import ../../src/log { Reason }
import ./layout { Field }
import ./owed_count

const surprising_delay = 6 * 60
const most_minutes_early_unasked = 30

// A refund can't be taken back, so a very long delay is queried in case it's a slip. So is an early
// arrival, since that's how the clock reads for a train that's nearly a day late.
pub fn confirm_if_surprising(train: Timetable, stop: TrainStop, times: Times) -> Bool {
  // Nobody should be asked to confirm what the server will refuse.
  if times.objection(train, stop) is some(reason) { fail calls.invalid(reason) }
  if -most_minutes_early_unasked <= times.delay() < surprising_delay { return true }
  entered = "It was due on {wording.day_and_clock(times.scheduled)}, and you entered {wording.day_and_clock(times.actual)}."
  await dialog.confirm(
    "Was it really {wording.lateness(times.delay())}?",
    detail: if times.delay() < 0 {
      "{entered} It may be a day late. If so, use the next day's date."
    } else {
      entered
    },
    accept: "Yes, log it",
  )
}

// This takes just the time on the clock, and shows which day that is before it's saved.
pub view QuickArrival(train: Timetable, stop: TrainStop, scheduled: RailTime) {
  var clock: ClockTime? = none
  live times =
    @clock.map(shown => Times { scheduled, actual: rail_time.likely_arrival(scheduled, shown) })

  <form
    class="row quick-arrival"
    on.submit={
      if @times is some(times) {
        if await confirm_if_surprising(train, stop, times) { await Server.log.record(stop, times) }
      }
    }
  >
    <input type="time" aria-label="Arrival at {stop.station}" value={edit @clock} required/>
    <button aria-label="Log {stop.station}">"Log"</button>
    if @times is some(times) { <Preview day={stop.day} times={times}/> }
  </form>
}

view Preview(day: Date, times: Times) {
  <output>"{wording.clock_from(day, times.actual)} · {wording.lateness(times.delay())}"</output>
}

pub view CorrectionDialog(train: Timetable, stop: TrainStop, logged: Times, on.close) {
  var draft = Draft.of(logged)

  action correct(change: Edit<Times>, reason: Reason) {
    skip if running

    if not await confirm_if_surprising(train, stop, form_state.typed(change)) { return }
    await Server.log.correct(stop, change, reason)
    owed_count.refresh()
    await on.close()
  }

  <dialog.Dialog aria-label="Correct a time" on.close={on.close()}>
    <form edits={edit @draft} key={stop.station} on.submit={correct(form)}>
      <h2>"Correct the time at {stop.station}"</h2>
      <TimesFields day={stop.day} times={edit @draft} logged={logged.actual}>
        <Field label="Scheduled day" type="date" value={edit @draft.scheduled.day} required/>
        <Field label="Scheduled time" type="time" value={edit @draft.scheduled.clock} required/>
      </TimesFields>
      <Field label="Reason" name="reason" required autocomplete="off"/>
      <p class="muted">
        "Settled claims that this leaves short are listed for a top-up. No amount goes down."
      </p>
      <footer>
        <button type="button" on.click={on.close()}>"Cancel"</button>
        <button class="primary">"Save correction"</button>
      </footer>
    </form>
  </dialog.Dialog>
}

// `children` are the scheduled time's two fields. `logged` is the time that's being corrected, if
// there is one.
pub view TimesFields(
  day: Date,
  edit times: Draft<Times>,
  children: view(),
  logged: RailTime? = none,
) {
  var has_set_day = false

  // Someone else's correction can change the draft's day too, so this watches more than the typing.
  task follow_the_clock {
    run while not @has_set_day
    restart on @times, logged

    clock = @times.actual.clock.value() else return
    likely = if logged is some(was) {
      rail_time.nearest(was, clock)
    } else {
      rail_time.likely_arrival(@times.scheduled.value() else return, clock)
    }

    if @times.actual.day.value() != likely.day { @times.actual.day.set(likely.day) }
  }

  <div class="field-pairs">
    children()
    <Field
      label="Actual day"
      type="date"
      value={edit @times.actual.day}
      required
      on.input={@has_set_day = true}
    />
    <Field label="Actual time" type="time" value={edit @times.actual.clock} required autofocus/>
  </div>
  if @times.value() is some(entered) { <Preview day={day} times={entered}/> }
}
