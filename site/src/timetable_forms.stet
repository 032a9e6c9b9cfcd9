// The screens on which a controller adds a train and edits one.
import calls { Edit }
import editing { Draft }
import form_state
import icons { Icon }
import router
import widgets/dialog
import ../../share/rail_time { Day }
import ../../share/service { Service }
import ../../share/timetable { Timetable }
import ../../share/wording
import ../../src/trains
import ./layout { Field, Shell }
import ./retiming_warnings { RetimingWarnings, TypedDays }
import ./today

// `like` is the id of a train to start from.
view NewTrain(like: Text = "") at "/timetables/new" in Shell {
  live listed = await Server.trains.list()
  live model = @listed.first_where(train => train.id == like)?.service.since(today.day).initial

  <title>"Add a train"</title>
  <h1>"Add a train"</h1>
  <NewTrainForm key={like} model={@model}/>
}

view NewTrainForm(model: Timetable?) {
  var draft = Draft<Timetable>.blank().preset((edit new) => {
    if model is some(copied) {
      new.set(Timetable { ..copied, last_day: none })
    } else {
      new.stops.add().row.set(0)
    }

    new.first_day.set(today.day)
  })

  <form
    class="card wide-form"
    edits={edit @draft}
    key={1}
    on.submit={
      _ = await Server.trains.add(form)
      router.push("/timetables")
    }
  >
    <TimetableFields plan={edit @draft}/>
    <footer>
      <button type="button" on.click={router.push("/timetables")}>"Cancel"</button>
      <button class="primary">"Save timetable"</button>
    </footer>
  </form>
}

// It starts with tomorrow's times, or with those of the `day` on which a coming change begins.
view TrainEditor(id: Text, day: Day? = none) at "/timetables/{id}/edit" in Shell {
  live train = await Server.trains.one(id)
  live decision = calls.deciding_on(@train)
  live offered = day else rail_time.day_after(today.day)
  live shown = @train.service.since(@offered)
  live title = @shown.initial.title()
  var draft = Draft.of(@shown)

  action save(change: Edit<Service>, from: Day) {
    skip if running

    // A new name or last day mustn't replace a coming change of times.
    is_retimed =
      from != @offered or form_state.typed(change).initial.schedule() != @shown.initial.schedule()
    shown_day = @offered
    if is_retimed and not await confirm_if_backdated(from) { return }
    _ = await Server.trains.update(id, shown_day, change, if is_retimed { from } else { none })
    router.push("/timetables")
  }

  action remove() {
    skip if running

    if await dialog.confirm("Remove {@title}?", accept: "Remove", is_destructive: true) {
      await Server.trains.remove(@decision.seen)
      router.push("/timetables")
    }
  }

  <title>"Edit {@title}"</title>
  <header>
    <hgroup>
      <h1>"Edit {@title}"</h1>
      <p>"New times apply from the day that you give. Trains that leave before it keep theirs."</p>
    </hgroup>
    <button class="ghost" on.click={remove()}>"Remove this train"</button>
  </header>
  <form class="card wide-form" edits={edit @draft} key={id} on.submit={save(form)}>
    <TimetableFields plan={edit @draft.initial}/>
    <div class="row">
      <Field label="Times apply from" type="date" name="from" value={@offered} required/>
    </div>
    <RetimingWarnings
      saved={@train.service}
      shown_day={@offered}
      typed={TypedDays {
        first: @draft.initial.first_day.value(),
        last: @draft.initial.last_day.value(),
      }}
    />
    <footer>
      <button type="button" on.click={router.push("/timetables")}>"Cancel"</button>
      <button class="primary">"Save timetable"</button>
    </footer>
  </form>
}

fn confirm_if_backdated(from: Day) -> Bool {
  if from > rail_time.today(Clock.now()) { return true }
  await dialog.confirm(
    "Change the times from {wording.full_day(from)}?",
    detail: "Waiting claims may change, since this moves every arrival from that day on that isn't logged yet.",
    accept: "Change the times",
  )
}

view TimetableFields(edit plan: Draft<Timetable>) {
  <div class="columns">
    <div class="field-pairs">
      <Field label="Train number" placeholder="E2" value={edit @plan.number} required/>
      <Field label="Name" placeholder="Afternoon Express" value={edit @plan.name} required/>
      <Field label="Starts from" placeholder="Mombasa" value={edit @plan.origin} required/>
      <Field label="Leaves at" type="time" value={edit @plan.departs} required/>
      <Field label="First day" type="date" value={edit @plan.first_day} required/>
      <Field label="Last day, if any" type="date" value={edit @plan.last_day}/>
    </div>
    <div class="stack"><StopFields plan={edit @plan}/></div>
  </div>
}

view StopFields(edit plan: Draft<Timetable>) {
  <div class="field-rows">
    <div class="captions"><span>"Stops at"</span><span>"Scheduled arrival"</span></div>
    for i, stop in @plan.stops {
      <div>
        <div>
          <input aria-label="Station {i + 1}" value={edit @plan.stops[i].station} required/>
        </div>
        <div>
          <input
            aria-label="Scheduled arrival {i + 1}"
            type="time"
            value={edit @plan.stops[i].due}
            required
          />
        </div>
        <button
          type="button"
          class="ghost icon"
          aria-label="Remove stop {i + 1}"
          on.click={_ = @plan.stops.remove(i)}
        >
          <Icon name={icons.x}/>
        </button>
      </div>
    }
  </div>
  <div class="row">
    <button type="button" on.click={@plan.stops.add().row.set(Random.below(1 << 50))}>
      <Icon name={icons.plus}/>"Add a stop"
    </button>
  </div>
  <p class="muted">
    "Stops are put in order of time. One that's earlier than the departure is on the next day."
  </p>
}
