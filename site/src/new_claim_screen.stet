// The form in which a passenger claims for a delay.
import editing { Draft }
import router
import ../../share/wording
import ../../src/claims { NewClaim }
import ../../src/rates
import ../../src/trains
import ./bands { Bands }
import ./layout { Field, Shell }
import ./today

view NewClaimScreen() at "/my-claims/new" in Shell {
  live all_trains = await Server.trains.list()
  live all_rates = await Server.rates.list()

  // The day starts blank, since a wrong one would have the claim answered from another day's train.
  var draft = Draft<NewClaim>.blank()
  live day = @draft.day.value() else today.day
  live running = @all_trains
    .filter(it => it.service.initial.runs_on(@day))
    .sorted_by(it => it.service.on(@day).departs)
  live train = @running.first_where(it => it.id == @draft.train_id.text())?.service.on(@day)

  fn drop_choices_no_longer_offered() {
    if @train is none { @draft.train_id.set("") }
    if @train?.calls_at(@draft.station.text()) != true { @draft.station.set("") }
  }

  <title>"Claim for a delay"</title>
  <hgroup>
    <h1>"Claim for a delay"</h1>
    <p>"You don't need to say how late you were. We read that from the train log."</p>
  </hgroup>
  <div class="columns">
    <form
      class="card"
      edits={edit @draft}
      key={1}
      on.submit={
        id = await Server.claims.make(form)
        form.reset()
        router.push("/claim/{id}")
      }
    >
      <Field
        label="Ticket number"
        value={edit @draft.ticket}
        required
        autocomplete="off"
        autocapitalize="characters"
      />
      <Field
        label="Day the train left its first station"
        type="date"
        value={edit @draft.day}
        required
        on.input={drop_choices_no_longer_offered()}
      />
      <div>
        <label>
          "Train"
          <select value={edit @draft.train_id} required on.input={drop_choices_no_longer_offered()}>
            <option value="">
              if @running.is_empty() { "No train runs on that day" } else { "Choose your train" }
            </option>
            for choice in @running {
              plan = choice.service.on(@day)
              <option value={choice.id}>"{plan.number} · {plan.route()}"</option>
            }
          </select>
        </label>
      </div>
      <div>
        <label>
          "Where you got off"
          <select value={edit @draft.station} required>
            <option value="">"Choose your stop"</option>
            for stop in @train?.stops_in_order() else [] key stop.station {
              <option value={stop.station}>{stop.station}</option>
            }
          </select>
        </label>
      </div>
      <Field label="Fare paid (KSh)" inputmode="numeric" value={edit @draft.fare} required/>
      <button class="primary">"Send claim"</button>
    </form>
    <aside class="stack">
      <h2>"What you get back"</h2>
      <p class="muted">
        "The delay is measured at the stop where you actually got off, even if your ticket went further. These are the rates for {wording.full_day(@day)}."
      </p>
      if @all_rates.first_where(it => it.first_day <= @day) is some(dated) {
        <Bands scale={dated.scale}/>
      } else {
        <p>"They haven't been set yet. You can still claim, and your claim will wait for them."</p>
      }
    </aside>
  </div>
}
