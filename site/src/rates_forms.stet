// The dialogs in which a controller sets refund rates.
import editing { Draft }
import icons { Icon }
import widgets/dialog
import ../../share/refunds { Band, Scale }
import ../../share/wording
import ../../src/rates { Rates }
import ./today

const suggested_scale = Scale {
  bands: [
    Band { row: 1, from_minutes: 30, percent: 25 },
    Band { row: 2, from_minutes: 60, percent: 50 },
    Band { row: 3, from_minutes: 120, percent: 100 },
  ],
}

pub view NewRatesDialog(latest: Scale?, on.close) {
  var draft = Draft<Scale>.blank().preset((edit new) => new.set(latest else suggested_scale))

  <dialog.Dialog aria-label="New rates" on.close={on.close()}>
    <form
      edits={edit @draft}
      key={1}
      on.submit={
        await Server.rates.add(form)
        await on.close()
      }
    >
      <h2>"New rates"</h2>
      <label>
        "First day that they apply" <input name="first_day" type="date" value={today.day} required/>
      </label>
      <ScaleFields scale={edit @draft} on.cancel={on.close()}/>
    </form>
  </dialog.Dialog>
}

pub view RatesEditor(dated: Rates, on.close) {
  var draft = Draft.of(dated.scale)

  <dialog.Dialog aria-label="Edit rates" on.close={on.close()}>
    <form
      edits={edit @draft}
      key={dated.first_day}
      on.submit={
        await Server.rates.update(dated.first_day, form)
        await on.close()
      }
    >
      <h2>"Rates from {wording.full_day(dated.first_day)}"</h2>
      <ScaleFields scale={edit @draft} on.cancel={on.close()}/>
    </form>
  </dialog.Dialog>
}

view ScaleFields(edit scale: Draft<Scale>, on.cancel) {
  <div class="field-rows">
    <div class="captions">
      <span>"Minutes late, or more"</span><span>"Percent of the fare"</span>
    </div>
    for i, band in @scale.bands {
      <div>
        <div>
          <input
            aria-label="Minutes of band {i + 1}"
            inputmode="numeric"
            value={edit @scale.bands[i].from_minutes}
          />
        </div>
        <div>
          <input
            aria-label="Percent of band {i + 1}"
            inputmode="numeric"
            value={edit @scale.bands[i].percent}
          />
        </div>
        <button
          type="button"
          class="ghost icon"
          aria-label="Remove band {i + 1}"
          on.click={_ = @scale.bands.remove(i)}
        >
          <Icon name={icons.x}/>
        </button>
      </div>
    }
  </div>
  <button type="button" on.click={@scale.bands.add().row.set(Random.below(1 << 50))}>
    <Icon name={icons.plus}/>"Add a band"
  </button>
  <p class="muted">
    "If these give a settled claim more, it's listed for a top-up. They can't give it less."
  </p>
  <footer>
    <button type="button" on.click={on.cancel()}>"Cancel"</button>
    <button class="primary">"Save rates"</button>
  </footer>
}
