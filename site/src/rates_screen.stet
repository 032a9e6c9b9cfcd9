// The refund rates, which everyone may read and a controller sets.
import calls
import widgets/dialog
import ../../share/wording
import ../../src/account
import ../../src/rates { Rates }
import ./bands { Bands }
import ./layout { Shell }
import ./rates_forms { NewRatesDialog, RatesEditor }
import ./today

view RatesScreen() at "/rates" in Shell {
  live me = await Server.account.me()
  live listed = await Server.rates.list()
  live may_edit = @me.duties.has(:keep_log)
  live current = @listed.first_where(it => it.first_day <= today.day)
  var is_adding = false

  <title>"Refund rates"</title>
  <header>
    <hgroup>
      <h1>"Refund rates"</h1>
      <p>"A journey gets the rates in force on the day that its train left."</p>
    </hgroup>
    if @may_edit {
      <button class="primary" on.click={@is_adding = true}>"Set new rates"</button>
    }
  </header>
  if @listed.is_empty() {
    <p class="empty">"No refund rates have been set. Claims wait until they are."</p>
  }
  for dated in @listed {
    <RatesCard dated={dated} is_current={@current == dated} may_edit={@may_edit}/>
  }
  if @is_adding {
    <NewRatesDialog latest={@listed.first()?.scale} on.close={@is_adding = false}/>
  }
}

view RatesCard(dated: Rates, is_current: Bool, may_edit: Bool) {
  live since = wording.full_day(dated.first_day)
  live decision = calls.deciding_on(dated)
  var is_editing = false

  action remove() {
    skip if running

    detail = "Their journeys will get the rates from before that day. Nothing that has been granted is taken back."
    if await dialog.confirm(
      "Remove the rates from {@since}?",
      detail: detail,
      accept: "Remove",
      is_destructive: true,
    ) {
      await Server.rates.remove(@decision.seen)
    }
  }

  <article class="card stack">
    <div class="row">
      <h2>"From {@since}"</h2>
      if is_current { <span class="badge success">"In force today"</span> }
      if may_edit {
        <button
          class="ghost end"
          aria-label="Edit the rates from {@since}"
          on.click={@is_editing = true}
        >
          "Edit"
        </button>
        <button class="ghost" aria-label="Remove the rates from {@since}" on.click={remove()}>
          "Remove"
        </button>
      }
    </div>
    <Bands scale={dated.scale}/>
    if @is_editing {
      <RatesEditor dated={dated} on.close={@is_editing = false}/>
    }
  </article>
}
