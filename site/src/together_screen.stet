// The claims that a clerk can settle together.
import calls { Seen }
import time { Date }
import extra/data_table { DataTable }
import widgets/dialog
import widgets/toasts
import ../../share/wording
import ../../src/together
import ../../src/trains
import ./claim_parts { TicketCell, claims_for }
import ./layout { Shell }
import ./ticket_table

view TogetherScreen(train_id: Text, day: Date) at "/desk/{train_id}/{day}" in Shell {
  live train = await Server.trains.one(train_id)
  live latest = await Server.together.on_run(train_id, day)

  // The clerk settles the list that they've looked through, so it doesn't follow the server's.
  var shown = @latest
  var refusal = ""
  live offer = claims_for(@shown.size, @shown.sum(it => it.offer.assessment.worth))
  live columns = [
    data_table.column("row.summary.stop.station", "Stop"),
    data_table.column("delay", "Delay", has_data: false),
    data_table.column("row.summary.fare", "Fare"),
    data_table.column("amount", "Amount", numeric: true, has_data: false),
  ]
  live listed = ticket_table.of(@shown, it => it.summary.id, it => it.summary.ticket, @columns)

  fn settle() {
    (offers, amounts) = (@shown.map(it => it.offer), copy @offer)
    detail = "Each gets its own settlement and payment, in your name. They can't be undone."
    if not await dialog.confirm("Settle {amounts}?", detail: detail, accept: "Settle") { return }
    @refusal = ""
    _ = {
      // allow(unchecked-edit): no refresh changes `shown`, and the server checks each of these.
      await Server.together.settle(Seen.of(offers))
      toasts.show("Settled {amounts}.", kind: :success)
    } catch e {
      if e.code != "changed_elsewhere" { fail e }
      @refusal = e.message
    }

    @shown = await Server.together.on_run(train_id, day)
  }

  <title>"Settle together"</title>
  <header>
    <hgroup>
      <h1>"Settle together"</h1>
      <p>"{@train.service.initial.title()} · {wording.full_day(day)}"</p>
      <p>"Each of these matches its sale, and is its ticket's only claim."</p>
    </hgroup>
    if @shown.is_empty() {
      <a class="button" href="/desk">"Back to the desk"</a>
    } else {
      <button class="primary" on.click={await settle()}>"Settle {@offer}"</button>
    }
  </header>
  if @refusal != "" { <p class="alert danger" role="alert">{@refusal}</p> }
  if @latest != @shown {
    <div class="alert warning">
      <p>
        "The claims that can be settled together have changed since this list was made. "
        <button class="link" on.click={(@shown, @refusal) = (@latest, "")}>
          "Show the new list"
        </button>
      </p>
    </div>
  }
  <DataTable
    table={@listed.table}
    label="Claims"
    empty="This train has no claims for you to settle together."
  >
    view cell(found, field) {
      summary = found.row.summary
      match field {
        ticket_table.ticket_field => <TicketCell summary={summary}/>
        "row.summary.stop.station" => "{summary.stop.station}"
        "delay" => "{claim_parts.delay_text(summary)}"
        "row.summary.fare" => "{wording.shillings(summary.fare)}"
        else => <b>{claim_parts.amount_text(summary)}</b>
      }
    }
  </DataTable>
}
