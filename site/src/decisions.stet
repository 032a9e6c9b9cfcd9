// The buttons with which a clerk decides a claim.
import calls { Seen }
import icons { Icon }
import router
import widgets/dialog
import widgets/toasts
import ../../share/wording
import ../../src/checks { Checked }
import ../../src/desk
import ../../src/details { Details }
import ../../src/settling { Grounds, Offer }
import ../../src/summaries { Summary }
import ../../src/top_ups { TopUp }
import ./claim_parts { StageBadge }
import ./owed_count

pub view Decisions(shown: Details, checked: Checked) {
  live summary = shown.summary
  live rejection = calls.deciding_on(grounds_in(shown, checked))
  var is_rejecting = false

  if @summary.assessment is some(assessed) {
    if @summary.stage is :ready {
      <SettleButton
        summary={@summary}
        offer={Offer {
          claim_id: @summary.id,
          assessment: assessed,
          other_claims: shown.other_claims.size,
          checked,
        }}
      />
    }
    if @summary.stage is :owed_more and @summary.granted is some(granted) {
      <TopUpButton
        class="primary"
        due={[TopUp { claim_id: @summary.id, granted, worth: assessed.worth, checked }]}
      >
        "Top up by {wording.shillings(assessed.worth - granted)}"
      </TopUpButton>
    }
  }
  if @summary.stage.is_undecided() {
    <button on.click={@is_rejecting = true}>"Reject"</button>
  }
  if @is_rejecting {
    <RejectDialog seen={@rejection.seen} on.close={@is_rejecting = false}/>
  }
  <button
    class="ghost end"
    on.click={match await Server.desk.next_ready(@summary.id) {
      some(id) => router.push("/claim/{id}")
      none => toasts.show("No other claim is ready.")
    }}
  >
    "Next claim"<Icon name={icons.arrow_right}/>
  </button>
}

view SettleButton(summary: Summary, offer: Offer) {
  live decision = calls.deciding_on(offer)
  live amount = wording.shillings(offer.assessment.worth)

  <button
    class="primary"
    on.click={
      detail = "Check that {summary.passenger} held this ticket, paid {wording.shillings(summary.fare)} and travelled to {summary.stop.station}. A settlement can't be undone."
      if await dialog.confirm(
        "Settle ticket {summary.ticket} for {@amount}?",
        detail: detail,
        accept: "Settle",
      ) {
        await Server.settling.settle(@decision.seen)
      }
    }
  >
    "Settle for {@amount}"
  </button>
}

pub view TopUpButton(due: List<TopUp>, children: view(), ...button) {
  live decision = calls.deciding_on(due)

  <button
    ...
    on.click={
      amount = wording.shillings(due.sum(it => it.worth - it.granted))
      question = "Grant {amount} more on {due.size.with_noun("ticket", "tickets")}?"
      if await dialog.confirm(question, detail: "A top-up can't be undone.", accept: "Grant") {
        await Server.top_ups.pay(@decision.seen)
        owed_count.refresh()
        toasts.show("{amount} has been granted.", kind: :success)
      }
    }
  >
    children()
  </button>
}

fn grounds_in(shown: Details, checked: Checked) -> Grounds {
  summary = shown.summary
  Grounds {
    claim_id: summary.id,
    times: shown.run.stops.first_where(it => it.station == summary.stop.station)?.times,
    assessment: summary.assessment,
    other_claims: shown.other_claims.size,
    other_open_claims: shown.other_claims.count(it => it.stage.is_undecided()),
    checked,
  }
}

view RejectDialog(seen: Seen<Grounds>, on.close) {
  <dialog.Dialog aria-label="Rejection" on.close={on.close()}>
    <form
      on.submit={
        await Server.settling.reject(seen, form)
        await on.close()
      }
    >
      <h2>"Reject this claim"</h2>
      <div><label>"Reason" <textarea name="reason" required></textarea></label></div>
      <p class="muted">"The passenger will read this, and can claim for the ticket again."</p>
      <footer>
        <button type="button" on.click={on.close()}>"Cancel"</button>
        <button class="danger">"Reject claim"</button>
      </footer>
    </form>
  </dialog.Dialog>
}

pub view OtherClaims(others: [Summary]) {
  if others.is_empty() { return }
  <div class="alert warning">
    <Icon name={icons.triangle_alert}/>
    <div class="stack other-claims">
      <b>
        "This ticket has {others.size.with_noun("other claim", "other claims")}. It can be settled only once."
      </b>
      for other in others {
        <p class="row">
          <a href="/claim/{other.id}">
            "{other.passenger}, to {other.stop.station}, fare {wording.shillings(other.fare)}"
          </a>
          <StageBadge stage={other.stage}/>
        </p>
      }
    </div>
  </div>
}
