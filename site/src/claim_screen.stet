// One claim, with how its amount is worked out. Its passenger and the staff see the same working.
import widgets/dialog
import ../../share/wording
import ../../src/claims
import ../../src/details { Details }
import ./check_parts { SaleCard }
import ./claim_parts { StageBadge }
import ./decisions { Decisions, OtherClaims }
import ./layout { Shell }
import ./route_line { RunLine }

view ClaimScreen(id: Text) at "/claim/{id}" in Shell {
  live shown = await Server.details.of(id)
  live summary = @shown.summary
  live stop = @summary.stop

  <title>"Ticket {@summary.ticket}"</title>
  <header>
    <hgroup>
      <h1>"Ticket {@summary.ticket}"</h1>
      <p>"{@summary.train} · {wording.full_day(@stop.day)} · to {@stop.station}"</p>
      <p>"Claimed by {@summary.passenger} ({@shown.email})"</p>
    </hgroup>
    <a class="button" href="/log/{@stop.train_id}/{@stop.day}">"See the log"</a>
  </header>
  <OtherClaims others={@shown.other_claims}/>
  if @shown.sale_check is some(checked) { <SaleCard shown={checked} ticket={@summary.ticket}/> }
  <div class="columns">
    <div class="card stack outcome"><Outcome shown={@shown}/></div>
    <div class="card stack"><h2>"How it's worked out"</h2><Working shown={@shown}/></div>
  </div>
  <div class="card"><RunLine run={@shown.run} own_station={@stop.station}/></div>
  <section><h2>"History"</h2><History shown={@shown}/></section>
}

view Outcome(shown: Details) {
  live summary = shown.summary

  action withdraw() {
    skip if running

    if await dialog.confirm(
      "Withdraw this claim?",
      detail: "You can claim for the ticket again afterwards.",
      accept: "Withdraw",
    ) {
      await Server.claims.withdraw(@summary.id)
    }
  }

  <p><StageBadge stage={@summary.stage}/></p>
  if @summary.stage is :ready or @summary.granted is not none {
    <p class="amount">{claim_parts.amount_text(@summary)}</p>
  }
  <p class="explanation">{explain(shown)}</p>
  if @summary.may_decide and shown.sale_check is some(sale_check) {
    <div class="row"><Decisions shown={shown} checked={sale_check.finding.checked}/></div>
  }
  if shown.is_own and @summary.stage.is_undecided() {
    <div class="row"><button on.click={withdraw()}>"Withdraw this claim"</button></div>
  }
}

fn explain(shown: Details) -> Text {
  summary = shown.summary
  (worth, granted) = (summary.assessment?.worth else 0, summary.granted else 0)
  match summary.stage {
    :on_hold => "The sales contradict this claim, so it can be rejected but not settled."
    :top_up_on_hold => "Another {wording.shillings(worth - granted)} is owed, but it's held while the sales contradict this claim. What was granted stays."
    :waiting_for_time => "The arrival at {summary.stop.station} hasn't been logged yet. This claim goes to a clerk as soon as it is."
    :waiting_for_rates =>
      "No refund rates have been set for this day. This claim goes to a clerk as soon as they are."
    :ready if worth == 0 => "The time logged at {summary.stop.station} earns no refund."
    :ready => "This is granted once a clerk has checked the ticket."
    :settled if granted > worth =>
      "The log or the rates have changed since, and would now give less. What was granted stays."
    :settled => "If the time is corrected and more is owed, the difference will be added."
    :owed_more => "The log or the rates have changed since this was granted. Another {wording.shillings(worth - granted)} is owed, which a clerk will add."
    :duplicate => "Someone else claimed this ticket too, and a clerk settled their claim. A ticket is settled only once."
    :rejected => "{shown.closing?.reason else ""}"
    :withdrawn => "Nothing is paid on a claim that has been withdrawn."
  }
}

view Working(shown: Details) {
  summary = shown.summary
  stop = shown.run.stops.first_where(it => it.station == summary.stop.station) else return

  <dl class="working">
    <Line label="Due at {stop.station}" text={wording.day_and_clock(stop.scheduled)}/>
    if stop.times is some(times) {
      <Line label="Arrived" text={wording.day_and_clock(times.actual)}/>
      <Line label="Delay" text={wording.lateness(times.delay())}/>
    } else {
      <Line label="Arrived" text="Not logged yet"/>
    }
    <Line label="Fare" text={wording.shillings(summary.fare)}/>
    if summary.assessment is some(assessed) {
      <Line label="Refund at {assessed.percent}%" text={wording.shillings(assessed.worth)}/>
    }
  </dl>
}

view Line(label: Str, text: Str) { <div><dt>{label}</dt><dd>{text}</dd></div> }

view History(shown: Details) {
  <ul class="list history">
    <Happening title="Claimed" by={shown.summary.passenger} at={shown.summary.made_at}/>
    for i, grant in shown.grants {
      verb = if i == 0 { "Settled for" } else { "Topped up by" }
      <Happening
        title="{verb} {wording.shillings(grant.amount)} ({wording.lateness(grant.delay)}, {grant.percent}%)"
        by={grant.by}
        at={grant.at}
      />
    }
    if shown.closing is some(closing) and shown.grants.is_empty() {
      <Happening
        title={if shown.summary.stage is :rejected { "Rejected" } else { "Withdrawn" }}
        by={closing.by}
        at={closing.at}
      />
    }
  </ul>
}

view Happening(title: Str, by: Str, at: Moment) {
  <li><div><p>{title}</p><small>"{by} · {wording.moment(at)}"</small></div></li>
}
