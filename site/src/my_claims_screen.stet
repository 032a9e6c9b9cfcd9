// A passenger's own claims, each drawn as a ticket.
import icons { Icon }
import ../../share/wording
import ../../src/claims
import ../../src/summaries { Summary }
import ./claim_parts { StageBadge }
import ./layout { Shell }

view MyClaimsScreen() at "/my-claims" in Shell {
  live mine = await Server.claims.mine()
  live granted = @mine.sum(summary => summary.granted else 0)

  <title>"My claims"</title>
  <header>
    <hgroup>
      <h1>"My claims"</h1>
      if @granted > 0 {
        <p>"You've been granted {wording.shillings(@granted)} in all."</p>
      }
    </hgroup>
    <a class="button primary" href="/my-claims/new">"Claim for a delay"</a>
  </header>
  if @mine.is_empty() {
    <div class="empty">
      <Icon name={icons.ticket}/>
      <p>
        "You have no claims yet. If your train was late, have your ticket to hand and make one."
      </p>
    </div>
  }
  <div class="tickets">
    for summary in @mine { <TicketCard summary={summary}/> }
  </div>
}

view TicketCard(summary: Summary) {
  <a class="ticket" href="/claim/{summary.id}">
    <div class="journey">
      <h2>"To {summary.stop.station}"</h2>
      <p class="muted">{wording.full_day(summary.stop.day)}<br/>{summary.train}</p>
      <p class="row">
        <StageBadge stage={summary.stage}/>
        if summary.assessment is not none {
          <span class="delay">{claim_parts.delay_text(summary)}</span>
        }
      </p>
    </div>
    <div class="stub">
      <small>{summary.ticket}</small>
      <b>{claim_parts.amount_text(summary)}</b>
      if summary.granted is not none {
        <span>"Granted"</span>
      } else if summary.stage is :ready {
        <span>"Not yet granted"</span>
      }
    </div>
  </a>
}
