// The parts of a claim that several screens show.
import ../../share/stages { Stage }
import ../../share/wording
import ../../src/summaries { Summary }

table label_of(stage: Stage) -> Str {
  :waiting_for_time           => "Waiting for the time"
  :waiting_for_rates          => "Waiting for rates"
  :ready                      => "Ready for a clerk"
  :on_hold or :top_up_on_hold => "On hold"
  :settled                    => "Settled"
  :owed_more                  => "Owed more"
  :duplicate                  => "Settled on another claim"
  :rejected                   => "Rejected"
  :withdrawn                  => "Withdrawn"
}

table tone_of(stage: Stage) -> Literal {
  :waiting_for_time or :waiting_for_rates => "warning"
  :on_hold or :top_up_on_hold             => "warning"
  :ready or :owed_more                    => "hue-1"
  :settled                                => "success"
  :rejected                               => "danger"
  :duplicate or :withdrawn                => "muted"
}

pub view StageBadge(stage: Stage) {
  <span class="badge {tone_of(stage)}">{label_of(stage)}</span>
}

// What has been granted, or else what a clerk is about to be offered.
pub fn amount_text(summary: Summary) -> Text {
  amount = if summary.stage is :ready {
    summary.assessment.map(it => Int(it.worth))
  } else {
    summary.granted
  }

  amount.map(wording.shillings) else "–"
}

pub fn delay_text(summary: Summary) -> Text {
  summary.assessment.map(it => wording.lateness(it.times.delay())) else "–"
}

pub fn claims_for(count: Int, total: Int) -> Text {
  "{count.with_noun("claim", "claims")} for {wording.shillings(total)}"
}

pub view JourneyCell(summary: Summary) {
  <div class="two-lines">
    "{summary.stop.station} "<small>"{summary.train} · {wording.full_day(summary.stop.day)}"</small>
  </div>
}

pub view TicketCell(summary: Summary) {
  <div class="two-lines">
    <a class="row-link" href="/claim/{summary.id}">{summary.ticket}</a>" "
    <small>{summary.passenger}</small>
  </div>
}
