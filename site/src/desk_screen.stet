// The clerks' list of claims.
import extra/data_table { DataTable, Query }
import widgets/tabs
import ../../share/stages { Pile }
import ../../share/wording
import ../../src/desk
import ../../src/together { Batch }
import ./check_parts { CheckBadge }
import ./claim_parts { JourneyCell, StageBadge, TicketCell, claims_for }
import ./layout { Shell }

table when_empty(pile: Pile) -> Str {
  :ready      => "No claim is ready. Each one appears here once its arrival is logged."
  :on_hold    => "No undecided claim is on hold."
  :waiting    => "No claim is waiting for the log."
  :everything => "Nobody has made a claim yet."
}

view DeskScreen(
  edit pile: Pile = :ready,
  edit search: Text = "",
  edit page: Int = 1,
  edit page_size: Int = 25,
) at "/desk" in Shell {
  live workload = await Server.desk.workload()
  live batches = await Server.together.list()
  live found =
    await Server.desk.list(@pile, Query { search: @search, page: @page, page_size: @page_size })
  live query = Query { search: @search, page: @page, page_size: @page_size }
  live columns = [
    data_table.column("ticket", "Ticket", sortable: false),
    data_table.column("journey", "Journey", sortable: false),
    data_table.column("delay", "Delay", sortable: false),
    data_table.column("stage", "Status", sortable: false),
    data_table.column("check", "Check", sortable: false),
    data_table.column("amount", "Amount", sortable: false, numeric: true),
  ]
  live table = data_table.table(
    @found.rows,
    row => row.summary.id,
    @columns,
    @query,
    server_total: @found.total,
    is_loading: @found.query != @query,
    on.query: (@search, @page, @page_size) = (value.search, value.page, value.page_size),
  )

  <title>"Claims desk"</title>
  <hgroup>
    <h1>"Claims desk"</h1>
    <p>"Open claims are listed oldest first. Choose one to check its ticket and decide it."</p>
  </hgroup>
  <Batches batches={@batches}/>
  <tabs.Tabs
    id="piles"
    aria-label="Piles"
    items={Pile.all}
    selected={@pile}
    on.select={(@pile, @page) = (value, 1)}
  >
    view label(choice) {
      match choice {
        :ready => "Ready ({@workload.ready})"
        :on_hold => "On hold ({@workload.on_hold})"
        :waiting => "Waiting ({@workload.waiting})"
        :everything => "All claims"
      }
    }
  </tabs.Tabs>
  <tabs.Panel id="piles">
    <DataTable table={@table} label="Claims" empty={when_empty(@pile)}>
      view cell(row, field) {
        summary = row.summary
        match field {
          "ticket" => <TicketCell summary={summary}/>
          "journey" => <JourneyCell summary={summary}/>
          "delay" => "{claim_parts.delay_text(summary)}"
          "stage" => <span class="row">
            <StageBadge stage={summary.stage}/> if row.is_contested {
              <span class="badge danger">"Contested"</span>
            }
          </span>
          "check" => <CheckBadge check={row.check}/>
          else => <b>{claim_parts.amount_text(summary)}</b>
        }
      }
    </DataTable>
  </tabs.Panel>
}

view Batches(batches: [Batch]) {
  if batches.is_empty() { return }
  <div class="card stack">
    <h2>"Ready to settle together"</h2>
    <ul class="list batches">
      for batch in batches key "{batch.train_id} {batch.day}" {
        run = "{batch.train} · {wording.full_day(batch.day)}"
        <li>
          <div>{run}" "<small>{claims_for(batch.claims, batch.total)}</small></div>
          <a
            class="button"
            href="/desk/{batch.train_id}/{batch.day}"
            aria-label="Look through {run}"
          >
            "Look through"
          </a>
        </li>
      }
    </ul>
  </div>
}
