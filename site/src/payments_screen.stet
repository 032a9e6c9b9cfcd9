// What was granted on one day.
import router
import extra/data_table { DataTable, Query }
import ../../share/rail_time { Day }
import ../../share/wording
import ../../src/payments
import ./claim_parts { JourneyCell, TicketCell }
import ./day_picker { DayPicker }
import ./layout { Shell }
import ./ticket_search

view PaymentsScreen(day: Day? = none) at "/payments" in Shell {
  live paid = await Server.payments.on_day(day)
  live rows = @paid.rows
  live columns = [
    data_table.column("row.summary.ticket", "Ticket", also_shows: [
      "row.summary.passenger", "spellings",
    ]),
    data_table.column("row.summary.stop.day", "Journey", also_shows: [
      "row.summary.stop.station", "row.summary.train",
    ]),
    data_table.column("row.is_top_up", "Kind"),
    data_table.column("row.at", "Granted", also_shows: ["row.clerk"]),
    data_table.column("row.amount", "Amount"),
  ]
  var query = Query {}
  live words = @query.search_words()
  live findable = ticket_search.findable(@rows, @words, row => row.summary.ticket)
  live table =
    data_table.table(@findable, it => it.row.id, @columns, @query, on.query: @query = value)

  <title>"Payments"</title>
  <header>
    <hgroup><h1>"Payments"</h1><p>"Granted on {wording.full_day(@paid.day)}"</p></hgroup>
    <DayPicker day={@paid.day} on.pick={router.push("/payments?day={value}")}/>
  </header>
  <dl class="stats">
    <Total label="Total" rows={@rows}/>
    <Total label="Settlements" rows={@rows.filter(row => not row.is_top_up)}/>
    <Total label="Top-ups" rows={@rows.filter(row => row.is_top_up)}/>
  </dl>
  <DataTable table={@table} label="Payments" empty="Nothing was granted on this day.">
    view cell(found, field) {
      row = found.row
      match field {
        "row.summary.ticket" => <TicketCell summary={row.summary}/>
        "row.summary.stop.day" => <JourneyCell summary={row.summary}/>
        "row.is_top_up" => if row.is_top_up { "Top-up" } else { "Settlement" }
        "row.at" => "{wording.clock(rail_time.at(row.at).clock)} by {row.clerk}"
        else => <b>{wording.shillings(row.amount)}</b>
      }
    }
  </DataTable>
}

view Total(label: Str, rows: [payments.PaymentRow]) {
  <div><dt>{label}</dt><dd>{wording.shillings(rows.sum(row => row.amount))}</dd></div>
}
