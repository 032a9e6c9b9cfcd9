// What was granted on one day.
import router
import extra/data_table { DataTable }
import ../../share/rail_time { Day }
import ../../share/wording
import ../../src/payments
import ./claim_parts { JourneyCell, TicketCell }
import ./day_picker { DayPicker }
import ./layout { Shell }
import ./ticket_table

view PaymentsScreen(day: Day? = none) at "/payments" in Shell {
  live paid = await Server.payments.on_day(day)
  live rows = @paid.rows
  live columns = [
    ticket_table.journey_column(),
    data_table.column("row.is_top_up", "Kind"),
    data_table.column("row.at", "Granted", also_shows: ["row.clerk"]),
    data_table.column("row.amount", "Amount"),
  ]
  live listed = ticket_table.of(@rows, it => it.id, it => it.summary.ticket, @columns)

  <title>"Payments"</title>
  <header>
    <hgroup><h1>"Payments"</h1><p>"Granted on {wording.full_day(@paid.day)}"</p></hgroup>
    <DayPicker day={@paid.day} on.pick={router.push("/payments?day={value}")}/>
  </header>
  <dl class="stats">
    <Total label="Total" rows={@rows}/>
    <Total label="Settlements" rows={@rows.filter(row => not row.is_top_up)}/>
    <Total label="Top-ups" rows={@rows.filter(row => row.is_top_up)}/>
  </dl>
  <DataTable table={@listed.table} label="Payments" empty="Nothing was granted on this day.">
    view cell(found, field) {
      row = found.row
      match field {
        ticket_table.ticket_field => <TicketCell summary={row.summary}/>
        ticket_table.journey_field => <JourneyCell summary={row.summary}/>
        "row.is_top_up" => if row.is_top_up { "Top-up" } else { "Settlement" }
        "row.at" => "{wording.clock(rail_time.at(row.at).clock)} by {row.clerk}"
        else => <b>{wording.shillings(row.amount)}</b>
      }
    }
  </DataTable>
}

view Total(label: Str, rows: [payments.PaymentRow]) {
  <div><dt>{label}</dt><dd>{wording.shillings(rows.sum(row => row.amount))}</dd></div>
}
