// The settled claims that the log now gives more.
import extra/data_table { DataTable }
import ../../share/wording
import ../../src/top_ups
import ./claim_parts { JourneyCell, TicketCell }
import ./decisions { TopUpButton }
import ./layout { Shell }

view OwedMoreScreen() at "/owed-more" in Shell {
  live owed = await Server.top_ups.list()
  live total = @owed.sum(row => row.top_up.worth - row.top_up.granted)
  live columns = [
    data_table.column("summary.ticket", "Ticket", also_shows: ["summary.passenger"]),
    data_table.column("summary.stop.day", "Journey", also_shows: [
      "summary.stop.station", "summary.train",
    ]),
    data_table.column("delay", "Delay now", has_data: false),
    data_table.column("top_up.granted", "Granted"),
    data_table.column("top_up.worth", "Worth now"),
    data_table.column("owed", "Still owed", numeric: true, has_data: false),
  ]
  live table = data_table.table(@owed, row => row.summary.id, @columns)
  live payable =
    @table.page.filter(row => row.record.summary.may_decide).map(row => row.record.top_up)

  <title>"Owed more"</title>
  <hgroup>
    <h1>"Owed more"</h1>
    <p>
      "After changes to the log or the rates, {@owed.size.with_noun("settled claim is", "settled claims are")} owed {wording.shillings(@total)} more."
    </p>
  </hgroup>
  <DataTable
    table={@table}
    label="Claims owed more"
    empty="Every settled claim has had all that it's owed."
  >
    view buttons() {
      if not @payable.is_empty() {
        <TopUpButton class="primary" due={@payable}>
          "Top up {@payable.size} on this page"
        </TopUpButton>
      }
    }
    view cell(row, field) {
      match field {
        "summary.ticket" => <TicketCell summary={row.summary}/>
        "summary.stop.day" => <JourneyCell summary={row.summary}/>
        "delay" => "{claim_parts.delay_text(row.summary)}"
        "top_up.granted" => "{wording.shillings(row.top_up.granted)}"
        "top_up.worth" => "{wording.shillings(row.top_up.worth)}"
        else => <b>{wording.shillings(row.top_up.worth - row.top_up.granted)}</b>
      }
    }
  </DataTable>
}
