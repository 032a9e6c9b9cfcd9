// The settled claims that the log now gives more.
import extra/data_table { DataTable }
import ../../share/wording
import ../../src/top_ups { Shortfall }
import ./check_parts { CheckBadge }
import ./claim_parts { JourneyCell, TicketCell }
import ./decisions { TopUpButton }
import ./layout { Shell }
import ./ticket_table

view OwedMoreScreen() at "/owed-more" in Shell {
  live owed = await Server.top_ups.list()
  live columns = [
    ticket_table.journey_column(),
    data_table.column("delay", "Delay now", has_data: false),
    data_table.column("row.top_up.granted", "Granted"),
    data_table.column("row.top_up.worth", "Worth now"),
    data_table.column("owed", "Still owed", numeric: true, has_data: false),
    data_table.column("check", "Check", has_data: false),
  ]
  live listed = ticket_table.of(@owed, it => it.summary.id, it => it.summary.ticket, @columns)
  live payable = @listed.table.page
    .map(it => it.record.row)
    .filter(row => row.summary.may_decide and row.held_for.is_empty())
    .map(row => row.top_up)

  <title>"Owed more"</title>
  <hgroup>
    <h1>"Owed more"</h1>
    <p>{heading_for(@owed)}</p>
  </hgroup>
  <DataTable
    table={@listed.table}
    label="Claims owed more"
    empty="Every settled claim has had all that it's owed."
  >
    view buttons() {
      if not @payable.is_empty() {
        <TopUpButton class="primary" due={@payable}>
          "Top up {@payable.size} on this page"
        </TopUpButton>
      }
    }
    view cell(found, field) {
      row = found.row
      match field {
        ticket_table.ticket_field => <TicketCell summary={row.summary}/>
        ticket_table.journey_field => <JourneyCell summary={row.summary}/>
        "delay" => "{claim_parts.delay_text(row.summary)}"
        "row.top_up.granted" => "{wording.shillings(row.top_up.granted)}"
        "row.top_up.worth" => "{wording.shillings(row.top_up.worth)}"
        "check" => <div class="two-lines held">
          <CheckBadge check={row.top_up.checked.check}/>
          if not row.held_for.is_empty() {
            " "
            <small>
              "On hold. {row.held_for.map(it => Text(check_parts.describe(it))).join(" ")}"
            </small>
          }
        </div>
        else => <b>{wording.shillings(row.top_up.worth - row.top_up.granted)}</b>
      }
    }
  </DataTable>
}

fn heading_for(owed: [Shortfall]) -> Text {
  due = owed.filter(row => row.held_for.is_empty())
  held = owed.filter(row => not row.held_for.is_empty())
  heading: Text = "After changes to the log or the rates, {due.size.with_noun("settled claim is", "settled claims are")} owed {total_of(due)} more."
  if held.is_empty() { return heading }
  "{heading} {held.size.with_noun("other is", "others are")} on hold, for {total_of(held)}."
}

fn total_of(rows: [Shortfall]) -> Text {
  wording.shillings(rows.sum(row => row.top_up.worth - row.top_up.granted))
}
