// Each sale that has been loaded for one ticket.
import ../../src/sales
import ./check_parts { SaleLines }
import ./layout { Shell }

view TicketSalesScreen(ticket: Text) at "/sales/{ticket}" in Shell {
  live found = await Server.sales.of_ticket(ticket)

  <title>"Sales of ticket {ticket}"</title>
  <header>
    <h1>"Sales of ticket {ticket}"</h1><a class="button" href="/sales">"Look up another"</a>
  </header>
  if @found.is_empty() {
    <p class="empty">"No sale of this ticket has been loaded."</p>
  }
  <ul class="list sales">
    for i, sale in @found {
      <li>
        <SaleLines sale={sale}/>
        if i == 0 {
          <span class="badge success">"Latest"</span>
        } else {
          <span class="badge muted">"Replaced"</span>
        }
      </li>
    }
  </ul>
}
