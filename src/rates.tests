import test_tabs { open_tab }
import server/scenarios { anonymous }
import ./account { join_by_form }
import ./main { play }

test "a new server has no rates, and tells those who have joined" with scenarios, test_tabs {
  play(() => {
    expect anonymous().send(Server.rates.list()) fails e and e.kind is :signed_out
    tab = open_tab("/")
    join_by_form(tab, "amina")
    expect tab.is_visible("No refund rates have been set. Claims wait until they are.")
  })
}
