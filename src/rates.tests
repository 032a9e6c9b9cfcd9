import test_tabs { css, open_tab }
import server/scenarios { anonymous }
import ../share/rail_time { date }
import ../share/refunds { scale_of, usual_scale }
import ./account { join_by_form }
import ./main { play }
import ./people { invited }
import ./railway { controller, set_usual_rates }

test "a new server has no rates, and tells those who have joined" with scenarios, test_tabs {
  play(() => {
    expect anonymous().send(Server.rates.list()) fails e and e.kind is :signed_out
    tab = open_tab("/rates")
    join_by_form(tab, "amina")
    expect tab.is_visible("No refund rates have been set. Claims wait until they are.")
  })
}

test "a controller sets future rates, edits today's and removes them" with scenarios, test_tabs {
  play(() => {
    otieno = controller()
    set_usual_rates(otieno)
    tab = otieno.open_tab("/rates")
    tab.click("Set new rates")
    tab.type("First day that they apply", "2027-03-02")
    tab.click("Remove band 1")
    tab.click("Add a band")
    tab.type("Minutes of band 3", "15")
    tab.type("Percent of band 3", "10")
    tab.click("Save rates")
    expect tab.texts(css("article h2")) == ["From Tue 2 Mar 2027", "From Fri 1 Jan 2027"]
    expect tab.texts(css("dt"))[..3] == ["15 min or more", "1 h or more", "2 h or more"]
    expect tab.texts(css("article")).map(it => it.contains("In force today")) == [false, true]

    tab.click("Edit the rates from Fri 1 Jan 2027")
    tab.type("Percent of band 1", "30")
    tab.click("Save rates")
    tab.click("Remove the rates from Tue 2 Mar 2027")
    tab.click("Remove")
    expect tab.texts(css("dd:not(.share)")) == ["30% back", "50% back", "100% back"]
  })
}

test "rates that pay less for longer, or share a first day, are refused" with scenarios, test_tabs {
  play(() => {
    otieno = controller()
    set_usual_rates(otieno)
    tab = otieno.open_tab("/rates")
    tab.click("Set new rates")
    tab.type("Percent of band 2", "5")
    tab.click("Save rates")
    expect tab.screen().contains("make a longer delay earn more")
    tab.type("Percent of band 2", "55")
    tab.type("First day that they apply", "2027-01-01")
    tab.click("Save rates")
    expect tab.is_visible("Other rates start on that day. Edit those instead.")
  })
}

test "rates aren't edited or removed from a screen that's out of date" with scenarios {
  play(() => {
    otieno = controller()
    set_usual_rates(otieno)
    seen = copy otieno.send(Server.rates.list())[0]
    _ = otieno.send(Server.rates.update(seen.first_day, Edit.of(seen.scale, scale_of([(10, 10)]))))
    late_edit = Server.rates.update(seen.first_day, Edit.of(seen.scale, scale_of([])))
    expect otieno.send(late_edit) fails e and e.code == "changed_elsewhere"
    expect otieno.send(Server.rates.remove(Seen.of(seen))) fails e and e.code == "changed_elsewhere"
  })
}

test "a clerk or a passenger can read the rates, but not set them" with scenarios, test_tabs {
  play(() => {
    set_usual_rates(controller())
    (other, _) = invited("other", each(:passenger, :clerk))
    expect other.open_tab("/rates").count(css("main button")) == 0
    seen = copy other.send(Server.rates.list())[0]
    editing = Server.rates.update(seen.first_day, Edit.of(seen.scale, scale_of([(1, 100)])))
    expect other.send(editing) fails e and e.kind is :forbidden
    expect other.send(Server.rates.remove(Seen.of(seen))) fails e and e.kind is :forbidden
    adding = Server.rates.add(usual_scale(), date("2027-02-01"))
    expect other.send(adding) fails e and e.kind is :forbidden
  })
}

test "rates are in force on their first day" with scenarios, test_tabs {
  play(() => {
    otieno = controller()
    otieno.send(Server.rates.add(scale_of([(60, 90)]), date("2027-03-01")))
    expect otieno.open_tab("/rates").is_visible("In force today")
    expect otieno.open_tab("/my-claims/new").is_visible("90% back")
  })
}
