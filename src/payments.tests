import calls { Seen }
import test_tabs { css }
import server/scenarios { wait }
import ./account { joined }
import ./main { play }
import ./railway { clerk, column, open_railway, settlement_of, top_ups_due }
import ./top_ups

test "payments are added up by the day in Kenya on which they were granted"
    with scenarios, test_tabs {
  play(() => {
    (line, amina, wanjiru) = (open_railway(), joined("amina"), clerk())
    line.arrive("Mariakani", "2027-02-27 22:25")
    line.arrive("Voi", "2027-02-28 00:15")
    wanjiru.send(settlement_of(wanjiru, amina.send(line.claim_for("KR1001", "Voi", 700))))
    wanjiru.send(settlement_of(wanjiru, amina.send(line.claim_for("KR1002", "Mariakani", 100))))

    wait(12h)  // It's then midnight in Kenya, and still Monday in UTC.
    line.correct("Voi", "2027-02-28 02:00")
    wanjiru.send(Server.top_ups.pay(Seen.of(top_ups_due(wanjiru))))
    wanjiru.send(settlement_of(wanjiru, amina.send(line.claim_for("KR1003", "Voi", 2_100))))

    tab = wanjiru.open_tab("/payments")
    expect tab.is_visible("Granted on Tue 2 Mar 2027")
    expect tab.texts(css(".stats dd")) == ["KSh 2,625", "KSh 2,100", "KSh 525"]
    expect column(tab, 1) == ["KR1001 amina", "KR1003 amina"]
    expect column(tab, 3) == ["Top-up", "Settlement"] and column(tab, 4)[0] == "00:00 by wanjiru"
    expect column(tab, 5) == ["KSh 525", "KSh 2,100"]
    tab.click("Day before")
    expect tab.texts(css(".stats dd")) == ["KSh 175", "KSh 175", "KSh 0"]
    expect column(tab, 5) == ["KSh 175"]
    tab.click("Day before")
    expect tab.is_visible("Nothing was granted on this day.")
  })
}
