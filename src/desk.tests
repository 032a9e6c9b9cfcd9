import test_tabs { css }
import server/scenarios { wait }
import ./account { joined }
import ./main { play }
import ./railway { clerk, column, open_railway, settlement_of }

test "the desk sorts claims into piles, with their amounts" with scenarios, test_tabs {
  play(() => {
    (line, amina, baraka, wanjiru) = (open_railway(), joined("amina"), joined("baraka"), clerk())
    tab = wanjiru.open_tab("/")
    expect tab.is_visible("No claim is ready. Each one appears here once its arrival is logged.")

    line.arrive("Voi", "2027-02-28 01:05")
    line.arrive("Nairobi", "2027-02-28 04:30")
    _ = amina.send(line.claim_for("KR9001", "Voi", 700))
    _ = baraka.send(line.claim_for("KR1002", "Nairobi", 1_500))
    _ = baraka.send(line.claim_for("KR9001", "Voi", 900))
    _ = amina.send(line.claim_for("KR1003", "Emali", 900))
    _ = baraka.send(line.claim_for("KR1004", "Voi", 400))
    wanjiru.send(settlement_of(wanjiru, amina.send(line.claim_for("KR1004", "Voi", 400))))
    wait(5s)
    expect tab.is_visible("3 claims are ready to settle, worth KSh 1,175.")
    expect column(tab, 1) == ["KR9001 amina", "KR1002 baraka", "KR9001 baraka"]
    expect column(tab, 2)[1] == "Nairobi N2 Night Express · Sat 27 Feb 2027"
    expect column(tab, 3) == ["1 h 25 min late", "35 min late", "1 h 25 min late"]
    expect column(tab, 4).map(it => it.contains("Contested")) == [true, false, true]
    expect column(tab, 5) == ["KSh 350", "KSh 375", "KSh 450"]

    tab.click("Waiting (1)")
    expect column(tab, 1) == ["KR1003 amina"] and column(tab, 5) == ["–"]
    tab.click("All claims")
    tab.type(css("input[type=search]"), "kr-1004")
    wait(1s)
    expect column(tab, 4) == ["Settled", "Settled on another claim"]
    expect column(tab, 5) == ["KSh 200", "–"]
    tab.type(css("input[type=search]"), "Baraka nairobi")
    wait(1s)
    expect column(tab, 1) == ["KR1002 baraka"]
  })
}

test "the second page starts where the first one ends" with scenarios {
  play(() => {
    (line, amina) = (open_railway(), joined("amina"))
    for number in 1..=5 { _ = amina.send(line.claim_for("KR100{number}", "Voi", 700)) }
    second = Server.desk.list(:waiting, Query { page: 2, page_size: 3 })
    page = clerk().send(second)
    expect page.total == 5 and page.rows.map(row => row.summary.ticket) == ["KR1004", "KR1005"]
    expect amina.send(second) fails e and e.kind is :forbidden
  })
}
