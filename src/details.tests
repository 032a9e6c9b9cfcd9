import test_tabs { css }
import server/scenarios { becomes_true }
import ./account { joined }
import ./main { play }
import ./railway { clerk, open_railway, rejection_of, settlement_of }

test "a passenger watches their claim go from waiting to settled" with scenarios, test_tabs {
  play(() => {
    (line, amina, wanjiru) = (open_railway(), joined("amina"), clerk())
    line.arrive("Nairobi", "2027-02-28 06:30")
    id = amina.send(line.claim_for("KR1001", "Voi", 705))
    tab = amina.open_tab("/claim/{id}")
    expect tab.is_visible("Waiting for the time") and tab.count(css(".amount")) == 0
    expect tab.texts(css(".working dd")) == ["Sat 27 Feb, 23:40", "Not logged yet", "KSh 705"]

    line.arrive("Voi", "2027-02-28 01:05")
    expect becomes_true(5s, () => tab.is_visible("Ready for a clerk"))
    expect tab.texts(css(".working dd"))
      == ["Sat 27 Feb, 23:40", "Sun 28 Feb, 01:05", "1 h 25 min late", "KSh 705", "KSh 353"]
    expect tab.is_visible("Refund at 50%") and tab.texts(css(".amount")) == ["KSh 353"]
    expect tab.texts(css(".route [aria-current]")) == ["Voi 1 h 25 min late"]

    wanjiru.send(settlement_of(wanjiru, id))
    expect becomes_true(5s, () => tab.is_visible("Settled"))
    expect tab.texts(css(".history p")) == ["Claimed", "Settled for KSh 353 (1 h 25 min late, 50%)"]
    expect not tab.is_visible("Withdraw this claim")

    line.correct("Voi", "2027-02-27 23:45")
    expect becomes_true(5s, () => tab.is_visible("Refund at 0%"))
    expect tab.texts(css(".amount")) == ["KSh 353"]
      and tab.screen().contains("What was granted stays.")
  })
}

test "a passenger withdraws one claim, and reads why another was rejected"
    with scenarios, test_tabs {
  play(() => {
    (line, amina) = (open_railway(), joined("amina"))
    tab = amina.open_tab("/claim/{amina.send(line.claim_for("KR1001", "Voi", 700))}")
    tab.click("Withdraw this claim")
    tab.click("Withdraw")
    expect tab.texts(css(".history p")) == ["Claimed", "Withdrawn"]

    id = amina.send(line.claim_for("KR1001", "Voi", 7_000))
    line.arrive("Voi", "2027-02-28 01:05")
    wanjiru = clerk()
    wanjiru.send(rejection_of(wanjiru, id, "The fare was KSh 700."))
    tab.visit("/claim/{id}")
    expect tab.is_visible("The fare was KSh 700.") and tab.count(css(".amount")) == 0
  })
}

test "a passenger sees nothing of another's claim, even for the same ticket"
    with scenarios, test_tabs {
  play(() => {
    (line, amina, mal, wanjiru) = (open_railway(), joined("amina"), joined("mal"), clerk())
    line.arrive("Voi", "2027-02-28 01:05")
    hers = amina.send(line.claim_for("KR1001", "Voi", 700))
    his = mal.send(line.claim_for("KR1001", "Voi", 900))
    wanjiru.send(settlement_of(wanjiru, hers))
    tab = mal.open_tab("/claim/{hers}")
    expect tab.is_visible("There's no such claim.")
    tab.visit("/claim/{his}")
    expect tab.is_visible("Settled on another claim")
    sent = mal.send(Server.details.of(his))
    expect sent.other_claims.is_empty() and sent.grants.is_empty() and sent.summary.granted is none
  })
}
