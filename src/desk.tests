import test_tabs { css }
import server/scenarios { wait }
import ../share/refunds { scale_of }
import ../share/timetable { night_train }
import ./account { joined }
import ./claims
import ./details
import ./main { play }
import ./railway {
  Decision, Railway, amounts_paid, clerk, column, controller, latest_claim, open_railway, saturday,
  set_usual_rates, settlement_of,
}
import ./rates
import ./trains

test "the desk sorts claims into piles, with their amounts" with scenarios, test_tabs {
  play(() => {
    (line, amina, baraka, wanjiru) = (open_railway(), joined("amina"), joined("baraka"), clerk())
    tab = wanjiru.open_tab("/")
    expect tab.is_visible("No claim is ready. Each one appears here once its arrival is logged.")

    line.arrive("Voi", "2027-02-28 01:05")
    line.arrive("Nairobi", "2027-02-28 04:30")
    _ = amina.send(line.claim_for("KR9001", "Voi", 700))
    _ = baraka.send(line.claim_for("KR1002", "Nairobi", 1_500))
    _ = baraka.send(line.claim_for("KR9001", "Voi", 900))
    _ = amina.send(line.claim_for("KR1003", "Emali", 900))
    _ = baraka.send(line.claim_for("KR1004", "Voi", 400))
    wanjiru.send(settlement_of(wanjiru, amina.send(line.claim_for("KR1004", "Voi", 400))))
    wait(5s)
    expect tab.is_visible("Ready (3)")
    expect column(tab, 1) == ["KR9001 amina", "KR1002 baraka", "KR9001 baraka"]
    expect column(tab, 2)[1] == "Nairobi N2 Night Express · Sat 27 Feb 2027"
    expect column(tab, 3) == ["1 h 25 min late", "35 min late", "1 h 25 min late"]
    expect column(tab, 4).map(it => it.contains("Contested")) == [true, false, true]
    expect column(tab, 6) == ["KSh 350", "KSh 375", "KSh 450"]

    tab.click("Waiting (1)")
    expect column(tab, 1) == ["KR1003 amina"] and column(tab, 6) == ["–"]
    tab.click("All claims")
    tab.type(css("input[type=search]"), "kr-1004")
    wait(1s)
    expect column(tab, 4) == ["Settled", "Settled on another claim"]
    expect column(tab, 6) == ["KSh 200", "–"]
    tab.type(css("input[type=search]"), "Baraka nairobi")
    wait(1s)
    expect column(tab, 1) == ["KR1002 baraka"]
  })
}

test "two waiting claims for a ticket are both contested, until one of them is settled"
    with scenarios, test_tabs {
  play(() => {
    (otieno, amina, baraka, wanjiru) = (controller(), joined("amina"), joined("baraka"), clerk())
    line = Railway { controller: otieno, train_id: otieno.send(Server.trains.add(night_train())) }
    line.arrive("Voi", "2027-02-28 00:20")
    hers = amina.send(line.claim_for("KR1001", "Voi", 700))
    _ = baraka.send(line.claim_for("KR1001", "Emali", 700))
    (tab, log_tab) = (wanjiru.open_tab("/desk?pile=waiting"), otieno.open_tab("/log"))
    expect tab.texts(css("[role=tab]"))[..3] == ["Ready (0)", "On hold (0)", "Waiting (2)"]
    expect column(tab, 4) == ["Waiting for rates Contested", "Waiting for the time Contested"]
    expect log_tab.texts(css(".awaited p")) == ["N2 Night Express at Emali, Sat 27 Feb · 1 claim"]

    set_usual_rates(otieno)
    wanjiru.send(settlement_of(wanjiru, hers))
    wait(5s)
    expect tab.texts(css("[role=tab]"))[..3] == ["Ready (0)", "On hold (0)", "Waiting (0)"]
    expect log_tab.count(css(".awaited")) == 0
    tab.click("All claims")
    expect column(tab, 1) == ["KR1001 baraka", "KR1001 amina"]
    expect column(tab, 4) == ["Settled on another claim", "Settled"]
    expect baraka.send(line.claim_for("KR1001", "Emali", 700)) fails e
      and e.message == "This ticket has already been settled."
  })
}

test "the second page starts where the first one ends" with scenarios {
  play(() => {
    (line, amina) = (open_railway(), joined("amina"))
    for number in 1..=5 { _ = amina.send(line.claim_for("KR100{number}", "Voi", 700)) }
    second = Server.desk.list(:waiting, Query { page: 2, page_size: 3 })
    page = clerk().send(second)
    expect page.total == 5 and page.rows.map(row => row.summary.ticket) == ["KR1004", "KR1005"]
    expect amina.send(second) fails e and e.kind is :forbidden
  })
}

test "a clerk works through the claims, rejecting one and settling another"
    with scenarios, test_tabs {
  play(() => {
    (line, amina) = (open_railway(), joined("amina"))
    line.arrive("Voi", "2027-02-28 01:05")
    first = amina.send(line.claim_for("KR1001", "Voi", 700))
    _ = joined("mal").send(line.claim_for("KR1001", "Voi", 9_000))
    tab = clerk().open_tab("/claim/{first}")
    expect tab.is_visible("Claimed by amina (amina@example.com)")
    expect tab.is_visible("mal, to Voi, fare KSh 9,000")
    tab.click("Next claim")
    tab.click("Reject")
    tab.type("Reason", "The ticket is in another name.")
    tab.click("Reject claim")
    expect tab.texts(css(".explanation")) == ["The ticket is in another name."]

    tab.click("Next claim")
    tab.click("Settle for KSh 350")
    tab.set_network(:lost_reply(1))
    tab.click("Settle")
    wait(45s)
    expect tab.is_visible("Settled") and amounts_paid(amina, first) == [350]
    tab.click("Next claim")
    expect tab.is_visible("No other claim is ready.")

    line.correct("Voi", "2027-02-28 02:00")
    wait(5s)
    expect tab.screen().contains("Another KSh 350 is owed")
    tab.click("Top up by KSh 350")
    tab.click("Grant")
    expect tab.texts(css(".amount")) == ["KSh 700"]
    expect tab.is_visible("Topped up by KSh 350 (2 h 20 min late, 100%)")
  })
}

test "a time that's corrected while the clerk is confirming stops the settlement"
    with scenarios, test_tabs {
  play(() => {
    (line, amina) = (open_railway(), joined("amina"))
    line.arrive("Voi", "2027-02-28 00:15")
    id = amina.send(line.claim_for("KR1001", "Voi", 700))
    tab = clerk().open_tab("/claim/{id}")
    tab.click("Settle for KSh 175")
    line.correct("Voi", "2027-02-28 02:00")
    wait(5s)
    tab.click("Settle")
    expect tab.screen().contains("changed since") and amounts_paid(amina, id).is_empty()
    tab.click("Settle for KSh 700")
    tab.click("Settle")
    expect amounts_paid(amina, id) == [700]
  })
}

test "a controller is led to the arrivals that claims are waiting for" with scenarios, test_tabs {
  play(() => {
    (line, amina) = (open_railway(), joined("amina"))
    for i, station in ["Voi", "Emali", "Voi"] {
      _ = amina.send(line.claim_for("KR100{i}", station, 700))
    }

    tab = line.controller.open_tab("/")
    expect tab.texts(css(".awaited p")) == [
      "N2 Night Express at Voi, Sat 27 Feb · 2 claims",
      "N2 Night Express at Emali, Sat 27 Feb · 1 claim",
    ]
    tab.click("N2 Night Express at Voi, Sat 27 Feb")
    tab.type("Arrival at Voi", "01:05")
    tab.click("Log Voi")
    tab.click("Train log")
    expect tab.texts(css(".awaited p")) == ["N2 Night Express at Emali, Sat 27 Feb · 1 claim"]
  })
}

test "the next claim skips a clerk's own, and goes round to the oldest" with scenarios {
  play(() => {
    (line, amina, wanjiru) = (open_railway(), joined("amina"), clerk())
    line.arrive("Voi", "2027-02-28 01:05")
    first = amina.send(line.claim_for("KR1001", "Voi", 700))
    second = amina.send(line.claim_for("KR1002", "Voi", 700))
    _ = wanjiru.send(line.claim_for("KR1003", "Voi", 700))
    last = amina.send(line.claim_for("KR1004", "Voi", 700))
    expect wanjiru.send(Server.desk.next_ready(second)) == last
    expect wanjiru.send(Server.desk.next_ready(last)) == first

    // A claim that has just been decided keeps its place in the round.
    wanjiru.send(settlement_of(wanjiru, second))
    expect wanjiru.send(Server.desk.next_ready(second)) == last
  })
}

test "an arrival that's logged while the clerk is giving a reason stops the rejection"
    with scenarios, test_tabs {
  play(() => {
    (line, amina) = (open_railway(), joined("amina"))
    tab = clerk().open_tab("/claim/{amina.send(line.claim_for("KR1001", "Voi", 700))}")
    tab.click("Reject")
    tab.type("Reason", "The train never reached Voi.")
    line.arrive("Voi", "2027-02-28 03:15")
    wait(5s)
    tab.click("Reject claim")
    expect latest_claim(amina).stage is :ready and tab.screen().contains("changed since")
    expect tab.value("Reason") == "The train never reached Voi."
    tab.type("Reason", "The ticket is in another name.")
    tab.click("Reject claim")
    expect tab.texts(css(".explanation")) == ["The ticket is in another name."]
  })
}

// The button that opens it, and the one that confirms it.
table buttons_for(decision: Decision) -> (Str, Str) {
  :settle => ("Settle for KSh 350", "Settle")
  :reject => ("Reject", "Reject claim")
  :top_up => ("Top up by KSh 175", "Grant")
}

type News = new_time | new_rates | new_rival | rival_gone | new_sale

// A settlement is still right once a rival has gone, and a settled ticket has no rivals.
table depends_on(decision: Decision, news: News) -> Bool {
  :settle | :rival_gone               => false
  :top_up | :new_rival or :rival_gone => false
  _       | _                         => true
}

test "no decision is saved if what it depends on has changed since the clerk looked"
    with scenarios, test_tabs {
  set_time_limit(2m)
  (decision, news, has_reached_page) = (each(Decision.all), each(News.all), each(true, false))
  if not depends_on(decision, news) { return }
  (opens, confirms) = buttons_for(decision)
  play(() => {
    (line, amina, baraka, wanjiru) = (open_railway(), joined("amina"), joined("baraka"), clerk())
    line.arrive("Voi", "2027-02-28 00:15")
    id = amina.send(line.claim_for("KR1001", "Voi", 700))
    rival = baraka.send(line.claim_for("KR1001", "Voi", 700))
    if decision is :top_up { wanjiru.send(settlement_of(wanjiru, id)) }
    line.correct("Voi", "2027-02-28 01:05")
    was = amina.send(Server.details.of(id))

    tab = wanjiru.open_tab("/claim/{id}")
    tab.click(opens)
    if decision is :reject { tab.type("Reason", "No.") }
    if not has_reached_page {
      tab.set_network(:late_request(5s))
      tab.click(confirms)
    }

    match news {
      :new_time => line.correct("Voi", "2027-02-28 02:00")
      :new_rates => line.controller.send(Server.rates.add(scale_of([(60, 90)]), saturday))
      :new_rival => _ = line.controller.send(line.claim_for("KR1001", "Voi", 700))
      :new_sale => _ = line.load(["KR1001,N2,{saturday},Voi,700,Amina Hassan"])
      :rival_gone => baraka.send(Server.claims.withdraw(rival))
    }

    wait(45s)
    if has_reached_page { tab.click(confirms) }
    now = amina.send(Server.details.of(id))
    expect (now.closing, now.grants) == (was.closing, was.grants)
    expect tab.screen().contains(
      if has_reached_page { "changed since you opened it" } else { "changed since you saw it" }
    )
  })
}

test "each of the staff's lists is searched by stop, and all but the desk by train"
    with scenarios, test_tabs {
  play(() => {
    (line, amina, wanjiru) = (open_railway(), joined("amina"), clerk())
    line.arrive("Voi", "2027-02-28 00:20")
    wanjiru.send(settlement_of(wanjiru, amina.send(line.claim_for("KR1001", "Voi", 700))))
    line.correct("Voi", "2027-02-28 00:45")
    lists: [(Str, List<Text>)] = [
      ("/desk?pile=everything", ["voi", "kr/10"]),
      ("/payments", ["voi", "kr/10", "night"]),
      ("/owed-more", ["voi", "kr/10", "night"]),
    ]
    for (address, found_by) in lists {
      tab = wanjiru.open_tab(address)
      for word in ["voi", "kr/10", "night", "emali"] {
        tab.type(css("input[type=search]"), word)
        wait(1s)
        expect column(tab, 1) == if found_by.has(word) { [Text("KR1001 amina")][..] } else { [] }
      }
    }
  })
}

table Mark | text: Str {
  nothing  | ""
  space    | " "
  hyphen   | "-"
  slash    | "/"
  dash     | " - "
}

test "each of the staff's lists finds a claim by its ticket, however that's spelled"
    with scenarios, test_tabs {
  set_time_limit(2m)
  spelled = "Kr{each(Mark.all).text}478{each(Mark.all).text}2"
  play(() => {
    (line, amina, wanjiru) = (open_railway(), joined("amina"), clerk())
    line.arrive("Voi", "2027-02-28 00:15")
    tickets_held: [Str; 2] = ["KR-4782", "MS9999"]
    for ticket in tickets_held {
      wanjiru.send(settlement_of(wanjiru, amina.send(line.claim_for(ticket, "Voi", 700))))
    }

    line.correct("Voi", "2027-02-28 01:05")
    lists: [Str; 3] = ["/desk?pile=everything", "/payments", "/owed-more"]
    for address in lists {
      tab = wanjiru.open_tab(address)
      for search in [spelled.upper_ascii(), "{spelled} amina"] {
        tab.type(css("input[type=search]"), search)
        wait(1s)
        expect column(tab, 1) == ["KR4782 amina"]
      }

      tab.type(css("input[type=search]"), "{spelled} baraka")
      wait(1s)
      expect column(tab, 1).is_empty()
    }
  })
}
