import tasks
import test_tabs { css }
import server/scenarios { TestClient, wait }
import ../share/rail_time { date }
import ../share/refunds { scale_of }
import ./account { joined }
import ./main { play }
import ./railway {
  amounts_paid, clerk, column, latest_claim, open_railway, saturday, settlement_of, top_ups_due,
}
import ./rates
import ./claims

fn pay_all(staff: TestClient) { staff.send(Server.top_ups.pay(Seen.of(top_ups_due(staff)))) }

test "a correction lists just the settled claims at that stop that it leaves short" with scenarios {
  play(() => {
    (line, amina, wanjiru) = (open_railway(), joined("amina"), clerk())
    line.arrive("Voi", "2027-02-28 00:15")
    line.arrive("Nairobi", "2027-02-28 04:30")
    at_voi = amina.send(line.claim_for("KR1001", "Voi", 700))
    at_nairobi = amina.send(line.claim_for("KR1002", "Nairobi", 1_500))
    _ = amina.send(line.claim_for("KR1003", "Voi", 700))
    for id in [copy at_voi, at_nairobi] { wanjiru.send(settlement_of(wanjiru, id)) }

    line.correct("Voi", "2027-02-28 00:39")
    expect top_ups_due(wanjiru).is_empty()
    line.correct("Voi", "2027-02-28 00:40")
    expect top_ups_due(wanjiru) == [TopUp { claim_id: at_voi, granted: 175, worth: 350 }]
    pay_all(wanjiru)
    expect top_ups_due(wanjiru).is_empty() and amounts_paid(amina, at_voi) == [175, 175]
  })
}

test "a time that goes up, down and up again pays each shilling once" with scenarios {
  play(() => {
    (line, amina, wanjiru) = (open_railway(), joined("amina"), clerk())
    line.arrive("Voi", "2027-02-27 23:45")
    id = amina.send(line.claim_for("KR1001", "Voi", 700))
    wanjiru.send(settlement_of(wanjiru, id))
    for (clock, granted) in [("01:05", 350), ("00:15", 350), ("01:05", 350), ("02:00", 700)] {
      line.correct("Voi", "2027-02-28 {clock}")
      pay_all(wanjiru)
      expect latest_claim(amina).granted == granted
    }

    expect amounts_paid(amina, id) == [0, 350, 350]
  })
}

test "better rates reach back only as far as their first day" with scenarios {
  play(() => {
    (line, amina, wanjiru) = (open_railway(), joined("amina"), clerk())
    line.arrive("Voi", "2027-02-28 01:05")
    id = amina.send(line.claim_for("KR1001", "Voi", 700))
    wanjiru.send(settlement_of(wanjiru, id))
    line.controller.send(Server.rates.add(scale_of([(60, 100)]), date("2027-02-28")))
    expect top_ups_due(wanjiru).is_empty()
    line.controller.send(Server.rates.add(scale_of([(60, 60)]), saturday))
    expect top_ups_due(wanjiru) == [TopUp { claim_id: id, granted: 350, worth: 420 }]
    expect latest_claim(amina).stage is :owed_more
  })
}

test "worse rates take a claim off the list, and it keeps what it was granted"
    with scenarios, test_tabs {
  play(() => {
    (line, amina, wanjiru) = (open_railway(), joined("amina"), clerk())
    line.arrive("Voi", "2027-02-28 00:20")
    id = amina.send(line.claim_for("KR1001", "Voi", 700))
    wanjiru.send(settlement_of(wanjiru, id))
    line.correct("Voi", "2027-02-28 00:45")
    expect top_ups_due(wanjiru).size == 1
    line.controller.send(Server.rates.add(scale_of([(30, 10)]), saturday))
    tab = wanjiru.open_tab("/owed-more")
    expect tab.is_visible("Every settled claim has had all that it's owed.")
    tab.visit("/claim/{id}")
    expect tab.texts(css(".outcome .badge")) == ["Settled"]
    expect tab.texts(css(".amount")) == ["KSh 175"]
    expect tab.texts(css(".working div")).last() == "Refund at 10% KSh 70"
  })
}

test "a top-up isn't stopped by a changed time that leaves its amount the same"
    with scenarios, test_tabs {
  play(() => {
    (line, amina, wanjiru) = (open_railway(), joined("amina"), clerk())
    line.arrive("Voi", "2027-02-28 00:20")
    id = amina.send(line.claim_for("KR1001", "Voi", 700))
    wanjiru.send(settlement_of(wanjiru, id))
    line.correct("Voi", "2027-02-28 00:45")
    tab = wanjiru.open_tab("/claim/{id}")
    tab.click("Top up by KSh 175")
    line.correct("Voi", "2027-02-28 01:35")
    wait(5s)
    tab.click("Grant")
    expect tab.texts(css(".history p")).last() == "Topped up by KSh 175 (1 h 55 min late, 50%)"
  })
}

test "two clerks top up at once, and the difference is paid once" with scenarios {
  play(() => {
    (line, amina, clerks) = (open_railway(), joined("amina"), [clerk(), clerk("kip")])
    line.arrive("Voi", "2027-02-28 00:15")
    id = amina.send(line.claim_for("KR1001", "Voi", 700))
    clerks[0].send(settlement_of(clerks[0], id))
    line.correct("Voi", "2027-02-28 02:00")
    paying = Server.top_ups.pay(Seen.of(top_ups_due(clerks[0])))
    simulate(only: [], () => {
      replies = tasks.map_index(2, i => clerks[i].post_call(paying))
      expect replies.count(reply => reply.status() == 200) == 1
      expect amounts_paid(amina, id) == [175, 525]
    })
  })
}

test "a top-up can't be doubled, go to another claim, be paid by the wrong person or outlive its time"
    with scenarios {
  play(() => {
    (line, kip, wanjiru) = (open_railway(), clerk("kip"), clerk())
    line.arrive("Voi", "2027-02-28 00:15")
    id = kip.send(line.claim_for("KR1001", "Voi", 700))
    duplicate = joined("mal").send(line.claim_for("KR1001", "Voi", 700))
    wanjiru.send(settlement_of(wanjiru, id))
    line.correct("Voi", "2027-02-28 02:00")
    due = top_ups_due(wanjiru)

    for wrong in [due + due, [TopUp { claim_id: duplicate, granted: 0, worth: 700 }]] {
      expect wanjiru.send(Server.top_ups.pay(Seen.of(wrong))) fails e
        and e.message.contains("isn't owed")
    }

    for person in [copy kip, copy line.controller] {
      expect not person.send(Server.top_ups.list())[0].summary.may_decide
      expect pay_all(person) fails e and e.kind is :forbidden
    }

    line.correct("Voi", "2027-02-28 01:05")
    expect wanjiru.send(Server.top_ups.pay(Seen.of(due))) fails e and e.code == "changed_elsewhere"
    expect amounts_paid(kip, id) == [175]
  })
}

test "a controller sees what a correction has cost, and a clerk pays it" with scenarios, test_tabs {
  play(() => {
    (line, amina, wanjiru) = (open_railway(), joined("amina"), clerk())
    line.arrive("Voi", "2027-02-28 00:15")
    for (ticket, fare) in [("KR1001", 700), ("KR1002", 2_100), ("KR1003", 100)] {
      wanjiru.send(settlement_of(wanjiru, amina.send(line.claim_for(ticket, "Voi", fare))))
    }

    sheet = line.controller.open_tab("/log/{line.train_id}/{saturday}")
    expect sheet.count(css(".alert")) == 0
    sheet.click("Correct Voi")
    sheet.type("Actual time", "02:15")
    sheet.type("Reason", "Misheard")
    sheet.click("Save correction")
    expect wanjiru.open_tab("/log/{line.train_id}/2027-02-28").count(css(".alert")) == 0
    sheet.click("3 settled claims are now owed more for this train")
    expect sheet.screen().contains("3 settled claims are owed KSh 2,175 more.")
    expect column(sheet, 4) == ["KSh 175", "KSh 525", "KSh 25"]
    expect column(sheet, 5) == ["KSh 700", "KSh 2,100", "KSh 100"]
    expect column(sheet, 6) == ["KSh 525", "KSh 1,575", "KSh 75"]
    expect not sheet.screen().contains("Top up")

    desk = wanjiru.open_tab("/")
    desk.click("Owed more (3)")
    desk.type(css("input[type=search]"), "KR1003")
    wait(1s)
    desk.click("Top up 1 on this page")
    desk.click("Grant")
    desk.type(css("input[type=search]"), "")
    wait(1s)
    desk.click("Top up 2 on this page")
    expect desk.is_visible("Grant KSh 2,100 more on 2 tickets?")
    desk.click("Grant")
    expect desk.is_visible("Every settled claim has had all that it's owed.")
    expect desk.texts(css("nav [aria-current]")) == ["Owed more"]
    expect amina.send(Server.claims.mine()).map(it => it.granted else 0) == [100, 2_100, 700]
  })
}
