import calls { Seen }
import test_tabs { css }
import server/scenarios { TestClient, kill, start, wait }
import ../share/rail_time { date }
import ../share/timetable { Timetable, night_train, stops_of }
import ./main { play }
import ./people { named }
import ./sales { Loaded }
import ./sales_file { sample_rows }
import ./railway {
  Decision, amounts_paid, check_on, clerk, column, latest_claim, logged_railway, open_railway,
  rejection_of, settlement_of, sold_railway, top_ups_due,
}
import ./details
import ./top_ups
import ./trains

fn finding_on(staff: TestClient, id: Str) -> (Check, List<Difference>) {
  finding = staff.send(Server.details.of(id)).sale_check?.finding else panic("staff are sent it")
  (finding.checked.check, finding.contradictions + finding.others)
}

data Case {
  by: Text,
  ticket: Text,
  to: Text,
  fare: Int,
  check: Check,
  differences: List<Difference>,
}

fn case(by: Str, ticket: Str, to: Str, fare: Int, check: Check, differences: [Difference]) -> Case {
  Case { by, ticket, to, fare, check, differences }
}

test "a claim gets the first check that fits it, with each difference" with scenarios {
  (amina, baraka, chebet, daudi) = ("Amina Hassan", "Baraka Mwangi", "Chebet Koech", "Daudi Were")
  tried = each(
    case(amina, "KR1001", "Voi", 700, :matches, []),
    case(baraka, "KR1002", "Nairobi", 1_500, :matches, []),
    case(chebet, "KR1003", "Voi", 1_500, :matches, [:later_stop]),
    case(chebet, "KR1003", "Emali", 1_500, :matches, [:later_stop]),
    case(daudi, "KR1004", "Mariakani", 700, :matches, [:later_stop]),
    case(amina, "KR1001", "Voi", 701, :contradicted, [:lower_fare]),
    case(amina, "KR1005", "Voi", 700, :contradicted, [:other_day, :other_name]),
    case(amina, "KR9999", "Voi", 100_000, :contradicted, [:unsold]),
    case(daudi, "KR1004", "Nairobi", 700, :by_hand, [:other_stop]),
    case(amina, "KR1001", "Voi", 600, :by_hand, [:higher_fare]),
    case(amina, "KR1003", "Nairobi", 1_500, :by_hand, [:other_name]),
    case("Baraka", "KR1002", "Nairobi", 1_500, :by_hand, [:other_name]),
  )
  play(() => {
    line = sold_railway()
    id = named(tried.by).send(line.claim_for(tried.ticket, tried.to, tried.fare))
    expect finding_on(line.controller, id) == (tried.check, tried.differences)
  })
}

test "a claim's check follows the latest sales, for its own train and day" with scenarios {
  play(() => {
    line = open_railway()
    _ = line.controller.send(Server.trains.add(Timetable { ..night_train(), number: "N4" }))
    id = named("Amina Hassan").send(line.claim_for("KR1001", "Voi", 700))
    steps: [(Str, Check, List<Difference>)] = [
      ("KR2000,N4,2027-02-27", :unchecked, []),
      ("KR2000,N2,2027-02-27", :contradicted, [:unsold]),
      ("KR2000,N2,2027-02-28", :unchecked, []),
      ("KR1001,N4,2027-02-27", :contradicted, [:other_train]),
      ("KR1001,N2,2027-02-27", :matches, []),
    ]
    for (sold, check, differences) in steps {
      _ = line.load(["{sold},Voi,700,Amina Hassan"])
      expect finding_on(line.controller, id) == (check, differences)
    }

    _ = line.controller.send(line.editing(Timetable { ..night_train(), number: "X9" }, none))
    expect finding_on(line.controller, id) == (:matches, [])
  })
}

test "an earlier stop is one that's due earlier in that day's timetable" with scenarios {
  play(() => {
    line = open_railway()
    _ = line.load(["KR1001,N2,2027-02-27,Emali,700,Amina Hassan"])
    id = named("Amina Hassan").send(line.claim_for("KR1001", "Voi", 700))
    edits: [(Str, Str, Str, Check)] = [
      ("2027-02-28", "Emali", "23:00", :matches),
      ("2027-02-27", "Emali", "23:00", :by_hand),
      ("2027-02-27", "Emali", "23:40", :by_hand),
      ("2027-02-27", "EMALI", "23:41", :matches),
      ("2027-02-27", "Kibwezi", "02:05", :by_hand),
    ]
    for (from, station, due, check) in edits {
      stops = stops_of([(station, due), ("Voi", "23:40")])
      line.retime(Timetable { ..night_train(), stops }, date(from))
      expect finding_on(line.controller, id).0 == check
    }
  })
}

test "staff see each claim's check at the desk, and its sale on its screen"
    with scenarios, test_tabs {
  play(() => {
    (line, amina) = (sold_railway(), named("Amina Hassan"))
    ids = [("KR1001", 700), ("KR1002", 1_600), ("KR1003", 1_500)].map(
      ((ticket, fare)) => amina.send(line.claim_for(ticket, "Voi", fare))
    )
    tab = clerk().open_tab("/desk")
    expect column(tab, 5) == ["Matches", "Check by hand"]
    tab.click("On hold (1)")
    expect column(tab, 5) == ["Contradicted"]
    tab.visit("/claim/{ids[1]}")
    expect tab.texts(css(".sale-check p"))
      == ["MWANGI, BARAKA · KSh 1,500", "N2 Night Express · Sat 27 Feb 2027 · to Nairobi"]
    expect tab.texts(css(".sale-check li")) == [
      "The ticket was sold for less than the claimed fare.",
      "The ticket was sold to a later stop.",
      "The claimant's name isn't two or more words of the sale's.",
    ]

    _ = line.load(["KR1002,N2,2027-02-27,Voi,1600,Amina Hassan"])
    wait(5s)
    expect tab.is_visible("Matches") and tab.count(css(".sale-check li")) == 0
    tab.click("Earlier sales")
    expect tab.count(css(".sales li")) == 2

    own = amina.open_tab("/claim/{ids[1]}")
    expect own.is_visible("Ready for a clerk") and own.count(css(".sale-check")) == 0
  })
}

// ## What a check means for a decision

test "a contradicted claim can be rejected, but not settled" with scenarios, test_tabs {
  (ticket, fare) = each(("KR1001", 701), ("KR1005", 700), ("KR9999", 100_000))
  play(() => {
    (line, amina, wanjiru) = (sold_railway(), named("Amina Hassan"), clerk())
    id = amina.send(line.claim_for(ticket, "Voi", fare))
    expect wanjiru.send(settlement_of(wanjiru, id)) fails e
      and e.message.contains("sales contradict")
    tab = wanjiru.open_tab("/claim/{id}")
    expect tab.texts(css(".outcome button")) == ["Reject", "Next claim"]
    expect tab.screen().contains("can be rejected but not settled")
    tab.click("Reject")
    tab.type("Reason", "We can't accept this ticket.")
    tab.click("Reject claim")
    expect latest_claim(amina).stage is :rejected and amounts_paid(amina, id).is_empty()
  })
}

test "on a day with no sales, a claim is settled unless its ticket was sold for another"
    with scenarios {
  play(() => {
    (line, amina, wanjiru) = (sold_railway(), named("Amina Hassan"), clerk())
    thursday = line.on("2027-02-25")
    thursday.arrive("Voi", "2027-02-26 00:20")
    unsold = amina.send(thursday.claim_for("KR8888", "Voi", 700))
    sold = amina.send(thursday.claim_for("KR1004", "Voi", 700))
    expect check_on(wanjiru, unsold).check is :unchecked
      and check_on(wanjiru, sold).check is :contradicted
    wanjiru.send(settlement_of(wanjiru, unsold))
    expect amounts_paid(amina, unsold) == [175]
    expect wanjiru.send(settlement_of(wanjiru, sold)) fails e
      and e.message.contains("sales contradict")
  })
}

test "a contradicted claim keeps its grant, and its top-up is held until its sale is mended"
    with scenarios, test_tabs {
  play(() => {
    (line, amina, wanjiru) = (logged_railway(), named("Amina Hassan"), clerk())
    ids = [
      amina.send(line.claim_for("KR1001", "Voi", 900)),
      amina.send(line.claim_for("KR1004", "Voi", 700)),
    ]
    for id in ids { wanjiru.send(settlement_of(wanjiru, id)) }
    _ = line.load(sample_rows)
    line.correct("Voi", "2027-02-28 00:45")
    due = top_ups_due(wanjiru)
    for paying in [copy due, due.reversed(), [due[0]]] {
      expect wanjiru.send(Server.top_ups.pay(Seen.of(paying))) fails e
        and e.message.contains("sales contradict")
    }

    tab = wanjiru.open_tab("/claim/{ids[0]}")
    expect tab.texts(css(".amount")) == ["KSh 225"]
      and tab.texts(css(".outcome button")) == ["Next claim"]
    tab.visit("/owed-more")
    expect column(tab, 7) == [
      "Contradicted On hold. The ticket was sold for less than the claimed fare.",
      "Check by hand",
    ]
    tab.click("Top up 1 on this page")
    tab.click("Grant")
    expect ids.map(id => amounts_paid(amina, id)) == [[225], [175, 175]]
    expect column(tab, 1) == ["KR1001 Amina Hassan"] and not tab.screen().contains("Top up")

    expect line.load([sample_rows[0].replace("700", "900")]) == Loaded { changed: 1 }
    wait(5s)
    expect column(tab, 7) == ["Matches"]
    tab.click("Top up 1 on this page")
    tab.click("Grant")
    expect amounts_paid(amina, ids[0]) == [225, 225]
    kill()
    start([])
    expect wanjiru.send(Server.sales.of_ticket("KR1001")).map(it => it.fare) == [900, 700]
  })
}

test "a decision is stopped by a change to its claim's sale or check, and by no other load"
    with scenarios {
  (own, other) = (copy sample_rows[0], copy sample_rows[3])
  loads: List<(List<Text>, List<Text>, Bool)> = [
    ([], [other], true),
    ([], [own], true),
    ([own], [own.replace("Zawadi ", "")], true),
    ([own], [own.replace("700", "600"), own], true),
    ([own], [own, other], false),
  ]
  (at_first, since, is_stopped) = each(loads)
  decision = each(Decision.all)
  play(() => {
    (line, amina, wanjiru) = (logged_railway(), named("Amina Hassan"), clerk())
    _ = line.load(at_first)
    id = amina.send(line.claim_for("KR1001", "Voi", 700))
    deciding = match decision {
      :settle => settlement_of(wanjiru, id)
      :reject => rejection_of(wanjiru, id, "No")
      :top_up => {
        wanjiru.send(settlement_of(wanjiru, id))
        line.correct("Voi", "2027-02-28 00:45")
        Server.top_ups.pay(Seen.of(top_ups_due(wanjiru)))
      }
    }

    was = latest_claim(amina)
    for row in since { _ = line.load([row]) }
    if is_stopped {
      expect wanjiru.send(deciding) fails e and e.code == "changed_elsewhere"
    } else {
      wanjiru.send(deciding)
    }

    expect (latest_claim(amina) == was) == is_stopped
  })
}

test "a sale that contradicts a claim while the clerk is confirming stops the settlement"
    with scenarios, test_tabs {
  play(() => {
    (line, amina) = (logged_railway(), named("Amina Hassan"))
    id = amina.send(line.claim_for("KR1001", "Voi", 900))
    tab = clerk().open_tab("/claim/{id}")
    tab.click("Settle for KSh 225")
    _ = line.load(sample_rows)
    wait(5s)
    expect tab.screen().contains("This page changed before you could answer")
    expect tab.is_visible("Contradicted") and amounts_paid(amina, id).is_empty()
  })
}
