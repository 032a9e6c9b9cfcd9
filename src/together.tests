import calls { ExportCall }
import tasks
import test_tabs { BrowserTab, css }
import server/scenarios { TestClient, wait }
import ../share/refunds { scale_of }
import ../share/timetable { Timetable, night_train, stops_of }
import ./account { signed_in }
import ./claims
import ./main { play }
import ./payments
import ./people { id_of, named }
import ./railway {
  Railway, amounts_paid, check_on, clerk, column, logged_railway, offer_on, rejection_of, saturday,
  settlement_of, sold_railway,
}
import ./rates
import ./sales_file { sample_rows }

// They're worth 175, 1,500 and 375.
fn claim_three_matches(line: Railway) -> List<(TestClient, Text)> {
  journeys: [(Str, Str, Str, Int)] = [
    ("Amina Hassan", "KR1001", "Voi", 700),
    ("Baraka Mwangi", "KR1002", "Nairobi", 1_500),
    ("Chebet Koech", "KR1003", "Voi", 1_500),
  ]
  journeys.map(((name, ticket, station, fare)) => {
    passenger = named(name)
    (copy passenger, passenger.send(line.claim_for(ticket, station, fare)))
  })
}

fn batches_for(staff: TestClient) -> List<(Int, Int)> {
  staff.send(Server.together.list()).map(it => (it.claims, it.total))
}

fn offers_to(staff: TestClient, line: Railway) -> List<Offer> {
  staff.send(Server.together.on_run(line.train_id, saturday)).map(it => it.offer)
}

fn settling_all(offers: List<Offer>) -> ExportCall<()> { Server.together.settle(Seen.of(offers)) }

fn paid_today(staff: TestClient) -> List<Text> {
  staff.send(Server.payments.on_day(none)).rows
    .map(it => "{it.summary.ticket} {it.amount} {it.clerk}")
}

fn three_payments(by: Str) -> List<Text> {
  ["KR1001 175 {by}", "KR1002 1500 {by}", "KR1003 375 {by}"]
}

test "one confirmation gives each matching claim its own settlement and payment" with scenarios {
  play(() => {
    (line, wanjiru) = (sold_railway(), clerk())
    made = claim_three_matches(line)
    expect batches_for(wanjiru) == [(3, 2_050)]
    offers = offers_to(wanjiru, line)
    expect batches_for(line.controller).is_empty() and offers_to(line.controller, line).is_empty()
    for person in [copy line.controller, copy made[0].0] {
      expect person.send(settling_all(offers)) fails e and e.kind is :forbidden
    }

    expect wanjiru.send(settling_all(offers + offers)) fails e and e.message.contains("already")
    wanjiru.send(settling_all(offers))
    expect paid_today(wanjiru) == three_payments("wanjiru") and batches_for(wanjiru).is_empty()
    expect made.map(((passenger, id)) => amounts_paid(passenger, id)) == [[175], [1_500], [375]]
  })
}

test "two clerks confirm at once, and there are still just three payments" with scenarios {
  play(() => {
    (line, clerks) = (sold_railway(), [clerk(), clerk("kip")])
    _ = claim_three_matches(line)
    settling = settling_all(offers_to(clerks[0], line))
    simulate(only: [], () => {
      replies = tasks.map_index(2, i => clerks[i].post_call(settling))
      (winner, loser) = if replies[0].status() == 200 { ("wanjiru", 1) } else { ("kip", 0) }
      expect replies[loser].contains("Nothing was settled. Ticket KR1001 has already been settled.")
      expect paid_today(clerks[0]) == three_payments(winner)
    })
  })
}

test "they're all paid or none is, even if the server crashes or its disk fails" with scenarios {
  set_time_limit(2m)
  play(() => {
    (line, wanjiru) = (sold_railway(), clerk())
    _ = claim_three_matches(line)
    (same_call, settling) =
      (wanjiru.with_header("idempotency-key", "once"), settling_all(offers_to(wanjiru, line)))
    _ = simulate(() => same_call.post_call(settling))
    expect paid_today(wanjiru).size is 0 | 3
    same_call.send(settling)
    expect paid_today(wanjiru) == three_payments("wanjiru")
  })
}

test "a claim that's to be checked by hand is only settled alone" with scenarios {
  cases: [(Str, Str, Str, Int, Int)] = [
    ("Daudi Were", "KR1004", "Nairobi", 700, 700),
    ("Amina Hassan", "KR1001", "Voi", 600, 150),
    ("Amina Hassan", "KR1003", "Nairobi", 1_500, 1_500),
    ("Baraka", "KR1002", "Nairobi", 1_500, 1_500),
  ]
  (name, ticket, station, fare, worth) = each(cases)
  play(() => {
    (line, passenger, wanjiru) = (sold_railway(), named(name), clerk())
    id = passenger.send(line.claim_for(ticket, station, fare))
    expect batches_for(wanjiru).is_empty() and offers_to(wanjiru, line).is_empty()
    expect wanjiru.send(settling_all([offer_on(wanjiru, id)])) fails e
      and e.message == "Nothing was settled. Ticket {ticket} doesn't match its sale."
    wanjiru.send(settlement_of(wanjiru, id))
    expect amounts_paid(passenger, id) == [worth]
  })
}

test "a claim that matches isn't offered if it has a rival, waits, is worth nothing or is their own"
    with scenarios {
  play(() => {
    (line, mal, baraka) = (sold_railway(), named("Mal Practice"), named("Baraka Mwangi", :clerk))
    mal.send(Server.claims.withdraw(mal.send(line.claim_for("KR1001", "Voi", 700))))
    ids = [
      named("Amina Hassan").send(line.claim_for("KR1001", "Voi", 700)),
      named("Chebet Koech").send(line.claim_for("KR1003", "Emali", 1_500)),
      named("Daudi Were").send(line.claim_for("KR1004", "Mariakani", 700)),
      baraka.send(line.claim_for("KR1002", "Nairobi", 1_500)),
    ]
    for id in ids { expect check_on(baraka, id).check is :matches }
    expect batches_for(baraka).is_empty() and offers_to(baraka, line).is_empty()
    expect baraka.send(settling_all([0, 2, 3].map(i => offer_on(baraka, ids[i])))) fails e
      and e.message
        == "Nothing was settled. Ticket KR1001 has another claim. Ticket KR1004 is worth nothing. Ticket KR1002 is your own claim."

    wanjiru = clerk()
    expect batches_for(wanjiru) == [(1, 1_500)]
    expect offers_to(wanjiru, line).map(it => it.claim_id) == [ids[3]]
  })
}

table News      | why: Str                              | total_after: Int {
  later_at_voi  | "KR1001 has a changed time or amount. Ticket KR1003 has a changed time or amount" | 2_600
  minute_later  | "KR1002 has a changed time or amount" | 2_050
  lower_rates   | "KR1002 has a changed time or amount" | 925
  lower_fare    | "KR1002 doesn't match its sale"       | 550
  longer_name   | "KR1002 has a changed sale"           | 2_050
  stops_swapped | "KR1003 doesn't match its sale"       | 1_675
  rival         | "KR1003 has another claim"            | 1_675
  withdrawn     | "KR1003 has been withdrawn"           | 1_675
  rejected      | "KR1003 has been rejected"            | 1_675
}

test "nothing is settled if any claim has changed since the clerk looked, and they're told why"
    with scenarios {
  news = each(News.all)
  play(() => {
    (line, wanjiru) = (sold_railway(), clerk())
    (chebet, hers) = copy claim_three_matches(line)[2]
    behind = settling_all(offers_to(wanjiru, line))
    swapped = stops_of([("Mariakani", "22:25"), ("Nairobi", "23:00"), ("Voi", "23:40")])
    match news {
      :later_at_voi => line.correct("Voi", "2027-02-28 00:45")
      :minute_later => line.correct("Nairobi", "2027-02-28 06:11")
      :lower_rates => line.controller.send(Server.rates.add(scale_of([(30, 25)]), saturday))
      :lower_fare => _ = line.load([sample_rows[1].replace("1500", "1400")])
      :longer_name => _ = line.load([sample_rows[1].replace("BARAKA", "BARAKA J")])
      :stops_swapped => line.retime(Timetable { ..night_train(), stops: swapped }, saturday)
      :rival => _ = line.controller.send(line.claim_for("KR1003", "Voi", 700))
      :withdrawn => chebet.send(Server.claims.withdraw(hers))
      :rejected => wanjiru.send(rejection_of(wanjiru, hers, "No"))
    }

    expect wanjiru.send(behind) fails e and e.message == "Nothing was settled. Ticket {news.why}."
    expect paid_today(wanjiru).is_empty() and batches_for(wanjiru)[0].1 == news.total_after
  })
}

test "only the first five changed claims are named" with scenarios {
  play(() => {
    (line, amina, wanjiru) = (sold_railway(), named("Amina Hassan"), clerk())
    _ = line.load(List.filled_by(7, i => "KR200{i},N2,{saturday},Voi,700,Amina Hassan"))
    for i in 0..7 { _ = amina.send(line.claim_for("KR200{i}", "Voi", 700)) }
    behind = settling_all(offers_to(wanjiru, line))
    line.correct("Voi", "2027-02-27 23:45")
    expect wanjiru.send(behind) fails e
      and e.message.ends_with("Ticket KR2004 is worth nothing. 2 other claims have changed too.")
  })
}

// ## The screens

fn look_through(staff: TestClient) -> BrowserTab {
  tab = staff.open_tab("/desk")
  expect tab.texts(css(".batches li > div"))
    == ["N2 Night Express · Sat 27 Feb 2027 3 claims for KSh 2,050"]
  tab.click("Look through N2 Night Express · Sat 27 Feb 2027")
  tab
}

test "a clerk looks through a train's claims, and settles them all with one confirmation"
    with scenarios, test_tabs {
  play(() => {
    (line, wanjiru) = (sold_railway(), clerk())
    _ = claim_three_matches(line)
    tab = look_through(wanjiru)
    expect column(tab, 1) == ["KR1001 Amina Hassan", "KR1002 Baraka Mwangi", "KR1003 Chebet Koech"]
    expect column(tab, 2) == ["Voi", "Nairobi", "Voi"]
    expect column(tab, 4) == ["KSh 700", "KSh 1,500", "KSh 1,500"]
    expect column(tab, 5) == ["KSh 175", "KSh 1,500", "KSh 375"]
    tab.type(css("input[type=search]"), "kr-1002")
    wait(1s)
    expect column(tab, 1) == ["KR1002 Baraka Mwangi"]

    tab.click("Settle 3 claims for KSh 2,050")
    tab.click("Cancel")
    expect paid_today(wanjiru).is_empty()
    tab.click("Settle 3 claims for KSh 2,050")
    tab.set_network(:lost_reply(1))
    tab.click("Settle")
    wait(45s)
    expect paid_today(wanjiru) == three_payments("wanjiru") and tab.count(css(".alert")) == 0
    tab.click("Back to the desk")
    expect tab.is_visible("Ready (0)") and tab.count(css(".batches")) == 0
  })
}

test "a disabled account's claim is offered, and one whose name lacks an accent isn't"
    with scenarios, test_tabs {
  play(() => {
    (line, admin) = (logged_railway(), signed_in("admin"))
    _ = line.load([
      "KR1001,N2,{saturday},Voi,700,Amina Hassan",
      "KR1002,N2,{saturday},Voi,700,René Otieno",
    ])
    _ = named("Amina Hassan").send(line.claim_for("KR1001", "Voi", 700))
    _ = named("Rene Otieno").send(line.claim_for("KR1002", "Voi", 700))
    admin.send(Server.people.set_disabled(id_of(admin, "amina"), true))
    tab = clerk().open_tab("/desk")
    expect tab.is_visible("Ready (2)") and column(tab, 5) == ["Matches", "Check by hand"]
    expect tab.texts(css(".batches small")) == ["1 claim for KSh 175"]
  })
}

test "a change while the clerk is looking settles nothing, and brings the new offer"
    with scenarios, test_tabs {
  (is_corrected, is_asking) = (each(true, false), each(true, false))
  play(() => {
    (line, wanjiru) = (sold_railway(), clerk())
    _ = claim_three_matches(line)
    tab = look_through(wanjiru)
    if is_asking { tab.click("Settle 3 claims for KSh 2,050") }
    if is_corrected {
      line.correct("Voi", "2027-02-28 00:45")
    } else {
      _ = line.load([sample_rows[1].replace("1500", "1400")])
    }

    wait(5s)
    if not is_asking { tab.click("Settle 3 claims for KSh 2,050") }
    tab.click("Settle")
    (news, offer) = if is_corrected {
      (News.later_at_voi, "3 claims for KSh 2,600")
    } else {
      (News.lower_fare, "2 claims for KSh 550")
    }

    expect tab.texts(css(".alert")) == ["Nothing was settled. Ticket {news.why}."]
    expect paid_today(wanjiru).is_empty()
    tab.click("Settle {offer}")
    tab.click("Settle")
    expect tab.is_visible("Settled {offer}.") and tab.count(css(".alert")) == 0
  })
}

test "a claim that qualifies while the clerk is looking waits for next time"
    with scenarios, test_tabs {
  play(() => {
    (line, wanjiru, daudi) = (sold_railway(), clerk(), named("Daudi Were"))
    _ = claim_three_matches(line)
    (tab, other_tab) = (look_through(wanjiru), look_through(wanjiru))
    _ = daudi.send(line.claim_for("KR1004", "Voi", 700))
    wait(5s)
    other_tab.click("Show the new list")
    expect other_tab.is_visible("Settle 4 claims for KSh 2,225")

    tab.click("Settle 3 claims for KSh 2,050")
    tab.click("Settle")
    expect paid_today(wanjiru) == three_payments("wanjiru")
    expect column(tab, 1) == ["KR1004 Daudi Were"] and tab.is_visible("Settle 1 claim for KSh 175")
  })
}
