import test_tabs { css }
import server/scenarios { anonymous, wait }
import ../share/rail_time { date }
import ../share/refunds { scale_of }
import ../share/stages { Stage }
import ../share/timetable { Timetable, night_train, stops_of }
import ./account { joined, signed_in }
import ./main { play }
import ./railway {
  amounts_paid, clerk, fill_in_claim, latest_claim, open_railway, rejection_of, saturday,
  settlement_of,
}
import ./rates
import ./trains

test "a claim waits for the time at its own stop, and is measured there" with scenarios {
  play(() => {
    (line, amina, baraka) = (open_railway(), joined("amina"), joined("baraka"))
    _ = amina.send(line.claim_for("KR1001", "Voi", 700))
    _ = baraka.send(line.claim_for("KR1002", "Nairobi", 1_500))
    line.arrive("Nairobi", "2027-02-28 06:00")
    expect latest_claim(amina).stage is :waiting_for_time and latest_claim(amina).assessment is none
    expect latest_claim(baraka).assessment?.worth == 1_500
    line.arrive("Voi", "2027-02-28 00:15")
    expect latest_claim(amina).stage is :ready and latest_claim(amina).assessment?.worth == 175
  })
}

test "a journey gets the rates of the day its train left, and waits if there are none"
    with scenarios {
  play(() => {
    (line, amina) = (open_railway(), joined("amina"))
    _ = amina.send(line.claim_for("KR1001", "Nairobi", 1_000))
    line.arrive("Nairobi", "2027-02-28 04:55")
    line.controller.send(Server.rates.add(scale_of([(60, 90)]), date("2027-02-28")))
    expect latest_claim(amina).assessment?.worth == 500

    usual = copy amina.send(Server.rates.list())[1]
    line.controller.send(Server.rates.remove(calls.Seen.of(usual)))
    expect latest_claim(amina).stage is :waiting_for_rates
    line.controller.send(Server.rates.add(scale_of([(60, 70)]), saturday))
    line.controller.send(Server.rates.add(scale_of([(60, 10)]), date("2027-02-26")))
    expect latest_claim(amina).assessment?.worth == 700
  })
}

test "a claim for a journey that can't have been made is refused" with scenarios {
  play(() => {
    (line, amina) = (open_railway(), joined("amina"))
    good = NewClaim {
      ticket: "KR1001",
      day: saturday,
      train_id: line.train_id,
      station: "Voi",
      fare: 700,
    }

    tonight = NewClaim { ..good, day: date("2027-03-01") }
    mistakes = [
      (NewClaim { ..good, ticket: "12" }, "4 to 20 letters and digits"),
      (NewClaim { ..good, station: "Kisumu" }, "doesn't stop at that station"),
      (NewClaim { ..good, day: date("2026-12-31") }, "doesn't run on"),
      (tonight, "hasn't left yet"),
    ]
    for (asked, reason) in mistakes {
      expect amina.send(Server.claims.make(asked)) fails e and e.message.contains(reason)
    }

    expect anonymous().send(Server.claims.make(good)) fails e and e.kind is :signed_out
    wait(10h)  // It's then 22:00 in Kenya, though only 19:00 in UTC.
    _ = amina.send(Server.claims.make(tonight))
  })
}

test "a passenger has one open claim for a ticket, and withdraws it to start again" with scenarios {
  play(() => {
    (line, amina) = (open_railway(), joined("amina"))
    id = amina.send(line.claim_for("KR1001", "Voi", 700))
    expect amina.send(line.claim_for("kr-1001", "Emali", 900)) fails e
      and e.message.contains("already have an open claim")
    expect joined("mal").send(Server.claims.withdraw(id)) fails e and e.kind is :not_found
    expect signed_in("admin").send(Server.claims.withdraw(id)) fails e and e.kind is :forbidden

    amina.send(Server.claims.withdraw(id))
    expect amina.send(Server.claims.withdraw(id)) fails e
      and e.message.contains("has been withdrawn")
    _ = amina.send(line.claim_for("kr-1001", "Emali", 900))
    expect amina.send(Server.claims.mine()).map(it => it.stage) == [:waiting_for_time, :withdrawn]
  })
}

test "a timetable can't lose a stop, a day or a train that a claim is waiting on" with scenarios {
  play(() => {
    line = open_railway()
    _ = joined("amina").send(line.claim_for("KR1001", "Voi", 700))
    without_voi = Timetable { ..night_train(), stops: stops_of([("Nairobi", "03:55")]) }
    expect line.retime(without_voi, saturday) fails e
      and e.message.contains("Voi on Sat 27 Feb 2027")
    ended = Timetable { ..night_train(), last_day: date("2027-02-26") }
    expect line.controller.send(line.editing(ended, none)) fails e
      and e.message.contains("Voi on Sat 27 Feb 2027")
    removing = Server.trains.remove(calls.Seen.of(line.train()))
    expect line.controller.send(removing) fails e and e.message.contains("logged times or claims")
  })
}

// ## Through the page

test "a passenger's claim is made once, whatever the network does" with scenarios, test_tabs {
  play(() => {
    (line, amina) = (open_railway(), joined("amina"))
    tab = amina.open_tab("/")
    expect tab.screen().contains("You have no claims yet.")
    tab.click("Claim for a delay")
    fill_in_claim(tab, "kr-1001")
    tab.set_network(each(:ok, :lost_request(1), :lost_reply(1)))
    tab.click("Send claim")
    wait(45s)
    expect tab.is_visible("Ticket KR1001") and amina.send(Server.claims.mine()).size == 1
    expect latest_claim(amina).stop == line.stop("Voi") and latest_claim(amina).fare == 700
  })
}

test "the form explains mistakes, and offers that day's trains and rates"
    with scenarios, test_tabs {
  play(() => {
    open_railway().controller.send(Server.rates.add(scale_of([(60, 90)]), date("2027-02-28")))
    tab = joined("amina").open_tab("/my-claims/new")
    expect tab.is_visible("90% back")
    fill_in_claim(tab, "kr-1001")
    expect tab.is_visible("50% back") and not tab.is_visible("90% back")
    tab.type("Fare paid (KSh)", "0")
    tab.click("Send claim")
    expect tab.is_visible("Enter a fare from 1 to 100,000, in whole shillings.")
    tab.type("Fare paid (KSh)", "700")
    tab.type("Ticket number", "#1")
    tab.click("Send claim")
    expect tab.texts(css(".field-error")) == ["A ticket number has 4 to 20 letters and digits."]
    tab.type("Day the train left its first station", "2026-12-31")
    expect tab.value("Train") == "" and tab.value("Where you got off") == ""
  })
}

test "a passenger's total counts only what they have been granted" with scenarios, test_tabs {
  play(() => {
    (line, amina, wanjiru) = (open_railway(), joined("amina"), clerk())
    line.arrive("Voi", "2027-02-28 01:05")
    for (ticket, fare) in [("KR1001", 700), ("KR1002", 2_100)] {
      wanjiru.send(settlement_of(wanjiru, amina.send(line.claim_for(ticket, "Voi", fare))))
    }

    _ = amina.send(line.claim_for("KR1003", "Voi", 400))
    _ = amina.send(line.claim_for("KR1004", "Emali", 900))
    _ = joined("baraka").send(line.claim_for("KR1005", "Voi", 700))
    tab = amina.open_tab("/my-claims")
    expect tab.is_visible("You've been granted KSh 1,400 in all.")
    expect tab.texts(css(".stub small")) == ["KR1004", "KR1003", "KR1002", "KR1001"]
    expect tab.texts(css(".stub b")) == ["–", "KSh 200", "KSh 1,050", "KSh 350"]
  })
}

test "My claims says whether an amount has been granted" with scenarios, test_tabs {
  play(() => {
    (line, amina, wanjiru) = (open_railway(), joined("amina"), clerk())
    id = amina.send(line.claim_for("KR1001", "Voi", 700))
    line.arrive("Voi", "2027-02-28 00:20")
    tab = amina.open_tab("/my-claims")
    expect tab.texts(css(".stub > *")) == ["KR1001", "KSh 175", "Not yet granted"]
    wanjiru.send(settlement_of(wanjiru, id))
    wait(5s)
    expect tab.texts(css(".stub > *")) == ["KR1001", "KSh 175", "Granted"]
  })
}

test "at every stage, My claims calls an amount granted just when it was paid"
    with scenarios, test_tabs {
  stage = each(Stage.all)
  is_held = stage is :on_hold | :top_up_on_hold
  play(() => {
    (line, wanjiru) = (open_railway(), clerk())
    amina = if is_held { clerk("amina") } else { joined("amina") }  // Only staff see a hold.
    id = amina.send(line.claim_for("KR1001", "Voi", 700))
    if stage is not :waiting_for_time { line.arrive("Voi", "2027-02-28 00:20") }
    match stage {
      :waiting_for_time | :ready | :on_hold => {}
      :waiting_for_rates =>
        line.controller.send(Server.rates.remove(calls.Seen.of(amina.send(Server.rates.list())[0])))
      :settled | :owed_more | :top_up_on_hold => wanjiru.send(settlement_of(wanjiru, id))
      :duplicate => wanjiru.send(
        settlement_of(wanjiru, line.controller.send(line.claim_for("KR1001", "Voi", 900)))
      )
      :rejected => wanjiru.send(rejection_of(wanjiru, id, "No"))
      :withdrawn => amina.send(Server.claims.withdraw(id))
    }

    if stage is :owed_more | :top_up_on_hold { line.correct("Voi", "2027-02-28 02:00") }
    if is_held { _ = line.load(["KR1001,N2,{saturday},Voi,600,Amina Hassan"]) }
    expect latest_claim(amina).stage == stage
    paid = amounts_paid(amina, id)
    expect amina.open_tab("/my-claims").texts(css(".stub > *"))[1..]
      == if not paid.is_empty() {
        ["KSh {paid.sum()}", "Granted"]
      } else if stage is :ready {
        ["KSh 175", "Not yet granted"]
      } else {
        ["–"]
      }
  })
}
