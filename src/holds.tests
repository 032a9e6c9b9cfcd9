// Claims that are on hold, as the screens show them.
import test_tabs { BrowserTab, css }
import extra/data_table { Query }
import server/scenarios { kill, start, wait }
import ./desk
import ./main { play }
import ./people { named }
import ./railway {
  Railway, amounts_paid, choose_file, clerk, column, logged_railway, saturday, settlement_of,
  sold_railway,
}
import ./roles { Role }
import ./sales_file { sample_rows }

fn piles(tab: BrowserTab) -> List<Text> { tab.texts(css("[role=tab]")) }

// Each row of the desk, as its ticket, status and amount.
fn rows(tab: BrowserTab) -> List<Text> {
  (tickets, stages, amounts) = (tab.texts(css("tbody .row-link")), column(tab, 4), column(tab, 6))
  List.filled_by(tickets.size, i => "{tickets[i]}, {stages[i]}, {amounts[i]}")
}

// The second of these has no sale.
fn claim_with_one_unsold(line: Railway) -> List<Text> {
  amina = named("Amina Hassan")
  [
    amina.send(line.claim_for("KR1001", "Voi", 700)),
    amina.send(line.claim_for("KR9999", "Nairobi", 90_000)),
    named("Baraka Mwangi").send(line.claim_for("KR1002", "Nairobi", 1_500)),
  ]
}

test "a contradicted claim is on hold with no amount, and the next claim skips it"
    with scenarios, test_tabs {
  play(() => {
    ids = claim_with_one_unsold(sold_railway())
    tab = clerk().open_tab("/desk")
    expect piles(tab) == ["Ready (2)", "On hold (1)", "Waiting (0)", "All claims"]
    expect rows(tab)
      == ["KR1001, Ready for a clerk, KSh 175", "KR1002, Ready for a clerk, KSh 1,500"]
    expect tab.texts(css(".batches small")) == ["2 claims for KSh 1,675"]
    tab.click("On hold (1)")
    expect rows(tab) == ["KR9999, On hold, –"]
    tab.click("All claims")
    expect rows(tab)[1] == "KR9999, On hold, –"
    for id in ids[..2] {
      tab.visit("/claim/{id}")
      tab.click("Next claim")
      expect tab.texts(css("h1")) == ["Ticket KR1002"]
    }
  })
}

test "a held claim keeps its working, and can be rejected but not settled"
    with scenarios, test_tabs {
  play(() => {
    (held, wanjiru) = (copy claim_with_one_unsold(sold_railway())[1], clerk())
    tab = wanjiru.open_tab("/claim/{held}")
    expect tab.texts(css(".outcome .badge")) == ["On hold"] and tab.count(css(".amount")) == 0
    expect tab.texts(css(".working div")).last() == "Refund at 100% KSh 90,000"
    expect tab.texts(css(".outcome button")) == ["Reject", "Next claim"]
    expect wanjiru.send(settlement_of(wanjiru, held)) fails e
      and e.message.contains("sales contradict")
    tab.click("Reject")
    tab.type("Reason", "We can't accept this ticket.")
    tab.click("Reject claim")
    expect tab.texts(css(".outcome .badge")) == ["Rejected"]
    tab.visit("/desk")
    tab.click("On hold (0)")
    expect tab.is_visible("No undecided claim is on hold.")
  })
}

test "a claim goes from waiting to on hold to ready, as the log and the sales change"
    with scenarios, test_tabs {
  play(() => {
    line = sold_railway()
    _ = named("Amina Hassan").send(line.claim_for("KR9999", "Emali", 700))
    tab = clerk().open_tab("/desk?pile=waiting")
    expect piles(tab)[..3] == ["Ready (0)", "On hold (0)", "Waiting (1)"]
    expect rows(tab) == ["KR9999, Waiting for the time, –"]

    line.arrive("Emali", "2027-02-28 03:05")
    wait(5s)
    expect piles(tab)[..3] == ["Ready (0)", "On hold (1)", "Waiting (0)"] and rows(tab).is_empty()
    tab.click("On hold (1)")
    expect rows(tab) == ["KR9999, On hold, –"]

    _ = line.load(["KR9999,N2,2027-02-27,Emali,700,Amina Hassan"])
    wait(5s)
    expect piles(tab)[..3] == ["Ready (1)", "On hold (0)", "Waiting (0)"] and rows(tab).is_empty()
    tab.click("Ready (1)")
    expect rows(tab) == ["KR9999, Ready for a clerk, KSh 350"]
  })
}

test "a claim that's unchecked or to be checked by hand is ready, until a sale contradicts it"
    with scenarios, test_tabs {
  play(() => {
    (line, amina) = (sold_railway(), named("Amina Hassan"))
    _ = amina.send(line.claim_for("KR1001", "Voi", 600))
    thursday = line.on("2027-02-25")
    thursday.arrive("Voi", "2027-02-26 00:20")
    _ = amina.send(thursday.claim_for("KR8888", "Voi", 700))
    tab = clerk().open_tab("/desk")
    expect rows(tab) == ["KR1001, Ready for a clerk, KSh 150", "KR8888, Ready for a clerk, KSh 175"]
    expect column(tab, 5) == ["Check by hand", "Unchecked"]

    _ = line.load([sample_rows[0].replace("700", "500")])
    wait(5s)
    expect piles(tab)[..2] == ["Ready (1)", "On hold (1)"]
    kill()
    start([])
    tab.reload()
    expect piles(tab)[..2] == ["Ready (1)", "On hold (1)"]
    expect rows(tab) == ["KR8888, Ready for a clerk, KSh 175"]
  })
}

test "a held claim contests its ticket, until the other claim is settled"
    with scenarios, test_tabs {
  play(() => {
    line = sold_railway()
    first = named("Amina Hassan").send(line.claim_for("KR1001", "Voi", 700))
    _ = named("Baraka Mwangi").send(line.claim_for("KR1001", "Voi", 900))
    tab = clerk().open_tab("/desk?pile=everything")
    expect column(tab, 4) == ["On hold Contested", "Ready for a clerk Contested"]
    tab.visit("/claim/{first}")
    expect tab.texts(css(".other-claims .badge")) == ["On hold"]
    tab.click("Settle for KSh 175")
    tab.click("Settle")
    expect tab.texts(css(".other-claims .badge")) == ["Settled on another claim"]
    tab.visit("/desk")
    expect piles(tab)[..3] == ["Ready (0)", "On hold (0)", "Waiting (0)"]
  })
}

// A rejection sends back how many open rivals the clerk saw, so the page has to count a held one.
test "a claim whose rival is on hold can be rejected" with scenarios, test_tabs {
  play(() => {
    line = sold_railway()
    first = named("Amina Hassan").send(line.claim_for("KR1001", "Voi", 700))
    _ = named("Baraka Mwangi").send(line.claim_for("KR1001", "Voi", 900))
    tab = clerk().open_tab("/claim/{first}")
    tab.click("Reject")
    tab.type("Reason", "No.")
    tab.click("Reject claim")
    expect tab.texts(css(".outcome .badge")) == ["Rejected"]
  })
}

test "held claims are listed oldest first, and are searched and paged" with scenarios {
  play(() => {
    (line, amina, wanjiru) = (sold_railway(), named("Amina Hassan"), clerk())
    for number in [9005, 1001, 9004, 9003, 9002] {
      _ = amina.send(line.claim_for("KR{number}", "Voi", 700))
    }

    second = wanjiru.send(Server.desk.list(:on_hold, Query { page: 2, page_size: 2 }))
    expect second.total == 4 and second.rows.map(it => it.summary.ticket) == ["KR9003", "KR9002"]
    found = wanjiru.send(Server.desk.list(:on_hold, Query { search: "kr-9004 amina" }))
    expect found.rows.map(it => it.summary.ticket) == ["KR9004"]
  })
}

test "a passenger isn't shown a hold, but a clerk is on their own claim, and can withdraw it"
    with scenarios, test_tabs {
  (role, status, stub) = each(
    (Role.passenger, "Ready for a clerk", "KR9999 KSh 175 Not yet granted"),
    (Role.clerk, "On hold", "KR9999 –"),
  )
  play(() => {
    (line, amina) = (sold_railway(), named("Amina Hassan", role))
    id = amina.send(line.claim_for("KR9999", "Voi", 700))
    tab = amina.open_tab("/my-claims")
    expect tab.texts(css(".ticket .badge")) == [status] and tab.texts(css(".stub")) == [stub]
    tab.visit("/claim/{id}")
    expect tab.texts(css(".outcome .badge")) == [status]
    tab.click("Withdraw this claim")
    tab.click("Withdraw")
    expect tab.texts(css(".outcome .badge")) == ["Withdrawn"]
  })
}

// ## Top-ups on hold

fn owed_link(tab: BrowserTab) -> List<Text> { tab.texts(css("nav a[href='/owed-more']")) }

fn heading(tab: BrowserTab) -> Text { tab.texts(css("hgroup p")).join("") }

test "a held top-up is listed but not counted, until its sale is mended" with scenarios, test_tabs {
  play(() => {
    (line, amina, wanjiru) = (sold_railway(), named("Amina Hassan"), clerk())
    ids = ["KR1001", "KR1004"].map(ticket => amina.send(line.claim_for(ticket, "Voi", 700)))
    for id in ids { wanjiru.send(settlement_of(wanjiru, id)) }
    _ = line.load([sample_rows[3].replace("700", "600")])
    tab = wanjiru.open_tab("/desk?pile=everything")
    expect rows(tab) == ["KR1004, Settled, KSh 175", "KR1001, Settled, KSh 175"]

    line.correct("Voi", "2027-02-28 00:45")
    wait(35s)
    expect rows(tab) == ["KR1004, On hold, KSh 175", "KR1001, Owed more, KSh 175"]
    expect piles(tab)[1] == "On hold (0)" and owed_link(tab) == ["Owed more (1)"]
    tab.visit("/claim/{ids[1]}")
    expect tab.texts(css(".outcome .badge")) == ["On hold"]
      and tab.texts(css(".amount")) == ["KSh 175"]
    expect tab.texts(css(".outcome button")) == ["Next claim"]
    own = amina.open_tab("/my-claims")
    expect own.texts(css(".ticket .badge")) == ["Owed more", "Owed more"]

    tab.visit("/log/{line.train_id}/{saturday}")
    tab.click("1 settled claim is now owed more for this train")
    expect column(tab, 1) == ["KR1001 Amina Hassan", "KR1004 Amina Hassan"]
    expect heading(tab)
      == "After changes to the log or the rates, 1 settled claim is owed KSh 175 more. 1 other is on hold, for KSh 175."

    tab.click("Top up 1 on this page")
    tab.click("Grant")
    expect owed_link(tab) == ["Owed more"] and column(tab, 1) == ["KR1004 Amina Hassan"]
    tab.visit("/log/{line.train_id}/{saturday}")
    expect tab.count(css(".alert")) == 0

    _ = line.load([sample_rows[3]])
    tab.visit("/claim/{ids[1]}")
    wait(35s)
    expect tab.texts(css(".outcome .badge")) == ["Owed more"]
      and owed_link(tab) == ["Owed more (1)"]
    tab.click("Top up by KSh 175")
    tab.click("Grant")
    expect ids.map(id => amounts_paid(amina, id)) == [[175, 175], [175, 175]]
  })
}

test "loading sales changes the loader's count at once, and the heading totals the held apart"
    with scenarios, test_tabs {
  play(() => {
    (line, amina, wanjiru) = (logged_railway(), named("Amina Hassan"), clerk())
    for (ticket, fare) in [("KR1001", 400), ("KR1004", 800), ("KR9999", 2_000)] {
      wanjiru.send(settlement_of(wanjiru, amina.send(line.claim_for(ticket, "Voi", fare))))
    }

    line.correct("Voi", "2027-02-28 02:00")
    tab = line.controller.open_tab("/owed-more")
    expect heading(tab)
      == "After changes to the log or the rates, 3 settled claims are owed KSh 2,400 more."
    tab.click("Sales")
    choose_file(tab, "sales.csv", sample_rows)
    tab.click("Owed more (1)")
    expect heading(tab)
      == "After changes to the log or the rates, 1 settled claim is owed KSh 300 more. 2 others are on hold, for KSh 2,100."
  })
}
