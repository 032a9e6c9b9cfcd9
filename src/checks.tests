import test_tabs { css }
import server/scenarios { TestClient, wait }
import ../share/rail_time { date }
import ../share/timetable { Timetable, night_train, stops_of }
import ./main { play }
import ./people { named }
import ./railway { clerk, column, open_railway, saturday, sold_railway }
import ./details

fn finding_on(staff: TestClient, id: Str) -> (Check, List<Difference>) {
  finding = staff.send(Server.details.of(id)).sale_check?.finding else panic("staff are sent it")
  (finding.checked.check, finding.contradictions + finding.others)
}

data Case {
  by: Text,
  ticket: Text,
  to: Text,
  fare: Int,
  check: Check,
  differences: List<Difference>,
}

fn case(by: Str, ticket: Str, to: Str, fare: Int, check: Check, differences: [Difference]) -> Case {
  Case { by, ticket, to, fare, check, differences }
}

test "a claim gets the first check that fits it, with each difference" with scenarios {
  (amina, baraka, chebet, daudi) = ("Amina Hassan", "Baraka Mwangi", "Chebet Koech", "Daudi Were")
  tried = each(
    case(amina, "KR1001", "Voi", 700, :matches, []),
    case(baraka, "KR1002", "Nairobi", 1_500, :matches, []),
    case(chebet, "KR1003", "Voi", 1_500, :matches, [:later_stop]),
    case(chebet, "KR1003", "Emali", 1_500, :matches, [:later_stop]),
    case(daudi, "KR1004", "Mariakani", 700, :matches, [:later_stop]),
    case(amina, "KR1001", "Voi", 701, :contradicted, [:lower_fare]),
    case(amina, "KR1005", "Voi", 700, :contradicted, [:other_day, :other_name]),
    case(amina, "KR9999", "Voi", 100_000, :contradicted, [:unsold]),
    case(daudi, "KR1004", "Nairobi", 700, :by_hand, [:other_stop]),
    case(amina, "KR1001", "Voi", 600, :by_hand, [:higher_fare]),
    case(amina, "KR1003", "Nairobi", 1_500, :by_hand, [:other_name]),
    case("Baraka", "KR1002", "Nairobi", 1_500, :by_hand, [:other_name]),
  )
  play(() => {
    line = sold_railway()
    id = named(tried.by).send(line.claim_for(tried.ticket, tried.to, tried.fare))
    expect finding_on(line.controller, id) == (tried.check, tried.differences)
  })
}

test "a claim's check follows the latest sales, for its own train and day" with scenarios {
  play(() => {
    line = open_railway()
    _ = line.controller.send(Server.trains.add(Timetable { ..night_train(), number: "N4" }))
    id = named("Amina Hassan").send(line.claim_for("KR1001", "Voi", 700))
    steps: [(Str, Check, List<Difference>)] = [
      ("KR2000,N4,2027-02-27", :unchecked, []),
      ("KR2000,N2,2027-02-27", :contradicted, [:unsold]),
      ("KR2000,N2,2027-02-28", :unchecked, []),
      ("KR1001,N4,2027-02-27", :contradicted, [:other_train]),
      ("KR1001,N2,2027-02-27", :matches, []),
    ]
    for (sold, check, differences) in steps {
      _ = line.load(["{sold},Voi,700,Amina Hassan"])
      expect finding_on(line.controller, id) == (check, differences)
    }

    _ = line.controller.send(line.editing(Timetable { ..night_train(), number: "X9" }, none))
    expect finding_on(line.controller, id) == (:matches, [])
  })
}

test "an earlier stop is one that's due earlier in that day's timetable" with scenarios {
  play(() => {
    line = open_railway()
    _ = line.load(["KR1001,N2,2027-02-27,Emali,700,Amina Hassan"])
    id = named("Amina Hassan").send(line.claim_for("KR1001", "Voi", 700))
    edits: [(Str, Str, Str, Check)] = [
      ("2027-02-28", "Emali", "23:00", :matches),
      ("2027-02-27", "Emali", "23:00", :by_hand),
      ("2027-02-27", "Emali", "23:40", :by_hand),
      ("2027-02-27", "EMALI", "23:41", :matches),
      ("2027-02-27", "Kibwezi", "02:05", :by_hand),
    ]
    for (from, station, due, check) in edits {
      stops = stops_of([(station, due), ("Voi", "23:40")])
      line.retime(Timetable { ..night_train(), stops }, date(from))
      expect finding_on(line.controller, id).0 == check
    }
  })
}

test "staff see each claim's check at the desk, and its sale on its screen"
    with scenarios, test_tabs {
  play(() => {
    (line, amina) = (sold_railway(), named("Amina Hassan"))
    ids = [("KR1001", 700), ("KR1002", 1_600), ("KR1003", 1_500)].map(
      ((ticket, fare)) => amina.send(line.claim_for(ticket, "Voi", fare))
    )
    tab = clerk().open_tab("/desk")
    expect column(tab, 5) == ["Matches", "Contradicted", "Check by hand"]
    tab.visit("/claim/{ids[1]}")
    expect tab.texts(css(".sale-check p"))
      == ["MWANGI, BARAKA · KSh 1,500", "N2 Night Express · Sat 27 Feb 2027 · to Nairobi"]
    expect tab.texts(css(".sale-check li")) == [
      "The ticket was sold for less than the claimed fare.",
      "The ticket was sold to a later stop.",
      "The claimant's name isn't two or more words of the sale's.",
    ]

    _ = line.load(["KR1002,N2,2027-02-27,Voi,1600,Amina Hassan"])
    wait(5s)
    expect tab.is_visible("Matches") and tab.count(css(".sale-check li")) == 0
    tab.click("Earlier sales")
    expect tab.count(css(".sales li")) == 2

    own = amina.open_tab("/claim/{ids[1]}")
    expect own.is_visible("Ready for a clerk") and own.count(css(".sale-check")) == 0
  })
}
