import tasks
import test_tabs { css }
import server/scenarios { kill, start, wait }
import ../share/rail_time { date, hhmm, when }
import ../share/timetable { JourneyMinutes, MinuteOfDay, Stop, night_train, stops_of }
import ./account { joined, signed_in }
import ./details
import ./log
import ./main { play }
import ./people { invited }
import ./railway { Railway, controller, latest_claim, open_railway, saturday, tomorrow, voi_at }

test "a timetable that makes no sense is refused, with the reason" with scenarios {
  play(() => {
    otieno = controller()
    mistakes = [
      (stops_of([("Voi", "23:40"), ("voi ", "23:50")]), "listed twice"),
      (stops_of([("Mombasa", "23:40")]), "listed twice"),
      (stops_of([("Voi", "22:00")]), "in the minute that it leaves"),
    ]
    for (stops, reason) in mistakes {
      expect otieno.send(Server.trains.add(Timetable { ..night_train(), stops })) fails e
        and e.message.contains(reason)
    }

    backwards = Timetable { ..night_train(), last_day: date("2026-12-31") }
    expect otieno.send(Server.trains.add(backwards)) fails e
      and e.message == "The last day can't be before the first."
  })
}

test "a number is only used again once its old timetable has ended" with scenarios {
  play(() => {
    otieno = controller()
    _ = otieno.send(Server.trains.add(Timetable { ..night_train(), last_day: date("2027-03-31") }))
    too_soon = Timetable {
      ..night_train(),
      number: "n2",
      first_day: date(each("2027-03-31", "2026-06-01")),
    }

    expect otieno.send(Server.trains.add(too_soon)) fails e and e.message.contains("Another train")
    _ = otieno.send(Server.trains.add(Timetable { ..night_train(), first_day: date("2027-04-01") }))
  })
}

test "a clerk or a passenger can read a timetable, but not change one" with scenarios {
  play(() => {
    (line, (other, _)) = (open_railway(), invited("other", each(:passenger, :clerk)))
    train = other.send(Server.trains.one(line.train_id))
    renumbered = Timetable { ..night_train(), number: "X9" }
    expect other.send(Server.trains.add(renumbered)) fails e and e.kind is :forbidden
    expect other.send(line.editing(renumbered, none)) fails e and e.kind is :forbidden
    expect other.send(Server.trains.remove(Seen.of(train))) fails e and e.kind is :forbidden
  })
}

test "a controller adds a train, edits it, copies it and removes the copy"
    with scenarios, test_tabs {
  play(() => {
    tab = controller().open_tab("/timetables")
    expect tab.is_visible("There are no trains yet. A controller adds them.")
    tab.click("Add a train")
    tab.type("Train number", "N2")
    tab.type("Name", "Night Express")
    tab.type("Starts from", "Mombasa")
    tab.type("Leaves at", "22:00")
    tab.type("Station 1", "Nairobi")
    tab.type("Scheduled arrival 1", "03:55")
    tab.click("Add a stop")
    tab.type("Station 2", "Voi")
    tab.type("Scheduled arrival 2", "23:40")
    tab.click("Save timetable")
    expect tab.is_visible("Daily from Mon 1 Mar 2027")

    tab.click("Edit N2")
    expect tab.value("Times apply from") == "2027-03-02"
    tab.type("Scheduled arrival 2", "23:45")
    tab.type("Times apply from", "2027-03-01")
    tab.click("Save timetable")
    tab.click("Change the times")
    expect tab.texts(css(".route li"))
      == ["Mombasa Leaves 22:00", "Voi 23:45", "Nairobi 03:55 next day"]

    tab.click("Copy N2")
    tab.click("Save timetable")
    expect tab.screen().contains("Another train N2 runs on some of those days.")
    tab.type("Train number", "N4")
    tab.type("Leaves at", "21:00")
    tab.click("Save timetable")
    expect tab.texts(css("article h2")) == ["N4 Night Express", "N2 Night Express"]

    tab.click("Edit N4")
    tab.click("Remove this train")
    tab.click("Remove")
    expect tab.texts(css("article h2")) == ["N2 Night Express"]
  })
}

test "retiming a train leaves a waiting claim its refund" with scenarios, test_tabs {
  play(() => {
    (line, amina) = (open_railway(), joined("amina"))
    _ = amina.send(line.claim_for("KR1001", "Voi", 700))
    tab = line.controller.open_tab("/timetables/{line.train_id}/edit")
    tab.type("Leaves at", "23:50")
    for i, due in ["00:15", "01:30", "03:55", "05:45"] {
      tab.type("Scheduled arrival {i + 1}", due)
    }

    tab.click("Save timetable")
    tab.visit("/log/{line.train_id}/{saturday}")
    tab.type("Arrival at Voi", "01:05")
    tab.click("Log Voi")
    for _ in 0..2 {
      expect latest_claim(amina).assessment?.worth == 350
      expect latest_claim(amina).assessment?.times.delay() == 85
      expect line.due_at_voi("2027-03-01") == when("2027-03-01 23:40")
      expect line.due_at_voi("2027-03-02") == when("2027-03-03 01:30")
      kill()
      start([])
    }
  })
}

test "moving a departure to before midnight leaves earlier journeys as they were" with scenarios {
  play(() => {
    (otieno, amina) = (controller(), joined("amina"))
    stops = stops_of([("Voi", "01:50")])
    n4 = Timetable { ..night_train(), number: "N4", departs: hhmm("00:10"), stops }
    line = Railway { controller: otieno, train_id: otieno.send(Server.trains.add(n4)) }
    line.retime(Timetable { ..n4, departs: hhmm("23:50"), stops: stops_of([("Voi", "01:30")]) })
    line.arrive("Voi", "2027-02-27 03:15")
    expect line.delay_at("Voi") == 85
    _ = amina.send(line.on("2027-03-01").claim_for("KR1001", "Voi", 700))
  })
}

test "no change of times alters what anyone is told about a train that left before it" (
  leaves: MinuteOfDay,
  takes: JourneyMinutes,
  keeps_origin: Bool,
) with scenarios {
  departure = when("2027-03-02 00:00").plus(1m * leaves)
  edited = Timetable {
    ..night_train(),
    origin: if keeps_origin { "Mombasa" } else { "Miritini" },
    departs: departure.clock,
    stops: [Stop { row: 1, station: "Voi", due: departure.plus(1m * takes).clock }],
  }

  play(() => {
    (line, amina) = (open_railway(), joined("amina"))
    id = amina.send(line.claim_for("KR1001", "Voi", 700))
    days = ["2027-01-01", "2027-02-27", "2027-03-01"].map(date)
    told = days.map(day => amina.send(Server.log.runs_on(day)))
    shown = amina.send(Server.details.of(id))
    line.retime(edited)
    expect days.map(day => amina.send(Server.log.runs_on(day))) == told
    expect amina.send(Server.details.of(id)) == shown
    expect line.due_at_voi("2027-03-02") == departure.plus(1m * takes)

    line.arrive("Voi", "2027-02-28 01:05")
    expect latest_claim(amina).assessment?.worth == 350
    _ = amina.send(line.claim_for("KR1002", "Emali", 700))
  })
}

fn Railway.clocks_at_voi(self, days: [Str]) -> List<Text> {
  days.map(day => @due_at_voi("2027-{day}").map(due => wording.clock(due.clock)) else "none")
}

test "an edit replaces all times from its day on, after a warning if that day has come"
    with scenarios, test_tabs {
  play(() => {
    line = open_railway()
    line.on("2027-02-26").arrive("Voi", "2027-02-26 23:45")
    tab = line.controller.open_tab("/timetables")
    tab.click("Edit N2")
    tab.type("Scheduled arrival 2", "23:50")
    tab.type("Times apply from", "2027-03-10")
    tab.click("Save timetable")
    expect tab.texts(css("article h3")) == ["New times from Wed 10 Mar 2027"]
    expect tab.texts(css(".route li:nth-child(3)")) == ["Voi 23:40", "Voi 23:50"]

    tab.click("Edit N2")
    expect tab.screen().contains("The times change on Wed 10 Mar 2027.")
    tab.type("Scheduled arrival 2", "23:10")
    tab.type("Times apply from", "2027-02-01")
    tab.click("Save timetable")
    expect tab.screen().contains("Waiting claims may change")
    tab.press("escape")
    expect line.clocks_at_voi(["02-27", "03-09", "03-10"]) == ["23:40", "23:40", "23:50"]
    tab.click("Save timetable")
    tab.click("Change the times")
    expect line.clocks_at_voi(["01-31", "02-01", "02-26", "02-27", "03-10"])
      == ["23:40", "23:10", "23:40", "23:10", "23:10"]
    expect tab.count(css("article h3")) == 0
    expect tab.texts(css(".route li:nth-child(3)")) == ["Voi 23:10"]
  })
}

test "new times have to name a day, and one that the train reaches" with scenarios {
  play(() => {
    line = open_railway()
    expect line.controller.send(line.editing(voi_at("23:50"), none)) fails e
      and e.message.contains("Give the first day")
    ending = Timetable { ..voi_at("23:50"), last_day: date("2027-03-01") }
    expect line.retime(ending) fails e and e.message.contains("No train would get these times")
    line.retime(ending, date("2027-03-01"))
  })
}

test "a coming change outlasts a new name, and can be mended or called off"
    with scenarios, test_tabs {
  play(() => {
    line = open_railway()
    line.retime(voi_at("23:50"), date("2027-03-10"))
    tab = line.controller.open_tab("/timetables")
    tab.click("Edit N2")
    tab.type("Name", "Night Mail")
    tab.click("Save timetable")
    expect line.run().timetable.name == "Night Mail"
    expect line.clocks_at_voi(["03-09", "03-10"]) == ["23:40", "23:50"]

    tab.click("Edit N2 from Wed 10 Mar 2027")
    expect tab.value("Scheduled arrival 2") == "23:50"
    tab.type("Scheduled arrival 2", "23:55")
    tab.click("Save timetable")
    expect line.clocks_at_voi(["03-09", "03-10"]) == ["23:40", "23:55"]

    tab.click("Edit N2")
    tab.type("Times apply from", "2027-03-10")
    tab.click("Save timetable")
    expect line.clocks_at_voi(["03-10"]) == ["23:40"] and tab.count(css("article h3")) == 0
  })
}

test "a change stops being a coming one on its day" with scenarios, test_tabs {
  play(() => {
    line = open_railway()
    line.retime(voi_at("23:50"))
    wait(12h)
    tab = line.controller.open_tab("/timetables")
    expect tab.texts(css(".route li:nth-child(3)")) == ["Voi 23:50"]
    tab.click("Copy N2")
    expect tab.value("Scheduled arrival 2") == "23:50"
  })
}

test "each day's trains are listed in that day's order, with that day's stops"
    with scenarios, test_tabs {
  play(() => {
    (line, amina) = (open_railway(), joined("amina"))
    n4 = Timetable { ..night_train(), number: "N4", departs: hhmm("21:00") }
    _ = line.controller.send(Server.trains.add(n4))
    _ = amina.send(line.claim_for("KR1001", "Voi", 700))
    stops = stops_of([("Athi River", "01:00")])
    line.retime(Timetable { ..night_train(), departs: hhmm("20:00"), stops }, date("2027-02-28"))
    expect amina.send(line.claim_for("KR1002", "Athi River", 700)) fails e
      and e.message.contains("doesn't stop at that station")

    tab = amina.open_tab("/log?day={saturday}")
    expect tab.texts(css(".train-number")) == ["N4", "N2"]
    tab.click("Day after")
    expect tab.texts(css(".train-number")) == ["N2", "N4"]
    tab.visit("/my-claims/new")
    tab.type("Day the train left its first station", "2027-02-27")
    tab.type("Train", "N2 · 22:00 Mombasa to Nairobi")
    tab.type("Where you got off", "Voi")
    tab.type("Day the train left its first station", "2027-02-28")
    expect tab.value("Where you got off") == ""
    expect tab.texts(css("option")) == [
      "Choose your train", "N2 · 20:00 Mombasa to Athi River", "N4 · 21:00 Mombasa to Nairobi",
      "Choose your stop", "Athi River",
    ]
  })
}

test "two controllers retime a train at once, and neither replaces a change unseen" with scenarios {
  play(() => {
    line = open_railway()
    people = [copy line.controller, controller("halima")]
    edits = [
      line.editing(voi_at("23:50"), date("2027-03-10")),
      line.editing(voi_at("23:10"), tomorrow),
    ]
    simulate(only: [], () => {
      saved = tasks.map_index(2, i => people[i].post_call(edits[i]).status() == 200)
      expect saved[0] != saved[1]
      expect line.clocks_at_voi(["03-02", "03-10"])
        == if saved[0] { ["23:40", "23:50"] } else { ["23:10", "23:10"] }
    })
  })
}

test "a change that's made while the editor is open stops the first save"
    with scenarios, test_tabs {
  play(() => {
    line = open_railway()
    tab = controller("halima").open_tab("/timetables/{line.train_id}/edit")
    tab.type("Scheduled arrival 2", "23:10")
    line.retime(voi_at("23:50"), date("2027-03-10"))
    wait(5s)
    tab.click("Save timetable")
    expect line.clocks_at_voi(["03-02", "03-10"]) == ["23:40", "23:50"]
    expect tab.screen().contains("The times change on Wed 10 Mar 2027.")
    tab.click("Save timetable")
    expect line.clocks_at_voi(["03-02", "03-10"]) == ["23:10", "23:10"]
  })
}

test "a typo that's mended from a train's first day is gone, even if it then starts earlier"
    with scenarios {
  play(() => {
    line = open_railway()
    line.retime(voi_at("23:10"), night_train().first_day)
    earlier = Timetable { ..voi_at("23:10"), first_day: date("2026-12-01") }
    _ = line.controller.send(line.editing(earlier, none))
    expect line.due_at_voi("2026-12-31") == when("2026-12-31 23:10")
  })
}

// ## A last day and the changes after it

test "a last day calls off a later change, which doesn't come back with the train"
    with scenarios, test_tabs {
  play(() => {
    line = open_railway()
    line.retime(voi_at("00:40"), date("2027-03-10"))
    tab = line.controller.open_tab("/timetables")
    tab.click(each("Edit N2", "Edit N2 from Wed 10 Mar 2027"))
    tab.type("Last day, if any", "2027-03-05")
    warnings = tab.texts(css("form .alert"))
    tab.click("Save timetable")
    tab.close()

    wait(12 * 24h)
    later = signed_in("otieno").open_tab("/timetables/{line.train_id}/edit")
    expect later.value("Scheduled arrival 2") == "23:40"
    later.type("Last day, if any", each("", "2027-03-31"))
    later.click("Save timetable")
    later.close()
    expect line.clocks_at_voi(["03-10", "03-14"]) == ["23:40", "23:40"]
    expect warnings == [
      "The change of times from Wed 10 Mar 2027 begins after this last day, so it will be called off for good.",
    ]

    wait(2 * 24h)
    (amina, sunday) = (joined("amina"), line.on("2027-03-14"))
    _ = amina.send(sunday.claim_for("KR1001", "Voi", 700))
    log_tab = signed_in("otieno").open_tab("/log/{line.train_id}/{sunday.day}")
    log_tab.type("Arrival at Voi", "00:45")
    log_tab.click("Log Voi")
    expect latest_claim(amina).assessment is some(found)
      and (found.times.delay(), Int(found.worth)) == (65, 350)
  })
}

test "a last day between two changes warns of both, and calls off just the later"
    with scenarios, test_tabs {
  play(() => {
    line = open_railway()
    line.retime(voi_at("23:50"), date("2027-03-10"))
    line.retime(voi_at("00:40"), date("2027-03-20"))
    tab = line.controller.open_tab("/timetables")
    tab.click("Edit N2")
    tab.type("Last day, if any", "2027-03-15")
    expect tab.texts(css("form .alert")) == [
      "The times change on Wed 10 Mar 2027. New times from that day or before will replace that change.",
      "The change of times from Sat 20 Mar 2027 begins after this last day, so it will be called off for good.",
    ]
    tab.click("Save timetable")
    tab.click("Edit N2")
    tab.type("Last day, if any", "")
    tab.click("Save timetable")
    expect line.clocks_at_voi(["03-09", "03-10", "03-20"]) == ["23:40", "23:50", "23:50"]
  })
}

test "a change that begins on the last day isn't called off" with scenarios, test_tabs {
  play(() => {
    line = open_railway()
    line.retime(voi_at("00:40"), date("2027-03-10"))
    tab = line.controller.open_tab("/timetables/{line.train_id}/edit")
    tab.type("Last day, if any", "2027-03-10")
    expect not tab.screen().contains("called off")
    tab.click("Save timetable")
    expect line.due_at_voi("2027-03-09") == when("2027-03-09 23:40")
    expect line.due_at_voi("2027-03-10") == when("2027-03-11 00:40")

    tab.click("Edit N2")
    tab.type("Last day, if any", "")
    tab.click("Save timetable")
    expect line.clocks_at_voi(["03-09", "03-11", "12-31"]) == ["23:40", "00:40", "00:40"]
  })
}

test "a change that an earlier release left after a last day doesn't come back" {
  ended = Timetable { ..night_train(), last_day: date("2027-03-05") }
  saved = Service { initial: ended }.retimed(date("2027-03-10"), voi_at("00:40").schedule())
  last_day = each(none, Day.of(date("2027-03-31")))
  expect saved.after_edit(Timetable { ..ended, last_day }, none).retimings.is_empty()
}

test "an earlier first day shows the older times that it brings back" with scenarios, test_tabs {
  play(() => {
    line = open_railway()
    line.retime(voi_at("00:40"), date("2027-03-10"))
    tab = line.controller.open_tab("/timetables/{line.train_id}/edit")
    tab.type("First day", "2027-03-15")
    tab.click("Save timetable")
    tab.click("Edit N2")
    tab.type("First day", "2027-03-10")
    expect tab.value("Scheduled arrival 2") == "00:40" and tab.count(css("form .alert")) == 0
    tab.type("First day", "2027-03-09")
    expect tab.screen().contains("brings back these times from before Wed 10 Mar 2027")
    expect tab.texts(css(".route li:nth-child(3)")) == ["Voi 23:40"]
    tab.click("Save timetable")
    expect line.clocks_at_voi(["03-09", "03-10"]) == ["23:40", "00:40"]
  })
}
