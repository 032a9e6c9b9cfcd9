import test_tabs { BrowserTab, css }
import server/scenarios { wait }
import ../share/rail_time { date, when }
import ../share/service { Service }
import ../share/timetable { JourneyMinutes, MinuteOfDay, Stop, night_train, stops_of }
import ./account { joined }
import ./main { play }
import ./people { invited }
import ./railway {
  Railway, clerk, column, controller, latest_claim, open_railway, saturday, settlement_of,
  top_ups_due, voi_at, voi_times,
}

test "each stop has its own delay and refund, and another day has none" with scenarios {
  play(() => {
    line = open_railway()
    line.arrive("Mariakani", "2027-02-27 22:23")
    line.arrive("Voi", "2027-02-28 01:05")
    line.arrive("Nairobi", "2027-02-28 04:25")
    stops = line.run().stops
    expect stops.map(stop => stop.times?.delay()) == [some(-2), some(85), none, some(30)]
    expect stops.map(stop => stop.percent) == [some(0), some(50), none, some(25)]
    expect line.on("2027-02-28").run().stops.all(stop => stop.times is none)
  })
}

test "an arrival that can't be right is refused, with the reason" with scenarios {
  play(() => {
    line = open_railway()
    (voi, late) = (line.stop("Voi"), voi_times("2027-02-28 01:05"))
    mistakes = [
      (voi, voi_times("2027-02-27 01:05"), "If it arrived after midnight"),
      (voi, voi_times("2027-03-01 12:30"), "hasn't come yet"),
      (voi, Times { ..late, scheduled: when("2027-02-26 23:40") }, "the day that the train left"),
      (voi, Times { ..late, scheduled: when("2027-02-27 11:40") }, "12 h before the timetable"),
      (line.stop("Mombasa"), late, "doesn't stop at that station"),
      (TrainStop { ..voi, day: date("2026-12-31") }, late, "doesn't run on Thu 31 Dec 2026"),
      (TrainStop { ..voi, train_id: "ghost" }, late, "no such train"),
    ]
    for (stop, times, reason) in mistakes {
      expect line.controller.send(Server.log.record(stop, times, is_typed: true)) fails e
        and e.message.contains(reason)
    }

    line.arrive("Voi", "2027-02-28 01:05")
    expect line.correct("Voi", "2027-02-27 01:10") fails e and e.message.contains("after midnight")
    expect line.correct("Voi", "2027-02-28 01:05") fails e and e.message.contains("already has")
  })
}

test "an arrival may be two hours early or this very minute, and no further" with scenarios {
  play(() => {
    line = open_railway()
    expect line.arrive("Nairobi", "2027-02-28 01:54") fails e
      and e.message.contains("2 h 1 min early")
    line.arrive("Nairobi", "2027-02-28 01:55")
    expect line.arrive("Voi", "2027-02-27 21:40") fails e and e.message.contains("before the train")
    line.arrive("Voi", "2027-02-27 22:00")
    expect line.correct("Voi", "2027-03-01 12:01") fails e and e.message.contains("hasn't come yet")
    line.correct("Voi", "2027-03-01 12:00")
    expect line.delay_at("Voi") == 36 * 60 + 20

    monday = when("2027-03-01 00:00")
    too_late = Server.log.record(
      line.stop("Emali"),
      Times { scheduled: monday, actual: monday },
      is_typed: true,
    )
    expect line.controller.send(too_late) fails e and e.message.contains("or the next")
  })
}

test "one controller doesn't overwrite another's time without seeing it" with scenarios {
  play(() => {
    (line, halima) = (open_railway(), controller("halima"))
    line.arrive("Voi", "2027-02-28 00:15")
    hers = voi_times("2027-02-28 00:20")
    expect halima.send(Server.log.record(line.stop("Voi"), hers)) fails e
      and e.message.contains("already logged Voi")
    line.correct("Voi", "2027-02-28 01:05")
    behind = Edit.of(voi_times("2027-02-28 00:15"), hers)
    expect halima.send(Server.log.correct(line.stop("Voi"), behind, "Typo")) fails e
      and e.code == "changed_elsewhere"
  })
}

test "only a controller logs or corrects a time" with scenarios {
  play(() => {
    (line, (other, _)) = (open_railway(), invited("other", each(:passenger, :clerk)))
    (logged, later) = (voi_times("2027-02-28 00:15"), voi_times("2027-02-28 03:00"))
    expect other.send(Server.log.record(line.stop("Voi"), later)) fails e and e.kind is :forbidden
    line.arrive("Voi", "2027-02-28 00:15")
    correcting = Server.log.correct(line.stop("Voi"), Edit.of(logged, later), "I say so")
    expect other.send(correcting) fails e and e.kind is :forbidden
  })
}

test "a new timetable doesn't move a logged time, or strand one" with scenarios {
  play(() => {
    line = open_railway()
    line.arrive("Voi", "2027-02-28 01:05")
    without_voi = Timetable { ..night_train(), stops: stops_of([("Nairobi", "03:55")]) }
    ended = Timetable { ..night_train(), last_day: date("2027-02-26") }
    for editing in [line.editing(without_voi, saturday), line.editing(ended, none)] {
      expect line.controller.send(editing) fails e and e.message.contains("Voi on Sat 27 Feb 2027")
    }

    removing = Server.trains.remove(calls.Seen.of(line.train()))
    expect line.controller.send(removing) fails e and e.message.contains("last day")

    line.retime(Timetable { ..night_train(), stops: stops_of([("Voi", "00:50")]) }, saturday)
    expect line.delay_at("Voi") == 85
  })
}

test "a logged time can still be corrected once its train has been moved later" with scenarios {
  play(() => {
    line = open_railway()
    line.arrive("Voi", "2027-02-28 01:05")
    line.retime(Timetable { ..night_train(), departs: rail_time.hhmm("23:50") }, saturday)
    line.correct("Voi", "2027-02-28 02:00")
    expect line.delay_at("Voi") == 140
  })
}

test "a journey from before its train was moved later can be given its true times" with scenarios {
  play(() => {
    (line, amina) = (open_railway(), joined("amina"))
    _ = amina.send(line.claim_for("KR1001", "Voi", 700))
    stops = stops_of([("Voi", "01:30")])
    line.retime(Timetable { ..night_train(), departs: rail_time.hhmm("23:50"), stops }, saturday)
    line.controller.send(
      Server.log.record(line.stop("Voi"), voi_times("2027-02-28 01:05"), is_typed: true)
    )
    expect latest_claim(amina).assessment?.worth == 350
  })
}

type UnderHalfADay = Int where -12 * 60 < it < 12 * 60

// One day's schedule differs from the timetable after a one-off change, or a later edit of it.
test "a scheduled time near the timetable's is taken on its own day, and never on the day before" (
  leaves: MinuteOfDay,
  takes: JourneyMinutes,
  moved: UnderHalfADay,
) with scenarios {
  friday = when("2027-02-26 00:00")
  (departure, due) = (friday.plus(1m * leaves), friday.plus(1m * (leaves + takes)))
  scheduled = due.plus(1m * moved)
  right = Times { scheduled, actual: scheduled.plus(85m) }
  a_day_out = Times { ..right, scheduled: scheduled.plus(-24h) }
  is_on_its_days = 0 <= leaves + takes + moved < 48 * 60
  play(() => {
    otieno = controller()
    stops: List<Stop> = [Stop { row: 0, station: "Voi", due: due.clock }]
    train = Timetable { ..night_train(), departs: departure.clock, stops }
    stop = TrainStop {
      train_id: otieno.send(Server.trains.add(train)),
      day: friday.day,
      station: "Voi",
    }

    on_time = Times { scheduled: due, actual: due }
    is_correction = each(false, true)
    if is_correction { otieno.send(Server.log.record(stop, on_time)) }
    statuses = [a_day_out, right].map(times => if is_correction {
      otieno.post_call(Server.log.correct(stop, Edit.of(on_time, times), "Retimed")).status()
    } else {
      otieno.post_call(Server.log.record(stop, times, is_typed: true)).status()
    })

    expect statuses == [400, if is_on_its_days { 200 } else { 400 }]
  })
}

type Offset = Int where -2 <= it <= 2

test "the log takes just the arrivals that can be true, by that day's timetable" (
  leaves: MinuteOfDay,
  takes: JourneyMinutes,
  offset: Offset,
  is_one_off: Bool,
  is_correction: Bool,
) with scenarios {
  set_time_limit(2m)
  departure = when("2027-02-20 00:00").plus(1m * leaves)
  due = departure.plus(1m * takes)
  stops: List<Stop> = [Stop { row: 0, station: "Voi", due: due.clock }]
  scheduled = if is_one_off { due.plus(1m) } else { due }
  actual = each(departure, scheduled.plus(-2h), scheduled.plus(72h)).plus(1m * offset)
  (times, first) = (Times { scheduled, actual }, Times { scheduled: due, actual: due.plus(1h) })
  is_possible = -120 <= times.delay() <= 4_320 and (is_one_off or not departure.is_after(actual))
  play(() => {
    line = open_railway()
    line.retime(Timetable { ..night_train(), departs: departure.clock, stops }, departure.day)
    line.retime(night_train(), date("2027-02-21"))
    stop = TrainStop { ..line.stop("Voi"), day: departure.day }
    status = if is_correction {
      line.controller.send(Server.log.record(stop, first))
      line.controller.post_call(Server.log.correct(stop, Edit.of(first, times), "Typo")).status()
    } else {
      line.controller.post_call(Server.log.record(stop, times, is_typed: is_one_off)).status()
    }

    expect status == if is_possible { 200 } else { 400 }
  })
}

// ## Through the page

test "a passenger reads a day's delays, and then one train's times" with scenarios, test_tabs {
  play(() => {
    line = open_railway()
    line.arrive("Mariakani", "2027-02-27 22:23")
    line.arrive("Voi", "2027-02-28 01:05")
    line.arrive("Nairobi", "2027-02-28 04:24")
    tab = joined("amina").open_tab("/log")
    expect tab.is_visible("Trains leaving on Mon 1 Mar 2027") and tab.is_visible("0 of 4 logged")
    tab.click("Day before")
    tab.click("Day before")
    expect tab.is_visible("3 of 4 logged")
    expect tab.texts(css(".route .punctual")) == ["Mariakani 2 min early"]
    expect tab.texts(css(".route .refundable")) == ["Voi 1 h 25 min late"]
    expect tab.texts(css(".route .unlogged")) == ["Emali Due 02:05"]
    expect tab.texts(css(".route .late")) == ["Nairobi 29 min late"]

    tab.click("Times of N2")
    expect column(tab, 2) == ["22:25", "23:40", "02:05 next day", "03:55 next day"]
    expect column(tab, 3) == ["22:23", "01:05 next day", "Not logged yet", "04:24 next day"]
    expect column(tab, 4) == ["2 min early", "1 h 25 min late", "–", "29 min late"]
    expect column(tab, 5) == ["0%", "50%", "–", "0%"]

    tab.click("All trains that day")
    tab.type("Day", "2026-12-31")
    expect tab.is_visible("No train runs on this day.")
  })
}

test "a controller types only the clock, and it lands on the right side of midnight"
    with scenarios, test_tabs {
  play(() => {
    line = open_railway()
    tab = line.controller.open_tab("/log/{line.train_id}/{saturday}")
    tab.type("Arrival at Voi", "01:05")
    expect tab.is_visible("01:05 next day · 1 h 25 min late")
    tab.click("Log Voi")
    expect line.times_at("Voi") == voi_times("2027-02-28 01:05")

    tab.click("Enter dates and times for Emali")
    tab.type("Scheduled time", "02:30")
    tab.type("Actual time", "03:10")
    tab.click("Log arrival")
    expect tab.count(css("dialog")) == 0
    expect column(tab, 4) == ["–", "1 h 25 min late", "40 min late", "–"]
  })
}

test "a controller is asked about a delay that may be a slip" with scenarios, test_tabs {
  play(() => {
    line = open_railway()
    tab = line.controller.open_tab("/log/{line.train_id}/{saturday}")
    tab.type("Arrival at Voi", "11:45")
    tab.click("Log Voi")
    expect tab.is_visible("Was it really 12 h 5 min late?")
    tab.click("Cancel")
    expect line.times_at("Voi") is none
    tab.click("Log Voi")
    tab.click("Yes, log it")
    expect line.delay_at("Voi") == 725
  })
}

test "a correction past midnight is refused on the day before, and is listed for staff"
    with scenarios, test_tabs {
  play(() => {
    line = open_railway()
    line.arrive("Voi", "2027-02-27 23:55")
    tab = line.controller.open_tab("/log/{line.train_id}/{saturday}")
    tab.click("Correct Voi")
    tab.type("Actual time", "00:55")
    tab.type("Actual day", "2027-02-27")
    tab.type("Reason", "Misheard")
    tab.click("Save correction")
    expect tab.screen().contains("If it arrived after midnight, use the next day's date.")
    tab.type("Actual day", "2027-02-28")
    tab.click("Save correction")
    expect column(tab, 4)[1] == "1 h 15 min late" and tab.is_visible("Voi: Misheard")
    expect tab.is_visible("Was due 23:40, arrived 23:55. Now due 23:40, arrived 00:55 next day.")
    expect tab.is_visible("otieno, Mon 1 Mar, 12:00")

    passenger = joined("amina").open_tab("/log/{line.train_id}/{saturday}")
    expect passenger.is_visible("Corrected") and not passenger.screen().contains("Misheard")
    expect passenger.count(css("tbody button")) == 0
  })
}

test "a scheduled time that's moved past midnight without its day is refused"
    with scenarios, test_tabs {
  play(() => {
    line = open_railway()
    line.arrive("Voi", "2027-02-28 00:20")
    tab = line.controller.open_tab("/log/{line.train_id}/{saturday}")
    tab.click("Correct Voi")
    tab.type("Scheduled time", "00:10")
    tab.type("Reason", "It was retimed")
    tab.click("Save correction")
    expect tab.is_visible("Was it really 24 h 10 min late?")
    tab.click("Yes, log it")
    expect line.delay_at("Voi") == 40
    expect tab.screen().contains("If it was due after midnight, use the next day's date.")
    tab.type("Scheduled day", "2027-02-28")
    tab.click("Save correction")
    expect line.delay_at("Voi") == 10
  })
}

fn correct_clock(tab: BrowserTab, station: Str, clock: Str) {
  tab.click("Correct {station}")
  tab.type("Actual time", clock)
  tab.type("Reason", "Misheard")
}

test "a corrected clock goes to the nearest day, until the controller sets the day"
    with scenarios, test_tabs {
  play(() => {
    (line, amina, wanjiru) = (open_railway(), joined("amina"), clerk())
    line.arrive("Voi", "2027-02-28 00:20")
    wanjiru.send(settlement_of(wanjiru, amina.send(line.claim_for("KR1001", "Voi", 700))))
    tab = line.controller.open_tab("/log/{line.train_id}/{saturday}")
    correct_clock(tab, "Voi", "23:55")
    expect tab.value("Actual day") == "2027-02-27"
    tab.click("Save correction")
    expect line.delay_at("Voi") == 15
    expect latest_claim(amina).granted == 175 and top_ups_due(wanjiru).is_empty()

    correct_clock(tab, "Voi", "00:45")
    tab.click("Save correction")
    expect line.times_at("Voi") == voi_times("2027-02-28 00:45")
    expect top_ups_due(wanjiru).map(it => it.worth - it.granted) == [175]

    correct_clock(tab, "Voi", "23:55")
    tab.type("Actual day", "2027-02-28")
    tab.click("Save correction")
    expect tab.is_visible("Was it really 24 h 15 min late?")
    tab.click("Yes, log it")
    expect line.times_at("Voi") == voi_times("2027-02-28 23:55")
  })
}

type LoggedDelay = Int where 10 * 60 <= it <= 60 * 60
type Nudge = Int where -12 * 60 <= it < 12 * 60 and it != 0
type UsualDelay = Int where -2 * 60 <= it < 22 * 60

fn save_and_agree(tab: BrowserTab, button: Str) {
  tab.click(button)
  if tab.is_visible("Yes, log it") { tab.click("Yes, log it") }
}

test "a controller who types only the clock gets the time that they meant, in every form" (
  logged: LoggedDelay,
  nudge: Nudge,
  delay: UsualDelay,
) with scenarios, test_tabs {
  set_time_limit(2m)
  play(() => {
    line = open_railway()
    friday = line.on("2027-02-19")
    scheduled = when("2027-02-20 03:55")
    times = Times { scheduled, actual: scheduled.plus(1m * logged) }
    line.controller.send(Server.log.record(friday.stop("Nairobi"), times))
    tab = line.controller.open_tab("/log/{line.train_id}/{friday.day}")
    correct_clock(tab, "Nairobi", wording.clock(times.actual.plus(1m * nudge).clock))
    save_and_agree(tab, "Save correction")
    expect friday.delay_at("Nairobi") == logged + nudge

    tab.visit("/log/{line.train_id}/2027-02-20")
    tab.click("Enter dates and times for Emali")
    tab.type("Actual time", wording.clock(when("2027-02-21 02:05").plus(1m * delay).clock))
    save_and_agree(tab, "Log arrival")
    tab.type("Arrival at Nairobi", wording.clock(when("2027-02-21 03:55").plus(1m * delay).clock))
    save_and_agree(tab, "Log Nairobi")

    stops = line.on("2027-02-20").run().stops
    expect stops.filter_map(it => it.times?.delay()) == [delay, delay]
  })
}

test "a first entry's day follows both of its times, until the controller sets the day"
    with scenarios, test_tabs {
  play(() => {
    line = open_railway()
    tab = line.controller.open_tab("/log/{line.train_id}/{saturday}")
    tab.click("Enter dates and times for Voi")
    tab.type("Actual time", "21:05")
    expect tab.value("Actual day") == "2027-02-28"
    tab.type("Scheduled time", "21:00")
    expect tab.value("Actual day") == "2027-02-27"
    tab.type("Actual day", "2027-03-01")
    tab.type("Actual time", "01:05")
    expect tab.value("Actual day") == "2027-03-01"
  })
}

test "another controller's correction doesn't move a typed clock to the wrong day"
    with scenarios, test_tabs {
  play(() => {
    line = open_railway()
    line.arrive("Voi", "2027-02-27 23:50")
    tab = controller("halima").open_tab("/log/{line.train_id}/{saturday}")
    correct_clock(tab, "Voi", "23:55")
    line.correct("Voi", "2027-02-28 00:20")
    wait(5s)
    expect (tab.value("Actual day"), tab.value("Actual time")) == ("2027-02-27", "23:55")
    tab.click("Save correction")
    expect line.delay_at("Voi") == 40
    for field in 3..=4 {
      tab.click(css(".field-pairs > :nth-child({field}) button", text: "Keep mine"))
    }

    tab.click("Save correction")
    expect line.delay_at("Voi") == 15
  })
}

test "an early arrival is asked about, and one from before the train left is refused"
    with scenarios, test_tabs {
  play(() => {
    line = open_railway()
    tab = line.controller.open_tab("/log/{line.train_id}/{saturday}")
    tab.type("Arrival at Voi", "21:59")
    tab.click("Log Voi")
    expect line.times_at("Voi") is none
    expect tab.screen().contains("before the train left") and tab.count(css("dialog")) == 0
    tab.type("Arrival at Voi", "22:00")
    tab.click("Log Voi")
    expect tab.is_visible("Was it really 1 h 40 min early?")
    expect tab.screen().contains("It may be a day late.") and line.times_at("Voi") is none
    tab.click("Yes, log it")
    expect line.delay_at("Voi") == -100
  })
}

test "each form asks about an arrival that's over 30 minutes early" with scenarios, test_tabs {
  (clock, delay) = each(("03:25", -30), ("03:24", -31))
  play(() => {
    line = open_railway()
    button = each("Log Nairobi", "Log arrival", "Save correction")
    if button == "Save correction" { line.arrive("Nairobi", "2027-02-28 03:55") }
    tab = line.controller.open_tab("/log/{line.train_id}/{saturday}")
    match button {
      "Log Nairobi" => tab.type("Arrival at Nairobi", clock)
      "Log arrival" => {
        tab.click("Enter dates and times for Nairobi")
        tab.type("Actual time", clock)
      }
      else => correct_clock(tab, "Nairobi", clock)
    }

    tab.click(button)
    if delay == -31 {
      expect line.delay_at("Nairobi") != delay
      tab.click("Yes, log it")
    }

    expect line.delay_at("Nairobi") == delay
  })
}

test "a one-off early run can arrive before the timetable's departure" with scenarios, test_tabs {
  play(() => {
    line = open_railway()
    tab = line.controller.open_tab("/log/{line.train_id}/{saturday}")
    tab.click("Enter dates and times for Voi")
    tab.type("Scheduled time", "21:40")
    tab.type("Actual time", "21:45")
    tab.click("Log arrival")
    expect line.delay_at("Voi") == 5
  })
}

test "an arrival may be 72 hours late, and no more" with scenarios {
  play(() => {
    line = open_railway()
    stop = line.on("2027-02-20").stop("Voi")
    latest = Times { scheduled: when("2027-02-20 23:40"), actual: when("2027-02-23 23:40") }
    too_late = Times { ..latest, actual: when("2027-02-23 23:41") }
    expect line.controller.send(Server.log.record(stop, too_late)) fails e
      and e.message.contains("72 h 1 min late")
    line.controller.send(Server.log.record(stop, latest))
    expect line.controller.send(Server.log.correct(stop, Edit.of(latest, too_late), "Typo")) fails e
      and e.message.contains("72 h 1 min late")
  })
}

// ## A timetable that changes under a form

test "an open dialog logs nothing against a replaced time, until it has named the new one"
    with scenarios, test_tabs {
  play(() => {
    (line, amina) = (open_railway(), joined("amina"))
    _ = amina.send(line.claim_for("KR1001", "Voi", 700))
    tab = controller("halima").open_tab("/log/{line.train_id}/{saturday}")
    tab.click("Enter dates and times for Voi")
    tab.type("Actual time", "00:20")
    line.retime(voi_at("00:10"), saturday)
    wait(1m)
    tab.click("Log arrival")
    expect line.times_at("Voi") is none and latest_claim(amina).stage is :waiting_for_time
    expect tab.has_text(css("dialog"), "now due at Voi on Sun 28 Feb, 00:10")
    expect (tab.value("Scheduled time"), tab.value("Actual time")) == ("00:10", "00:20")

    tab.click("Log arrival")
    expect line.times_at("Voi")
      == Times { scheduled: when("2027-02-28 00:10"), actual: when("2027-02-28 00:20") }
    expect latest_claim(amina).assessment?.worth == 0
  })
}

test "the quick form logs nothing if its time is replaced while it's on its way"
    with scenarios, test_tabs {
  play(() => {
    (line, amina) = (open_railway(), joined("amina"))
    _ = amina.send(line.claim_for("KR1001", "Voi", 700))
    tab = controller("halima").open_tab("/log/{line.train_id}/{saturday}")
    tab.type("Arrival at Voi", "00:20")
    tab.set_network(:late_request(5s))
    tab.click("Log Voi")
    line.retime(voi_at("00:10"), saturday)
    wait(10s)
    expect line.times_at("Voi") is none and latest_claim(amina).stage is :waiting_for_time
    expect tab.screen().contains("now due at Voi on Sun 28 Feb, 00:10")
    expect tab.value("Arrival at Voi") == "00:20"

    tab.click("Log Voi")
    expect line.delay_at("Voi") == 10 and latest_claim(amina).assessment?.worth == 0
  })
}

test "a typed scheduled time stands, and so does one whose own stop wasn't moved"
    with scenarios, test_tabs {
  is_typed = each(true, false)
  play(() => {
    (line, amina) = (open_railway(), joined("amina"))
    _ = amina.send(line.claim_for("KR1001", "Voi", 700))
    tab = controller("halima").open_tab("/log/{line.train_id}/{saturday}")
    tab.click("Enter dates and times for Voi")
    tab.type("Actual time", "00:20")
    if is_typed { tab.type("Scheduled time", "23:50") }
    var edited = voi_at(if is_typed { "00:10" } else { "23:40" })
    edited.stops[3].due = rail_time.hhmm("04:30")
    line.retime(edited, saturday)
    wait(1m)
    tab.click("Log arrival")
    expect line.delay_at("Voi") == if is_typed { 30 } else { 40 }
    expect latest_claim(amina).assessment?.worth == 175
  })
}

test "the dialog stops at each change, unless the scheduled time in it is the controller's"
    with scenarios, test_tabs {
  (days, clock, stands) = each(
    (List<Text>(), "", ""),
    (["2027-02-28", "2027-02-27"], "", ""),
    (["2027-02-28"], "", "2027-02-28 23:45"),
    ([], "23:45", "2027-02-27 23:45"),
  )
  play(() => {
    line = open_railway()
    tab = controller("halima").open_tab("/log/{line.train_id}/{saturday}")
    tab.click("Enter dates and times for Voi")
    line.send_and_wait(line.editing(voi_at("23:45"), saturday))
    tab.type("Actual time", "00:20")
    for day in days { tab.type("Scheduled day", day) }
    if clock != "" { tab.type("Scheduled time", clock) }
    for due in ["23:50", "00:10"] {
      line.send_and_wait(line.editing(voi_at(due), saturday))
      tab.click("Log arrival")
      if stands != "" {
        expect line.times_at("Voi")?.scheduled == when(stands)
        return
      }

      expect line.times_at("Voi") is none and tab.has_text(css("dialog"), due)
    }

    tab.click("Log arrival")
    expect line.delay_at("Voi") == 10
  })
}

type Form = quick | dialog | dialog_with_typed_time
type Lands = before_typing | before_pressing | during_question | during_request
type Shift = Int where -60 <= it <= 60

// The train is seven hours late or so, which brings a question before it's logged.
test "an arrival is logged against the time that was typed, or else the timetable's latest" (
  form: Form,
  lands: Lands,
  moved: Shift,
  typed: Shift,
) with scenarios, test_tabs {
  set_time_limit(2m)
  first = when("2027-02-27 23:40")
  (latest, own) = (first.plus(1m * moved), first.plus(1m * typed))
  play(() => {
    line = open_railway()
    retiming = line.editing(voi_at(wording.clock(latest.clock)), saturday)
    tab = controller("halima").open_tab("/log/{line.train_id}/{saturday}")
    button = if form is :quick { "Log Voi" } else { "Log arrival" }
    if form is not :quick { tab.click("Enter dates and times for Voi") }
    if lands is :before_typing { line.send_and_wait(retiming) }
    tab.type(if form is :quick { "Arrival at Voi" } else { "Actual time" }, "07:00")
    if form is :dialog_with_typed_time {
      tab.type("Scheduled day", "{own.day}")
      tab.type("Scheduled time", wording.clock(own.clock))
    }

    if lands is :before_pressing { line.send_and_wait(retiming) }
    tab.click(button)
    if lands is :during_question { line.send_and_wait(retiming) }
    if lands is :during_request { tab.set_network(:late_request(5s)) }
    if tab.is_visible("Yes, log it") { tab.click("Yes, log it") }
    if lands is :during_request { line.send_and_wait(retiming) }

    // The quick form shows a change as soon as it comes, and the dialog only until it's typed in.
    was_shown = lands is :before_typing or (form is :quick and lands is :before_pressing)
    if moved != 0 and form is not :dialog_with_typed_time and not was_shown {
      expect line.times_at("Voi") is none
      expect tab.screen().contains("now due at Voi on {wording.day_and_clock(latest)}")
      save_and_agree(tab, button)
    }

    scheduled = if form is :dialog_with_typed_time { own } else { latest }
    expect line.times_at("Voi") == Times { scheduled, actual: when("2027-02-28 07:00") }
  })
}

fn Railway.send_and_wait(self, retiming: calls.ExportCall<Service>) {
  _ = @controller.send(retiming)
  wait(10s)
}
