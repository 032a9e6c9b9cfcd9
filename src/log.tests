// What the server takes into the log. The forms are in log_forms.tests and log_retiming.tests.
import server/scenarios
import ../share/rail_time { date, when }
import ../share/timetable { JourneyMinutes, MinuteOfDay, Stop, night_train, stops_of }
import ./account { joined }
import ./main { play }
import ./people { invited }
import ./railway { controller, latest_claim, open_railway, saturday, voi_times }

test "each stop has its own delay and refund, and another day has none" with scenarios {
  play(() => {
    line = open_railway()
    line.arrive("Mariakani", "2027-02-27 22:23")
    line.arrive("Voi", "2027-02-28 01:05")
    line.arrive("Nairobi", "2027-02-28 04:25")
    stops = line.run().stops
    expect stops.map(stop => stop.times?.delay()) == [some(-2), some(85), none, some(30)]
    expect stops.map(stop => stop.percent) == [some(0), some(50), none, some(25)]
    expect line.on("2027-02-28").run().stops.all(stop => stop.times is none)
  })
}

test "an arrival that can't be right is refused, with the reason" with scenarios {
  play(() => {
    line = open_railway()
    (voi, late) = (line.stop("Voi"), voi_times("2027-02-28 01:05"))
    mistakes = [
      (voi, voi_times("2027-02-27 01:05"), "If it arrived after midnight"),
      (voi, voi_times("2027-03-01 12:30"), "hasn't come yet"),
      (voi, Times { ..late, scheduled: when("2027-02-26 23:40") }, "the day that the train left"),
      (voi, Times { ..late, scheduled: when("2027-02-27 11:40") }, "12 h before the timetable"),
      (line.stop("Mombasa"), late, "doesn't stop at that station"),
      (TrainStop { ..voi, day: date("2026-12-31") }, late, "doesn't run on Thu 31 Dec 2026"),
      (TrainStop { ..voi, train_id: "ghost" }, late, "no such train"),
    ]
    for (stop, times, reason) in mistakes {
      expect line.controller.send(Server.log.record(stop, times, is_typed: true)) fails e
        and e.message.contains(reason)
    }

    line.arrive("Voi", "2027-02-28 01:05")
    expect line.correct("Voi", "2027-02-27 01:10") fails e and e.message.contains("after midnight")
    expect line.correct("Voi", "2027-02-28 01:05") fails e and e.message.contains("already has")
  })
}

test "an arrival may be two hours early or this very minute, and no further" with scenarios {
  play(() => {
    line = open_railway()
    expect line.arrive("Nairobi", "2027-02-28 01:54") fails e
      and e.message.contains("2 h 1 min early")
    line.arrive("Nairobi", "2027-02-28 01:55")
    expect line.arrive("Voi", "2027-02-27 21:40") fails e and e.message.contains("before the train")
    line.arrive("Voi", "2027-02-27 22:00")
    expect line.correct("Voi", "2027-03-01 12:01") fails e and e.message.contains("hasn't come yet")
    line.correct("Voi", "2027-03-01 12:00")
    expect line.delay_at("Voi") == 36 * 60 + 20

    monday = when("2027-03-01 00:00")
    too_late = Server.log.record(
      line.stop("Emali"),
      Times { scheduled: monday, actual: monday },
      is_typed: true,
    )
    expect line.controller.send(too_late) fails e and e.message.contains("or the next")
  })
}

test "an arrival may be 72 hours late, and no more" with scenarios {
  play(() => {
    line = open_railway()
    stop = line.on("2027-02-20").stop("Voi")
    latest = Times { scheduled: when("2027-02-20 23:40"), actual: when("2027-02-23 23:40") }
    too_late = Times { ..latest, actual: when("2027-02-23 23:41") }
    expect line.controller.send(Server.log.record(stop, too_late)) fails e
      and e.message.contains("72 h 1 min late")
    line.controller.send(Server.log.record(stop, latest))
    expect line.controller.send(Server.log.correct(stop, Edit.of(latest, too_late), "Typo")) fails e
      and e.message.contains("72 h 1 min late")
  })
}

test "one controller doesn't overwrite another's time without seeing it" with scenarios {
  play(() => {
    (line, halima) = (open_railway(), controller("halima"))
    line.arrive("Voi", "2027-02-28 00:15")
    hers = voi_times("2027-02-28 00:20")
    expect halima.send(Server.log.record(line.stop("Voi"), hers)) fails e
      and e.message.contains("already logged Voi")
    line.correct("Voi", "2027-02-28 01:05")
    behind = Edit.of(voi_times("2027-02-28 00:15"), hers)
    expect halima.send(Server.log.correct(line.stop("Voi"), behind, "Typo")) fails e
      and e.code == "changed_elsewhere"
  })
}

test "only a controller logs or corrects a time" with scenarios {
  play(() => {
    (line, (other, _)) = (open_railway(), invited("other", each(:passenger, :clerk)))
    (logged, later) = (voi_times("2027-02-28 00:15"), voi_times("2027-02-28 03:00"))
    expect other.send(Server.log.record(line.stop("Voi"), later)) fails e and e.kind is :forbidden
    line.arrive("Voi", "2027-02-28 00:15")
    correcting = Server.log.correct(line.stop("Voi"), Edit.of(logged, later), "I say so")
    expect other.send(correcting) fails e and e.kind is :forbidden
  })
}

test "a new timetable doesn't move a logged time, or strand one" with scenarios {
  play(() => {
    line = open_railway()
    line.arrive("Voi", "2027-02-28 01:05")
    without_voi = Timetable { ..night_train(), stops: stops_of([("Nairobi", "03:55")]) }
    ended = Timetable { ..night_train(), last_day: date("2027-02-26") }
    for editing in [line.editing(without_voi, saturday), line.editing(ended, none)] {
      expect line.controller.send(editing) fails e and e.message.contains("Voi on Sat 27 Feb 2027")
    }

    removing = Server.trains.remove(calls.Seen.of(line.train()))
    expect line.controller.send(removing) fails e and e.message.contains("last day")

    line.retime(Timetable { ..night_train(), stops: stops_of([("Voi", "00:50")]) }, saturday)
    expect line.delay_at("Voi") == 85
  })
}

test "a logged time can still be corrected once its train has been moved later" with scenarios {
  play(() => {
    line = open_railway()
    line.arrive("Voi", "2027-02-28 01:05")
    line.retime(Timetable { ..night_train(), departs: rail_time.hhmm("23:50") }, saturday)
    line.correct("Voi", "2027-02-28 02:00")
    expect line.delay_at("Voi") == 140
  })
}

test "a journey from before its train was moved later can be given its true times" with scenarios {
  play(() => {
    (line, amina) = (open_railway(), joined("amina"))
    _ = amina.send(line.claim_for("KR1001", "Voi", 700))
    stops = stops_of([("Voi", "01:30")])
    line.retime(Timetable { ..night_train(), departs: rail_time.hhmm("23:50"), stops }, saturday)
    line.controller.send(
      Server.log.record(line.stop("Voi"), voi_times("2027-02-28 01:05"), is_typed: true)
    )
    expect latest_claim(amina).assessment?.worth == 350
  })
}

type UnderHalfADay = Int where -12 * 60 < it < 12 * 60

// One day's schedule differs from the timetable after a one-off change, or a later edit of it.
test "a scheduled time near the timetable's is taken on its own day, and never on the day before" (
  leaves: MinuteOfDay,
  takes: JourneyMinutes,
  moved: UnderHalfADay,
) with scenarios {
  friday = when("2027-02-26 00:00")
  (departure, due) = (friday.plus(1m * leaves), friday.plus(1m * (leaves + takes)))
  scheduled = due.plus(1m * moved)
  right = Times { scheduled, actual: scheduled.plus(85m) }
  a_day_out = Times { ..right, scheduled: scheduled.plus(-24h) }
  is_on_its_days = 0 <= leaves + takes + moved < 48 * 60
  play(() => {
    otieno = controller()
    stops: List<Stop> = [Stop { row: 0, station: "Voi", due: due.clock }]
    train = Timetable { ..night_train(), departs: departure.clock, stops }
    stop = TrainStop {
      train_id: otieno.send(Server.trains.add(train)),
      day: friday.day,
      station: "Voi",
    }

    on_time = Times { scheduled: due, actual: due }
    is_correction = each(false, true)
    if is_correction { otieno.send(Server.log.record(stop, on_time)) }
    statuses = [a_day_out, right].map(times => if is_correction {
      otieno.post_call(Server.log.correct(stop, Edit.of(on_time, times), "Retimed")).status()
    } else {
      otieno.post_call(Server.log.record(stop, times, is_typed: true)).status()
    })

    expect statuses == [400, if is_on_its_days { 200 } else { 400 }]
  })
}

type Offset = Int where -2 <= it <= 2

test "the log takes just the arrivals that can be true, by that day's timetable" (
  leaves: MinuteOfDay,
  takes: JourneyMinutes,
  offset: Offset,
  is_one_off: Bool,
  is_correction: Bool,
) with scenarios {
  set_time_limit(2m)
  departure = when("2027-02-20 00:00").plus(1m * leaves)
  due = departure.plus(1m * takes)
  stops: List<Stop> = [Stop { row: 0, station: "Voi", due: due.clock }]
  scheduled = if is_one_off { due.plus(1m) } else { due }
  actual = each(departure, scheduled.plus(-2h), scheduled.plus(72h)).plus(1m * offset)
  (times, first) = (Times { scheduled, actual }, Times { scheduled: due, actual: due.plus(1h) })
  is_possible = -120 <= times.delay() <= 4_320 and (is_one_off or not departure.is_after(actual))
  play(() => {
    line = open_railway()
    line.retime(Timetable { ..night_train(), departs: departure.clock, stops }, departure.day)
    line.retime(night_train(), date("2027-02-21"))
    stop = TrainStop { ..line.stop("Voi"), day: departure.day }
    status = if is_correction {
      line.controller.send(Server.log.record(stop, first))
      line.controller.post_call(Server.log.correct(stop, Edit.of(first, times), "Typo")).status()
    } else {
      line.controller.post_call(Server.log.record(stop, times, is_typed: is_one_off)).status()
    }

    expect status == if is_possible { 200 } else { 400 }
  })
}
