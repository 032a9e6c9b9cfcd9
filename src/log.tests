import server/scenarios { TestClient }
import ../share/rail_time { date, when }
import ../share/timetable { night_train, stops_of }
import ./main { play }
import ./people { invited }
import ./railway { controller, open_railway, saturday, voi_times }

test "each stop has its own delay and refund, and another day has none" with scenarios {
  play(() => {
    line = open_railway()
    line.arrive("Mariakani", "2027-02-27 22:23")
    line.arrive("Voi", "2027-02-28 01:05")
    line.arrive("Nairobi", "2027-02-28 04:25")
    stops = line.run().stops
    expect stops.map(stop => stop.times?.delay()) == [some(-2), some(85), none, some(30)]
    expect stops.map(stop => stop.percent) == [some(0), some(50), none, some(25)]
    sunday = line.controller.send(Server.log.run(line.train_id, date("2027-02-28")))
    expect sunday.stops.all(stop => stop.times is none)
  })
}

test "an arrival that can't be right is refused, with the reason" with scenarios {
  play(() => {
    line = open_railway()
    (voi, late) = (line.stop("Voi"), voi_times("2027-02-28 01:05"))
    mistakes = [
      (voi, voi_times("2027-02-27 01:05"), "If it arrived after midnight"),
      (voi, voi_times("2027-03-01 12:30"), "hasn't come yet"),
      (voi, Times { ..late, scheduled: when("2027-02-26 23:40") }, "the day that the train left"),
      (line.stop("Mombasa"), late, "doesn't stop at that station"),
      (TrainStop { ..voi, day: date("2026-12-31") }, late, "doesn't run on Thu 31 Dec 2026"),
      (TrainStop { ..voi, train_id: "ghost" }, late, "no such train"),
    ]
    for (stop, times, reason) in mistakes {
      expect line.controller.send(Server.log.record(stop, times)) fails e
        and e.message.contains(reason)
    }

    line.arrive("Voi", "2027-02-28 01:05")
    expect line.correct("Voi", "2027-02-27 01:10") fails e and e.message.contains("after midnight")
    expect line.correct("Voi", "2027-02-28 01:05") fails e and e.message.contains("already has")
  })
}

test "one controller doesn't overwrite another's time without seeing it" with scenarios {
  play(() => {
    (line, halima) = (open_railway(), controller("halima"))
    line.arrive("Voi", "2027-02-28 00:15")
    hers = voi_times("2027-02-28 00:20")
    expect halima.send(Server.log.record(line.stop("Voi"), hers)) fails e
      and e.message.contains("already logged Voi")
    line.correct("Voi", "2027-02-28 01:05")
    behind = Edit.of(voi_times("2027-02-28 00:15"), hers)
    expect halima.send(Server.log.correct(line.stop("Voi"), behind, "Typo")) fails e
      and e.code == "changed_elsewhere"
  })
}

test "only a controller logs or corrects a time" with scenarios {
  play(() => {
    (line, (other, _)) = (open_railway(), invited("other", each(:passenger, :clerk)))
    (logged, later) = (voi_times("2027-02-28 00:15"), voi_times("2027-02-28 03:00"))
    expect other.send(Server.log.record(line.stop("Voi"), later)) fails e and e.kind is :forbidden
    line.arrive("Voi", "2027-02-28 00:15")
    correcting = Server.log.correct(line.stop("Voi"), Edit.of(logged, later), "I say so")
    expect other.send(correcting) fails e and e.kind is :forbidden
  })
}

test "a new timetable doesn't move a logged time, or strand one" with scenarios {
  play(() => {
    line = open_railway()
    line.arrive("Voi", "2027-02-28 01:05")
    without_voi = Timetable { ..night_train(), stops: stops_of([("Nairobi", "03:55")]) }
    ended = Timetable { ..night_train(), last_day: date("2027-02-26") }
    for edited in [without_voi, ended] {
      expect line.retime(edited) fails e and e.message.contains("Voi on Sat 27 Feb 2027")
    }

    removing = Server.trains.remove(calls.Seen.of(line.run().train))
    expect line.controller.send(removing) fails e and e.message.contains("last day")

    line.retime(Timetable { ..night_train(), stops: stops_of([("Voi", "00:50")]) })
    expect line.run().stops[0].times?.delay() == 85
  })
}
