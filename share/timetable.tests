import ./rail_time { date, hhmm, when }

// For tests that draw when a train leaves, and how long it takes.
pub type MinuteOfDay = Int where 0 <= it < 24 * 60
pub type JourneyMinutes = Int where 1 <= it < 24 * 60

pub fn stops_of(times: [(Str, Str)]) -> List<Stop> {
  List.filled_by(times.size, row => Stop { row, station: times[row].0, due: hhmm(times[row].1) })
}

pub fn night_train() -> Timetable {
  Timetable {
    number: "N2",
    name: "Night Express",
    origin: "Mombasa",
    departs: hhmm("22:00"),
    stops: stops_of([
      ("Mariakani", "22:25"), ("Voi", "23:40"), ("Emali", "02:05"), ("Nairobi", "03:55"),
    ]),
    first_day: date("2027-01-01"),
  }
}

test "stops after midnight come last, and are due on the next day" {
  train = Timetable { ..night_train(), stops: stops_of([("Nairobi", "03:55"), ("Voi", "23:40")]) }
  due = train.stops_in_order().map(stop => train.due_at(stop, date("2027-02-28")))
  expect due == [when("2027-02-28 23:40"), when("2027-03-01 03:55")]
  expect train.route() == "22:00 Mombasa to Nairobi"
}

test "a train runs on its first and last days, and not outside them" {
  train = Timetable { ..night_train(), last_day: date("2027-01-31") }
  days = ["2026-12-31", "2027-01-01", "2027-01-31", "2027-02-01"]
  expect days.map(day => train.runs_on(date(day))) == [false, true, true, false]
}
