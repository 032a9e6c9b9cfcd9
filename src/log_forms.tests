// Reading the log, and logging and correcting arrivals, through the page.
import test_tabs { BrowserTab, css }
import server/scenarios { wait }
import ../share/arrival { Times }
import ../share/rail_time { when }
import ../share/wording
import ./account { joined }
import ./log
import ./main { play }
import ./railway {
  clerk, column, controller, latest_claim, open_railway, saturday, settlement_of, top_ups_due,
  voi_times,
}

test "a passenger reads a day's delays, and then one train's times" with scenarios, test_tabs {
  play(() => {
    line = open_railway()
    line.arrive("Mariakani", "2027-02-27 22:23")
    line.arrive("Voi", "2027-02-28 01:05")
    line.arrive("Nairobi", "2027-02-28 04:24")
    tab = joined("amina").open_tab("/log")
    expect tab.is_visible("Trains leaving on Mon 1 Mar 2027") and tab.is_visible("0 of 4 logged")
    tab.click("Day before")
    tab.click("Day before")
    expect tab.is_visible("3 of 4 logged")
    expect tab.texts(css(".route .punctual")) == ["Mariakani 2 min early"]
    expect tab.texts(css(".route .refundable")) == ["Voi 1 h 25 min late"]
    expect tab.texts(css(".route .unlogged")) == ["Emali Due 02:05"]
    expect tab.texts(css(".route .late")) == ["Nairobi 29 min late"]

    tab.click("Times of N2")
    expect column(tab, 2) == ["22:25", "23:40", "02:05 next day", "03:55 next day"]
    expect column(tab, 3) == ["22:23", "01:05 next day", "Not logged yet", "04:24 next day"]
    expect column(tab, 4) == ["2 min early", "1 h 25 min late", "–", "29 min late"]
    expect column(tab, 5) == ["0%", "50%", "–", "0%"]

    tab.click("All trains that day")
    tab.type("Day", "2026-12-31")
    expect tab.is_visible("No train runs on this day.")
  })
}

test "a controller types only the clock, and it lands on the right side of midnight"
    with scenarios, test_tabs {
  play(() => {
    line = open_railway()
    tab = line.controller.open_tab("/log/{line.train_id}/{saturday}")
    tab.type("Arrival at Voi", "01:05")
    expect tab.is_visible("01:05 next day · 1 h 25 min late")
    tab.click("Log Voi")
    expect line.times_at("Voi") == voi_times("2027-02-28 01:05")

    tab.click("Enter dates and times for Emali")
    tab.type("Scheduled time", "02:30")
    tab.type("Actual time", "03:10")
    tab.click("Log arrival")
    expect tab.count(css("dialog")) == 0
    expect column(tab, 4) == ["–", "1 h 25 min late", "40 min late", "–"]
  })
}

test "a controller is asked about a delay that may be a slip" with scenarios, test_tabs {
  play(() => {
    line = open_railway()
    tab = line.controller.open_tab("/log/{line.train_id}/{saturday}")
    tab.type("Arrival at Voi", "11:45")
    tab.click("Log Voi")
    expect tab.is_visible("Was it really 12 h 5 min late?")
    tab.click("Cancel")
    expect line.times_at("Voi") is none
    tab.click("Log Voi")
    tab.click("Yes, log it")
    expect line.delay_at("Voi") == 725
  })
}

test "a correction past midnight is refused on the day before, and is listed for staff"
    with scenarios, test_tabs {
  play(() => {
    line = open_railway()
    line.arrive("Voi", "2027-02-27 23:55")
    tab = line.controller.open_tab("/log/{line.train_id}/{saturday}")
    tab.click("Correct Voi")
    tab.type("Actual time", "00:55")
    tab.type("Actual day", "2027-02-27")
    tab.type("Reason", "Misheard")
    tab.click("Save correction")
    expect tab.screen().contains("If it arrived after midnight, use the next day's date.")
    tab.type("Actual day", "2027-02-28")
    tab.click("Save correction")
    expect column(tab, 4)[1] == "1 h 15 min late" and tab.is_visible("Voi: Misheard")
    expect tab.is_visible("Was due 23:40, arrived 23:55. Now due 23:40, arrived 00:55 next day.")
    expect tab.is_visible("otieno, Mon 1 Mar, 12:00")

    passenger = joined("amina").open_tab("/log/{line.train_id}/{saturday}")
    expect passenger.is_visible("Corrected") and not passenger.screen().contains("Misheard")
    expect passenger.count(css("tbody button")) == 0
  })
}

test "a scheduled time that's moved past midnight without its day is refused"
    with scenarios, test_tabs {
  play(() => {
    line = open_railway()
    line.arrive("Voi", "2027-02-28 00:20")
    tab = line.controller.open_tab("/log/{line.train_id}/{saturday}")
    tab.click("Correct Voi")
    tab.type("Scheduled time", "00:10")
    tab.type("Reason", "It was retimed")
    tab.click("Save correction")
    expect tab.is_visible("Was it really 24 h 10 min late?")
    tab.click("Yes, log it")
    expect line.delay_at("Voi") == 40
    expect tab.screen().contains("If it was due after midnight, use the next day's date.")
    tab.type("Scheduled day", "2027-02-28")
    tab.click("Save correction")
    expect line.delay_at("Voi") == 10
  })
}

fn correct_clock(tab: BrowserTab, station: Str, clock: Str) {
  tab.click("Correct {station}")
  tab.type("Actual time", clock)
  tab.type("Reason", "Misheard")
}

test "a corrected clock goes to the nearest day, until the controller sets the day"
    with scenarios, test_tabs {
  play(() => {
    (line, amina, wanjiru) = (open_railway(), joined("amina"), clerk())
    line.arrive("Voi", "2027-02-28 00:20")
    wanjiru.send(settlement_of(wanjiru, amina.send(line.claim_for("KR1001", "Voi", 700))))
    tab = line.controller.open_tab("/log/{line.train_id}/{saturday}")
    correct_clock(tab, "Voi", "23:55")
    expect tab.value("Actual day") == "2027-02-27"
    tab.click("Save correction")
    expect line.delay_at("Voi") == 15
    expect latest_claim(amina).granted == 175 and top_ups_due(wanjiru).is_empty()

    correct_clock(tab, "Voi", "00:45")
    tab.click("Save correction")
    expect line.times_at("Voi") == voi_times("2027-02-28 00:45")
    expect top_ups_due(wanjiru).map(it => it.worth - it.granted) == [175]

    correct_clock(tab, "Voi", "23:55")
    tab.type("Actual day", "2027-02-28")
    tab.click("Save correction")
    expect tab.is_visible("Was it really 24 h 15 min late?")
    tab.click("Yes, log it")
    expect line.times_at("Voi") == voi_times("2027-02-28 23:55")
  })
}

type LoggedDelay = Int where 10 * 60 <= it <= 60 * 60
type Nudge = Int where -12 * 60 <= it < 12 * 60 and it != 0
type UsualDelay = Int where -2 * 60 <= it < 22 * 60

pub fn save_and_agree(tab: BrowserTab, button: Str) {
  tab.click(button)
  if tab.is_visible("Yes, log it") { tab.click("Yes, log it") }
}

test "a controller who types only the clock gets the time that they meant, in every form" (
  logged: LoggedDelay,
  nudge: Nudge,
  delay: UsualDelay,
) with scenarios, test_tabs {
  set_time_limit(2m)
  play(() => {
    line = open_railway()
    friday = line.on("2027-02-19")
    scheduled = when("2027-02-20 03:55")
    times = Times { scheduled, actual: scheduled.plus(1m * logged) }
    line.controller.send(Server.log.record(friday.stop("Nairobi"), times))
    tab = line.controller.open_tab("/log/{line.train_id}/{friday.day}")
    correct_clock(tab, "Nairobi", wording.clock(times.actual.plus(1m * nudge).clock))
    save_and_agree(tab, "Save correction")
    expect friday.delay_at("Nairobi") == logged + nudge

    tab.visit("/log/{line.train_id}/2027-02-20")
    tab.click("Enter dates and times for Emali")
    tab.type("Actual time", wording.clock(when("2027-02-21 02:05").plus(1m * delay).clock))
    save_and_agree(tab, "Log arrival")
    tab.type("Arrival at Nairobi", wording.clock(when("2027-02-21 03:55").plus(1m * delay).clock))
    save_and_agree(tab, "Log Nairobi")

    stops = line.on("2027-02-20").run().stops
    expect stops.filter_map(it => it.times?.delay()) == [delay, delay]
  })
}

test "a first entry's day follows both of its times, until the controller sets the day"
    with scenarios, test_tabs {
  play(() => {
    line = open_railway()
    tab = line.controller.open_tab("/log/{line.train_id}/{saturday}")
    tab.click("Enter dates and times for Voi")
    tab.type("Actual time", "21:05")
    expect tab.value("Actual day") == "2027-02-28"
    tab.type("Scheduled time", "21:00")
    expect tab.value("Actual day") == "2027-02-27"
    tab.type("Actual day", "2027-03-01")
    tab.type("Actual time", "01:05")
    expect tab.value("Actual day") == "2027-03-01"
  })
}

test "another controller's correction doesn't move a typed clock to the wrong day"
    with scenarios, test_tabs {
  play(() => {
    line = open_railway()
    line.arrive("Voi", "2027-02-27 23:50")
    tab = controller("halima").open_tab("/log/{line.train_id}/{saturday}")
    correct_clock(tab, "Voi", "23:55")
    line.correct("Voi", "2027-02-28 00:20")
    wait(5s)
    expect (tab.value("Actual day"), tab.value("Actual time")) == ("2027-02-27", "23:55")
    tab.click("Save correction")
    expect line.delay_at("Voi") == 40
    for field in 3..=4 {
      tab.click(css(".field-pairs > :nth-child({field}) button", text: "Keep mine"))
    }

    tab.click("Save correction")
    expect line.delay_at("Voi") == 15
  })
}

test "an early arrival is asked about, and one from before the train left is refused"
    with scenarios, test_tabs {
  play(() => {
    line = open_railway()
    tab = line.controller.open_tab("/log/{line.train_id}/{saturday}")
    tab.type("Arrival at Voi", "21:59")
    tab.click("Log Voi")
    expect line.times_at("Voi") is none
    expect tab.screen().contains("before the train left") and tab.count(css("dialog")) == 0
    tab.type("Arrival at Voi", "22:00")
    tab.click("Log Voi")
    expect tab.is_visible("Was it really 1 h 40 min early?")
    expect tab.screen().contains("It may be a day late.") and line.times_at("Voi") is none
    tab.click("Yes, log it")
    expect line.delay_at("Voi") == -100
  })
}

test "each form asks about an arrival that's over 30 minutes early" with scenarios, test_tabs {
  (clock, delay) = each(("03:25", -30), ("03:24", -31))
  play(() => {
    line = open_railway()
    button = each("Log Nairobi", "Log arrival", "Save correction")
    if button == "Save correction" { line.arrive("Nairobi", "2027-02-28 03:55") }
    tab = line.controller.open_tab("/log/{line.train_id}/{saturday}")
    match button {
      "Log Nairobi" => tab.type("Arrival at Nairobi", clock)
      "Log arrival" => {
        tab.click("Enter dates and times for Nairobi")
        tab.type("Actual time", clock)
      }
      else => correct_clock(tab, "Nairobi", clock)
    }

    tab.click(button)
    if delay == -31 {
      expect line.delay_at("Nairobi") != delay
      tab.click("Yes, log it")
    }

    expect line.delay_at("Nairobi") == delay
  })
}

test "a one-off early run can arrive before the timetable's departure" with scenarios, test_tabs {
  play(() => {
    line = open_railway()
    tab = line.controller.open_tab("/log/{line.train_id}/{saturday}")
    tab.click("Enter dates and times for Voi")
    tab.type("Scheduled time", "21:40")
    tab.type("Actual time", "21:45")
    tab.click("Log arrival")
    expect line.delay_at("Voi") == 5
  })
}
