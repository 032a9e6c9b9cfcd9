// A timetable that changes under a form that's logging an arrival.
import calls
import test_tabs { css }
import server/scenarios { wait }
import ../share/arrival { Times }
import ../share/rail_time { when }
import ../share/service { Service }
import ../share/wording
import ./account { joined }
import ./log_forms { save_and_agree }
import ./main { play }
import ./railway { Railway, controller, latest_claim, open_railway, saturday, voi_at }

test "an open dialog logs nothing against a replaced time, until it has named the new one"
    with scenarios, test_tabs {
  play(() => {
    (line, amina) = (open_railway(), joined("amina"))
    _ = amina.send(line.claim_for("KR1001", "Voi", 700))
    tab = controller("halima").open_tab("/log/{line.train_id}/{saturday}")
    tab.click("Enter dates and times for Voi")
    tab.type("Actual time", "00:20")
    line.retime(voi_at("00:10"), saturday)
    wait(1m)
    tab.click("Log arrival")
    expect line.times_at("Voi") is none and latest_claim(amina).stage is :waiting_for_time
    expect tab.has_text(css("dialog"), "now due at Voi on Sun 28 Feb, 00:10")
    expect (tab.value("Scheduled time"), tab.value("Actual time")) == ("00:10", "00:20")

    tab.click("Log arrival")
    expect line.times_at("Voi")
      == Times { scheduled: when("2027-02-28 00:10"), actual: when("2027-02-28 00:20") }
    expect latest_claim(amina).assessment?.worth == 0
  })
}

test "the quick form logs nothing if its time is replaced while it's on its way"
    with scenarios, test_tabs {
  play(() => {
    (line, amina) = (open_railway(), joined("amina"))
    _ = amina.send(line.claim_for("KR1001", "Voi", 700))
    tab = controller("halima").open_tab("/log/{line.train_id}/{saturday}")
    tab.type("Arrival at Voi", "00:20")
    tab.set_network(:late_request(5s))
    tab.click("Log Voi")
    line.retime(voi_at("00:10"), saturday)
    wait(10s)
    expect line.times_at("Voi") is none and latest_claim(amina).stage is :waiting_for_time
    expect tab.screen().contains("now due at Voi on Sun 28 Feb, 00:10")
    expect tab.value("Arrival at Voi") == "00:20"

    tab.click("Log Voi")
    expect line.delay_at("Voi") == 10 and latest_claim(amina).assessment?.worth == 0
  })
}

test "a typed scheduled time stands, and so does one whose own stop wasn't moved"
    with scenarios, test_tabs {
  is_typed = each(true, false)
  play(() => {
    (line, amina) = (open_railway(), joined("amina"))
    _ = amina.send(line.claim_for("KR1001", "Voi", 700))
    tab = controller("halima").open_tab("/log/{line.train_id}/{saturday}")
    tab.click("Enter dates and times for Voi")
    tab.type("Actual time", "00:20")
    if is_typed { tab.type("Scheduled time", "23:50") }
    var edited = voi_at(if is_typed { "00:10" } else { "23:40" })
    edited.stops[3].due = rail_time.hhmm("04:30")  // at Nairobi
    line.retime(edited, saturday)
    wait(1m)
    tab.click("Log arrival")
    expect line.delay_at("Voi") == if is_typed { 30 } else { 40 }
    expect latest_claim(amina).assessment?.worth == 175
  })
}

test "the dialog stops at each change, unless the scheduled time in it is the controller's"
    with scenarios, test_tabs {
  (days, clock, stands) = each(
    (List<Text>(), "", ""),
    (["2027-02-28", "2027-02-27"], "", ""),
    (["2027-02-28"], "", "2027-02-28 23:45"),
    ([], "23:45", "2027-02-27 23:45"),
  )
  play(() => {
    line = open_railway()
    tab = controller("halima").open_tab("/log/{line.train_id}/{saturday}")
    tab.click("Enter dates and times for Voi")
    line.send_and_wait(line.editing(voi_at("23:45"), saturday))
    tab.type("Actual time", "00:20")
    for day in days { tab.type("Scheduled day", day) }
    if clock != "" { tab.type("Scheduled time", clock) }
    for due in ["23:50", "00:10"] {
      line.send_and_wait(line.editing(voi_at(due), saturday))
      tab.click("Log arrival")
      if stands != "" {
        expect line.times_at("Voi")?.scheduled == when(stands)
        return
      }

      expect line.times_at("Voi") is none and tab.has_text(css("dialog"), due)
    }

    tab.click("Log arrival")
    expect line.delay_at("Voi") == 10
  })
}

type Form = quick | dialog | dialog_with_typed_time
type Lands = before_typing | before_pressing | during_question | during_request
type Shift = Int where -60 <= it <= 60

// The train is seven hours late or so, which brings a question before it's logged.
test "an arrival is logged against the time that was typed, or else the timetable's latest" (
  form: Form,
  lands: Lands,
  moved: Shift,
  typed: Shift,
) with scenarios, test_tabs {
  set_time_limit(2m)
  first = when("2027-02-27 23:40")
  (latest, own) = (first.plus(1m * moved), first.plus(1m * typed))
  play(() => {
    line = open_railway()
    retiming = line.editing(voi_at(wording.clock(latest.clock)), saturday)
    tab = controller("halima").open_tab("/log/{line.train_id}/{saturday}")
    button = if form is :quick { "Log Voi" } else { "Log arrival" }
    if form is not :quick { tab.click("Enter dates and times for Voi") }
    if lands is :before_typing { line.send_and_wait(retiming) }
    tab.type(if form is :quick { "Arrival at Voi" } else { "Actual time" }, "07:00")
    if form is :dialog_with_typed_time {
      tab.type("Scheduled day", "{own.day}")
      tab.type("Scheduled time", wording.clock(own.clock))
    }

    if lands is :before_pressing { line.send_and_wait(retiming) }
    tab.click(button)
    if lands is :during_question { line.send_and_wait(retiming) }
    if lands is :during_request { tab.set_network(:late_request(5s)) }
    if tab.is_visible("Yes, log it") { tab.click("Yes, log it") }
    if lands is :during_request { line.send_and_wait(retiming) }

    // The quick form shows a change as soon as it comes, and the dialog only until it's typed in.
    was_shown = lands is :before_typing or (form is :quick and lands is :before_pressing)
    if moved != 0 and form is not :dialog_with_typed_time and not was_shown {
      expect line.times_at("Voi") is none
      expect tab.screen().contains("now due at Voi on {wording.day_and_clock(latest)}")
      save_and_agree(tab, button)
    }

    scheduled = if form is :dialog_with_typed_time { own } else { latest }
    expect line.times_at("Voi") == Times { scheduled, actual: when("2027-02-28 07:00") }
  })
}

fn Railway.send_and_wait(self, retiming: calls.ExportCall<Service>) {
  _ = @controller.send(retiming)
  wait(10s)
}
