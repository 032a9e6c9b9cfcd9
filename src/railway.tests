// The railway that the scenes share. A scene starts at noon in Kenya, on Monday 1 March 2027.
import calls { Edit, ExportCall, Seen }
import test_tabs { BrowserTab, css }
import time { Date }
import server/scenarios { TestClient }
import ../share/arrival { Times, TrainStop }
import ../share/rail_time { Day, RailTime, date, hhmm, when }
import ../share/refunds { usual_scale }
import ../share/service { Service }
import ../share/timetable { Timetable, night_train }
import ./checks { Checked }
import ./claims { NewClaim }
import ./log { Run, RunStop }
import ./people { invited }
import ./rates
import ./sales { Loaded }
import ./sales_file { file_of, sample_rows }
import ./settling { Grounds, Offer }
import ./summaries { Summary }
import ./top_ups { TopUp }
import ./trains { Train }
import ./details { Details }

// The day on which most scenes' journeys began.
pub const saturday = Date { year: 2027, month: 2, day: 27 }
pub const tomorrow = Date { year: 2027, month: 3, day: 2 }

pub fn controller(name: Str = "otieno") -> TestClient { invited(name, :controller).0 }
pub fn clerk(name: Str = "wanjiru") -> TestClient { invited(name, :clerk).0 }

// From the start of 2027, 30 minutes earn 25%, an hour 50% and two hours 100%.
pub fn set_usual_rates(staff: TestClient) {
  staff.send(Server.rates.add(usual_scale(), date("2027-01-01")))
}

// Its methods are about the night train that leaves on `day`, and act as the controller.
pub data Railway { controller: TestClient, train_id: Text, day: Day = saturday }

pub fn Railway.on(self, day: Str) -> Railway { Railway { ..self, day: date(day) } }

pub fn open_railway() -> Railway {
  otieno = controller()
  set_usual_rates(otieno)
  train_id = otieno.send(Server.trains.add(night_train()))
  Railway { controller: otieno, train_id }
}

// Saturday's train was on time at Mariakani, 40 minutes late at Voi and 135 at Nairobi.
pub fn logged_railway() -> Railway {
  line = open_railway()
  line.arrive("Mariakani", "2027-02-27 22:25")
  line.arrive("Voi", "2027-02-28 00:20")
  line.arrive("Nairobi", "2027-02-28 06:10")
  line
}

pub fn sold_railway() -> Railway {
  line = logged_railway()
  _ = line.load(sample_rows)
  line
}

pub fn Railway.stop(self, station: Str) -> TrainStop {
  TrainStop { train_id: @train_id, day: @day, station }
}

pub fn Railway.run(self) -> Run { @controller.send(Server.log.run(@train_id, @day)) }

fn Railway.shown(self, station: Str) -> RunStop {
  @run().stops.first_where(stop => stop.station == station) else panic("no such stop")
}

// These two are none until the arrival is logged.
pub fn Railway.times_at(self, station: Str) -> Times? { @shown(station).times }
pub fn Railway.delay_at(self, station: Str) -> Int? { @times_at(station)?.delay() }

pub fn Railway.arrive(self, station: Str, actual: Str) {
  times = Times { scheduled: @shown(station).scheduled, actual: when(actual) }
  @controller.send(Server.log.record(@stop(station), times))
}

pub fn Railway.correct(self, station: Str, actual: Str) {
  logged = @times_at(station) else panic("it isn't logged")
  change = Edit.of(logged, Times { ..logged, actual: when(actual) })
  _ = @controller.send(Server.log.correct(@stop(station), change, "The station's book says so"))
}

pub fn Railway.train(self) -> Train { @controller.send(Server.trains.one(@train_id)) }

// The call that edits the timetable as it's saved now.
pub fn Railway.editing(self, edited: Timetable, from: Day?) -> ExportCall<Service> {
  shown = @train().service.since(tomorrow)
  change = Edit.of(shown, Service { ..shown, initial: edited })
  Server.trains.update(@train_id, tomorrow, change, from)
}

pub fn Railway.retime(self, edited: Timetable, from: Day = tomorrow) {
  _ = @controller.send(@editing(edited, from))
}

pub fn Railway.due_at_voi(self, day: Str) -> RailTime? {
  @on(day).run().stops.first_where(stop => stop.station == "Voi")?.scheduled
}

pub fn Railway.claim_for(self, ticket: Str, station: Str, fare: Int) -> ExportCall<Text> {
  Server.claims.make(NewClaim { ticket, day: @day, train_id: @train_id, station, fare })
}

// The claim is for Saturday's train to Voi, at KSh 700.
pub fn fill_in_claim(tab: BrowserTab, ticket: Str) {
  tab.type("Ticket number", ticket)
  tab.type("Day the train left its first station", "2027-02-27")
  tab.type("Train", "N2 · 22:00 Mombasa to Nairobi")
  tab.type("Where you got off", "Voi")
  tab.type("Fare paid (KSh)", "700")
}

pub fn loading(file: Str) -> ExportCall<Loaded> {
  Server.sales.load(calls.Upload {
    client_file_name: "sales.csv",
    client_content_type: "text/csv",
    bytes: file.bytes,
  })
}

pub fn Railway.load(self, rows: [Text]) -> Loaded { @controller.send(loading(file_of(rows))) }

pub fn choose_file(tab: BrowserTab, name: Str, rows: [Text]) {
  tab.add_file(name, "text/csv", file_of(rows).bytes)
  tab.type(css("input[type=file]"), name)
}

pub fn latest_claim(passenger: TestClient) -> Summary {
  copy passenger.send(Server.claims.mine())[0]
}

// What a clerk can do with a claim.
pub type Decision = settle | reject | top_up

pub fn check_on(staff: TestClient, claim_id: Str) -> Checked {
  staff.send(Server.details.of(claim_id)).sale_check?.finding.checked
    else panic("they aren't staff")
}

pub fn offer_on(staff: TestClient, claim_id: Str) -> Offer {
  shown = staff.send(Server.details.of(claim_id))
  assessment = shown.summary.assessment else panic("it's still waiting")
  Offer {
    claim_id,
    assessment,
    other_claims: shown.other_claims.size,
    checked: check_on(staff, claim_id),
  }
}

// The call that settles a claim as this person sees it now.
pub fn settlement_of(staff: TestClient, claim_id: Str) -> ExportCall<()> {
  Server.settling.settle(Seen.of(offer_on(staff, claim_id)))
}

// The call that rejects a claim as this person sees it now.
pub fn rejection_of(staff: TestClient, claim_id: Str, reason: Str) -> ExportCall<()> {
  Details { summary, run, other_claims, .. } = staff.send(Server.details.of(claim_id))
  grounds = Grounds {
    claim_id,
    times: run.stops.first_where(it => it.station == summary.stop.station)?.times,
    assessment: summary.assessment,
    other_claims: other_claims.size,
    other_open_claims: other_claims.count(it => it.stage is not :rejected | :withdrawn),
    checked: check_on(staff, claim_id),
  }

  Server.settling.reject(Seen.of(grounds), reason)
}

pub fn top_ups_due(staff: TestClient) -> List<TopUp> {
  staff.send(Server.top_ups.list()).map(it => it.top_up)
}

pub fn amounts_paid(reader: TestClient, claim_id: Str) -> List<Int> {
  reader.send(Server.details.of(claim_id)).grants.map(grant => grant.amount)
}

pub fn voi_at(due: Str) -> Timetable {
  var train = night_train()
  train.stops[1].due = hhmm(due)
  train
}

pub fn voi_times(actual: Str) -> Times {
  Times { scheduled: when("2027-02-27 23:40"), actual: when(actual) }
}

// The texts in one column of a screen's table. The first is number 1.
pub fn column(tab: BrowserTab, number: Int) -> List<Text> {
  tab.texts(css("tbody tr > :nth-child({number})")).filter(text => text != "")
}
