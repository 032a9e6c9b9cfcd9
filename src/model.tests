// Plays random claims, times, rates, sales and decisions on the real server, and on a plain model
// of the brief. The model shares no code with the server.
import calls { Edit, ExportCall, Seen }
import random
import time { Date }
import extra/data_table { Query }
import server/scenarios { TestClient, kill, start }
import ../share/arrival { Times, TrainStop }
import ../share/rail_time { RailTime, hhmm }
import ../share/refunds { Scale, scale_of, usual_scale }
import ../share/stages { Pile, Stage }
import ../share/timetable { Stop, Timetable, night_train }
import ./checks { Check, Checked }
import ./claims { NewClaim }
import ./desk { DeskRow }
import ./details
import ./log
import ./main { play }
import ./payments
import ./people { named }
import ./railway { Railway, controller, loading, rejection_of, settlement_of, top_ups_due }
import ./rates { Rates }
import ./sales { Loaded }
import ./sales_file { file_of }
import ./summaries { Summary }
import ./together
import ./top_ups { TopUp }
import ./trains

// ## The model

type Choice = Int where 0 <= it <= 1
type Third = Int where 0 <= it <= 2
type TicketNumber = Int where 0 <= it <= 11
type Delay = Int where 0 <= it <= 5

// Day 0 is Friday 26 February, and times are in minutes since it began.
data Place { train: Choice, day: Choice, stop: Choice }

const stations: [Str; 2] = ["Voi", "Nairobi"]
const fares = [705, 1_500]
const due_after_day_begins = [23 * 60 + 40, 27 * 60 + 55]
const delays = [-5, 29, 30, 60, 119, 120]

// A scheduled time may be this far from the first timetable's. The last takes Voi past midnight.
const retimings = [0, -30, 30]

data Paid { amount: Int, delay: Int, percent: Int }

data ModelClaim {
  id: Text = "",
  passenger: Int,
  ticket: Int,
  place: Place,
  ended: Stage? = none,  // if it was rejected or withdrawn
  paid: List<Paid> = [],
}

fn ModelClaim.granted(self) -> Int? {
  if @paid.is_empty() { none } else { @paid.sum(it => it.amount) }
}

// `holder` is the passenger whose name it has.
data ModelSale { place: Place, fare: Int, holder: Int }

data Model {
  claims: List<ModelClaim> = [],
  times: Map<Place, (Int, Int)> = Map(),      // scheduled, and then actual
  scales: Map<Int, Int> = Map(),              // by first day
  moved: Map<(Int, Int), Int> = Map(),        // how far each train's times have been moved, by day
  sales: Map<Int, (ModelSale, Int)> = Map(),  // each ticket's latest, and how many it has had
}

fn Model.due(self, place: Place) -> Int {
  planned = due_after_day_begins[place.stop] + (@moved.get((place.train, place.day)) else 0)
  @times.get(place)?.0 else (place.day * 1_440 + planned)
}

table percent_in(scale: Int, delay: Int) -> Int {
  0 | 30..=59     => 25
  0 | 60..=119    => 50
  0 | 120..=1_000 => 100
  1 | 20..=89     => 10
  1 | 90..=1_000  => 75
  _ | _           => 0
}

// What a first settlement would be now.
fn Model.worth(self, made: ModelClaim) -> Paid? {
  (scheduled, actual) = try @times.get(made.place)
  for first_day in reverse 0..=made.place.day {
    scale = @scales.get(first_day) else continue
    percent = percent_in(scale, actual - scheduled)
    amount = (fares[made.place.stop] * percent).ceil_div(100)
    return Paid { amount, delay: actual - scheduled, percent }
  }

  none
}

fn Model.is_settled(self, ticket: Int) -> Bool {
  @claims.any(it => it.ticket == ticket and it.granted() is not none)
}

fn Model.is_open(self, made: ModelClaim) -> Bool {
  made.ended is none and not @is_settled(made.ticket)
}

const the_clerk = 2

fn Model.may_decide(self, made: ModelClaim) -> Bool {
  made.passenger != the_clerk
    and not @claims.any(
      it => it.passenger == the_clerk and it.ticket == made.ticket and @is_open(it)
    )
}

fn is_same_run(first: Place, second: Place) -> Bool {
  first.train == second.train and first.day == second.day
}

fn Model.check(self, made: ModelClaim) -> Check {
  (sale, _) = @sales.get(made.ticket) else {
    is_on_sale = @sales.any((_, it) => is_same_run(it.0.place, made.place))
    return if is_on_sale { :contradicted } else { :unchecked }
  }

  fare = fares[made.place.stop]
  if not is_same_run(sale.place, made.place) or sale.fare < fare { return :contradicted }
  is_match =
    sale.fare == fare and made.place.stop <= sale.place.stop and sale.holder == made.passenger
  if is_match { :matches } else { :by_hand }
}

fn Model.goes_together(self, made: ModelClaim) -> Bool {
  @stage(made) is :ready
    and @check(made) is :matches
    and @worth(made)?.amount != 0
    and made.passenger != the_clerk
    and @claims.count(it => it.ticket == made.ticket) == 1
}

// What a passenger is told.
fn Model.stage(self, made: ModelClaim) -> Stage {
  if made.ended is some(stage) { return stage }
  if made.granted() is some(granted) {
    return if (@worth(made)?.amount else 0) > granted { :owed_more } else { :settled }
  }

  if @is_settled(made.ticket) { return :duplicate }
  if not @times.has(made.place) { return :waiting_for_time }
  if @worth(made) is none { :waiting_for_rates } else { :ready }
}

fn Model.staff_stage(self, made: ModelClaim) -> Stage {
  match (@stage(made), @check(made)) {
    (:ready, :contradicted) => :on_hold
    (:owed_more, :contradicted) => :top_up_on_hold
    (stage, _) => stage
  }
}

fn Model.at_stages(self, stages: [Stage]) -> List<ModelClaim> {
  @claims.filter(it => stages.has(@staff_stage(it)))
}

fn Model.top_up(self, made: ModelClaim) -> TopUp {
  checked = Checked { check: @check(made), sale_version: @sales.get(made.ticket)?.1 else 0 }
  TopUp {
    claim_id: made.id,
    granted: made.granted() else 0,
    worth: @worth(made)?.amount else 0,
    checked,
  }
}

fn Model.pay(edit self, index: Int) {
  worth = @worth(@claims[index]) else panic("only a claim with an amount is paid")
  amount = worth.amount - (@claims[index].granted() else 0)
  @claims[index].paid.push(Paid { ..worth, amount })
}

// ## The same steps on both

type Decision = settle | reject | withdraw | top_up

// How a sale differs from the claim that it's made to fit.
type Slip = exact | train | day | stop | cheaper | dearer | holder

type Step =
  | make_claim(passenger: Third, ticket: TicketNumber, spelling: Third, place: Place)
  | claim_afresh(passenger: Third, place: Place)  // for a ticket that nobody has claimed
  | set_times(place: Place, retiming: Third, delay: Delay)
  | retime(train: Choice, first_day: Third, retiming: Third)
  | set_rates(first_day: Third, scale: Choice?)
  | decide(pick: u8, decision: Decision)
  | sell(pick: u8, slip: Slip)
  | settle_together(place: Place)
  | top_up_all
  | restart

data World {
  controller: TestClient,
  clerk: TestClient,
  passengers: List<TestClient>,  // The last is the clerk, who travels too.
  train_ids: List<Text>,
}

fn date_of(day: Int) -> Date { Date { year: 2027, month: 2, day: 26 + day } }

fn time_of(minutes: Int) -> RailTime {
  clock = hhmm("{(minutes / 60 % 24).zero_pad(2)}:{(minutes % 60).zero_pad(2)}")
  RailTime { day: date_of(minutes / 1_440), clock }
}

fn times_of(minutes: (Int, Int)) -> Times {
  Times { scheduled: time_of(minutes.0), actual: time_of(minutes.1) }
}

fn real_scale(scale: Int) -> Scale {
  if scale == 0 { usual_scale() } else { scale_of([(90, 75), (20, 10)]) }
}

fn World.stop(self, place: Place) -> TrainStop {
  TrainStop {
    train_id: @train_ids[place.train],
    day: date_of(place.day),
    station: stations[place.stop],
  }
}

fn take_step(edit model: Model, world: World, step: Step) {
  match step {
    :make_claim(passenger, ticket, spelling, place) =>
      make_claim(edit model, world, ModelClaim { passenger, ticket, place }, spelling)
    :claim_afresh(passenger, place) => make_claim(
      edit model,
      world,
      ModelClaim { passenger, ticket: 100 + model.claims.size, place },
      0,
    )
    :set_times(place, retiming, delay) => {
      due = place.day * 1_440 + due_after_day_begins[place.stop]
      set_times(edit model, world, place, (due + retimings[retiming], due + delays[delay]))
    }
    :retime(train, first_day, retiming) =>
      retime(edit model, world, train, first_day, retimings[retiming])
    :set_rates(first_day, scale) => set_rates(edit model, world.controller, first_day, scale)
    :decide(pick, decision) => if not model.claims.is_empty() {
      decide(edit model, world, model.claims.size - 1 - Int(pick) % model.claims.size, decision)
    }
    :sell(pick, slip) => if not model.claims.is_empty() {
      sell(edit model, world, model.claims.size - 1 - Int(pick) % model.claims.size, slip)
    }
    :settle_together(place) => settle_together(edit model, world, place)
    :top_up_all => {
      due = world.clerk.send(Server.top_ups.list()).filter(it => it.held_for.is_empty())
      world.clerk.send(Server.top_ups.pay(Seen.of(due.map(it => it.top_up))))
      for i, made in copy model.claims {
        if model.stage(made) is :owed_more and model.check(made) is not :contradicted {
          model.pay(i)
        }
      }
    }
    :restart => {
      kill()
      start([])
    }
  }
}

fn make_claim(edit model: Model, world: World, made: ModelClaim, spelling: Third) {
  is_repeat = model.claims.any(
    it => it.ticket == made.ticket and it.passenger == made.passenger and it.ended is none
  )
  prefixes: [Str; 3] = ["KR100", "kr-100", " Kr 1/00 "]
  TrainStop { train_id, day, station } = world.stop(made.place)
  (ticket, fare) = ("{prefixes[spelling]}{made.ticket}", fares[made.place.stop])
  claiming = Server.claims.make(NewClaim { ticket, day, train_id, station, fare })
  is_full = model.claims.count(it => it.passenger == made.passenger and model.is_open(it)) >= 200
  if is_repeat or is_full or model.is_settled(made.ticket) {
    expect world.passengers[made.passenger].send(claiming) fails e and e.kind is :invalid
  } else {
    model.claims.push(ModelClaim { ..made, id: world.passengers[made.passenger].send(claiming) })
  }
}

fn set_times(edit model: Model, world: World, place: Place, minutes: (Int, Int)) {
  (stop, times) = (world.stop(place), times_of(minutes))
  if model.times.get(place) is some(logged) {
    correcting = Server.log.correct(stop, Edit.of(times_of(logged), times), "Misheard")
    if logged == minutes {
      expect world.controller.send(correcting) fails e and e.message.contains("already has")
    } else {
      _ = world.controller.send(correcting)
    }
  } else {
    // Only a time that the controller typed may differ from that day's timetable.
    is_typed = minutes.0 != model.due(place)
    if is_typed {
      expect world.controller.send(Server.log.record(stop, times)) fails e and e.code == "retimed"
    }

    world.controller.send(Server.log.record(stop, times, is_typed))
  }

  model.times[place] = minutes
}

fn retime(edit model: Model, world: World, train: Int, first_day: Int, minutes: Int) {
  line = Railway { controller: world.controller, train_id: world.train_ids[train] }
  var edited = line.run().timetable
  edited.stops = List.filled_by(2, row => Stop {
    row,
    station: stations[row],
    due: time_of(due_after_day_begins[row] + minutes).clock,
  })

  line.retime(edited, date_of(first_day))
  for day in first_day..2 { model.moved[(train, day)] = minutes }
}

fn set_rates(edit model: Model, staff: TestClient, day: Int, wanted: Choice?) {
  first_day = date_of(day)
  match (model.scales.swap_remove(day), wanted) {
    (none, none) => return
    (none, some(scale)) => staff.send(Server.rates.add(real_scale(scale), first_day))
    (some(was), none) =>
      staff.send(Server.rates.remove(Seen.of(Rates { first_day, scale: real_scale(was) })))
    (some(was), some(scale)) =>
      _ = staff.send(Server.rates.update(first_day, Edit.of(real_scale(was), real_scale(scale))))
  }

  if wanted is some(scale) { model.scales[day] = scale }
}

const sold_names: [Str; 3] = ["HASSAN Amina Z.", "Mwangi-Baraka", "wanjiru kamau"]

fn sell(edit model: Model, world: World, index: Int, slip: Slip) {
  ModelClaim { ticket, place, passenger, .. } = copy model.claims[index]
  var sale = ModelSale { place, fare: fares[place.stop], holder: passenger }
  match slip {
    :exact => {}
    :train => sale.place.train = 1 - place.train
    :day => sale.place.day = 1 - place.day
    :stop => sale.place.stop = 1 - place.stop
    :cheaper => sale.fare -= 1
    :dearer => sale.fare += 1
    :holder => sale.holder = (passenger + 1) % 3
  }

  stop = world.stop(sale.place)
  row: Text = "kr-100{ticket},n{2 + 2 * sale.place.train},{stop.day},{stop.station},{sale.fare},{sold_names[sale.holder]}"
  counts = world.controller.send(loading(file_of([row])))
  was = copy model.sales.get(ticket)
  if was?.0 == sale {
    expect counts == Loaded { unchanged: 1 }
  } else {
    expect counts == if was is none { Loaded { new: 1 } } else { Loaded { changed: 1 } }
    model.sales[ticket] = (sale, (was?.1 else 0) + 1)
  }
}

// The model settles each of them alone.
fn settle_together(edit model: Model, world: World, place: Place) {
  stop = world.stop(place)
  offered = world.clerk.send(Server.together.on_run(stop.train_id, stop.day))
  world.clerk.send(Server.together.settle(Seen.of(offered.map(it => it.offer))))
  for i, made in copy model.claims {
    if is_same_run(made.place, place) and model.goes_together(made) { model.pay(i) }
  }
}

fn decide(edit model: Model, world: World, index: Int, decision: Decision) {
  made = copy model.claims[index]
  if decision is :settle and model.worth(made) is none { return }  // There's no offer to send.
  call: ExportCall<()> = match decision {
    :settle => settlement_of(world.clerk, made.id)
    :reject => rejection_of(world.clerk, made.id, "No")
    :withdraw => Server.claims.withdraw(made.id)
    :top_up => Server.top_ups.pay(Seen.of([model.top_up(made)]))
  }

  person = if decision is :withdraw { world.passengers[made.passenger] } else { world.clerk }
  is_due = if decision is :top_up { model.stage(made) is :owed_more } else { model.is_open(made) }
  if decision is not :withdraw and not model.may_decide(made) {
    expect person.send(call) fails e and e.kind is :forbidden
    return
  }

  is_held = decision is :settle | :top_up and model.check(made) is :contradicted
  if not is_due or is_held {
    expect person.send(call) fails e and e.kind is :invalid
    return
  }

  person.send(call)
  match decision {
    :settle | :top_up => model.pay(index)
    :reject => model.claims[index].ended = :rejected
    :withdraw => model.claims[index].ended = :withdrawn
  }
}

// ## Comparing them

data Shown { id: Text, stage: Stage, worth: Int?, granted: Int? }

fn shown(summary: Summary) -> Shown {
  worth = summary.assessment.map(it => Int(it.worth))
  Shown { id: summary.id, stage: summary.stage, worth, granted: summary.granted }
}

fn Model.shown(self, claims_made: [ModelClaim], is_staff: Bool = true) -> List<Shown> {
  claims_made.map(it => {
    stage = if is_staff { @staff_stage(it) } else { @stage(it) }
    Shown { id: it.id, stage, worth: @worth(it)?.amount, granted: it.granted() }
  })
}

fn compare_owed_more(model: Model, world: World) {
  owed = model.at_stages([:owed_more, :top_up_on_hold])
  expect top_ups_due(world.clerk).sorted_by(it => it.claim_id[..])
    == owed.map(it => model.top_up(it))
  expect world.clerk.send(Server.top_ups.count()) == model.at_stages([:owed_more]).size
}

fn World.rows(self, pile: Pile) -> List<DeskRow> {
  first = @clerk.send(Server.desk.list(pile, Query { page_size: 100 }))
  var rows = copy first.rows
  for page in 2..=first.total.ceil_div(100) {
    rows += @clerk.send(Server.desk.list(pile, Query { page, page_size: 100 })).rows
  }

  rows
}

fn World.pile(self, pile: Pile) -> List<Shown> { @rows(pile).map(it => shown(it.summary)) }

fn compare_desk(model: Model, world: World) {
  (ready, held) = (model.at_stages([:ready]), model.at_stages([:on_hold]))
  waiting = model.at_stages([:waiting_for_time, :waiting_for_rates])
  expect world.pile(:ready) == model.shown(ready)
  expect world.pile(:on_hold) == model.shown(held)
  expect world.pile(:waiting) == model.shown(waiting)
  everything = world.rows(:everything)
  expect everything.map(it => shown(it.summary)) == model.shown(model.claims.reversed())
  expect everything.map(it => it.summary.may_decide)
    == model.claims.reversed().map(it => model.may_decide(it))
  expect everything.map(it => it.check) == model.claims.reversed().map(it => model.check(it))
  workload = world.clerk.send(Server.desk.workload())
  expect (workload.ready, workload.on_hold, workload.waiting)
    == (ready.size, held.size, waiting.size)
}

fn compare_together(model: Model, world: World) {
  batches = world.clerk.send(Server.together.list())
  for place in places {
    stop = world.stop(place)
    own = model.claims.filter(it => is_same_run(it.place, place) and model.goes_together(it))
    listed = batches.filter(it => it.train_id == stop.train_id and it.day == stop.day)
    expect listed.size == min(own.size, 1) and listed.sum(it => it.claims) == own.size
    expect listed.sum(it => it.total) == own.sum(it => model.worth(it)?.amount else 0)
  }
}

fn compare_due_times(model: Model, world: World) {
  for place in places {
    stop = world.stop(place)
    run = world.controller.send(Server.log.run(stop.train_id, stop.day))
    expect run.stops.first_where(it => it.station == stop.station)?.scheduled
      == time_of(model.due(place))
  }
}

fn compare_log_alerts(model: Model, world: World) {
  awaited = world.controller.send(Server.desk.awaited_arrivals())
  for place in places {
    stop = world.stop(place)
    expect awaited.filter(it => it.stop == stop).sum(it => it.claims)
      == model.at_stages([:waiting_for_time]).count(it => it.place == place)
    expect world.controller.send(Server.top_ups.count_on_run(stop.train_id, stop.day))
      == model.at_stages([:owed_more]).count(it => Place { ..it.place, stop: place.stop } == place)
  }
}

fn compare_money(model: Model, world: World) {
  for number, passenger in world.passengers {
    own = model.claims.filter(it => it.passenger == number).reversed()
    expect passenger.send(Server.claims.mine()).map(shown)
      == model.shown(own, is_staff: number == the_clerk)
    for made in own {
      grants = passenger.send(Server.details.of(made.id)).grants
      expect grants.map(it => Paid { amount: it.amount, delay: it.delay, percent: it.percent })
        == made.paid
    }
  }

  rows = world.clerk.send(Server.payments.on_day(none)).rows
  for made in model.claims {
    expect rows.filter(it => it.summary.id == made.id).map(it => it.amount)
      == made.paid.map(it => it.amount).filter(amount => amount > 0)
  }
}

const places: List<Place> =
  List.filled_by(8, i => Place { train: i / 4, day: i / 2 % 2, stop: i % 2 })

// So that even a short run is telling, each starts with a claim at every place. Six are settled,
// and the other two are waiting. One ticket of each kind has a second claim.
fn opening() -> List<Step> {
  var steps: List<Step> = [:set_rates(0, 0), :make_claim(1, 0, 1, places[1])]
  for i, place in places {
    steps.push(:make_claim(0, i, 0, place))
    if i >= 6 { continue }
    steps.push(:set_times(place, 0, 1 + i % 3))
    steps.push(:decide(0, :settle))
  }

  steps + [Step.make_claim(1, 7, 2, places[0])]
}

fn play_on_both(steps: [Step]) {
  play(() => {
    (otieno, wanjiru) = (controller(), named("Wanjiru Kamau", :admin))
    world = World {
      controller: otieno,
      clerk: wanjiru,
      passengers: [named("Amina Hassan"), named("Baraka Mwangi"), wanjiru],
      train_ids: ["N2", "N4"].map(number => {
        otieno.send(Server.trains.add(Timetable { ..night_train(), number }))
      }),
    }

    var model = Model {}
    for step in opening() { take_step(edit model, world, step) }
    for step in steps {
      take_step(edit model, world, step)
      compare_owed_more(model, world)
      compare_desk(model, world)
      if not model.sales.is_empty() { compare_together(model, world) }
      if step is :retime(_, _, _) { compare_due_times(model, world) }
    }

    compare_due_times(model, world)
    compare_log_alerts(model, world)
    compare_money(model, world)
  })
}

test "the server grants and lists what a plain model does" (steps: List<Step>) with scenarios {
  set_time_limit(5m)
  play_on_both(steps)
}

// Generated lists are short, so they seldom take one claim through many changes.
test "the server still agrees with the model after a long day" (seed: u8) with scenarios {
  set_time_limit(5m)
  var dice = random.new(seed), steps = List<Step>()
  for _ in 0..150 {
    place = places[dice.below(8)]
    steps.push(match dice.below(21) {
      0..=3 => :make_claim(dice.below(3), 5 + dice.below(7), dice.below(3), place)
      4..=8 => :set_times(place, dice.below(3), dice.below(6))
      9..=11 => :set_rates(dice.below(3), Choice.of(dice.below(3)))
      12 => :top_up_all
      13 => :retime(dice.below(2), dice.below(3), dice.below(3))
      else => :decide(u8(dice.below(12)), Decision.all[dice.below(4)])
    })
  }

  play_on_both(steps)
}

// Most of the new claims here are sold just as they're claimed, so that some are settled together.
test "the server agrees with the model on a day of sales" (seed: u8) with scenarios {
  set_time_limit(5m)
  var dice = random.new(seed), steps = List<Step>()
  for _ in 0..16 {
    place = places[dice.below(8)]
    steps.push(:claim_afresh(dice.below(3), place))
    steps.push(:sell(0, if dice.below(3) > 0 { :exact } else { Slip.all[dice.below(7)] }))
    steps.push(match dice.below(6) {
      0 => :sell(u8(dice.below(16)), Slip.all[dice.below(7)])
      1 => :top_up_all
      2 | 3 => :set_times(place, 0, dice.below(6))
      else => :decide(u8(dice.below(16)), Decision.all[dice.below(4)])
    })

    if dice.below(2) == 0 { steps.push(:settle_together(place)) }
  }

  play_on_both(steps)
}
