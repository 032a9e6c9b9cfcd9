import calls { Edit, Seen }
import server/access_test { Customer }
import server/scenarios { Reply, TestClient, anonymous }
import server/two_worlds
import ../share/arrival { TrainStop }
import ../share/rail_time { date }
import ../share/refunds { scale_of, usual_scale }
import ../share/service { Service }
import ../share/timetable { Timetable, night_train }
import ./account { joined, signed_in }
import ./assessment { Assessment }
import ./log
import ./main { play }
import ./people { invited, named }
import ./railway { Railway, loading, open_railway, saturday, settlement_of, voi_times }
import ./rates
import ./sales_file { file_of, sample_rows }
import ./settling { Grounds, Offer }
import ./top_ups
import ./trains { Train }
import ./details
import ./claims
import ./sales
import ./together

// This fails if a user can see or change what's another's, or use what's only for staff. It finds
// each export by itself. What the app is meant to share is listed here.
test "each route keeps users apart" with scenarios {
  set_time_limit(5m)
  access_test.run(play, set_up_users, [
    :shared("/_calls/account/join"),
    :shared("/_calls/reset/*"),
    :shared(railway_reads),
    :shared_input("POST /_calls/claims/make", "train_id"),  // Anyone can have been on any train.
  ])
}

// The test above lets a `:shared` route send anything. This one plays a scene twice, changing only
// a secret, and fails if any route then sends an outsider something different. Copy it for each
// thing that your app hides, such as a private title or a bid.
test "a passenger can't tell what anyone else's email address is" with scenarios {
  set_time_limit(5m)
  two_worlds.run(play, worlds => {
    (line, admin, (bo, _)) = (late_railway(), signed_in("admin"), invited("bo"))
    _ = worlds.secretly_either(
      owner: admin,
      outsiders: [bo, anonymous()],
      () => admin.post_call(Server.people.invite("Ann", "ann@example.com", :passenger)),
      () => admin.post_call(Server.people.invite("Ann", "amy@example.com", :passenger)),
    )
    pry(bo, line, bo.send(line.claim_for("KR1001", "Voi", 700)))
  })
}

test "a passenger can't tell that another has made a claim, even for their ticket" with scenarios {
  set_time_limit(5m)
  is_logged = each(false, true)
  two_worlds.run(play, worlds => {
    (line, amina, baraka) = (open_railway(), joined("amina"), joined("baraka"))
    if is_logged { line.arrive("Voi", late_at_voi) }
    hers = worlds.secretly(
      owner: amina,
      outsiders: [baraka, anonymous()],
      () => amina.post_call(line.claim_for("KR1001", "Voi", 700)),
    )
    _ = baraka.send(line.claim_for("KR1001", "Voi", 700))
    pry(baraka, line, hers.text_at(""))
  })
}

test "a passenger can't tell who their ticket was settled for, or for how much" with scenarios {
  set_time_limit(5m)
  two_worlds.run(play, worlds => {
    (line, admin, baraka) = (late_railway(), signed_in("admin"), joined("baraka"))
    _ = baraka.send(line.claim_for("KR1001", "Voi", 700))
    hers = joined("amina").send(line.claim_for("KR1001", "Voi", 700))
    his = joined("mal").send(line.claim_for("KR1001", "Voi", 900))
    (for_her, for_him) = (settlement_of(admin, hers), settlement_of(admin, his))
    _ = worlds.secretly_either(
      owner: admin,
      outsiders: [baraka, anonymous()],
      () => admin.post_call(for_her),
      () => admin.post_call(for_him),
    )
    pry(baraka, line, hers)
  })
}

test "a passenger can't tell what a corrected time was, or why it was corrected" with scenarios {
  set_time_limit(5m)
  two_worlds.run(play, worlds => {
    (line, amina) = (open_railway(), joined("amina"))
    id = amina.send(line.claim_for("KR1001", "Voi", 700))
    _ = worlds.secretly_either(
      owner: line.controller,
      outsiders: [amina, anonymous()],
      () => log_and_correct(line, "2027-02-28 00:15", "Misheard"),
      () => log_and_correct(line, "2027-02-28 02:00", "Baraka complained"),
    )
    pry(amina, line, id)
  })
}

// In the other world there are no sales. Her claims are contradicted, unsold, matching and settled.
test "a passenger can't tell anything from the sales, or whether there are any" with scenarios {
  set_time_limit(5m)
  two_worlds.run(play, worlds => {
    (line, admin, amina) = (late_railway(), signed_in("admin"), named("Amina Hassan"))
    settled = amina.send(line.claim_for("KR1004", "Voi", 900))
    admin.send(settlement_of(admin, settled))
    line.correct("Voi", "2027-02-28 02:00")
    _ = worlds.secretly(
      owner: line.controller,
      outsiders: [amina, anonymous()],
      () => line.controller.post_call(loading(file_of(sample_rows))),
    )
    _ = amina.post_call(Server.details.of(settled))
    for (ticket, fare) in [("KR1001", 701), ("KR1005", 700), ("KR9999", 100_000), ("KR1001", 700)] {
      id = amina.send(line.claim_for(ticket, "Voi", fare))
      _ = [amina.post_call(Server.details.of(id)), amina.post_call(Server.claims.mine())]
      amina.send(Server.claims.withdraw(id))
    }

    pry(amina, line, settled)
  })
}

const late_at_voi = "2027-02-28 01:05"

fn late_railway() -> Railway {
  line = open_railway()
  line.arrive("Voi", late_at_voi)
  line
}

fn log_and_correct(line: Railway, mistaken: Str, reason: Str) -> Reply {
  line.arrive("Voi", mistaken)
  change = Edit.of(voi_times(mistaken), voi_times(late_at_voi))
  line.controller.post_call(Server.log.correct(line.stop("Voi"), change, reason))
}

// two_worlds can't make up these calls, since several of their arguments have to agree. It compares
// their replies in both worlds.
fn pry(passenger: TestClient, line: Railway, claim_id: Str) {
  (id, train, times) = (line.train_id, night_train(), voi_times(late_at_voi))
  (saved, renumbered) = (Service { initial: train }, Timetable { ..train, number: "X9" })
  renumbering = Edit.of(saved, Service { initial: renumbered })
  later = Edit.of(times, voi_times("2027-02-28 03:00"))
  assessment = Assessment { times, percent: 50, worth: 350 }
  offer = Offer { claim_id, assessment, other_claims: 1 }
  grounds = Grounds { claim_id, times, assessment, other_claims: 1, other_open_claims: 1 }
  for (outsider, refusal) in [(copy passenger, 403), (anonymous(), 401)] {
    _ = outsider.post_call(Server.log.run(id, saturday))
    replies = [
      outsider.post_call(Server.log.corrections(id, saturday)),
      outsider.post_call(Server.top_ups.count_on_run(id, saturday)),
      outsider.post_call(Server.log.record(line.stop("Emali"), times)),
      outsider.post_call(Server.log.correct(line.stop("Voi"), later, "I say so")),
      outsider.post_call(Server.settling.settle(Seen.of(offer))),
      outsider.post_call(Server.settling.reject(Seen.of(grounds), "No")),
      outsider.post_call(Server.sales.of_ticket("KR1001")),
      outsider.post_call(Server.sales.on_day(saturday)),
      outsider.post_call(loading(file_of(sample_rows))),
      outsider.post_call(Server.together.on_run(id, saturday)),
      outsider.post_call(Server.together.settle(Seen.of([offer]))),
      outsider.post_call(Server.trains.add(renumbered)),
      outsider.post_call(Server.trains.update(id, saturday, renumbering, none)),
      outsider.post_call(Server.trains.remove(Seen.of(Train { id, service: saved }))),
    ]
    expect replies.all(reply => reply.status() == refusal)
  }
}

// Everyone who is signed in may read the timetables, the log and the rates.
const railway_reads = """
  /_calls/rates/list /_calls/trains/list /_calls/trains/one /_calls/log/runs_on /_calls/log/run
  """

// Each role is refused every route but its own, so one that's added later is refused too.
const for_passengers: Text = "{railway_reads} /_calls/claims/* /_calls/details/of /_calls/account/* /_calls/reset/* /_calls/session /_calls/sign_out"

const for_staff: Text = """
  {for_passengers} /_calls/log/corrections /_calls/desk/* /_calls/payments/*
  /_calls/top_ups/count /_calls/top_ups/count_on_run /_calls/top_ups/list
  /_calls/sales/on_day /_calls/sales/of_ticket /_calls/together/list /_calls/together/on_run
  """

const for_clerks: Text =
  "{for_staff} /_calls/settling/* /_calls/together/settle /_calls/top_ups/pay"

const for_controllers: Text =
  "{for_staff} /_calls/log/* /_calls/rates/* /_calls/trains/* /_calls/sales/load"

fn all_but(routes: Str) -> Text { "/_calls/* except {routes}" }

// This is called for each of two users, on one server. If the test can't make an export work, it
// prints a line to add here, and a release waits for that.
fn set_up_users(name: Str) -> Customer {
  (user, signed_out, admin) = (joined(name), joined("old-{name}"), signed_in("admin"))
  expect signed_out.post("/_calls/sign_out", "").status() == 204
  ((clerk, _), (leaver, leaver_id)) =
    (invited("clerk-{name}", :clerk), invited("left-{name}", :clerk))
  (controller, _) = invited("controller-{name}", :controller)
  line = set_up_railway(admin, name)
  _ = user.send(line.claim_for("{name}1", "Voi", 700))
  admin.send(settlement_of(admin, user.send(line.claim_for("{name}2", "Voi", 700))))
  line.correct("Voi", "2027-02-28 02:00")
  Customer {
    people: [user],
    staff: [copy admin, copy clerk, copy controller],  // They may see every user's data.
    staff_only: [all_but(for_passengers)],
    refused: [
      (signed_out, "/_calls/account/me"),
      (clerk, all_but(for_clerks)),
      (controller, all_but(for_controllers)),
    ],
    leavers: [(leaver, admin.new_call(Server.people.set_disabled(leaver_id, true)))],
  }
}

// The test copies these requests, which it couldn't make up by itself.
fn set_up_railway(admin: TestClient, name: Str) -> Railway {
  (first_day, number) = if name == access_test.names[0] {
    (date("2027-01-01"), "N2")
  } else {
    (date("2027-01-02"), "N4")
  }

  admin.send(Server.rates.add(scale_of([(10, 10), (20, 20)]), first_day))
  _ = admin.send(
    Server.rates.update(first_day, Edit.of(scale_of([(10, 10), (20, 20)]), usual_scale()))
  )
  train = Timetable { ..night_train(), number }
  train_id = admin.send(Server.trains.add(train))
  line = Railway { controller: admin, train_id }
  line.retime(Timetable { ..train, name: "Mail", origin: "Miritini" })

  stop = TrainStop { train_id, day: saturday, station: "Voi" }
  (logged, corrected) = (voi_times("2027-02-28 00:15"), voi_times("2027-02-28 01:05"))
  admin.send(Server.log.record(stop, logged))
  _ = admin.send(Server.log.correct(stop, Edit.of(logged, corrected), "Misheard"))
  _ = line.load([1, 2].map(it => "{name}{it},{number},{saturday},Voi,700,Bought by {name}"))
  line
}
