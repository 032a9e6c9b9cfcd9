import calls { Edit }
import server/access_test { Customer }
import server/scenarios { TestClient, anonymous }
import server/two_worlds
import ../share/rail_time { date }
import ../share/refunds { scale_of, usual_scale }
import ../share/timetable { Timetable, night_train }
import ./account { joined, signed_in }
import ./main { play }
import ./people { invited }
import ./rates
import ./trains

// This fails if a user can see or change what's another's, or use what's only for staff. It finds
// each export by itself. What the app is meant to share is listed here.
test "each route keeps users apart" with scenarios {
  set_time_limit(5m)
  access_test.run(play, set_up_users, [
    :shared("/_calls/account/join"),
    :shared("/_calls/reset/*"),
    :shared("/_calls/rates/list"),
    :shared("/_calls/trains/list /_calls/trains/one"),
  ])
}

// The test above lets a `:shared` route send anything. This one plays a scene twice, changing only
// a secret, and fails if any route then sends an outsider something different. Copy it for each
// thing that your app hides, such as a private title or a bid.
test "only an admin can tell what a member's email address is" with scenarios {
  set_time_limit(5m)
  two_worlds.run(play, worlds => {
    (admin, (bo, _)) = (signed_in("admin"), invited("bo"))
    _ = worlds.secretly_either(
      owner: admin,
      outsiders: [bo, anonymous()],
      () => admin.post_call(Server.people.invite("Ann", "ann@example.com", :passenger)),
      () => admin.post_call(Server.people.invite("Ann", "amy@example.com", :passenger)),
    )
  })
}

// List what a lower role may use after `except`, so that a route that's added later is refused too.
const not_for_clerks = """
  /_calls/* except /_calls/account/* /_calls/reset/* /_calls/session /_calls/sign_out
  /_calls/rates/list /_calls/trains/list /_calls/trains/one
  """

// This is called for each of two users, on one server. If the test can't make an export work, it
// prints a line to add here, and a release waits for that.
fn set_up_users(name: Str) -> Customer {
  (user, signed_out, admin) = (joined(name), joined("old-{name}"), signed_in("admin"))
  expect signed_out.post("/_calls/sign_out", "").status() == 204
  ((clerk, _), (leaver, leaver_id)) =
    (invited("clerk-{name}", :clerk), invited("left-{name}", :clerk))
  set_up_railway(admin, name)
  Customer {
    people: [user],
    staff: [copy admin, copy clerk],  // They may see every user's data.
    staff_only: [
      "/_calls/people/*",
      "/_calls/rates/* except /_calls/rates/list",
      "/_calls/trains/* except /_calls/trains/list /_calls/trains/one",
    ],
    refused: [(signed_out, "/_calls/account/me"), (clerk, not_for_clerks)],
    leavers: [(leaver, admin.new_call(Server.people.set_disabled(leaver_id, true)))],
  }
}

// The test copies these requests, which it couldn't make up by itself.
fn set_up_railway(admin: TestClient, name: Str) {
  first_day = date(if name == access_test.names[0] { "2027-01-01" } else { "2027-01-02" })
  admin.send(Server.rates.add(scale_of([(10, 10), (20, 20)]), first_day))
  _ = admin.send(
    Server.rates.update(first_day, Edit.of(scale_of([(10, 10), (20, 20)]), usual_scale()))
  )
  train = Timetable { ..night_train(), number: name }
  train_id = admin.send(Server.trains.add(train))
  _ = admin.send(Server.trains.update(train_id, Edit.of(train, Timetable {
    ..train,
    name: "Mail",
  })))
}
