// A stranger who makes claims by the thousand mustn't stop the clerks from working.
import settings
import tasks
import test_tabs
import extra/data_table { Query }
import server/backend
import server/http
import server/saved_state
import server/scenarios { TestClient }
import ../share/stages { Pile }
import ./account { joined }
import ./claims
import ./desk
import ./main { play, scene_settings }
import ./people
import ./railway {
  Railway, clerk, fill_in_claim, open_railway, rejection_of, saturday, settlement_of,
}
import ./routes
import ./state { database }
import ./together
import ./top_ups

fn Railway.claim_many(
  self,
  passenger: TestClient,
  prefix: Str,
  count: Int,
  station: Str,
) -> List<Text> {
  List.filled_by(count, i => passenger.send(@claim_for("{prefix}{i.zero_pad(16)}", station, 700)))
}

test "an account's 200th undecided claim is its last, until one of them is closed"
    with scenarios, test_tabs {
  set_time_limit(2m)
  play(() => {
    (line, eve, amina, wanjiru) = (open_railway(), joined("eve"), joined("amina"), clerk())
    line.arrive("Voi", "2027-02-28 00:20")
    for i, id in line.claim_many(eve, "A", 50, "Voi") {
      match i % 4 {
        0 => eve.send(Server.claims.withdraw(id))
        1 => wanjiru.send(rejection_of(wanjiru, id, "No"))
        2 => wanjiru.send(settlement_of(wanjiru, id))
        else => {
          rival = amina.send(line.claim_for("A{i.zero_pad(16)}", "Voi", 700))
          wanjiru.send(settlement_of(wanjiru, rival))
        }
      }
    }

    ready = line.claim_many(eve, "B", 100, "Voi")
    _ = line.claim_many(eve, "C", 99, "Emali")
    _ = line.load(List.filled_by(40, i => "B{i.zero_pad(16)},N2,2027-02-27,Voi,700,Eve"))
    expect wanjiru.send(Server.desk.workload())
      == desk.Workload { ready: 40, on_hold: 60, waiting: 99 }

    replies = tasks.map_index(2, i => eve.post_call(line.claim_for("KR100{i}", "Voi", 700)))
    expect replies.map(it => it.status()).sorted() == [200, 400]
    expect replies.any(it => it.status() == 400 and it.text_at("message").contains("200"))
    _ = amina.send(line.claim_for("KR2000", "Voi", 700))

    closings = [
      (copy eve, Server.claims.withdraw(ready[0])),
      (copy wanjiru, rejection_of(wanjiru, ready[99], "No")),
      (copy wanjiru, settlement_of(wanjiru, ready[1])),
    ]
    for i, (person, closing) in closings {
      person.send(closing)
      _ = eve.send(line.claim_for("KR300{i}", "Voi", 700))
      expect eve.send(line.claim_for("KR4000", "Voi", 700)) fails e and e.message.contains("200")
    }

    tab = eve.open_tab("/my-claims/new")
    fill_in_claim(tab, "KR4000")
    tab.click("Send claim")
    expect tab.screen().contains("An account can have at most 200 undecided claims.")
  })
}

// A scene can't afford 380,000 claims, so it has fewer, and a request's memory is cut to match.
const flood_size = 2_000

fn serve_with_little_memory() {
  usual = routes.config()
  with saved_state.Store = database.open(state.store_options) {
    people.add_first_admin()
    http.serve(
      "127.0.0.1",
      settings.port("PORT") else 8080,
      http.Config { ..usual, memory: usual.memory * flood_size / 380_000 },
      routes.identify,
      backend.error_response,
      store: database.upkeep(),
      router => routes.add(edit router),
    )
  }
}

fn play_with_little_memory(scene: fn()) {
  scenarios.run(() => {
    serve_with_little_memory()
    0
  }, settings: scene_settings(), scene)
}

test "every list and count that staff use works after a flood, whichever tab it's in"
    with scenarios {
  set_time_limit(2m)
  play_with_little_memory(() => {
    (line, wanjiru) = (open_railway(), clerk())
    var ids = List<Text>()
    for i in 0..flood_size / 200 { ids += line.claim_many(joined("eve{i}"), "E{i}", 200, "Voi") }
    for flooded in [Pile.waiting, :ready, :on_hold] {
      if flooded is :ready { line.arrive("Voi", "2027-02-28 00:20") }
      if flooded is :on_hold { _ = line.load(["KR1001,N2,2027-02-27,Voi,700,Amina Hassan"]) }
      for (pile, search) in Pile.all.flat_map(it => [(it, Text("")), (it, Text("eve"))]) {
        page = wanjiru.send(Server.desk.list(pile, Query { search, page_size: 25 }))
        has_them = pile == flooded or pile is :everything
        expect (page.total, page.rows.size) == if has_them { (flood_size, 25) } else { (0, 0) }
      }

      counts = wanjiru.send(Server.desk.workload())
      expect [counts.waiting, counts.ready, counts.on_hold]
        == [Pile.waiting, :ready, :on_hold].map(it => if it == flooded { flood_size } else { 0 })
      expect wanjiru.send(Server.desk.awaited_arrivals()).sum(it => it.claims) == counts.waiting
      expect wanjiru.send(Server.desk.next_ready(ids[0]))
        == if flooded is :ready { some(copy ids[1]) } else { none }
      expect wanjiru.send(Server.together.list()).is_empty()
      expect wanjiru.send(Server.together.on_run(line.train_id, saturday)).is_empty()
      expect wanjiru.send(Server.top_ups.count_on_run(line.train_id, saturday)) == 0
    }

    wanjiru.send(rejection_of(wanjiru, ids[0], "No such ticket"))
  })
}
