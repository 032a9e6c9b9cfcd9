// A stranger who makes claims by the thousand mustn't stop the clerks from working.
import settings
import tasks
import extra/data_table { Query }
import server/backend
import server/http
import server/saved_state
import server/scenarios { TestClient }
import ./account { joined }
import ./claims
import ./desk
import ./main { play, scene_settings }
import ./people
import ./railway { Railway, clerk, open_railway, rejection_of, settlement_of }
import ./routes
import ./state { database }

fn Railway.claim_many(
  self,
  passenger: TestClient,
  prefix: Str,
  count: Int,
  station: Str,
) -> List<Text> {
  List.filled_by(count, i => passenger.send(@claim_for("{prefix}{i.zero_pad(16)}", station, 700)))
}

test "an account's 200th undecided claim is its last, until one of them is closed" with scenarios {
  set_time_limit(2m)
  play(() => {
    (line, eve, amina, wanjiru) = (open_railway(), joined("eve"), joined("amina"), clerk())
    line.arrive("Voi", "2027-02-28 00:20")
    for i, id in line.claim_many(eve, "A", 50, "Voi") {
      match i % 4 {
        0 => eve.send(Server.claims.withdraw(id))
        1 => wanjiru.send(rejection_of(wanjiru, id, "No"))
        2 => wanjiru.send(settlement_of(wanjiru, id))
        else => {
          rival = amina.send(line.claim_for("A{i.zero_pad(16)}", "Voi", 700))
          wanjiru.send(settlement_of(wanjiru, rival))
        }
      }
    }

    ready = line.claim_many(eve, "B", 100, "Voi")
    _ = line.claim_many(eve, "C", 99, "Emali")
    _ = line.load(List.filled_by(40, i => "B{i.zero_pad(16)},N2,2027-02-27,Voi,700,Eve"))
    expect wanjiru.send(Server.desk.workload())
      == desk.Workload { ready: 40, on_hold: 60, waiting: 99 }

    replies = tasks.map_index(2, i => eve.post_call(line.claim_for("KR100{i}", "Voi", 700)))
    expect replies.map(it => it.status()).sorted() == [200, 400]
    expect replies.any(it => it.status() == 400 and it.text_at("message").contains("200"))
    _ = amina.send(line.claim_for("KR2000", "Voi", 700))

    closings = [
      (copy eve, Server.claims.withdraw(ready[0])),
      (copy wanjiru, rejection_of(wanjiru, ready[99], "No")),
      (copy wanjiru, settlement_of(wanjiru, ready[1])),
    ]
    for i, (person, closing) in closings {
      person.send(closing)
      _ = eve.send(line.claim_for("KR300{i}", "Voi", 700))
      expect eve.send(line.claim_for("KR4000", "Voi", 700)) fails e and e.message.contains("200")
    }
  })
}

// A scene can't afford 380,000 claims, so it has fewer, and a request's memory is cut to match.
const flood_size = 2_000

fn serve_with_little_memory() {
  usual = routes.config()
  with saved_state.Store = database.open(state.store_options) {
    people.add_first_admin()
    http.serve(
      "127.0.0.1",
      settings.port("PORT") else 8080,
      http.Config { ..usual, memory: usual.memory * flood_size / 380_000 },
      routes.identify,
      backend.error_response,
      store: database.upkeep(),
      router => routes.add(edit router),
    )
  }
}

test "the Ready tab opens after a flood of claims" with scenarios {
  set_time_limit(2m)
  scenarios.run(
    () => {
      serve_with_little_memory()
      0
    },
    settings: scene_settings(),
    () => {
      (line, wanjiru) = (open_railway(), clerk())
      line.arrive("Voi", "2027-02-28 00:20")
      for i in 0..flood_size / 200 { _ = line.claim_many(joined("eve{i}"), "E{i}", 200, "Voi") }
      page = wanjiru.send(Server.desk.list(:ready, Query { page_size: 25 }))
      expect page.total == flood_size and page.rows.size == 25
    },
  )
}
