// Plays random claims, times and decisions on the real server, and on a plain model of the brief.
// The model shares no code with the server.
import calls { Seen }
import server/scenarios { TestClient }
import ./account { joined, signed_in }
import ./main { play }
import ./railway { Railway, amounts_paid, open_railway, settlement_of, top_ups_due }
import ./settling
import ./top_ups

type Choice = Int where 0 <= it <= 1
type TicketNumber = Int where 0 <= it <= 3
type Delay = Int where 0 <= it <= 5

type Step =
  | make_claim(passenger: Choice, ticket: TicketNumber, stop: Choice)
  | set_delay(stop: Choice, delay: Delay)
  | settle(u8)
  | reject(u8)
  | top_up

const stations: [Str; 2] = ["Voi", "Nairobi"]
const fares = [705, 1_500]
const due_after_saturday_begins = [23 * 60 + 40, 27 * 60 + 55]
const delays = [-5, 29, 30, 60, 119, 120]
const percents = [0, 0, 25, 50, 50, 100]

data ModelClaim {
  id: Text,
  passenger: Int,
  ticket: Int,
  stop: Int,
  is_rejected: Bool = false,
  granted: Int? = none,
}

data Model { claims: List<ModelClaim> = [], percent_at: Map<Int, Int> = Map() }

fn Model.worth(self, made: ModelClaim) -> Int? {
  (fares[made.stop] * try @percent_at.get(made.stop)).ceil_div(100)
}

fn Model.is_settled(self, ticket: Int) -> Bool {
  @claims.any(it => it.ticket == ticket and it.granted is not none)
}

fn Model.is_open(self, made: ModelClaim) -> Bool {
  not made.is_rejected and not @is_settled(made.ticket)
}

fn Model.is_owed_more(self, made: ModelClaim) -> Bool {
  made.granted is some(granted) and (@worth(made) else 0) > granted
}

data World { line: Railway, clerk: TestClient, passengers: List<TestClient> }

fn take_step(edit model: Model, world: World, step: Step) {
  match step {
    :make_claim(passenger, ticket, stop) =>
      make_claim(edit model, world, ModelClaim { id: "", passenger, ticket, stop })
    :set_delay(stop, delay) => set_delay(edit model, world.line, stop, delay)
    :settle(pick) | :reject(pick) => {
      if model.claims.is_empty() { return }
      decide(
        edit model,
        world.clerk,
        Int(pick) % model.claims.size,
        is_settling: step is :settle(_),
      )
    }
    :top_up => {
      world.clerk.send(Server.top_ups.pay(Seen.of(top_ups_due(world.clerk))))
      for i, made in copy model.claims {
        if model.is_owed_more(made) { model.claims[i].granted = model.worth(made) }
      }
    }
  }
}

fn make_claim(edit model: Model, world: World, made: ModelClaim) {
  is_repeat = model.claims.any(
    it => it.ticket == made.ticket and it.passenger == made.passenger and not it.is_rejected
  )
  claiming = world.line.claim_for("KR100{made.ticket}", stations[made.stop], fares[made.stop])
  if is_repeat or model.is_settled(made.ticket) {
    expect world.passengers[made.passenger].send(claiming) fails e and e.kind is :invalid
  } else {
    model.claims.push(ModelClaim { ..made, id: world.passengers[made.passenger].send(claiming) })
  }
}

fn set_delay(edit model: Model, line: Railway, stop: Choice, delay: Delay) {
  minutes = due_after_saturday_begins[stop] + delays[delay]
  actual =
    "2027-02-{27 + minutes / 1_440} {(minutes / 60 % 24).zero_pad(2)}:{(minutes % 60).zero_pad(2)}"
  if model.percent_at.has(stop) {
    line.correct(stations[stop], actual) catch e { expect e.message.contains("already has") }
  } else {
    line.arrive(stations[stop], actual)
  }

  model.percent_at[stop] = percents[delay]
}

fn decide(edit model: Model, clerk: TestClient, index: Int, is_settling: Bool) {
  made = copy model.claims[index]
  if is_settling and model.worth(made) is none { return }
  decision = if is_settling {
    settlement_of(clerk, made.id)
  } else {
    Server.settling.reject(made.id, "No")
  }

  if not model.is_open(made) {
    expect clerk.send(decision) fails e and e.kind is :invalid
    return
  }

  clerk.send(decision)
  if is_settling {
    model.claims[index].granted = model.worth(made)
  } else {
    model.claims[index].is_rejected = true
  }
}

// Each run starts with a settled ticket and a contested one, so that even a short run is telling.
const opening: List<Step> = [
  :make_claim(0, 0, 0), :make_claim(1, 0, 1), :set_delay(0, 3), :settle(0), :make_claim(0, 1, 1),
  :make_claim(1, 1, 0),
]

test "the server grants and lists what a plain model does" (steps: List<Step>) with scenarios {
  set_time_limit(5m)
  play(() => {
    world = World {
      line: open_railway(),
      clerk: signed_in("admin"),
      passengers: [joined("amina"), joined("baraka")],
    }

    var model = Model {}
    for step in opening + steps {
      take_step(edit model, world, step)
      listed = top_ups_due(world.clerk).map(it => it.claim_id).sorted()
      expect listed == model.claims.filter(it => model.is_owed_more(it)).map(it => it.id)
    }

    for made in model.claims {
      expect amounts_paid(world.clerk, made.id).sum() == (made.granted else 0)
    }
  })
}
